import common_ground { Consultation, Rules, Standing, Tally, Verdict }
import ./samples { consultation_with, tally }

fn only_standing(tallies: List<Tally>, rules: Rules = Rules {}) -> Standing {
  consultation_with(tallies.size, [tallies]).findings(rules).ranking[0]
}

fn ids(standings: [Standing]) -> List<Int> { standings.map(entry => Int(entry.statement)) }

test "a large group can't outvote a small one" {
  entry = only_standing([tally(1000, 0), tally(4, 8)])
  expect entry.verdict == :too_little_support and entry.weakest_group == 1
}

test "every group needs enough votes, even one with no members" {
  expect only_standing([tally(50, 0), tally(10, 0)]).verdict == :common_ground
  expect only_standing([tally(50, 0), tally(9, 0)]).verdict == :too_few_votes
  expect only_standing([tally(50, 0), tally(0, 0)]).verdict == :too_few_votes
}

test "the same share counts for less in a small sample" {
  expect only_standing([tally(7, 3)]).verdict == :too_little_support
  expect only_standing([tally(700, 300)]).verdict == :common_ground
}

test "support that just reaches the requirement is enough" {
  // 12 of 12 clears exactly 75%.
  expect only_standing([tally(12, 0)], Rules { min_support: 75 }).verdict == :common_ground
  expect only_standing([tally(12, 0)], Rules { min_support: 75.01 }).verdict == :too_little_support
}

test "a pass is a vote, but isn't support" {
  expect only_standing([tally(9, 0, 1)], Rules { min_support: 50 }).verdict == :common_ground
  expect only_standing([tally(20, 0, 20)]).verdict == :too_little_support
}

test "members who haven't seen a statement don't lower its support" {
  var consultation = consultation_with(2, [[tally(20, 1), tally(15, 0)]])
  before = consultation.findings()
  for _ in 0..500 { _ = consultation.add_participant(1) }
  expect consultation.findings() == before and ids(before.common_ground) == [0]
}

test "statements are ranked by their weakest group, and ties keep their order" {
  findings = consultation_with(2, [
    [tally(100, 0), tally(20, 80)],
    [tally(80, 20), tally(75, 25)],
    [tally(9, 0), tally(100, 0)],
    [tally(75, 25), tally(100, 0)],
    [tally(90, 10), tally(90, 10)],
  ]).findings()
  expect ids(findings.ranking) == [4, 2, 1, 3, 0]
  expect ids(findings.common_ground) == [4, 1, 3]
}

test "a consultation with no statements finds nothing" {
  findings = Consultation.new(2).findings()
  expect findings.ranking.is_empty() and findings.common_ground.is_empty()
}

test "a clustering's empty group blocks common ground until it's dropped" {
  var consultation = consultation_with(2, [[tally(10, 0), tally(10, 0)]])
  groups = List<Int?>.filled_by(20, member => member / 10)
  before = consultation.findings()
  expect before.common_ground.map(entry => entry.support) == [71.42]

  consultation.regroup(3, groups)
  entry = consultation.findings().ranking[0]
  expect entry.verdict == :too_few_votes and entry.support == 0 and entry.weakest_group == 2

  consultation.regroup(2, groups)
  expect consultation.findings() == before
}

test "the weakest group has the least support, and may not be the one that lacks votes" {
  entry = only_standing([tally(9, 0), tally(75, 25)])
  expect entry.verdict == :too_few_votes and entry.support == 65.49 and entry.weakest_group == 1
}
