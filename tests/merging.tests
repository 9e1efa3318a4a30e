import common_ground { Consultation, Problem, Rules, StatementId, Tally }
import ./samples { add_voter, show_newcomer, spread, tally, with_statements }

test "a round spreads a group over just the visible statements" {
  var consultation = with_statements(4)
  for _ in 0..6 { _ = consultation.add_participant(0) }
  consultation.hide(0)
  consultation.merge(1, 3)
  expect spread(consultation.next_statements(), 4) == [0, 0, 3, 3]
}

test "everyone who voted on either has one vote, and the one on the kept statement wins" {
  var consultation = with_statements(2)
  [a, b, c, d, e] =
    List.filled_by(5, _ => consultation.add_participant(0)) else panic("five joined")
  consultation.vote(a, 0, :agree)
  consultation.vote(b, 1, :disagree)
  consultation.vote(c, 0, :pass)
  consultation.vote(c, 1, :agree)
  consultation.vote(d, 0, :agree)
  consultation.vote(d, 1, :agree)
  consultation.merge(1, 0)
  expect consultation.tallies() == [[tally(2, 1, 1), Tally {}], [Tally {}, Tally {}]]
  expect consultation.next_statement(b) is none and consultation.next_statement(e) == 0
  expect consultation.vote_of(c, 0) == :pass and consultation.vote_of(c, 1) == :pass

  consultation.vote(c, 1, :agree)
  expect consultation.tallies() == [[tally(3, 1, 0), Tally {}], [Tally {}, Tally {}]]
}

// Neither statement has enough votes, though the two together do.
fn split_idea() -> Consultation {
  var consultation = with_statements(2)
  for index in 0..32 {
    consultation.vote(consultation.add_participant(index % 2), StatementId(index / 16), :agree)
  }

  expect consultation.findings().ranking.count(entry => entry.verdict is :too_few_votes) == 2
  consultation
}

fn expect_one_shared_idea(consultation: Consultation) {
  findings = consultation.findings()
  expect findings.ranking.map(entry => (entry.statement, entry.support)) == [(1, 80)]
  expect findings.common_ground == findings.ranking
}

test "a hidden duplicate's votes can make common ground" {
  var consultation = split_idea()
  consultation.hide(0)
  consultation.merge(0, 1)
  expect_one_shared_idea(consultation)
}

test "a hidden statement stays hidden when a duplicate is merged into it" {
  var consultation = split_idea()
  consultation.hide(1)
  consultation.merge(0, 1)
  expect consultation.findings().ranking == []
  consultation.restore(1)
  expect_one_shared_idea(consultation)
}

test "after a second merge, both duplicates stand for the third statement" {
  rules = Rules { opening_statements: 0 }
  var consultation = with_statements(4)
  consultation.prepare_for(each(rules, Rules {}))
  a = add_voter(edit consultation, [0], :disagree)
  consultation.vote(a, 1, :agree)
  for _ in 0..2 { add_voter(edit consultation, [3]) }
  consultation.merge(0, 1)
  consultation.merge(1, 2)
  expect consultation.status_of(0) == :merged(2) and consultation.status_of(1) == :merged(2)
  expect consultation.hide(0) fails :already_merged(0, 2)
  for index in 0..3 { expect consultation.vote_of(a, StatementId(index)) == :agree }
  expect show_newcomer(edit consultation, rules) == [2, 3]

  consultation.move_to(a, 0)
  expect consultation.tallies().map(groups => groups[0])
    == [Tally {}, Tally {}, tally(1, 0), Tally {}]
}

test "a refusal names an unknown statement, then a merged one, then a merge into itself" {
  var consultation = with_statements(3)
  consultation.merge(1, 0)
  expect consultation.hide(3) fails :unknown_statement(3)
  expect consultation.restore(-1) fails :unknown_statement(-1)
  expect consultation.status_of(3) fails :unknown_statement(3)
  expect consultation.merge(7, 8) fails :unknown_statement(7)
  expect consultation.merge(1, 8) fails :unknown_statement(8)
  expect consultation.hide(1) fails :already_merged(1, 0)
  expect consultation.restore(1) fails :already_merged(1, 0)
  expect consultation.merge(1, 2) fails :already_merged(1, 0)
  expect consultation.merge(0, 1) fails :already_merged(1, 0)
  expect consultation.merge(1, 1) fails :already_merged(1, 0)
  expect consultation.merge(2, 2) fails :merge_into_itself(2)
  expect consultation.statement_count() == 3
  expect consultation.status_of(0) == :visible and consultation.status_of(2) == :visible
}

test "if both statements are already merged, a refusal names the duplicate" {
  var consultation = with_statements(4)
  consultation.merge(1, 0)
  consultation.merge(3, 2)
  expect consultation.merge(3, 1) fails :already_merged(3, 2)
}

expect "{Problem.already_merged(1, 0)}" == "statement 1 is already merged into 0"
expect "{Problem.merge_into_itself(2)}" == "statement 2 can't be merged into itself"
