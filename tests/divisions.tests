import common_ground { Division, Rules, Tally }
import ./samples { consultation_with, tally }

fn divisions_of(tallies: List<List<Tally>>) -> List<Division> {
  consultation_with(tallies[0].size, tallies).findings().divisions
}

test "a division names its two firmest sides, and is as sharp as the less firm" {
  tallies: List<Tally> = [tally(70, 30), tally(20, 80), tally(100, 0), tally(0, 36)]
  expect divisions_of([tallies])
    == [Division { statement: 0, sharpness: 90, agreeing_group: 2, disagreeing_group: 3, tallies }]
}

test "the sharpest division comes first, and ties keep their order" {
  found = divisions_of([
    [tally(70, 30), tally(0, 100)],
    [tally(100, 0), tally(100, 0)],
    [tally(5, 95), tally(95, 5)],
    [tally(0, 100), tally(70, 30)],
  ])
  expect found.map(entry => Int(entry.statement)) == [2, 0, 3]
}

test "a group that passes, or hasn't seen the statement, isn't an opponent" {
  expect divisions_of([[tally(100, 0), tally(0, 0, 100)], [tally(100, 0), tally(0, 0)]]) == []
}

test "a statement that everyone rejects doesn't divide them" {
  expect divisions_of([[tally(0, 100), tally(0, 100)]]) == []
}

test "a side needs enough votes, and a majority that its sample can vouch for" {
  expect divisions_of([[tally(100, 0), tally(0, 10)]]).size == 1
  expect divisions_of([[tally(100, 0), tally(0, 9)], [tally(100, 0), tally(4, 6)]]) == []

  // 4 of 4 clears exactly half.
  consultation = consultation_with(2, [[tally(9, 0), tally(0, 4)], [tally(9, 0), tally(0, 5)]])
  expect consultation.findings(Rules { min_votes: 1 }).divisions.map(entry => Int(entry.statement))
    == [1]
}

test "with a low required support, a statement can be both common ground and a division" {
  consultation = consultation_with(2, [[tally(100, 0), tally(30, 70)]])
  findings = consultation.findings(Rules { min_support: 20 })
  expect findings.common_ground.map(entry => entry.support) == [21.74]
  expect findings.divisions.map(entry => entry.sharpness) == [60.21]
}
