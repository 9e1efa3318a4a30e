import common_ground { Consultation, ParticipantId, StatementId, Tally }
import ./samples { consultation_with, show_in_turn, spread, tally }

// The statements that a new participant is shown, if they pass on each one.
fn order_shown(tallies: List<List<Tally>>, group: Int?) -> List<Int> {
  var consultation = consultation_with(2, tallies)
  participant = consultation.add_participant(group)
  show_in_turn(edit consultation, participant, :pass)
}

test "each group is shown what it's short of votes on" {
  tallies: List<List<Tally>> = [[tally(20, 0), tally(2, 0)], [tally(3, 0), tally(20, 0)]]
  expect order_shown(tallies, 0) == [1, 0]
  expect order_shown(tallies, 1) == [0, 1]
}

test "open questions come before settled ones, and then the fewest votes come first" {
  tallies: List<List<Tally>> = [
    [tally(11, 0), tally(30, 0)],   // This is common ground already.
    [tally(8, 4), tally(0, 30)],    // The other group has ruled this out.
    [tally(1, 12), tally(30, 0)],   // This group has.
    [tally(14, 0), tally(1, 0)],    // This only waits on the other group.
    [tally(60, 40), tally(30, 0)],  // This group could go either way.
    [tally(20, 10), tally(0, 9)],   // So it could here, and 9 votes are too few to rule it out.
    [tally(0, 9), tally(0, 30)],    // This group is short of votes.
  ]
  expect order_shown(tallies, 0) == [6, 5, 4, 0, 1, 2, 3]
}

test "a tie goes to the oldest statement" {
  expect order_shown(List.filled(3, [tally(1, 1), tally(1, 1)]), each(0, none)) == [0, 1, 2]
}

test "someone with no group is shown the sharpest divisions, and then the least seen" {
  tallies: List<List<Tally>> = [
    [tally(1, 0), tally(30, 0)],
    [tally(20, 0), tally(0, 20)],
    [tally(3, 0), tally(0, 0)],
    [tally(0, 90), tally(90, 0)],
  ]
  expect order_shown(tallies, none) == [3, 1, 2, 0]
}

test "nothing is shown if there are no statements, or to a stranger" {
  expect order_shown([], each(0, none)) == []
  expect Consultation.new(2).next_statement(0) fails :unknown_participant(_)
}

test "a round of suggestions evens out a group's votes" {
  var consultation = Consultation.new(2)
  statements = List.filled_by(3, _ => consultation.add_statement())
  members = List.filled_by(30, _ => consultation.add_participant(1))
  for member in members[..6] { consultation.vote(member, statements[0], :agree) }

  expect spread(consultation.next_statements(), 3) == [6, 12, 12]
}

test "a round of suggestions serves each group by its own needs" {
  var consultation = consultation_with(2, [
    [tally(90, 0), tally(0, 90)],
    [tally(95, 0), tally(2, 0)],
    [tally(2, 0), tally(95, 0)],
  ])
  groups: List<Int?> = [0, 1, none]
  joined = groups.map(group => consultation.add_participant(group))
  next = consultation.next_statements()
  expect joined.map(participant => next[Int(participant)]) == [2, 1, 0]
}

test "a round sends a statement that's only short of votes no more than it needs" {
  var consultation = Consultation.new(2)
  ruled_out = consultation.add_statement()
  undecided = consultation.add_statement()
  for count in 0..100 {
    (member, other) = (consultation.add_participant(0), consultation.add_participant(1))
    consultation.vote(member, undecided, if count < 65 { :agree } else { :disagree })
    consultation.vote(other, undecided, :agree)
    consultation.vote(other, ruled_out, :disagree)
  }

  // Those 100 members have nothing else left, so they more than make up the 10 votes that it lacks.
  for _ in 0..50 { _ = consultation.add_participant(0) }
  expect spread(consultation.next_statements()[200..], 2)[Int(undecided)] == 50
}

// The high end of 105 out of 198 is 59.994%.
test "an interval's high end is rounded up before it can rule a statement out" {
  (contested, first) = each((tally(105, 93), 0), (tally(104, 94), 1))
  var consultation = consultation_with(1, [[contested], [tally(20, 0)]])
  expect consultation.next_statement(consultation.add_participant(0)) == StatementId(first)
}
