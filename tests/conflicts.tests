// A moderator can ask how many votes a merge would overrule.

import common_ground { Consultation, Vote }
import ./samples { with_statements }

test "a merge that would discard everyone's disagreement has a conflict for each of them" {
  var consultation = with_statements(2)
  members = List.filled_by(40, index => consultation.add_participant(index % 2))
  for member in members { consultation.vote(member, 0, :agree) }
  for member in members { consultation.vote(member, 1, :disagree) }
  tallies = consultation.tallies()
  expect consultation.merge_conflicts(1, 0) == 40 and consultation.merge_conflicts(0, 1) == 40
  expect consultation.status_of(0) == :visible and consultation.status_of(1) == :visible
  expect consultation.tallies() == tallies

  consultation.merge(1, 0)
  expect consultation.findings().common_ground.map(entry => (entry.statement, entry.support))
    == [(0, 83.33)]
}

fn five_voters() -> Consultation {
  var consultation = with_statements(3)
  ballots: List<(Int?, Vote?, Vote?)> = [
    (0, :agree, :agree),
    (1, :agree, :disagree),
    (none, :pass, :agree),
    (0, :agree, none),
    (1, none, :disagree),
  ]
  for (group, first, second) in ballots {
    participant = consultation.add_participant(group)
    if first is some(vote) { consultation.vote(participant, 0, vote) }
    if second is some(vote) { consultation.vote(participant, 1, vote) }
  }

  consultation
}

test "a conflict is two different votes, even with a pass, no group or a hidden statement" {
  var consultation = five_voters()
  if each(true, false) { consultation.hide(0) }
  if each(true, false) { consultation.hide(1) }
  expect consultation.merge_conflicts(1, 0) == 2
  expect consultation.merge_conflicts(2, 0) == 0
}

test "asking for conflicts is refused as the merge would be" {
  var consultation = five_voters()
  expect consultation.merge_conflicts(0, 0) fails :merge_into_itself(0)
  consultation.merge(1, 0)
  expect consultation.merge_conflicts(1, 2) fails :already_merged(1, 0)
  expect consultation.merge_conflicts(2, 1) fails :already_merged(1, 0)
  expect consultation.merge_conflicts(1, 1) fails :already_merged(1, 0)
  expect consultation.merge_conflicts(1, 3) fails :unknown_statement(3)
  expect consultation.merge_conflicts(-1, 3) fails :unknown_statement(-1)
}

test "conflicts follow an earlier merge, and a vote that's cast by its duplicate's id" {
  var consultation = with_statements(3)
  a = consultation.add_participant(0)
  consultation.vote(a, 0, :agree)
  consultation.vote(a, 2, :disagree)
  expect consultation.merge_conflicts(1, 2) == 0
  consultation.merge(0, 1)
  expect consultation.merge_conflicts(1, 2) == 1
  consultation.vote(a, 0, :disagree)
  expect consultation.merge_conflicts(1, 2) == 0
}
