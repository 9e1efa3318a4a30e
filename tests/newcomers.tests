// What people with no group are shown.

import common_ground { Consultation, ParticipantId, Rules, StatementId, Tally, Vote }

fn with_statements(count: Size) -> Consultation {
  var consultation = Consultation.new(2)
  for _ in 0..count { _ = consultation.add_statement() }
  consultation
}

// Adds someone with no group, who casts the same vote on each of these statements.
fn add_voter(
  edit consultation: Consultation,
  statements: [StatementId],
  vote: Vote = :agree,
) -> ignorable ParticipantId {
  participant = consultation.add_participant(none)
  for statement in statements { consultation.vote(participant, statement, vote) }
  participant
}

// Adds someone with no group, who votes on up to 20 statements as they're shown.
fn show_newcomer(edit consultation: Consultation, rules: Rules = Rules {}) -> List<Int> {
  participant = consultation.add_participant(none)
  var shown = List<Int>()
  while shown.size < 20 and consultation.next_statement(participant, rules) is some(statement) {
    shown.push(Int(statement))
    consultation.vote(participant, statement, :agree)
  }

  shown
}

test "a pass makes a voter, and a changed vote makes only one" {
  var consultation = with_statements(2)
  waverer = add_voter(edit consultation, [1])
  consultation.vote(waverer, 1, :disagree)
  consultation.vote(waverer, 1, :pass)
  for _ in 0..2 { add_voter(edit consultation, [0]) }
  expect show_newcomer(edit consultation) == [1, 0]
}

test "votes from people with no group only affect what others with none are shown" {
  var consultation = with_statements(2)
  for _ in 0..50 { add_voter(edit consultation, [0]) }
  consultation.vote(consultation.add_participant(0), 1, :agree)
  expect consultation.next_statement(consultation.add_participant(0)) == 0
  expect consultation.next_statement(consultation.add_participant(none)) == 1
  expect consultation.tallies()[0] == [Tally {}, Tally {}]
}
