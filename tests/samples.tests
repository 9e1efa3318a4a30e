import common_ground { Consultation, ParticipantId, Rules, StatementId, Tally, Vote }

pub fn tally(agree: u32, disagree: u32, pass: u32 = 0) -> Tally { Tally { agree, disagree, pass } }

pub fn numbers(from: Size, to: Size) -> List<Int> {
  List.filled_by(to - from, index => from + index)
}

// Builds a consultation that has these tallies, by statement and then by group. Every vote has its
// own voter.
pub fn consultation_with(group_count: Size, tallies: [List<Tally>]) -> Consultation {
  var consultation = Consultation.new(group_count)
  for groups in tallies {
    statement = consultation.add_statement()
    for group, counts in groups {
      for (vote, count) in [
        (Vote.agree, counts.agree),
        (Vote.disagree, counts.disagree),
        (Vote.pass, counts.pass),
      ] {
        for _ in 0..count {
          consultation.vote(consultation.add_participant(group), statement, vote)
        }
      }
    }
  }

  consultation
}

// It has two groups.
pub fn with_statements(count: Size) -> Consultation {
  var consultation = Consultation.new(2)
  for _ in 0..count { _ = consultation.add_statement() }
  consultation
}

// Everyone agrees with 0, the groups are opposed on 1, and nobody has seen 2.
pub fn shared_and_divided() -> Consultation {
  var consultation = with_statements(3)
  for index in 0..40 {
    member = consultation.add_participant(index % 2)
    consultation.vote(member, 0, :agree)
    consultation.vote(member, 1, if index % 2 == 0 { :agree } else { :disagree })
  }

  consultation
}

// Adds someone with no group, who casts the same vote on each of these statements.
pub fn add_voter(
  edit consultation: Consultation,
  statements: [StatementId],
  vote: Vote = :agree,
) -> ignorable ParticipantId {
  participant = consultation.add_participant(none)
  for statement in statements { consultation.vote(participant, statement, vote) }
  participant
}

// The statements that a participant is shown, if they cast this vote on each. They go on until
// none is left, or until they've seen `patience` of them, if that's given.
pub fn show_in_turn(
  edit consultation: Consultation,
  participant: ParticipantId,
  vote: Vote,
  rules: Rules = Rules {},
  patience: Size? = none,
) -> List<Int> {
  var shown = List<Int>()
  while shown.size != patience
      and consultation.next_statement(participant, rules) is some(statement) {
    shown.push(Int(statement))
    consultation.vote(participant, statement, vote)
  }

  shown
}

// The same for someone new, who has no group and agrees with everything.
pub fn show_newcomer(
  edit consultation: Consultation,
  rules: Rules = Rules {},
  patience: Size? = none,
) -> List<Int> {
  newcomer = consultation.add_participant(none)
  show_in_turn(edit consultation, newcomer, :agree, rules, patience)
}

// How many people a round, or a part of one, gives each statement to.
pub fn spread(round: [StatementId?], statement_count: Size) -> List<Int> {
  var people = List.filled(statement_count, 0)
  for next in round { people[Int(next else continue)] += 1 }
  people
}
