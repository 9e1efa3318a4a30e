// Only the leading divisions come first for people with no group.

import common_ground { Consultation, ParticipantId, Rules, StatementId }
import ./samples { add_voter, numbers, show_newcomer, spread, with_statements }

// Twenty join each group in turn. Group 0 agrees with the oldest statements, and group 1 disagrees.
fn with_divisions(divisions: Size, statements: Size) -> Consultation {
  var consultation = with_statements(statements)
  for index in 0..40 {
    member = consultation.add_participant(index / 20)
    for statement in 0..divisions {
      consultation.vote(member, StatementId(statement), if index < 20 { :agree } else { :disagree })
    }
  }

  consultation
}

fn three_divisions_in_five() -> Consultation {
  var consultation = with_divisions(3, 5)
  for member in 20..23 { consultation.vote(ParticipantId(member), 0, :agree) }
  expect consultation.findings().divisions.map(entry => entry.statement) == [1, 2, 0]
  consultation
}

test "the divisions past the first ten wait their turn by fewest voters" {
  var consultation = with_divisions(40, 50)
  consultation.prepare_for(each(Rules {}, Rules { min_votes: 1 }))
  expect show_newcomer(edit consultation) == numbers(0, 10) + numbers(40, 50) + numbers(10, 40)
}

test "as many divisions lead as there are opening statements" {
  (opening_statements, order) = each(
    (2, [1, 2, 3, 4, 0]),
    (0, [3, 4, 0, 1, 2]),
    (3, [1, 2, 0, 3, 4]),
    (Int.max_value(), [1, 2, 0, 3, 4]),
  )
  rules = Rules { opening_statements }
  var consultation = three_divisions_in_five()
  consultation.prepare_for(each(rules, Rules {}))
  expect consultation.findings(rules) == consultation.findings()
  expect show_newcomer(edit consultation, rules) == order
}

test "hiding a leading division brings the next one forward" {
  rules = Rules { opening_statements: 2 }
  var consultation = three_divisions_in_five()
  consultation.prepare_for(each(rules, Rules {}))
  consultation.hide(1)
  expect show_newcomer(edit consultation, rules) == [2, 0, 3, 4]
}

test "a round spreads people over all but the leading divisions" {
  rules = Rules { opening_statements: 1 }
  var consultation = three_divisions_in_five()
  for _ in 0..4 { add_voter(edit consultation, [1]) }
  for _ in 0..2 { add_voter(edit consultation, []) }
  next = consultation.next_statements(rules)
  expect next[44..] == [1, 1]
  expect spread(next[40..44], 5) == [0, 0, 0, 2, 2]

  consultation.feature(0)
  expect consultation.next_statements(rules)[40..] == [0, 0, 0, 0, 0, 0]
}

// Everyone agrees with every tenth statement, and the two camps are opposed on the rest.
test "ten days of new statements and nightly clusterings find all the common ground" {
  var consultation = Consultation.new(2), camps = List<Int?>()
  for _ in 0..10 {
    for _ in 0..20 { _ = consultation.add_statement() }
    for arrival in 0..300 {
      (resident, camp) = (consultation.add_participant(none), arrival / 150)
      camps.push(camp)
      for _ in 0..20 {
        statement = consultation.next_statement(resident) else panic("there are at least 20")
        agrees = camp == 0 or Int(statement) % 10 == 0
        consultation.vote(resident, statement, if agrees { :agree } else { :disagree })
      }
    }

    consultation.regroup(2, camps)
  }

  expect consultation.tallies().count(groups => groups.all(tally => tally.votes() == 0)) == 0
  expect consultation.findings().common_ground.size == 20
}

test "a division that a merge makes comes first, singly and in a round" {
  var consultation = with_statements(3)
  for _ in 0..20 {
    consultation.vote(consultation.add_participant(0), 1, :agree)
    consultation.vote(consultation.add_participant(1), 2, :disagree)
  }

  c = consultation.add_participant(none)
  expect consultation.findings().divisions == []
  expect consultation.next_statement(c) == 0 and consultation.next_statements()[Int(c)] == 0

  consultation.merge(2, 1)
  expect consultation.findings().divisions.map(entry => (entry.statement, entry.sharpness))
    == [(1, 83.33)]
  expect consultation.next_statement(c) == 1 and consultation.next_statements()[Int(c)] == 1
}
