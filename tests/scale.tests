// Work that grew with the square of one of these sizes would run far past a test's time limit.

import common_ground { Consultation, Rules, StatementId, Tally }
import ./samples { spread }

test "a round of suggestions copes with a group for each of Taiwan's villages" {
  var consultation = Consultation.new(7_700)
  for _ in 0..100 { _ = consultation.add_statement() }
  for group in 0..7_700 { _ = consultation.add_participant(group) }
  expect consultation.next_statements().count(next => next is not none) == 7_700
}

test "every call copes with very many groups, statements or participants" {
  (groups, statements, participants) = each((100_000, 2, 3), (2, 100_000, 3), (2, 3, 100_000))
  var consultation = Consultation.new(groups)
  for _ in 0..statements { _ = consultation.add_statement() }
  consultation.prepare_for(Rules { min_votes: 1 })

  // Everyone votes on all but the last statement, and then changes group.
  last = StatementId(statements - 1)
  for _ in 0..participants {
    member = consultation.add_participant(0)
    for index in 0..Int(last) { consultation.vote(member, StatementId(index), :agree) }
    consultation.move_to(member, groups - 1)
  }

  unanimous = Tally { agree: u32(participants) }
  expect consultation.tallies()[0][groups - 1] == unanimous
  consultation.regroup(groups, List<Int?>.filled(participants, 0))
  expect consultation.findings().ranking[0].tallies[0] == unanimous
  for rules in [Rules {}, Rules { min_votes: 1 }] {
    expect consultation.next_statement(0, rules) == last
    expect spread(consultation.next_statements(rules), statements)[Int(last)] == participants
  }
}

test "suggestions before the first clustering cope with the same sizes" {
  (groups, statements, participants) = each((100_000, 2, 100_000), (2, 100_000, 3))
  rules = Rules { opening_statements: each(1, Int.max_value()) }
  var consultation = Consultation.new(groups)
  for _ in 0..statements { _ = consultation.add_statement() }
  consultation.prepare_for(rules)

  last = StatementId(statements - 1)
  for _ in 0..participants {
    newcomer = consultation.add_participant(none)
    for index in 0..Int(last) { consultation.vote(newcomer, StatementId(index), :agree) }
    expect consultation.next_statement(newcomer, rules) == last
  }

  expect spread(consultation.next_statements(rules), statements)[Int(last)] == participants
}

test "hiding and merging cope with the same sizes" {
  (groups, statements, participants) = each((100_000, 4, 3), (2, 100_000, 100_000))
  var consultation = Consultation.new(groups)
  for index in 0..statements {
    statement = consultation.add_statement()
    if index < statements - 2 { consultation.hide(statement) }
  }

  // Every suggestion has to get past all the hidden statements, which have the fewest votes.
  (group, last) = (each(0, none), StatementId(statements - 1))
  for _ in 0..participants {
    consultation.vote(consultation.add_participant(group), 0, :agree)
  }

  consultation.merge(0, 1)
  consultation.restore(1)
  consultation.merge(StatementId(statements - 2), 1)
  expect consultation.findings().ranking.map(entry => entry.statement) == [1, last]
  expect consultation.next_statement(0) == last
  expect spread(consultation.next_statements(), statements)[Int(last)] == participants
}
