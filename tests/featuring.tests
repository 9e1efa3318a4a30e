import common_ground { Consultation, ParticipantId, Rules, StatementId, Vote }
import ./samples { add_voter, shared_and_divided, show_newcomer, spread, with_statements }

// What each participant gets by asking for one statement.
fn singly(consultation: Consultation) -> List<StatementId?> {
  List.filled_by(consultation.participant_count(), who => {
    consultation.next_statement(ParticipantId(who))
  })
}

test "one statement at a time is featured, until that stops" {
  var consultation = with_statements(3)
  expect consultation.featured() is none
  for statement in [StatementId(1), 2, 2] {
    consultation.feature(statement)
    expect consultation.featured() == statement
  }

  for _ in 0..2 {
    consultation.stop_featuring()
    expect consultation.featured() is none
  }
}

test "featuring an unknown statement is refused, and what was featured still is" {
  var consultation = with_statements(3)
  consultation.feature(1)
  bad = StatementId(each(3, -1, Int.min_value(), Int.max_value()))
  expect consultation.feature(bad) fails :unknown_statement(named) and named == bad
  expect consultation.featured() == 1
}

test "a consultation with no statements has none to feature" {
  var consultation = with_statements(0)
  expect consultation.feature(0) fails :unknown_statement(0)
  expect consultation.featured() is none
}

test "featuring follows a statement through merges" {
  var consultation = with_statements(5)
  consultation.feature(0)
  consultation.merge(1, 0)
  consultation.merge(2, 3)
  expect consultation.merge(0, 2) fails :already_merged(2, 3)
  expect consultation.featured() == 0
  consultation.merge(0, 3)
  expect consultation.featured() == 3
  consultation.merge(3, 4)
  expect consultation.featured() == 4
}

test "featuring a duplicate features the kept statement" {
  var consultation = with_statements(3)
  consultation.merge(0, 1)
  consultation.merge(1, 2)
  consultation.feature(StatementId(each(0, 1)))
  expect consultation.featured() == 2
}

test "the featured statement comes first, in any group or none" {
  var consultation = with_statements(3)
  for group in [some(0), 1, none] { _ = consultation.add_participant(group) }
  expect consultation.featured() is none and singly(consultation) == [0, 0, 0]
  consultation.feature(2)
  expect consultation.featured() == 2 and singly(consultation) == [2, 2, 2]
  expect consultation.next_statements() == [2, 2, 2]
  for _ in 0..2 { consultation.stop_featuring() }
  expect consultation.featured() is none and singly(consultation) == [0, 0, 0]
}

test "the featured statement goes ahead of the opening ones, and those with fewer voters" {
  rules = Rules { opening_statements: each(2, 0) }
  var consultation = with_statements(5)
  consultation.prepare_for(each(rules, Rules {}))
  add_voter(edit consultation, [4])
  b = consultation.add_participant(none)
  consultation.feature(4)
  expect consultation.next_statement(b, rules) == 4
  consultation.stop_featuring()
  expect consultation.next_statement(b, rules) == 0
}

test "the featured statement goes ahead of divisions and missing votes, and changes no finding" {
  var consultation = shared_and_divided()
  (c, d) = (consultation.add_participant(none), consultation.add_participant(0))
  (tallies, findings) = (consultation.tallies(), consultation.findings())
  expect consultation.next_statement(c) == 1 and consultation.next_statement(d) == 2
  consultation.feature(0)
  expect consultation.next_statement(c) == 0 and consultation.next_statement(d) == 0
  expect consultation.tallies() == tallies and consultation.findings() == findings
  expect findings.common_ground.map(entry => (entry.statement, entry.support)) == [(0, 83.33)]
  expect findings.divisions.map(entry => (entry.statement, entry.sharpness)) == [(1, 83.33)]
}

test "a round gives the featured statement to any number of people" {
  var consultation = with_statements(3)
  for _ in 0..6 { _ = consultation.add_participant(0) }
  expect spread(consultation.next_statements(), 3) == [2, 2, 2]
  consultation.feature(1)
  rules = each(Rules {}, Rules { min_votes: 1 })
  expect spread(consultation.next_statements(rules), 3) == [0, 6, 0]
  consultation.stop_featuring()
  expect spread(consultation.next_statements(), 3) == [2, 2, 2]
}

test "a round spreads those who have voted on the featured statement over the rest" {
  (group, rules) = (each(0, none), Rules { opening_statements: 0 })
  var consultation = with_statements(3)
  for index in 0..12 {
    member = consultation.add_participant(group)
    if index % 2 == 0 { consultation.vote(member, 1, :agree) }
  }

  consultation.feature(1)
  expect spread(consultation.next_statements(rules), 3) == [3, 6, 3]
}

test "a statement stays featured through additions, moves and clusterings" {
  var consultation = with_statements(3)
  a = consultation.add_participant(0)
  for statement in [StatementId(1), 2, 2] { consultation.feature(statement) }
  _ = consultation.add_statement()
  _ = consultation.add_participant(none)
  consultation.move_to(a, 1)
  consultation.regroup(3, [2, 0])
  expect consultation.featured() == 2 and singly(consultation) == [2, 2]
  consultation.stop_featuring()
  expect singly(consultation) == [0, 0]
}

test "featuring doesn't change which statements are the opening ones" {
  (featured, shown) = each((0, [0, 1, 4, 2, 3]), (1, [1, 0, 4, 2, 3]), (3, [3, 0, 1, 4, 2]))
  var consultation = with_statements(5)
  add_voter(edit consultation, [0, 1, 2, 3])
  consultation.feature(StatementId(featured))
  expect show_newcomer(edit consultation, Rules { opening_statements: 2 }) == shown
}

test "nobody is shown the featured statement once they've voted on it" {
  var consultation = with_statements(2)
  voter = consultation.add_participant(each(0, none))
  consultation.feature(1)
  consultation.vote(voter, 1, each(Vote.all))
  expect singly(consultation) == [0] and consultation.next_statements() == [0]
  consultation.vote(voter, 0, :agree)
  expect singly(consultation) == [none] and consultation.next_statements() == [none]
}

test "a hidden statement can be featured, but isn't shown until it's restored" {
  var consultation = with_statements(3)
  for group in [some(0), none] { _ = consultation.add_participant(group) }
  is_hidden_first = each(false, true)
  if is_hidden_first { consultation.hide(2) }
  consultation.feature(2)
  if not is_hidden_first { consultation.hide(2) }
  expect consultation.featured() == 2 and consultation.status_of(2) == :hidden
  expect singly(consultation) == [0, 0] and consultation.next_statements() == [0, 0]
  consultation.restore(2)
  expect singly(consultation) == [2, 2] and consultation.next_statements() == [2, 2]
}

test "once the featured statement is merged, those who voted on neither get the kept one" {
  var consultation = with_statements(3)
  add_voter(edit consultation, [1])
  add_voter(edit consultation, [2])
  add_voter(edit consultation, [])
  consultation.feature(1)
  is_kept_hidden = each(false, true)
  if is_kept_hidden { consultation.hide(2) }
  consultation.merge(1, 2)
  if is_kept_hidden {
    expect singly(consultation) == [0, 0, 0] and consultation.next_statements() == [0, 0, 0]
    consultation.restore(2)
  }

  expect singly(consultation) == [0, 0, 2] and consultation.next_statements() == [0, 0, 2]
}
