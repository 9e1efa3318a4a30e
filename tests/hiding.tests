import common_ground { Rules, StatementId }
import ./samples { add_voter, shared_and_divided, show_newcomer, tally, with_statements }

test "a hidden statement is left out until it's restored" {
  var consultation = shared_and_divided()
  tallies = consultation.tallies()
  consultation.hide(0)
  consultation.hide(1)
  hidden = consultation.findings()
  expect hidden.ranking.map(entry => entry.statement) == [2]
  expect hidden.common_ground == [] and hidden.divisions == []
  expect consultation.tallies() == tallies
  expect show_newcomer(edit consultation) == [2]

  consultation.restore(0)
  consultation.restore(1)
  restored = consultation.findings()
  expect restored.common_ground.map(entry => (entry.statement, entry.support)) == [(0, 83.33)]
  expect restored.divisions.map(entry => (entry.statement, entry.sharpness)) == [(1, 83.33)]
  expect show_newcomer(edit consultation) == [1, 2, 0]
}

test "a hidden statement takes votes, and they follow their owners" {
  var consultation = with_statements(1)
  (a, b) = (consultation.add_participant(0), consultation.add_participant(1))
  c = consultation.add_participant(0)
  consultation.vote(a, 0, :agree)
  for _ in 0..2 { consultation.hide(0) }
  consultation.vote(a, 0, :disagree)
  consultation.vote(b, 0, :pass)
  consultation.regroup(3, [2, 0, 1])

  tallies = [tally(0, 0, 1), tally(0, 0, 0), tally(0, 1, 0)]
  expect consultation.status_of(0) == :hidden and consultation.vote_of(a, 0) == :disagree
  expect consultation.tallies()[0] == tallies
  expect consultation.findings().ranking == []
  expect consultation.next_statement(c) is none and consultation.next_statements()[Int(c)] is none

  consultation.restore(0)
  expect consultation.findings().ranking is [only] and only.tallies == tallies
  expect consultation.next_statement(c) == 0 and consultation.next_statements()[Int(c)] == 0
}

test "the opening statements are the oldest visible ones" {
  rules = Rules { opening_statements: 2 }
  var consultation = with_statements(5)
  consultation.prepare_for(each(rules, Rules {}))
  add_voter(edit consultation, [0, 1, 2, 3])
  consultation.hide(0)
  expect show_newcomer(edit consultation, rules) == [1, 2, 4, 3]
  consultation.restore(0)
  expect show_newcomer(edit consultation, rules) == [0, 1, 4, 2, 3]
}

test "restoring a visible statement changes nothing" {
  var consultation = shared_and_divided()
  consultation.restore(1)
  expect consultation.status_of(1) == :visible
  expect consultation.findings() == shared_and_divided().findings()
}

test "an unknown statement can't be hidden, restored or asked about" {
  var consultation = with_statements(3)
  bad = StatementId(each(-1, 3, Int.min_value(), Int.max_value()))
  expect consultation.hide(bad) fails :unknown_statement(named) and named == bad
  expect consultation.restore(bad) fails :unknown_statement(named) and named == bad
  expect consultation.status_of(bad) fails :unknown_statement(named) and named == bad
}
