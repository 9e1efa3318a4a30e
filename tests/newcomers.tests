// What people with no group are shown.

import common_ground { Consultation, Rules, Tally }
import ./samples { add_voter, numbers, show_newcomer, spread, with_statements }

test "every statement is shown before the first clustering" {
  var consultation = with_statements(200)
  shown = List.filled_by(3_000, _ => show_newcomer(edit consultation, patience: 20))
  expect shown[0] == numbers(0, 20)
  expect shown[1] == numbers(0, 10) + numbers(20, 30)

  var voters = List.filled(200, 0)
  for statements in shown {
    for statement in statements { voters[statement] += 1 }
  }

  expect voters == List.filled(10, 3_000) + List.filled(170, 158) + List.filled(20, 157)
  expect consultation.tallies() == List.filled(200, List.filled(2, Tally {}))
}

// Its statements have 2, 1, 1 and 0 voters.
fn with_two_voters() -> Consultation {
  var consultation = with_statements(4)
  add_voter(edit consultation, [0, 1, 2])
  add_voter(edit consultation, [0], :pass)
  consultation
}

test "the opening statements come first, and then those with the fewest voters" {
  (opening_statements, order) = each((2, [0, 1, 3, 2]), (0, [3, 1, 2, 0]), (9, [0, 1, 2, 3]))
  rules = Rules { opening_statements }
  var consultation = with_two_voters()
  consultation.prepare_for(each(rules, Rules {}))
  expect show_newcomer(edit consultation, rules) == order
}

test "the opening statements have no special place while anyone has a group" {
  var consultation = with_two_voters()
  consultation.move_to(0, 0)
  expect show_newcomer(edit consultation, Rules { opening_statements: 2 }) == [3, 1, 2, 0]
}

test "the opening statements come first again once nobody has a group" {
  var consultation = with_two_voters()
  consultation.move_to(0, 0)
  if each(true, false) {
    consultation.move_to(0, none)
  } else {
    consultation.regroup(2, [none, none])
  }

  expect show_newcomer(edit consultation, Rules { opening_statements: 2 }) == [0, 1, 3, 2]
}

test "a round only spreads people who have seen the opening statements" {
  var consultation = with_statements(4)
  for _ in 0..6 { add_voter(edit consultation, [0, 1]) }
  for _ in 0..2 { add_voter(edit consultation, [0]) }
  for _ in 0..3 { add_voter(edit consultation, []) }
  next = consultation.next_statements(Rules { opening_statements: 1 })
  expect next[8..] == [0, 0, 0]
  expect spread(next, 4) == [3, 0, 4, 4]
}

test "a pass makes a voter, and a changed vote makes only one" {
  var consultation = with_statements(2)
  waverer = add_voter(edit consultation, [1])
  consultation.vote(waverer, 1, :disagree)
  consultation.vote(waverer, 1, :pass)
  for _ in 0..2 { add_voter(edit consultation, [0]) }
  expect show_newcomer(edit consultation, Rules { opening_statements: 0 }) == [1, 0]
}

test "votes from people with no group only affect what others with none are shown" {
  var consultation = with_statements(2)
  for _ in 0..50 { add_voter(edit consultation, [0]) }
  consultation.vote(consultation.add_participant(0), 1, :agree)
  expect consultation.next_statement(consultation.add_participant(0)) == 0
  expect consultation.next_statement(consultation.add_participant(none)) == 1
  expect consultation.tallies()[0] == [Tally {}, Tally {}]
}
