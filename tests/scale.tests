// Work that grew with the square of one of these sizes would run far past a test's time limit.

import common_ground { Consultation }

test "a round of suggestions copes with a group for each of Taiwan's villages" {
  var consultation = Consultation.new(7_700)
  for _ in 0..100 { _ = consultation.add_statement() }
  for group in 0..7_700 { _ = consultation.add_participant(group) }
  expect consultation.next_statements().count(next => next is not none) == 7_700
}
