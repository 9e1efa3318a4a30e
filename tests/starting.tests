// Starting a consultation with a number of groups that comes from outside.

import common_ground { make_consultation }

test "a start with too few or too many groups is refused, with the number" {
  expect make_consultation(0) fails :too_few_groups(0)
  expect make_consultation(-1) fails :too_few_groups(-1)
  expect make_consultation(10_001) fails :too_many_groups(10_001)
  expect make_consultation(3_000_000_000) fails :too_many_groups(3_000_000_000)
}

test "a start with 1 to 10,000 groups gives an empty consultation" {
  group_count = each(1, 10_000)
  consultation = make_consultation(group_count)
  expect consultation.group_count() == group_count
  expect consultation.participant_count() == 0 and consultation.statement_count() == 0
}

test "any number is either refused, or gives a consultation that works" (wide: Int, narrow: i16) {
  count = each(wide, Int(narrow), Int.min_value(), Int.max_value())
  if count < 1 {
    expect make_consultation(count) fails :too_few_groups(count)
  } else if count > 10_000 {
    expect make_consultation(count) fails :too_many_groups(count)
  } else {
    var consultation = make_consultation(count)
    statement = consultation.add_statement()
    consultation.vote(consultation.add_participant(count - 1), statement, :agree)
    expect consultation.tallies()[0][count - 1].agree == 1
  }
}
