// Which clusterings are refused, and the limit on their groups.

import common_ground { Consultation, StatementId, Tally }
import ./samples { with_statements }

test "a bad clustering moves nobody" {
  var consultation = Consultation.new(2)
  mei = consultation.add_participant(0)
  _ = consultation.add_participant(1)
  expect consultation.regroup(3, [2]) fails :not_one_group_each
  expect consultation.regroup(3, [2, 2, 2]) fails :not_one_group_each
  expect consultation.regroup(3, [2, 3]) fails :unknown_group(3)
  expect consultation.group_of(mei) == 0 and consultation.group_count() == 2
}

test "a clustering with no groups is refused for that, whatever else is wrong with it" {
  var consultation = Consultation.new(2)
  statement = consultation.add_statement()
  mei = consultation.add_participant(0)
  consultation.vote(mei, statement, :agree)
  expect consultation.regroup(0, [none]) fails :too_few_groups(0)
  expect consultation.regroup(-1, []) fails :too_few_groups(-1)
  expect consultation.regroup(Int.min_value(), [5]) fails :too_few_groups(_)
  expect consultation.group_count() == 2 and consultation.group_of(mei) == 0
  expect consultation.tallies() == [[Tally { agree: 1 }, Tally {}]]
}

test "a clustering with enough groups to fill the memory is refused" {
  var consultation = Consultation.new(2)
  statement = consultation.add_statement()
  consultation.vote(consultation.add_participant(0), statement, :agree)
  count = each(consultation.max_groups() + 1, 1_000_000_000, 1 << 56, Int.max_value())
  expect consultation.regroup(count, [1]) fails :too_many_groups(named) and named == count
  expect consultation.group_count() == 2 and consultation.group_of(0) == 0
  expect consultation.tallies() == [[Tally { agree: 1 }, Tally {}]]
}

test "the room for groups depends on the number of statements" {
  (statements, limit) = each(
    (0, 10_000),
    (10, 10_000),
    (1_000, 10_000),
    (1_661, 10_000),
    (1_662, 9_998),
    (5_000, 3_344),
    (100_000, 167),
  )
  expect with_statements(statements).max_groups() == limit
}

test "a clustering into over 10,000 groups is refused, once nothing else is wrong with it" {
  var consultation = with_statements(1_000)
  consultation.vote(consultation.add_participant(0), 0, :agree)
  (tallies, count) = (consultation.tallies(), each(10_001, 66_052))
  expect consultation.regroup(count, []) fails :not_one_group_each
  expect consultation.regroup(count, [-1]) fails :unknown_group(-1)
  expect consultation.regroup(count, [1]) fails :too_many_groups(count)
  expect consultation.group_count() == 2 and consultation.group_of(0) == 0
  expect consultation.tallies() == tallies
}

test "a clustering may keep the present number of groups, or have fewer" {
  var consultation = Consultation.new(20_000)
  expect consultation.max_groups() == 20_000
  expect consultation.regroup(20_001, []) fails :too_many_groups(20_001)
  consultation.regroup(20_000, [])
  consultation.regroup(15_000, [])
  expect consultation.max_groups() == 15_000
}

test "hidden and merged statements still count against the room for groups" {
  var consultation = with_statements(1_662)
  expect consultation.max_groups() == 9_998
  for index in 0..1_000 { consultation.hide(StatementId(index)) }
  consultation.merge(1_001, 1_002)
  expect consultation.max_groups() == 9_998
}
