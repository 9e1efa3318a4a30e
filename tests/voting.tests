import common_ground { Consultation, ParticipantId, StatementId, Tally, Vote }
import random
import ./model { Model }
import ./samples { with_statements }

test "a changed vote replaces the earlier one" {
  var consultation = Consultation.new(2)
  statement = consultation.add_statement()
  mei = consultation.add_participant(1)
  consultation.vote(mei, statement, :disagree)
  consultation.vote(mei, statement, :agree)
  expect consultation.vote_of(mei, statement) is some(:agree)
  expect consultation.tallies() == [[Tally {}, Tally { agree: 1 }]]
}

test "an unseen statement isn't a vote of any kind" {
  var consultation = Consultation.new(1)
  seen = consultation.add_statement()
  mei = consultation.add_participant(0)
  consultation.vote(mei, seen, :disagree)
  unseen = consultation.add_statement()
  _ = consultation.add_participant(0)
  expect consultation.vote_of(mei, unseen) is none
  expect consultation.tallies() == [[Tally { disagree: 1 }], [Tally {}]]
}

test "unknown ids are refused, and change nothing" {
  var consultation = Consultation.new(1)
  statement = consultation.add_statement()
  mei = consultation.add_participant(0)
  bad = each(-1, 1, Int.min_value(), Int.max_value())
  expect consultation.add_participant(bad) fails :unknown_group(_)
  expect consultation.vote(ParticipantId(bad), statement, :agree) fails :unknown_participant(_)
  expect consultation.vote(mei, StatementId(bad), :agree) fails :unknown_statement(_)
  expect consultation.vote_of(ParticipantId(bad), statement) fails :unknown_participant(_)
  expect consultation.vote_of(mei, StatementId(bad)) fails :unknown_statement(_)
  expect consultation.move_to(mei, bad) fails :unknown_group(_)
  expect consultation.move_to(ParticipantId(bad), 0) fails :unknown_participant(_)
  expect consultation.group_of(ParticipantId(bad)) fails :unknown_participant(_)
  expect consultation.group_of(mei) == 0
  expect consultation.participant_count() == 1 and consultation.tallies() == [[Tally {}]]
}

test "a refusal names what was wrong" {
  expect "{common_ground.Problem.unknown_participant(7)}" == "there's no participant 7"
  expect "{common_ground.Problem.unknown_statement(7)}" == "there's no statement 7"
  expect "{common_ground.Problem.unknown_group(7)}" == "there's no group 7"
  expect "{common_ground.Problem.too_many_participants}"
    == "there's only room for 4,294,967,280 participants"
  expect "{common_ground.Problem.too_few_groups(0)}" == "a clustering needs at least 1 group, not 0"
  expect "{common_ground.Problem.too_many_groups(7)}" == "there isn't room for 7 groups"
}

type Group = Int where 0 <= it < 3

// A u8 picks one of the participants or statements that exist by then.
type Step = add_statement | join(Group?) | vote(u8, u8, Vote) | move(u8, Group?)

fn take_step(edit consultation: Consultation, edit model: Model, step: Step) {
  match step {
    :add_statement => {
      expect consultation.add_statement() == StatementId(model.statement_count)
      model.statement_count += 1
    }
    :join(group) => {
      expect consultation.add_participant(group) == ParticipantId(model.groups.size)
      model.groups.push(group)
    }
    :vote(who, which, vote) => {
      participant = ParticipantId(who % model.groups.size)
      statement = StatementId(which % model.statement_count)
      consultation.vote(participant, statement, vote)
      model.log.push((participant, statement, vote))
    }
    :move(who, group) => {
      index = who % model.groups.size
      consultation.move_to(ParticipantId(index), group)
      model.groups[index] = group
    }
  }
}

fn expect_same(consultation: Consultation, model: Model) {
  expect consultation.tallies() == model.tallies()
  suggestions = consultation.next_statements()
  expect suggestions.size == model.groups.size
  for who, group in model.groups {
    expect model.may_show(ParticipantId(who), suggestions[who])
    expect consultation.group_of(ParticipantId(who)) == group
    expect model.may_show(ParticipantId(who), consultation.next_statement(ParticipantId(who)))
    for which in 0..model.statement_count {
      (participant, statement) = (ParticipantId(who), StatementId(which))
      expect consultation.vote_of(participant, statement) == model.vote_of(participant, statement)
    }
  }
}

test "votes, tallies and suggestions fit a plain model after every step" (steps: List<Step>) {
  var consultation = Consultation.new(3), model = Model { group_count: 3 }
  take_step(edit consultation, edit model, :add_statement)
  take_step(edit consultation, edit model, :join(0))
  for step in steps {
    take_step(edit consultation, edit model, step)
    expect_same(consultation, model)
  }
}

test "votes follow their owners through new clusterings" {
  var rng = random.new(1), consultation = Consultation.new(3), model = Model { group_count: 3 }
  for _ in 0..3 { take_step(edit consultation, edit model, :add_statement) }
  for _ in 0..200 { take_step(edit consultation, edit model, :join(0)) }
  for _ in 0..500 {
    step = Step.vote(u8(rng.below(256)), u8(rng.below(256)), Vote.all[rng.below(3)])
    take_step(edit consultation, edit model, step)
  }

  for group_count in [5, 2, 1, 3] {
    model.group_count = group_count
    for edit group in model.groups {
      group = if rng.chance(0.1) { none } else { rng.below(group_count) }
    }

    consultation.regroup(group_count, model.groups)
    expect consultation.group_count() == group_count
    expect_same(consultation, model)
  }
}

test "a bad clustering moves nobody" {
  var consultation = Consultation.new(2)
  mei = consultation.add_participant(0)
  _ = consultation.add_participant(1)
  expect consultation.regroup(3, [2]) fails :not_one_group_each
  expect consultation.regroup(3, [2, 2, 2]) fails :not_one_group_each
  expect consultation.regroup(3, [2, 3]) fails :unknown_group(3)
  expect consultation.group_of(mei) == 0 and consultation.group_count() == 2
}

test "a clustering with no groups is refused for that, whatever else is wrong with it" {
  var consultation = Consultation.new(2)
  statement = consultation.add_statement()
  mei = consultation.add_participant(0)
  consultation.vote(mei, statement, :agree)
  expect consultation.regroup(0, [none]) fails :too_few_groups(0)
  expect consultation.regroup(-1, []) fails :too_few_groups(-1)
  expect consultation.regroup(Int.min_value(), [5]) fails :too_few_groups(_)
  expect consultation.group_count() == 2 and consultation.group_of(mei) == 0
  expect consultation.tallies() == [[Tally { agree: 1 }, Tally {}]]
}

test "a clustering with enough groups to fill the memory is refused" {
  var consultation = Consultation.new(2)
  statement = consultation.add_statement()
  consultation.vote(consultation.add_participant(0), statement, :agree)
  count = each(consultation.max_groups() + 1, 1_000_000_000, 1 << 56, Int.max_value())
  expect consultation.regroup(count, [1]) fails :too_many_groups(named) and named == count
  expect consultation.group_count() == 2 and consultation.group_of(0) == 0
  expect consultation.tallies() == [[Tally { agree: 1 }, Tally {}]]
}

test "the room for groups depends on the number of statements" {
  (statements, limit) = each(
    (0, 10_000),
    (10, 10_000),
    (1_000, 10_000),
    (1_661, 10_000),
    (1_662, 9_998),
    (5_000, 3_344),
    (100_000, 167),
  )
  expect with_statements(statements).max_groups() == limit
}

test "a clustering into over 10,000 groups is refused, once nothing else is wrong with it" {
  var consultation = with_statements(1_000)
  consultation.vote(consultation.add_participant(0), 0, :agree)
  (tallies, count) = (consultation.tallies(), each(10_001, 66_052))
  expect consultation.regroup(count, []) fails :not_one_group_each
  expect consultation.regroup(count, [-1]) fails :unknown_group(-1)
  expect consultation.regroup(count, [1]) fails :too_many_groups(count)
  expect consultation.group_count() == 2 and consultation.group_of(0) == 0
  expect consultation.tallies() == tallies
}

test "a clustering may keep the present number of groups, or have fewer" {
  var consultation = Consultation.new(20_000)
  expect consultation.max_groups() == 20_000
  expect consultation.regroup(20_001, []) fails :too_many_groups(20_001)
  consultation.regroup(20_000, [])
  consultation.regroup(15_000, [])
  expect consultation.max_groups() == 15_000
}

test "the tallies after a new clustering follow each later change" {
  var consultation = Consultation.new(1)
  statement = consultation.add_statement()
  mei = consultation.add_participant(0)
  consultation.vote(mei, statement, :agree)
  consultation.regroup(2, [1])
  expect consultation.tallies() == [[Tally {}, Tally { agree: 1 }]]
  consultation.vote(mei, statement, :pass)
  expect consultation.tallies() == [[Tally {}, Tally { pass: 1 }]]

  consultation.regroup(1, [0])
  _ = consultation.add_statement()
  expect consultation.tallies() == [[Tally { pass: 1 }], [Tally {}]]
  consultation.move_to(mei, none)
  expect consultation.tallies() == [[Tally {}], [Tally {}]]
}

test "hidden and merged statements still count against the room for groups" {
  var consultation = with_statements(1_662)
  expect consultation.max_groups() == 9_998
  for index in 0..1_000 { consultation.hide(StatementId(index)) }
  consultation.merge(1_001, 1_002)
  expect consultation.max_groups() == 9_998
}
