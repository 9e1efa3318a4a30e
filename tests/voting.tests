import common_ground { Consultation, ParticipantId, StatementId, Tally, Vote }
import random
import ./vote_log { VoteLog }

test "a changed vote replaces the earlier one" {
  var consultation = Consultation.new(2)
  statement = consultation.add_statement()
  mei = consultation.add_participant(1)
  consultation.vote(mei, statement, :disagree)
  consultation.vote(mei, statement, :agree)
  expect consultation.vote_of(mei, statement) is some(:agree)
  expect consultation.tallies() == [[Tally {}, Tally { agree: 1 }]]
}

test "an unseen statement isn't a vote of any kind" {
  var consultation = Consultation.new(1)
  seen = consultation.add_statement()
  mei = consultation.add_participant(0)
  consultation.vote(mei, seen, :disagree)
  unseen = consultation.add_statement()
  _ = consultation.add_participant(0)
  expect consultation.vote_of(mei, unseen) is none
  expect consultation.tallies() == [[Tally { disagree: 1 }], [Tally {}]]
}

test "unknown ids are refused, and change nothing" {
  var consultation = Consultation.new(1)
  statement = consultation.add_statement()
  mei = consultation.add_participant(0)
  bad = each(-1, 1, Int.min_value(), Int.max_value())
  expect consultation.add_participant(bad) fails :unknown_group(_)
  expect consultation.vote(ParticipantId(bad), statement, :agree) fails :unknown_participant(_)
  expect consultation.vote(mei, StatementId(bad), :agree) fails :unknown_statement(_)
  expect consultation.vote_of(ParticipantId(bad), statement) fails :unknown_participant(_)
  expect consultation.vote_of(mei, StatementId(bad)) fails :unknown_statement(_)
  expect consultation.move_to(mei, bad) fails :unknown_group(_)
  expect consultation.move_to(ParticipantId(bad), 0) fails :unknown_participant(_)
  expect consultation.group_of(ParticipantId(bad)) fails :unknown_participant(_)
  expect consultation.group_of(mei) == 0
  expect consultation.participant_count() == 1 and consultation.tallies() == [[Tally {}]]
}

test "a refusal names what was wrong" {
  expect "{common_ground.Problem.unknown_participant(7)}" == "there's no participant 7"
  expect "{common_ground.Problem.unknown_statement(7)}" == "there's no statement 7"
  expect "{common_ground.Problem.unknown_group(7)}" == "there's no group 7"
  expect "{common_ground.Problem.too_many_participants}"
    == "there's only room for 4,294,967,280 participants"
  expect "{common_ground.Problem.too_few_groups(0)}" == "a clustering needs at least 1 group, not 0"
  expect "{common_ground.Problem.too_many_groups(7)}" == "there isn't room for 7 groups"
}

type Group = Int where 0 <= it < 3

// A u8 picks one of the participants or statements that exist by then.
type Step = add_statement | join(Group?) | vote(u8, u8, Vote) | move(u8, Group?)

fn take_step(edit consultation: Consultation, edit log: VoteLog, step: Step) {
  match step {
    :add_statement => {
      expect consultation.add_statement() == StatementId(log.statement_count)
      log.statement_count += 1
    }
    :join(group) => {
      expect consultation.add_participant(group) == ParticipantId(log.groups.size)
      log.groups.push(group)
    }
    :vote(who, which, vote) => {
      participant = ParticipantId(who % log.groups.size)
      statement = StatementId(which % log.statement_count)
      consultation.vote(participant, statement, vote)
      log.entries.push((participant, statement, vote))
    }
    :move(who, group) => {
      index = who % log.groups.size
      consultation.move_to(ParticipantId(index), group)
      log.groups[index] = group
    }
  }
}

fn expect_same(consultation: Consultation, log: VoteLog) {
  expect consultation.tallies() == log.tallies()
  suggestions = consultation.next_statements()
  expect suggestions.size == log.groups.size
  for who, group in log.groups {
    expect log.may_show(ParticipantId(who), suggestions[who])
    expect consultation.group_of(ParticipantId(who)) == group
    expect log.may_show(ParticipantId(who), consultation.next_statement(ParticipantId(who)))
    for which in 0..log.statement_count {
      (participant, statement) = (ParticipantId(who), StatementId(which))
      expect consultation.vote_of(participant, statement) == log.vote_of(participant, statement)
    }
  }
}

test "votes, tallies and suggestions fit a log of the votes after every step" (steps: List<Step>) {
  var consultation = Consultation.new(3), log = VoteLog { group_count: 3 }
  take_step(edit consultation, edit log, :add_statement)
  take_step(edit consultation, edit log, :join(0))
  for step in steps {
    take_step(edit consultation, edit log, step)
    expect_same(consultation, log)
  }
}

test "votes follow their owners through new clusterings" {
  var rng = random.new(1), consultation = Consultation.new(3), log = VoteLog { group_count: 3 }
  for _ in 0..3 { take_step(edit consultation, edit log, :add_statement) }
  for _ in 0..200 { take_step(edit consultation, edit log, :join(0)) }
  for _ in 0..500 {
    step = Step.vote(u8(rng.below(256)), u8(rng.below(256)), Vote.all[rng.below(3)])
    take_step(edit consultation, edit log, step)
  }

  for group_count in [5, 2, 1, 3] {
    log.group_count = group_count
    for edit group in log.groups {
      group = if rng.chance(0.1) { none } else { rng.below(group_count) }
    }

    consultation.regroup(group_count, log.groups)
    expect consultation.group_count() == group_count
    expect_same(consultation, log)
  }
}

test "the tallies after a new clustering follow each later change" {
  var consultation = Consultation.new(1)
  statement = consultation.add_statement()
  mei = consultation.add_participant(0)
  consultation.vote(mei, statement, :agree)
  consultation.regroup(2, [1])
  expect consultation.tallies() == [[Tally {}, Tally { agree: 1 }]]
  consultation.vote(mei, statement, :pass)
  expect consultation.tallies() == [[Tally {}, Tally { pass: 1 }]]

  consultation.regroup(1, [0])
  _ = consultation.add_statement()
  expect consultation.tallies() == [[Tally { pass: 1 }], [Tally {}]]
  consultation.move_to(mei, none)
  expect consultation.tallies() == [[Tally {}], [Tally {}]]
}
