// Runs the package beside its plain version, and expects the very same answers.

import common_ground { Consultation, ParticipantId, Percent, Rules, StatementId, Vote }
import random
import ./plain_consultation { PlainConsultation }

type Pair { fast: Consultation, slow: PlainConsultation, rng: random.Rng }

fn Pair.new(seed: Int, group_count: Size, statements: Size) -> Pair {
  var pair = Pair {
    fast: Consultation.new(group_count),
    slow: PlainConsultation { group_count },
    rng: random.new(seed),
  }

  for _ in 0..statements { pair.add_statement() }
  pair
}

fn Pair.add_statement(edit self) {
  _ = @fast.add_statement()
  @slow.add_statement()
}

fn Pair.add_participant(edit self, group: Int?) -> Int {
  @slow.add_participant(group)
  Int(@fast.add_participant(group))
}

// Each group leans hard one way on each statement, so that small samples settle some of them.
fn Pair.vote(edit self, who: Int, which: Int) {
  leaning = (which >> ((@slow.groups[who] else who) % 3)) & 1
  vote = Vote.all[if @rng.chance(0.85) { leaning } else { @rng.below(3) }]
  @fast.vote(ParticipantId(who), StatementId(which), vote)
  @slow.ballots[who][@slow.stands_for(which)] = vote
}

fn Pair.vote_on_next(edit self, who: Int, rules: Rules) {
  next = @fast.next_statement(ParticipantId(who), rules)
  expect next == @slow.next_statement(who, rules)
  if next is some(statement) { @vote(who, Int(statement)) }
}

fn Pair.move_to(edit self, who: Int, group: Int?) {
  @fast.move_to(ParticipantId(who), group)
  @slow.move_to(who, group)
}

fn Pair.regroup(edit self, group_count: Size, moving: F64) {
  var groups = copy @slow.groups
  for edit group in groups {
    if (group else 0) >= group_count or @rng.chance(moving) { group = @any_group(group_count) }
  }

  @fast.regroup(group_count, groups)
  @slow.regroup(group_count, groups)
}

fn Pair.moderate(edit self) {
  which = @slow.stands_for(@rng.below(@slow.statement_count))
  other = @slow.stands_for(@rng.below(@slow.statement_count))
  if which != other and @rng.chance(0.3) {
    expect @fast.merge_conflicts(StatementId(which), StatementId(other))
      == @slow.merge_conflicts(which, other)
    @fast.merge(StatementId(which), StatementId(other))
    @slow.merge(which, other)
  } else if @rng.chance(0.5) {
    @fast.hide(StatementId(which))
    @slow.statuses[which] = :hidden
  } else {
    @fast.restore(StatementId(which))
    @slow.statuses[which] = :visible
  }
}

fn Pair.feature(edit self, which: Int) {
  @fast.feature(StatementId(which))
  @slow.featured_id = which
}

fn Pair.stop_featuring(edit self) {
  @fast.stop_featuring()
  @slow.featured_id = none
}

// Enough later arrivals have the earlier votes compacted.
fn Pair.maybe_add_late_arrivals(edit self) {
  if not @rng.chance(0.3) { return }
  for _ in 0..150 { _ = @add_participant(none) }
}

fn Pair.any_group(edit self, group_count: Size) -> Int? {
  if @rng.chance(0.15) { none } else { @rng.below(group_count) }
}

fn Pair.any_rules(edit self) -> Rules {
  if @rng.chance(0.3) { return Rules {} }
  min_votes = [1, 1, 2, 3, 5, Int.max_value()][@rng.below(6)]
  min_support = [1, 2000, 4285, 5000, 6000, 8000, 8001, 9999][@rng.below(8)]
  opening_statements = [0, 1, 3, 10, 17, Int.max_value()][@rng.below(6)]
  Rules { min_votes, min_support: Percent.units(min_support), opening_statements }
}

fn Pair.expect_same(self, rules: Rules) {
  for which in 0..@slow.statement_count {
    expect @fast.status_of(StatementId(which)) == @slow.status_of(which)
  }

  expect @fast.featured() == @slow.featured()
  expect @fast.tallies() == @slow.tallies()
  expect @fast.findings(rules) == @slow.findings(rules)
  expect @fast.next_statements(rules) == @slow.next_statements(rules)
}

fn Pair.expect_same_ballots(self) {
  for who, ballot in @slow.ballots {
    expect @fast.group_of(ParticipantId(who)) == @slow.groups[who]
    for which in 0..ballot.size {
      vote = ballot[@slow.stands_for(which)]
      expect @fast.vote_of(ParticipantId(who), StatementId(which)) == vote
    }
  }
}

test "a live consultation gets the plain version's answers" {
  set_time_limit(120s)

  rules = each(Rules {}, Rules { min_votes: 4, min_support: 45 })
  var pair = Pair.new(1, 3, 6)
  pair.fast.prepare_for(each(rules, Rules { min_votes: 1 }))
  for arrival in 1..=150 {
    who = pair.add_participant(none)
    for cast in 1..=if arrival % 50 == 7 { 30 } else { 6 } {
      pair.vote_on_next(who, rules)
      if cast == 2 { pair.move_to(who, who % pair.slow.group_count) }
    }

    pair.vote(pair.rng.below(arrival), pair.rng.below(pair.slow.statement_count))
    if arrival % 10 == 0 { pair.add_statement() }
    if arrival % 40 == 0 { pair.regroup(2 + arrival / 40 % 3, 0.2) }
    if arrival % 20 == 0 { pair.expect_same(rules) }
  }

  pair.expect_same_ballots()
}

test "calls in any order get the plain version's answers" (seed: u32, statements: u8, people: u8) {
  var pair = Pair.new(seed, 1 + seed % 3, 1 + statements % 40)
  rules = pair.any_rules()
  pair.fast.prepare_for(rules)
  for _ in 0..=people % 80 {
    who = pair.add_participant(pair.any_group(pair.slow.group_count))
    for _ in 0..6 {
      pair.vote(who, pair.rng.below(min(6, pair.slow.statement_count)))
    }
  }

  pair.maybe_add_late_arrivals()
  for _ in 0..40 {
    (who, group) = (pair.rng.below(pair.slow.groups.size), pair.any_group(pair.slow.group_count))
    match pair.rng.below(14) {
      0 => pair.add_statement()
      1 => _ = pair.add_participant(group)
      2 => pair.move_to(who, group)
      3 => pair.regroup(1 + pair.rng.below(4), pair.rng.float().powi(3))
      4 => pair.expect_same(pair.any_rules())
      5..=7 => pair.vote(who, pair.rng.below(pair.slow.statement_count))
      8 => pair.fast.prepare_for(if pair.rng.chance(0.6) { rules } else { Rules {} })
      else => pair.vote_on_next(who, rules)
    }
  }

  pair.expect_same(rules)
  pair.expect_same_ballots()
}

test "a consultation where hardly anyone has a group gets the plain version's answers" (seed: u32) {
  var pair = Pair.new(seed, 2, 1 + seed % 24)
  rules = pair.any_rules()
  if pair.rng.chance(0.7) { pair.fast.prepare_for(rules) }
  for _ in 0..3 { _ = pair.add_participant(none) }
  for _ in 0..100 {
    who = pair.rng.below(pair.slow.groups.size)
    match pair.rng.below(20) {
      0 => pair.add_statement()
      1 => _ = pair.add_participant(none)
      2 | 3 => pair.move_to(0, if pair.slow.groups[0] is none { 1 } else { none })
      4 => {
        nobody = List<Int?>.filled(pair.slow.groups.size, none)
        pair.fast.regroup(2, nobody)
        pair.slow.regroup(2, nobody)
      }
      5 | 6 => pair.expect_same(rules)
      7..=10 => pair.vote(who, pair.rng.below(pair.slow.statement_count))
      else => pair.vote_on_next(who, rules)
    }
  }
}

// The first `voters` participants have cast their first votes. Without `has_groups`, none of them
// has a group.
type Scene { pair: Pair, rules: Rules, has_groups: Bool, voters: Size }

fn under_way(seed: u32, cast_first_votes: fn(edit Pair, Int)) -> Scene {
  var pair = Pair.new(seed, 2, [1, 3, 6, 8, 20, 70][seed % 6])
  (rules, has_groups) = (pair.any_rules(), pair.rng.chance(0.7))
  if pair.rng.chance(0.7) { pair.fast.prepare_for(rules) }
  voters = 1 + pair.rng.below(50)
  for _ in 0..voters {
    who = pair.add_participant(if has_groups { pair.any_group(2) } else { none })
    cast_first_votes(edit pair, who)
  }

  pair.maybe_add_late_arrivals()
  Scene { pair, rules, has_groups, voters }
}

// The plain version remembers nothing of a statement's having been hidden, so nor may the package.
test "a moderated consultation gets the plain version's answers" (seed: u32) {
  set_time_limit(120s)

  var Scene { pair, rules, has_groups, voters } = under_way(seed, (edit pair, who) => {
    for _ in 0..6 {
      pair.vote(who, pair.rng.below(1 + pair.rng.below(pair.slow.statement_count)))
    }
  })

  for _ in 0..60 {
    who = pair.rng.below(voters)
    match pair.rng.below(16) {
      0 => pair.add_statement()
      1 if has_groups => pair.move_to(who, pair.any_group(pair.slow.group_count))
      2 if has_groups => pair.regroup(1 + pair.rng.below(4), pair.rng.float().powi(3))
      3 => pair.expect_same(rules)
      4..=6 => pair.vote(who, pair.rng.below(pair.slow.statement_count))
      7..=10 => pair.moderate()
      else => pair.vote_on_next(who, rules)
    }
  }

  pair.expect_same(rules)
  pair.expect_same_ballots()
}

// The plain version remembers nothing of a statement's having been featured, so nor may the
// package.
test "a consultation with featured statements gets the plain version's answers" (seed: u32) {
  set_time_limit(120s)

  var Scene { pair, rules, has_groups, voters } = under_way(seed, (edit pair, who) => {
    for _ in 0..pair.rng.below(6) {
      pair.vote(who, pair.rng.below(min(6, pair.slow.statement_count)))
    }
  })

  for _ in 0..60 {
    who = pair.rng.below(voters)
    match pair.rng.below(20) {
      0 => pair.add_statement()
      1 => _ = pair.add_participant(none)
      2 if has_groups => pair.move_to(who, pair.any_group(pair.slow.group_count))
      3 if has_groups => pair.regroup(1 + pair.rng.below(4), pair.rng.float().powi(3))
      4 => pair.fast.prepare_for(if pair.rng.chance(0.6) { rules } else { Rules {} })
      5 | 6 => pair.expect_same(rules)
      7..=9 => pair.moderate()
      10..=12 => pair.feature(pair.rng.below(pair.slow.statement_count))
      13 => pair.stop_featuring()
      else => pair.vote_on_next(who, rules)
    }
  }

  pair.expect_same(rules)
  pair.stop_featuring()
  pair.expect_same(rules)
  pair.expect_same_ballots()
}

// The members go on voting, so the divisions keep changing places.
test "people with no group get the plain version's answers among many divisions" (seed: u32) {
  set_time_limit(120s)

  var pair = Pair.new(seed, 2, [6, 20, 40][seed % 3])
  rules = Rules { min_votes: 3, opening_statements: pair.rng.below(6) }
  if pair.rng.chance(0.7) { pair.fast.prepare_for(rules) }
  for member in 0..20 {
    _ = pair.add_participant(member % 2)
    for which in 0..pair.slow.statement_count {
      if pair.rng.chance(0.9) { pair.vote(member, which) }
    }
  }

  newcomers = List.filled_by(4, _ => pair.add_participant(none))
  for _ in 0..50 {
    match pair.rng.below(16) {
      0 => pair.add_statement()
      1 => pair.moderate()
      2 => pair.move_to(pair.rng.below(20), pair.any_group(2))
      3 => pair.expect_same(rules)
      4..=7 => pair.vote(pair.rng.below(20), pair.rng.below(pair.slow.statement_count))
      else => pair.vote_on_next(newcomers[pair.rng.below(newcomers.size)], rules)
    }
  }
}
