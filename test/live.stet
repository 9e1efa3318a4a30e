// Plays a live consultation through the built package, for timing, and prints a digest of every
// answer. With no arguments, it checks the digest of one full-size run.

import common_ground { Consultation, Findings, ParticipantId, Rules, StatementId, Tally, Vote }
import random

const first_statements = 30
const votes_before_joining = 7
const arrivals_per_reading = 20
const arrivals_per_clustering = 500
const most_groups = 5

// A resident's camp is drawn from these, which makes camps of 50%, 30%, 15% and 5%.
const camps = [0, 0, 0, 0, 0, 0, 0, 0, 0, 0, 1, 1, 1, 1, 1, 1, 2, 2, 2, 3]

// This came from a plain version of the package, which recounted every vote for each answer.
const full_size_digest: u64 = 13_149_093_868_566_673_352

// Each statement comes with `junk` others, which are hidden at once. The newest statement is
// featured after every `feature_every` arrivals, or never if that's 0.
data Load {
  runs: Size = 1,
  residents: Size = 20_000,
  statements: Size = 1_000,
  rules: Rules = Rules {},
  junk: Size = 0,
  feature_every: Size = 0,
}

data WrongAnswers {}
data Usage {}

Usage is Shown {
  fn text(self) -> Text {
    "usage: live [RUNS [RESIDENTS [STATEMENTS [MIN_VOTES [JUNK [FEATURE_EVERY]]]]]]"
  }
}

fn main() {
  load = parse_load() else fail Usage {}
  var digest = Digest {}
  for seed in 0..load.runs { digest.add(Int.wrap(play(load, seed))) }
  Console.print("{digest.value}")
  if load == Load {} and digest.value != full_size_digest { fail WrongAnswers {} }
}

fn parse_load() -> Load? {
  var load = Load {}
  for position, arg in Env.args() {
    number = try Size.of(try arg.to_int())
    match position {
      0 => load.runs = number
      1 => load.residents = number
      2 => load.statements = number
      3 if number >= 1 => load.rules = Rules { min_votes: number }
      4 => load.junk = number
      5 => load.feature_every = number
      else => return none
    }
  }

  load
}

// A vote that its owner will come back to change.
data Regret { resident: ParticipantId, statement: StatementId, vote: Vote }

// `appeal` has each statement's chance, out of 256, that someone in each camp agrees with it.
type Town {
  rules: Rules,
  rng: random.Rng,
  consultation: Consultation = Consultation.new(4),
  appeal: List<[u8; 4]> = [],
  camp_of: List<u8> = [],
  regrets: List<Regret> = [],
  digest: Digest = Digest {},
}

fn play(load: Load, seed: Int) -> u64 {
  var town = Town { rules: load.rules, rng: random.new(seed) }
  first = min(first_statements, load.statements)
  for arrival in 1..=load.residents {
    due = first + (load.statements - first) * arrival / load.residents
    while town.appeal.size < due * (1 + load.junk) {
      for _ in 0..load.junk { town.consultation.hide(town.propose()) }
      _ = town.propose()
    }

    if load.feature_every > 0 and arrival % load.feature_every == 0 and due > 0 {
      town.consultation.feature(StatementId(town.appeal.size - 1))
    }

    town.arrive()
    if arrival % arrivals_per_reading == 0 {
      town.change_votes()
      town.digest.add_findings(town.consultation.findings(load.rules))
    }

    if arrival % arrivals_per_clustering == 0 { town.cluster() }
  }

  town.digest.value
}

// A fifth of the statements appeal to every camp.
fn Town.propose(edit self) -> StatementId {
  least = if @rng.chance(0.2) { 180 } else { 0 }
  var appeal = [u8(0); 4]
  for edit chance in appeal { chance = u8(least + @rng.below(256 - least)) }
  @appeal.push(appeal)
  @consultation.add_statement()
}

fn Town.arrive(edit self) {
  camp = camps[@rng.below(camps.size)]
  @camp_of.push(u8(camp))
  resident = @consultation.add_participant(none)
  patience = if @rng.chance(0.01) { 200 + @rng.below(300) } else { 20 + @rng.below(21) }
  for cast in 1..=patience {
    statement = @consultation.next_statement(resident, @rules) else break
    @digest.add(Int(statement))

    dice = @rng.next().le_bytes()
    opinion = Int(dice[0] >= @appeal[Int(statement)][camp])
    choice = max(opinion, 2 * Int(dice[1] < 20))
    @consultation.vote(resident, statement, Vote.all[choice])
    if dice[2] < 13 {
      @regrets.push(Regret { resident, statement, vote: Vote.all[(choice + 1) % 3] })
    }

    if cast == votes_before_joining {
      @consultation.move_to(resident, camp % @consultation.group_count())
    }
  }
}

// Each regret waits for a few hundred more arrivals, on average.
fn Town.change_votes(edit self) {
  for _ in 0..@regrets.size / 16 {
    regret = @regrets.swap_remove(@rng.below(@regrets.size))
    @consultation.vote(regret.resident, regret.statement, regret.vote)
  }
}

// Most are put with their camp, and the rest anywhere, so that about a fifth move each time.
fn Town.cluster(edit self) {
  group_count = 3 + @rng.below(most_groups - 2)
  groups = @camp_of.map(camp => {
    some(if @rng.chance(0.12) { @rng.below(group_count) } else { Int(camp) % group_count })
  })

  @consultation.regroup(group_count, groups)
  for tallies in @consultation.tallies() { @digest.add_tallies(tallies) }
  for next in @consultation.next_statements(@rules) { @digest.add(Int(next else -1)) }
}

type Digest { value: u64 = 0 }

fn Digest.add(edit self, number: Int) {
  @value = (@value.rotate_left(5) ^ u64.wrap(number)) *% 0x9e37_79b9_7f4a_7c15
}

fn Digest.add_tallies(edit self, tallies: [Tally]) {
  for tally in tallies {
    @add((Int(tally.agree) << 30) + (Int(tally.disagree) << 15) + tally.pass)
  }
}

fn Digest.add_findings(edit self, findings: Findings) {
  for entry in findings.ranking {
    @add(Int(entry.statement) * 10_000 + entry.support.units)
    @add(entry.weakest_group * 3 + Int(entry.verdict))
    @add_tallies(entry.tallies)
  }

  for entry in findings.common_ground { @add(Int(entry.statement)) }
  for entry in findings.divisions {
    @add(Int(entry.statement) * 10_000 + entry.sharpness.units)
    @add(entry.agreeing_group * most_groups + entry.disagreeing_group)
  }
}
