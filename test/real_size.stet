// Checks the built package against a plain count at full size, and times each call. It takes the
// numbers of participants and statements as arguments, or else uses 10,000 and 1,000.

import common_ground { Consultation, ParticipantId, StatementId, Tally, Vote }
import random

const group_count = 4

// The plain version has a vote or a gap for every participant and statement.
data Resident { group: Int, votes: List<Vote?> }

data Mismatch { what: Text }
data Usage {}

Usage is Shown {
  fn text(self) -> Text { "usage: real_size [PARTICIPANTS STATEMENTS]" }
}

fn main() {
  (participants, statements) = sizes() else fail Usage {}
  var residents = random_residents(participants, statements)
  Console.print("{participants} participants, {statements} statements, {group_count} groups")

  var consultation = timed("record every vote", () => load(residents, statements))
  plain = timed("plain count", () => plain_tallies(residents, statements))
  if timed("tallies", () => consultation.tallies()) != plain { fail Mismatch { what: "tallies" } }

  findings = timed("findings", () => consultation.findings())
  Console.print(
    "  {findings.common_ground.size} common ground, {findings.divisions.size} divisions"
  )

  first = timed("next_statement", () => consultation.next_statement(0))
  check_suggestion(residents[0], first)
  next = timed("next_statements", () => consultation.next_statements())
  for index, resident in residents { check_suggestion(resident, next[index]) }

  for edit resident in residents { resident.group = (resident.group + 1) % group_count }
  groups = residents.map(resident => some(resident.group))
  timed("regroup everyone", () => consultation.regroup(group_count, groups))
  if consultation.tallies() != plain_tallies(residents, statements) {
    fail Mismatch { what: "tallies after regrouping" }
  }

  if statements >= 1 { check_featuring(edit consultation, residents) }
  if statements >= 2 { check_merge(edit consultation, edit residents) }
}

// Features the oldest statement for one round.
fn check_featuring(edit consultation: Consultation, residents: [Resident]) {
  before = consultation.next_statements()
  timed("feature", () => consultation.feature(0))
  next = timed("featured round", () => consultation.next_statements())
  for index, resident in residents {
    check_suggestion(resident, next[index])
    if resident.votes[0] is not none { continue }
    if next[index] != 0 or consultation.next_statement(ParticipantId(index)) != 0 {
      fail Mismatch { what: "a suggestion while featuring" }
    }
  }

  consultation.stop_featuring()
  if consultation.next_statements() != before { fail Mismatch { what: "a round after featuring" } }
}

// Merges the oldest statement into the newest.
fn check_merge(edit consultation: Consultation, edit residents: [Resident]) {
  statements = consultation.statement_count()
  kept = statements - 1
  timed("hide", () => consultation.hide(0))
  conflicts = residents.count(resident => {
    resident.votes[0] is some(one) and resident.votes[kept] is some(other) and one != other
  })

  if timed("merge_conflicts", () => consultation.merge_conflicts(0, StatementId(kept)))
      != conflicts {
    fail Mismatch { what: "conflicts" }
  }

  timed("merge", () => consultation.merge(0, StatementId(kept)))
  for edit resident in residents {
    if resident.votes[kept] is none { resident.votes[kept] = resident.votes[0] }
    resident.votes[0] = none
  }

  if consultation.tallies() != plain_tallies(residents, statements) {
    fail Mismatch { what: "tallies after merging" }
  }
}

fn sizes() -> (Size, Size)? {
  args = Env.args()
  if args.is_empty() { return (10_000, 1_000) }
  [first, second] = args else return none
  (participants, statements) = (try Size.of(try first.to_int()), try Size.of(try second.to_int()))
  if participants == 0 { none } else { (participants, statements) }
}

fn timed<R: Owned, E>(name: Str, work: fn() -> R fails E) -> R fails E {
  start = Clock.monotonic()
  answer = work()
  Console.print(
    "{name.pad_end(20)}{(Clock.monotonic() - start).micros().with_commas().pad_start(12)} us"
  )
  answer
}

// Each group leans its own way on each statement. Most residents see a few, and some see them all.
fn random_residents(participants: Size, statements: Size) -> List<Resident> {
  var rng = random.new(2027)
  leanings = List.filled_by(group_count, _ => List.filled_by(statements, _ => rng.float()))
  List.filled_by(participants, _ => {
    group = rng.below(group_count)
    diligence = if rng.chance(0.1) { 1.0 } else { 0.4 * rng.float() }
    votes = leanings[group].map(leaning => random_vote(edit rng, diligence, leaning))
    Resident { group, votes }
  })
}

fn random_vote(edit rng: random.Rng, diligence: F64, leaning: F64) -> Vote? {
  if not rng.chance(diligence) { return none }
  if rng.chance(0.1) { :pass } else if rng.chance(leaning) { :agree } else { :disagree }
}

fn load(residents: [Resident], statements: Size) -> Consultation {
  var consultation = Consultation.new(group_count)
  for _ in 0..statements { _ = consultation.add_statement() }
  for resident in residents {
    participant = consultation.add_participant(resident.group)
    for index, cast in resident.votes {
      if cast is some(vote) { consultation.vote(participant, StatementId(index), vote) }
    }
  }

  consultation
}

fn plain_tallies(residents: [Resident], statements: Size) -> List<List<Tally>> {
  var tallies = List.filled(statements, List.filled(group_count, Tally {}))
  for resident in residents {
    for index, cast in resident.votes {
      edit tally = tallies[index][resident.group]
      match cast else continue {
        :agree => tally.agree += 1
        :disagree => tally.disagree += 1
        :pass => tally.pass += 1
      }
    }
  }

  tallies
}

fn check_suggestion(resident: Resident, suggestion: StatementId?) {
  is_right = if suggestion is some(statement) {
    resident.votes[Int(statement)] is none
  } else {
    resident.votes.all(vote => vote is not none)
  }

  if not is_right { fail Mismatch { what: "a suggestion" } }
}
