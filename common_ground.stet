// Finds the statements that opposing groups both support in a public consultation.

pub module

import ./core/divisions
import ./core/packed { Matrix }
import ./core/ranking
import ./core/routing
import ./core/share
import ./core/votes

pub type VoteCount = votes.VoteCount

pub type ParticipantId = votes.ParticipantId
pub type StatementId = votes.StatementId
pub type Vote = votes.Vote
pub type Tally = votes.Tally
pub type Percent = share.Percent
pub type Rules = ranking.Rules
pub type Standing = ranking.Standing
pub type Verdict = ranking.Verdict
pub type Division = divisions.Division

// With no groups at all, "every group supports it" would be true of anything.
pub type GroupCount = Size where it >= 1

// Why a call was refused. A refused call changes nothing.
pub type Problem =
  | unknown_participant(ParticipantId)
  | unknown_statement(StatementId)
  | unknown_group(Int)
  | not_one_group_each

Problem is Shown {
  fn text(self) -> Text {
    match self {
      :unknown_participant(id) => "there's no participant {id}"
      :unknown_statement(id) => "there's no statement {id}"
      :unknown_group(group) => "there's no group {group}"
      :not_one_group_each => "the list of groups needs exactly one entry for each participant"
    }
  }
}

// Each group's votes are stored together, so counting reads each vote once, however many groups
// there are.
type Roster { matrix: Matrix, members: List<ParticipantId> = [] }

// Returns the new member's row.
fn Roster.add(edit self, participant: ParticipantId) -> Size {
  @members.push(participant)
  @matrix.add_row()
}

// Where a participant's votes are.
data Seat { group: Int?, row: Size }

// The votes in one consultation. Its opinion groups are numbered from 0.
pub type Consultation { groups: List<Roster>, ungrouped: Roster, seats: List<Seat> }

pub fn Consultation.new(group_count: GroupCount) -> Consultation {
  empty = Roster { matrix: Matrix.new(0) }
  Consultation { groups: List.filled(group_count, empty), ungrouped: empty, seats: [] }
}

pub fn Consultation.group_count(self) -> Size { @groups.size }
pub fn Consultation.participant_count(self) -> Size { @seats.size }
pub fn Consultation.statement_count(self) -> Size { @ungrouped.matrix.columns }

pub fn Consultation.add_statement(edit self) -> StatementId {
  for edit roster in @groups { roster.matrix.add_column() }
  @ungrouped.matrix.add_column()
  StatementId(@statement_count() - 1)
}

// Pass none for someone who has no group yet. Their votes are kept, but aren't in any tally.
pub fn Consultation.add_participant(edit self, group: Int?) -> ParticipantId fails Problem {
  check_group(group, @groups.size)
  participant = ParticipantId(@seats.size)
  row = @roster(group).add(participant)
  @seats.push(Seat { group, row })
  participant
}

// Records a vote, in place of any that this participant has already cast on the statement.
pub fn Consultation.vote(edit self, participant: ParticipantId, statement: StatementId, vote: Vote)
    fails Problem {
  seat = @seat(participant)
  column = @column(statement)
  @roster(seat.group).matrix.set(seat.row, column, vote)
}

// Returns none if the participant hasn't voted on the statement.
pub fn Consultation.vote_of(self, participant: ParticipantId, statement: StatementId) -> Vote?
    fails Problem {
  seat = @seat(participant)
  @roster(seat.group).matrix.get(seat.row, @column(statement))
}

pub fn Consultation.group_of(self, participant: ParticipantId) -> Int? fails Problem {
  @seat(participant).group
}

// Puts a participant in another group, or in none. Their votes go with them.
pub fn Consultation.move_to(edit self, participant: ParticipantId, group: Int?) fails Problem {
  seat = @seat(participant)
  check_group(group, @groups.size)
  @move(participant, seat, group)
}

// Takes the result of a new clustering, which has an entry for each participant, in order.
pub fn Consultation.regroup(edit self, group_count: GroupCount, groups: [Int?]) fails Problem {
  if groups.size != @seats.size { fail :not_one_group_each }
  for group in groups { check_group(group, group_count) }

  empty = Roster { matrix: Matrix.new(@statement_count()) }
  @groups.grow_to(group_count, empty)
  for index, group in groups { @move(ParticipantId(index), @seats[index], group) }
  @groups.truncate(group_count)
}

fn Consultation.move(edit self, participant: ParticipantId, seat: Seat, group: Int?) {
  if group == seat.group { return }

  edit from = @roster(seat.group)
  cast = from.matrix.row(seat.row)
  from.matrix.swap_remove(seat.row)
  _ = from.members.swap_remove(seat.row)
  if from.members.get(seat.row) is some(displaced) { @seats[Int(displaced)].row = seat.row }

  edit to = @roster(group)
  row = to.add(participant)
  to.matrix.set_row(row, cast)
  @seats[Int(participant)] = Seat { group, row }
}

// Counts every vote. The result is indexed by statement, and then by group.
pub fn Consultation.tallies(self) -> List<List<Tally>> {
  claim result.size == @statement_count()
  claim every groups in result { groups.size == @group_count() }

  by_group = @groups.map(roster => roster.matrix.count())
  List.filled_by(@statement_count(), column => by_group.map(tallies => tallies[column]))
}

// The first two lists start with the best supported statement, and the last with the sharpest.
pub data Findings {
  ranking: List<Standing>,
  common_ground: List<Standing>,
  divisions: List<Division>,
}

// Counts the votes as they are now, and says what they show.
pub fn Consultation.findings(self, rules: Rules = Rules {}) -> Findings {
  // No group is ever said to back a statement that too few of its voters agreed with.
  claim every entry in result.common_ground {
    @tallies().get(Int(entry.statement)) == entry.tallies
      and entry.tallies.size == @group_count()
      and every tally in entry.tallies { ranking.really_backs(tally, rules) }
  }

  claim result.ranking == ranking.rank(@tallies(), rules)
  claim result.common_ground == result.ranking.filter(entry => entry.verdict is :common_ground)
  claim result.divisions == divisions.sharpest(@tallies(), rules)

  tallies = @tallies()
  standings = ranking.rank(tallies, rules)
  Findings {
    ranking: standings,
    common_ground: ranking.common_ground(standings),
    divisions: divisions.sharpest(tallies, rules),
  }
}

// Returns the statement where this participant's vote would help most, or none if they've voted on
// them all.
pub fn Consultation.next_statement(
  self,
  participant: ParticipantId,
  rules: Rules = Rules {},
) -> StatementId? fails Problem {
  claim fails == not 0 <= Int(participant) < @participant_count()
  claim if succeeds {
    ballot = @ballot(@seats[Int(participant)])
    if result is some(statement) {
      0 <= Int(statement) < ballot.size and ballot[Int(statement)] is none
    } else {
      every vote in ballot { vote is not none }
    }
  }

  seat = @seat(participant)
  priorities = routing.priorities(@tallies(), seat.group, rules)
  StatementId(try routing.most_useful(priorities, @ballot(seat)))
}

// Returns a statement for each participant, in order, as for a round of reminders. It counts once,
// and spreads a group's members over the statements that need them.
pub fn Consultation.next_statements(self, rules: Rules = Rules {}) -> List<StatementId?> {
  tallies = @tallies()
  var next = List<StatementId?>.filled(@seats.size, none)
  for group, roster in @groups {
    roster.suggest(routing.priorities(tallies, group, rules), edit next)
  }

  @ungrouped.suggest(routing.priorities(tallies, none, rules), edit next)
  next
}

// Fills in the entries of `next` that belong to this roster's members.
fn Roster.suggest(self, priorities: [routing.Priority], edit next: [StatementId?]) {
  var queue = routing.Queue.new(priorities)
  for row, member in @members {
    choice = queue.suggest(column => @matrix.get(row, column) is none)
    next[Int(member)] = choice.map(column => StatementId(column))
  }
}

// One participant's vote on each statement.
fn Consultation.ballot(self, seat: Seat) -> List<Vote?> {
  matrix = @roster(seat.group).matrix
  List.filled_by(@statement_count(), column => matrix.get(seat.row, column))
}

fn Consultation.roster(self, group: Int?) -> edit Roster {
  if group is some(index) { @groups[index] } else { @ungrouped }
}

fn Consultation.seat(self, participant: ParticipantId) -> Seat {
  @seats.get(Int(participant)) else fail Problem.unknown_participant(participant)
}

fn Consultation.column(self, statement: StatementId) -> Size {
  column = Int(statement)
  if not 0 <= column < @statement_count() { fail Problem.unknown_statement(statement) }
  column
}

fn check_group(group: Int?, group_count: Size) {
  if group is some(index) and not 0 <= index < group_count { fail Problem.unknown_group(index) }
}
