// Finds the statements that opposing groups both support in a public consultation.

pub module

import ./core/agenda { Agenda }
import ./core/board { Board }
import ./core/divisions
import ./core/opinion { tallies_of }
import ./core/packed { Matrix }
import ./core/ranking
import ./core/rosters { Rosters }
import ./core/routing
import ./core/share
import ./core/votes

pub type VoteCount = votes.VoteCount

pub type ParticipantId = votes.ParticipantId
pub type StatementId = votes.StatementId
pub type Vote = votes.Vote
pub type Tally = votes.Tally
pub type Percent = share.Percent
pub type Rules = ranking.Rules
pub type Standing = ranking.Standing
pub type Verdict = ranking.Verdict
pub type Division = divisions.Division

// With no groups at all, "every group supports it" would be true of anything.
pub type GroupCount = Size where it >= 1

// Why a call was refused. A refused call changes nothing.
pub type Problem =
  | unknown_participant(ParticipantId)
  | unknown_statement(StatementId)
  | unknown_group(Int)
  | not_one_group_each

Problem is Shown {
  fn text(self) -> Text {
    match self {
      :unknown_participant(id) => "there's no participant {id}"
      :unknown_statement(id) => "there's no statement {id}"
      :unknown_group(group) => "there's no group {group}"
      :not_one_group_each => "the list of groups needs exactly one entry for each participant"
    }
  }
}

// The votes in one consultation. Its opinion groups are numbered from 0.
pub type Consultation { matrix: Matrix, rosters: Rosters, board: Board, agenda: Agenda }
  claim @rosters.groups().size == @matrix.rows and @rosters.group_count() == @board.group_count
  claim @matrix.fits(@board.statement_count)

pub fn Consultation.new(group_count: GroupCount) -> Consultation {
  board = Board.new(0, group_count, (_, _) => Tally {})
  agenda = Agenda.new(board, Rules {})
  Consultation { matrix: Matrix.new(), rosters: Rosters.new(group_count), board, agenda }
}

// Makes `next_statement` fastest for these rules, in place of the defaults. It changes no answer.
pub fn Consultation.prepare_for(edit self, rules: Rules) { @agenda = Agenda.new(@board, rules) }

pub fn Consultation.group_count(self) -> Size { @board.group_count }
pub fn Consultation.participant_count(self) -> Size { @matrix.rows }
pub fn Consultation.statement_count(self) -> Size { @board.statement_count }

pub fn Consultation.add_statement(edit self) -> StatementId {
  column = @statement_count()
  proof packed.later_columns_are_blank(@matrix, column)
  @board.add_statement()
  @agenda.add_statement(@board.on(column))
  StatementId(column)
}

// Pass none for someone who has no group yet. Their votes are kept, but aren't in any tally.
pub fn Consultation.add_participant(edit self, group: Int?) -> ParticipantId fails Problem {
  check_group(group, @group_count())
  @rosters.add(group)
  ParticipantId(@matrix.add_row())
}

// Records a vote, in place of any that this participant has already cast on the statement.
pub simd fn Consultation.vote(
  edit self,
  participant: ParticipantId,
  statement: StatementId,
  vote: Vote,
) fails Problem {
  (row, column) = (@row(participant), @column(statement))
  before = @matrix.set(row, column, vote)
  if @rosters.group_of(row) is some(group) { @adjust(column, group, before, vote) }
}

// Returns none if the participant hasn't voted on the statement.
pub fn Consultation.vote_of(self, participant: ParticipantId, statement: StatementId) -> Vote?
    fails Problem {
  @matrix.get(@row(participant), @column(statement))
}

pub fn Consultation.group_of(self, participant: ParticipantId) -> Int? fails Problem {
  @rosters.group_of(@row(participant))
}

// Puts a participant in another group, or in none. Their votes go with them.
pub simd fn Consultation.move_to(edit self, participant: ParticipantId, group: Int?) fails Problem {
  row = @row(participant)
  check_group(group, @group_count())
  former = @rosters.group_of(row)
  if group == former { return }

  @rosters.move(row, group)
  for (column, vote) in @matrix.votes_of(row) {
    if former is some(from) { @adjust(column, from, vote, none) }
    if group is some(to) { @adjust(column, to, none, vote) }
  }
}

// Takes the result of a new clustering, which has an entry for each participant, in order.
pub fn Consultation.regroup(edit self, group_count: GroupCount, groups: [Int?]) fails Problem {
  if groups.size != @participant_count() { fail :not_one_group_each }
  for group in groups { check_group(group, group_count) }

  @rosters.regroup(group_count, groups)
  columns = @board.statement_count
  counter = @matrix.count(columns, @rosters)
  @board = Board.new(columns, group_count, (column, group) => counter.tally(column, group))
  @prepare_for(@agenda.rules)
}

inline fn Consultation.adjust(edit self, column: Size, group: Size, before: Vote?, after: Vote?) {
  former = @board.adjust(column, group, before, after)
  @agenda.update(column, group, former, @board.on(column))
}

// Counts every vote. The result is indexed by statement, and then by group.
pub fn Consultation.tallies(self) -> List<List<Tally>> {
  claim result.size == @statement_count()
  claim every groups in result { groups.size == @group_count() }

  // The count that `regroup` made is good until a vote or a move changes a tally.
  if @board.is_as_counted {
    return List.filled_by(@statement_count(), column => tallies_of(@board.on(column)))
  }

  counter = @matrix.count(@statement_count(), @rosters)
  List.filled_by(@statement_count(), column => {
    List.filled_by(@group_count(), group => counter.tally(column, group))
  })
}

// The first two lists start with the best supported statement, and the last with the sharpest.
pub data Findings {
  ranking: List<Standing>,
  common_ground: List<Standing>,
  divisions: List<Division>,
}

// Says what the votes show, as they are now.
pub fn Consultation.findings(self, rules: Rules = Rules {}) -> Findings {
  // No group is ever said to back a statement that too few of its voters agreed with.
  claim every entry in result.common_ground {
    0 <= Int(entry.statement) < @statement_count()
      and entry.tallies == tallies_of(@board.on(Int(entry.statement)))
      and entry.tallies.size == @group_count()
      and every tally in entry.tallies { ranking.really_backs(tally, rules) }
  }

  claim result.ranking == ranking.rank(@board, rules)
  claim result.common_ground == result.ranking.filter(entry => entry.verdict is :common_ground)
  claim result.divisions == divisions.sharpest(@board, rules)

  standings = ranking.rank(@board, rules)
  Findings {
    ranking: standings,
    common_ground: ranking.common_ground(standings),
    divisions: divisions.sharpest(@board, rules),
  }
}

// Returns the statement where this participant's vote would help most, or none if they've voted on
// them all.
pub fn Consultation.next_statement(
  self,
  participant: ParticipantId,
  rules: Rules = Rules {},
) -> StatementId? fails Problem {
  claim fails == not 0 <= Int(participant) < @participant_count()
  claim if succeeds {
    if result is some(statement) {
      0 <= Int(statement) < @statement_count()
        and @matrix.get(Int(participant), Int(statement)) is none
    } else {
      every column in 0..@statement_count() { @matrix.get(Int(participant), column) is not none }
    }
  }

  row = @row(participant)
  group = @rosters.group_of(row)
  if @proposal(row, group, rules) is some(column)
      and column < @statement_count()
      and @matrix.is_unseen(row, column) {
    return StatementId(column)
  }

  StatementId(
    try routing.most_useful(@board, group, rules, column => @matrix.is_unseen(row, column))
  )
}

// The agenda's choice, if it can make one.
fn Consultation.proposal(self, row: Size, group: Int?, rules: Rules) -> Size? {
  if rules != @agenda.rules { return none }
  @matrix.with_row(row, (words, mask) => @agenda.most_useful(group, words, mask))
}

// Returns a statement for each participant, in order, as for a round of reminders. It spreads
// a group's members over the statements that need them.
pub fn Consultation.next_statements(self, rules: Rules = Rules {}) -> List<StatementId?> {
  var next = List<StatementId?>.filled(@participant_count(), none)
  for group in 0..@group_count() { @suggest(group, rules, edit next) }

  @suggest(none, rules, edit next)
  next
}

// Fills in the entries of `next` that belong to this group's members.
fn Consultation.suggest(self, group: Int?, rules: Rules, edit next: [StatementId?]) {
  proved require rosters.is_group(group, @group_count())

  var queue = routing.Queue.for_group(@board, group, rules)
  members = @rosters.members_of(group)
  for position in 0..members.count() {
    row = members.at(position)
    choice = queue.suggest(column => @matrix.is_unseen(row, column))
    next[row] = choice.map(column => StatementId(column))
  }
}

fn Consultation.row(self, participant: ParticipantId) -> Size {
  row = Int(participant)
  if not 0 <= row < @participant_count() { fail Problem.unknown_participant(participant) }
  row
}

fn Consultation.column(self, statement: StatementId) -> Size {
  column = Int(statement)
  if not 0 <= column < @statement_count() { fail Problem.unknown_statement(statement) }
  column
}

fn check_group(group: Int?, group_count: Size) {
  if group is some(index) and not 0 <= index < group_count { fail Problem.unknown_group(index) }
}
