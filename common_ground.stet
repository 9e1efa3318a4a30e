// Finds the statements that opposing groups both support in a public consultation.
//
// This file has all the calls that the package offers, each with its claims. The rest of the module
// is in consultation/: terms.stet defines the words in those claims, several_calls.stet has the
// claims about several calls together, and helpers.stet has the private code. To read just the
// calls, run `stet doc common_ground.stet`.

pub module

// Every index, sum and contract in the package has to be proved safe.
must not panic

part consultation/helpers, consultation/several_calls, consultation/terms

import ./core/agenda { Agenda }
import ./core/board { Board }
import ./core/counter { Counter }
import ./core/divisions
import ./core/featuring
import ./core/opening
import ./core/opinion { tallies_of }
import ./core/packed { Matrix }
import ./core/ranking
import ./core/rosters { Rosters, is_group }
import ./core/round { may_show }
import ./core/routing
import ./core/share
import ./core/statuses { Statuses, is_change }
import ./core/tile
import ./core/totals
import ./core/votes

pub type VoteCount = votes.VoteCount

pub type ParticipantId = votes.ParticipantId
pub type StatementId = votes.StatementId
pub type Vote = votes.Vote
pub type Tally = votes.Tally
pub type Status = statuses.Status
pub type Percent = share.Percent
pub type Rules = ranking.Rules
pub type Standing = ranking.Standing
pub type Verdict = ranking.Verdict
pub type Division = divisions.Division

// With no groups at all, "every group supports it" would be true of anything.
pub type GroupCount = Size where it >= 1

// A tally's counts have 32 bits, so this is just under 2^32.
pub const max_participants: Int = packed.max_rows

// Running out of memory would stop the program, so a clustering may only ask for this many tallies,
// which take about 1 GB. A group has one for each statement, and its overhead is worth a few more.
const max_tallies = 1 << 24
const group_overhead = 16

// The most groups that a number from outside may ask for, however few statements there are. It's
// fixed, unlike `Consultation.max_groups`, which is the limit on one consultation's next
// clustering.
const outside_group_limit = 10_000

// Why a call was refused. A refused call changes nothing.
pub type Problem =
  | unknown_participant(ParticipantId)
  | unknown_statement(StatementId)
  | unknown_group(Int)
  | not_one_group_each
  | too_many_participants
  | too_few_groups(Int)
  | too_many_groups(Int)
  | bad_min_votes(Int)
  | bad_min_support(Percent)
  | bad_opening_statements(Int)
  | already_merged(StatementId, StatementId)  // The second is the one that it now stands for.
  | merge_into_itself(StatementId)

Problem is Shown {
  fn text(self) -> Text {
    match self {
      :unknown_participant(id) => "there's no participant {id}"
      :unknown_statement(id) => "there's no statement {id}"
      :unknown_group(group) => "there's no group {group}"
      :not_one_group_each => "the list of groups needs exactly one entry for each participant"
      :too_many_participants =>
        "there's only room for {max_participants.with_commas()} participants"
      :too_few_groups(count) => "a clustering needs at least 1 group, not {count}"
      :too_many_groups(count) => "there isn't room for {count} groups"
      :bad_min_votes(count) => "the required votes must be at least 1, not {count}"
      :bad_min_support(support) =>
        "the required support must be above 0% and below 100%, not {support}%"
      :bad_opening_statements(count) =>
        "the number of opening statements must be at least 0, not {count}"
      :already_merged(id, kept) => "statement {id} is already merged into {kept}"
      :merge_into_itself(id) => "statement {id} can't be merged into itself"
    }
  }
}

// The votes in one consultation. Its opinion groups are numbered from 0.
//
// If you add a call that edits one, add it to `Call` in consultation/several_calls.stet too. That
// list is kept by hand, and the proof that featuring leaves no trace only covers what's on it.
pub type Consultation {
  matrix: Matrix,
  rosters: Rosters,
  board: Board,
  agenda: Agenda,
  featured_column: Size? = none,
}
  claim @rosters.groups().size == @matrix.rows and @rosters.group_count() == @board.group_count
  claim @matrix.fits(@board.statement_count) and @agenda.follows(@board)
  // The running totals never drift from the stored votes.
  claim totals.are_exact(@board, @matrix, @rosters) and totals.voters_are_exact(@board, @matrix)
  // A merged statement has no votes of its own, so none is listed twice.
  claim every statement, status in @board.statuses.all {
    if status is :merged(_) {
      every row in 0..@matrix.rows { @matrix.vote_at(row, statement) is none }
    }
  }
  claim featuring.can_feature(@featured_column, @board.statuses)
  // Each call changes only what it's for.
  claim every pub method except [vote, merge] { @keeps_votes_of(old self) }
  claim every pub method except [add_participant, move_to, regroup] {
    @groups() == (old self).groups()
  }
  claim every pub method except [add_statement] {
    @statement_count() == (old self).statement_count()
  }
  claim every pub method except [add_statement, hide, restore, merge] {
    @statuses() == (old self).statuses()
  }
  claim every pub method except [regroup] { @group_count() == (old self).group_count() }
  claim every pub method except [prepare_for] { @agenda.rules == old @agenda.rules }
  claim every pub method except [feature, stop_featuring, merge] {
    @featured() == (old self).featured()
  }
  // A refused call changes nothing.
  claim every pub method {
    if fails { identical(self, old self) }
  }

// ---- Starting ----

// Makes rules from settings that come from outside, or names the first one that's out of range.
pub fn make_rules(min_votes: Int, min_support: Percent, opening_statements: Int) -> Rules
    fails Problem {
  claim terminates
  claim if min_votes < 1 {
    fails :bad_min_votes(min_votes)
  } else if min_support <= 0 or min_support >= 100 {
    fails :bad_min_support(min_support)
  } else if opening_statements < 0 {
    fails :bad_opening_statements(opening_statements)
  } else {
    succeeds and result == Rules { min_votes, min_support, opening_statements }
  }

  if min_votes < 1 { fail :bad_min_votes(min_votes) }
  if not 0 < min_support < 100 { fail :bad_min_support(min_support) }
  if opening_statements < 0 { fail :bad_opening_statements(opening_statements) }
  Rules { min_votes, min_support, opening_statements }
}

pub fn Consultation.new(group_count: GroupCount) -> Consultation {
  claim terminates
  claim result.group_count() == group_count
  claim result.participant_count() == 0 and result.statement_count() == 0
  claim result.featured() is none

  board = Board.new(Counter.new(0, group_count), [], Statuses.new())
  agenda = Agenda.new(board, Rules {})
  Consultation { matrix: Matrix.new(), rosters: Rosters.new(group_count), board, agenda }
}

// Starts a consultation with a number of groups that comes from outside, or refuses that number.
pub fn make_consultation(group_count: Int) -> Consultation fails Problem {
  claim terminates
  claim if group_count < 1 {
    fails :too_few_groups(group_count)
  } else if group_count > 10_000 {
    fails :too_many_groups(group_count)
  } else {
    succeeds and result.group_count() == group_count
  }

  claim if succeeds {
    result.participant_count() == 0 and result.statement_count() == 0 and result.featured() is none
  }

  if group_count < 1 { fail :too_few_groups(group_count) }
  if group_count > outside_group_limit { fail :too_many_groups(group_count) }
  Consultation.new(group_count)
}

// Makes `next_statement` fastest for these rules, in place of the defaults. It changes no answer.
pub fn Consultation.prepare_for(edit self, rules: Rules) {
  claim terminates
  claim @agenda.rules == rules and @differs_only_in_preparation(old self)

  proof totals.nobody_counts_twice(@board, @matrix, @rosters)
  @agenda = Agenda.new(@board, rules)
}

// ---- Statements, participants and votes ----

pub fn Consultation.group_count(self) -> Size { @board.group_count }
pub fn Consultation.participant_count(self) -> Size { @matrix.rows }
pub fn Consultation.statement_count(self) -> Size { @board.statement_count }

pub fn Consultation.add_statement(edit self) -> StatementId {
  claim terminates
  claim Int(result) == (old self).statement_count() and @statement_count() == Int(result) + 1
  claim every participant in 0..@participant_count() { @vote_at(participant, Int(result)) is none }
  claim @statuses() == (old self).statuses() + [:visible]

  column = @statement_count()
  proof totals.adding_a_column(column, @matrix, @rosters)
  @board.add_statement()
  @agenda.add_statement(@board)
  StatementId(column)
}

// Pass none for someone who has no group yet. Their votes are kept, but aren't in any tally.
pub fn Consultation.add_participant(edit self, group: Int?) -> ParticipantId fails Problem {
  claim terminates
  claim succeeds
    == (is_group(group, @group_count()) and (old self).participant_count() < 4_294_967_280)
  claim if fails {
    if group is some(index) and not is_group(group, @group_count()) {
      fails :unknown_group(index)
    } else {
      fails :too_many_participants
    }
  }

  claim if succeeds {
    Int(result) == (old self).participant_count()
      and @groups() == (old self).groups() + [group]
      and every statement in 0..@statement_count() { @vote_at(Int(result), statement) is none }
  }

  check_group(group, @group_count())
  if @participant_count() == max_participants { fail :too_many_participants }

  spec former = self
  @rosters.add(group)
  row = @matrix.add_row()
  proof totals.changing_one_row(row, former.matrix, former.rosters, @matrix, @rosters)
  proof totals.changing_one_voter(row, former.matrix, @matrix)
  ParticipantId(row)
}

// Records a vote, in place of any that this participant has already cast on the statement.
pub simd fn Consultation.vote(
  edit self,
  participant: ParticipantId,
  statement: StatementId,
  vote: Vote,
) fails Problem {
  claim terminates
  claim succeeds == (@has_participant(participant) and @has_statement(statement))
  claim (fails :unknown_participant(participant)) == not @has_participant(participant)
  claim if fails and @has_participant(participant) { fails :unknown_statement(statement) }
  claim if succeeds { @vote_at(Int(participant), @stands_for(statement)) == vote }
  claim every who in 0..@participant_count() {
    every which in 0..@statement_count() {
      who == Int(participant) and which == @stands_for(statement)
        or @vote_at(who, which) == (old self).vote_at(who, which)
    }
  }

  (row, column) = (@row(participant), @board.statuses.resolve(@column(statement)))
  spec start = self
  proof totals.votes_can_be_taken_out(row, @board, @matrix, @rosters)
  before = @matrix.set(row, column, vote)
  if before is none { totals.add_voter(edit @board, edit @agenda, column) }
  proof totals.changing_one_voter(row, start.matrix, @matrix)

  spec unadjusted = @board
  if @rosters.group_of(row) is some(group) {
    totals.adjust(edit @board, edit @agenda, column, group, before, vote)
  }

  proof totals.changing_a_vote(row, column, @rosters, unadjusted, start.matrix, @board, @matrix)
}

// Returns none if the participant hasn't voted on the statement.
pub fn Consultation.vote_of(self, participant: ParticipantId, statement: StatementId) -> Vote?
    fails Problem {
  claim terminates
  claim succeeds == (@has_participant(participant) and @has_statement(statement))
  claim (fails :unknown_participant(participant)) == not @has_participant(participant)
  claim if fails and @has_participant(participant) { fails :unknown_statement(statement) }
  claim if succeeds { result == @vote_at(Int(participant), @stands_for(statement)) }

  @matrix.get(@row(participant), @board.statuses.resolve(@column(statement)))
}

// ---- Groups ----

pub fn Consultation.group_of(self, participant: ParticipantId) -> Int? fails Problem {
  claim terminates
  claim succeeds == @has_participant(participant)
  claim if fails { fails :unknown_participant(participant) }
  claim if succeeds { result == @groups()[Int(participant)] }

  @rosters.group_of(@row(participant))
}

// Puts a participant in another group, or in none. Their votes go with them.
pub simd fn Consultation.move_to(edit self, participant: ParticipantId, group: Int?) fails Problem {
  claim terminates
  claim succeeds == (@has_participant(participant) and is_group(group, @group_count()))
  claim (fails :unknown_participant(participant)) == not @has_participant(participant)
  claim if fails and @has_participant(participant) {
    group is some(index) and fails :unknown_group(index)
  }

  claim if succeeds {
    @groups() == (old self).groups().with_item_at(Int(participant), group)
  }

  row = @row(participant)
  check_group(group, @group_count())
  former = @rosters.group_of(row)
  if group == former { return }

  spec start = self
  proof totals.votes_can_be_taken_out(row, @board, @matrix, @rosters)
  @rosters.move(row, group)
  proof packed.later_columns_are_blank(@matrix, @board.statement_count)
  cast = @matrix.votes_of(row)
  totals.transfer(edit @board, edit @agenda, cast, former, group)
  proof totals.moving_a_row(row, cast, @matrix, start.board, start.rosters, @board, @rosters)
}

// The most groups that a new clustering may have. It can always keep the present number.
pub fn Consultation.max_groups(self) -> Size {
  claim every count: Size {
    (count <= result)
      == (count <= @group_count()
        or count <= 10_000 and count * (@statement_count() + 16) <= 16_777_216)
  }

  max(@group_count(), min(outside_group_limit, max_tallies / (@statement_count() + group_overhead)))
}

// Takes the result of a new clustering, which has an entry for each participant, in order.
pub fn Consultation.regroup(edit self, group_count: Int, groups: [Int?]) fails Problem {
  claim terminates
  claim succeeds
    == (1 <= group_count <= (old self).max_groups()
      and groups.size == @participant_count()
      and every group in groups { is_group(group, group_count) })
  claim (fails :too_few_groups(group_count)) == (group_count < 1)
  claim (fails :not_one_group_each) == (group_count >= 1 and groups.size != @participant_count())
  claim if fails and group_count >= 1 and groups.size == @participant_count() {
    if every group in groups { is_group(group, group_count) } {
      fails :too_many_groups(group_count)
    } else {
      fails :unknown_group(index) and groups.has(index) and not is_group(index, group_count)
    }
  }

  claim if succeeds { @group_count() == group_count and @groups() == groups }

  // It never adds groups that would make over 2^24 tallies, which take about 1 GB to count again.
  claim @group_count() <= (old self).group_count() or @group_count() * @statement_count() <= 1 << 24

  if group_count < 1 { fail :too_few_groups(group_count) }
  if groups.size != @participant_count() { fail :not_one_group_each }
  for group in groups { check_group(group, group_count) }
  if group_count > @max_groups() { fail :too_many_groups(group_count) }

  @rosters.regroup(group_count, groups)
  totals.recount(edit @board, edit @agenda, @matrix, @rosters)
}

// ---- Moderating ----

pub fn Consultation.status_of(self, statement: StatementId) -> Status fails Problem {
  claim terminates
  claim succeeds == @has_statement(statement)
  claim if fails { fails :unknown_statement(statement) }
  claim if succeeds { result == @statuses()[Int(statement)] }

  @board.statuses.all[@column(statement)]
}

// Takes a statement out of the findings and suggestions. It keeps its votes, and can get more.
pub fn Consultation.hide(edit self, statement: StatementId) fails Problem {
  claim terminates
  claim match (old self).statuses().get(Int(statement)) {
    none => fails :unknown_statement(statement)
    some(:merged(other)) => fails :already_merged(statement, other)
    else => succeeds and @statuses() == (old self).statuses().with_item_at(Int(statement), :hidden)
  }

  column = @column(statement)
  @check_unmerged(column)
  totals.set_status(edit @board, edit @agenda, column, :hidden)
}

// Makes a hidden statement visible again, with its original age.
pub fn Consultation.restore(edit self, statement: StatementId) fails Problem {
  claim terminates
  claim match (old self).statuses().get(Int(statement)) {
    none => fails :unknown_statement(statement)
    some(:merged(other)) => fails :already_merged(statement, other)
    else => succeeds and @statuses() == (old self).statuses().with_item_at(Int(statement), :visible)
  }

  column = @column(statement)
  @check_unmerged(column)
  totals.set_status(edit @board, edit @agenda, column, :visible)
}

// Moves a duplicate's votes to the kept statement, for good. Whoever voted on both keeps their vote
// on the kept one. From then on, a vote that's cast or read by either id is on the kept one. If the
// duplicate was featured, the kept one now is.
pub fn Consultation.merge(edit self, duplicate: StatementId, kept: StatementId) fails Problem {
  claim terminates
  claim if (old self).merge_problem(duplicate, kept) is some(problem) {
    fails problem
  } else {
    succeeds
  }

  claim if succeeds {
    is_change(@statuses(), (old self).statuses(), Int(duplicate), :merged(kept))
  }

  claim if succeeds {
    every who in 0..@participant_count() {
      @vote_at(who, Int(kept))
        == ((old self).vote_at(who, Int(kept)) else (old self).vote_at(who, Int(duplicate)))
    }
  }

  // Nobody loses their say, is given one that they never had, or is counted twice.
  claim if succeeds {
    every who in 0..@participant_count() {
      had_voted = (old self).vote_at(who, Int(kept)) is not none
        or (old self).vote_at(who, Int(duplicate)) is not none
      (@vote_at(who, Int(kept)) is not none) == had_voted and @vote_at(who, Int(duplicate)) is none
    }
  }

  claim every who in 0..@participant_count() {
    every which in 0..@statement_count() {
      which == Int(duplicate)
        or which == Int(kept)
        or @vote_at(who, which) == (old self).vote_at(who, which)
    }
  }

  claim if succeeds {
    @featured() == if (old self).featured() == duplicate { kept } else { (old self).featured() }
  }

  (from, into) = @columns_to_merge(duplicate, kept)
  totals.merge_votes(edit @matrix, edit @board, edit @agenda, @rosters, from, into)
  totals.set_status(edit @board, edit @agenda, from, :merged(kept))
  if @featured_column == from { @featured_column = into }
}

// How many participants, with a group or without, have voted on both statements and voted
// differently. A merge would discard their votes on the duplicate. It's refused as that merge would
// be.
pub fn Consultation.merge_conflicts(self, duplicate: StatementId, kept: StatementId) -> Size
    fails Problem {
  claim terminates
  claim if @merge_problem(duplicate, kept) is some(problem) { fails problem } else { succeeds }
  claim if succeeds {
    result == @matrix.conflicts_by_hand(Int(duplicate), Int(kept))
  }

  (from, into) = @columns_to_merge(duplicate, kept)
  @matrix.count_conflicts(from, into)
}

// ---- Featuring ----

// The statement that's featured, if any. It may be hidden, but is never a merged one.
pub fn Consultation.featured(self) -> StatementId? { StatementId(try @featured_column) }

// Features a statement, in place of any other. While it's visible, it's suggested first to everyone
// who hasn't voted on it. A duplicate's id stands for the kept statement.
pub fn Consultation.feature(edit self, statement: StatementId) fails Problem {
  claim terminates
  claim succeeds == @has_statement(statement)
  claim if fails { fails :unknown_statement(statement) }
  claim if succeeds { @featured() == StatementId(@stands_for(statement)) }
  claim @differs_only_in_featuring(old self)

  @featured_column = @board.statuses.resolve(@column(statement))
}

pub fn Consultation.stop_featuring(edit self) {
  claim terminates
  claim @featured() is none and @differs_only_in_featuring(old self)

  @featured_column = none
}

// ---- Results ----

// Counts every vote. The result is indexed by statement, and then by group.
pub fn Consultation.tallies(self) -> List<List<Tally>> {
  claim terminates
  claim result.size == @statement_count()
  claim every statement, groups in result { @are_exact(groups, statement) }
  claim every statement, groups in result { groups == tallies_of(@board.on(statement)) }
  claim every statement, groups in result {
    if @statuses()[statement] is :merged(_) {
      every tally in groups { tally == Tally {} }
    }
  }

  proof totals.unseen_columns_count_nothing(@board, @matrix, @rosters)

  // The running totals are proved to give the same answer. But SPEC.md asks for the votes to be
  // totaled with SIMD bit counts, so this counts them again, unless the last count still stands.
  if @board.is_as_counted {
    return List.filled_by(@statement_count(), column => tallies_of(@board.on(column)))
  }

  counter = @matrix.count(@statement_count(), @rosters)
  List.filled_by(@statement_count(), column => {
    List.filled_by(@group_count(), group => counter.tally(column, group))
  })
}

// The first two lists start with the best supported statement, and the last with the sharpest.
pub data Findings {
  ranking: List<Standing>,
  common_ground: List<Standing>,
  divisions: List<Division>,
}

// Says what the votes show, as they are now.
pub fn Consultation.findings(self, rules: Rules = Rules {}) -> Findings {
  claim terminates

  // No group is ever said to back a statement that too few of its voters agreed with.
  claim every entry in result.common_ground {
    0 <= Int(entry.statement) < @statement_count()
      and entry.tallies == tallies_of(@board.on(Int(entry.statement)))
      and entry.tallies.size == @group_count()
      and every tally in entry.tallies { ranking.really_backs(tally, rules) }
  }

  // No finding has a statement that's been taken down, and the ranking has all the others.
  claim every entry in result.ranking { @is_visible(Int(entry.statement)) }
  claim every entry in result.common_ground { @is_visible(Int(entry.statement)) }
  claim every entry in result.divisions { @is_visible(Int(entry.statement)) }
  claim every statement in 0..@statement_count() {
    if @is_visible(statement) {
      any entry in result.ranking { Int(entry.statement) == statement }
    }
  }

  // The tallies behind the findings are exact, and are the ones that `tallies` returns.
  claim every entry in result.ranking { @are_exact(entry.tallies, Int(entry.statement)) }
  claim every entry in result.common_ground { @are_exact(entry.tallies, Int(entry.statement)) }
  claim every entry in result.divisions { @are_exact(entry.tallies, Int(entry.statement)) }
  claim if @tallies() returns counted {
    (every entry in result.ranking { entry.tallies == counted[Int(entry.statement)] })
      and every entry in result.divisions { entry.tallies == counted[Int(entry.statement)] }
  }

  claim result.ranking == ranking.rank(@board, rules)
  claim result.common_ground == result.ranking.filter(entry => entry.verdict is :common_ground)
  claim result.divisions == divisions.sharpest(@board, rules)

  standings = ranking.rank(@board, rules)
  Findings {
    ranking: standings,
    common_ground: ranking.common_ground(standings),
    divisions: divisions.sharpest(@board, rules),
  }
}

// ---- Suggestions ----

// Returns the visible statement where this participant's vote would help most, or none if they've
// voted on them all. That's the featured statement, or else an opening one, or else a leading
// division, or else the most useful of the rest.
pub fn Consultation.next_statement(
  self,
  participant: ParticipantId,
  rules: Rules = Rules {},
) -> StatementId? fails Problem {
  claim terminates
  claim fails == not 0 <= Int(participant) < @participant_count()
  claim if fails { fails :unknown_participant(participant) }
  claim if succeeds { may_show(@matrix, @board.statuses, Int(participant), result) }

  // The featured statement comes first if it's due, and then the oldest opening statement that is.
  spec gets_featured = @is_featured_due(Int(participant))
  claim if succeeds and gets_featured { result == @featured() }
  claim if succeeds and not gets_featured {
    every due in 0..@statement_count() {
      if @is_opening_due(due, Int(participant), rules) {
        result is some(statement)
          and Int(statement) <= due
          and @is_opening_due(Int(statement), Int(participant), rules)
      }
    }
  }

  // Then comes the first leading division that's due.
  claim if succeeds
      and not gets_featured
      and result is some(statement)
      and not @is_opening_due(Int(statement), Int(participant), rules) {
    every due in 0..@statement_count() {
      if @is_leading_due(due, Int(participant), rules) {
        @is_leading_due(Int(statement), Int(participant), rules)
          and not divisions.is_ahead(@board, rules, due, Int(statement))
      }
    }
  }

  claim if succeeds and not gets_featured and result is some(statement) {
    @is_opening_due(Int(statement), Int(participant), rules)
      or @is_leading_due(Int(statement), Int(participant), rules)
      or @is_most_useful(Int(statement), Int(participant), rules)
  }

  // Someone with no group is never sent past a statement that fewer people have voted on, unless
  // the featured statement, an opening statement or a leading division is due to them.
  claim if succeeds and result is some(statement) and @is_free_newcomer(Int(participant), rules) {
    every other in 0..@statement_count() {
      if @is_left_for(Int(participant), other) {
        @matrix.voters_by_hand(Int(statement)) <= @matrix.voters_by_hand(other)
      }
    }
  }

  row = @row(participant)
  openers = opening.statements(@board.statuses, @rosters, rules)
  choice = featuring.due(@featured_column, @board.statuses, @matrix, row)
    else opening.first_due(@matrix, row, openers)
    else @leading_due(row, rules)
    else @most_useful(row, rules)
  StatementId(try choice)
}

// Returns a statement for each participant, in order, as for a round of reminders. It spreads
// a group's members over the statements that need them, apart from those who get the featured one.
pub fn Consultation.next_statements(self, rules: Rules = Rules {}) -> List<StatementId?> {
  claim terminates
  claim result == round.suggestions(@board, @matrix, @rosters, @featured_column, rules)
  claim result.size == @participant_count()
  claim every participant, next in result { may_show(@matrix, @board.statuses, participant, next) }
  claim every participant, next in result {
    if @is_featured_due(participant) { next == @featured() }
  }

  proof totals.nobody_counts_twice(@board, @matrix, @rosters)
  round.suggestions(@board, @matrix, @rosters, @featured_column, rules)
}
