// Keeps every statement's priority ready, for one set of rules.

import ./board { Board, run_of }
import ./divisions { Sides, are_firmest, count_ahead, firmest_sides, is_ahead, is_leading }
import ./keys { Keys, large_rank, order_of }
import ./opinion { Opinion, are_countable }
import ./ranking { Rules }
import ./rosters { is_group, roster_for }
import ./routing {
  Priority, division_priority, has_veto, is_preferred, is_veto, member_need, member_priority,
  newcomer_need, newcomer_priority, rules_out,
}
import ./tile { Tile, lanes, word_in }

// A statement that isn't visible has this priority. It comes after any other, and the keys never
// choose a rank so large. Nothing else about that statement is kept current.
const shelved = Priority { tier: 1, rank: large_rank }

// There's a veto for each opinion on the board. The last two lists have an item for each statement.
// `by_sharpness` is a second order, just for people with no group, which starts with the divisions.
pub type Agenda {
  pub readonly rules: Rules,
  keys: Keys,
  by_sharpness: Keys,
  vetoes: List<Bool> = [],
  is_ruled_out: List<Bool> = [],
  sides: List<Sides> = [],
}

// Nothing that the agenda keeps is stale.
pub spec fn Agenda.follows(self, board: Board) -> Bool {
  @has_shape(board.statement_count, board.group_count)
    and every statement in 0..board.statement_count { @follows_on(statement, board) }
}

pub spec fn Agenda.follows_all_but(self, statement: Int, board: Board) -> Bool {
  statement < board.statement_count
    and @has_shape(board.statement_count, board.group_count)
    and every other in 0..board.statement_count { other == statement or @follows_on(other, board) }
}

spec fn Agenda.follows_on(self, statement: Int, board: Board) -> Bool {
  if board.is_visible(statement) {
    @is_current(statement, board.opinions_on(statement), board.voters_on(statement))
  } else {
    @is_shelved(statement, board.group_count + 1)
  }
}

spec fn Agenda.is_shelved(self, statement: Int, roster_count: Int) -> Bool {
  @by_sharpness.order_at(0, statement) == order_of(shelved.tier, shelved.rank)
    and every roster in 0..roster_count {
      @keys.order_at(roster, statement) == order_of(shelved.tier, shelved.rank)
    }
}

spec fn Agenda.has_shape(self, statement_count: Int, group_count: Int) -> Bool {
  @keys.statement_count == statement_count
    and @keys.roster_count() == group_count + 1
    and @by_sharpness.statement_count == statement_count
    and @by_sharpness.roster_count() == 1
    and @vetoes.size == statement_count * group_count
    and @is_ruled_out.size == statement_count
    and @sides.size == statement_count
}

spec fn Agenda.is_current(self, statement: Int, opinions: [Opinion], voters: u32) -> Bool {
  @has_vetoes(statement, opinions)
    and @serves_members(statement, opinions)
    and @serves_newcomers(statement, opinions, voters)
}

spec fn Agenda.has_vetoes(self, statement: Int, opinions: [Opinion]) -> Bool {
  vetoes = run_of(@vetoes, statement, opinions.size)
  vetoes.size == opinions.size
    and every group, own in opinions { vetoes[group] == is_veto(own.tally, @rules) }
}

spec fn Agenda.serves_members(self, statement: Int, opinions: [Opinion]) -> Bool {
  @is_ruled_out.get(statement) == has_veto(opinions, @rules) and every group in 0..opinions.size {
    @keys.order_at(group + 1, statement) == order_for(member_need(opinions, group, @rules))
  }
}

spec fn Agenda.serves_newcomers(self, statement: Int, opinions: [Opinion], voters: u32) -> Bool {
  @sides.get(statement) is some(sides)
    and are_firmest(sides, opinions, @rules)
    and @keys.order_at(0, statement) == order_for(newcomer_need(voters))
    and @by_sharpness.order_at(0, statement) == 10_000 - sides.sharpness().units
}

spec fn order_for(need: (Int, Int)) -> Int {
  (tier, rank) = need
  order_of(tier, rank)
}

// All that it kept about the other statements is as it was.
spec fn Agenda.keeps_others(self, former: Agenda, statement: Int, group_count: Int) -> Bool {
  every other in 0..former.sides.size {
    other == statement or @agrees_on(other, former, group_count)
  }
}

spec fn Agenda.agrees_on(self, statement: Int, former: Agenda, group_count: Int) -> Bool {
  @rules == former.rules
    and run_of(@vetoes, statement, group_count) == run_of(former.vetoes, statement, group_count)
    and @is_ruled_out.get(statement) == former.is_ruled_out.get(statement)
    and @sides.get(statement) == former.sides.get(statement)
    and @by_sharpness.order_at(0, statement) == former.by_sharpness.order_at(0, statement)
    and every roster in 0..=group_count {
      @keys.order_at(roster, statement) == former.keys.order_at(roster, statement)
    }
}

pub fn Agenda.new(board: Board, rules: Rules) -> Agenda {
  proved require board.is_countable()

  claim result.rules == rules and result.follows(board)

  var agenda = Agenda { rules, keys: Keys.new(board.group_count), by_sharpness: Keys.new(0) }
  for statement in 0..board.statement_count {
    invariant agenda.has_shape(statement, board.group_count)

    agenda.add_statement(board)
  }

  agenda
}

// Adds the first of the board's statements that it doesn't have yet.
pub fn Agenda.add_statement(edit self, board: Board) {
  proved require @sides.size < board.statement_count and @has_shape(@sides.size, board.group_count)
  proved require every done in 0..@sides.size { @follows_on(done, board) }

  claim @has_shape(old @sides.size + 1, board.group_count)
  claim every done in 0..@sides.size { @follows_on(done, board) }

  statement = @sides.size
  @keys.add_statement()
  @by_sharpness.add_statement()
  @vetoes.grow_by(board.group_count, false)
  @is_ruled_out.push(false)
  @sides.push(Sides {})
  @work_out(statement, board)
  proof others_stay_current(self, old self, statement, board)
}

// Call this whenever a statement's status has changed, or it has been counted again.
pub fn Agenda.refresh(edit self, statement: Size, board: Board) {
  proved require @follows_all_but(statement, board)

  claim @follows(board)

  @work_out(statement, board)
  proof others_stay_current(self, old self, statement, board)
}

inline fn Agenda.work_out(edit self, statement: Size, board: Board) {
  proved require statement < @sides.size <= board.statement_count
  proved require @has_shape(@sides.size, board.group_count)

  claim @has_shape(old @sides.size, board.group_count)
  claim @follows_on(statement, board) and @keeps_others(old self, statement, board.group_count)

  if board.statuses.all[statement] is not :visible {
    @shelve(statement, board.group_count)
    return
  }

  opinions = board.on(statement)
  set_vetoes(edit @vetoes, @sides.size, statement, opinions, @rules)
  @update_every_group(statement, opinions)
  @sides[statement] = firmest_sides(opinions, @rules)
  @by_sharpness.set(roster_for(none), statement, division_priority(@sides[statement]))
  @keys.set(roster_for(none), statement, newcomer_priority(board.voters[statement]))
}

fn Agenda.shelve(edit self, statement: Size, group_count: Size) {
  proved require statement < @sides.size and @has_shape(@sides.size, group_count)

  claim @has_shape(@sides.size, group_count) and @keeps_others(old self, statement, group_count)
  claim @is_shelved(statement, group_count + 1)

  for roster in 0..group_count + 1 { @keys.set(roster, statement, shelved) }
  @by_sharpness.set(roster_for(none), statement, shelved)
}

inline fn set_vetoes(
  edit vetoes: [Bool],
  _statement_count: Size,
  statement: Size,
  opinions: [Opinion],
  rules: Rules,
) {
  proved require statement < _statement_count and vetoes.size == _statement_count * opinions.size

  claim run_of(vetoes, statement, opinions.size) == opinions.map(own => is_veto(own.tally, rules))
  claim every other in 0.._statement_count {
    other == statement
      or run_of(vetoes, other, opinions.size) == run_of(old vetoes, other, opinions.size)
  }

  start = statement * opinions.size
  for group, own in opinions { vetoes[start + group] = rules_out(own.tally, rules) }
}

// Call this whenever a group's opinion of a visible statement has changed.
pub inline fn Agenda.update(
  edit self,
  statement: Size,
  group: Size,
  before: Opinion,
  board: Board,
) {
  proved require board.is_visible(statement) and group < board.group_count
  proved require are_countable(board.opinions_on(statement))
  proved require @follows_all_but(statement, board)
  proved require @is_current(
    statement,
    board.opinions_on(statement).with_item_at(group, before),
    board.voters_on(statement),
  )

  claim @follows(board)

  opinions = board.on(statement)
  @update_members(statement, group, before, opinions)
  @sides[statement].update(before, opinions[group], opinions, @rules)
  @by_sharpness.set(roster_for(none), statement, division_priority(@sides[statement]))
  prove @keeps_others(old self, statement, board.group_count)
}

// Call this whenever a visible statement has gained a voter.
pub inline fn Agenda.update_voters(edit self, statement: Size, _before: u32, board: Board) {
  proved require board.is_visible(statement) and @follows_all_but(statement, board)
  proved require @is_current(statement, board.opinions_on(statement), _before)

  claim @follows(board)

  @keys.set(roster_for(none), statement, newcomer_priority(board.voters[statement]))
}

// The other groups' priorities only change if this one's veto does.
inline fn Agenda.update_members(
  edit self,
  statement: Size,
  group: Size,
  _before: Opinion,
  opinions: [Opinion],
) {
  proved require statement < @sides.size
    and group < opinions.size
    and @has_shape(@sides.size, opinions.size)
  proved require @has_vetoes(statement, opinions.with_item_at(group, _before))
  proved require @serves_members(statement, opinions.with_item_at(group, _before))

  claim @has_shape(@sides.size, opinions.size) and @keeps_others(old self, statement, opinions.size)
  claim @has_vetoes(statement, opinions) and @serves_members(statement, opinions)
  claim @keys.order_at(0, statement) == (old @keys).order_at(0, statement)

  after = opinions[group]
  vetoes = rules_out(after.tally, @rules)
  proof board.editing_a_run(@vetoes, @sides.size, opinions.size, statement, group, vetoes)
  if replace(edit @vetoes[statement * opinions.size + group], vetoes) == vetoes {
    prove has_veto(opinions, @rules) == has_veto(opinions.with_item_at(group, _before), @rules)
    @keys.set(
      roster_for(group),
      statement,
      member_priority(after, @is_ruled_out[statement], @rules),
    )
  } else {
    @update_every_group(statement, opinions)
  }
}

fn Agenda.update_every_group(edit self, statement: Size, opinions: [Opinion]) {
  proved require statement < @sides.size and @has_shape(@sides.size, opinions.size)
  proved require @has_vetoes(statement, opinions)

  claim @has_shape(@sides.size, opinions.size) and @keeps_others(old self, statement, opinions.size)
  claim @serves_members(statement, opinions)
  claim @keys.order_at(0, statement) == (old @keys).order_at(0, statement)

  is_ruled_out = @vetoes[statement * opinions.size..][..opinions.size].has(true)
  prove is_ruled_out == has_veto(opinions, @rules)
  @is_ruled_out[statement] = is_ruled_out
  for group, own in opinions {
    invariant every done in 0..group {
      @keys.order_at(done + 1, statement) == order_for(member_need(opinions, done, @rules))
    }

    @keys.set(roster_for(group), statement, member_priority(own, is_ruled_out, @rules))
  }
}

// Returns the first leading division among those whose words have none of `mask`'s bits.
pub fn Agenda.first_leading(self, words: [Tile], mask: u32) -> Size? {
  proved require @by_sharpness.roster_count() == 1 and @by_sharpness.statement_count == @sides.size
  proved require (words.size - 1) * lanes < @sides.size

  claim every board: Board {
    if @follows(board) and result is some(chosen) {
      is_leading(board, chosen, @rules) and word_in(words, chosen) & mask == 0
    }
  }

  claim every board: Board {
    every other in 0..board.statement_count {
      if @follows(board)
          and is_leading(board, other, @rules)
          and word_in(words, other) & mask == 0 {
        result is some(chosen) and not is_ahead(board, @rules, other, chosen)
      }
    }
  }

  // If the sharpest of them doesn't lead, then no other does.
  sharpest = try @by_sharpness.first_unseen(roster_for(none), words, mask)
  if not @sides[sharpest].are_divided() { return none }
  ahead = @by_sharpness.count_before(roster_for(none), sharpest)
  prove every board: Board {
    if @follows(board) { ahead == count_ahead(board, sharpest, @rules) }
  } by {
    if @follows(board) { keys_count_the_same(self, board, sharpest) }
  }

  prove every board: Board {
    every other in 0..board.statement_count {
      if @follows(board)
          and is_leading(board, other, @rules)
          and word_in(words, other) & mask == 0 {
        ahead <= count_ahead(board, other, @rules)
      }
    }
  } by {
    divisions.more_are_ahead_further_back(board, sharpest, @rules)
  }

  if ahead < @rules.opening_statements { sharpest } else { none }
}

// Returns the most useful visible statement among those whose words have none of `mask`'s bits.
// Returns none if there's no such statement, or if ranks are too large for the keys to say which.
pub fn Agenda.most_useful(self, group: Int?, words: [Tile], mask: u32) -> Size? {
  proved require is_group(group, @keys.roster_count() - 1) and @keys.roster_count() >= 1
  proved require (words.size - 1) * lanes < @keys.statement_count

  claim every board: Board {
    if @follows(board) and result is some(chosen) {
      chosen < board.statement_count
        and board.is_visible(chosen)
        and word_in(words, chosen) & mask == 0
        and every other in 0..board.statement_count {
          if board.is_visible(other) and word_in(words, other) & mask == 0 {
            is_preferred(board, group, @rules, chosen, other)
          }
        }
    }
  }

  @keys.first_unseen(roster_for(group), words, mask)
}

proof fn others_stay_current(agenda: Agenda, former: Agenda, statement: Int, board: Board) {
  require agenda.keeps_others(former, statement, board.group_count),
    former.sides.size <= board.statement_count

  claim every other in 0..former.sides.size {
    if other != statement and former.follows_on(other, board) { agenda.follows_on(other, board) }
  }
}

proof fn keys_count_the_same(agenda: Agenda, board: Board, statement: Int) {
  require agenda.follows(board), board.is_visible(statement)

  claim count_ahead(board, statement, agenda.rules)
    == agenda.by_sharpness.before_by_hand(0, statement, board.statement_count)

  prove every other in 0..board.statement_count {
    agenda.by_sharpness.is_before(0, other, statement)
      == is_ahead(board, agenda.rules, other, statement)
  }
}
