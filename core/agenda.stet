// Keeps the answers to `next_statement` ready, for one set of rules. `first_leading` finds a
// leading division, and `most_useful` chooses among the rest. The featured statement and the
// opening ones come before either, and need no preparing.

import ./board { Board, run_of }
import ./divisions { Sides, are_firmest, count_ahead, firmest_sides, is_ahead, is_leading }
import ./keys { Keys, Order, last_order }
import ./opinion { Opinion, are_countable }
import ./ranking { Rules }
import ./rosters { is_group }
import ./routing {
  Priority, is_preferred, member_need, member_priority, newcomer_need, newcomer_priority,
}
import ./ruled_out
import ./tile { Tile, lanes, word_in }

// A priority's order has a bit for the tier, above this many for the rank.
const rank_bits = 21

// An order has this for any rank that's too large for it to hold.
const large_rank = (1 << rank_bits) - 1

// A statement that isn't visible has this order in all the keys, so it's never chosen. Nothing else
// about that statement is kept current.
const shelved = last_order

// `ruled_out_by_group` has an item for each opinion on the board. The last two lists have an item
// for each statement.
pub type Agenda {
  pub readonly rules: Rules,
  by_sharpness: Keys = Keys.new(),   // This starts with the leading divisions.
  for_newcomers: Keys = Keys.new(),  // This is by priority, for people with no group.
  for_groups: List<Keys>,            // These are by priority, for each group's members.
  ruled_out_by_group: List<Bool> = [],
  ruled_out_by_any: List<Bool> = [],
  sides: List<Sides> = [],
}

// Nothing that the agenda keeps is stale.
pub spec fn Agenda.follows(self, board: Board) -> Bool {
  @has_shape(board.statement_count, board.group_count)
    and every statement in 0..board.statement_count { @follows_on(statement, board) }
}

pub spec fn Agenda.follows_all_but(self, statement: Int, board: Board) -> Bool {
  statement < board.statement_count
    and @has_shape(board.statement_count, board.group_count)
    and every other in 0..board.statement_count { other == statement or @follows_on(other, board) }
}

spec fn Agenda.follows_on(self, statement: Int, board: Board) -> Bool {
  if board.is_visible(statement) {
    @is_current(statement, board.opinions_on(statement), board.voters_on(statement))
  } else {
    @is_shelved(statement, board.group_count)
  }
}

spec fn Agenda.is_shelved(self, statement: Int, group_count: Int) -> Bool {
  @by_sharpness.order_at(statement) == shelved
    and @for_newcomers.order_at(statement) == shelved
    and every group in 0..group_count { @order_in(group, statement) == shelved }
}

spec fn Agenda.has_shape(self, statement_count: Int, group_count: Int) -> Bool {
  @by_sharpness.statement_count == statement_count
    and @for_newcomers.statement_count == statement_count
    and @for_groups.size == group_count
    and (every keys in @for_groups { keys.statement_count == statement_count })
    and @ruled_out_by_group.size == statement_count * group_count
    and @ruled_out_by_any.size == statement_count
    and @sides.size == statement_count
}

spec fn Agenda.is_current(self, statement: Int, opinions: [Opinion], voters: u32) -> Bool {
  @knows_ruled_out_by_group(statement, opinions)
    and @serves_members(statement, opinions)
    and @serves_newcomers(statement, opinions, voters)
}

spec fn Agenda.knows_ruled_out_by_group(self, statement: Int, opinions: [Opinion]) -> Bool {
  kept = run_of(@ruled_out_by_group, statement, opinions.size)
  kept.size == opinions.size
    and every group, own in opinions { kept[group] == ruled_out.by_group_spec(own.tally, @rules) }
}

spec fn Agenda.serves_members(self, statement: Int, opinions: [Opinion]) -> Bool {
  @ruled_out_by_any.get(statement) == ruled_out.by_any_spec(opinions, @rules)
    and every group in 0..opinions.size {
      @order_in(group, statement) == order_for(member_need(opinions, group, @rules))
    }
}

spec fn Agenda.serves_newcomers(self, statement: Int, opinions: [Opinion], voters: u32) -> Bool {
  @sides.get(statement) is some(sides)
    and are_firmest(sides, opinions, @rules)
    and @for_newcomers.order_at(statement) == order_for(newcomer_need(voters))
    and @by_sharpness.order_at(statement) == 10_000 - sides.sharpness().units
}

spec fn Agenda.order_in(self, group: Int, statement: Int) -> Int {
  keys = @for_groups.get(group) else return 0
  keys.order_at(statement)
}

spec fn order_for(need: (Int, Int)) -> Int {
  (tier, rank) = need
  tier * (1 << rank_bits) + min(rank, large_rank)
}

inline fn priority_order(priority: Priority) -> Order {
  claim result == order_for((priority.tier, priority.rank))

  (priority.tier << rank_bits) + min(priority.rank, large_rank)
}

// The sharper a statement is, the earlier it comes.
inline fn sharpness_order(sides: Sides) -> Order {
  proved require sides.are_in_range()

  (100 - sides.sharpness()).units
}

// All that it kept about the other statements is as it was.
spec fn Agenda.keeps_others(self, former: Agenda, statement: Int, group_count: Int) -> Bool {
  every other in 0..former.sides.size {
    other == statement or @agrees_on(other, former, group_count)
  }
}

spec fn Agenda.agrees_on(self, statement: Int, former: Agenda, group_count: Int) -> Bool {
  @rules == former.rules
    and run_of(@ruled_out_by_group, statement, group_count)
      == run_of(former.ruled_out_by_group, statement, group_count)
    and @ruled_out_by_any.get(statement) == former.ruled_out_by_any.get(statement)
    and @sides.get(statement) == former.sides.get(statement)
    and @by_sharpness.order_at(statement) == former.by_sharpness.order_at(statement)
    and @for_newcomers.order_at(statement) == former.for_newcomers.order_at(statement)
    and every group in 0..group_count {
      @order_in(group, statement) == former.order_in(group, statement)
    }
}

pub fn Agenda.new(board: Board, rules: Rules) -> Agenda {
  proved require board.is_countable()

  claim result.rules == rules and result.follows(board)

  var agenda = Agenda { rules, for_groups: List.filled(board.group_count, Keys.new()) }
  for statement in 0..board.statement_count {
    invariant agenda.has_shape(statement, board.group_count)

    agenda.add_statement(board)
  }

  agenda
}

// Adds the first of the board's statements that it doesn't have yet.
pub fn Agenda.add_statement(edit self, board: Board) {
  proved require @sides.size < board.statement_count and @has_shape(@sides.size, board.group_count)
  proved require every done in 0..@sides.size { @follows_on(done, board) }

  claim @has_shape(old @sides.size + 1, board.group_count)
  claim every done in 0..@sides.size { @follows_on(done, board) }

  statement = @sides.size
  @by_sharpness.add_statement(statement)
  @for_newcomers.add_statement(statement)
  for edit keys in @for_groups { keys.add_statement(statement) }
  @ruled_out_by_group.grow_by(board.group_count, false)
  @ruled_out_by_any.push(false)
  @sides.push(Sides {})
  @work_out(statement, board)
  proof others_stay_current(self, old self, statement, board)
}

// Call this whenever a statement's status has changed, or it has been counted again.
pub fn Agenda.refresh(edit self, statement: Size, board: Board) {
  proved require @follows_all_but(statement, board)

  claim @follows(board)

  @work_out(statement, board)
  proof others_stay_current(self, old self, statement, board)
}

inline fn Agenda.work_out(edit self, statement: Size, board: Board) {
  proved require statement < @sides.size <= board.statement_count
  proved require @has_shape(@sides.size, board.group_count)

  claim @has_shape(old @sides.size, board.group_count)
  claim @follows_on(statement, board) and @keeps_others(old self, statement, board.group_count)

  if board.statuses.all[statement] is not :visible {
    @shelve(statement, board.group_count)
    return
  }

  opinions = board.on(statement)
  set_ruled_out_by_group(edit @ruled_out_by_group, @sides.size, statement, opinions, @rules)
  @update_every_group(statement, opinions)
  @sides[statement] = firmest_sides(opinions, @rules)
  @by_sharpness.set(statement, sharpness_order(@sides[statement]))
  @for_newcomers.set(statement, priority_order(newcomer_priority(board.voters[statement])))
}

fn Agenda.shelve(edit self, statement: Size, group_count: Size) {
  proved require statement < @sides.size and @has_shape(@sides.size, group_count)

  claim @has_shape(@sides.size, group_count) and @keeps_others(old self, statement, group_count)
  claim @is_shelved(statement, group_count)

  @by_sharpness.set(statement, shelved)
  @for_newcomers.set(statement, shelved)
  for group in 0..group_count { @for_groups[group].set(statement, shelved) }
}

inline fn set_ruled_out_by_group(
  edit ruled_out_by_group: [Bool],
  _statement_count: Size,
  statement: Size,
  opinions: [Opinion],
  rules: Rules,
) {
  proved require statement < _statement_count
    and ruled_out_by_group.size == _statement_count * opinions.size

  claim run_of(ruled_out_by_group, statement, opinions.size)
    == opinions.map(own => ruled_out.by_group_spec(own.tally, rules))
  claim every other in 0.._statement_count {
    other == statement
      or run_of(ruled_out_by_group, other, opinions.size)
        == run_of(old ruled_out_by_group, other, opinions.size)
  }

  start = statement * opinions.size
  for group, own in opinions {
    ruled_out_by_group[start + group] = ruled_out.by_group(own.tally, rules)
  }
}

// Call this whenever a group's opinion of a visible statement has changed.
pub inline fn Agenda.update(
  edit self,
  statement: Size,
  group: Size,
  before: Opinion,
  board: Board,
) {
  proved require board.is_visible(statement) and group < board.group_count
  proved require are_countable(board.opinions_on(statement))
  proved require @follows_all_but(statement, board)
  proved require @is_current(
    statement,
    board.opinions_on(statement).with_item_at(group, before),
    board.voters_on(statement),
  )

  claim @follows(board)

  opinions = board.on(statement)
  @update_members(statement, group, before, opinions)
  @sides[statement].update(before, opinions[group], opinions, @rules)
  @by_sharpness.set(statement, sharpness_order(@sides[statement]))
  prove @keeps_others(old self, statement, board.group_count)
}

// Call this whenever a visible statement has gained a voter.
pub inline fn Agenda.update_voters(edit self, statement: Size, _before: u32, board: Board) {
  proved require board.is_visible(statement) and @follows_all_but(statement, board)
  proved require @is_current(statement, board.opinions_on(statement), _before)

  claim @follows(board)

  @for_newcomers.set(statement, priority_order(newcomer_priority(board.voters[statement])))
}

// The other groups' priorities only change if this one starts or stops ruling the statement out.
inline fn Agenda.update_members(
  edit self,
  statement: Size,
  group: Size,
  _before: Opinion,
  opinions: [Opinion],
) {
  proved require statement < @sides.size
    and group < opinions.size
    and @has_shape(@sides.size, opinions.size)
  proved require @knows_ruled_out_by_group(statement, opinions.with_item_at(group, _before))
  proved require @serves_members(statement, opinions.with_item_at(group, _before))

  claim @has_shape(@sides.size, opinions.size) and @keeps_others(old self, statement, opinions.size)
  claim @knows_ruled_out_by_group(statement, opinions) and @serves_members(statement, opinions)
  claim @for_newcomers.order_at(statement) == (old @for_newcomers).order_at(statement)

  after = opinions[group]
  is_ruled_out_by_group = ruled_out.by_group(after.tally, @rules)
  proof board.editing_a_run(
    @ruled_out_by_group, @sides.size, opinions.size, statement, group, is_ruled_out_by_group,
  )
  at = statement * opinions.size + group
  if replace(edit @ruled_out_by_group[at], is_ruled_out_by_group) == is_ruled_out_by_group {
    prove ruled_out.by_any_spec(opinions, @rules)
      == ruled_out.by_any_spec(opinions.with_item_at(group, _before), @rules)
    priority = member_priority(after, @ruled_out_by_any[statement], @rules)
    @for_groups[group].set(statement, priority_order(priority))
  } else {
    @update_every_group(statement, opinions)
  }
}

fn Agenda.update_every_group(edit self, statement: Size, opinions: [Opinion]) {
  proved require statement < @sides.size and @has_shape(@sides.size, opinions.size)
  proved require @knows_ruled_out_by_group(statement, opinions)

  claim @has_shape(@sides.size, opinions.size) and @keeps_others(old self, statement, opinions.size)
  claim @serves_members(statement, opinions)
  claim @for_newcomers.order_at(statement) == (old @for_newcomers).order_at(statement)

  is_ruled_out_by_any = @ruled_out_by_group[statement * opinions.size..][..opinions.size].has(true)
  prove is_ruled_out_by_any == ruled_out.by_any_spec(opinions, @rules)
  @ruled_out_by_any[statement] = is_ruled_out_by_any
  for group, own in opinions {
    invariant every done in 0..group {
      @order_in(done, statement) == order_for(member_need(opinions, done, @rules))
    }

    priority = member_priority(own, is_ruled_out_by_any, @rules)
    @for_groups[group].set(statement, priority_order(priority))
  }
}

// Returns the first leading division among those whose words have none of `mask`'s bits.
pub fn Agenda.first_leading(self, words: [Tile], mask: u32) -> Size? {
  proved require @by_sharpness.statement_count == @sides.size
  proved require (words.size - 1) * lanes < @sides.size

  claim every board: Board {
    if @follows(board) and result is some(chosen) {
      is_leading(board, chosen, @rules) and word_in(words, chosen) & mask == 0
    }
  }

  claim every board: Board {
    every other in 0..board.statement_count {
      if @follows(board)
          and is_leading(board, other, @rules)
          and word_in(words, other) & mask == 0 {
        result is some(chosen) and not is_ahead(board, @rules, other, chosen)
      }
    }
  }

  // If the sharpest of them doesn't lead, then no other does.
  (sharpest, _) = try @by_sharpness.first_unseen(words, mask)
  if not @sides[sharpest].are_divided() { return none }
  ahead = @by_sharpness.count_before(sharpest)
  prove every board: Board {
    if @follows(board) { ahead == count_ahead(board, sharpest, @rules) }
  } by {
    if @follows(board) { keys_count_the_same(self, board, sharpest) }
  }

  prove every board: Board {
    every other in 0..board.statement_count {
      if @follows(board)
          and is_leading(board, other, @rules)
          and word_in(words, other) & mask == 0 {
        ahead <= count_ahead(board, other, @rules)
      }
    }
  } by {
    divisions.more_are_ahead_further_back(board, sharpest, @rules)
  }

  if ahead < @rules.opening_statements { sharpest } else { none }
}

// Returns the most useful visible statement among those whose words have none of `mask`'s bits.
// Returns none if there's no such statement, or if ranks are too large for the keys to say which.
pub fn Agenda.most_useful(self, group: Int?, words: [Tile], mask: u32) -> Size? {
  proved require is_group(group, @for_groups.size) and @has_shape(@sides.size, @for_groups.size)
  proved require (words.size - 1) * lanes < @sides.size

  claim every board: Board {
    if @follows(board) and result is some(chosen) {
      chosen < board.statement_count
        and board.is_visible(chosen)
        and word_in(words, chosen) & mask == 0
        and every other in 0..board.statement_count {
          if board.is_visible(other) and word_in(words, other) & mask == 0 {
            is_preferred(board, group, @rules, chosen, other)
          }
        }
    }
  }

  keys = if group is some(own) { @for_groups[own] } else { @for_newcomers }
  (first, order) = try keys.first_unseen(words, mask)
  if order & large_rank == large_rank { none } else { first }
}

proof fn others_stay_current(agenda: Agenda, former: Agenda, statement: Int, board: Board) {
  require agenda.keeps_others(former, statement, board.group_count),
    former.sides.size <= board.statement_count

  claim every other in 0..former.sides.size {
    if other != statement and former.follows_on(other, board) { agenda.follows_on(other, board) }
  }
}

proof fn keys_count_the_same(agenda: Agenda, board: Board, statement: Int) {
  require agenda.follows(board), board.is_visible(statement)

  claim count_ahead(board, statement, agenda.rules)
    == agenda.by_sharpness.before_by_hand(statement, board.statement_count)

  prove every other in 0..board.statement_count {
    agenda.by_sharpness.is_before(other, statement)
      == is_ahead(board, agenda.rules, other, statement)
  }
}
