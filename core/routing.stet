// Decides which statement a participant could most usefully be shown next.

import ./board { Board }
import ./opinion { Opinion, are_countable }
import ./ranking { Rules, support }
import ./rosters { is_group }
import ./ruled_out
import ./statuses { Statuses }
import ./votes { Tally, max_count }

type Tier = Int where 0 <= it <= 1

// A vote is most useful in the lowest tier, and there at the lowest rank. A statement's rank is its
// number of votes: those of the participant's group, or everyone's if they have none.
pub data Priority { tier: Tier, rank: Size }

pub Priority is Ordered

// The tier and the rank that README.md gives a statement, for someone in this group or in none.
// The featured statement, the opening ones and the leading divisions come before any of this.
pub spec fn need_for(board: Board, statement: Int, group: Int?, rules: Rules) -> (Int, Int) {
  index = group else return newcomer_need(board.voters_on(statement))
  member_need(board.opinions_on(statement), index, rules)
}

pub spec fn member_need(opinions: [Opinion], group: Int, rules: Rules) -> (Int, Int) {
  opaque

  claim 0 <= result.0 <= 1 and result.1 >= 0

  own = opinions.get(group) else return (0, 0)
  is_open = own.votes() < rules.min_votes
    or own.support() < rules.min_support and not ruled_out.by_any_spec(opinions, rules)
  (if is_open { 0 } else { 1 }, Int(own.votes()))
}

pub spec fn newcomer_need(voters: u32) -> (Int, Int) { (1, Int(voters)) }

// One statement is more useful than another, or as useful and no newer.
pub spec fn is_preferred(board: Board, group: Int?, rules: Rules, one: Int, other: Int) -> Bool {
  (tier, rank) = need_for(board, one, group, rules)
  (other_tier, other_rank) = need_for(board, other, group, rules)
  if tier != other_tier {
    tier < other_tier
  } else if rank != other_rank {
    rank < other_rank
  } else {
    one <= other
  }
}

pub spec fn Priority.is_for(self, board: Board, statement: Int, group: Int?, rules: Rules) -> Bool {
  (tier, rank) = need_for(board, statement, group, rules)
  @tier == tier and @rank == rank
}

// A statement's priority for a member of this group, or for someone with no group.
pub inline fn priority(board: Board, statement: Size, group: Int?, rules: Rules) -> Priority {
  proved require statement < board.statement_count and is_group(group, board.group_count)
  proved require are_countable(board.opinions_on(statement))

  claim result.is_for(board, statement, group, rules) and result.rank <= max_count

  own = group else return newcomer_priority(board.voters[statement])
  opinions = board.on(statement)
  member_priority(opinions[own], ruled_out.by_any(opinions, rules), rules)
}

pub fn newcomer_priority(voters: u32) -> Priority { Priority { tier: 1, rank: voters } }

// A statement comes first if the findings are waiting on this group. Either it's short of votes, or
// it hasn't shown enough support for a statement that could still become common ground.
pub fn member_priority(own: Opinion, is_ruled_out_by_any: Bool, rules: Rules) -> Priority {
  is_open = (own.votes() < rules.min_votes)
    | ((own.support() < rules.min_support) & (not is_ruled_out_by_any))
  Priority { tier: Int(not is_open), rank: own.votes() }
}

// Whether a group is short of votes on a statement that will be settled however they fall.
fn only_lacks_votes(own: Tally, is_ruled_out_by_any: Bool, rules: Rules) -> Bool {
  if not own.votes() < rules.min_votes <= max_count { return false }

  missing = u32(rules.min_votes - own.votes())
  at_best = Tally { ..own, agree: own.agree + missing }
  at_worst = Tally { ..own, disagree: own.disagree + missing }
  is_ruled_out_by_any
    or ruled_out.by_group(at_best, rules)
    or support(at_worst) >= rules.min_support
}

// Returns the most useful visible statement that's unseen, for any rules. A tie goes to the oldest.
pub fn most_useful(board: Board, group: Int?, rules: Rules, is_unseen: fn(Size) -> Bool) -> Size? {
  proved require is_group(group, board.group_count) and board.is_countable()

  claim if result is some(chosen) { board.is_visible(chosen) and is_unseen(chosen) }
  claim every other in 0..board.statement_count {
    if board.is_visible(other) and is_unseen(other) {
      result is some(chosen) and is_preferred(board, group, rules, chosen, other)
    }
  }

  var best: Entry? = none

  // The newest statements tend to have the fewest votes, so most others can then be passed over.
  for index in reverse 0..board.statement_count {
    invariant if best is some(leader) {
      index <= leader.index
        and board.is_visible(leader.index)
        and is_unseen(leader.index)
        and leader.priority.is_for(board, leader.index, group, rules)
    }

    invariant every other in index..board.statement_count {
      if board.is_visible(other) and is_unseen(other) {
        best is some(leader) and is_preferred(board, group, rules, leader.index, other)
      }
    }

    if board.statuses.all[index] is not :visible { continue }
    opinions = board.on(index)
    if group is some(own)
        and best is some(leader)
        and leader.priority.tier == 0
        and leader.priority.rank < opinions[own].votes() {
      continue
    }

    candidate = priority(board, index, group, rules)
    if best is some(leader) and leader.priority < candidate { continue }
    if is_unseen(index) { best = Entry { priority: candidate, index } }
  }

  best?.index
}

type Entry { priority: Priority, index: Size }

// Serves a whole group from one count. Each suggestion counts as a vote to come, or else every
// member would be sent to the same statement. The entries stay sorted, most useful first. Those
// before `front_end` are tied for the lead, and most members are given one of them.
//
// A statement that only lacks votes has a quota. Once its rank reaches that, it drops a tier.
pub type Queue { entries: List<Entry>, quotas: List<Int?>, front_end: Size = 0 }
  claim @front_end <= @entries.size
  claim every entry in @entries { entry.index < @quotas.size }

pub spec fn Queue.has(self, index: Int) -> Bool {
  any entry in @entries { entry.index == index }
}

// It has every visible statement but the leading divisions, and no other.
pub spec fn Queue.has_the_rest(self, statuses: Statuses, leading: [Size]) -> Bool {
  every index: Size {
    @has(index) == (statuses.is_visible(index) and not leading.has(index))
  }
}

pub spec fn Queue.has_ranks_up_to(self, limit: Int) -> Bool {
  every entry in @entries { entry.priority.rank <= limit }
}

pub fn Queue.for_group(board: Board, ruled_out_by_any: [Bool], group: Size, rules: Rules) -> Queue {
  proved require group < board.group_count and board.is_countable()
  proved require ruled_out_by_any.size == board.statement_count

  claim result.has_the_rest(board.statuses, []) and result.has_ranks_up_to(max_count)

  visible = board.statuses.visible
  ranked =
    visible.map(index => member_priority(board.on(index)[group], ruled_out_by_any[index], rules))
  quotas = List<Int?>.filled_by(board.statement_count, index => {
    own = board.on(index)[group].tally
    if only_lacks_votes(own, ruled_out_by_any[index], rules) { rules.min_votes } else { none }
  })

  Queue.new(visible, ranked, quotas)
}

// The leading divisions are served ahead of this queue, so it leaves them out.
pub fn Queue.for_newcomers(board: Board, leading: [Size]) -> Queue {
  proved require every index in leading { board.is_visible(index) }

  claim result.has_the_rest(board.statuses, leading) and result.has_ranks_up_to(max_count)

  var is_leading = List.filled(board.statement_count, false)
  for at, index in leading {
    invariant every each, is_marked in is_leading { is_marked == leading[..at].has(each) }

    is_leading[index] = true
  }

  rest = board.statuses.visible.filter(index => not is_leading[index])
  ranked = rest.map(index => newcomer_priority(board.voters[index]))
  Queue.new(rest, ranked, List<Int?>.filled(board.statement_count, none))
}

// `ranked` has an item for each of `statements`, and `quotas` has one for every statement there is.
fn Queue.new(statements: [Size], ranked: [Priority], take quotas: List<Int?>) -> Queue {
  require statements.size == ranked.size
  proved require every index in statements { index < quotas.size }

  claim every index: Size { result.has(index) == statements.has(index) }
  claim if every each in ranked { each.rank <= max_count } { result.has_ranks_up_to(max_count) }

  var entries =
    List.filled_by(ranked.size, at => Entry { priority: ranked[at], index: statements[at] })
  tier_size = (ranked.max_by(each => each.rank)?.rank else 0) + 1
  entries.sort_by_int(entry => entry.priority.tier * tier_size + entry.priority.rank)
  Queue { entries, quotas }
}

// Returns the position of a statement that's unseen, and as useful as any other that is.
pub fn Queue.suggest(edit self, is_unseen: fn(Size) -> Bool) -> Size? {
  proved require @has_ranks_up_to((1 << 56) - 1)

  claim every limit: Size {
    if (old self).has_ranks_up_to(limit) { @has_ranks_up_to(limit + 1) }
  }

  claim every index: Size { @has(index) == (old self).has(index) }
  claim if result is some(index) {
    @has(index) and is_unseen(index)
  } else {
    every index: Size { not @has(index) or not is_unseen(index) }
  }

  at = try @entries.find_where(entry => is_unseen(entry.index))
  chosen = @entries[at].index
  if @front_end == 0 { @front_end = @end_of_tie(0) }

  // Behind all that it ties with, the entry can gain a vote and still be in order.
  last_tie = if at < @front_end {
    @front_end -= 1
    @front_end
  } else {
    @end_of_tie(at) - 1
  }

  @entries[at].index = replace(edit @entries[last_tie].index, chosen)
  @entries[last_tie].priority.rank += 1
  if @quotas[chosen] == @entries[last_tie].priority.rank { @demote(last_tie) }
  chosen
}

// Moves an entry back to its place in the second tier, passing a whole tie with each swap.
fn Queue.demote(edit self, from: Size) {
  require from < @entries.size

  claim every index: Size { @has(index) == (old self).has(index) }
  claim every limit: Size {
    if (old self).has_ranks_up_to(limit) { @has_ranks_up_to(limit) }
  }

  @entries[from].priority.tier = 1
  var at = from
  while at + 1 < @entries.size and @entries[at + 1].priority < @entries[at].priority {
    last_tie = @end_of_tie(at + 1) - 1
    @entries.swap(at, last_tie)
    at = last_tie
  }
}

// Most ties are short, so this looks nearby first.
fn Queue.end_of_tie(self, at: Size) -> Size {
  require at < @entries.size

  claim at < result <= @entries.size

  (tied, rest) = (@entries[at].priority, @entries[at..])
  var reach = 1
  while reach < rest.size and rest[reach].priority == tied { reach *= 2 }
  at + rest.first_items(reach).partition_point(entry => entry.priority == tied)
}
