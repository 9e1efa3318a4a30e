// Decides which statement a participant could most usefully be shown next.

import ./board { Board }
import ./divisions
import ./opinion { Opinion }
import ./ranking { Rules }
import ./share { cautious_share }
import ./votes { Tally, Vote }

// A vote is most useful in the lowest tier, and there on the statement that has the fewest votes.
pub data Priority { tier: Int, votes: Int }

pub Priority is Ordered

// Returns each statement's priority for a member of this group, or for someone with no group.
pub fn priorities(board: Board, group: Int?, rules: Rules) -> List<Priority> {
  tested claim result.size == board.statement_count

  own = group else return newcomer_priorities(board, rules)
  List.filled_by(board.statement_count, index => {
    groups = board.on(index)
    Priority { tier: if is_open(groups, own, rules) { 0 } else { 1 }, votes: groups[own].votes() }
  })
}

// A vote on a sharp division says the most about which group a newcomer belongs in.
fn newcomer_priorities(board: Board, rules: Rules) -> List<Priority> {
  tested claim result.size == board.statement_count

  sharpest = divisions.sharpest(board, rules)
  var ranked = List.filled_by(board.statement_count, index => {
    groups = board.on(index)
    Priority { tier: sharpest.size, votes: groups.sum(own => own.votes()) }
  })

  for place, division in sharpest { ranked[Int(division.statement)].tier = place }
  ranked
}

// Whether the findings are waiting on this group. Either it's short of votes, or it hasn't shown
// enough support for a statement that could still become common ground.
fn is_open(opinions: [Opinion], group: Int, rules: Rules) -> Bool {
  own = opinions[group]
  if own.votes() < rules.min_votes { return true }
  own.support() < rules.min_support and not opinions.any(each => rules_out(each.tally, rules))
}

// Whether even the high end of a group's interval falls short of the required support.
fn rules_out(tally: Tally, rules: Rules) -> Bool {
  votes = tally.votes()
  votes >= rules.min_votes and 100 - cautious_share(votes - tally.agree, votes) < rules.min_support
}

// Returns the position of the most useful statement that has no vote on the ballot. A tie goes to
// the oldest.
pub fn most_useful(ranked: [Priority], ballot: [Vote?]) -> Size? {
  require ballot.size == ranked.size

  claim if result is some(index) { index < ballot.size and ballot[index] is none }
  claim if result is none {
    every vote in ballot { vote is not none }
  }

  var best: Size? = none
  for index, priority in ranked {
    if ballot[index] is not none { continue }
    if best is some(leader) and ranked[leader] <= priority { continue }
    best = index
  }

  best
}

type Entry { priority: Priority, index: Size }

// Serves a whole group from one count. Each suggestion counts as a vote to come, or else every
// member would be sent to the same statement. The entries stay sorted, most useful first.
pub type Queue { entries: List<Entry> }

pub fn Queue.new(ranked: [Priority]) -> Queue {
  var entries = List.filled_by(ranked.size, index => Entry { priority: ranked[index], index })
  entries.sort_by(entry => entry.priority)
  Queue { entries }
}

// Returns the position of a statement that's unseen, and as useful as any other that is.
pub fn Queue.suggest(edit self, is_unseen: fn(Size) -> Bool) -> Size? {
  at = try @entries.find_where(entry => is_unseen(entry.index))
  chosen = @entries[at]

  // Behind all that it ties with, the entry can gain a vote and still be in order.
  last_tie = @entries.partition_point(entry => entry.priority <= chosen.priority) - 1
  @entries.swap(at, last_tie)
  @entries[last_tie].priority.votes += 1
  chosen.index
}
