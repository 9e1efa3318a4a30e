// Keeps every statement's priority ready, for one set of rules, as a key that vectors can compare.
//
// From the top, a key has a bit for the tier, 21 for the rank and 10 for the statement's place in
// its span. So the least of a span's keys names its most useful statement, and the oldest in a tie.

import ./tile { Tile, lanes }
import ./board { Board }
import ./divisions { Sides, firmest_sides }
import ./opinion { Opinion }
import ./ranking { Rules }
import ./rosters { roster_for }
import ./routing { Priority, member_priority, newcomer_priority, rules_out }

const span_bits = 10
const span = 1 << span_bits
const span_tiles = span / lanes
const rank_bits = 21

// A key has this for any rank that's too large for it to hold.
const large_rank = (1 << rank_bits) - 1

// This is above any other key but one with a large rank, so it fills the spare lanes of a tile.
const no_key = u32.max_value()

// There's a list of keys for each roster, and a veto for each opinion on the board. The last two
// lists have an item for each statement.
pub type Agenda {
  pub readonly rules: Rules,
  keys: List<List<Tile>>,
  vetoes: List<Bool> = [],
  is_ruled_out: List<Bool> = [],
  sides: List<Sides> = [],
}

pub fn Agenda.new(board: Board, rules: Rules) -> Agenda {
  var agenda = Agenda { rules, keys: List.filled(board.group_count + 1, List<Tile>()) }
  for statement in 0..board.statement_count { agenda.add_statement(board.on(statement)) }
  agenda
}

pub fn Agenda.add_statement(edit self, opinions: [Opinion]) {
  statement = @is_ruled_out.size
  if statement % lanes == 0 {
    for edit keys in @keys { keys.push([no_key; lanes]) }
  }

  for own in opinions { @vetoes.push(rules_out(own.tally, @rules)) }
  @is_ruled_out.push(false)
  @update_every_group(statement, opinions)
  @sides.push(firmest_sides(opinions, @rules))
  @set(none, statement, newcomer_priority(@sides[statement]))
}

// Call this whenever a group's opinion of a statement has changed.
pub inline fn Agenda.update(
  edit self,
  statement: Size,
  group: Size,
  before: Opinion,
  opinions: [Opinion],
) {
  after = opinions[group]
  is_veto = rules_out(after.tally, @rules)
  if replace(edit @vetoes[statement * opinions.size + group], is_veto) == is_veto {
    @set(group, statement, member_priority(after, @is_ruled_out[statement], @rules))
  } else {
    @update_every_group(statement, opinions)
  }

  @sides[statement].update(before, after, opinions, @rules)
  @set(none, statement, newcomer_priority(@sides[statement]))
}

fn Agenda.update_every_group(edit self, statement: Size, opinions: [Opinion]) {
  is_ruled_out = @vetoes[statement * opinions.size..][..opinions.size].has(true)
  @is_ruled_out[statement] = is_ruled_out
  for group, own in opinions {
    @set(group, statement, member_priority(own, is_ruled_out, @rules))
  }
}

inline fn Agenda.set(edit self, group: Int?, statement: Size, priority: Priority) {
  order = (priority.tier << rank_bits) + min(priority.rank, large_rank)
  @keys[roster_for(group)][statement / lanes][statement % lanes] =
    u32(order * span + statement % span)
}

// Returns the most useful statement among those whose words have none of `mask`'s bits. Returns
// none if there's no such statement, or if ranks are too large for the keys to say which it is.
pub fn Agenda.most_useful(self, group: Int?, words: [Tile], mask: u32) -> Size? {
  keys = @keys[roster_for(group)]
  var best = no_key, best_start = 0
  for start in 0..keys.size by span_tiles {
    own_words = words[min(start, words.size)..]
    key = least_unseen(
      keys[start..].first_items(span_tiles),
      own_words.first_items(span_tiles),
      mask,
    )
    if key / span < best / span { (best, best_start) = (key, start) }
  }

  if (best / span) & large_rank == large_rank { return none }
  best_start * lanes + best % span
}

// The statements past the last word are unseen. Copying each tile first is what gets it vectorized.
simd fn least_unseen(keys: [Tile], words: [Tile], mask: u32) -> u32 {
  require words.size <= keys.size

  var least = [no_key; lanes]
  for at in 0..words.size {
    var word = [u32(0); lanes], key = [u32(0); lanes]
    for k in 0..lanes { (word[k], key[k]) = (words[at][k], keys[at][k]) }
    for k in 0..lanes {
      least[k] = if word[k] & mask == 0 { min(least[k], key[k]) } else { least[k] }
    }
  }

  for at in words.size..keys.size {
    for k in 0..lanes { least[k] = min(least[k], keys[at][k]) }
  }

  var overall = no_key
  for k in 0..lanes { overall = min(overall, least[k]) }
  overall
}
