// Keeps the statements in one order, as keys that vectors can compare.
//
// From the top, a key has 22 bits for the statement's order and 10 for its place in its span. So
// the least of a span's keys names its first statement, and the oldest in a tie.

import masks
import ./tile { Tile, lanes, word_in }

const span_bits = 10
pub const span = 1 << span_bits
const span_tiles = span / lanes

// A statement with a lower order comes earlier, and one with `last_order` is never chosen.
pub const last_order = (1 << (32 - span_bits)) - 1
pub type Order = Int where 0 <= it <= last_order

// This has the last order, so it fills the spare lanes of a tile.
const no_key = u32.max_value()

// Only proofs keep the count, since there may be thousands of these to add each statement to.
pub type Keys {
  pub readonly statement_count: ProofOnly<Size> = proof_only(0),
  tiles: List<Tile> = [],
}
  claim are_well_formed(@tiles, @statement_count)

spec fn are_well_formed(keys: [Tile], statement_count: Int) -> Bool {
  keys.size == (statement_count + lanes - 1) / lanes and every statement in 0..keys.size * lanes {
    key = word_in(keys, statement)
    key == no_key or statement < statement_count and key % span == statement % span
  }
}

pub spec fn Keys.order_at(self, statement: Int) -> Int {
  opaque
  word_in(@tiles, statement) / span
}

pub fn Keys.new() -> Keys {
  claim result.statement_count == 0

  Keys {}
}

pub inline fn Keys.add_statement(edit self, statement: Size) {
  proved require statement == @statement_count and statement < 1 << 56

  claim @statement_count == old @statement_count + 1
  claim every other in 0..old @statement_count { @order_at(other) == (old self).order_at(other) }

  if statement % lanes == 0 { @tiles.push([no_key; lanes]) }
  @statement_count = proof_only(statement + 1)
}

pub inline fn Keys.set(edit self, statement: Size, order: Order) {
  proved require statement < @statement_count

  claim @order_at(statement) == order
  claim every other in 0..@statement_count {
    other == statement or @order_at(other) == (old self).order_at(other)
  }

  @tiles[statement / lanes][statement % lanes] = u32(order * span + statement % span)
}

// Returns the first statement and its order, among those whose words have none of `mask`'s bits.
pub fn Keys.first_unseen(self, words: [Tile], mask: u32) -> (Size, Order)? {
  proved require (words.size - 1) * lanes < @statement_count

  claim if result is some((chosen, order)) {
    chosen < @statement_count
      and word_in(words, chosen) & mask == 0
      and order == @order_at(chosen)
      and order < last_order
      and every other in 0..@statement_count {
        if word_in(words, other) & mask == 0 {
          order < @order_at(other) or order == @order_at(other) and chosen <= other
        }
      }
  }

  claim if result is none {
    every other in 0..@statement_count {
      if word_in(words, other) & mask == 0 { @order_at(other) == last_order }
    }
  }

  keys = @tiles
  var best = no_key, best_start = 0
  for number in 0..keys.size.ceil_div(span_tiles) {
    spec chosen = best_start * lanes + best % span

    invariant best == no_key
      or chosen < number * span
        and word_in(keys, chosen) == best
        and chosen < @statement_count
        and word_in(words, chosen) & mask == 0
    invariant every other in 0..min(number * span, @statement_count) {
      key = word_in(keys, other)
      if word_in(words, other) & mask == 0 {
        best / span < key / span
          or best / span == key / span and (best == no_key or chosen <= other)
      }
    }

    start = number * span_tiles
    key = least_in_span(keys, words, start, mask)
    if key / span < best / span { (best, best_start) = (key, start) }
  }

  if best / span == last_order { return none }
  (best_start * lanes + best % span, best / span)
}

// How many statements come before this one, seen or not.
pub simd fn Keys.count_before(self, statement: Size) -> Size {
  proved require statement < @statement_count and @order_at(statement) < last_order

  claim result == @before_by_hand(statement, @statement_count)

  (keys, at) = (@tiles, statement / lanes)
  own = keys[at][statement % lanes]

  // Every tie in an earlier tile comes before it, and none in a later one does.
  first_tie = own / span * span
  proof counting_by_key(self, statement, 0, at, first_tie + span)
  proof counting_by_key(self, statement, at, at + 1, own)
  proof counting_by_key(self, statement, at + 1, keys.size, first_tie)
  proof spare_lanes_come_last(self, statement, keys.size * lanes)
  count_below(keys[..at], first_tie + span)
    + count_below(keys[at..at + 1], own)
    + count_below(keys[at + 1..], first_tie)
}

// The same, one at a time, among the statements below `end`.
pub spec fn Keys.before_by_hand(self, statement: Int, end: Int) -> Int {
  range_list(0, end).count(other => @is_before(other, statement))
}

pub spec fn Keys.is_before(self, one: Int, other: Int) -> Bool {
  (order, other_order) = (@order_at(one), @order_at(other))
  order < other_order or order == other_order and one < other
}

inline fn count_below(keys: [Tile], limit: u32) -> Size {
  claim result == below_by_hand(keys, limit) and result <= keys.size * lanes

  var count: Size = 0
  for at, tile in keys {
    invariant count == below_by_hand(keys[..at], limit) and count <= at * lanes

    count += lanes_below(tile, limit)
  }

  count
}

spec fn below_by_hand(keys: [Tile], limit: Int) -> Int {
  keys.sum(tile => range_list(0, lanes).count(k => tile[k] < limit))
}

inline fn lanes_below(tile: Tile, limit: u32) -> Size {
  claim result == range_list(0, lanes).count(k => tile[k] < limit)

  var key = [u32(0); lanes]
  for k in 0..lanes { key[k] = tile[k] }
  masks.bitmask_x16(k => key[k] < limit).count_ones()
}

inline fn least_in_span(keys: [Tile], words: [Tile], start: Size, mask: u32) -> u32 {
  require words.size <= keys.size, start < keys.size

  claim is_least(
    result,
    keys,
    words,
    mask,
    start * lanes,
    min(start + span_tiles, keys.size) * lanes,
  )

  own_keys = keys[start..].first_items(span_tiles)
  own_words = words[min(start, words.size)..].first_items(span_tiles)
  prove every k in 0..own_keys.size * lanes {
    word_in(own_keys, k) == word_in(keys, start * lanes + k)
      and word_in(own_words, k) == word_in(words, start * lanes + k)
  }

  least_unseen(own_keys, own_words, mask)
}

// It's the least key of an unseen statement in this range, or `no_key` if there's none.
spec fn is_least(key: u32, keys: [Tile], words: [Tile], mask: u32, from: Int, to: Int) -> Bool {
  (every each in from..to {
    word_in(words, each) & mask != 0 or key <= word_in(keys, each)
  })
    and (key == no_key or any each in from..to {
      word_in(words, each) & mask == 0 and key == word_in(keys, each)
    })
}

// The same for one lane of the tiles below `end`.
spec fn is_least_in_lane(
  key: u32,
  keys: [Tile],
  words: [Tile],
  mask: u32,
  lane: Int,
  end: Int,
) -> Bool {
  require 0 <= lane < lanes, end <= keys.size

  (every at in 0..end { is_seen(words, mask, at, lane) or key <= keys[at][lane] })
    and (key == no_key
      or any at in 0..end { not is_seen(words, mask, at, lane) and key == keys[at][lane] })
}

spec fn is_seen(words: [Tile], mask: u32, at: Int, lane: Int) -> Bool {
  0 <= at < words.size and 0 <= lane < lanes and words[at][lane] & mask != 0
}

// The statements past the last word are unseen. Copying each tile first is what gets it vectorized.
simd fn least_unseen(keys: [Tile], words: [Tile], mask: u32) -> u32 {
  require words.size <= keys.size

  claim is_least(result, keys, words, mask, 0, keys.size * lanes)

  var least = [no_key; lanes]
  for at in 0..words.size {
    // Each lane keeps a minimum of its own.
    invariant every k in 0..lanes { is_least_in_lane(least[k], keys, words, mask, k, at) }

    var word = [u32(0); lanes], key = [u32(0); lanes]
    for k in 0..lanes { (word[k], key[k]) = (words[at][k], keys[at][k]) }
    for k in 0..lanes {
      least[k] = if word[k] & mask == 0 { min(least[k], key[k]) } else { least[k] }
    }
  }

  for at in words.size..keys.size {
    invariant every k in 0..lanes { is_least_in_lane(least[k], keys, words, mask, k, at) }

    for k in 0..lanes { least[k] = min(least[k], keys[at][k]) }
  }

  var overall = no_key
  for k in 0..lanes {
    invariant every done in 0..k { overall <= least[done] }
    invariant overall == no_key or any done in 0..k { overall == least[done] }

    overall = min(overall, least[k])
  }

  prove every at in 0..keys.size {
    every k in 0..lanes {
      word_in(keys, at * lanes + k) == keys[at][k]
        and (word_in(words, at * lanes + k) & mask != 0) == is_seen(words, mask, at, k)
    }
  }

  overall
}

// Where the keys below a limit are just those that come before a statement, the two counts agree.
proof fn counting_by_key(keys: Keys, statement: Int, from: Int, to: Int, limit: Int) {
  require 0 <= from <= to <= keys.tiles.size
  require every other in from * lanes..to * lanes {
    (word_in(keys.tiles, other) < limit) == keys.is_before(other, statement)
  }

  decreases to

  claim keys.before_by_hand(statement, to * lanes)
    == keys.before_by_hand(statement, from * lanes) + below_by_hand(keys.tiles[from..to], limit)

  if to > from {
    counting_by_key(keys, statement, from, to - 1, limit)
    counting_a_tile(keys, statement, to - 1, lanes, limit)
  }
}

proof fn counting_a_tile(keys: Keys, statement: Int, at: Int, end: Int, limit: Int) {
  require 0 <= at < keys.tiles.size, 0 <= end <= lanes
  require every other in at * lanes..(at + 1) * lanes {
    (word_in(keys.tiles, other) < limit) == keys.is_before(other, statement)
  }

  decreases end

  spec tile = keys.tiles[at]
  claim keys.before_by_hand(statement, at * lanes + end)
    == keys.before_by_hand(statement, at * lanes) + range_list(0, end).count(k => tile[k] < limit)

  if end > 0 { counting_a_tile(keys, statement, at, end - 1, limit) }
}

proof fn spare_lanes_come_last(keys: Keys, statement: Int, end: Int) {
  require 0 <= statement < keys.statement_count <= end <= keys.tiles.size * lanes
  decreases end

  claim keys.before_by_hand(statement, end) == keys.before_by_hand(statement, keys.statement_count)

  if end > keys.statement_count { spare_lanes_come_last(keys, statement, end - 1) }
}
