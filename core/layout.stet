// Says which columns of a sparse block have a word, and where each of those words is.

import masks
import ./tile { Tile, lanes, lanes_with, word_in }

const stretch_columns = 64
const stretch_tiles = stretch_columns / lanes

// Says which of 64 columns have a word, and where the first of those is.
data Stretch { present: u64, start: Size }

// The words are in the order of their columns, and there are `size` of them.
pub type Layout { stretches: List<Stretch>, pub readonly size: Size }
  claim are_in_order(@stretches, @size)

spec fn are_in_order(stretches: [Stretch], size: Int) -> Bool {
  every later, own in stretches {
    own.end() <= size and every earlier in 0..later { stretches[earlier].end() <= own.start }
  }
}

spec fn Stretch.end(self) -> Int { @start + @present.count_ones() }

pub spec fn Layout.has(self, column: Int) -> Bool {
  opaque
  0 <= column < @width()
    and has_bit(@stretches[column / stretch_columns].present, column % stretch_columns)
}

// Where a column's word is, if it has one.
pub spec fn Layout.place(self, column: Int) -> Int {
  opaque
  if not 0 <= column < @width() { return 0 }
  stretch = @stretches[column / stretch_columns]
  stretch.start + ones_below(stretch.present, column % stretch_columns)
}

// Gives a place to each word that isn't blank.
pub inline fn Layout.of(tiles: [Tile]) -> Layout {
  claim every column: Int { result.has(column) == (word_in(tiles, column) != 0) }

  var stretches = List<Stretch>(), size: Size = 0
  stretches.reserve(tiles.size.ceil_div(stretch_tiles))
  for number in 0..tiles.size.ceil_div(stretch_tiles) {
    invariant stretches.size == number and size <= number * stretch_columns
    invariant every done, own in stretches {
      every k in 0..stretch_columns {
        has_bit(own.present, k) == (word_in(tiles, done * stretch_columns + k) != 0)
      }
    }

    present = words_present(tiles, number * stretch_tiles)
    stretches.push(Stretch { present, start: size })
    size += present.count_ones()
  }

  Layout { stretches, size }
}

// Returns a bit for each word that isn't blank, in the stretch that starts at this tile.
inline fn words_present(tiles: [Tile], first: Size) -> u64 {
  claim every k in 0..stretch_columns {
    has_bit(result, k) == (word_in(tiles, first * lanes + k) != 0)
  }

  var present = u64(0)
  for at in 0..stretch_tiles {
    invariant every k in 0..stretch_columns {
      has_bit(present, k) == (k < at * lanes and word_in(tiles, first * lanes + k) != 0)
    }

    found = lanes_with(tiles.get(first + at) else break, u32.max_value())
    present |= found <<% (at * lanes)
  }

  present
}

// No column from this one on has a word.
pub fn Layout.width(self) -> Size { @stretches.size * stretch_columns }

pub fn Layout.position(self, column: Size) -> Size? {
  claim (result is not none) == @has(column)
  claim if result is some(at) { at == @place(column) and at < @size }

  stretch = try @stretches.get(column / stretch_columns)
  bit = u64(1) << (column % stretch_columns)
  proof masking_below(stretch.present, column % stretch_columns)
  if stretch.present & bit == 0 { return none }
  proof place_is_in_range(self, column)
  stretch.start + (stretch.present & (bit - 1)).count_ones()
}

// Gives a place to one more column, and returns it. The later columns' words move up by one.
pub fn Layout.add(edit self, column: Size) -> Size {
  proved require not @has(column) and @size < 1 << 56

  claim @size == old @size + 1 and result == @place(column) and result < @size
  claim every other: Size { @has(other) == (other == column or (old self).has(other)) }
  claim every other: Size {
    former = (old self).place(other)
    if (old self).has(other) { @place(other) == former + Int(former >= result) }
  }

  (number, k) = (column / stretch_columns, column % stretch_columns)
  @widen(number + 1)
  own = @stretches[number]
  proof masking_below(own.present, k)
  at = own.start + (own.present & ((u64(1) << k) - 1)).count_ones()

  spec former = self
  add_word(edit @stretches, @size, number, k)
  @size += 1
  proof setting_a_bit(@stretches[number].present, own.present, k, k)
  prove @has(column) and at == @place(column)
  proof place_is_in_range(self, column)
  prove every other: Size { @has(other) == (other == column or former.has(other)) }
  prove every other: Size {
    if former.has(other) { @place(other) == former.place(other) + Int(other > column) }
  } by {
    setting_a_bit(@stretches[number].present, own.present, k, other % stretch_columns)
  }

  prove every other: Size {
    if former.has(other) { (former.place(other) >= at) == (other > column) }
  } by {
    places_rise(self, other, column)
    places_rise(self, column, other)
  }

  at
}

fn Layout.widen(edit self, count: Size) {
  claim @stretches.size >= count
  claim every column: Size {
    @has(column) == (old self).has(column)
      and if @has(column) { @place(column) == (old self).place(column) }
  }

  @stretches.reserve_exact(max(count - @stretches.size, 0))
  @stretches.grow_to(count, Stretch { present: 0, start: @size })
}

// Marks a word as present in one stretch, so the later stretches start one further on.
fn add_word(edit stretches: [Stretch], _size: Size, number: Size, k: Size) {
  proved require number < stretches.size and k < stretch_columns and _size < 1 << 56
  proved require are_in_order(stretches, _size) and not has_bit(stretches[number].present, k)

  claim are_in_order(stretches, _size + 1)
  claim has_gained_bit(stretches[number].present, (old stretches)[number].present, k)
  claim every each, own in stretches {
    own.start == (old stretches)[each].start + Int(each > number)
      and (each == number or own.present == (old stretches)[each].present)
  }

  for later in number + 1..stretches.size { stretches[later].start += 1 }
  stretches[number].present |= u64(1) << k
  prove every each, own in stretches {
    own.end() == (old stretches)[each].end() + Int(each >= number)
  }
}

spec fn has_gained_bit(mask: u64, former: u64, bit: Int) -> Bool {
  not has_bit(former, bit)
    and every k in 0..64 { has_bit(mask, k) == (k == bit or has_bit(former, k)) }
}

// Visits each column that has a word, with that word's position. It has been through the columns
// below `passed`, and `left` has those that remain in the last stretch that it `opened`.
pub type Walk {
  opened: Size = 0,
  left: u64 = 0,
  at: Size = 0,
  pub readonly passed: ProofOnly<Size> = proof_only(0),
}

pub spec fn Walk.is_on(self, layout: Layout) -> Bool {
  opaque
  if @opened == 0 { return @left == 0 and @passed == 0 }
  stretch = layout.stretches.get(@opened - 1) else return false
  from = @passed - (@opened - 1) * stretch_columns
  0 <= from <= stretch_columns
    and @at == stretch.start + ones_below(stretch.present, from)
    and every k in 0..stretch_columns {
      has_bit(@left, k) == (k >= from and has_bit(stretch.present, k))
    }
}

// The first `count` words are behind it. So a loop needs at most a pass for each word.
pub spec fn Walk.has_taken(self, count: Int, layout: Layout) -> Bool {
  every column: Size {
    if column >= @passed and layout.has(column) { count <= layout.place(column) < layout.size }
  }
}

pub fn Layout.walk(self) -> Walk {
  claim result.is_on(self) and result.passed == 0 and result.has_taken(0, self)

  prove every column: Size {
    if @has(column) { 0 <= @place(column) < @size }
  } by {
    place_is_in_range(self, column)
  }

  Walk {}
}

pub inline fn Walk.next(edit self, layout: Layout) -> (Size, Size)? {
  proved require @is_on(layout)

  claim @is_on(layout)
  claim every count: Size {
    if result is not none and (old self).has_taken(count, layout) { @has_taken(count + 1, layout) }
  }

  claim if result is some((column, at)) {
    layout.has(column)
      and at == layout.place(column)
      and at < layout.size
      and old @passed <= column < layout.width()
      and @passed == column + 1
      and every skipped in old @passed..column { not layout.has(skipped) }
  } else {
    every column: Int { column < old @passed or not layout.has(column) }
  }

  while @left == 0 {
    invariant @is_on(layout) and old @passed <= @passed

    stretch = try layout.stretches.get(@opened)
    @passed = proof_only(@opened * stretch_columns)
    (@opened, @left, @at) = (@opened + 1, stretch.present, stretch.start)
  }

  (bit, at) = (masks.first_set_bit(@left), @at)
  column = (@opened - 1) * stretch_columns + bit
  spec present = layout.stretches[@opened - 1].present
  proof skipping_zeros(present, @passed - (@opened - 1) * stretch_columns, bit)
  prove ones_below(present, bit + 1) == ones_below(present, bit) + 1
  prove layout.has(column) and at == layout.place(column)
  proof place_is_in_range(layout, column)
  prove every later: Size {
    if later > column and layout.has(later) { layout.place(later) > at }
  } by {
    places_rise(layout, column, later)
  }

  (@left, @at) = (masks.clear_first_set_bit(@left), at + 1)
  @passed = proof_only(column + 1)
  (column, at)
}

pub proof fn place_is_in_range(layout: Layout, column: Int) {
  claim if layout.has(column) { 0 <= layout.place(column) < layout.size }

  if layout.has(column) {
    present = layout.stretches[column / stretch_columns].present
    passing_a_one(present, column % stretch_columns, stretch_columns)
    all_ones(present)
  }
}

// So no two columns share a word.
pub proof fn places_rise(layout: Layout, first: Int, second: Int) {
  claim if first < second and layout.has(first) and layout.has(second) {
    layout.place(first) < layout.place(second)
  }

  if first < second and layout.has(first) and layout.has(second) {
    present = layout.stretches[first / stretch_columns].present
    if first / stretch_columns == second / stretch_columns {
      passing_a_one(present, first % stretch_columns, second % stretch_columns)
    } else {
      passing_a_one(present, first % stretch_columns, stretch_columns)
      all_ones(present)
    }
  }
}

spec fn ones_below(mask: u64, end: Int) -> Int { range_list(0, end).count(k => has_bit(mask, k)) }

proof fn all_ones(mask: u64) { claim mask.count_ones() == ones_below(mask, 64) }

proof fn masking_below(mask: u64, end: Int) {
  require 0 <= end < 64

  claim (mask & (u64(1) <<% end) != 0) == has_bit(mask, end)
  claim (mask & ((u64(1) <<% end) -% 1)).count_ones() == ones_below(mask, end)

  if end > 0 {
    masking_below(mask, end - 1)
    masking_one_more(mask, end - 1)
  }
}

proof fn masking_one_more(mask: u64, k: Int) {
  require 0 <= k < 63

  claim (mask & ((u64(1) <<% (k + 1)) -% 1)).count_ones()
    == (mask & ((u64(1) <<% k) -% 1)).count_ones() + Int(has_bit(mask, k))
}

proof fn skipping_zeros(mask: u64, from: Int, to: Int) {
  require 0 <= from <= to, every k in from..to { not has_bit(mask, k) }

  claim ones_below(mask, to) == ones_below(mask, from)
}

proof fn passing_a_one(mask: u64, from: Int, to: Int) {
  require 0 <= from < to, has_bit(mask, from)

  claim ones_below(mask, to) > ones_below(mask, from)
}

proof fn setting_a_bit(mask: u64, former: u64, bit: Int, end: Int) {
  require 0 <= bit, 0 <= end <= 64, has_gained_bit(mask, former, bit)
  decreases end

  claim ones_below(mask, end) == ones_below(former, end) + Int(bit < end)

  if end > 0 { setting_a_bit(mask, former, bit, end - 1) }
}
