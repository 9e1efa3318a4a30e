// Says which columns of a sparse block have a word, and where each of those words is.

import masks
import ./tile { Tile, lanes, lanes_with, word_in }

const stretch_columns = 64
const stretch_tiles = stretch_columns / lanes

// Every column is below this, since the number of statements is a Size.
pub const column_limit = 1 << 56

// Stretch 0 has the first 64 columns, and so on.
type StretchNumber = Int where 0 <= it < column_limit / stretch_columns

// Says which of 64 columns have a word, and where the first of those is.
data Stretch { number: StretchNumber, present: u64, start: Size }

// The words are in the order of their columns, and there are `size` of them. A stretch that has
// none is left out, so a gap between columns takes no room.
pub type Layout { stretches: List<Stretch>, pub readonly size: Size }
  claim are_in_order(@stretches, @size)

spec fn are_in_order(stretches: [Stretch], size: Int) -> Bool {
  every later, own in stretches {
    own.end() <= size and every earlier in 0..later {
      stretches[earlier].end() <= own.start and stretches[earlier].number < own.number
    }
  }
}

spec fn Stretch.end(self) -> Int { @start + @present.count_ones() }

// Where the stretch with this number is, or would go.
spec fn Layout.index_of(self, number: Int) -> Int {
  opaque

  claim 0 <= result <= @stretches.size
  claim every at, own in @stretches {
    (at < result) == (own.number < number) and if own.number == number { at == result }
  }

  @stretches.find_where(own => own.number >= number) else @stretches.size
}

pub spec fn Layout.has(self, column: Int) -> Bool {
  opaque
  column >= 0
    and @stretches.get(@index_of(column / stretch_columns)) is some(stretch)
    and stretch.number == column / stretch_columns
    and has_bit(stretch.present, column % stretch_columns)
}

// Where a column's word is, if it has one.
pub spec fn Layout.place(self, column: Int) -> Int {
  opaque
  stretch = @stretches.get(@index_of(column / stretch_columns)) else return 0
  stretch.start + ones_below(stretch.present, column % stretch_columns)
}

// Gives a place to each word that isn't blank.
pub inline fn Layout.of(tiles: [Tile]) -> Layout {
  claim every column: Int { result.has(column) == (word_in(tiles, column) != 0) }

  var stretches = List<Stretch>(), size: Size = 0
  for number in 0..tiles.size.ceil_div(stretch_tiles) {
    invariant every own in stretches {
      own.number < number and every k in 0..stretch_columns {
        has_bit(own.present, k) == (word_in(tiles, own.number * stretch_columns + k) != 0)
      }
    }

    invariant every column in 0..number * stretch_columns {
      word_in(tiles, column) == 0 or any own in stretches { own.number == column / stretch_columns }
    }

    present = words_present(tiles, number * stretch_tiles)
    if present == 0 { continue }
    stretches.push(Stretch { number, present, start: size })
    size += present.count_ones()
  }

  stretches.shrink_to_fit()
  Layout { stretches, size }
}

// Returns a bit for each word that isn't blank, in the stretch that starts at this tile.
inline fn words_present(tiles: [Tile], first: Size) -> u64 {
  claim every k in 0..stretch_columns {
    has_bit(result, k) == (word_in(tiles, first * lanes + k) != 0)
  }

  var present = u64(0)
  for at in 0..stretch_tiles {
    invariant every k in 0..stretch_columns {
      has_bit(present, k) == (k < at * lanes and word_in(tiles, first * lanes + k) != 0)
    }

    found = lanes_with(tiles.get(first + at) else break, u32.max_value())
    present |= found <<% (at * lanes)
  }

  present
}

// No column from this one on has a word.
pub fn Layout.width(self) -> Size {
  claim result % lanes == 0 and every column: Int { column < result or not @has(column) }

  ((@stretches.last() else return 0).number + 1) * stretch_columns
}

inline fn Layout.find(self, number: Size) -> Size {
  claim result == @index_of(number)

  // There's no need to search if it's past the last stretch, or no earlier one is left out.
  if (@stretches.last() else return 0).number < number { return @stretches.size }
  if @stretches.get(number)?.number == number { return number }
  @stretches.partition_point(own => own.number < number)
}

pub fn Layout.position(self, column: Size) -> Size? {
  claim (result is not none) == @has(column)
  claim if result is some(at) { at == @place(column) and at < @size }

  number = column / stretch_columns
  stretch = try @stretches.get(@find(number))
  bit = u64(1) << (column % stretch_columns)
  proof masking_below(stretch.present, column % stretch_columns)
  if stretch.number != number or stretch.present & bit == 0 { return none }
  proof place_is_in_range(self, column)
  stretch.start + (stretch.present & (bit - 1)).count_ones()
}

// Gives a place to one more column, and returns it. The later columns' words move up by one.
pub fn Layout.add(edit self, column: Size) -> Size {
  proved require not @has(column) and column < column_limit and @size < 1 << 56

  claim @size == old @size + 1 and result == @place(column) and result < @size
  claim every other: Size { @has(other) == (other == column or (old self).has(other)) }
  claim every other: Size {
    former = (old self).place(other)
    if (old self).has(other) { @place(other) == former + Int(former >= result) }
  }

  (number, k) = (column / stretch_columns, column % stretch_columns)
  index = @open(number)
  own = @stretches[index]
  proof masking_below(own.present, k)
  at = own.start + (own.present & ((u64(1) << k) - 1)).count_ones()

  spec former = self
  add_word(edit @stretches, @size, index, k)
  @size += 1
  prove every each: Int { @index_of(each) == former.index_of(each) }
  prove @has(column) and at == @place(column)
  proof place_is_in_range(self, column)
  prove every other: Size {
    if former.has(other) { @place(other) == former.place(other) + Int(other > column) }
  } by {
    setting_a_bit(@stretches[index].present, own.present, k, other % stretch_columns)
  }

  prove every other: Size {
    if former.has(other) { (former.place(other) >= at) == (other > column) }
  } by {
    places_rise(self, other, column)
    places_rise(self, column, other)
  }

  at
}

// Returns where the stretch with this number is, after adding it if it was left out.
fn Layout.open(edit self, number: StretchNumber) -> Size {
  claim result < @stretches.size and @stretches[result].number == number
  claim every column: Size {
    @has(column) == (old self).has(column)
      and if @has(column) { @place(column) == (old self).place(column) }
  }

  index = @find(number)
  if @stretches.get(index)?.number == number { return index }

  start = @stretches.get(index)?.start else @size
  @stretches.reserve_exact(1)
  @stretches.insert(index, Stretch { number, present: 0, start })
  index
}

// Marks a word as present in one stretch, so the later stretches start one further on.
fn add_word(edit stretches: [Stretch], _size: Size, index: Size, k: Size) {
  proved require index < stretches.size and k < stretch_columns and _size < 1 << 56
  proved require are_in_order(stretches, _size) and not has_bit(stretches[index].present, k)

  claim are_in_order(stretches, _size + 1)
  claim has_gained_bit(stretches[index].present, (old stretches)[index].present, k)
  claim every each, own in stretches {
    own.number == (old stretches)[each].number
      and own.start == (old stretches)[each].start + Int(each > index)
      and (each == index or own.present == (old stretches)[each].present)
  }

  for later in index + 1..stretches.size { stretches[later].start += 1 }
  stretches[index].present |= u64(1) << k
  prove every each, own in stretches {
    own.end() == (old stretches)[each].end() + Int(each >= index)
  }
}

spec fn has_gained_bit(mask: u64, former: u64, bit: Int) -> Bool {
  not has_bit(former, bit)
    and every k in 0..64 { has_bit(mask, k) == (k == bit or has_bit(former, k)) }
}

// Visits each column that has a word, with that word's position. It has been through the columns
// below `passed`, and `left` has those that remain in the last stretch that it `opened`, which
// begins at column `first`.
pub type Walk {
  opened: Size = 0,
  first: Size = 0,
  left: u64 = 0,
  at: Size = 0,
  pub readonly passed: ProofOnly<Size> = proof_only(0),
}

pub spec fn Walk.is_on(self, layout: Layout) -> Bool {
  opaque
  if @opened == 0 { return @left == 0 and @passed == 0 }
  stretch = layout.stretches.get(@opened - 1) else return false
  from = @passed - @first
  @first == stretch.number * stretch_columns
    and 0 <= from <= stretch_columns
    and @at == stretch.start + ones_below(stretch.present, from)
    and every k in 0..stretch_columns {
      has_bit(@left, k) == (k >= from and has_bit(stretch.present, k))
    }
}

// The first `count` words are behind it. So a loop needs at most a pass for each word.
pub spec fn Walk.has_taken(self, count: Int, layout: Layout) -> Bool {
  every column: Size {
    if column >= @passed and layout.has(column) { count <= layout.place(column) < layout.size }
  }
}

pub fn Layout.walk(self) -> Walk {
  claim result.is_on(self) and result.passed == 0 and result.has_taken(0, self)

  prove every column: Size {
    if @has(column) { 0 <= @place(column) < @size }
  } by {
    place_is_in_range(self, column)
  }

  Walk {}
}

pub inline fn Walk.next(edit self, layout: Layout) -> (Size, Size)? {
  proved require @is_on(layout)

  claim @is_on(layout)
  claim every count: Size {
    if result is not none and (old self).has_taken(count, layout) { @has_taken(count + 1, layout) }
  }

  claim if result is some((column, at)) {
    layout.has(column)
      and at == layout.place(column)
      and at < layout.size
      and old @passed <= column < layout.width()
      and @passed == column + 1
      and every skipped in old @passed..column { not layout.has(skipped) }
  } else {
    every column: Int { column < old @passed or not layout.has(column) }
  }

  while @left == 0 {
    invariant @is_on(layout) and old @passed <= @passed
    invariant every skipped in old @passed..@passed { not layout.has(skipped) }

    stretch = try layout.stretches.get(@opened)
    @first = stretch.number * stretch_columns
    @passed = proof_only(@first)
    (@opened, @left, @at) = (@opened + 1, stretch.present, stretch.start)
  }

  (bit, at) = (masks.first_set_bit(@left), @at)
  column = @first + bit
  spec present = layout.stretches[@opened - 1].present
  proof skipping_zeros(present, @passed - @first, bit)
  prove ones_below(present, bit + 1) == ones_below(present, bit) + 1
  prove layout.has(column) and at == layout.place(column)
  proof place_is_in_range(layout, column)
  prove every later: Size {
    if later > column and layout.has(later) { layout.place(later) > at }
  } by {
    places_rise(layout, column, later)
  }

  (@left, @at) = (masks.clear_first_set_bit(@left), at + 1)
  @passed = proof_only(column + 1)
  (column, at)
}

pub proof fn place_is_in_range(layout: Layout, column: Int) {
  claim if layout.has(column) { 0 <= layout.place(column) < layout.size }

  if layout.has(column) {
    present = layout.stretches[layout.index_of(column / stretch_columns)].present
    passing_a_one(present, column % stretch_columns, stretch_columns)
    all_ones(present)
  }
}

// So no two columns share a word.
pub proof fn places_rise(layout: Layout, first: Int, second: Int) {
  claim if first < second and layout.has(first) and layout.has(second) {
    layout.place(first) < layout.place(second)
  }

  if first < second and layout.has(first) and layout.has(second) {
    present = layout.stretches[layout.index_of(first / stretch_columns)].present
    if first / stretch_columns == second / stretch_columns {
      passing_a_one(present, first % stretch_columns, second % stretch_columns)
    } else {
      passing_a_one(present, first % stretch_columns, stretch_columns)
      all_ones(present)
    }
  }
}

spec fn ones_below(mask: u64, end: Int) -> Int { range_list(0, end).count(k => has_bit(mask, k)) }

proof fn all_ones(mask: u64) { claim mask.count_ones() == ones_below(mask, 64) }

proof fn masking_below(mask: u64, end: Int) {
  require 0 <= end < 64

  claim (mask & (u64(1) <<% end) != 0) == has_bit(mask, end)
  claim (mask & ((u64(1) <<% end) -% 1)).count_ones() == ones_below(mask, end)

  if end > 0 {
    masking_below(mask, end - 1)
    masking_one_more(mask, end - 1)
  }
}

proof fn masking_one_more(mask: u64, k: Int) {
  require 0 <= k < 63

  claim (mask & ((u64(1) <<% (k + 1)) -% 1)).count_ones()
    == (mask & ((u64(1) <<% k) -% 1)).count_ones() + Int(has_bit(mask, k))
}

proof fn skipping_zeros(mask: u64, from: Int, to: Int) {
  require 0 <= from <= to, every k in from..to { not has_bit(mask, k) }

  claim ones_below(mask, to) == ones_below(mask, from)
}

proof fn passing_a_one(mask: u64, from: Int, to: Int) {
  require 0 <= from < to, has_bit(mask, from)

  claim ones_below(mask, to) > ones_below(mask, from)
}

proof fn setting_a_bit(mask: u64, former: u64, bit: Int, end: Int) {
  require 0 <= bit, 0 <= end <= 64, has_gained_bit(mask, former, bit)
  decreases end

  claim ones_below(mask, end) == ones_below(former, end) + Int(bit < end)

  if end > 0 { setting_a_bit(mask, former, bit, end - 1) }
}
