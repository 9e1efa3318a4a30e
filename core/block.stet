// Holds the votes of 16 rows, as a word for each column.
//
// A vote sets its row's bit in the word's low half to agree, in its high half to disagree, and in
// both to pass. With neither, the statement is unseen.

import ./density
import ./layout { Layout, column_limit, places_rise }
import ./tile { Tile, blank, lanes, word_in }
import ./votes { Vote }

pub const block_rows = 16

// A dense block ends with the last tile that has had a vote. density.stet decides which form a
// block has.
pub type Block = dense(List<Tile>) | sparse(Sparse)

// Only the words that have had a vote, in order. Most people see few of the statements, so this is
// usually a fraction of the size.
pub type Sparse { pub readonly layout: Layout, pub readonly words: List<u32> }
  claim @words.size == @layout.size

// What a word says of one of its block's rows.
pub spec fn vote_in(word: u32, row: Int) -> Vote? {
  match (has_bit32(word, row), has_bit32(word, row + block_rows)) {
    (false, false) => none
    (true, false) => :agree
    (false, true) => :disagree
    (true, true) => :pass
  }
}

// What a block holds, however it's stored.
pub spec fn Block.word_at(self, column: Int) -> u32 {
  match self {
    :dense(tiles) => word_in(tiles, column)
    :sparse(sparse) => sparse.word_at(column)
  }
}

pub spec fn Sparse.word_at(self, column: Int) -> u32 {
  if @layout.has(column) { @words.get(@layout.place(column)) else 0 } else { 0 }
}

// The block has no vote past this many columns, and takes no room for them.
pub spec fn Block.fits(self, columns: Int) -> Bool {
  opaque
  match self {
    :dense(tiles) => tiles_fit(tiles, columns)
    :sparse(sparse) => every column: Size { column < columns or not sparse.layout.has(column) }
  }
}

pub spec fn tiles_fit(tiles: [Tile], columns: Int) -> Bool {
  (tiles.size - 1) * lanes < columns
    and every column: Size { column < columns or word_in(tiles, column) == 0 }
}

pub spec fn overwritten(word: u32, mask: u32, bits: u32) -> u32 { (word & ~mask) | bits }

pub fn Block.word(self, column: Size) -> u32 {
  claim result == @word_at(column)

  match self {
    :dense(tiles) => (tiles.get(column / lanes) else return 0)[column % lanes]
    :sparse(sparse) => sparse.words[sparse.layout.position(column) else return 0]
  }
}

// Replaces the bits under a mask, and returns the word as it was.
pub inline fn Block.replace(
  edit self,
  column: Size,
  mask: u32,
  bits: u32,
  is_busy: Bool = false,
) -> u32 {
  proved require column < column_limit

  claim result == (old self).word_at(column)
  claim @is_edit_of(old self, column, overwritten(result, mask, bits))

  if edit self is :dense(tiles) and column / lanes < tiles.size {
    return replace_in_tiles(edit tiles, column, mask, bits)
  }

  @replace_elsewhere(column, mask, bits, is_busy)
}

// The block has this word in this column, and is otherwise as it was.
pub spec fn Block.is_edit_of(self, former: Block, column: Int, word: u32) -> Bool {
  @word_at(column) == word
    and (every other: Size { other == column or @word_at(other) == former.word_at(other) })
    and every columns: Size {
      if column < columns and former.fits(columns) { @fits(columns) }
    }
}

fn Block.replace_elsewhere(edit self, column: Size, mask: u32, bits: u32, is_busy: Bool) -> u32 {
  proved require column < column_limit

  claim result == (old self).word_at(column)
  claim @is_edit_of(old self, column, overwritten(result, mask, bits))

  is_dense = density.is_dense_after_vote(self, column, is_busy)
  match self {
    :dense(tiles) if not is_dense => self = :sparse(Sparse.of(tiles))
    :sparse(sparse) if is_dense => self = :dense(sparse.expanded())
    else => {}
  }

  match edit self {
    :dense(tiles) => {
      tiles.grow_to(column / lanes + 1, blank)
      replace_in_tiles(edit tiles, column, mask, bits)
    }
    :sparse(sparse) => sparse.replace(column, mask, bits)
  }
}

fn Sparse.replace(edit self, column: Size, mask: u32, bits: u32) -> u32 {
  proved require column < column_limit

  claim result == (old self).word_at(column) and @word_at(column) == overwritten(result, mask, bits)
  claim every other: Size {
    other == column
      or @word_at(other) == (old self).word_at(other)
        and @layout.has(other) == (old @layout).has(other)
  }

  at = @make_room_for(column)
  prove every other: Size {
    if other != column and @layout.has(other) { @layout.place(other) != at }
  } by {
    places_rise(@layout, column, other)
  }

  replace_bits(edit @words[at], mask, bits)
}

inline fn replace_in_tiles(edit tiles: [Tile], column: Size, mask: u32, bits: u32) -> u32 {
  require column / lanes < tiles.size

  claim result == word_in(old tiles, column)
  claim word_in(tiles, column) == overwritten(result, mask, bits)
  claim every other: Size {
    other == column or word_in(tiles, other) == word_in(old tiles, other)
  }

  replace_bits(edit tiles[column / lanes][column % lanes], mask, bits)
}

inline fn replace_bits(edit word: u32, mask: u32, bits: u32) -> u32 {
  replace(edit word, (word & ~mask) | bits)
}

// Empties one column into another, apart from the rows that already have a vote there.
pub fn Block.merge(edit self, from: Size, into: Size) {
  proved require from != into and from < column_limit and into < column_limit

  claim @is_merge_of(old self, from, into)

  moving = @word(from)
  if moving == 0 { return }
  @make_room_for(into)
  _ = @replace(from, u32.max_value(), 0)
  _ = @replace(into, u32.max_value(), filled_in(@word(into), moving))
}

pub spec fn Block.is_merge_of(self, former: Block, from: Int, into: Int) -> Bool {
  @word_at(from) == 0
    and @word_at(into) == filled_in(former.word_at(into), former.word_at(from))
    and (every other: Size {
      other == from or other == into or @word_at(other) == former.word_at(other)
    })
    and every columns: Size {
      if from < columns and into < columns and former.fits(columns) { @fits(columns) }
    }
}

// Gives a column a word for a merge, and takes no spare room.
fn Block.make_room_for(edit self, column: Size) {
  proved require column < column_limit

  claim @is_edit_of(old self, column, (old self).word_at(column))

  if self is :dense(tiles) and not density.is_dense_after_merge(self, column) {
    self = :sparse(Sparse.of(tiles))
  }

  match edit self {
    :dense(tiles) => {
      needed = column / lanes + 1
      tiles.reserve_exact(max(needed - tiles.size, 0))
      tiles.grow_to(needed, blank)
    }
    :sparse(sparse) => _ = sparse.make_room_for(column)
  }
}

// Returns where the column's word is.
fn Sparse.make_room_for(edit self, column: Size) -> Size {
  proved require column < column_limit

  claim result == @layout.place(column) and result < @words.size
  claim every each: Size { @word_at(each) == (old self).word_at(each) }
  claim every each: Size {
    @layout.has(each) == (each == column or (old @layout).has(each))
  }

  if @layout.position(column) is some(at) { return at }

  at = @layout.add(column)
  @words.reserve_exact(1)
  @words.insert(at, 0)
  at
}

simd fn Sparse.of(tiles: [Tile]) -> Sparse {
  claim every column: Size { result.word_at(column) == word_in(tiles, column) }
  claim every column: Size { result.layout.has(column) == (word_in(tiles, column) != 0) }

  Sparse.gathered(tiles, Layout.of(tiles))
}

// Each row has its vote from `word`, or else the one from `fallback`.
fn filled_in(word: u32, fallback: u32) -> u32 {
  claim every row in 0..block_rows {
    vote_in(result, row) == (vote_in(word, row) else vote_in(fallback, row))
  }

  taken = word | word.rotate_left(block_rows)
  word | (fallback & ~taken)
}

pub inline fn Block.with_tiles<R: Owned>(self, use: fn([Tile]) -> R) -> R {
  match self {
    :dense(tiles) => use(tiles)
    :sparse(sparse) => use(sparse.expanded())
  }
}

// Gives back what room it can, once the block is no longer busy.
pub simd fn Block.compact(edit self) {
  claim every column: Size { @word_at(column) == (old self).word_at(column) }
  claim every columns: Size {
    if (old self).fits(columns) { @fits(columns) }
  }

  :dense(tiles) = edit self else return

  layout = Layout.of(tiles)
  if density.stays_dense_when_idle(tiles, layout.size) {
    tiles.shrink_to_fit()
    return
  }

  self = :sparse(Sparse.gathered(tiles, layout))
}

inline fn Sparse.gathered(tiles: [Tile], take layout: Layout) -> Sparse {
  proved require every column: Int { layout.has(column) == (word_in(tiles, column) != 0) }

  claim identical(result.layout, layout)
  claim every column: Size { result.word_at(column) == word_in(tiles, column) }

  var words = List.filled(layout.size, u32(0)), walk = layout.walk()
  for taken in 0..layout.size {
    invariant walk.is_on(layout) and walk.has_taken(taken, layout) and words.size == layout.size
    invariant every done in 0..walk.passed {
      if layout.has(done) { words.get(layout.place(done)) == word_in(tiles, done) }
    }

    (column, at) = walk.next(layout) else break
    prove every done in 0..column {
      if layout.has(done) { layout.place(done) < at }
    } by {
      places_rise(layout, done, column)
    }

    words[at] = tiles[column / lanes][column % lanes]
  }

  Sparse { layout, words }
}

fn Sparse.expanded(self) -> List<Tile> {
  claim every column: Size { word_in(result, column) == @word_at(column) }
  claim every columns: Size {
    if Block.sparse(self).fits(columns) { tiles_fit(result, columns) }
  }

  var tiles = List.filled(@layout.width() / lanes, blank), walk = @layout.walk(), end: Size = 0
  for taken in 0..@layout.size {
    invariant walk.is_on(@layout)
      and walk.has_taken(taken, @layout)
      and tiles.size * lanes == @layout.width()
    invariant end == walk.passed and (end == 0 or @layout.has(end - 1))
    invariant every each: Size {
      word_in(tiles, each) == if each < end { @word_at(each) } else { 0 }
    }

    (column, at) = walk.next(@layout) else break
    tiles[column / lanes][column % lanes] = @words[at]
    end = column + 1
  }

  tiles.truncate(end.ceil_div(lanes))
  tiles
}
