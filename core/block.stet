// Holds the votes of 16 rows, as a word for each column.
//
// A vote sets its row's bit in the word's low half to agree, in its high half to disagree, and in
// both to pass. With neither, the statement is unseen.

import masks

pub const block_rows = 16

// A vector, with a lane for each of 16 columns.
pub const lanes = 16
pub type Tile = [u32; lanes]

pub const blank: Tile = [0; lanes]

// A dense block ends with the last tile that has a vote.
pub type Block = dense(List<Tile>) | sparse(Sparse)

// Only the words that have a vote, in order. Most people see few of the statements, so this is
// usually a fraction of the size.
pub type Sparse { pub readonly stretches: List<Stretch>, pub readonly words: List<u32> }

// Says which of 64 columns have a word, and where the first of those is.
pub data Stretch { present: u64, start: Size }

pub const stretch_columns = 64
const stretch_tiles = stretch_columns / lanes

pub fn Block.word(self, column: Size) -> u32 {
  match self {
    :dense(tiles) => (tiles.get(column / lanes) else return 0)[column % lanes]
    :sparse(sparse) => sparse.words[sparse.position(column) else return 0]
  }
}

// Replaces the bits under a mask, and returns the word as it was.
pub inline fn Block.replace(edit self, column: Size, mask: u32, bits: u32) -> u32 {
  if edit self is :dense(tiles) and column / lanes < tiles.size {
    return replace_bits(edit tiles[column / lanes][column % lanes], mask, bits)
  }

  @replace_elsewhere(column, mask, bits)
}

fn Block.replace_elsewhere(edit self, column: Size, mask: u32, bits: u32) -> u32 {
  if edit self is :sparse(sparse) and sparse.position(column) is some(at) {
    return replace_bits(edit sparse.words[at], mask, bits)
  }

  // Someone who has come back for a new statement is likely to go on, which is faster when dense.
  var tiles = match replace(edit self, :dense([])) {
    :dense(own) => own
    :sparse(sparse) => sparse.expanded()
  }

  tiles.grow_to(column / lanes + 1, blank)
  before = replace_bits(edit tiles[column / lanes][column % lanes], mask, bits)
  self = :dense(tiles)
  before
}

inline fn replace_bits(edit word: u32, mask: u32, bits: u32) -> u32 {
  replace(edit word, (word & ~mask) | bits)
}

pub fn Block.with_tiles<R: Owned>(self, use: fn([Tile]) -> R) -> R {
  match self {
    :dense(tiles) => use(tiles)
    :sparse(sparse) => use(sparse.expanded())
  }
}

// Makes the block sparse, if that would save at least a third of its words.
pub simd fn Block.compact(edit self) {
  :dense(tiles) = edit self else return

  var stretches = List.filled(tiles.size.ceil_div(stretch_tiles), Stretch { present: 0, start: 0 })
  for at, tile in tiles {
    stretches[at / stretch_tiles].present |= lanes_with(tile, u32.max_value())
      << (at % stretch_tiles * lanes)
  }

  var total = 0
  for edit stretch in stretches {
    stretch.start = total
    total += stretch.present.count_ones()
  }

  if 3 * total >= 2 * tiles.size * lanes {
    tiles.shrink_to_fit()
    return
  }

  var words = List.filled(total, u32(0))
  each_column(stretches, (column, at) => { words[at] = tiles[column / lanes][column % lanes] })
  self = :sparse(Sparse { stretches, words })
}

fn Sparse.position(self, column: Size) -> Size? {
  stretch = try @stretches.get(column / stretch_columns)
  bit = u64(1) << (column % stretch_columns)
  if stretch.present & bit == 0 { return none }
  stretch.start + (stretch.present & (bit - 1)).count_ones()
}

fn Sparse.expanded(self) -> List<Tile> {
  var tiles = List.filled(@stretches.size * stretch_tiles, blank), end = 0
  each_column(@stretches, (column, at) => {
    tiles[column / lanes][column % lanes] = @words[at]
    end = column + 1
  })

  tiles.truncate(end.ceil_div(lanes))
  tiles
}

// Visits each column that has a word, with that word's position.
pub inline fn each_column(stretches: [Stretch], visit: fn(Size, Size)) {
  for number, stretch in stretches {
    var left = stretch.present, at = stretch.start
    while left != 0 {
      visit(number * stretch_columns + masks.first_set_bit(left), at)
      (left, at) = (masks.clear_first_set_bit(left), at + 1)
    }
  }
}

// Returns a bit for each lane that has any of the mask's bits.
pub inline fn lanes_with(tile: Tile, mask: u32) -> u64 {
  var words = blank
  for k in 0..lanes { words[k] = tile[k] }
  masks.bitmask_x16(k => words[k] & mask != 0)
}
