// Keeps every vote in two bits. Each participant has a row and each statement has a column.
//
// Votes stay where they are when their owner changes group, since a count picks out each group's
// rows with a mask.

import masks
import ./block { Block, block_rows }
import ./tile { Tile, lanes, lanes_with }
import ./counter { Counter }
import ./votes { Vote }

const low_half: u32 = 1
const high_half: u32 = 1 << block_rows
const both_halves: u32 = low_half | high_half

// The latest arrivals are likely to be voting still, so this many blocks are left dense.
const busy_blocks = 8

pub type Matrix { pub readonly rows: Size, blocks: List<Block> }

pub fn Matrix.new() -> Matrix { Matrix { rows: 0, blocks: [] } }

// Adds a row with no votes, and returns its number.
pub fn Matrix.add_row(edit self) -> Size {
  if @rows % block_rows == 0 {
    if @blocks.size >= busy_blocks { @blocks[@blocks.size - busy_blocks].compact() }
    @blocks.push(:dense([]))
  }

  @rows += 1
  @rows - 1
}

pub fn Matrix.get(self, row: Size, column: Size) -> Vote? {
  decode(@blocks[row / block_rows].word(column), row)
}

pub fn Matrix.is_unseen(self, row: Size, column: Size) -> Bool {
  claim result == (@get(row, column) is none)

  @blocks[row / block_rows].word(column) & row_mask(row) == 0
}

// Records a vote, and returns the one that it replaces.
pub fn Matrix.set(edit self, row: Size, column: Size, vote: Vote) -> ignorable Vote? {
  bits = encoded[Int(vote)] << (row % block_rows)
  decode(@blocks[row / block_rows].replace(column, row_mask(row), bits), row)
}

// Lends the tiles of a row's block, with a mask for the row's own bits in their words.
pub fn Matrix.with_row<R: Owned>(self, row: Size, use: fn([Tile], u32) -> R) -> R {
  @blocks[row / block_rows].with_tiles(tiles => use(tiles, row_mask(row)))
}

// Returns each of a row's votes, with its column.
pub fn Matrix.votes_of(self, row: Size) -> List<(Size, Vote)> {
  @blocks[row / block_rows].with_tiles(tiles => find_votes(tiles, row))
}

simd fn find_votes(tiles: [Tile], row: Size) -> List<(Size, Vote)> {
  var found = List<(Size, Vote)>()
  for at, tile in tiles {
    var voted = lanes_with(tile, row_mask(row))
    while voted != 0 {
      lane = masks.first_set_bit(voted)
      if decode(tile[lane], row) is some(vote) { found.push((at * lanes + lane, vote)) }
      voted = masks.clear_first_set_bit(voted)
    }
  }

  found
}

// Counts every vote, apart from those in rows that have no group.
pub fn Matrix.count(
  self,
  columns: Size,
  group_count: Size,
  group_of: fn(Size) -> Size?,
) -> Counter {
  var counter = Counter.new(columns, group_count)
  for number, block in @blocks {
    first = number * block_rows
    counter.add(block, min(block_rows, @rows - first), row => group_of(first + row))
  }

  counter
}

fn row_mask(row: Size) -> u32 { both_halves << (row % block_rows) }

// These are arrays since a `match` would branch, and votes are hard to predict.
const encoded: [u32; 3] = [low_half, high_half, both_halves]
const decoded: [Vote?; 4] = [none, :agree, :disagree, :pass]

fn decode(word: u32, row: Size) -> Vote? {
  own = word >> (row % block_rows)
  decoded[(own & 1) | ((own >> (block_rows - 1)) & 2)]
}
