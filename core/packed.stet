// Keeps every vote in two bits, and counts them with vector instructions.
//
// Each participant has a row and each statement has a column. A word holds one column of a block of
// 16 rows. A vote sets its row's bit in the low half to agree, in the high half to disagree, and in
// both to pass. With neither, the statement is unseen. Votes stay where they are when their owner
// changes group, since a count picks out each group's rows with a mask.

import masks
import ./votes { Tally, Vote }

const block_rows = 16
const low_half: u32 = 1
const high_half: u32 = 1 << block_rows
const both_halves: u32 = low_half | high_half

// A vector, with a lane for each of 16 columns.
pub const lanes = 16
pub type Tile = [u32; lanes]

const blank: Tile = [0; lanes]

// A block ends with the last tile that has a vote.
pub type Matrix { pub readonly rows: Size, blocks: List<List<Tile>> }

pub fn Matrix.new() -> Matrix { Matrix { rows: 0, blocks: [] } }

// Adds a row with no votes, and returns its number.
pub fn Matrix.add_row(edit self) -> Size {
  if @rows % block_rows == 0 { @blocks.push([]) }
  @rows += 1
  @rows - 1
}

pub fn Matrix.get(self, row: Size, column: Size) -> Vote? { decode(@word(row, column), row) }

pub fn Matrix.is_unseen(self, row: Size, column: Size) -> Bool {
  @word(row, column) & row_mask(row) == 0
}

fn Matrix.word(self, row: Size, column: Size) -> u32 {
  tile = @blocks[row / block_rows].get(column / lanes) else return 0
  tile[column % lanes]
}

// Records a vote, and returns the one that it replaces.
pub fn Matrix.set(edit self, row: Size, column: Size, vote: Vote) -> ignorable Vote? {
  edit tiles = @blocks[row / block_rows]
  tiles.grow_to(column / lanes + 1, blank)
  edit word = tiles[column / lanes][column % lanes]
  before = decode(word, row)
  word = (word & ~row_mask(row)) | (encode(vote) << (row % block_rows))
  before
}

// Returns each of a row's votes, with its column.
pub fn Matrix.votes_of(self, row: Size) -> List<(Size, Vote)> {
  @with_words(row, words => find_votes(words, row))
}

simd fn find_votes(tiles: [Tile], row: Size) -> List<(Size, Vote)> {
  var found = List<(Size, Vote)>()
  mask = row_mask(row)
  for at in 0..tiles.size {
    var words = blank
    for k in 0..lanes { words[k] = tiles[at][k] }

    var voted = u64(masks.bitmask_x16(k => words[k] & mask != 0))
    while voted != 0 {
      lane = masks.first_set_bit(voted)
      if decode(tiles[at][lane], row) is some(vote) { found.push((at * lanes + lane, vote)) }
      voted = masks.clear_first_set_bit(voted)
    }
  }

  found
}

// The words of a row's block. The row's own bits are those in its `row_mask`.
pub fn Matrix.with_words<R: Owned>(self, row: Size, use: fn([Tile]) -> R) -> R {
  use(@blocks[row / block_rows])
}

pub fn row_mask(row: Size) -> u32 { both_halves << (row % block_rows) }

table encode(vote: Vote) -> u32 {
  :agree    => low_half
  :disagree => high_half
  :pass     => both_halves
}

const decoded: [Vote?; 4] = [none, :agree, :disagree, :pass]

fn decode(word: u32, row: Size) -> Vote? {
  own = word >> (row % block_rows)
  decoded[(own & 1) | ((own >> (block_rows - 1)) & 2)]
}

// Returns each column's tallies in turn, one for each group. A row with no group isn't counted.
pub fn Matrix.count(
  self,
  columns: Size,
  group_count: Size,
  group_of: fn(Size) -> Int?,
) -> List<Tally> {
  var sums = List.filled(group_count, List.filled(columns.ceil_div(lanes), TileSums {}))
  var members = List.filled(group_count, u32(0))
  for number, block in @blocks {
    (first, end) = (number * block_rows, min((number + 1) * block_rows, @rows))
    for row in first..end {
      members[group_of(row) else continue] |= low_half << (row - first)
    }

    for row in first..end {
      group = group_of(row) else continue
      if members[group] != 0 {
        count_tiles(block, replace(edit members[group], 0), edit sums[group])
      }
    }
  }

  List.filled_by(columns * group_count, at => {
    (column, group) = (at / group_count, at % group_count)
    sums[group][column / lanes].tally(column % lanes)
  })
}

// One group's votes on the columns of one tile.
type TileSums { agree: Tile = blank, disagree: Tile = blank, pass: Tile = blank }

fn TileSums.tally(self, lane: Size) -> Tally {
  Tally { agree: @agree[lane], disagree: @disagree[lane], pass: @pass[lane] }
}

// Each lane counts its own column, so lanes never have to be added together.
simd fn count_tiles(tiles: [Tile], members: u32, edit sums: [TileSums]) {
  require tiles.size <= sums.size

  for at in 0..tiles.size {
    for k in 0..lanes {
      (yes, no) = (tiles[at][k] & members, (tiles[at][k] >> block_rows) & members)
      sums[at].agree[k] += u32((yes & ~no).count_ones())
      sums[at].disagree[k] += u32((no & ~yes).count_ones())
      sums[at].pass[k] += u32((yes & no).count_ones())
    }
  }
}
