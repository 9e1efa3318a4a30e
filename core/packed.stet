// Keeps every vote in two bits. Each participant has a row and each statement has a column.
//
// Votes stay where they are when their owner changes group, since a count picks out each group's
// rows with a mask.

import masks
import ./block { Block, block_rows, overwritten, vote_in }
import ./tile { Tile, lanes, lanes_with, word_in }
import ./counter { Counter, cast_by_group }
import ./density
import ./layout { column_limit }
import ./rosters { Rosters }
import ./votes { Tally, Vote, max_count }

const low_half: u32 = 1
const high_half: u32 = 1 << block_rows
const both_halves: u32 = low_half | high_half

// The most rows that fit in a count, in whole blocks.
pub const max_rows = max_count / block_rows * block_rows

pub type Matrix { pub readonly rows: Size, blocks: List<Block> }
  claim @rows <= max_rows
  claim @blocks.size == (@rows + block_rows - 1) / block_rows
  // The last block's spare rows are blank, so a new participant inherits no votes.
  claim every row in @rows..@blocks.size * block_rows {
    every column: Size { vote_among(@blocks, row, column) is none }
  }

spec fn vote_among(blocks: [Block], row: Int, column: Int) -> Vote? {
  if not 0 <= row < blocks.size * block_rows { return none }
  vote_in(blocks[row / block_rows].word_at(column), row % block_rows)
}

pub spec fn Matrix.vote_at(self, row: Int, column: Int) -> Vote? {
  opaque
  vote_among(@blocks, row, column)
}

// The matrix has no vote past this many columns, and takes no room for them.
pub spec fn Matrix.fits(self, columns: Int) -> Bool {
  opaque
  every block in @blocks { block.fits(columns) }
}

pub fn Matrix.new() -> Matrix {
  claim result.rows == 0 and result.fits(0)

  Matrix { rows: 0, blocks: [] }
}

// Adds a row with no votes, and returns its number.
pub fn Matrix.add_row(edit self) -> Size {
  proved require @rows < max_rows

  claim result == old @rows and @rows == result + 1
  claim every column: Size { @vote_at(result, column) is none }
  claim every row in 0..result {
    every column: Size { @vote_at(row, column) == (old self).vote_at(row, column) }
  }

  claim every columns: Size {
    if (old self).fits(columns) { @fits(columns) }
  }

  if @rows % block_rows == 0 {
    if density.next_to_go_idle(@blocks.size) is some(number) { @blocks[number].compact() }
    @blocks.push(:dense([]))
  }

  @rows += 1
  @rows - 1
}

pub fn Matrix.get(self, row: Size, column: Size) -> Vote? {
  require row < @rows

  claim result == @vote_at(row, column)

  decode(@blocks[row / block_rows].word(column), row)
}

// A row's block, with a mask for the row's own bits in its words.
pub type Row { block: read Block, mask: u32 }

pub fn Matrix.row(self, row: Size) -> Row {
  require row < @rows

  claim every column: Size { result.is_unseen(column) == (@vote_at(row, column) is none) }

  Row { block: @blocks[row / block_rows], mask: row_mask(row) }
}

pub fn Row.is_unseen(self, column: Size) -> Bool { @block.word(column) & @mask == 0 }

// Lends the block's tiles, and the mask.
pub inline fn Row.with_tiles<R: Owned>(self, use: fn([Tile], u32) -> R) -> R {
  @block.with_tiles(tiles => use(tiles, @mask))
}

// Records a vote, and returns the one that it replaces.
pub fn Matrix.set(edit self, row: Size, column: Size, vote: Vote) -> ignorable Vote? {
  require row < @rows
  proved require column < column_limit

  claim result == (old self).vote_at(row, column) and @vote_at(row, column) == vote
  claim every other_row in 0..@rows {
    every other_column: Size {
      other_row == row and other_column == column
        or @vote_at(other_row, other_column) == (old self).vote_at(other_row, other_column)
    }
  }

  claim every columns: Size {
    if column < columns and (old self).fits(columns) { @fits(columns) }
  }

  number = row / block_rows
  is_busy = density.is_busy(number, @blocks.size)
  before = @blocks[number].replace(column, row_mask(row), encode(vote, row), is_busy)
  proof overwriting_a_row(before, row, vote)
  decode(before, row)
}

// Empties one column into another. A row that has a vote in both keeps the one in `into`.
pub fn Matrix.merge(edit self, from: Size, into: Size) {
  proved require from != into and from < column_limit and into < column_limit

  claim @is_merge_of(old self, from, into)
  claim every columns: Size {
    if from < columns and into < columns and (old self).fits(columns) { @fits(columns) }
  }

  for edit block in @blocks { block.merge(from, into) }
}

pub spec fn Matrix.is_merge_of(self, former: Matrix, from: Int, into: Int) -> Bool {
  @rows == former.rows and every row in 0..@rows {
    @vote_at(row, from) is none
      and @vote_at(row, into) == (former.vote_at(row, into) else former.vote_at(row, from))
      and every other: Size {
        other == from or other == into or @vote_at(row, other) == former.vote_at(row, other)
      }
  }
}

// Returns each of a row's votes, with its column.
pub fn Matrix.votes_of(self, row: Size) -> List<(Size, Vote)> {
  require row < @rows

  claim rise_by_column(result)
  claim every (column, vote) in result { @vote_at(row, column) == vote }
  claim every column: Size { @vote_at(row, column) is none or has_column(result, column) }

  @blocks[row / block_rows].with_tiles(tiles => find_votes(tiles, row))
}

pub spec fn rise_by_column(votes: [(Size, Vote)]) -> Bool {
  every later in 0..votes.size {
    every earlier in 0..later { votes[earlier].0 < votes[later].0 }
  }
}

pub spec fn has_column(votes: [(Size, Vote)], column: Int) -> Bool {
  any entry in votes { entry.0 == column }
}

simd fn find_votes(tiles: [Tile], row: Size) -> List<(Size, Vote)> {
  claim are_votes_below(result, tiles, row, tiles.size * lanes)

  var found = List<(Size, Vote)>()
  for at, tile in tiles {
    var voted = lanes_with(tile, row_mask(row))
    spec var from = 0
    while voted != 0 {
      invariant 0 <= from <= lanes and are_votes_below(found, tiles, row, at * lanes + from)
      invariant every k in 0..64 {
        has_bit(voted, k) == (from <= k < lanes and tile[k] & row_mask(row) != 0)
      }

      lane = masks.first_set_bit(voted)
      if decode(tile[lane], row) is some(vote) { found.push((at * lanes + lane, vote)) }
      voted = masks.clear_first_set_bit(voted)
      spec from = lane + 1
    }
  }

  found
}

spec fn are_votes_below(votes: [(Size, Vote)], tiles: [Tile], row: Int, end: Int) -> Bool {
  rise_by_column(votes)
    and (every (column, vote) in votes {
      column < end and vote_in(word_in(tiles, column), row % block_rows) == vote
    })
    and every column in 0..end {
      vote_in(word_in(tiles, column), row % block_rows) is none or has_column(votes, column)
    }
}

// Counts every vote, apart from those in rows that have no group.
pub fn Matrix.count(self, columns: Size, rosters: Rosters) -> Counter {
  proved require @fits(columns) and rosters.groups().size == @rows

  claim result.columns == columns and result.group_count == rosters.group_count()
  claim has_counted(result, self, rosters, @rows)

  var counter = Counter.new(columns, rosters.group_count())
  for number, block in @blocks {
    invariant counter.rows == number * block_rows
    invariant has_counted(counter, self, rosters, min(counter.rows, @rows))

    prove every column in 0..columns {
      every group in 0..counter.group_count {
        every kind: Vote {
          @by_hand(rosters, min(counter.rows + block_rows, @rows), column, group, kind)
            == @by_hand(rosters, counter.rows, column, group, kind)
              + cast_by_group(rosters, group, counter.rows, block.word_at(column), kind)
        }
      }
    } by {
      counting_a_block(self, rosters, number, block_rows, column, group, kind)
    }

    counter.add(block, rosters)
  }

  counter
}

// Counts one column. Returns each group's tally, and how many rows have a vote, in a group or not.
pub fn Matrix.count_column(self, column: Size, rosters: Rosters) -> (List<Tally>, u32) {
  proved require rosters.groups().size == @rows

  claim result.0.size == rosters.group_count() and result.1 == @voters_by_hand(column)
  claim every group, tally in result.0 {
    every kind: Vote {
      tally.of(kind) == @by_hand(rosters, @rows, column, group, kind)
    }
  }

  var tallies = List.filled(rosters.group_count(), Tally {}), voters = u32(0)
  for row in 0..@rows {
    vote = @get(row, column) else continue
    voters += 1
    group = rosters.group_of(row) else continue
    tallies[group] = tallies[group].replacing(none, vote)
  }

  (tallies, voters)
}

// Counts the rows that have a vote in both columns, and not the same one.
pub fn Matrix.count_conflicts(self, one: Size, other: Size) -> Size {
  claim result == @conflicts_by_hand(one, other)

  var conflicts: Size = 0
  for row in 0..@rows {
    if @get(row, one) is some(first) and @get(row, other) is some(second) and first != second {
      conflicts += 1
    }
  }

  conflicts
}

pub spec fn Matrix.conflicts_by_hand(self, one: Int, other: Int) -> Int {
  range_list(0, @rows).count(row => {
    (first, second) = (@vote_at(row, one), @vote_at(row, other))
    first is not none and second is not none and first != second
  })
}

// Goes through the rows below `end` one at a time, and counts a group's votes of one kind.
pub spec fn Matrix.by_hand(
  self,
  rosters: Rosters,
  end: Int,
  column: Int,
  group: Int,
  kind: Vote,
) -> Int {
  opaque
  range_list(0, end).count(row => rosters.is_in(row, group) and @vote_at(row, column) == kind)
}

// Goes through every row, and counts those that have any vote in this column.
pub spec fn Matrix.voters_by_hand(self, column: Int) -> Int {
  opaque

  claim result <= @rows

  range_list(0, @rows).count(row => @vote_at(row, column) is not none)
}

pub spec fn has_counted(counter: Counter, matrix: Matrix, rosters: Rosters, end: Int) -> Bool {
  every column in 0..counter.columns {
    every group in 0..counter.group_count {
      every kind: Vote {
        counter.total(column, group, kind) == matrix.by_hand(rosters, end, column, group, kind)
      }
    }
  }
}

fn row_mask(row: Size) -> u32 {
  claim every word: u32 {
    (word & result == 0) == (vote_in(word, row % block_rows) is none)
  }

  both_halves << (row % block_rows)
}

// These are arrays since a `match` would branch, and votes are hard to predict.
const encoded: [u32; 3] = [low_half, high_half, both_halves]
const decoded: [Vote?; 4] = [none, :agree, :disagree, :pass]

fn encode(vote: Vote, row: Size) -> u32 { encoded[Int(vote)] << (row % block_rows) }

fn decode(word: u32, row: Size) -> Vote? {
  claim result == vote_in(word, row % block_rows)

  own = word >> (row % block_rows)
  decoded[(own & 1) | ((own >> (block_rows - 1)) & 2)]
}

// A new statement starts with no votes.
pub proof fn later_columns_are_blank(matrix: Matrix, columns: Size) {
  require matrix.fits(columns)

  claim matrix.fits(columns + 1)
  claim every row in 0..matrix.rows {
    every column: Size { column < columns or matrix.vote_at(row, column) is none }
  }
}

// What the first `rows` of a block add to a count by hand.
proof fn counting_a_block(
  matrix: Matrix,
  rosters: Rosters,
  number: Int,
  rows: Int,
  column: Int,
  group: Int,
  kind: Vote,
) {
  require 0 <= number < matrix.blocks.size, 0 <= rows <= block_rows
  require rosters.groups().size == matrix.rows
  decreases rows

  spec first = number * block_rows
  spec word = matrix.blocks[number].word_at(column)
  claim matrix.by_hand(rosters, min(first + rows, matrix.rows), column, group, kind)
    == matrix.by_hand(rosters, first, column, group, kind) + range_list(0, rows)
      .count(row => rosters.is_in(first + row, group) and vote_in(word, row) == kind)

  if rows > 0 {
    counting_a_block(matrix, rosters, number, rows - 1, column, group, kind)
    prove matrix.vote_at(first + rows - 1, column) == vote_in(word, rows - 1)
  }
}

proof fn overwriting_a_row(word: u32, row: Size, vote: Vote) {
  claim every each in 0..block_rows {
    vote_in(overwritten(word, row_mask(row), encode(vote, row)), each)
      == if each == row % block_rows { some(vote) } else { vote_in(word, each) }
  }
}
