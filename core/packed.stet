// Keeps one group's votes in two bits each, and counts them with vector instructions.
//
// Each member has a row and each statement has a column. A word holds one column of 64 rows, and
// the next word is the next statement's. So each lane of a vector counts its own statement, and
// lanes never have to be added together.

import ./votes { Tally, Vote }

const block_rows = 64

type Bit = Int where 0 <= it < block_rows

// The votes of 64 rows, with a word for each column. A vote sets its bit in `yes` to agree, in `no`
// to disagree, and in both to pass. With neither, the statement is unseen.
type Block { yes: List<u64>, no: List<u64> } where yes.size == no.size

fn Block.new(columns: Size) -> Block {
  Block { yes: List.filled(columns, u64(0)), no: List.filled(columns, u64(0)) }
}

fn Block.add_column(edit self) {
  @yes.push(0)
  @no.push(0)
}

fn Block.get(self, bit: Bit, column: Size) -> Vote? {
  require column < @yes.size

  decode((@yes[column] >> bit) & 1 == 1, (@no[column] >> bit) & 1 == 1)
}

table decode(yes: Bool, no: Bool) -> Vote? {
  true  | false => :agree
  false | true  => :disagree
  true  | true  => :pass
  false | false => none
}

fn Block.set(edit self, bit: Bit, column: Size, vote: Vote) {
  require column < @yes.size

  @yes[column] = with_bit(@yes[column], bit, vote is :agree | :pass)
  @no[column] = with_bit(@no[column], bit, vote is :disagree | :pass)
}

inline fn with_bit(word: u64, bit: Bit, is_set: Bool) -> u64 {
  (word & ~(u64(1) << bit)) | (u64(is_set) << bit)
}

// One member's votes on their way between blocks. They're in bit 0 of each word.
pub type Row { block: Block }

fn Block.row(self, bit: Bit) -> Row {
  var block = Block.new(@yes.size)
  copy_bits(@yes, bit, edit block.yes[..], 0)
  copy_bits(@no, bit, edit block.no[..], 0)
  Row { block }
}

fn Block.set_row(edit self, bit: Bit, row: Row) {
  copy_bits(row.block.yes, 0, edit @yes[..], bit)
  copy_bits(row.block.no, 0, edit @no[..], bit)
}

simd fn copy_bits(from: [u64], from_bit: Bit, edit to: [u64], to_bit: Bit) {
  require from.size == to.size

  for column in 0..from.size {
    to[column] = with_bit(to[column], to_bit, (from[column] >> from_bit) & 1 == 1)
  }
}

// The bits past the last row are clear, so whole blocks can be counted.
pub type Matrix { pub readonly rows: Size, pub readonly columns: Size, blocks: List<Block> }

pub fn Matrix.new(columns: Size) -> Matrix { Matrix { rows: 0, columns, blocks: [] } }

// Adds a row with no votes, and returns its number.
pub fn Matrix.add_row(edit self) -> Size {
  if @rows % block_rows == 0 { @blocks.push(Block.new(@columns)) }
  @rows += 1
  @rows - 1
}

pub fn Matrix.add_column(edit self) {
  for edit block in @blocks { block.add_column() }
  @columns += 1
}

pub fn Matrix.get(self, row: Size, column: Size) -> Vote? {
  require row < @rows, column < @columns

  @blocks[row / block_rows].get(row % block_rows, column)
}

// Records a vote, in place of any earlier one.
pub fn Matrix.set(edit self, row: Size, column: Size, vote: Vote) {
  require row < @rows, column < @columns

  @blocks[row / block_rows].set(row % block_rows, column, vote)
}

pub fn Matrix.row(self, row: Size) -> Row {
  require row < @rows

  @blocks[row / block_rows].row(row % block_rows)
}

// The votes have to come from a matrix with as many columns as this one.
pub fn Matrix.set_row(edit self, row: Size, votes: Row) {
  require row < @rows

  @blocks[row / block_rows].set_row(row % block_rows, votes)
}

// Removes a row, and moves the last one into its place.
pub fn Matrix.swap_remove(edit self, row: Size) {
  require row < @rows

  last = @rows - 1
  @set_row(row, @row(last))
  @set_row(last, Row { block: Block.new(@columns) })
  @rows = last
  @blocks.truncate(@rows.ceil_div(block_rows))
}

// Returns a tally for each column.
pub fn Matrix.count(self) -> List<Tally> {
  var agree = List.filled(@columns, 0), disagree = List.filled(@columns, 0)
  var pass = List.filled(@columns, 0)
  for block in @blocks {
    count_block(block.yes, block.no, edit agree, edit disagree, edit pass)
  }

  List.filled_by(@columns, column => {
    Tally { agree: u32(agree[column]), disagree: u32(disagree[column]), pass: u32(pass[column]) }
  })
}

// The totals are as wide as the words, since narrowing them here would double the time. None can
// exceed the number of rows, so `+%` never wraps. A guarded `+` would keep the loop scalar.
simd fn count_block(
  yes: [u64],
  no: [u64],
  edit agree: [Int],
  edit disagree: [Int],
  edit pass: [Int],
) {
  require no.size == yes.size,
    agree.size == yes.size,
    disagree.size == yes.size,
    pass.size == yes.size

  for column in 0..yes.size {
    agree[column] +%= (yes[column] & ~no[column]).count_ones()
    disagree[column] +%= (no[column] & ~yes[column]).count_ones()
    pass[column] +%= (yes[column] & no[column]).count_ones()
  }
}
