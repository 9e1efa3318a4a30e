import bytes
import random
import ./density { busy_blocks }
import ./votes { Tally }

// The plain version, with a list of votes for each row.
type Grid = List<List<Vote?>>

fn plain_count(grid: Grid, column: Int) -> Tally {
  Tally {
    agree: u32(grid.count(row => row[column] is some(:agree))),
    disagree: u32(grid.count(row => row[column] is some(:disagree))),
    pass: u32(grid.count(row => row[column] is some(:pass))),
  }
}

// Rows are dealt to the groups in turn, and then one is left with no group.
fn dealt(row: Size, group_count: Size) -> Size? {
  group = row % (group_count + 1)
  if group == group_count { none } else { group }
}

fn plain_tallies(grid: Grid, columns: Size, group_count: Size) -> List<Tally> {
  var by_group = List.filled(group_count, Grid())
  for row, votes in grid { by_group[dealt(row, group_count) else continue].push(votes) }
  List.filled_by(
    columns * group_count,
    at => plain_count(by_group[at % group_count], at / group_count),
  )
}

fn Matrix.tallies(self, columns: Size, groups: Size, group_of: fn(Size) -> Size?) -> List<Tally> {
  var rosters = Rosters.new(groups)
  for row in 0..@rows { rosters.add(group_of(row)) }
  counter = @count(columns, rosters)
  List.filled_by(columns * groups, at => counter.tally(at / groups, at % groups))
}

fn expect_same(matrix: Matrix, grid: Grid, columns: Size) {
  expect matrix.rows == grid.size
  expect matrix.tallies(columns, 1, _ => 0)
    == List.filled_by(columns, column => plain_count(grid, column))
  for groups in [5, 6, 11] {
    expect matrix.tallies(columns, groups, row => dealt(row, groups))
      == plain_tallies(grid, columns, groups)
  }

  for row, votes in grid {
    expect List.filled_by(columns, column => matrix.get(row, column)) == votes

    var listed = List<Vote?>.filled(columns, none)
    for (column, vote) in matrix.votes_of(row) { listed[column] = vote }
    expect listed == votes
  }
}

// Votes land at random, so that some are changed and some statements stay unseen.
fn random_votes(rows: Size, columns: Size) -> (Matrix, Grid) {
  var rng = random.new(rows * 100 + columns)
  var matrix = Matrix.new(), grid = Grid()
  for row in 0..rows {
    expect matrix.add_row() == row
    grid.push(List<Vote?>.filled(columns, none))
  }

  for _ in 0..rows * columns {
    (row, column, vote) = (rng.below(rows), rng.below(columns), Vote.all[rng.below(3)])
    matrix.set(row, column, vote)
    grid[row][column] = vote
  }

  (matrix, grid)
}

test "counts are exact on each side of a word's and a vector's edge" {
  columns = each(0, 1, 7, 8, 9, 15, 16, 17, 33)
  (matrix, grid) = random_votes(each(0, 1, 15, 16, 17, 63, 64, 65, 128, 200), columns)
  expect_same(matrix, grid, columns)
}

test "any vote replaces any other" {
  var matrix = Matrix.new()
  row = matrix.add_row()
  vote = each(Vote.all)
  matrix.set(row, 0, each(Vote.all))
  matrix.set(row, 0, vote)
  expect_same(matrix, [[vote]], 1)
}

test "a new column starts unseen, and leaves the others alone" {
  var (matrix, grid) = random_votes(70, 3)
  for edit votes in grid { votes.push(none) }
  expect_same(matrix, grid, 4)
}

test "a unanimous count doesn't overflow a narrow lane" {
  var matrix = Matrix.new()
  for _ in 0..70_000 { matrix.set(matrix.add_row(), 0, :pass) }
  expect matrix.tallies(1, 1, _ => 0) == [Tally { pass: 70_000 }]
}

test "a row that leaves its group leaves no votes behind" {
  var (matrix, grid) = random_votes(each(64, 65, 66), 9)
  leaver = each(0, grid.size - 1)
  _ = grid.swap_remove(leaver)
  expect matrix.tallies(9, 1, row => if row == leaver { none } else { 0 })
    == List.filled_by(9, column => plain_count(grid, column))
}

test "a sparse block keeps its votes, and if it's busy, only a new word makes it dense" {
  columns = each(63, 64, 65, 200)
  var matrix = Matrix.new(), grid = List.filled(block_rows, List<Vote?>.filled(columns, none))
  for row in 0..block_rows {
    _ = matrix.add_row()
    for column in [0, 2 + row / 2, 62, columns - 1] {
      grid[row][column] = Vote.all[(row + column) % 3]
      matrix.set(row, column, Vote.all[(row + column) % 3])
    }
  }

  matrix.blocks[0].compact()
  expect_same(matrix, grid, columns)

  expect matrix.set(3, 62, :agree) == replace(edit grid[3][62], :agree)
  expect matrix.blocks[0] is :sparse(_)
  expect_same(matrix, grid, columns)

  expect matrix.set(3, 1, :pass) == replace(edit grid[3][1], :pass)
  expect matrix.blocks[0] is :dense(_)
  expect_same(matrix, grid, columns)
}

test "only the latest blocks stay dense" {
  var matrix = Matrix.new()
  for _ in 0..(busy_blocks + 3) * block_rows { matrix.set(matrix.add_row(), 99, :agree) }
  expect matrix.blocks.count(each => each is :sparse(_)) == 3
}

fn merge_both(edit matrix: Matrix, edit grid: Grid, from: Size, into: Size) {
  require from != into

  matrix.merge(from, into)
  for edit votes in grid {
    (votes[into], votes[from]) = (votes[into] else votes[from], none)
  }
}

test "a merge fills the gaps in one column from another, and empties that one" {
  var (matrix, grid) = random_votes(each(0, 1, 16, 17, 200), 20)
  for edit votes in grid { votes.grow_to(200, none) }
  (from, into) = each((0, 1), (19, 3), (3, 31), (3, 32), (3, 199), (199, 3))
  merge_both(edit matrix, edit grid, from, into)
  expect_same(matrix, grid, 200)
}

test "one column's count has the voters with no group, but not in its tallies" {
  (matrix, grid) = random_votes(each(0, 17, 200), 3)
  var rosters = Rosters.new(2)
  for row in 0..matrix.rows { rosters.add(dealt(row, 2)) }
  (tallies, voters) = matrix.count_column(1, rosters)
  expect tallies == plain_tallies(grid, 3, 2)[2..4]
  expect voters == grid.count(votes => votes[1] is not none)
}

test "a merge keeps a sparse block sparse, and doesn't stretch a short dense one" {
  (from, into) = each((9, 2), (9, 0), (2, 5), (9, 63), (2, 64), (70, 5), (70, 127), (9, 199))
  is_dense = each(true, false)
  var matrix = Matrix.new(), grid = List.filled(block_rows, List<Vote?>.filled(200, none))
  for row in 0..block_rows {
    _ = matrix.add_row()
    for bit, column in [2, 9, 40, 70] {
      if (row >> bit) & 1 == 0 { continue }
      grid[row][column] = Vote.all[(row + bit) % 3]
      matrix.set(row, column, Vote.all[(row + bit) % 3])
    }
  }

  if not is_dense { matrix.blocks[0].compact() }
  merge_both(edit matrix, edit grid, from, into)
  expect (matrix.blocks[0] is :dense(_)) == (is_dense and into != 199)
  expect_same(matrix, grid, 200)
}

test "an older block only becomes dense over a gap once it has the votes for that" {
  var matrix = Matrix.new()
  for _ in 0..(busy_blocks + 1) * block_rows { _ = matrix.add_row() }
  for row in [0, block_rows] { matrix.set(row, 2_000, :agree) }
  expect matrix.blocks[0] is :sparse(_) and matrix.blocks[1] is :dense(_)

  for column in 0..64 { matrix.set(0, column, :pass) }
  expect matrix.blocks[0] is :dense(_)
  matrix.set(0, 2_048, :pass)
  expect matrix.blocks[0] is :sparse(_)
}

test "votes and merges are kept across wide gaps, as blocks change form" {
  set_time_limit(120s)

  (columns, spacing) = (2_200, each(1, 13, 64, 199))
  var rng = random.new(spacing), matrix = Matrix.new(), grid = Grid()
  for _ in 0..(busy_blocks + 2) * block_rows {
    _ = matrix.add_row()
    grid.push(List<Vote?>.filled(columns, none))
  }

  for step in 1..=600 {
    (row, column) = (rng.below(3 * block_rows), rng.below(columns) / spacing * spacing)
    (other, vote) = (rng.below(columns), Vote.all[rng.below(3)])
    expect matrix.set(row, column, vote) == replace(edit grid[row][column], vote)
    if step % 20 == 0 and other != column { merge_both(edit matrix, edit grid, column, other) }
    if step == 60 or step == 600 { expect_same(matrix, grid, columns) }
  }
}

// The newest column may creep on, double or leap. A merge can cost a block as much as a vote does.
test "a block's memory depends on its votes, however far apart their columns are" (seed: u32) {
  var rng = random.new(seed)
  var matrix = Matrix.new()
  var changes = List<Int>()
  var columns: List<Size> = [0]
  for _ in 0..30 {
    (newest, older) = (columns[columns.size - 1], columns[rng.below(columns.size)])
    column = newest + 1 + rng.below([20, min(newest + 1, 50_000), 50_000][seed % 3])
    columns.push(column)
    match rng.below(4) {
      0 => {
        for _ in 0..3 * block_rows { matrix.set(matrix.add_row(), older, :agree) }
        changes.grow_by(3, 1)
      }
      1 => matrix.merge(older, column)
      else => {
        for row in 0..matrix.rows by block_rows { matrix.set(row, column, :pass) }
      }
    }

    for number in 0..changes.size {
      changes[number] += 1
      if number + busy_blocks >= changes.size { continue }
      taken = bytes.memory_size(matrix.blocks[number]) else panic("a block is plain data")
      expect taken <= 4_300 + 64 * changes[number]
    }
  }
}
