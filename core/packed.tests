import random

// The plain version, with a list of votes for each row.
type Grid = List<List<Vote?>>

fn plain_count(grid: Grid, column: Int) -> Tally {
  Tally {
    agree: u32(grid.count(row => row[column] is some(:agree))),
    disagree: u32(grid.count(row => row[column] is some(:disagree))),
    pass: u32(grid.count(row => row[column] is some(:pass))),
  }
}

fn expect_same(matrix: Matrix, grid: Grid, columns: Size) {
  expect matrix.rows == grid.size and matrix.columns == columns
  expect matrix.count() == List.filled_by(columns, column => plain_count(grid, column))
  for row, votes in grid {
    expect List.filled_by(columns, column => matrix.get(row, column)) == votes
  }
}

// Votes land at random, so that some are changed and some statements stay unseen.
fn random_votes(rows: Size, columns: Size) -> (Matrix, Grid) {
  var rng = random.new(rows * 100 + columns)
  var matrix = Matrix.new(columns), grid = Grid()
  for row in 0..rows {
    expect matrix.add_row() == row
    grid.push(List<Vote?>.filled(columns, none))
  }

  for _ in 0..rows * columns {
    (row, column, vote) = (rng.below(rows), rng.below(columns), Vote.all[rng.below(3)])
    matrix.set(row, column, vote)
    grid[row][column] = vote
  }

  (matrix, grid)
}

test "counts are exact on each side of a word's and a vector's edge" {
  columns = each(0, 1, 7, 8, 9, 33)
  (matrix, grid) = random_votes(each(0, 1, 63, 64, 65, 128, 200), columns)
  expect_same(matrix, grid, columns)
}

test "any vote replaces any other" {
  var matrix = Matrix.new(1)
  row = matrix.add_row()
  vote = each(Vote.all)
  matrix.set(row, 0, each(Vote.all))
  matrix.set(row, 0, vote)
  expect_same(matrix, [[vote]], 1)
}

test "a new column starts unseen, and leaves the others alone" {
  var (matrix, grid) = random_votes(70, 3)
  matrix.add_column()
  for edit votes in grid { votes.push(none) }
  expect_same(matrix, grid, 4)
}

test "a unanimous count doesn't overflow a narrow lane" {
  var matrix = Matrix.new(1)
  for _ in 0..70_000 { matrix.set(matrix.add_row(), 0, :pass) }
  expect matrix.count() == [Tally { pass: 70_000 }]
}

test "a removed row leaves no votes behind" {
  var (matrix, grid) = random_votes(each(64, 65, 66), 9)
  row = each(0, grid.size - 1)
  matrix.swap_remove(row)
  _ = grid.swap_remove(row)
  expect_same(matrix, grid, 9)

  _ = matrix.add_row()
  grid.push(List<Vote?>.filled(9, none))
  expect_same(matrix, grid, 9)
}
