// Says what it takes for the running totals to be right, and what each kind of change does to
// a count by hand. Only proofs use this.

import ./board { Board }
import ./packed { Matrix, later_columns_are_blank }
import ./rosters { Rosters }
import ./votes { Vote }

pub spec fn are_exact(board: Board, matrix: Matrix, rosters: Rosters) -> Bool {
  every column in 0..board.statement_count { are_exact_on(column, board, matrix, rosters) }
}

pub spec fn are_exact_on(column: Int, board: Board, matrix: Matrix, rosters: Rosters) -> Bool {
  every group, own in board.opinions_on(column) {
    every kind: Vote {
      own.tally.of(kind) == matrix.by_hand(rosters, matrix.rows, column, group, kind)
    }
  }
}

// What one row adds to a count.
pub spec fn weight(
  matrix: Matrix,
  rosters: Rosters,
  row: Int,
  column: Int,
  group: Int,
  kind: Vote,
) -> Int {
  Int(rosters.is_in(row, group) and matrix.vote_at(row, column) == kind)
}

// If only one row's votes or group have changed, each count changes by just that row's part in it.
// The row may be a new one.
pub proof fn changing_one_row(
  row: Int,
  former_matrix: Matrix,
  former_rosters: Rosters,
  matrix: Matrix,
  rosters: Rosters,
) {
  require 0 <= row <= former_matrix.rows, matrix.rows == max(former_matrix.rows, row + 1)
  require former_rosters.groups().size == former_matrix.rows, rosters.groups().size == matrix.rows
  require every other in 0..former_matrix.rows {
    other == row
      or rosters.groups()[other] == former_rosters.groups()[other] and every column: Size {
        matrix.vote_at(other, column) == former_matrix.vote_at(other, column)
      }
  }

  claim every column: Size {
    every group: Size {
      every kind: Vote {
        matrix.by_hand(rosters, matrix.rows, column, group, kind)
          == former_matrix.by_hand(former_rosters, former_matrix.rows, column, group, kind)
            - weight(former_matrix, former_rosters, row, column, group, kind)
            + weight(matrix, rosters, row, column, group, kind)
      }
    }
  } by {
    count_differs_at(
      range_list(0, matrix.rows),
      row,
      each => rosters.is_in(each, group) and matrix.vote_at(each, column) == kind,
      each => former_rosters.is_in(each, group) and former_matrix.vote_at(each, column) == kind,
    )
  }
}

pub proof fn adding_a_column(column: Size, matrix: Matrix, rosters: Rosters) {
  require matrix.fits(column)

  claim matrix.fits(column + 1)
  claim every row in 0..matrix.rows { matrix.vote_at(row, column) is none }
  claim every group: Size {
    every kind: Vote {
      matrix.by_hand(rosters, matrix.rows, column, group, kind) == 0
    }
  }

  later_columns_are_blank(matrix, column)
}
