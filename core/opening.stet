// Gives the first clustering some statements that everyone has answered.

import ./packed { Matrix }
import ./ranking { Rules }
import ./rosters { Rosters }

// The oldest of the visible statements come before any other. None do while anyone has a group.
pub fn statements(visible: [Size], rosters: Rosters, rules: Rules) -> [Size] {
  visible.first_items(if rosters.nobody_has_a_group() { rules.opening_statements } else { 0 })
}

// The first of the opening statements that this row hasn't seen.
pub inline fn first_due(matrix: Matrix, row: Size, openers: [Size]) -> Size? {
  proved require row < matrix.rows

  claim if result is some(column) {
    matrix.vote_at(row, column) is none and any at, opener in openers {
      opener == column and every older in 0..at { matrix.vote_at(row, openers[older]) is not none }
    }
  } else {
    every opener in openers { matrix.vote_at(row, opener) is not none }
  }

  votes = matrix.row(row)
  for column in openers {
    if votes.is_unseen(column) { return column }
  }

  none
}
