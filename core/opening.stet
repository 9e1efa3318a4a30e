// Gives the first clustering some statements that everyone has answered.

import ./packed { Matrix }
import ./ranking { Rules }
import ./rosters { Rosters }

// How many of the oldest statements come before any other. None do while anyone has a group.
pub fn count(statement_count: Size, rosters: Rosters, rules: Rules) -> Size {
  if rosters.nobody_has_a_group() { min(rules.opening_statements, statement_count) } else { 0 }
}

// The oldest of the opening statements that this row hasn't seen.
pub inline fn first_due(matrix: Matrix, row: Size, opening_count: Size) -> Size? {
  proved require row < matrix.rows

  claim if result is some(column) {
    column < opening_count and matrix.vote_at(row, column) is none
  }

  claim every older in 0..(result else opening_count) { matrix.vote_at(row, older) is not none }

  votes = matrix.row(row)
  for column in 0..opening_count {
    if votes.is_unseen(column) { return column }
  }

  none
}
