// Gives the first clustering some statements that everyone has answered.

import ./packed { Matrix }
import ./ranking { Rules }
import ./rosters { Rosters }
import ./statuses { Statuses, are_oldest_first, counting_the_visible }

// The oldest of the visible statements come before any other. None do while anyone has a group.
pub fn statements(statuses: Statuses, rosters: Rosters, rules: Rules) -> [Size] {
  claim are_oldest_first(result)
  claim every opener in result { is_opener(opener, statuses, rosters, rules) }
  claim every column in 0..statuses.all.size {
    if is_opener(column, statuses, rosters, rules) { result.has(column) }
  }

  prove every at, column in statuses.visible { statuses.visible_before(column) == at } by {
    counting_the_visible(statuses, column, at)
  }

  count = if rosters.nobody_has_a_group() { rules.opening_statements } else { 0 }
  statuses.visible.first_items(count)
}

pub spec fn is_opener(column: Int, statuses: Statuses, rosters: Rosters, rules: Rules) -> Bool {
  statuses.is_visible(column)
    and statuses.visible_before(column) < rules.opening_statements
    and every group in rosters.groups() { group is none }
}

// The oldest of the opening statements that this row hasn't seen.
pub inline fn first_due(matrix: Matrix, row: Size, openers: [Size]) -> Size? {
  proved require row < matrix.rows and are_oldest_first(openers)

  claim if result is some(column) { openers.has(column) and matrix.vote_at(row, column) is none }
  claim every opener in openers {
    if matrix.vote_at(row, opener) is none { result is some(column) and column <= opener }
  }

  votes = matrix.row(row)
  for column in openers {
    if votes.is_unseen(column) { return column }
  }

  none
}
