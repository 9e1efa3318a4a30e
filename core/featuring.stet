// Brings forward the one statement that the organizer wants the most answers on.

import ./packed { Matrix }
import ./statuses { Statuses }

// The featured statement, unless it's hidden or this row has seen it.
pub inline fn due(featured: Size?, statuses: Statuses, matrix: Matrix, row: Size) -> Size? {
  proved require row < matrix.rows and can_feature(featured, statuses)

  column = try featured
  if statuses.all[column] is :visible and matrix.row(row).is_unseen(column) { column } else { none }
}

pub spec fn can_feature(featured: Size?, statuses: Statuses) -> Bool {
  column = featured else return true
  statuses.is_unmerged(column)
}
