// Suggests a statement to everyone at once.

import ./board { Board }
import ./divisions
import ./featuring { can_feature }
import ./opening
import ./packed { Matrix }
import ./ranking { Rules }
import ./rosters { Rosters, is_group }
import ./routing { Queue }
import ./ruled_out
import ./statuses { Statuses, are_oldest_first }
import ./votes { StatementId, max_count }

// A suggestion has to be visible and unseen, and there has to be one while any statement is both.
pub spec fn may_show(
  matrix: Matrix,
  statuses: Statuses,
  row: Int,
  suggestion: StatementId?,
) -> Bool {
  if suggestion is some(statement) {
    statuses.is_visible(Int(statement)) and matrix.vote_at(row, Int(statement)) is none
  } else {
    every column in 0..statuses.all.size {
      if statuses.is_visible(column) { matrix.vote_at(row, column) is not none }
    }
  }
}

// It may be shown, and it's the featured statement if that may be.
spec fn is_fit(
  matrix: Matrix,
  statuses: Statuses,
  featured: Size?,
  row: Int,
  suggestion: StatementId?,
) -> Bool {
  if featured is some(column) and may_show(matrix, statuses, row, StatementId(column)) {
    suggestion == StatementId(column)
  } else {
    may_show(matrix, statuses, row, suggestion)
  }
}

pub fn suggestions(
  board: Board,
  matrix: Matrix,
  rosters: Rosters,
  featured: Size?,
  rules: Rules,
) -> List<StatementId?> {
  proved require rosters.groups().size == matrix.rows and rosters.group_count() == board.group_count
  proved require board.is_countable() and can_feature(featured, board.statuses)

  claim result.size == matrix.rows
  claim every row, next in result { is_fit(matrix, board.statuses, featured, row, next) }

  var next = List<StatementId?>.filled(matrix.rows, none)
  openers = opening.statements(board.statuses, rosters, rules)
  leading = divisions.leading(board, rules)
  rest = Queue.for_newcomers(board, leading)
  suggest(rest, board.statuses, matrix, rosters, featured, none, edit next, openers, leading)

  ruled_out_by_any = ruled_out.list_by_any(board, rules)
  for group in 0..board.group_count {
    invariant every row, own in rosters.groups() {
      if is_group(own, group) { is_fit(matrix, board.statuses, featured, row, next[row]) }
    }

    queue = Queue.for_group(board, ruled_out_by_any, group, rules)
    suggest(queue, board.statuses, matrix, rosters, featured, group, edit next)
  }

  next
}

// Fills in the entries of `next` that belong to this group's members. Each gets the featured
// statement, or else an opening one, or else a leading division, or else one of the rest. Only the
// rest go through the queue, so people are only spread over those.
fn suggest(
  take queue: Queue,
  statuses: Statuses,
  matrix: Matrix,
  rosters: Rosters,
  featured: Size?,
  group: Int?,
  edit next: [StatementId?],
  openers: [Size] = [],
  leading: [Size] = [],
) {
  proved require rosters.groups().size == matrix.rows and next.size == matrix.rows
  proved require is_group(group, rosters.group_count()) and queue.has_ranks_up_to(max_count)
  proved require queue.has_the_rest(statuses, leading) and are_oldest_first(openers)
  proved require every opener in openers { statuses.is_visible(opener) }
  proved require every column in leading { statuses.is_visible(column) }
  proved require can_feature(featured, statuses)

  claim every row, own in rosters.groups() {
    if own == group {
      is_fit(matrix, statuses, featured, row, next[row])
    } else {
      next[row] == (old next)[row]
    }
  }

  members = rosters.members_of(group)
  for position in 0..members.count() {
    invariant queue.has_ranks_up_to(max_count + position) and queue.has_the_rest(statuses, leading)
    invariant every row in members.items()[..position] {
      is_fit(matrix, statuses, featured, row, next[row])
    }

    invariant every row, own in rosters.groups() { own == group or next[row] == (old next)[row] }

    row = members.at(position)
    votes = matrix.row(row)
    choice = featuring.due(featured, statuses, matrix, row)
      else opening.first_due(matrix, row, openers)
      else leading.first_where(column => votes.is_unseen(column))
      else queue.suggest(column => votes.is_unseen(column))
    next[row] = choice.map(column => StatementId(column))
  }
}
