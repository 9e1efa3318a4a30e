// Suggests a statement to everyone at once.

import ./board { Board }
import ./opening
import ./packed { Matrix }
import ./ranking { Rules }
import ./rosters { Rosters, is_group }
import ./routing { Queue }
import ./votes { StatementId, max_count }

// A suggestion has to be unseen, and there has to be one while any statement is unseen.
pub spec fn may_show(matrix: Matrix, columns: Int, row: Int, suggestion: StatementId?) -> Bool {
  if suggestion is some(statement) {
    0 <= Int(statement) < columns and matrix.vote_at(row, Int(statement)) is none
  } else {
    every column in 0..columns { matrix.vote_at(row, column) is not none }
  }
}

pub fn suggestions(
  board: Board,
  matrix: Matrix,
  rosters: Rosters,
  rules: Rules,
) -> List<StatementId?> {
  proved require rosters.groups().size == matrix.rows and rosters.group_count() == board.group_count
  proved require board.is_countable()

  claim result.size == matrix.rows
  claim every row, next in result { may_show(matrix, board.statement_count, row, next) }

  var next = List<StatementId?>.filled(matrix.rows, none)
  opening_count = opening.count(board.statement_count, rosters, rules)
  suggest(Queue.for_newcomers(board, rules), matrix, rosters, none, edit next, opening_count)

  is_ruled_out = routing.ruled_out(board, rules)
  for group in 0..board.group_count {
    invariant every row, own in rosters.groups() {
      if is_group(own, group) { may_show(matrix, board.statement_count, row, next[row]) }
    }

    suggest(Queue.for_group(board, is_ruled_out, group, rules), matrix, rosters, group, edit next)
  }

  next
}

// Fills in the entries of `next` that belong to this group's members. An opening statement doesn't
// go through the queue, so nobody is spread over those.
fn suggest(
  take queue: Queue,
  matrix: Matrix,
  rosters: Rosters,
  group: Int?,
  edit next: [StatementId?],
  opening_count: Size = 0,
) {
  proved require rosters.groups().size == matrix.rows and next.size == matrix.rows
  proved require is_group(group, rosters.group_count()) and queue.has_ranks_up_to(max_count)
  proved require opening_count <= queue.statement_count()

  spec columns = (old queue).statement_count()
  claim every row, own in rosters.groups() {
    if own == group {
      may_show(matrix, columns, row, next[row])
    } else {
      next[row] == (old next)[row]
    }
  }

  members = rosters.members_of(group)
  for position in 0..members.count() {
    invariant queue.has_ranks_up_to(max_count + position)
    invariant every row in members.items()[..position] { may_show(matrix, columns, row, next[row]) }

    invariant every row, own in rosters.groups() { own == group or next[row] == (old next)[row] }

    row = members.at(position)
    votes = matrix.row(row)
    choice = opening.first_due(matrix, row, opening_count)
      else queue.suggest(column => votes.is_unseen(column))
    next[row] = choice.map(column => StatementId(column))
  }
}
