// Keeps the running totals in step with the stored votes.

import ./agenda { Agenda }
import ./board { Board }
import ./opinion { Opinion, votes_in }
import ./packed { Matrix, has_column, later_columns_are_blank }
import ./rosters { Rosters, is_group }
import ./statuses { Status, is_change }
import ./votes { Tally, Vote, max_count }

// Every running total is what a count by hand would give.
pub spec fn are_exact(board: Board, matrix: Matrix, rosters: Rosters) -> Bool {
  every column in 0..board.statement_count { are_exact_on(column, board, matrix, rosters) }
}

pub spec fn are_exact_on(column: Int, board: Board, matrix: Matrix, rosters: Rosters) -> Bool {
  every group, own in board.opinions_on(column) {
    every kind: Vote {
      own.tally.of(kind) == matrix.by_hand(rosters, matrix.rows, column, group, kind)
    }
  }
}

// Every statement has as many voters as a count by hand would find.
pub spec fn voters_are_exact(board: Board, matrix: Matrix) -> Bool {
  every column in 0..board.statement_count {
    board.voters_on(column) == matrix.voters_by_hand(column)
  }
}

// Counts every vote again, for new groups.
pub fn recount(edit board: Board, edit agenda: Agenda, matrix: Matrix, rosters: Rosters) {
  proved require rosters.groups().size == matrix.rows and rosters.group_count() >= 1
  proved require matrix.fits(board.statement_count)

  claim are_exact(board, matrix, rosters) and board.group_count == rosters.group_count()
  claim agenda.follows(board) and agenda.rules == (old agenda).rules
  claim board.voters == (old board).voters and identical(board.statuses, (old board).statuses)

  board = Board.new(matrix.count(board.statement_count, rosters), board.voters, board.statuses)
  proof nobody_counts_twice(board, matrix, rosters)
  agenda = Agenda.new(board, agenda.rules)
}

pub fn set_status(edit board: Board, edit agenda: Agenda, column: Size, status: Status) {
  proved require agenda.follows(board) and board.statuses.can_set(column, status)

  claim agenda.follows(board)
  claim is_change(board.statuses.all, (old board).statuses.all, column, status)
  claim every each in 0..board.statement_count {
    board.opinions_on(each) == (old board).opinions_on(each)
  }

  board.set_status(column, status)
  agenda.refresh(column, board)
}

// Moves a duplicate's votes to the kept column, and brings the totals of both up to date.
pub fn merge_votes(
  edit matrix: Matrix,
  edit board: Board,
  edit agenda: Agenda,
  rosters: Rosters,
  from: Size,
  into: Size,
) {
  proved require from != into and from < board.statement_count and into < board.statement_count
  proved require rosters.groups().size == matrix.rows and rosters.group_count() == board.group_count
  proved require agenda.follows(board) and matrix.fits(board.statement_count)
  proved require are_exact(board, matrix, rosters) and voters_are_exact(board, matrix)

  claim matrix.is_merge_of(old matrix, from, into)
  claim agenda.follows(board) and matrix.fits(board.statement_count)
  claim are_exact(board, matrix, rosters) and voters_are_exact(board, matrix)

  matrix.merge(from, into)
  (tallies, voters) = matrix.count_column(into, rosters)
  set_count(edit board, edit agenda, into, tallies, voters)
  set_count(edit board, edit agenda, from, List.filled(tallies.size, Tally {}), 0)
  proof merging_columns(from, into, old matrix, matrix, rosters)
  prove are_exact_on(into, board, matrix, rosters) and are_exact_on(from, board, matrix, rosters)
}

fn set_count(edit board: Board, edit agenda: Agenda, column: Size, tallies: [Tally], voters: u32) {
  proved require agenda.follows(board) and column < board.statement_count
  proved require tallies.size == board.group_count

  claim agenda.follows(board) and board.has_new_count(old board, column, tallies, voters)

  board.set_count(column, tallies, voters)
  agenda.refresh(column, board)
}

// Counts someone's first vote on a statement, whether or not they have a group.
pub inline fn add_voter(edit board: Board, edit agenda: Agenda, column: Size) {
  proved require agenda.follows(board) and column < board.statement_count
  proved require board.voters_on(column) < max_count

  claim agenda.follows(board) and board.has_gained_voter(old board, column)

  former = board.voters[column]
  board.add_voter(column)
  if board.statuses.all[column] is :visible { agenda.update_voters(column, former, board) }
}

// Takes one vote out of a running total, and puts another in.
pub inline fn adjust(
  edit board: Board,
  edit agenda: Agenda,
  column: Size,
  group: Size,
  before: Vote?,
  after: Vote?,
) {
  proved require agenda.follows(board)
    and column < board.statement_count
    and group < board.group_count
  proved require board.can_take_out(column, group, before)

  claim agenda.follows(board)
  claim board.is_adjusted(old board, column, group, before, after)

  former = board.adjust(column, group, before, after)
  if board.statuses.all[column] is :visible { agenda.update(column, group, former, board) }
}

// Takes one participant's votes out of one group's totals, and puts them in another's.
pub inline fn transfer(
  edit board: Board,
  edit agenda: Agenda,
  cast: [(Size, Vote)],
  from: Size?,
  to: Int?,
) {
  proved require agenda.follows(board) and from != to
  proved require is_group(from, board.group_count) and is_group(to, board.group_count)
  proved require packed.rise_by_column(cast)
    and every (column, _) in cast { column < board.statement_count }
  proved require every (column, vote) in cast { board.can_take_out(column, from, vote) }

  claim agenda.follows(board)
  claim has_transferred(board, old board, cast, from, to)

  for at, (column, vote) in cast {
    invariant agenda.follows(board) and has_transferred(board, old board, cast[..at], from, to)

    prove board.opinions_on(column) == (old board).opinions_on(column)
    if from is some(group) { adjust(edit board, edit agenda, column, group, vote, none) }
    if to is some(group) { adjust(edit board, edit agenda, column, group, none, vote) }
  }
}

// Each of these votes has moved, and the totals of the other statements are as they were.
pub spec fn has_transferred(
  board: Board,
  former: Board,
  cast: [(Size, Vote)],
  from: Int?,
  to: Int?,
) -> Bool {
  (every (column, vote) in cast {
    has_moved(board.opinions_on(column), former.opinions_on(column), vote, from, to)
  })
    and every column in 0..board.statement_count {
      has_column(cast, column) or board.opinions_on(column) == former.opinions_on(column)
    }
}

// One vote on a statement, or none, has gone from one group's tally to another's.
pub spec fn has_moved(
  opinions: [Opinion],
  former: [Opinion],
  vote: Vote?,
  from: Int?,
  to: Int?,
) -> Bool {
  opaque
  opinions.size == former.size and every group, own in opinions {
    every kind: Vote {
      own.tally.of(kind)
        == former[group].tally.of(kind)
          - Int(vote == kind and from == group)
          + Int(vote == kind and to == group)
    }
  }
}

// What one row adds to a count.
pub spec fn weight(
  matrix: Matrix,
  rosters: Rosters,
  row: Int,
  column: Int,
  group: Int,
  kind: Vote,
) -> Int {
  Int(rosters.is_in(row, group) and matrix.vote_at(row, column) == kind)
}

// If only one row's votes or group have changed, each count changes by just that row's part in it.
// The row may be a new one.
pub proof fn changing_one_row(
  row: Int,
  former_matrix: Matrix,
  former_rosters: Rosters,
  matrix: Matrix,
  rosters: Rosters,
) {
  require 0 <= row <= former_matrix.rows, matrix.rows == max(former_matrix.rows, row + 1)
  require former_rosters.groups().size == former_matrix.rows, rosters.groups().size == matrix.rows
  require every other in 0..former_matrix.rows {
    other == row
      or rosters.groups()[other] == former_rosters.groups()[other] and every column: Size {
        matrix.vote_at(other, column) == former_matrix.vote_at(other, column)
      }
  }

  claim every column: Size {
    every group: Size {
      every kind: Vote {
        matrix.by_hand(rosters, matrix.rows, column, group, kind)
          == former_matrix.by_hand(former_rosters, former_matrix.rows, column, group, kind)
            - weight(former_matrix, former_rosters, row, column, group, kind)
            + weight(matrix, rosters, row, column, group, kind)
      }
    }
  } by {
    count_differs_at(
      range_list(0, matrix.rows),
      row,
      each => rosters.is_in(each, group) and matrix.vote_at(each, column) == kind,
      each => former_rosters.is_in(each, group) and former_matrix.vote_at(each, column) == kind,
    )
  }
}

// The totals stay exact if a changed vote is changed in its group's total too.
pub proof fn changing_a_vote(
  row: Size,
  column: Size,
  rosters: Rosters,
  former_board: Board,
  former_matrix: Matrix,
  board: Board,
  matrix: Matrix,
) {
  require row < matrix.rows, former_matrix.rows == matrix.rows, rosters.groups().size == matrix.rows
  require every who in 0..matrix.rows {
    every which: Size {
      who == row and which == column
        or matrix.vote_at(who, which) == former_matrix.vote_at(who, which)
    }
  }

  require column < board.statement_count, board.statement_count == former_board.statement_count
  require if rosters.groups()[row] is some(group) {
    board.is_adjusted(
      former_board,
      column,
      group,
      former_matrix.vote_at(row, column),
      matrix.vote_at(row, column),
    )
  } else {
    identical(board, former_board)
  }

  require are_exact(former_board, former_matrix, rosters)

  claim are_exact(board, matrix, rosters)

  changing_one_row(row, former_matrix, rosters, matrix, rosters)
  prove are_exact_on(column, board, matrix, rosters)
  prove every other in 0..board.statement_count {
    other == column
      or board.opinions_on(other) == former_board.opinions_on(other)
        and matrix.vote_at(row, other) == former_matrix.vote_at(row, other)
  }
}

// If only one row's votes have changed, each statement's voters change by just that row. The row
// may be a new one.
pub proof fn changing_one_voter(row: Int, former: Matrix, matrix: Matrix) {
  require 0 <= row <= former.rows, matrix.rows == max(former.rows, row + 1)
  require every other in 0..former.rows {
    other == row or every column: Size {
      matrix.vote_at(other, column) == former.vote_at(other, column)
    }
  }

  claim every column: Size {
    matrix.voters_by_hand(column)
      == former.voters_by_hand(column)
        - Int(row < former.rows and former.vote_at(row, column) is not none)
        + Int(matrix.vote_at(row, column) is not none)
  } by {
    count_differs_at(
      range_list(0, matrix.rows),
      row,
      each => matrix.vote_at(each, column) is not none,
      each => former.vote_at(each, column) is not none,
    )
  }
}

// The totals stay exact if all of a row's votes go with it to its new group.
pub proof fn moving_a_row(
  row: Int,
  cast: [(Size, Vote)],
  matrix: Matrix,
  former_board: Board,
  former_rosters: Rosters,
  board: Board,
  rosters: Rosters,
) {
  require former_rosters.groups().size == matrix.rows, rosters.groups().size == matrix.rows
  require 0 <= row < matrix.rows
  require rosters.groups() == former_rosters.groups().with_item_at(row, rosters.groups()[row])
  require every (column, vote) in cast { matrix.vote_at(row, column) == vote }
  require every column: Size {
    matrix.vote_at(row, column) is none or has_column(cast, column)
  }

  require board.statement_count == former_board.statement_count
  require has_transferred(
    board,
    former_board,
    cast,
    former_rosters.groups()[row],
    rosters.groups()[row],
  )
  require are_exact(former_board, matrix, former_rosters)

  claim are_exact(board, matrix, rosters)

  (from, to) = (former_rosters.groups()[row], rosters.groups()[row])
  prove every column in 0..board.statement_count {
    vote = matrix.vote_at(row, column)
    has_moved(board.opinions_on(column), former_board.opinions_on(column), vote, from, to)
  }

  changing_one_row(row, matrix, former_rosters, matrix, rosters)
}

pub proof fn adding_a_column(column: Size, matrix: Matrix, rosters: Rosters) {
  require matrix.fits(column)

  claim matrix.fits(column + 1) and matrix.voters_by_hand(column) == 0
  claim every row in 0..matrix.rows { matrix.vote_at(row, column) is none }
  claim every group: Size {
    every kind: Vote {
      matrix.by_hand(rosters, matrix.rows, column, group, kind) == 0
    }
  }
}

// A merge leaves nothing to count in the duplicate's column, and changes no unrelated count.
proof fn merging_columns(from: Int, into: Int, former: Matrix, matrix: Matrix, rosters: Rosters) {
  require matrix.is_merge_of(former, from, into)

  claim matrix.voters_by_hand(from) == 0
  claim every group: Size {
    every kind: Vote { matrix.by_hand(rosters, matrix.rows, from, group, kind) == 0 }
  }

  claim every column: Size {
    if column != from and column != into { counts_match(column, former, rosters, matrix, rosters) }
  }
}

pub spec fn counts_match(
  column: Int,
  one: Matrix,
  rosters: Rosters,
  other: Matrix,
  other_rosters: Rosters,
) -> Bool {
  one.voters_by_hand(column) == other.voters_by_hand(column) and every group: Size {
    every kind: Vote {
      one.by_hand(rosters, one.rows, column, group, kind)
        == other.by_hand(other_rosters, other.rows, column, group, kind)
    }
  }
}

pub proof fn same_votes_count_the_same(
  column: Int,
  one: Matrix,
  rosters: Rosters,
  other: Matrix,
  other_rosters: Rosters,
) {
  require one.rows == other.rows, rosters.groups() == other_rosters.groups()
  require every row in 0..one.rows { one.vote_at(row, column) == other.vote_at(row, column) }

  claim counts_match(column, one, rosters, other, other_rosters)
}

// Exact totals have each of a row's votes, so taking one out can't leave a count below zero.
pub proof fn votes_can_be_taken_out(row: Size, board: Board, matrix: Matrix, rosters: Rosters) {
  require are_exact(board, matrix, rosters), row < matrix.rows, rosters.groups().size == matrix.rows
  require rosters.group_count() == board.group_count

  claim every column in 0..board.statement_count {
    board.can_take_out(column, rosters.groups()[row], matrix.vote_at(row, column))
  } by {
    if rosters.groups()[row] is some(group) and matrix.vote_at(row, column) is some(kind) {
      prove range_list(0, matrix.rows)[row] == row
      prove matrix.by_hand(rosters, matrix.rows, column, group, kind) >= 1
    }
  }

  nobody_counts_twice(board, matrix, rosters)
}

pub proof fn no_group_has_votes(column: Int, board: Board, matrix: Matrix, rosters: Rosters) {
  require are_exact_on(column, board, matrix, rosters)
  require every group in rosters.groups() { group is none }

  claim every own in board.opinions_on(column) { own.votes() == 0 }

  votes_are_of_members(column, board.opinions_on(column).size, board, matrix, rosters)
}

// All the groups together have no more votes on a statement than there are participants.
pub proof fn nobody_counts_twice(board: Board, matrix: Matrix, rosters: Rosters) {
  require are_exact(board, matrix, rosters)

  claim every column in 0..board.statement_count {
    votes_in(board.opinions_on(column)) <= matrix.rows
  } by {
    votes_are_of_members(column, board.group_count, board, matrix, rosters)
  }
}

proof fn votes_are_of_members(
  column: Int,
  groups: Int,
  board: Board,
  matrix: Matrix,
  rosters: Rosters,
) {
  require 0 <= groups <= board.opinions_on(column).size,
    are_exact_on(column, board, matrix, rosters)
  decreases groups

  claim votes_in(board.opinions_on(column)[..groups]) <= members_below(rosters, groups, matrix.rows)

  if groups > 0 {
    votes_are_of_members(column, groups - 1, board, matrix, rosters)
    members_vote_once(column, groups - 1, matrix.rows, matrix, rosters)
  }
}

proof fn members_vote_once(column: Int, group: Int, rows: Int, matrix: Matrix, rosters: Rosters) {
  require rows >= 0
  decreases rows

  claim matrix.by_hand(rosters, rows, column, group, :agree)
      + matrix.by_hand(rosters, rows, column, group, :disagree)
      + matrix.by_hand(rosters, rows, column, group, :pass)
    <= members_below(rosters, group + 1, rows) - members_below(rosters, group, rows)

  if rows > 0 { members_vote_once(column, group, rows - 1, matrix, rosters) }
}

// How many of the first rows are in one of the first groups.
spec fn members_below(rosters: Rosters, groups: Int, rows: Int) -> Int {
  range_list(0, rows).count(row => rosters.groups().get(row) is some(some(own)) and own < groups)
}

// A statement that nobody has a vote on, such as a merged one, has empty totals.
pub proof fn unseen_columns_count_nothing(board: Board, matrix: Matrix, rosters: Rosters) {
  require are_exact(board, matrix, rosters)

  claim every column in 0..board.statement_count {
    if every row in 0..matrix.rows { matrix.vote_at(row, column) is none } {
      every own in board.opinions_on(column) { own.tally == Tally {} }
    }
  }
}
