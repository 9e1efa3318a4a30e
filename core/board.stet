// Keeps the latest count up to date, so that a question doesn't have to wait for a new one.

import ./opinion { Opinion }
import ./votes { Tally, Vote }

// It has each statement's opinions in turn, one for each group.
pub type Board {
  pub readonly group_count: Size,
  pub readonly statement_count: Size,
  opinions: List<Opinion>,
  pub readonly is_as_counted: Bool = true,
} where group_count >= 1

// `tally_of` takes a statement and a group.
pub fn Board.new(
  statement_count: Size,
  group_count: Size,
  tally_of: fn(Size, Size) -> Tally,
) -> Board {
  var opinions = List<Opinion>()
  opinions.reserve(statement_count * group_count)
  for statement in 0..statement_count {
    for group in 0..group_count { opinions.push(Opinion.new(tally_of(statement, group))) }
  }

  Board { group_count, statement_count, opinions }
}

pub fn Board.add_statement(edit self) {
  @opinions.grow_by(@group_count, Opinion.new(Tally {}))
  @statement_count += 1
}

// Each group's opinion of a statement.
pub fn Board.on(self, statement: Size) -> [Opinion] {
  require statement < @statement_count

  @opinions[statement * @group_count..][..@group_count]
}

// Takes one vote out of a tally and puts another in, and returns the opinion as it was.
pub inline fn Board.adjust(
  edit self,
  statement: Size,
  group: Size,
  before: Vote?,
  after: Vote?,
) -> Opinion {
  @is_as_counted = false
  edit own = @opinions[statement * @group_count + group]
  changed = Opinion.new(own.tally.replacing(before, after))
  replace(edit own, changed)
}
