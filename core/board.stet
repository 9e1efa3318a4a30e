// Keeps the latest count up to date, so that a question doesn't have to wait for a new one.

import ./votes { Tally, Vote }

// It has each statement's tallies in turn, one for each group.
pub type Board {
  pub readonly group_count: Size,
  pub readonly statement_count: Size,
  tallies: List<Tally>,
}

pub fn Board.new(group_count: Size, take tallies: List<Tally>) -> Board {
  Board { group_count, statement_count: tallies.size / group_count, tallies }
}

pub fn Board.add_statement(edit self) {
  @tallies.grow_by(@group_count, Tally {})
  @statement_count += 1
}

pub fn Board.tallies(self) -> List<List<Tally>> {
  List.filled_by(@statement_count, at => copy @tallies[at * @group_count..(at + 1) * @group_count])
}

// Takes one vote out of a tally, and puts another in.
pub fn Board.replace(edit self, statement: Size, group: Size, before: Vote?, after: Vote?) {
  edit tally = @tallies[statement * @group_count + group]
  tally = tally.replacing(before, after)
}
