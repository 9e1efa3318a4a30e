// A board with any tallies, even those that would take too long to vote for. `tally_of` takes
// a statement and a group. Every voter has a group.
pub fn board_of(
  statement_count: Size,
  group_count: Size,
  tally_of: fn(Size, Size) -> Tally,
) -> Board {
  opinions = List.filled_by(statement_count * group_count, at => {
    Opinion.new(tally_of(at / group_count, at % group_count))
  })

  voters = opinions.chunks(group_count).map(run => u32(run.sum(own => Int(own.votes()))))
  var statuses = Statuses.new()
  for _ in 0..statement_count { statuses.add_statement() }
  Board { group_count, statement_count, opinions, voters, statuses }
}
