// Totals each group's packed votes, a block at a time.

import ./block { Block, block_rows, vote_in }
import ./panel { Members, Panel, cast_by, nobody, panel_groups }
import ./rosters { Rosters }
import ./votes { Tally, Vote, max_count }

// It has been given the blocks of this many `rows`. `members` is only used during `add`.
pub type Counter {
  pub readonly columns: Size,
  pub readonly group_count: Size,
  pub readonly rows: Size = 0,
  members: List<Members>,
  panels: List<Panel>,
}
  claim @members.size == @panels.size and @panels.size * panel_groups >= @group_count
  claim every members in @members { members == nobody }
  claim @rows <= max_count and every panel in @panels { panel.is_within(@rows) }
  claim every number, panel in @panels { panel.has_shape(@columns, seats_on(number, @group_count)) }

spec fn seats_on(panel: Int, group_count: Int) -> Int {
  min(panel_groups, group_count - panel * panel_groups)
}

// How many votes of one kind it has counted so far.
pub spec fn Counter.total(self, column: Int, group: Int, kind: Vote) -> Int {
  opaque
  panel = @panels.get(group / panel_groups) else return 0
  panel.total(column, group % panel_groups, kind)
}

// The same for a group's rows, in the block that starts at row `first`.
pub spec fn cast_by_group(rosters: Rosters, group: Int, first: Int, word: u32, kind: Vote) -> Int {
  opaque
  range_list(0, block_rows)
    .count(row => rosters.is_in(first + row, group) and vote_in(word, row) == kind)
}

pub fn Counter.new(columns: Size, group_count: Size) -> Counter {
  claim result.columns == columns and result.group_count == group_count and result.rows == 0
  claim every column in 0..columns {
    every group in 0..group_count {
      every kind: Vote { result.total(column, group, kind) == 0 }
    }
  }

  panels = List.filled_by(group_count.ceil_div(panel_groups), number => {
    Panel.new(columns, min(panel_groups, group_count - number * panel_groups))
  })

  Counter { columns, group_count, members: List.filled(panels.size, nobody), panels }
}

// Counts the next block, apart from the rows that have no group.
pub fn Counter.add(edit self, block: Block, rosters: Rosters) {
  proved require block.fits(@columns) and rosters.group_count() == @group_count
  proved require @rows + block_rows <= max_count

  claim @rows == old @rows + block_rows
  claim every column in 0..@columns {
    every group in 0..@group_count {
      every kind: Vote {
        @total(column, group, kind)
          == (old self).total(column, group, kind)
            + cast_by_group(rosters, group, old @rows, block.word_at(column), kind)
      }
    }
  }

  find_members(rosters, @rows, edit @members)
  add_to_each(edit @panels, block, @members)
  prove every column in 0..@columns {
    every group in 0..@group_count {
      every kind: Vote {
        cast_by(@members[group / panel_groups][group % panel_groups], block.word_at(column), kind)
          == cast_by_group(rosters, group, @rows, block.word_at(column), kind)
      }
    }
  } by {
    masking_a_group(
      @members[group / panel_groups][group % panel_groups],
      rosters,
      group,
      @rows,
      block.word_at(column),
      kind,
    )
  }

  @members.fill(nobody)
  @rows += block_rows
}

fn find_members(rosters: Rosters, first: Size, edit members: [Members]) {
  proved require members.size * panel_groups >= rosters.group_count()
  proved require every panel in members { panel == nobody }

  claim every number, panel in members {
    every seat in 0..panel_groups {
      are_rows_of(panel[seat], rosters, number * panel_groups + seat, first)
        and panel[seat] < 1 << block_rows
        and (number * panel_groups + seat < rosters.group_count() or panel[seat] == 0)
    }
  }

  for row in 0..min(block_rows, rosters.participant_count() - first) {
    invariant every number, panel in members {
      every seat in 0..panel_groups {
        group = number * panel_groups + seat
        panel[seat] < 1 << block_rows
          and (group < rosters.group_count() or panel[seat] == 0)
          and every k in 0..block_rows {
            has_bit32(panel[seat], k) == (k < row and rosters.is_in(first + k, group))
          }
      }
    }

    group = rosters.group_of(first + row) else continue
    members[group / panel_groups][group % panel_groups] |= u32(1) << row
  }
}

spec fn are_rows_of(rows: u32, rosters: Rosters, group: Int, first: Int) -> Bool {
  every row in 0..block_rows { has_bit32(rows, row) == rosters.is_in(first + row, group) }
}

fn add_to_each(edit panels: [Panel], block: Block, members: [Members]) {
  proved require members.size == panels.size
  proved require every number, panel in panels { panel.can_add(block, members[number]) }

  claim every number, panel in panels {
    panel.has_added((old panels)[number], block, members[number])
  }

  for number in 0..panels.size { panels[number].add(block, members[number]) }
}

pub fn Counter.tally(self, column: Size, group: Size) -> Tally {
  require column < @columns, group < @group_count

  claim every kind: Vote { result.of(kind) == @total(column, group, kind) }

  @panels[group / panel_groups].tally(column, group % panel_groups)
}

proof fn masking_a_group(
  rows: u32,
  rosters: Rosters,
  group: Int,
  first: Int,
  word: u32,
  kind: Vote,
) {
  claim if are_rows_of(rows, rosters, group, first) {
    cast_by(rows, word, kind) == cast_by_group(rosters, group, first, word, kind)
  }
}
