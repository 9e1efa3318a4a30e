// Totals each group's packed votes with vector bit counts.

import ./block { Block, Sparse, block_rows }
import ./tile { Tile, blank, lanes }
import ./votes { Tally }

// A panel is as many groups as fit in a vector, if each has a lane for each kind of vote.
const kinds = 3
const panel_groups = lanes / kinds

// For each group on a panel, a bit for each of its rows in a block.
type Members = [u32; panel_groups]

const nobody: Members = [0; panel_groups]

// One group's votes on the columns of one tile.
type TileSums { agree: Tile = blank, disagree: Tile = blank, pass: Tile = blank }

// A dense block is counted 16 columns at a time, into `by_group`. A sparse one's columns are too
// scattered for that, so it's counted a panel at a time, into `by_panel`.
pub type Counter {
  members: List<Members>,
  by_group: List<List<TileSums>>,
  by_panel: List<List<Tile>>,
}

pub fn Counter.new(columns: Size, group_count: Size) -> Counter {
  panels = group_count.ceil_div(panel_groups)
  Counter {
    members: List.filled(panels, nobody),
    by_group: List.filled_by(group_count, _ => List.filled(columns.ceil_div(lanes), TileSums {})),
    by_panel: List.filled_by(panels, _ => List.filled(columns, blank)),
  }
}

// Counts the first `rows` of a block, apart from those that have no group.
pub fn Counter.add(edit self, block: Block, rows: Size, group_of: fn(Size) -> Size?) {
  require rows <= block_rows

  for row in 0..rows {
    group = group_of(row) else continue
    @members[group / panel_groups][group % panel_groups] |= u32(1) << row
  }

  for panel, edit members in @members {
    if members == nobody { continue }
    match block {
      :sparse(sparse) => count_sparse(sparse, members, edit @by_panel[panel])
      :dense(tiles) => {
        for seat, own in members {
          if own != 0 {
            count_dense(tiles, own, edit @by_group[panel * panel_groups + seat])
          }
        }
      }
    }

    members = nobody
  }
}

pub fn Counter.tally(self, column: Size, group: Size) -> Tally {
  dense = @by_group[group][column / lanes]
  sparse = @by_panel[group / panel_groups][column][kinds * (group % panel_groups)..]
  Tally {
    agree: dense.agree[column % lanes] + sparse[0],
    disagree: dense.disagree[column % lanes] + sparse[1],
    pass: dense.pass[column % lanes] + sparse[2],
  }
}

simd fn count_dense(tiles: [Tile], members: u32, edit sums: [TileSums]) {
  require tiles.size <= sums.size

  for at in 0..tiles.size {
    for k in 0..lanes {
      (yes, no) = (tiles[at][k] & members, (tiles[at][k] >> block_rows) & members)
      sums[at].agree[k] += u32((yes & ~no).count_ones())
      sums[at].disagree[k] += u32((no & ~yes).count_ones())
      sums[at].pass[k] += u32((yes & no).count_ones())
    }
  }
}

// A lane counts a bit only if its partner, in the word's other half, is clear. For passes it has to
// be set instead.
const wants_clear: Tile = partner_flips()

fn partner_flips() -> Tile {
  var flips = blank
  for k in 0..lanes {
    flips[k] = if k % kinds == 2 { 0 } else { u32.max_value() }
  }

  flips
}

simd fn count_sparse(sparse: Sparse, members: Members, edit sums: [Tile]) {
  var spread = blank
  for seat, rows in members {
    spread[kinds * seat] = rows
    spread[kinds * seat + 1] = rows << block_rows
    spread[kinds * seat + 2] = rows
  }

  var counted = blank, flips = blank
  for k in 0..lanes { (counted[k], flips[k]) = (spread[k], wants_clear[k]) }

  words = sparse.words[..]
  var walk = sparse.layout.walk()
  while walk.next(sparse.layout) is some((column, at)) {
    invariant walk.is_on(sparse.layout)

    word = words[at]
    partners = word.rotate_left(block_rows)
    var sum = sums[column]
    for k in 0..lanes {
      sum[k] += u32((word & counted[k] & (partners ^ flips[k])).count_ones())
    }

    sums[column] = sum
  }
}
