// Totals a few groups' packed votes with vector bit counts.

part proofs/bit_counts

import ./block { Block, Sparse, block_rows, vote_in }
import ./tile { Tile, blank, lanes, word_in }
import ./votes { Tally, Vote, max_count }

// A panel is as many groups as fit in a vector, if each has a lane for each kind of vote.
const kinds = 3
pub const panel_groups = lanes / kinds

// For each group on a panel, a bit for each of its rows in a block.
pub type Members = [u32; panel_groups]

pub const nobody: Members = [0; panel_groups]

// One group's votes on the columns of one tile.
type TileSums { agree: Tile = blank, disagree: Tile = blank, pass: Tile = blank }

// A dense block is counted 16 columns at a time, into `by_group`. A sparse one's columns are too
// scattered for that, so it's counted for the whole panel at once, into `by_column`.
pub type Panel { by_group: List<List<TileSums>>, by_column: List<Tile> }
  claim @by_group.size <= panel_groups
  claim every sums in @by_group { sums.size == (@by_column.size + lanes - 1) / lanes }

pub spec fn Panel.has_shape(self, columns: Int, seats: Int) -> Bool {
  @by_column.size == columns and @by_group.size == seats
}

pub spec fn Panel.total(self, column: Int, seat: Int, kind: Vote) -> Int {
  opaque
  sums = @by_group.get(seat) else return 0
  dense_total(sums, column, kind) + sparse_total(@by_column, column, seat, kind)
}

// No total is over the limit, and nor is any lane, even a spare one.
pub spec fn Panel.is_within(self, limit: Int) -> Bool {
  opaque
  (every sums in @by_group { dense_is_within(sums, limit) })
    and sparse_is_within(@by_column, limit)
    and every column in 0..@by_column.size {
      every seat in 0..@by_group.size {
        every kind: Vote { @total(column, seat, kind) <= limit }
      }
    }
}

spec fn dense_is_within(sums: [TileSums], limit: Int) -> Bool {
  every column in 0..sums.size * lanes {
    every kind: Vote { dense_total(sums, column, kind) <= limit }
  }
}

spec fn sparse_is_within(sums: [Tile], limit: Int) -> Bool {
  every sum in sums {
    every lane in 0..lanes { sum[lane] <= limit }
  }
}

spec fn dense_total(sums: [TileSums], column: Int, kind: Vote) -> Int {
  if 0 <= column < sums.size * lanes { sums[column / lanes].of(kind)[column % lanes] } else { 0 }
}

spec fn TileSums.of(self, kind: Vote) -> Tile {
  match kind {
    :agree => @agree
    :disagree => @disagree
    :pass => @pass
  }
}

spec fn sparse_total(sums: [Tile], column: Int, seat: Int, kind: Vote) -> Int {
  if not (0 <= column < sums.size and 0 <= seat < panel_groups) { return 0 }
  sums[column][kinds * seat + Int(kind)]
}

// How many of some rows have this kind of vote in a word, counted one at a time.
pub spec fn cast_by(rows: u32, word: u32, kind: Vote) -> Int {
  opaque

  claim 0 <= result <= block_rows

  range_list(0, block_rows).count(row => has_bit32(rows, row) and vote_in(word, row) == kind)
}

pub fn Panel.new(columns: Size, seats: Size) -> Panel {
  require seats <= panel_groups

  claim result.has_shape(columns, seats) and result.is_within(0)
  claim every column in 0..columns {
    every seat in 0..seats {
      every kind: Vote { result.total(column, seat, kind) == 0 }
    }
  }

  Panel {
    by_group: List.filled_by(seats, _ => List.filled(columns.ceil_div(lanes), TileSums {})),
    by_column: List.filled(columns, blank),
  }
}

pub spec fn Panel.can_add(self, block: Block, members: Members) -> Bool {
  block.fits(@by_column.size)
    and @is_within(max_count - block_rows)
    and every seat in 0..panel_groups {
      members[seat] < 1 << block_rows and (seat < @by_group.size or members[seat] == 0)
    }
}

pub spec fn Panel.has_added(self, former: Panel, block: Block, members: Members) -> Bool {
  @has_shape(former.by_column.size, former.by_group.size)
    and (every limit: Size {
      if former.is_within(limit) { @is_within(limit + block_rows) }
    })
    and every column in 0..@by_column.size {
      every seat in 0..min(@by_group.size, panel_groups) {
        every kind: Vote {
          @total(column, seat, kind)
            == former.total(column, seat, kind)
              + cast_by(members[seat], block.word_at(column), kind)
        }
      }
    }
}

pub inline fn Panel.add(edit self, block: Block, members: Members) {
  proved require @can_add(block, members)

  claim @has_added(old self, block, members)

  proof blanks_add_nothing()
  if members == nobody { return }
  match block {
    :sparse(sparse) => count_sparse(sparse, members, edit @by_column)
    :dense(tiles) => {
      for seat in 0..@by_group.size {
        invariant every done in 0..seat {
          has_added_tiles(@by_group[done], (old @by_group)[done], tiles, members[done])
        }

        invariant every later in seat..@by_group.size {
          identical(@by_group[later], (old @by_group)[later])
        }

        if members[seat] != 0 { count_dense(tiles, members[seat], edit @by_group[seat]) }
      }
    }
  }
}

pub fn Panel.tally(self, column: Size, seat: Size) -> Tally {
  proved require column < @by_column.size and seat < @by_group.size and @is_within(max_count)

  claim every kind: Vote { result.of(kind) == @total(column, seat, kind) }

  dense = @by_group[seat][column / lanes]
  sparse = @by_column[column][kinds * seat..]
  Tally {
    agree: dense.agree[column % lanes] + sparse[0],
    disagree: dense.disagree[column % lanes] + sparse[1],
    pass: dense.pass[column % lanes] + sparse[2],
  }
}

simd fn count_dense(tiles: [Tile], members: u32, edit sums: [TileSums]) {
  require tiles.size <= sums.size
  proved require members < 1 << block_rows and dense_is_within(sums, max_count - block_rows)

  claim has_added_tiles(sums, old sums, tiles, members)

  for at in 0..tiles.size {
    invariant every done in 0..at {
      sums[done].has_added((old sums)[done], tiles[done], members, lanes)
    }

    for k in 0..lanes {
      invariant sums[at].has_added((old sums)[at], tiles[at], members, k)

      (yes, no) = (tiles[at][k] & members, (tiles[at][k] >> block_rows) & members)
      proof counting_by_halves(members, tiles[at][k])

      // This lane is still as it was on entry, so it has room for a block's votes.
      prove sums[at].agree[k] == dense_total(old sums, at * lanes + k, :agree)
        and sums[at].disagree[k] == dense_total(old sums, at * lanes + k, :disagree)
        and sums[at].pass[k] == dense_total(old sums, at * lanes + k, :pass)
      sums[at].agree[k] += u32((yes & ~no).count_ones())
      sums[at].disagree[k] += u32((no & ~yes).count_ones())
      sums[at].pass[k] += u32((yes & no).count_ones())
    }
  }

  proof blanks_add_nothing()
}

spec fn has_added_tiles(sums: [TileSums], former: [TileSums], tiles: [Tile], members: u32) -> Bool {
  sums.size == former.size and every column in 0..sums.size * lanes {
    every kind: Vote {
      dense_total(sums, column, kind)
        == dense_total(former, column, kind) + cast_by(members, word_in(tiles, column), kind)
    }
  }
}

// The lanes below `end` have gained the members' votes, and the rest are as they were.
spec fn TileSums.has_added(self, former: TileSums, tile: Tile, members: u32, end: Int) -> Bool {
  every k in 0..lanes {
    every kind: Vote {
      @of(kind)[k] == former.of(kind)[k] + if k < end { cast_by(members, tile[k], kind) } else { 0 }
    }
  }
}

// A lane counts a bit only if its partner, in the word's other half, is clear. For passes it has to
// be set instead.
const wants_clear: Tile = partner_flips()

fn partner_flips() -> Tile {
  var flips = blank
  for k in 0..lanes {
    flips[k] = if k % kinds == 2 { 0 } else { u32.max_value() }
  }

  flips
}

simd fn count_sparse(sparse: Sparse, members: Members, edit sums: [Tile]) {
  proved require Block.sparse(sparse).fits(sums.size)
  proved require sparse_is_within(sums, max_count - block_rows)
  proved require every seat in 0..panel_groups { members[seat] < 1 << block_rows }

  claim every column, sum in sums {
    has_added_word(sum, (old sums)[column], sparse.word_at(column), members)
  }

  spread = spread_over_lanes(members)
  var counted = blank, flips = blank
  for k in 0..lanes { (counted[k], flips[k]) = (spread[k], wants_clear[k]) }

  words = sparse.words[..]
  var walk = sparse.layout.walk()
  proof blanks_add_nothing()
  for taken in 0..sparse.layout.size {
    invariant walk.is_on(sparse.layout) and walk.has_taken(taken, sparse.layout)
    invariant every each, sum in sums {
      if each < walk.passed {
        has_added_word(sum, (old sums)[each], sparse.word_at(each), members)
      } else {
        identical(sum, (old sums)[each])
      }
    }

    (column, at) = walk.next(sparse.layout) else break
    word = words[at]
    partners = word.rotate_left(block_rows)
    prove every seat in 0..panel_groups {
      every kind: Vote {
        lane = kinds * seat + Int(kind)
        lane_count(word, spread[lane], wants_clear[lane]) == cast_by(members[seat], word, kind)
      }
    } by {
      counting_by_partners(members[seat], word)
    }

    prove every lane in 0..lanes {
      lane_count(word, spread[lane], wants_clear[lane]) <= block_rows
    } by {
      if lane < kinds * panel_groups { counting_by_partners(members[lane / kinds], word) }
    }

    var sum = sums[column]
    for k in 0..lanes {
      invariant every lane in 0..lanes {
        sum[lane]
          == sums[column][lane]
            + if lane < k { lane_count(word, spread[lane], wants_clear[lane]) } else { 0 }
      }

      ones = (word & counted[k] & (partners ^ flips[k])).count_ones()
      prove ones == lane_count(word, spread[k], wants_clear[k])
      sum[k] += u32(ones)
    }

    sums[column] = sum
  }
}

// Gives each lane the bits that it counts.
inline fn spread_over_lanes(members: Members) -> Tile {
  proved require every seat in 0..panel_groups { members[seat] < 1 << block_rows }

  claim every seat in 0..panel_groups {
    result[kinds * seat] == members[seat]
      and result[kinds * seat + 1] == members[seat] <<% block_rows
      and result[kinds * seat + 2] == members[seat]
  }

  claim every spare in kinds * panel_groups..lanes { result[spare] == 0 }

  var spread = blank
  for seat, rows in members {
    spread[kinds * seat] = rows
    spread[kinds * seat + 1] = rows << block_rows
    spread[kinds * seat + 2] = rows
  }

  spread
}

spec fn lane_count(word: u32, counted: u32, flip: u32) -> Int {
  opaque
  (word & counted & (word.rotate_left(block_rows) ^ flip)).count_ones()
}

spec fn has_added_word(sum: Tile, former: Tile, word: u32, members: Members) -> Bool {
  (every lane in 0..lanes { sum[lane] <= former[lane] + block_rows })
    and every seat in 0..panel_groups {
      every kind: Vote {
        lane = kinds * seat + Int(kind)
        sum[lane] == former[lane] + cast_by(members[seat], word, kind)
      }
    }
}
