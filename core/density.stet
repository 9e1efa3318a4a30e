// Decides when a block is dense, and when it's sparse. No answer depends on this, only time and
// memory.
//
// A dense block is faster, but takes room for unseen statements too, and anyone can post those.
// A block starts dense, and can change form at just three moments: when a vote has no word to go
// in, when a merge moves a vote, and when the block stops being busy.

import ./block { Block }
import ./layout { Layout }
import ./tile { Tile, lanes }

// The latest arrivals are likely to be voting still, so this many of the last blocks are busy.
pub const busy_blocks = 8

// A block earns its room a page of columns at a time.
const page_tiles = 64
const page_columns = page_tiles * lanes

pub fn is_busy(number: Size, block_count: Size) -> Bool { number >= block_count - busy_blocks }

// The block that stops being busy when another is added after this many.
pub fn next_to_go_idle(block_count: Size) -> Size? { Size.of(block_count - busy_blocks) }

// A vote in a column that already has a word changes no form. Otherwise its owner is likely to go
// on voting, so the block is dense if it's busy or has earned the room.
pub inline fn is_dense_after_vote(block: Block, column: Size, is_busy_block: Bool) -> Bool {
  may_be_dense = is_busy_block or has_earned_room(block, column)
  match block {
    :dense(_) => may_be_dense
    :sparse(sparse) => may_be_dense and sparse.layout.position(column) is none
  }
}

// A merge may reach every block, and making them all dense would take many times the memory. So a
// sparse block stays sparse. A dense one, busy or not, has to have earned the room, and may at most
// double.
pub inline fn is_dense_after_merge(block: Block, column: Size) -> Bool {
  :dense(tiles) = block else return false
  column / lanes < 2 * tiles.size and has_earned_room(block, column)
}

// A block that's no longer busy becomes sparse if that would save over a third of its words.
pub fn stays_dense_when_idle(tiles: [Tile], used_words: Size) -> Bool {
  3 * used_words >= 2 * tiles.size * lanes
}

// To reach a new page, a block needs as many words with a vote as there are tiles before that page.
simd fn has_earned_room(block: Block, column: Size) -> Bool {
  match block {
    :dense(tiles) => {
      is_new_page = tiles.size <= tiles_before_page_of(column)
      not is_new_page or Layout.of(tiles).size >= tiles_before_page_of(column)
    }

    // Every page is new to a sparse block, and it has to reach its own last column too.
    :sparse(sparse) => {
      furthest = max(column, sparse.layout.width() - 1)
      sparse.layout.size >= tiles_before_page_of(furthest)
    }
  }
}

fn tiles_before_page_of(column: Size) -> Size { column / page_columns * page_tiles }
