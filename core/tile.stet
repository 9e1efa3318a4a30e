// A vector of words, which is how votes are stored and counted.

import masks

// A tile has a lane for each of 16 columns.
pub const lanes = 16
pub type Tile = [u32; lanes]

pub const blank: Tile = [0; lanes]

// A column's word. The columns past the last tile are blank.
pub spec fn word_in(tiles: [Tile], column: Int) -> u32 {
  if 0 <= column < tiles.size * lanes { tiles[column / lanes][column % lanes] } else { 0 }
}

// Returns a bit for each lane that has any of the mask's bits.
pub inline fn lanes_with(tile: Tile, mask: u32) -> u64 {
  claim result < 1 << lanes
  claim every k in 0..64 { has_bit(result, k) == (k < lanes and tile[k] & mask != 0) }

  var words = blank
  for k in 0..lanes { words[k] = tile[k] }
  masks.bitmask_x16(k => words[k] & mask != 0)
}
