// Puts statements in order of a share.

import ./share { Percent }

// Returns the statements whose share is at least `least`, largest first. Of two that tie, the older
// comes first.
pub fn largest_first(shares: [Percent], least: Percent) -> List<Size> {
  claim result.size == shares.count(share => share >= least)
  claim every index in result { index < shares.size and shares[index] >= least }
  claim every index, share in shares { share < least or result.has(index) }
  claim every later in 0..result.size {
    every earlier in 0..later {
      (first, second) = (result[earlier], result[later])
      goes_before(shares[first], first, shares[second], second)
    }
  }

  var indexes = List<Size>()
  indexes.reserve(shares.size)
  for index, share in shares {
    invariant every later in 0..indexes.size {
      every earlier in 0..later { indexes[earlier] < indexes[later] }
    }

    if share >= least { indexes.push(index) }
  }

  // Flipping the bits reverses the order, and can't overflow as a minus could.
  indexes.sort_by_int(index => ~shares[index].units)
  indexes
}

// The larger share goes first, and then the older statement.
pub spec fn goes_before(
  share: Percent,
  index: Int,
  other_share: Percent,
  other_index: Int,
) -> Bool {
  share > other_share or share == other_share and index < other_index
}
