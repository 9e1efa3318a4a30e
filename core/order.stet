// Puts statements in order of a share. That has only 14 bits, so two passes of a radix sort do it.

import ./share { Percent }

// A list has at most 2^48 items, so a position in one fits below a share.
pub const index_limit = 1 << 48

const digits = 128

// Returns the statements whose share is at least `least`, largest first. Of two that tie, the older
// comes first.
pub inline fn largest_first(
  statements: Size,
  least: Percent,
  share_of: fn(Size) -> Percent,
) -> List<Size> {
  var keys = List.filled(statements, u64(0)), kept = 0
  for index in 0..statements {
    own = share_of(index)
    keys[kept] = u64((100 - own).units * index_limit + index)
    kept += Int(own >= least)
  }

  sorted_indexes(keys[..kept])
}

fn sorted_indexes(keys: [u64]) -> List<Size> {
  var low = Places {}, high = Places {}
  for key in keys {
    low.next[low_digit(key)] += 1
    high.next[high_digit(key)] += 1
  }

  low.lay_out()
  high.lay_out()

  var halfway = List.filled(keys.size, u64(0)), indexes = List<Size>.filled(keys.size, 0)
  for key in keys { halfway[low.take_next(low_digit(key))] = key }
  for key in halfway {
    indexes[high.take_next(high_digit(key))] = Size(key % index_limit)
  }

  indexes
}

type Digit = Int where 0 <= it < digits

fn low_digit(key: u64) -> Digit { Int(key / index_limit % digits) }
fn high_digit(key: u64) -> Digit { Int(key / (index_limit * digits)) }

// Where the next key with each digit goes. Until `lay_out`, it's how many keys have that digit.
type Places { next: [Int; digits] = [0; digits] }

inline fn Places.lay_out(edit self) {
  var taken = 0
  for edit place in @next { taken += replace(edit place, taken) }
}

inline fn Places.take_next(edit self, digit: Digit) -> Int {
  place = @next[digit]
  @next[digit] = place + 1
  place
}
