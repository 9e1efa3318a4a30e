// Works out how large a share of a group a sample of its votes can vouch for.
//
// The answer is the low end of a Wilson score interval. It's settled in integers, so that a
// rounding error can't carry a statement over a threshold.

import ./votes { VoteCount }

pub type Percent = Decimal(2)

// A share in Percent's units, which are hundredths of a percent.
type BasisPoints = Int where 0 <= it <= whole

const whole = 10_000

// Two standard errors make an interval of about 95%.
const z = 2

// With fewer votes than this, the Wilson test fits in 64 bits.
const small_sample = 1 << 18

type SmallCount = Int where 0 <= it < small_sample

// The largest share that `count` out of `votes` exceeds by two standard errors. So 3 of 3 gives
// 42.85%, and 300 of 300 gives 98.68%.
pub inline fn cautious_share(count: VoteCount, votes: VoteCount) -> Percent {
  require count <= votes

  claim 0 <= result < 100
  claim if count == 0 { result == 0 }
  claim clears(count, votes, result.units) and not clears(count, votes, result.units + 1)
  claim never panics

  // Allowing for a small sample never makes a share look larger than it was.
  claim result.units * votes <= 10_000 * count
  claim if result > 50 { 2 * count > votes }

  if 0 < votes < small_sample {
    guess = estimate(count, votes)
    if slack(count, votes, guess) >= 0 and slack(count, votes, guess + 1) < 0 {
      return Percent.units(guess)
    }
  }

  Percent.units(search(count, votes))
}

// How far a small sample is past the Wilson test, for a share below 100%. It's negative if it
// fails.
inline fn slack(count: SmallCount, votes: SmallCount, share: BasisPoints) -> Int {
  lead = whole * count - share * votes
  max(lead, 0) * lead - z * z * votes * share * (whole - share)
}

fn search(count: VoteCount, votes: VoteCount) -> BasisPoints {
  require count <= votes

  if count == 0 { return 0 }

  var share = estimate(count, votes)
  while not is_cleared(count, votes, share) { share -= 1 }
  while is_cleared(count, votes, share + 1) { share += 1 }
  share
}

// Whether the cautious share is over this one, which is quicker to say than what it is.
pub inline fn is_surely_over(count: VoteCount, votes: VoteCount, share: Percent) -> Bool {
  require count <= votes, 0 <= share < 100

  claim result == clears(count, votes, share.units + 1)

  next = share.units + 1
  if 0 < votes < small_sample and next < whole { return slack(count, votes, next) >= 0 }
  is_cleared(count, votes, next)
}

// The Wilson score test: count / votes - p >= 2 * sqrt(p * (1 - p) / votes), where p is
// share / 10,000, with the root and the fractions multiplied out. Even a unanimous sample doesn't
// clear 100%, and no sample is needed for 0%.
pub spec fn clears(count: Int, votes: Int, share: Int) -> Bool {
  lead = 10_000 * count - share * votes
  share == 0 or lead > 0 and lead * lead >= 4 * votes * share * (10_000 - share)
}

fn is_cleared(count: VoteCount, votes: VoteCount, share: BasisPoints) -> Bool {
  claim result == clears(count, votes, share)

  lead = whole * count - share * votes
  share == 0 or lead > 0 and i128(lead) * lead >= z * z * votes * share * (whole - share)
}

// Only a starting point for the exact search, so it's clamped to where that may begin.
inline fn estimate(count: VoteCount, votes: VoteCount) -> BasisPoints {
  (k, rest, n) = (F32(count), F32(votes - count), F32(votes))
  margin = (n * (F32(z * z) * k * rest + F32(z * z * z * z / 4) * n)).sqrt()
  scale = F32(whole) / (n * (n + F32(z * z)))
  ((n * (k + F32(z * z / 2)) - margin) * scale).to_int_clamped(0, whole - 1)
}
