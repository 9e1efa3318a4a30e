// These come from the textbook formula, worked to 60 digits and rounded down.
test cautious_share {
  0, 0                           => 0
  0, 50                          => 0
  1, 1                           => 20
  3, 3                           => 42.85
  6, 6                           => 60
  10, 10                         => 71.42
  7, 10                          => 39.13
  70, 100                        => 60.21
  700, 1_000                     => 67.02
  300, 300                       => 98.68
  1, 100_000                     => 0
  12_884_901_887, 12_884_901_887 => 99.99
}

fn textbook_percent(count: Int, votes: Int) -> F64 {
  (p, n) = (F64(count) / F64(votes), F64(votes))
  100.0 * (p + 2.0 / n - 2.0 * (p * (1.0 - p) / n + 1.0 / (n * n)).sqrt()) / (1.0 + 4.0 / n)
}

test "the share is the textbook bound, rounded down" (count: u32, others: u32) {
  votes = Int(count) + others + 1
  lost = textbook_percent(count, votes) - F64(cautious_share(count, votes))
  expect -1e-9 < lost < 0.01 + 1e-9
}

test "one more vote in favor never lowers the share, and one against never raises it" {
  for votes in 0..120 {
    for count in 0..=votes {
      share = cautious_share(count, votes)
      expect cautious_share(count, votes + 1) <= share <= cautious_share(count + 1, votes + 1)
    }
  }
}

test "a share is surely over just those that are below it" (count: u32, others: u32, points: u16) {
  votes = Int(count) + others
  share = cautious_share(count, votes)
  for bar in [Percent.units(points % 10_000), share, max(share - 0.01, 0)] {
    expect is_surely_over(count, votes, bar) == (share > bar)
  }
}

test "the shortcut for small samples agrees with the full search, up to its limit" {
  votes = each(1, 2, 12, 100, 40_000, small_sample - 1, small_sample)
  for step in 0..=200 {
    count = votes * step / 200
    share = cautious_share(count, votes)
    expect share.units == search(count, votes)
    expect not is_surely_over(count, votes, share)
    expect share == 0 or is_surely_over(count, votes, share - 0.01)
  }
}
