fn plain_largest_first(shares: [Percent], least: Percent) -> List<Size> {
  List
    .filled_by(shares.size, index => Size(index))
    .filter(index => shares[index] >= least)
    .sorted_by(index => -shares[index])
}

test "the order is that of a plain, stable sort" (points: List<u16>, bar: u16) {
  shares = points.map(each => Percent.units(each % 10_001)).repeat(2) + [0, 100, 50, 50.01]
  for least in [0, 50.01, Percent.units(bar % 10_001)] {
    expect largest_first(shares, least) == plain_largest_first(shares, least)
  }
}
