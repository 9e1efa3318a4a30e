import common_ground { Percent, Problem, Rules, make_rules }

test "settings that are in range give rules with just those values" {
  expect make_rules(1, 0.01, 0) == Rules { min_votes: 1, min_support: 0.01, opening_statements: 0 }
  expect make_rules(10, 99.99, 1_000_000)
    == Rules { min_votes: 10, min_support: 99.99, opening_statements: 1_000_000 }

  most = Int.max_value()
  expect make_rules(most, 60, most) == Rules { min_votes: most, opening_statements: most }
}

test "the first setting that's out of range is refused" {
  expect make_rules(0, 60, 10) fails :bad_min_votes(0)
  expect make_rules(0, 100, -1) fails :bad_min_votes(0)
  expect make_rules(10, 100, 10) fails :bad_min_support(100)
  expect make_rules(10, 0, 10) fails :bad_min_support(0)
  expect make_rules(10, 150, -1) fails :bad_min_support(150)
  expect make_rules(10, 60, -1) fails :bad_opening_statements(-1)
}

test "a refusal names the setting and its value" {
  expect "{Problem.bad_min_votes(0)}" == "the required votes must be at least 1, not 0"
  expect "{Problem.bad_min_support(100)}"
    == "the required support must be above 0% and below 100%, not 100.00%"
  expect "{Problem.bad_min_support(Percent.units(Int.min_value()))}".ends_with(
    "not -92233720368547758.08%"
  )
  expect "{Problem.bad_opening_statements(-1)}"
    == "the number of opening statements must be at least 0, not -1"
}
