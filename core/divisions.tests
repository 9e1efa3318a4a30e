import ./board { board_of }
import ./share { cautious_share }

// Tries every pair of groups.
fn plain_sharpness(tallies: [Tally], rules: Rules) -> Percent? {
  var candidates = List<Percent>()
  for ayes in tallies {
    for noes in tallies {
      if min(ayes.votes(), noes.votes()) < rules.min_votes { continue }
      in_favor = cautious_share(ayes.agree, ayes.votes())
      candidates.push(min(in_favor, cautious_share(noes.disagree, noes.votes())))
    }
  }

  candidates.filter(share => share > 50).max()
}

test "no division is missed, and each has the sharpness of its sharpest pair of groups" {
  kinds: List<Tally> = [
    Tally {},
    Tally { agree: 9 },
    Tally { disagree: 9 },
    Tally { pass: 30 },
    Tally { agree: 10 },
    Tally { disagree: 12 },
    Tally { agree: 70, disagree: 25, pass: 5 },
    Tally { agree: 5, disagree: 90, pass: 5 },
    Tally { agree: 45, disagree: 55 },
  ]
  tallies: List<Tally> = [kinds[each(0..9)], kinds[each(0..9)], kinds[each(0..9)]]
  found = sharpest(board_of(1, 3, (_, group) => tallies[group]), Rules {})
  expect found.first()?.sharpness == plain_sharpness(tallies, Rules {})
}
