// Finds the statements that most of one group agrees with, and most of another disagrees with.

import ./ranking { Rules }
import ./share { Percent, cautious_share }
import ./votes { StatementId, Tally, VoteCount }

// At least `sharpness` of one group agrees and of the other disagrees, allowing for their samples.
pub data Division {
  statement: StatementId,
  sharpness: Percent,
  agreeing_group: Size,
  disagreeing_group: Size,
  tallies: List<Tally>,
}

// Returns the sharpest first. Of two that tie, the older statement comes first.
pub fn sharpest(tallies: [List<Tally>], rules: Rules) -> List<Division> {
  claim every entry in result {
    is_real(entry, rules) and tallies.get(Int(entry.statement)) == entry.tallies
  }

  claim every at in 1..result.size { result[at - 1].sharpness >= result[at].sharpness }

  var found = List<Division>()
  for index, groups in tallies {
    if division(StatementId(index), groups, rules) is some(entry) { found.push(entry) }
  }

  found.sort_by(entry => -entry.sharpness)
  found
}

fn division(statement: StatementId, tallies: [Tally], rules: Rules) -> Division? {
  claim if result is some(entry) {
    is_real(entry, rules) and entry.statement == statement and entry.tallies == tallies
  }

  (disagreeing_group, opposed) = try strongest_majority(tallies, rules, tally => tally.disagree)
  (agreeing_group, in_favor) = try strongest_majority(tallies, rules, tally => tally.agree)
  sharpness = min(in_favor, opposed)
  Division { statement, sharpness, agreeing_group, disagreeing_group, tallies }
}

// Of the groups with enough votes, the one where this side has the largest share, if that's over
// half.
inline fn strongest_majority(
  tallies: [Tally],
  rules: Rules,
  side: fn(Tally) -> VoteCount,
) -> (Size, Percent)? {
  var best: (Size, Percent)? = none
  for group, tally in tallies {
    invariant if best is some((leader, _)) {
      leader < group
        and tallies[leader].votes() >= rules.min_votes
        and 2 * side(tallies[leader]) > tallies[leader].votes()
    }

    if tally.votes() < rules.min_votes { continue }
    share = cautious_share(side(tally), tally.votes())
    if share > (best?.1 else 50) { best = (group, share) }
  }

  best
}

// In plain counts, two groups with enough votes have opposite majorities. Only votes to disagree
// make a group an opponent, so passes and unseen statements can't.
pub spec fn is_real(entry: Division, rules: Rules) -> Bool {
  entry.agreeing_group != entry.disagreeing_group
    and entry.tallies.get(entry.agreeing_group) is some(ayes)
    and entry.tallies.get(entry.disagreeing_group) is some(noes)
    and ayes.agree > ayes.disagree + ayes.pass
    and noes.disagree > noes.agree + noes.pass
    and ayes.votes() >= rules.min_votes
    and noes.votes() >= rules.min_votes
}
