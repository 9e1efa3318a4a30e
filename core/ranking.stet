// Ranks statements by their weakest group support, and decides which are common ground.

import ./share { Percent, cautious_share }
import ./votes { StatementId, Tally }

// What every group has to reach. A pass counts as a vote, but not as support. No sample can vouch
// for 100%, so asking for that is refused.
pub data Rules { min_votes: Int = 10, min_support: Percent = 60 }
  where min_votes >= 1, 0 < min_support < 100

pub type Verdict = common_ground | too_few_votes | too_little_support

// `support` is the weakest group's, and there's a tally for each group.
pub data Standing {
  statement: StatementId,
  verdict: Verdict,
  support: Percent,
  weakest_group: Size,
  tallies: List<Tally>,
}

// The share of a group that can be said to agree, allowing for the size of its sample.
pub fn support(tally: Tally) -> Percent { cautious_share(tally.agree, tally.votes()) }

pub fn standing(statement: StatementId, tallies: [Tally], rules: Rules) -> Standing {
  require tallies.size >= 1

  claim result.statement == statement and result.tallies == tallies
  claim is_sound(result, rules)

  var weakest_group = 0, least = support(tallies[0])
  for group in 1..tallies.size {
    own = support(tallies[group])
    if own < least { (weakest_group, least) = (group, own) }
  }

  has_enough_votes = tallies.all(tally => tally.votes() >= rules.min_votes)
  verdict = decide(has_enough_votes, least >= rules.min_support)
  Standing { statement, verdict, support: least, weakest_group, tallies }
}

table decide(has_enough_votes: Bool, has_enough_support: Bool) -> Verdict {
  false | _     => :too_few_votes
  true  | false => :too_little_support
  true  | true  => :common_ground
}

// Returns every statement, best supported first. Of two that tie, the older comes first.
pub fn rank(tallies: [List<Tally>], rules: Rules) -> List<Standing> {
  claim result.size == tallies.size
  claim every entry in result {
    is_sound(entry, rules) and tallies.get(Int(entry.statement)) == entry.tallies
  }

  claim every index in 0..tallies.size {
    any entry in result { Int(entry.statement) == index }
  }

  claim every at in 1..result.size { result[at - 1].support >= result[at].support }

  var standings =
    List.filled_by(tallies.size, index => standing(StatementId(index), tallies[index], rules))
  standings.sort_by_int(entry => -entry.support.units)
  standings
}

// Keeps the part of a ranking that's common ground.
pub fn common_ground(ranking: [Standing]) -> List<Standing> {
  ranking.filter(entry => entry.verdict is :common_ground)
}

// A standing has its weakest group's support, and is common ground exactly when every group meets
// the rules.
pub spec fn is_sound(entry: Standing, rules: Rules) -> Bool {
  entry.weakest_group < entry.tallies.size
    and entry.support == support(entry.tallies[entry.weakest_group])
    and (every tally in entry.tallies { entry.support <= support(tally) })
    and (entry.verdict is :common_ground) == every tally in entry.tallies {
      tally.votes() >= rules.min_votes and support(tally) >= rules.min_support
    }
}

// The promise to each group, in plain counts, and whatever the allowance for small samples is.
pub spec fn really_backs(tally: Tally, rules: Rules) -> Bool {
  votes = tally.agree + tally.disagree + tally.pass
  votes >= rules.min_votes and 10_000 * tally.agree >= rules.min_support.units * votes
}
