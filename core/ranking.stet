// Ranks statements by their weakest group support, and decides which are common ground.

import ./board { Board }
import ./opinion { Opinion, tallies_of }
import ./order { goes_before, largest_first }
import ./share { Percent, cautious_share }
import ./votes { StatementId, Tally }

// A list has at most 2^48 items, so a position in one fits below a share.
const index_limit = 1 << 48

// What every group has to reach. A pass counts as a vote, but not as support. No sample can vouch
// for 100%, so asking for that is refused. While nobody has a group, everyone starts with the
// oldest `opening_statements`. Later, those with no group start with as many divisions.
pub data Rules { min_votes: Int = 10, min_support: Percent = 60, opening_statements: Int = 10 }
  where min_votes >= 1, 0 < min_support < 100, opening_statements >= 0

pub type Verdict = common_ground | too_few_votes | too_little_support

// `support` is the weakest group's, and there's a tally for each group.
pub data Standing {
  statement: StatementId,
  verdict: Verdict,
  support: Percent,
  weakest_group: Size,
  tallies: List<Tally>,
}

// The share of a group that can be said to agree, allowing for the size of its sample.
pub fn support(tally: Tally) -> Percent { cautious_share(tally.agree, tally.votes()) }

pub fn standing(statement: StatementId, opinions: [Opinion], rules: Rules) -> Standing {
  require opinions.size >= 1

  claim result.statement == statement and result.tallies == tallies_of(opinions)
  claim is_sound(result, rules)
  claim result.support == least_support(opinions)
  claim is_backed(result, rules)

  // With each group's number below its support, a minimum finds both without a branch.
  var weakest = Int.max_value(), fewest_votes = Int.max_value()
  tallies = List.filled_by(opinions.size, group => {
    invariant if group == 0 {
      weakest == Int.max_value()
    } else {
      0 <= weakest
        and weakest % index_limit < group
        and opinions[weakest % index_limit].support().units == weakest / index_limit
    }

    own = opinions[group]
    weakest = min(weakest, own.support().units * index_limit + group)
    fewest_votes = min(fewest_votes, own.votes())
    own.tally
  })

  (least, weakest_group) = (Percent.units(weakest / index_limit), weakest % index_limit)
  verdict = decide(fewest_votes >= rules.min_votes, least >= rules.min_support)
  Standing { statement, verdict, support: least, weakest_group, tallies }
}

fn least_support(opinions: [Opinion]) -> Percent {
  claim every own in opinions { result <= own.support() }
  claim opinions.is_empty() or any own in opinions { result == own.support() }

  var least: Percent = 100
  for own in opinions { least = min(least, own.support()) }
  least
}

table decide(has_enough_votes: Bool, has_enough_support: Bool) -> Verdict {
  false | _     => :too_few_votes
  true  | false => :too_little_support
  true  | true  => :common_ground
}

// Returns every visible statement, best supported first. Of two that tie, the older comes first.
pub fn rank(board: Board, rules: Rules) -> List<Standing> {
  claim result.size == board.statuses.visible.size
  claim every entry in result { is_backed(entry, rules) }
  claim every entry in result {
    is_sound(entry, rules)
      and 0 <= Int(entry.statement) < board.statement_count
      and board.is_visible(Int(entry.statement))
      and entry.tallies == tallies_of(board.on(Int(entry.statement)))
  }

  claim every index in 0..board.statement_count {
    if board.is_visible(index) {
      any entry in result { Int(entry.statement) == index }
    }
  }

  claim every later, second in result {
    every earlier in 0..later {
      first = result[earlier]
      goes_before(first.support, Int(first.statement), second.support, Int(second.statement))
    }
  }

  visible = board.statuses.visible
  supports = visible.map(index => least_support(board.on(index)))
  order = largest_first(supports, 0)
  standings = order.map(at => standing(StatementId(visible[at]), board.on(visible[at]), rules))
  prove every at, index in visible {
    order.has(at) and any entry in standings { Int(entry.statement) == index }
  }

  standings
}

// Keeps the part of a ranking that's common ground.
pub fn common_ground(ranking: [Standing]) -> List<Standing> {
  ranking.filter(entry => entry.verdict is :common_ground)
}

// A standing has its weakest group's support, and is common ground exactly when every group meets
// the rules. Otherwise its verdict says what's lacking, and names votes before support.
pub spec fn is_sound(entry: Standing, rules: Rules) -> Bool {
  entry.weakest_group < entry.tallies.size
    and entry.support == support(entry.tallies[entry.weakest_group])
    and (every tally in entry.tallies { entry.support <= support(tally) })
    and (entry.verdict is :too_few_votes)
      == (any tally in entry.tallies { tally.votes() < rules.min_votes })
    and (entry.verdict is :common_ground) == every tally in entry.tallies {
      tally.votes() >= rules.min_votes and support(tally) >= rules.min_support
    }
}

// If it's called common ground, then every group really backs it.
pub spec fn is_backed(entry: Standing, rules: Rules) -> Bool {
  entry.verdict is not :common_ground or every tally in entry.tallies { really_backs(tally, rules) }
}

// The promise to each group, in plain counts, and whatever the allowance for small samples is.
pub spec fn really_backs(tally: Tally, rules: Rules) -> Bool {
  votes = tally.agree + tally.disagree + tally.pass
  votes >= rules.min_votes and 10_000 * tally.agree >= rules.min_support.units * votes
}
