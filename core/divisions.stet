// Finds the statements that most of one group agrees with, and most of another disagrees with.

import ./board { Board }
import ./opinion { Opinion, tallies_of }
import ./order { largest_first }
import ./ranking { Rules }
import ./share { Percent }
import ./votes { StatementId, Tally }

const least_majority: Percent = 50.01

// At least `sharpness` of one group agrees and of the other disagrees, allowing for their samples.
pub data Division {
  statement: StatementId,
  sharpness: Percent,
  agreeing_group: Size,
  disagreeing_group: Size,
  tallies: List<Tally>,
}

// Returns the sharpest first. Of two that tie, the older statement comes first.
pub fn sharpest(board: Board, rules: Rules) -> List<Division> {
  tested claim every entry in result {
    is_real(entry, rules)
      and 0 <= Int(entry.statement) < board.statement_count
      and entry.tallies == tallies_of(board.on(Int(entry.statement)))
  }

  tested claim every at in 1..result.size { result[at - 1].sharpness >= result[at].sharpness }

  divided = largest_first(board.statement_count, least_majority, index => {
    firmest_sides(board.on(index), rules).sharpness()
  })

  var found = List<Division>()
  found.reserve(divided.size)
  for index in divided {
    if division(StatementId(index), board.on(index), rules) is some(entry) { found.push(entry) }
  }

  found
}

fn division(statement: StatementId, opinions: [Opinion], rules: Rules) -> Division? {
  tested claim if result is some(entry) {
    is_real(entry, rules) and entry.statement == statement and entry.tallies == tallies_of(opinions)
  }

  sides = firmest_sides(opinions, rules)
  if not sides.are_divided() { return none }

  var agreeing_group = 0, disagreeing_group = 0
  for group, own in reverse opinions {
    if own.votes() < rules.min_votes { continue }
    agreeing_group = if own.support() == sides.in_favor { group } else { agreeing_group }
    disagreeing_group = if own.opposition() == sides.opposed { group } else { disagreeing_group }
  }

  (sharpness, tallies) = (sides.sharpness(), tallies_of(opinions))
  Division { statement, sharpness, agreeing_group, disagreeing_group, tallies }
}

// The largest shares that agree and that disagree, among the groups that have enough votes, and
// how many votes all the groups have cast.
pub data Sides { in_favor: Percent = 0, opposed: Percent = 0, votes: Int = 0 }

pub inline fn firmest_sides(opinions: [Opinion], rules: Rules) -> Sides {
  var sides = Sides {}
  for own in opinions {
    weight = Int(own.votes() >= rules.min_votes)  // A branch here would often be mispredicted.
    sides.in_favor = max(sides.in_favor, own.support() * weight)
    sides.opposed = max(sides.opposed, own.opposition() * weight)
    sides.votes += own.votes()
  }

  sides
}

pub fn Sides.sharpness(self) -> Percent { min(@in_favor, @opposed) }
pub fn Sides.are_divided(self) -> Bool { @sharpness() >= least_majority }

// In plain counts, two groups with enough votes have opposite majorities. Only votes to disagree
// make a group an opponent, so passes and unseen statements can't.
pub spec fn is_real(entry: Division, rules: Rules) -> Bool {
  entry.agreeing_group != entry.disagreeing_group
    and entry.tallies.get(entry.agreeing_group) is some(ayes)
    and entry.tallies.get(entry.disagreeing_group) is some(noes)
    and ayes.agree > ayes.disagree + ayes.pass
    and noes.disagree > noes.agree + noes.pass
    and ayes.votes() >= rules.min_votes
    and noes.votes() >= rules.min_votes
}
