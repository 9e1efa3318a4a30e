// Finds the statements that most of one group agrees with, and most of another disagrees with.

import ./board { Board }
import ./opinion { Opinion, tallies_of }
import ./order { largest_first }
import ./ranking { Rules }
import ./share { Percent }
import ./votes { StatementId, Tally }

const least_majority: Percent = 50.01

// At least `sharpness` of one group agrees and of the other disagrees, allowing for their samples.
pub data Division {
  statement: StatementId,
  sharpness: Percent,
  agreeing_group: Size,
  disagreeing_group: Size,
  tallies: List<Tally>,
}

// Returns the sharpest first. Of two that tie, the older statement comes first.
pub fn sharpest(board: Board, rules: Rules) -> List<Division> {
  claim every entry in result {
    is_real(entry, rules)
      and 0 <= Int(entry.statement) < board.statement_count
      and entry.tallies == tallies_of(board.on(Int(entry.statement)))
  }

  tested claim every at in 1..result.size { result[at - 1].sharpness >= result[at].sharpness }

  sharpnesses = List.filled_by(board.statement_count, index => {
    firmest_sides(board.on(index), rules).sharpness()
  })

  divided = largest_first(sharpnesses, least_majority)

  var found = List<Division>()
  found.reserve(divided.size)
  for index in divided {
    if division(StatementId(index), board.on(index), rules) is some(entry) { found.push(entry) }
  }

  found
}

fn division(statement: StatementId, opinions: [Opinion], rules: Rules) -> Division? {
  claim if result is some(entry) {
    is_real(entry, rules) and entry.statement == statement and entry.tallies == tallies_of(opinions)
  }

  sides = firmest_sides(opinions, rules)
  if not sides.are_divided() { return none }

  var agreeing_group = 0, disagreeing_group = 0
  for group, own in reverse opinions {
    invariant 0 <= agreeing_group < opinions.size and 0 <= disagreeing_group < opinions.size
    invariant leads_ayes(opinions[agreeing_group], sides, rules)
      or any leader in 0..group { leads_ayes(opinions[leader], sides, rules) }
    invariant leads_noes(opinions[disagreeing_group], sides, rules)
      or any leader in 0..group { leads_noes(opinions[leader], sides, rules) }

    if own.votes() < rules.min_votes { continue }
    agreeing_group = if own.support() == sides.in_favor { group } else { agreeing_group }
    disagreeing_group = if own.opposition() == sides.opposed { group } else { disagreeing_group }
  }

  (sharpness, tallies) = (sides.sharpness(), tallies_of(opinions))
  Division { statement, sharpness, agreeing_group, disagreeing_group, tallies }
}

// The largest majorities that agree and that disagree, among the groups that have enough votes, and
// how many votes all the groups have cast. A side that has no majority is given half.
pub data Sides { in_favor: Percent = 50, opposed: Percent = 50, votes: Int = 0 }

pub inline fn firmest_sides(opinions: [Opinion], rules: Rules) -> Sides {
  var sides = Sides {}
  for group, own in opinions {
    invariant sides.in_favor == 50
      or any leader in 0..group { leads_ayes(opinions[leader], sides, rules) }
    invariant sides.opposed == 50
      or any leader in 0..group { leads_noes(opinions[leader], sides, rules) }

    sides.add(own, rules)
  }

  sides
}

inline fn Sides.add(edit self, own: Opinion, rules: Rules) {
  weight = Int(own.votes() >= rules.min_votes)  // A branch here would often be mispredicted.
  @in_favor = max(@in_favor, own.support() * weight)
  @opposed = max(@opposed, own.opposition() * weight)
  @votes += own.votes()
}

// Follows a change in one group's opinion. The other groups only have to be looked at if it has
// lost a vote, or led a side and has weakened.
pub inline fn Sides.update(
  edit self,
  before: Opinion,
  after: Opinion,
  opinions: [Opinion],
  rules: Rules,
) {
  if ((after.support() < before.support()) & (before.support() == @in_favor))
      | ((after.opposition() < before.opposition()) & (before.opposition() == @opposed))
      | (after.votes() < before.votes()) {
    self = firmest_sides(opinions, rules)
    return
  }

  @votes -= before.votes()
  @add(after, rules)
}

pub fn Sides.sharpness(self) -> Percent { min(@in_favor, @opposed) }
pub fn Sides.are_divided(self) -> Bool { @sharpness() >= least_majority }

spec fn leads_ayes(own: Opinion, sides: Sides, rules: Rules) -> Bool {
  own.votes() >= rules.min_votes and own.support() == sides.in_favor
}

spec fn leads_noes(own: Opinion, sides: Sides, rules: Rules) -> Bool {
  own.votes() >= rules.min_votes and own.opposition() == sides.opposed
}

// In plain counts, two groups with enough votes have opposite majorities. Only votes to disagree
// make a group an opponent, so passes and unseen statements can't.
pub spec fn is_real(entry: Division, rules: Rules) -> Bool {
  entry.agreeing_group != entry.disagreeing_group
    and entry.tallies.get(entry.agreeing_group) is some(ayes)
    and entry.tallies.get(entry.disagreeing_group) is some(noes)
    and ayes.agree > ayes.disagree + ayes.pass
    and noes.disagree > noes.agree + noes.pass
    and ayes.votes() >= rules.min_votes
    and noes.votes() >= rules.min_votes
}
