// Finds the statements that most of one group agrees with, and most of another disagrees with.

import ./board { Board }
import ./opinion { Opinion, tallies_of }
import ./order { goes_before, largest_first }
import ./ranking { Rules }
import ./share { Percent, cautious_share }
import ./votes { StatementId, Tally }

const least_majority: Percent = 50.01

// At least `sharpness` of one group agrees and of the other disagrees, allowing for their samples.
pub data Division {
  statement: StatementId,
  sharpness: Percent,
  agreeing_group: Size,
  disagreeing_group: Size,
  tallies: List<Tally>,
}

// Returns the visible ones, sharpest first. Of two that tie, the older statement comes first.
pub fn sharpest(board: Board, rules: Rules) -> List<Division> {
  claim every entry in result {
    is_real(entry, rules)
      and 0 <= Int(entry.statement) < board.statement_count
      and board.is_visible(Int(entry.statement))
      and entry.tallies == tallies_of(board.on(Int(entry.statement)))
  }

  // No division is missed.
  claim every index in 0..board.statement_count {
    if board.is_visible(index)
        and is_divided(board.opinions_on(index).map(own => own.tally), rules) {
      any entry in result { Int(entry.statement) == index }
    }
  }

  claim every later, second in result {
    every earlier in 0..later {
      first = result[earlier]
      goes_before(first.sharpness, Int(first.statement), second.sharpness, Int(second.statement))
    }
  }

  // The leading divisions are the first ones here, and there are no others.
  claim every at, entry in result {
    is_leading(board, Int(entry.statement), rules) == (at < rules.opening_statements)
  }

  claim every index in 0..board.statement_count {
    if is_leading(board, index, rules) {
      any entry in result { Int(entry.statement) == index }
    }
  }

  divided = in_order(board, rules)
  proof the_first_ones_lead(divided, board, rules)
  found = divided.map(index => division(StatementId(index), board.on(index), rules))
  prove every at, index in divided {
    Int(found[at].statement) == index and found[at].sharpness == sharpness_on(board, index, rules)
  }

  found
}

fn in_order(board: Board, rules: Rules) -> List<Size> {
  claim are_in_order(result, board, rules) and are_the_divisions(result, board, rules)

  visible = board.statuses.visible
  sharpnesses = visible.map(index => firmest_sides(board.on(index), rules).sharpness())
  places = largest_first(sharpnesses, least_majority)
  divided = places.map(at => visible[at])
  prove every at, index in visible {
    if is_division(board, index, rules) { places.has(at) and divided.has(index) }
  }

  divided
}

pub spec fn are_in_order(statements: [Size], board: Board, rules: Rules) -> Bool {
  every later, second in statements {
    every earlier in 0..later { is_ahead(board, rules, statements[earlier], second) }
  }
}

spec fn are_the_divisions(statements: [Size], board: Board, rules: Rules) -> Bool {
  every statement: Size {
    statements.has(statement) == is_division(board, statement, rules)
  }
}

// The divisions that come first for people with no group, since a vote on a sharp one says the most
// about which group they belong in.
pub fn leading(board: Board, rules: Rules) -> List<Size> {
  claim are_in_order(result, board, rules)
  claim every statement: Size { result.has(statement) == is_leading(board, statement, rules) }

  var divided = in_order(board, rules)
  proof the_first_ones_lead(divided, board, rules)
  divided.truncate(rules.opening_statements)
  divided
}

// It's a visible division, and fewer go ahead of it than there are opening statements.
pub spec fn is_leading(board: Board, statement: Int, rules: Rules) -> Bool {
  is_division(board, statement, rules)
    and count_ahead(board, statement, rules) < rules.opening_statements
}

pub spec fn is_division(board: Board, statement: Int, rules: Rules) -> Bool {
  board.is_visible(statement) and sharpness_on(board, statement, rules) > 50
}

pub spec fn count_ahead(board: Board, statement: Int, rules: Rules) -> Int {
  opaque
  range_list(0, board.statement_count).count(other => is_ahead(board, rules, other, statement))
}

// One statement is visible, and is sharper than another, or as sharp and older.
pub spec fn is_ahead(board: Board, rules: Rules, one: Int, other: Int) -> Bool {
  board.is_visible(one)
    and goes_before(sharpness_on(board, one, rules), one, sharpness_on(board, other, rules), other)
}

pub spec fn sharpness_on(board: Board, statement: Int, rules: Rules) -> Percent {
  sharpness_of(board.opinions_on(statement), rules)
}

fn division(statement: StatementId, opinions: [Opinion], rules: Rules) -> Division {
  require opinions.size >= 1

  claim result.statement == statement and result.tallies == tallies_of(opinions)
  claim result.sharpness == firmest_sides(opinions, rules).sharpness()
  claim if result.sharpness > 50 { is_real(result, rules) }

  sides = firmest_sides(opinions, rules)
  var agreeing_group = 0, disagreeing_group = 0
  for group, own in reverse opinions {
    invariant 0 <= agreeing_group < opinions.size and 0 <= disagreeing_group < opinions.size
    invariant sides.in_favor == 50
      or leads_ayes(opinions[agreeing_group], sides, rules)
      or any leader in 0..group { leads_ayes(opinions[leader], sides, rules) }
    invariant sides.opposed == 50
      or leads_noes(opinions[disagreeing_group], sides, rules)
      or any leader in 0..group { leads_noes(opinions[leader], sides, rules) }

    if own.votes() < rules.min_votes { continue }
    agreeing_group = if own.support() == sides.in_favor { group } else { agreeing_group }
    disagreeing_group = if own.opposition() == sides.opposed { group } else { disagreeing_group }
  }

  (sharpness, tallies) = (sides.sharpness(), tallies_of(opinions))
  Division { statement, sharpness, agreeing_group, disagreeing_group, tallies }
}

// The largest majorities that agree and that disagree, among the groups that have enough votes.
// A side that has no majority is given half.
pub data Sides { in_favor: Percent = 50, opposed: Percent = 50 }

pub inline fn firmest_sides(opinions: [Opinion], rules: Rules) -> Sides {
  claim are_firmest(result, opinions, rules)
  claim if is_divided(opinions.map(own => own.tally), rules) { result.are_divided() }

  var sides = Sides {}
  for group, own in opinions {
    // They're the firmest among the groups so far.
    invariant are_firmest(sides, opinions[..group], rules)

    sides.add(own, rules)
  }

  sides
}

inline fn Sides.add(edit self, own: Opinion, rules: Rules) {
  weight = Int(own.votes() >= rules.min_votes)  // A branch here would often be mispredicted.
  @in_favor = max(@in_favor, own.support() * weight)
  @opposed = max(@opposed, own.opposition() * weight)
}

// Follows a change in one group's opinion. The other groups only have to be looked at if it has
// lost a vote, or led a side and has weakened.
pub inline fn Sides.update(
  edit self,
  before: Opinion,
  after: Opinion,
  opinions: [Opinion],
  rules: Rules,
) {
  proved require @are_in_range()

  claim every group, own in opinions {
    if own == after and are_firmest(old self, opinions.with_item_at(group, before), rules) {
      are_firmest(self, opinions, rules)
    }
  }

  if ((after.support() < before.support()) & (before.support() == @in_favor))
      | ((after.opposition() < before.opposition()) & (before.opposition() == @opposed))
      | (after.votes() < before.votes()) {
    self = firmest_sides(opinions, rules)
    return
  }

  @add(after, rules)
}

pub fn Sides.sharpness(self) -> Percent { min(@in_favor, @opposed) }
pub fn Sides.are_divided(self) -> Bool { @sharpness() >= least_majority }

pub spec fn Sides.are_in_range(self) -> Bool { 50 <= @in_favor < 100 and 50 <= @opposed < 100 }

pub spec fn are_firmest(sides: Sides, opinions: [Opinion], rules: Rules) -> Bool {
  sides.are_in_range()
    and (sides.in_favor == 50 or any own in opinions { leads_ayes(own, sides, rules) })
    and (sides.opposed == 50 or any own in opinions { leads_noes(own, sides, rules) })
    and every own in opinions {
      own.votes() < rules.min_votes
        or own.support() <= sides.in_favor and own.opposition() <= sides.opposed
    }
}

// How sharply the groups are divided, or 50% if they aren't.
pub spec fn sharpness_of(opinions: [Opinion], rules: Rules) -> Percent {
  opaque

  claim 50 <= result < 100
  claim every sides: Sides {
    if are_firmest(sides, opinions, rules) { sides.sharpness() == result }
  }

  min(
    firmest(opinions.map(own => if own.votes() >= rules.min_votes { own.support() } else { 0 })),
    firmest(opinions.map(own => if own.votes() >= rules.min_votes { own.opposition() } else { 0 })),
  )
}

spec fn firmest(shares: [Percent]) -> Percent {
  claim result >= 50 and every share in shares { share <= result }
  claim result == 50 or shares.has(result)

  last = shares.last() else return 50
  max(firmest(shares[..shares.size - 1]), last)
}

spec fn leads_ayes(own: Opinion, sides: Sides, rules: Rules) -> Bool {
  own.votes() >= rules.min_votes and own.support() == sides.in_favor
}

spec fn leads_noes(own: Opinion, sides: Sides, rules: Rules) -> Bool {
  own.votes() >= rules.min_votes and own.opposition() == sides.opposed
}

// At least this share of one group agrees and of the other disagrees, if both have enough votes.
spec fn contrast(ayes: Tally, noes: Tally, rules: Rules) -> Percent {
  if ayes.votes() < rules.min_votes or noes.votes() < rules.min_votes { return 0 }
  min(cautious_share(ayes.agree, ayes.votes()), cautious_share(noes.disagree, noes.votes()))
}

pub spec fn is_divided(tallies: [Tally], rules: Rules) -> Bool {
  any ayes in tallies {
    any noes in tallies { contrast(ayes, noes, rules) > 50 }
  }
}

// In plain counts, two groups with enough votes have opposite majorities. Only votes to disagree
// make a group an opponent, so passes and unseen statements can't. The sharpness is that of those
// two groups, and no two are sharper.
pub spec fn is_real(entry: Division, rules: Rules) -> Bool {
  entry.agreeing_group != entry.disagreeing_group
    and entry.tallies.get(entry.agreeing_group) is some(ayes)
    and entry.tallies.get(entry.disagreeing_group) is some(noes)
    and ayes.agree > ayes.disagree + ayes.pass
    and noes.disagree > noes.agree + noes.pass
    and ayes.votes() >= rules.min_votes
    and noes.votes() >= rules.min_votes
    and entry.sharpness > 50
    and entry.sharpness == contrast(ayes, noes, rules)
    and every one in entry.tallies {
      every other in entry.tallies { contrast(one, other, rules) <= entry.sharpness }
    }
}

proof fn the_first_ones_lead(divided: [Size], board: Board, rules: Rules) {
  require are_in_order(divided, board, rules), are_the_divisions(divided, board, rules)

  claim every at, statement in divided { count_ahead(board, statement, rules) == at } by {
    counting_those_ahead(divided, at, board, rules)
  }
}

proof fn counting_those_ahead(divided: [Size], at: Int, board: Board, rules: Rules) {
  require are_in_order(divided, board, rules), are_the_divisions(divided, board, rules)
  require 0 <= at < divided.size
  decreases at

  claim count_ahead(board, divided[at], rules) == at

  if at > 0 {
    counting_those_ahead(divided, at - 1, board, rules)
    count_differs_at(
      range_list(0, board.statement_count),
      divided[at - 1],
      other => is_ahead(board, rules, other, divided[at]),
      other => is_ahead(board, rules, other, divided[at - 1]),
    )
  }
}

// So if a division doesn't lead, nor does any that's behind it.
pub proof fn more_are_ahead_further_back(board: Board, statement: Int, rules: Rules) {
  claim every later in 0..board.statement_count {
    if is_ahead(board, rules, statement, later) {
      count_ahead(board, statement, rules) <= count_ahead(board, later, rules)
    }
  }
}
