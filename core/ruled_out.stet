// Says when a statement is ruled out as common ground, so that it's in less need of votes.
//
// A group rules a statement out when it has enough votes, and even the high end of its interval,
// rounded up to 0.01%, is below the required support. In every name in the package, `by_group` is
// about one group, and `by_any` asks whether any group has.

import ./board { Board }
import ./opinion { Opinion }
import ./ranking { Rules }
import ./share { clears, is_surely_over }
import ./votes { Tally }

pub fn by_group(tally: Tally, rules: Rules) -> Bool {
  votes = tally.votes()
  (votes >= rules.min_votes) & is_surely_over(votes - tally.agree, votes, 100 - rules.min_support)
}

pub fn by_any(opinions: [Opinion], rules: Rules) -> Bool {
  opinions.any(each => by_group(each.tally, rules))
}

// The answer for each statement. A round works this out once, for all of its groups.
pub fn list_by_any(board: Board, rules: Rules) -> List<Bool> {
  claim result.size == board.statement_count

  List.filled_by(board.statement_count, index => by_any(board.on(index), rules))
}

// The claims use the next two, which are written apart from the code so that they can check it.

// The group has enough votes, and surely too many of its members don't agree.
pub spec fn by_group_spec(tally: Tally, rules: Rules) -> Bool {
  opaque
  tally.votes() >= rules.min_votes
    and clears(tally.disagree + tally.pass, tally.votes(), 10_001 - rules.min_support.units)
}

pub spec fn by_any_spec(opinions: [Opinion], rules: Rules) -> Bool {
  any own in opinions { by_group_spec(own.tally, rules) }
}
