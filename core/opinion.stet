// Keeps a tally together with the shares that it can vouch for, since those are read far more
// often than they change.

import ./share { Percent, cautious_share }
import ./votes { Tally, VoteCount, max_count }

// What one group thinks of one statement. The shares are in Percent's units.
pub type Opinion { pub readonly tally: Tally, agreeing: u16, disagreeing: u16 }
  claim @agreeing == cautious_share(@tally.agree, @tally.votes()).units
  claim @disagreeing == cautious_share(@tally.disagree, @tally.votes()).units

pub inline fn Opinion.new(tally: Tally) -> Opinion {
  Opinion {
    tally,
    agreeing: u16(cautious_share(tally.agree, tally.votes()).units),
    disagreeing: u16(cautious_share(tally.disagree, tally.votes()).units),
  }
}

pub fn Opinion.votes(self) -> VoteCount {
  claim result == @tally.agree + @tally.disagree + @tally.pass

  @tally.votes()
}

// The shares of the group that can be said to agree and to disagree, allowing for its sample.
pub fn Opinion.support(self) -> Percent {
  claim result == cautious_share(@tally.agree, @tally.votes())

  Percent.units(@agreeing)
}

pub fn Opinion.opposition(self) -> Percent {
  claim result == cautious_share(@tally.disagree, @tally.votes())

  Percent.units(@disagreeing)
}

pub fn tallies_of(opinions: [Opinion]) -> List<Tally> { opinions.map(opinion => opinion.tally) }

// How many votes all these groups have cast.
pub spec fn votes_in(opinions: [Opinion]) -> Int {
  claim every own in opinions { own.votes() <= result }

  opinions.sum(own => own.votes())
}

// Their votes can be added up without overflow.
pub spec fn are_countable(opinions: [Opinion]) -> Bool { votes_in(opinions) <= max_count }
