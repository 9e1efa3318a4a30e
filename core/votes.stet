// The words that the rest of the package shares.

// Each kind is numbered from 0, in the order that they were added.
pub type ParticipantId = distinct Int
pub type StatementId = distinct Int

// There's no case for an unseen statement, which is the absence of a vote.
pub type Vote = agree | disagree | pass

// How one group voted on one statement. Members who haven't seen it aren't counted.
pub data Tally { agree: u32 = 0, disagree: u32 = 0, pass: u32 = 0 }

// A tally's counts have 32 bits.
pub const max_count = (1 << 32) - 1

pub type VoteCount = Int where 0 <= it < 3 << 32

pub fn Tally.votes(self) -> VoteCount {
  claim result == @agree + @disagree + @pass

  Int(@agree) + @disagree + @pass
}

// How many votes of one kind there are.
pub spec fn Tally.of(self, kind: Vote) -> Int {
  match kind {
    :agree => @agree
    :disagree => @disagree
    :pass => @pass
  }
}

pub spec fn Tally.includes(self, vote: Vote?) -> Bool {
  if vote is some(kind) { @of(kind) >= 1 } else { true }
}

// The tally with one vote taken out, and another put in. It has no branch, since votes are hard to
// predict.
internal fn Tally.replacing(self, before: Vote?, after: Vote?) -> Tally {
  proved require @includes(before) and @votes() < max_count

  claim result.votes() == @votes() - Int(before is not none) + Int(after is not none)

  Tally {
    agree: @agree - u32(before == :agree) + u32(after == :agree),
    disagree: @disagree - u32(before == :disagree) + u32(after == :disagree),
    pass: @pass - u32(before == :pass) + u32(after == :pass),
  }
}
