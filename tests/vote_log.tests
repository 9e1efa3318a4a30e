// A model of voting and tallies alone, written from the spec's words. It knows nothing of
// moderation, featuring or findings, which plain_consultation.tests has. It only borrows the
// package's types.

import common_ground { ParticipantId, StatementId, Tally, Vote }

// `entries` has every vote that was ever cast, oldest first.
pub data VoteLog {
  group_count: Size,
  statement_count: Size = 0,
  groups: List<Int?> = [],
  entries: List<(ParticipantId, StatementId, Vote)> = [],
}

pub fn VoteLog.vote_of(self, participant: ParticipantId, statement: StatementId) -> Vote? {
  (try @entries.last_where(entry => entry.0 == participant and entry.1 == statement)).2
}

pub fn VoteLog.tally(self, statement: StatementId, group: Int) -> Tally {
  var tally = Tally {}
  for participant, own_group in @groups {
    if own_group != group { continue }
    match @vote_of(ParticipantId(participant), statement) else continue {
      :agree => tally.agree += 1
      :disagree => tally.disagree += 1
      :pass => tally.pass += 1
    }
  }

  tally
}

pub fn VoteLog.tallies(self) -> List<List<Tally>> {
  List.filled_by(@statement_count, statement => {
    List.filled_by(@group_count, group => @tally(StatementId(statement), group))
  })
}

// A suggestion has to be unseen, and there has to be one while any statement is unseen.
pub fn VoteLog.may_show(self, participant: ParticipantId, suggestion: StatementId?) -> Bool {
  statements = List.filled_by(@statement_count, index => StatementId(index))
  unseen = statements.filter(statement => @vote_of(participant, statement) is none)
  if suggestion is some(statement) { unseen.has(statement) } else { unseen.is_empty() }
}
