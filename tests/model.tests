// A slow, plain consultation, written from the spec's words. It only borrows the package's types.

import common_ground { ParticipantId, StatementId, Tally, Vote }

// The log has every vote that was ever cast, oldest first.
pub data Model {
  group_count: Size,
  statement_count: Size = 0,
  groups: List<Int?> = [],
  log: List<(ParticipantId, StatementId, Vote)> = [],
}

pub fn Model.vote_of(self, participant: ParticipantId, statement: StatementId) -> Vote? {
  (try @log.last_where(entry => entry.0 == participant and entry.1 == statement)).2
}

pub fn Model.tally(self, statement: StatementId, group: Int) -> Tally {
  var tally = Tally {}
  for participant, own_group in @groups {
    if own_group != group { continue }
    match @vote_of(ParticipantId(participant), statement) else continue {
      :agree => tally.agree += 1
      :disagree => tally.disagree += 1
      :pass => tally.pass += 1
    }
  }

  tally
}

pub fn Model.tallies(self) -> List<List<Tally>> {
  List.filled_by(@statement_count, statement => {
    List.filled_by(@group_count, group => @tally(StatementId(statement), group))
  })
}

// A suggestion has to be unseen, and there has to be one while any statement is unseen.
pub fn Model.may_show(self, participant: ParticipantId, suggestion: StatementId?) -> Bool {
  statements = List.filled_by(@statement_count, index => StatementId(index))
  unseen = statements.filter(statement => @vote_of(participant, statement) is none)
  if suggestion is some(statement) { unseen.has(statement) } else { unseen.is_empty() }
}
