// The terms that the claims on `Consultation` and its calls are written in. None of them is built.
// They're public, so that a caller can use them in claims of their own.

part of common_ground

// ---- Participants and statements ----

pub spec fn Consultation.has_participant(self, participant: ParticipantId) -> Bool {
  0 <= Int(participant) < @participant_count()
}

pub spec fn Consultation.has_statement(self, statement: StatementId) -> Bool {
  0 <= Int(statement) < @statement_count()
}

// What `group_of` returns for each participant.
pub spec fn Consultation.groups(self) -> [Int?] { @rosters.groups() }

// What `status_of` returns for each statement.
pub spec fn Consultation.statuses(self) -> [Status] { @board.statuses.all }

pub spec fn Consultation.is_visible(self, statement: Int) -> Bool {
  @statuses().get(statement) is some(:visible)
}

// The statement that a vote by this id is on.
pub spec fn Consultation.stands_for(self, statement: StatementId) -> Int {
  if @statuses().get(Int(statement)) is some(:merged(kept)) { Int(kept) } else { Int(statement) }
}

// Why a merge is refused, if it is.
pub spec fn Consultation.merge_problem(
  self,
  duplicate: StatementId,
  kept: StatementId,
) -> Problem? {
  match (@statuses().get(Int(duplicate)), @statuses().get(Int(kept))) {
    (none, _) => :unknown_statement(duplicate)
    (_, none) => :unknown_statement(kept)
    (some(:merged(other)), _) => :already_merged(duplicate, other)
    (_, some(:merged(other))) => :already_merged(kept, other)
    else => if duplicate == kept { :merge_into_itself(kept) } else { none }
  }
}

// ---- Votes and tallies ----

// What `vote_of` returns, for a statement that isn't merged. A merged one has no votes of its own.
pub spec fn Consultation.vote_at(self, participant: Int, statement: Int) -> Vote? {
  @matrix.vote_at(participant, statement)
}

// There's a tally for each group, and it's what going through the participants one at a time would
// give. Someone who hasn't voted on the statement adds to no count.
pub spec fn Consultation.are_exact(self, tallies: [Tally], statement: Int) -> Bool {
  tallies.size == @group_count() and every group, tally in tallies {
    every kind: Vote { tally.of(kind) == @count_by_hand(statement, group, kind) }
  }
}

pub spec fn Consultation.count_by_hand(self, statement: Int, group: Int, kind: Vote) -> Int {
  opaque

  claim result == @matrix.by_hand(@rosters, @matrix.rows, statement, group, kind)

  range_list(0, @participant_count()).count(participant => {
    @rosters.is_in(participant, group) and @vote_at(participant, statement) == kind
  })
}

// ---- What a call leaves alone ----

// Every vote is as it was, and every statement that was unseen still is.
pub spec fn Consultation.keeps_votes_of(self, former: Consultation) -> Bool {
  every participant in 0..former.participant_count() {
    every statement in 0..former.statement_count() {
      @vote_at(participant, statement) == former.vote_at(participant, statement)
    }
  }
}

pub spec fn Consultation.differs_only_in_preparation(self, other: Consultation) -> Bool {
  identical(@matrix, other.matrix)
    and identical(@rosters, other.rosters)
    and identical(@board, other.board)
    and @featured_column == other.featured_column
}

pub spec fn Consultation.differs_only_in_featuring(self, other: Consultation) -> Bool {
  identical(@matrix, other.matrix)
    and identical(@rosters, other.rosters)
    and identical(@board, other.board)
    and identical(@agenda, other.agenda)
}

// ---- Suggestions ----

// It's visible, and the participant hasn't voted on it.
pub spec fn Consultation.is_left_for(self, participant: Int, statement: Int) -> Bool {
  @is_visible(statement) and @vote_at(participant, statement) is none
}

// A statement is featured, and it's left for the participant.
pub spec fn Consultation.is_featured_due(self, participant: Int) -> Bool {
  @featured() is some(statement) and @is_left_for(participant, Int(statement))
}

// It's an opening statement that the participant hasn't seen, and nobody has a group.
pub spec fn Consultation.is_opening_due(
  self,
  statement: Int,
  participant: Int,
  rules: Rules,
) -> Bool {
  @board.statuses.visible_before(statement) < rules.opening_statements
    and @is_left_for(participant, statement)
    and every group in @groups() { group is none }
}

// It's a leading division that the participant hasn't seen, and they have no group.
pub spec fn Consultation.is_leading_due(
  self,
  statement: Int,
  participant: Int,
  rules: Rules,
) -> Bool {
  divisions.is_leading(@board, statement, rules)
    and @is_left_for(participant, statement)
    and @groups().get(participant) is some(none)
}

// The participant has no group, and no featured or opening statement or leading division is due.
pub spec fn Consultation.is_free_newcomer(self, participant: Int, rules: Rules) -> Bool {
  if @is_featured_due(participant) { return false }
  @groups().get(participant) is some(none) and every statement in 0..@statement_count() {
    if @is_left_for(participant, statement) {
      not @is_opening_due(statement, participant, rules)
        and not @is_leading_due(statement, participant, rules)
    }
  }
}

// No other statement that's left for the participant is more useful, or as useful and older.
pub spec fn Consultation.is_most_useful(
  self,
  statement: Int,
  participant: Int,
  rules: Rules,
) -> Bool {
  group = @groups().get(participant) else return false
  every other in 0..@statement_count() {
    if @is_left_for(participant, other) {
      routing.is_preferred(@board, group, rules, statement, other)
    }
  }
}
