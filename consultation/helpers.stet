// The private helpers behind the calls in common_ground.stet.

part of common_ground

// ---- Refusing what's unknown or merged ----

fn Consultation.row(self, participant: ParticipantId) -> Size {
  row = Int(participant)
  if not 0 <= row < @participant_count() { fail Problem.unknown_participant(participant) }
  row
}

fn Consultation.column(self, statement: StatementId) -> Size {
  column = Int(statement)
  if not 0 <= column < @statement_count() { fail Problem.unknown_statement(statement) }
  column
}

fn Consultation.columns_to_merge(self, duplicate: StatementId, kept: StatementId) -> (Size, Size) {
  (from, into) = (@column(duplicate), @column(kept))
  @check_unmerged(from)
  @check_unmerged(into)
  if from == into { fail Problem.merge_into_itself(kept) }
  (from, into)
}

fn Consultation.check_unmerged(self, column: Size) {
  proved require column < @statement_count()

  if @board.statuses.all[column] is :merged(kept) {
    fail Problem.already_merged(StatementId(column), kept)
  }
}

fn check_group(group: Int?, group_count: Int) {
  if group is some(index) and not 0 <= index < group_count { fail Problem.unknown_group(index) }
}

// ---- The last two steps of `next_statement` ----

// The first of the leading divisions that this row hasn't seen, unless it has a group.
fn Consultation.leading_due(self, row: Size, rules: Rules) -> Size? {
  proved require row < @participant_count()

  claim if result is some(column) { @is_leading_due(column, row, rules) }
  claim every due in 0..@statement_count() {
    if @is_leading_due(due, row, rules) {
      result is some(column) and not divisions.is_ahead(@board, rules, due, column)
    }
  }

  if @rosters.group_of(row) is not none { return none }

  // There are no divisions until people have groups, which saves looking.
  if @rosters.nobody_has_a_group() {
    prove every column in 0..@statement_count() {
      divisions.sharpness_on(@board, column, rules) == 50
    } by {
      totals.no_group_has_votes(column, @board, @matrix, @rosters)
      prove divisions.are_firmest(divisions.Sides {}, @board.opinions_on(column), rules)
    }

    return none
  }

  own = @matrix.row(row)
  if rules != @agenda.rules {
    return divisions.leading(@board, rules).first_where(column => own.is_unseen(column))
  }

  own.with_tiles((words, mask) => {
    prove every column in 0..@statement_count() {
      (tile.word_in(words, column) & mask == 0) == (@vote_at(row, column) is none)
    }

    @agenda.first_leading(words, mask)
  })
}

// The most useful of the statements that are left for this row.
inline fn Consultation.most_useful(self, row: Size, rules: Rules) -> Size? {
  proved require row < @participant_count()

  claim if result is some(column) {
    @is_left_for(row, column) and @is_most_useful(column, row, rules)
  } else {
    every column in 0..@statement_count() { not @is_left_for(row, column) }
  }

  group = @rosters.group_of(row)
  if @prepared_shortcut(row, group, rules) is some(column) { return column }

  proof totals.nobody_counts_twice(@board, @matrix, @rosters)
  own = @matrix.row(row)
  routing.most_useful(@board, group, rules, column => own.is_unseen(column))
}

// The shortcut that `prepare_for` sets up. None only means that it can't say, as with other rules
// or very many votes, so the full search then has to.
fn Consultation.prepared_shortcut(self, row: Size, group: Int?, rules: Rules) -> Size? {
  proved require row < @participant_count() and group == @groups()[row]

  claim if result is some(column) {
    @is_left_for(row, column) and @is_most_useful(column, row, rules)
  }

  if rules != @agenda.rules { return none }
  @matrix.row(row).with_tiles((words, mask) => {
    // The agenda only sees bits, so this says what they mean.
    prove every column in 0..@statement_count() {
      (tile.word_in(words, column) & mask == 0) == (@vote_at(row, column) is none)
    }

    @agenda.most_useful(group, words, mask)
  })
}
