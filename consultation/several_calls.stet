// The claims about several calls together, or about two consultations. A claim about one call is
// on that call. Nothing here is ever run.

part of common_ground

// ---- Preparing changes no answer ----

// `prepare_for` claims to change nothing else, so it changes no answer under any rules.
pub proof fn preparation_changes_no_answer(
  one: Consultation,
  other: Consultation,
  participant: ParticipantId,
  statement: StatementId,
  rules: Rules,
) {
  require one.differs_only_in_preparation(other)

  claim one.featured() == other.featured()
  claim one.tallies() == other.tallies()
  claim one.findings(rules) == other.findings(rules)
  claim one.next_statements(rules) == other.next_statements(rules)
  claim if one.next_statement(participant, rules) returns first
      and other.next_statement(participant, rules) returns second {
    first == second
  }

  claim if one.has_participant(participant) {
    one.group_of(participant) == other.group_of(participant)
  }

  claim if one.has_statement(statement) { one.status_of(statement) == other.status_of(statement) }
  claim if one.has_participant(participant) and one.has_statement(statement) {
    one.vote_of(participant, statement) == other.vote_of(participant, statement)
  }

  spec row = Int(participant)
  prove every column in 0..one.statement_count() {
    one.is_leading_due(column, row, rules) == other.is_leading_due(column, row, rules)
      and one.is_opening_due(column, row, rules) == other.is_opening_due(column, row, rules)
  }

  if one.next_statement(participant, rules) returns some(first)
      and other.next_statement(participant, rules) returns some(second) {
    prove first == second by {
      cases one.is_featured_due(row)
      cases one.is_opening_due(Int(first), row, rules)
        or one.is_opening_due(Int(second), row, rules)
      cases one.is_leading_due(Int(first), row, rules)
        or one.is_leading_due(Int(second), row, rules)
    }
  }
}

// ---- Hiding loses nothing ----

// The tallies only depend on the votes and the groups, and not on what's hidden or ever was.
// What the findings say of a visible statement only depends on its tallies.
pub proof fn hiding_loses_nothing(one: Consultation, other: Consultation, rules: Rules) {
  require one.statement_count() == other.statement_count(), one.keeps_votes_of(other)
  require one.group_count() == other.group_count(), one.groups() == other.groups()

  claim if one.tallies() returns first and other.tallies() returns second { first == second }
  claim say_the_same(one.findings(rules), other.findings(rules))

  prove every column in 0..one.statement_count() {
    tallies_of(one.board.on(column)) == tallies_of(other.board.on(column))
  } by {
    totals.same_votes_count_the_same(column, one.matrix, one.rosters, other.matrix, other.rosters)
    prove every group, own in one.board.opinions_on(column) {
      twin = other.board.opinions_on(column)[group]
      own.tally.of(:agree) == twin.tally.of(:agree)
        and own.tally.of(:disagree) == twin.tally.of(:disagree)
        and own.tally.of(:pass) == twin.tally.of(:pass)
    }
  }
}

// A statement that's in both has the same support, verdict and sharpness in each.
pub spec fn say_the_same(one: Findings, other: Findings) -> Bool {
  (every first in one.ranking {
    every second in other.ranking {
      if first.statement == second.statement {
        first.support == second.support and first.verdict == second.verdict
      }
    }
  })
    and every first in one.divisions {
      every second in other.divisions {
        if first.statement == second.statement { first.sharpness == second.sharpness }
      }
    }
}

// ---- A merge's conflicts are the votes that it overrules ----

// Whoever asks before merging is told of every vote that the merge then overrules, and of no other.
internal fn ask_and_merge(
  edit consultation: Consultation,
  duplicate: StatementId,
  kept: StatementId,
) -> Size fails Problem {
  claim if succeeds {
    result == range_list(0, consultation.participant_count()).count(who => {
      own = (old consultation).vote_at(who, Int(duplicate))
      own is not none and consultation.vote_at(who, Int(kept)) != own
    })
  }

  conflicts = consultation.merge_conflicts(duplicate, kept)
  consultation.merge(duplicate, kept)
  conflicts
}

// ---- Featuring changes no finding, and leaves no trace ----

// `feature` and `stop_featuring` claim to change nothing else, so they change no tally or finding.
pub proof fn featuring_changes_no_finding(one: Consultation, other: Consultation, rules: Rules) {
  require one.differs_only_in_featuring(other)

  claim one.tallies() == other.tallies()
  claim one.findings(rules) == other.findings(rules)
}

// The rest follows two consultations that get the same calls, except that one never features
// anything. It has the remaining calls, and then the end.

// Every call that edits a consultation, apart from `feature`, `stop_featuring` and `regroup`.
// Nothing checks that the list is whole, so add any new one by hand.
internal type Call =
  | prepare_for(Rules)
  | add_statement
  | hide(StatementId)
  | restore(StatementId)
  | merge(StatementId, StatementId)
  | add_participant(Int?)
  | vote(ParticipantId, StatementId, Vote)
  | move_to(ParticipantId, Int?)

fn make(call: Call, edit consultation: Consultation) {
  match call {
    :prepare_for(rules) => consultation.prepare_for(rules)
    :add_statement => _ = consultation.add_statement()
    :hide(statement) => consultation.hide(statement)
    :restore(statement) => consultation.restore(statement)
    :merge(duplicate, kept) => consultation.merge(duplicate, kept)
    :add_participant(group) => _ = consultation.add_participant(group)
    :vote(participant, statement, vote) => consultation.vote(participant, statement, vote)
    :move_to(participant, group) => consultation.move_to(participant, group)
  }
}

// What's featured has no effect on anything else that a call does, even if it's refused.
internal fn calls_ignore_featuring(call: Call, edit one: Consultation, edit other: Consultation) {
  proved require one.differs_only_in_featuring(other)

  claim one.differs_only_in_featuring(other)

  make(call, edit one) catch _ {}
  make(call, edit other) catch _ {}
}

// The same for a clustering, which is much quicker to prove by itself.
internal fn regroup_ignores_featuring(
  group_count: Int,
  groups: [Int?],
  edit one: Consultation,
  edit other: Consultation,
) {
  proved require one.differs_only_in_featuring(other)

  claim one.differs_only_in_featuring(other)

  one.regroup(group_count, groups) catch _ {}
  other.regroup(group_count, groups) catch _ {}
}

// So once featuring stops, everyone is shown what they would be had it never begun.
internal proof fn featuring_leaves_no_trace(
  one: Consultation,
  other: Consultation,
  participant: ParticipantId,
  rules: Rules,
) {
  require one.differs_only_in_featuring(other), one.featured() is none, other.featured() is none

  claim one.next_statements(rules) == other.next_statements(rules)
  claim if one.has_participant(participant) {
    one.next_statement(participant, rules) == other.next_statement(participant, rules)
  }
}
