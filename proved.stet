// Claims about several calls together.

import ./common_ground { Consultation, ParticipantId, Problem, Rules, StatementId, Vote }

// Whoever asks before merging is told of every vote that the merge then overrules, and of no other.
pub fn ask_and_merge(
  edit consultation: Consultation,
  duplicate: StatementId,
  kept: StatementId,
) -> Size fails Problem {
  claim if succeeds {
    result == range_list(0, consultation.participant_count()).count(who => {
      own = (old consultation).vote_at(who, Int(duplicate))
      own is not none and consultation.vote_at(who, Int(kept)) != own
    })
  }

  conflicts = consultation.merge_conflicts(duplicate, kept)
  consultation.merge(duplicate, kept)
  conflicts
}

// The rest proves that featuring leaves no trace, by following two consultations that get the same
// calls, except that one never features anything. `feature` and `stop_featuring` claim to change
// nothing else, so this has the remaining calls, and the end.

// Every call that edits a consultation, apart from those two and `regroup`.
pub type Call =
  | prepare_for(Rules)
  | add_statement
  | hide(StatementId)
  | restore(StatementId)
  | merge(StatementId, StatementId)
  | add_participant(Int?)
  | vote(ParticipantId, StatementId, Vote)
  | move_to(ParticipantId, Int?)

fn make(call: Call, edit consultation: Consultation) {
  match call {
    :prepare_for(rules) => consultation.prepare_for(rules)
    :add_statement => _ = consultation.add_statement()
    :hide(statement) => consultation.hide(statement)
    :restore(statement) => consultation.restore(statement)
    :merge(duplicate, kept) => consultation.merge(duplicate, kept)
    :add_participant(group) => _ = consultation.add_participant(group)
    :vote(participant, statement, vote) => consultation.vote(participant, statement, vote)
    :move_to(participant, group) => consultation.move_to(participant, group)
  }
}

// What's featured has no effect on anything else that a call does, even if it's refused.
pub fn calls_ignore_featuring(call: Call, edit one: Consultation, edit other: Consultation) {
  proved require one.differs_only_in_featuring(other)

  claim one.differs_only_in_featuring(other)

  make(call, edit one) catch _ {}
  make(call, edit other) catch _ {}
}

// The same for a clustering, which is much quicker to prove by itself.
pub fn regroup_ignores_featuring(
  group_count: Int,
  groups: [Int?],
  edit one: Consultation,
  edit other: Consultation,
) {
  proved require one.differs_only_in_featuring(other)

  claim one.differs_only_in_featuring(other)

  one.regroup(group_count, groups) catch _ {}
  other.regroup(group_count, groups) catch _ {}
}

// So once featuring stops, everyone is shown what they would be had it never begun.
pub proof fn featuring_leaves_no_trace(
  one: Consultation,
  other: Consultation,
  participant: ParticipantId,
  rules: Rules,
) {
  require one.differs_only_in_featuring(other), one.featured() is none, other.featured() is none

  claim one.next_statements(rules) == other.next_statements(rules)
  claim if one.has_participant(participant) {
    one.next_statement(participant, rules) == other.next_statement(participant, rules)
  }
}
