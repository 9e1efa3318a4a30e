// The full search gives the same answers, so no other test would notice if it were always used.
test "the agenda answers for the prepared rules, even after a new clustering" {
  (rules, group) = (each(Rules {}, Rules { min_votes: 3 }), each(1, none))
  var consultation = Consultation.new(1)
  if rules != Rules {} { consultation.prepare_for(rules) }
  (seen, unseen) = (consultation.add_statement(), consultation.add_statement())
  consultation.vote(consultation.add_participant(0), seen, :agree)
  consultation.regroup(2, [group])
  expect consultation.prepared_shortcut(0, group, rules) == Int(unseen)
}

test "the agenda answers past a hidden statement, and for it once it's restored" {
  group = each(0, none)
  var consultation = Consultation.new(1)
  (junk, real) = (consultation.add_statement(), consultation.add_statement())
  _ = consultation.add_participant(group)
  consultation.hide(junk)
  expect consultation.prepared_shortcut(0, group, Rules {}) == Int(real)
  consultation.restore(junk)
  expect consultation.prepared_shortcut(0, group, Rules {}) == Int(junk)
}
