test "the demo's few vendors keep an early closing time from being called common ground" {
  set_time_limit(120s)

  findings = consult().findings()
  expect findings.common_ground.map(entry => Int(entry.statement)).sorted() == [1, 3, 5]

  // With this seed, the vendors happen to vote 36 to 17 against the move, which makes it a fourth.
  expect findings.divisions.map(entry => Int(entry.statement)).sorted() == [0, 2, 4, 7]
  expect report(findings).starts_with("Common ground\n  Keep a lane clear for ambulances.")
}
