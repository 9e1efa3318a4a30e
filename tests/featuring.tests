import common_ground { StatementId }
import ./samples { with_statements }

test "one statement at a time is featured, until that stops" {
  var consultation = with_statements(3)
  expect consultation.featured() is none
  for statement in [StatementId(1), 2, 2] {
    consultation.feature(statement)
    expect consultation.featured() == statement
  }

  for _ in 0..2 {
    consultation.stop_featuring()
    expect consultation.featured() is none
  }
}

test "featuring an unknown statement is refused, and what was featured still is" {
  var consultation = with_statements(3)
  consultation.feature(1)
  bad = StatementId(each(3, -1, Int.min_value(), Int.max_value()))
  expect consultation.feature(bad) fails :unknown_statement(named) and named == bad
  expect consultation.featured() == 1
}

test "a consultation with no statements has none to feature" {
  var consultation = with_statements(0)
  expect consultation.feature(0) fails :unknown_statement(0)
  expect consultation.featured() is none
}

test "featuring follows a statement through merges" {
  var consultation = with_statements(5)
  consultation.feature(0)
  consultation.merge(1, 0)
  consultation.merge(2, 3)
  expect consultation.merge(0, 2) fails :already_merged(2, 3)
  expect consultation.featured() == 0
  consultation.merge(0, 3)
  expect consultation.featured() == 3
  consultation.merge(3, 4)
  expect consultation.featured() == 4
}

test "featuring a duplicate features the kept statement" {
  var consultation = with_statements(3)
  consultation.merge(0, 1)
  consultation.merge(1, 2)
  consultation.feature(StatementId(each(0, 1)))
  expect consultation.featured() == 2
}
