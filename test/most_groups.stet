// Checks that the largest clustering that's accepted can be repeated within 2 GB.

import common_ground { Consultation }
import ./support/memory

fn main() {
  for statements in [0, 10, 1_000, 1_661, 5_000, 100_000] { cluster_twice(statements) }
  memory.check_peak_is_under(2_000)
}

fn cluster_twice(statements: Size) {
  var consultation = Consultation.new(2)
  for _ in 0..statements { _ = consultation.add_statement() }
  _ = consultation.add_participant(0)
  for _ in 0..2 { consultation.regroup(consultation.max_groups(), [0]) }
}
