// Checks that the largest clustering that's accepted can be repeated within 2 GB.

import common_ground { Consultation }
import ./support/memory

fn main() {
  cluster_twice(1_000)
  memory.check_peak_is_under(2_000)
}

fn cluster_twice(statements: Size) {
  var consultation = Consultation.new(2)
  for _ in 0..statements { _ = consultation.add_statement() }
  _ = consultation.add_participant(0)
  for _ in 0..2 { consultation.regroup(consultation.max_groups(), [0]) }
}
