// Checks that votes which come after 100,000 hidden statements take little memory.

import common_ground { Consultation, ParticipantId, StatementId }
import ./support/memory

const people = 100_000

// How everyone comes to agree with the statement that follows the junk.
type Road = featured | not_featured | merging | joining_late

data WrongFindings {}

fn main() {
  for road in Road.all { play(road) }
  memory.check_peak_is_under(200)
}

fn play(road: Road) {
  var consultation = Consultation.new(4)
  for _ in 0..200 { _ = consultation.add_statement() }
  for person in 0..if road is :joining_late { 0 } else { people } {
    consultation.vote(consultation.add_participant(person % 4), StatementId(person % 200), :agree)
  }

  for _ in 0..100_000 { consultation.hide(consultation.add_statement()) }
  proposal = consultation.add_statement()
  if road is :featured { consultation.feature(proposal) }
  if road is :merging {
    for duplicate in 0..200 { consultation.merge(StatementId(duplicate), proposal) }
  } else {
    for person in 0..people {
      if road is :joining_late { _ = consultation.add_participant(person % 4) }
      consultation.vote(ParticipantId(person), proposal, :agree)
    }
  }

  shared = consultation.findings().common_ground.map(entry => (entry.statement, entry.support))
  if shared != [(100_200, 99.98)] { fail WrongFindings {} }
}
