// Judges a round of suggestions by what README.md and NOTES.md promise, in whatever order members
// are served.

import common_ground { Consultation, ParticipantId, Percent, Rules, StatementId, Tally, Vote }
import random
import ./plain_consultation { will_be_settled }

const statement_count = 6

// Some statements are barely seen and some are well known, and each group leans its own way.
fn random_consultation(edit rng: random.Rng) -> Consultation {
  var consultation = Consultation.new(2)
  members = List.filled_by(60, index => consultation.add_participant(index % 2))
  for _ in 0..statement_count {
    statement = consultation.add_statement()
    for group in 0..2 {
      (turnout, appeal) = (rng.float().powi(2), [0.0, 0.6, 1.0, 1.0][rng.below(4)])
      for index in group..members.size by 2 {
        if not rng.chance(turnout) { continue }
        vote: Vote = if rng.chance(appeal) { :agree } else { :disagree }
        consultation.vote(members[index], statement, vote)
      }
    }
  }

  consultation
}

// A statement's place in line for a group, if this many more of its votes are to come.
fn need(tallies: [Tally], group: Int, to_come: Int, rules: Rules) -> (Bool, Int) {
  (will_be_settled(tallies, group, to_come, rules), tallies[group].votes() + to_come)
}

test "nobody is sent to a statement while another that they haven't seen needs them more" (
  seed: u32,
) {
  var rng = random.new(seed)
  rules = Rules { min_votes: 1 + rng.below(12), min_support: Percent.units(1 + rng.below(9_999)) }
  consultation = random_consultation(edit rng)
  (tallies, next) = (consultation.tallies(), consultation.next_statements(rules))
  for group in 0..2 {
    members = List.filled_by(next.size / 2, index => ParticipantId(2 * index + group))
    sent = List.filled_by(statement_count, index => {
      members.filter(member => next[Int(member)] == StatementId(index))
    })

    for chosen in 0..statement_count {
      for other in 0..statement_count {
        // The last of these to be served had all the rest ahead of them.
        had_choice =
          sent[chosen].count(member => { consultation.vote_of(member, StatementId(other)) is none })

        if had_choice == 0 { continue }
        expect need(tallies[chosen], group, had_choice - 1, rules)
          <= need(tallies[other], group, sent[other].size, rules)
      }
    }
  }
}

test "a round sends nobody with no group past a statement that will have fewer voters" (seed: u32) {
  var rng = random.new(seed), consultation = random_consultation(edit rng)

  // Nobody has a group, or one has, or enough have to make some divisions.
  grouped = [0, 1, 30][rng.below(3)]
  consultation.regroup(2, List<Int?>.filled_by(60, index => if index < grouped {
    index % 2
  } else {
    none
  }))

  rules = Rules { min_votes: 3, opening_statements: rng.below(4) }
  statements = List.filled_by(statement_count, index => StatementId(index))
  firsts = if grouped == 0 {
    statements.filter(statement => Int(statement) < rules.opening_statements)
  } else {
    consultation.findings(rules).divisions
      .first_items(rules.opening_statements)
      .map(entry => entry.statement)
  }

  unseen = List.filled_by(60, index => {
    statements.filter(statement => consultation.vote_of(ParticipantId(index), statement) is none)
  })

  next = consultation.next_statements(rules)
  var sent = List.filled(statement_count, List<Int>())
  for newcomer in grouped..60 {
    if firsts.first_where(statement => unseen[newcomer].has(statement)) is some(due) {
      expect next[newcomer] == due
    } else if next[newcomer] is some(statement) {
      sent[Int(statement)].push(newcomer)
    }
  }

  voters = statements.map(statement => unseen.count(own => not own.has(statement)))
  for chosen in 0..statement_count {
    for other in 0..statement_count {
      had_choice = sent[chosen].count(newcomer => unseen[newcomer].has(StatementId(other)))
      if had_choice == 0 { continue }
      expect voters[chosen] + had_choice - 1 <= voters[other] + sent[other].size
    }
  }
}
