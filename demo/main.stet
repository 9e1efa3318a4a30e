// A made-up consultation on closing a night market's street to traffic. Each simulated resident
// answers just five of the nine statements, and the package chooses which.

import common_ground { Consultation, Findings, StatementId, Tally, Vote }
import random

const votes_each = 5

// A group's position in the table is its number in the consultation.
table Camp  | title: Str       | people: Int {
  neighbors | "neighbors"      | 2000
  riders    | "scooter riders" | 900
  vendors   | "vendors"        | 100
}

// `appeal` is the chance that someone in each camp agrees, if they don't pass.
data Proposal { text: Text, appeal: [F64; 3] }

const proposals: List<Proposal> = [
  Proposal { text: "Ban scooters from the street at all hours.", appeal: [0.9, 0.05, 0.3] },
  Proposal { text: "Keep a lane clear for ambulances.", appeal: [0.97, 0.95, 0.96] },
  Proposal { text: "Close the stalls at ten.", appeal: [0.92, 0.8, 0.08] },
  Proposal { text: "Build scooter parking at both ends.", appeal: [0.85, 0.96, 0.92] },
  Proposal { text: "Leave the street as it is.", appeal: [0.15, 0.8, 0.6] },
  Proposal { text: "Let deliveries in before four.", appeal: [0.8, 0.85, 0.98] },
  Proposal { text: "Charge visitors to enter.", appeal: [0.3, 0.1, 0.05] },
  Proposal { text: "Move the market to the riverside.", appeal: [0.55, 0.6, 0.45] },
  Proposal { text: "Run a shuttle from the MRT.", appeal: [0.8, 0.6, 0.85] },
]

fn main() { Console.print(report(consult().findings())) }

fn consult() -> Consultation {
  var consultation = Consultation.new(Camp.all.size), rng = random.new(7)
  for _ in proposals { _ = consultation.add_statement() }

  var arrivals = Camp.all.flat_map(camp => List.filled(camp.people, Int(camp)))
  rng.shuffle(edit arrivals)
  for group in arrivals {
    resident = consultation.add_participant(group)
    for _ in 0..votes_each {
      statement = consultation.next_statement(resident) else break
      consultation.vote(
        resident,
        statement,
        react(edit rng, proposals[Int(statement)].appeal[group]),
      )
    }
  }

  consultation
}

fn react(edit rng: random.Rng, appeal: F64) -> Vote {
  if rng.chance(0.05) { :pass } else if rng.chance(appeal) { :agree } else { :disagree }
}

fn report(findings: Findings) -> Text {
  var out = "Common ground\n"
  for entry in findings.common_ground {
    out.add(
      describe(entry.statement, "at least {entry.support}% of every group agree", entry.tallies)
    )
  }

  out.add("\nSharpest divisions\n")
  for entry in findings.divisions {
    (ayes, noes) = (Camp.all[entry.agreeing_group].title, Camp.all[entry.disagreeing_group].title)
    summary = "at least {entry.sharpness}% of {ayes} agree, and of {noes} disagree"
    out.add(describe(entry.statement, summary, entry.tallies))
  }

  out
}

fn describe(statement: StatementId, summary: Str, tallies: [Tally]) -> Text {
  var out = "  {proposals[Int(statement)].text} ({summary})\n"
  for group, tally in tallies {
    out.add("    {Camp.all[group].title.pad_end(15)}")
    out.add("{cell(tally.agree)} agree {cell(tally.disagree)} disagree {cell(tally.pass)} pass\n")
  }

  out
}

fn cell(count: u32) -> Text { "{count}".pad_start(5) }
