# Common Ground Finder
A Stet package for public consultations. Give it agree, disagree and pass votes, and each
participant's opinion group. It finds the statements that every group supports, those that divide
the groups most sharply, and the one that each participant could most usefully be shown next.

Add it to your project with `stet add PATH/TO/THIS/FOLDER civic/common_ground`, and then:

```stet
import civic/common_ground { Consultation, Rules }

fn main() {
  var consultation = Consultation.new(2)  // The groups are 0 and 1.
  bike_lane = consultation.add_statement()
  car_ban = consultation.add_statement()
  for group in 0..2 {
    for _ in 0..20 {
      resident = consultation.add_participant(group)
      consultation.vote(resident, bike_lane, :agree)
      consultation.vote(resident, car_ban, if group == 0 { :agree } else { :disagree })
    }
  }

  findings = consultation.findings(Rules { min_votes: 15, min_support: 66.67 })
  for entry in findings.common_ground {
    Console.print("shared: {entry.statement}, {entry.support}%")  // shared: 0, 83.33%
  }

  for entry in findings.divisions {
    Console.print("divided: {entry.statement}, {entry.sharpness}%")  // divided: 1, 83.33%
  }

  newcomer = consultation.add_participant(none)
  if consultation.next_statement(newcomer) is some(statement) {
    Console.print("show next: {statement}")  // show next: 1
  }
}
```

demo/main.stet simulates 3,000 residents debating a night market. Build and run it with
`stet build demo/main.stet -o tmp/demo && tmp/demo`.

## Calls
| `Consultation.` | What it does |
|-|-|
| `new(group_count)` | Starts an empty consultation. |
| `add_statement()`, `add_participant(group)` | Return ids that count from 0. You keep the texts and names. With `none` as the group, a participant's votes are kept but not tallied. |
| `vote(participant, statement, vote)` | Records a vote, in place of any earlier one. |
| `vote_of(participant, statement)`, `group_of(participant)` | Read them back. |
| `move_to(participant, group)`, `regroup(group_count, groups)` | Change one participant's group, or everyone's. Their votes follow them. The package doesn't do the clustering. |
| `tallies()` | Counts agreement, disagreement and passes, indexed by statement and then by group. |
| `findings(rules)` | Returns `ranking`, `common_ground` and `divisions`. |
| `next_statement(participant, rules)` | Returns a statement, or none if they've voted on them all. |
| `next_statements(rules)` | The same for everyone at once. Each suggestion counts as a vote to come, so a group is spread over the statements that need it. |
| `prepare_for(rules)` | Makes `next_statement` fastest for your rules, in place of the defaults. Call it once. It changes no answer. |

An unknown id or group fails with a `Problem`, and changes nothing. `rules` is optional, and defaults
to 10 votes and 60%. It needs at least 1 vote, and a support above 0% and below 100%. Other values
panic, so check any that come from outside.

## How it decides
- **Support** is the share of a group's votes that agree, lowered to allow for the sample's size. It's
  the low end of a Wilson interval of two standard errors (about 95%). So 7 of 10 gives 39.13%, and
  700 of 1,000 gives 67.02%. A pass is a vote, and an unseen statement isn't.
- **The ranking** has every statement, by its weakest group's support. Each entry has a `verdict`:
  `:common_ground`, `:too_few_votes` or `:too_little_support`.
- **A division** is where over half of one group agrees and over half of another disagrees, with the
  same allowance, and both have enough votes. Its `sharpness` is the smaller of those two shares.
- **The next statement** is an unseen one where the participant's group is short of votes, or hasn't
  shown enough support for something that no group has ruled out. Failing that, it's any unseen one.
  Either way, it's the one with the fewest votes from their group. Someone with no group gets the
  sharpest divisions first, since those help to place them.

## Speed
Votes take two bits each, and most unseen statements take less. `tallies` and `regroup` total the
votes with SIMD bit counts. Each vote then adjusts a running total and that statement's priorities,
so `findings` and the suggestions never wait for a count.

test/live.stet plays a live consultation: 20,000 residents, up to 1,000 statements, about 660,000
suggestions and votes, 1,000 readings of the findings and 40 new clusterings. On one core of a recent
Xeon it takes about 0.1 s and 2.1 MB, or a third longer without AVX-512. With other rules and no
`prepare_for`, it takes about 25 times as long.

These are single calls, with four groups, and votes on over a quarter of all statements:

| Participants × statements | 10,000 × 1,000 | 100,000 × 5,000 |
|-|-:|-:|
| A plain count | 40 ms | 2,400 ms |
| `tallies` | 1.1 ms (2.7 ms without AVX-512) | 80 ms |
| `vote` | 50 ns | 60 ns |
| `findings` | 0.06 ms | 0.6 ms |
| `next_statement` | 0.002 ms | 0.13 ms |
| `next_statements` | 2 ms | 170 ms |
| `regroup`, however many move | 1 ms | 80 ms |

To import many votes, add their owners with no group, and `regroup` at the end. That counts them all
at once, instead of adjusting the totals for each.

To time yours, run `stet build test/live.stet -o tmp/live && time tmp/live 50`, which plays 50
consultations, or `stet build test/real_size.stet -o tmp/real_size && tmp/real_size 10000 1000`.

## What's proved, and what's tested
Proved, for any running totals, of calls that return:
- An entry in the ranking has its weakest group's support, and is called common ground exactly when
  every group has enough votes and reaches the required support. In plain counts, at least that share
  of each group's voters then agreed.
- The allowance for small samples never raises a share. Its answer passes the Wilson test, and 0.01%
  more wouldn't.
- Each division has two groups with enough votes, where most voters in one agreed and most in the
  other disagreed.
- `next_statement` never returns a statement that the participant has a stored vote on, which it
  checks on every call. It returns none only if they have one on them all.

Only tested, against plain versions and examples:
- The packed storage, the counting and the running totals that feed those proofs: tallies match a
  plain count, a changed vote replaces the earlier one, an unseen statement isn't counted, and votes
  follow a participant to a new group. test/real_size.stet checks the built code's tallies at
  10,000 × 1,000.
- That the ranking has every statement once, and that it and the divisions are in order.
- That no division is missed, and that its sharpness is right.
- That a suggestion is the most useful one, with or without `prepare_for`, and all of
  `next_statements`.

Indexes into the packed storage, and a limit of 2^32 - 1 in each count, are checked at run time.
