# Common Ground Finder
A Stet package for public consultations. Give it agree, disagree and pass votes, and each
participant's opinion group. It finds the statements that every group supports, those that divide
the groups most sharply, and the one that each participant could most usefully be shown next.

Add it to your project with `stet add PATH/TO/THIS/FOLDER civic/common_ground`, and then:

```stet
import civic/common_ground { Consultation, Rules }

fn main() {
  var consultation = Consultation.new(2)  // The groups are 0 and 1.
  bike_lane = consultation.add_statement()
  car_ban = consultation.add_statement()
  for group in 0..2 {
    for _ in 0..20 {
      resident = consultation.add_participant(group)
      consultation.vote(resident, bike_lane, :agree)
      consultation.vote(resident, car_ban, if group == 0 { :agree } else { :disagree })
    }
  }

  findings = consultation.findings(Rules { min_votes: 15, min_support: 66.67 })
  for entry in findings.common_ground {
    Console.print("shared: {entry.statement}, {entry.support}%")  // shared: 0, 83.33%
  }

  for entry in findings.divisions {
    Console.print("divided: {entry.statement}, {entry.sharpness}%")  // divided: 1, 83.33%
  }

  newcomer = consultation.add_participant(none)
  if consultation.next_statement(newcomer) is some(statement) {
    Console.print("show next: {statement}")  // show next: 1
  }
}
```

demo/main.stet simulates 3,000 residents debating a night market. Build and run it with
`stet build demo/main.stet -o tmp/demo && tmp/demo`.

## Calls
| `Consultation.` | What it does |
|-|-|
| `new(group_count)` | Starts an empty consultation. |
| `add_statement()`, `add_participant(group)` | Return ids that count from 0. You keep the texts and names. With `none` as the group, a participant's votes are kept but not tallied. |
| `vote(participant, statement, vote)` | Records a vote, in place of any earlier one. |
| `vote_of(participant, statement)`, `group_of(participant)` | Read them back. |
| `move_to(participant, group)`, `regroup(group_count, groups)` | Change one participant's group, or everyone's. Their votes follow them. The package doesn't do the clustering. |
| `tallies()` | Counts agreement, disagreement and passes, indexed by statement and then by group. |
| `findings(rules)` | Returns `ranking`, `common_ground` and `divisions`. |
| `next_statement(participant, rules)` | Returns a statement, or none if they've voted on them all. |
| `next_statements(rules)` | The same for everyone at once. Each suggestion counts as a vote to come, so a group is spread over the statements that need it. |
| `prepare_for(rules)` | Makes `next_statement` fastest for your rules, in place of the defaults. Call it once. It changes no answer. |

An unknown id or group fails with a `Problem`, and changes nothing. So does a participant past
`max_participants`, which is 4,294,967,280. `rules` is optional, and defaults to 10 votes and 60%. It
needs at least 1 vote, and a support above 0% and below 100%. Other values panic, so check any that
come from outside.

## How it decides
- **Support** is the share of a group's votes that agree, lowered to allow for the sample's size. It's
  the low end of a Wilson interval of two standard errors (about 95%). So 7 of 10 gives 39.13%, and
  700 of 1,000 gives 67.02%. A pass is a vote, and an unseen statement isn't.
- **The ranking** has every statement, by its weakest group's support. Each entry has a `verdict`:
  `:common_ground`, `:too_few_votes` or `:too_little_support`.
- **A division** is where over half of one group agrees and over half of another disagrees, with the
  same allowance, and both have enough votes. Its `sharpness` is the smaller of those two shares.
- **The next statement** is an unseen one where the participant's group is short of votes, or hasn't
  shown enough support for something that no group has ruled out. Failing that, it's any unseen one.
  Either way, it's the one with the fewest votes from their group. Someone with no group gets the
  sharpest divisions first, since those help to place them.

## Speed
`tallies` and `regroup` total the votes with SIMD bit counts. Each vote then adjusts a running total
and that statement's priorities, so `findings` and the suggestions never wait for a count.

Votes take two bits each. Most unseen statements take less, but only if people vote soon after
they're added. So 100,000 people who each vote on 30 of 5,000 statements take 25 MB, or 130 MB if they
all come back later, and 185 MB if they're all added before anyone votes.

test/live.stet plays a live consultation: 20,000 residents, up to 1,000 statements, about 660,000
suggestions and votes, 1,000 readings of the findings and 40 new clusterings. On one core of a recent
Xeon it takes about 0.1 s and 2.1 MB, or a third longer without AVX-512. With other rules and no
`prepare_for`, it takes about 25 times as long.

These are single calls, with four groups, and votes on over a quarter of all statements:

| Participants × statements | 10,000 × 1,000 | 100,000 × 5,000 |
|-|-:|-:|
| A plain count | 40 ms | 2,400 ms |
| `tallies` | 1.1 ms (2.7 ms without AVX-512) | 80 ms |
| `vote` | 50 ns | 60 ns |
| `findings` | 0.06 ms | 0.6 ms |
| `next_statement` | 0.002 ms | 0.13 ms |
| `next_statements` | 2 ms | 170 ms |
| `regroup`, however many move | 1 ms | 80 ms |

To import many votes, add each owner with no group, followed by their votes, and `regroup` at the end.
That counts them all at once, instead of adjusting the totals for each.

To time yours, run `stet build test/live.stet -o tmp/live && time tmp/live 50`, which plays 50
consultations, or `stet build test/real_size.stet -o tmp/real_size && tmp/real_size 10000 1000`.

## What's proved, and what's tested
These are proved for any series of calls, all the way down to the packed bits and the vector code.

**Votes and tallies**
- Every tally is what counting the participants one at a time would give. That goes for `tallies`,
  and for the running totals behind the findings and suggestions, so the two always agree.
- A vote replaces that participant's earlier one on the statement, and changes no other. No other
  call changes a vote.
- A new participant or statement starts with no votes, and an unseen statement adds to no count.
- `move_to` and `regroup` put people in just the groups that were asked for, and their votes are then
  counted there.
- A call is refused exactly when it names an unknown id or group, gives `regroup` a list of the wrong
  size, or would add too many participants. Its `Problem` says which, and has the id or group at
  fault. A refused call changes nothing.

**Findings**
- The ranking has every statement once, in order of its weakest group's support.
- A statement is called common ground exactly when every group has enough votes and reaches the
  required support. In plain counts, at least that share of each group's voters then agreed.
  Otherwise its verdict says which is lacking.
- The allowance for small samples never raises a share. Its answer passes the Wilson test, and 0.01%
  more wouldn't.
- Each division has two groups with enough votes, where most voters in one agreed and most in the
  other disagreed. It's as sharp as those two make it, and no other two are sharper. No division is
  missed or repeated, and the sharpest come first.
- In the ranking and the divisions, a tie goes to the older statement.

**Suggestions**
- Neither `next_statement` nor `next_statements` suggests a statement that the participant has voted
  on, and both suggest one as long as any is left.
- `next_statement` gives the most useful one, as "How it decides" has it, and the oldest in a tie.
- `prepare_for` changes no answer, and no other call undoes it.

**No call panics, and none loops forever.**

Where the proofs stop:
- They assume that memory doesn't run out, as it would with billions of groups, and they rely on what
  Stet's own library claims, such as that its sort is right.
- Making `Rules` with values out of range, or passing a `group_count` below 1, panics in your code,
  before the call begins.
- The proof against panics rests on most of the others, so your machine works through them too. The
  first `stet add` and `stet prove` can each take a minute or so.

Only tested, against plain versions and examples:
- Which of the unseen statements `next_statements` picks, and so how it spreads a group over them.
- Which group an entry names when several tie.
- That the shortcuts are taken at all: that old blocks are stored sparsely, and that the vector scan
  for `next_statement` finds an answer itself.
- That every call copes with 100,000 groups, statements or participants. Times and memory are only
  measured by hand.

The tests cover the proved rules too, and test/real_size.stet checks the built code's tallies at
10,000 × 1,000. After changing a proof, run slow/importer.sh, which checks that the proofs still pass
in a program that adds the package.
