# Common Ground Finder
This is a Stet package for public consultations, where residents react to short statements about a
local issue. You give it their votes (agree, disagree or pass) and their opinion groups. It finds the
statements that every group supports, those that divide the groups most sharply, and the one that each
person could most usefully be shown next. You keep the texts and names, and you do the clustering that
sorts people into groups.

## Run it
Start a program with `stet new town tool empty`. In that folder, run
`stet add PATH/TO/THIS/FOLDER civic/common_ground`, which can take a minute or two to check the proofs.
Then save this as src/main.stet, and run `stet run src/main.stet`.

```stet
import civic/common_ground { Consultation, make_rules }

fn main() {
  // The organizer asks for 15 votes, 66.67% support and 10 opening statements.
  rules = make_rules(15, 66.67, 10)
  var consultation = Consultation.new(2)  // The groups are 0 and 1.
  consultation.prepare_for(rules)  // This keeps suggestions fast under these rules.

  bike_lane = consultation.add_statement()
  car_ban = consultation.add_statement()
  for group in 0..2 {
    for _ in 0..20 {
      resident = consultation.add_participant(group)
      consultation.vote(resident, bike_lane, :agree)
      consultation.vote(resident, car_ban, if group == 0 { :agree } else { :disagree })
    }
  }

  findings = consultation.findings(rules)
  for entry in findings.common_ground {
    Console.print("shared: {entry.statement}, {entry.support}%")  // shared: 0, 83.33%
  }

  for entry in findings.divisions {
    Console.print("divided: {entry.statement}, {entry.sharpness}%")  // divided: 1, 83.33%
  }

  newcomer = consultation.add_participant(none)
  if consultation.next_statement(newcomer, rules) is some(statement) {
    Console.print("show next: {statement}")  // show next: 1
  }
}
```

For a larger example, run `stet run demo/main.stet` in this folder. It simulates 3,000 residents who
debate a night market.

Three things can surprise a new user:
- **A group with no members blocks all common ground,** since it never has enough votes. So drop a
  clustering's empty groups before you pass it to `regroup`.
- **A consultation can't be saved.** To survive a restart, keep the calls that you made, and replay them
  in order. The same calls always give the same answers.
- **An entry's `weakest_group` has the least support, and may not be the group that lacks votes.** To
  find that one, look at the entry's `tallies`.

## How it decides
- **Support** is the share of a group's votes that agree, lowered to allow for the sample's size. It's
  the low end of a Wilson interval of two standard errors (about 95%), so 7 of 10 gives 39.13%, and 700
  of 1,000 gives 67.02%. A pass is a vote, but is neither support nor disagreement.
- **The ranking** orders the statements by their weakest group's support. A statement is **common
  ground** if every group has `min_votes` votes and `min_support` support. Otherwise its `verdict` is
  `:too_few_votes` or `:too_little_support`.
- **A division** is where over half of one group agrees and over half of another disagrees, with the
  same allowance, and both have enough votes. Its `sharpness` is the smaller of those two shares.
- **The next statement** is the first of these that's visible, and that the person hasn't voted on:
  1. The **featured** statement comes first, if you've chosen one.
  2. While nobody has a group, the **opening** statements come next, oldest first. They're the oldest
     `opening_statements` visible ones, and give the first clustering something to go on.
  3. Someone with no group then gets the **leading** divisions, which help to place them. They're the
     first `opening_statements` divisions in the findings at that moment, sharpest first.
  4. Of **the rest**, someone with no group gets the one with the fewest voters. A group's member gets
     the one with the fewest votes from their group, starting with those that are waiting on it. That
     means that the group is short of votes, or of support for something that no group has ruled out.

## What's proved, and what's only tested
These are proved for any series of calls, down to the packed bits and the vector code.

- **Tallies.** Every tally is what counting a group's members one at a time would give, so an unseen
  statement adds to no count, and nor does someone with no group. A vote replaces that person's earlier
  one, and only a merge changes any other. When people change group, their votes follow them.
- **Findings.** The ranking has every visible statement once, with the right support and verdict. If a
  statement is common ground, at least the required share of each group's voters really agreed. No
  division is missed, repeated or invented, and each has the right sharpness. Both lists are in order,
  and a tie goes to the older statement.
- **Suggestions.** Nobody is shown a statement that they've voted on, and everyone gets one while a
  visible one is left for them. `next_statement` follows the four steps above, and a round follows the
  first. `prepare_for` changes no answer.
- **Moderating.** No hidden or merged statement is suggested, or is in any finding. Hiding loses nothing.
  A merge moves just the votes that "Calls" says, and `merge_conflicts` counts exactly those that it
  would overrule. Only `hide`, `restore` and `merge` change a statement's status.
- **Featuring.** It changes no vote, tally or finding. Once it stops, everyone is shown what they would
  have been had nothing ever been featured.
- **Refusals.** A call is refused only for the reasons under "Calls" and "Limits", and always for those.
  Its `Problem` names the fault, and it changes nothing. No call panics, and none loops forever.

The proofs assume that there's enough memory, and that Stet's own library is right. The one about
stopping featuring covers a list of calls that's kept by hand, and that misses none today. Calling
`Consultation.new` with fewer than 1 group, or writing out `Rules` with a value that's out of range,
panics in your code before any call begins.

These are only tested, against slow, plain models and examples:
- Tests check which statement a round picks beyond the featured one, and how it spreads people.
- They check which group an entry names when several tie.
- They check that the shortcuts for speed and memory are taken at all.
- They check that every call copes with 100,000 groups, statements or participants.
- Scripts check that 100,000 people can vote after 100,000 hidden statements in under 200 MB, and that
  two clusterings at the limit fit in 2 GB. The other figures below were only measured by hand.

## Calls
| Call | What it does |
|-|-|
| `make_consultation(group_count)` | Starts a consultation with 1 to 10,000 groups. `Consultation.new` doesn't check the number, so a bad one there can stop the program. |
| `make_rules(min_votes, min_support, opening_statements)` | Checks your settings. They have to be at least 1, above 0% and below 100%, and at least 0. If you pass a call no rules, they're 10, 60% and 10. `Percent.read(text)` reads a support. |
| `prepare_for(rules)` | Makes `next_statement` fastest for your rules, in place of the defaults. Call it once. |
| `add_statement()`, `add_participant(group)` | Return ids that count from 0. With `none` as the group, someone's votes are kept but not tallied. |
| `vote(participant, statement, vote)` | Records a vote, in place of any earlier one. `vote_of` reads it back. |
| `move_to(participant, group)`, `regroup(group_count, groups)` | Change one person's group, or everyone's. `group_of` reads it back. |
| `hide(statement)`, `restore(statement)` | Take a statement out of the findings and suggestions, and put it back. It keeps its votes, and can get more. `status_of` says whether it's visible, hidden or merged. |
| `merge(duplicate, kept)` | Moves a duplicate's votes to the kept statement, for good. Whoever voted on both keeps their vote on the kept one, even if it's older or a pass. |
| `merge_conflicts(duplicate, kept)` | Counts the people who voted differently on the two. Ask before you merge, since many conflicts suggest that they aren't duplicates. |
| `feature(statement)`, `stop_featuring()`, `featured()` | Bring one statement forward for everyone, in place of any other. |
| `tallies()` | Counts agreement, disagreement and passes, by statement and then by group. |
| `findings(rules)` | Returns the `ranking`, `common_ground` and `divisions` of the visible statements. |
| `next_statement(participant, rules)` | Returns a statement to show, or none if they've voted on every visible one. |
| `next_statements(rules)` | Makes a round of suggestions, with one for everyone. In step 4, each counts as a vote to come, so people are spread over the statements. |

A call fails with a `Problem` if it's given an unknown id or group, a setting that's out of range, or a
clustering without one entry for each participant. You can't hide, restore or merge a statement that's
already merged, or merge one into itself, and `merge_conflicts` is refused as the merge would be.
NOTES.md has the finer rules.

## Limits
A consultation holds up to 4,294,967,280 participants, and nothing limits its statements.

A clustering may have from 1 to `max_groups()` groups. That's the smaller of 10,000 and 16,777,216 ÷
(statements + 16), so it's 3,344 with 5,000 statements. At the limit, a clustering peaks at about 1.1 GB.
But a clustering may always keep the present number of groups, or have fewer, so this doesn't cap
memory. **10,000 groups with 3,500 statements need over 2 GB to cluster.**

Votes take two bits each where they're close together, and at most about 64 bytes a vote and 260 a
participant, or twice that with room to grow. A vote that a merge moves counts again. So 100,000 people
who each vote on 30 of 5,000 statements take 29 to 150 MB, depending on when they join and vote.

## Speed
`tallies` and `regroup` total the votes with SIMD bit counts. Each vote also adjusts a running total, so
findings and suggestions never wait for a count. To import many votes, add their owners with no group,
and call `regroup` at the end. These times are for one core of a recent Xeon, with four groups.

| Participants × statements | 10,000 × 1,000 | 100,000 × 5,000 |
|-|-:|-:|
| A plain count, for comparison | 40 ms | 2,400 ms |
| `tallies` or `regroup` | 1 ms | 80 ms |
| `vote` | 50 ns | 60 ns |
| `findings` | 0.06 ms | 0.6 ms |
| `next_statement` | 0.002 ms | 0.13 ms |
| `next_statements` | 2 ms | 170 ms |
| `merge` or `merge_conflicts` | 0.1 ms | 1 to 2 ms |

With your own rules and no `prepare_for`, a live consultation can take 25 times as long. To time your
machine, run `stet build test/real_size.stet -o tmp/real_size && tmp/real_size 10000 1000`.

## Changing the package
The calls are in common_ground.stet, the rest of that module is in consultation/, and core/ does the
work. Run `stet prove --thorough` and `stet test --thorough --scripts` after a change. If you changed a
proof or the example above, run slow/importer.sh too, which tries both in a program that adds the package.
