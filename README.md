# Common Ground Finder
A Stet package for public consultations. Give it agree, disagree and pass votes, and each
participant's opinion group. It finds the statements that every group supports, those that divide
the groups most sharply, and the one that each participant could most usefully be shown next.

Add it to your project with `stet add PATH/TO/THIS/FOLDER civic/common_ground`, and then:

```stet
import civic/common_ground { Consultation, make_rules }

fn main() {
  var consultation = Consultation.new(2)  // The groups are 0 and 1.
  bike_lane = consultation.add_statement()
  car_ban = consultation.add_statement()
  for group in 0..2 {
    for _ in 0..20 {
      resident = consultation.add_participant(group)
      consultation.vote(resident, bike_lane, :agree)
      consultation.vote(resident, car_ban, if group == 0 { :agree } else { :disagree })
    }
  }

  // The organizer asks for 15 votes, 66.67% support and 10 opening statements.
  rules = make_rules(15, 66.67, 10) catch problem {
    Console.print("can't use those settings: {problem}")
    return
  }

  findings = consultation.findings(rules)
  for entry in findings.common_ground {
    Console.print("shared: {entry.statement}, {entry.support}%")  // shared: 0, 83.33%
  }

  for entry in findings.divisions {
    Console.print("divided: {entry.statement}, {entry.sharpness}%")  // divided: 1, 83.33%
  }

  newcomer = consultation.add_participant(none)
  if consultation.next_statement(newcomer, rules) is some(statement) {
    Console.print("show next: {statement}")  // show next: 1
  }
}
```

demo/main.stet simulates 3,000 residents debating a night market. Build and run it with
`stet build demo/main.stet -o tmp/demo && tmp/demo`.

## Calls
| `Consultation.` | What it does |
|-|-|
| `new(group_count)` | Starts an empty consultation. For a number from outside, see below. |
| `add_statement()`, `add_participant(group)` | Return ids that count from 0. You keep the texts and names. With `none` as the group, a participant's votes are kept but not tallied. |
| `vote(participant, statement, vote)` | Records a vote, in place of any earlier one. |
| `vote_of(participant, statement)`, `group_of(participant)` | Read them back. |
| `move_to(participant, group)`, `regroup(group_count, groups)` | Change one participant's group, or everyone's. Their votes follow them. The package doesn't do the clustering. |
| `hide(statement)`, `restore(statement)`, `merge(duplicate, kept)`, `status_of(statement)` | Deal with junk and repeats. See "Moderating". |
| `merge_conflicts(duplicate, kept)` | Counts the votes that a merge would overrule. Ask before you merge. |
| `feature(statement)`, `stop_featuring()`, `featured()` | Bring one statement forward. See "Featuring". |
| `tallies()` | Counts agreement, disagreement and passes, indexed by statement and then by group. |
| `findings(rules)` | Returns `ranking`, `common_ground` and `divisions`. |
| `next_statement(participant, rules)` | Returns a visible statement, or none if they've voted on them all. |
| `next_statements(rules)` | The same for everyone at once. Each suggestion counts as a vote to come, so a group is spread over the statements that need it. So are those with no group, once they've seen the opening statements or leading divisions. |
| `prepare_for(rules)` | Makes `next_statement` fastest for your rules, in place of the defaults. Call it once. It changes no answer. |

If the number of groups comes from outside, start with **`make_consultation(group_count)`**. It returns an
empty consultation, or fails with `:too_few_groups(count)` below 1 or `:too_many_groups(count)` above
10,000. `new` doesn't check, so a bad number there can stop the program.

An unknown id or group fails with a `Problem`, and changes nothing. So does a participant past
`max_participants`, which is 4,294,967,280, and a clustering with fewer than 1 group
(`:too_few_groups`) or more than `max_groups()` (`:too_many_groups`).

That limit is the smaller of 10,000 and 16,777,216 ÷ (statements + 16), rounded down. So it's 10,000 up
to 1,661 statements, 3,344 with 5,000, and 167 with 100,000. At the limit, the first clustering needs up
to 0.7 GB, and the program peaks at about 1.1 GB during each later one. With 1,000 statements, those are
0.4 and 0.6 GB. It isn't a cap on memory, since a clustering may always keep the present number of
groups, or have fewer. Each later statement adds about 21 bytes for each group, which is 210 KB with
10,000 groups, and three times that during a clustering.

## Moderating
`status_of` says whether a statement is `:visible`, as a new one is, `:hidden` or `:merged(kept)`. Only
the visible ones are suggested or appear in the findings. Ids never change, and `statement_count()` and
`tallies()` cover all three kinds.

- **`hide`** keeps a statement's votes. They stay in the tallies and follow their owners, and it can
  get more. **`restore`** makes it visible again, with its original age. Doing either twice is harmless.
- **`merge(duplicate, kept)`** is for good. Whoever voted only on the duplicate now has that vote on the
  kept statement, and whoever voted on both keeps their vote on the kept one, even a pass. Either may
  be hidden, and the kept one stays as it was.
- **Ask `merge_conflicts(duplicate, kept)` first,** since the vote on the kept statement wins even when
  it's the older one. It says how many participants, with a group or without, have voted on both and
  voted differently. A pass is a vote. If there are many, the two probably don't say the same thing.
  Asking changes nothing.
- After a merge, the duplicate's tallies are zero, and `vote` and `vote_of` take its id to mean the
  kept statement. If that's later merged into a third, both stand for the third.

These four calls fail with the first of these problems, naming the duplicate before the kept
statement: `:unknown_statement(id)`, `:already_merged(id, kept)` and `:merge_into_itself(id)`.

## Featuring
To get as many answers as possible on one statement, call **`feature(statement)`**. It's then suggested
first to everyone who hasn't voted on it, in any group or none, whatever the rules. A round gives it to
all of them. It doesn't change which statements are the opening ones.

- One statement is featured at a time, so featuring another replaces it. **`featured()`** says which,
  or returns none, and **`stop_featuring()`** ends it. Featuring or stopping twice is harmless.
- A hidden statement can be or stay featured, but nobody is shown it until it's restored.
- If the featured statement is merged, the kept one is featured in its place. `feature` takes a
  duplicate's id to mean the kept statement too.

`feature` only fails with `:unknown_statement(id)`.

## Rules
`rules` is optional. Take settings from outside with
`make_rules(min_votes, min_support, opening_statements)`, as above. It returns the rules, or fails
with the first of these problems, which holds the value at fault.

| Setting | Default | Has to be | `Problem` |
|-|-:|-|-|
| `min_votes` | 10 | at least 1 | `:bad_min_votes` |
| `min_support` | 60% | above 0% and below 100% | `:bad_min_support` |
| `opening_statements` | 10 | at least 0 | `:bad_opening_statements` |

`opening_statements` is also the number of leading divisions (see "How it decides").

The support is a `Percent`, which has two decimal places. `Percent.read(text)` makes one, or returns
none. You can write out rules of your own, as in `Rules { min_votes: 15 }`, but there a value that's
out of range panics.

## How it decides
All of this is about the visible statements only. A featured one comes before any other suggestion.

- **Support** is the share of a group's votes that agree, lowered to allow for the sample's size. It's
  the low end of a Wilson interval of two standard errors (about 95%). So 7 of 10 gives 39.13%, and
  700 of 1,000 gives 67.02%. A pass is a vote, and an unseen statement isn't.
- **The ranking** has every statement, by its weakest group's support. Each entry has a `verdict`:
  `:common_ground`, `:too_few_votes` or `:too_little_support`. A single group can have common ground,
  though nothing then opposes it.
- **A division** is where over half of one group agrees and over half of another disagrees, with the
  same allowance, and both have enough votes. Its `sharpness` is the smaller of those two shares.
- **The next statement** is an unseen one where the participant's group is short of votes, or hasn't
  shown enough support for something that no group has ruled out. Failing that, it's any unseen one.
  Either way, it's the one with the fewest votes from their group.
- **Someone with no group** gets the **leading divisions** first, since those help to place them. They're
  the first `opening_statements` in the findings' `divisions` at that moment, or all if there are fewer,
  and are the same for everyone. While nobody has a group, they get the opening statements first
  instead, oldest first, so that a clustering has some that everyone has answered. Those are the oldest
  `opening_statements`, or all if there are fewer. After either, they get the unseen statement that the
  fewest participants have voted on, with a group or without, whether or not it's a division. Their
  votes are in no tally or finding, and don't affect what a group is shown.

## Speed
`tallies` and `regroup` total the votes with SIMD bit counts. Each vote then adjusts a running total
and that statement's priorities, so `findings` and the suggestions never wait for a count.

Votes take two bits each where they're close together. However many statements lie between them, they
take at most about 64 bytes a vote and 260 a participant, or twice that with room to grow. A vote that a
merge moves counts again. So 100,000 people who each vote on 30 of 5,000 statements take 29 MB, or 130 MB
if they all come back later, and 150 MB if they're all added before anyone votes. With four groups, a
statement takes about 300 bytes, hidden or not.

test/live.stet plays a live consultation: 20,000 residents, up to 1,000 statements, about 660,000
suggestions and votes, 1,000 readings of the findings and 40 new clusterings. On one core of a recent
Xeon it takes about 0.1 s and 2.1 MB, or a third longer without AVX-512. With other rules and no
`prepare_for`, it takes about 25 times as long. With 1,000 hidden statements as well, it takes about a
fifth longer. With a featured statement, it takes the same time as without. Once there are divisions, a
suggestion for someone with no group takes two or three times as long as one for a group's member.

These are single calls, with four groups, and votes on over a quarter of all statements:

| Participants × statements | 10,000 × 1,000 | 100,000 × 5,000 |
|-|-:|-:|
| A plain count | 40 ms | 2,400 ms |
| `tallies` | 1.1 ms (2.7 ms without AVX-512) | 80 ms |
| `vote` | 50 ns | 60 ns |
| `findings` | 0.06 ms | 0.6 ms |
| `next_statement` | 0.002 ms | 0.13 ms |
| `next_statements` | 2 ms | 170 ms |
| `regroup`, however many move | 1 ms | 80 ms |
| `hide` | 0.003 ms | 0.004 ms |
| `merge` | 0.1 ms | 1 ms |
| `merge_conflicts` | 0.1 ms | 2 ms |

A merge takes longer if the kept statement is much newer than any that the duplicate's voters have seen,
since it has to make room for their votes. The worst that we measured took about as long as two
clusterings.

To import many votes, add each owner with no group, followed by their votes, and `regroup` at the end.
That counts them all at once, instead of adjusting the totals for each.

To time yours, run `stet build test/live.stet -o tmp/live && time tmp/live 50`, which plays 50
consultations, or `stet build test/real_size.stet -o tmp/real_size && tmp/real_size 10000 1000`.

## What's proved, and what's tested
These are proved for any series of calls, all the way down to the packed bits and the vector code.

**Votes and tallies**
- Every tally is what counting the participants one at a time would give. That goes for `tallies`,
  and for the running totals behind the findings and suggestions, so the two always agree.
- A vote replaces that participant's earlier one on the statement, and changes no other. No other
  call changes a vote, apart from `merge`.
- A new participant or statement starts with no votes, and an unseen statement adds to no count.
- `move_to` and `regroup` put people in just the groups that were asked for, and their votes are then
  counted there.
- The votes of someone with no group are in no tally, and so in no finding.

**Hiding and merging**
- No hidden or merged statement is suggested, singly or in a round, or is in any finding.
- Hiding loses nothing. The same votes and groups give the same tallies, whatever is hidden or ever
  was, and give a visible statement the same support, verdict and sharpness.
- After a merge, each person has their own vote on the kept statement, or else the one that they had on
  the duplicate, or else none. No vote on another statement changes.
- A merge's conflicts are exactly the number of people whose vote on the duplicate would give way to
  a different one. Asking changes nothing, and is refused just as that merge would be.
- A merged statement's tallies stay at zero. It stands for one that isn't merged, and a vote that's cast
  or read by its id is on that one.
- `hide`, `restore` and `merge` change just the statuses that "Moderating" says. No other call changes
  one, and a new statement is visible.

**Featuring**
- While the featured statement is visible, everyone who hasn't voted on it gets it, singly and in a
  round, under any rules.
- Featuring a statement, or stopping, changes no vote, tally or finding.
- Once featuring stops, everyone is shown just what the same votes and other calls would have given
  had nothing ever been featured.
- None is featured at first. `feature`, `stop_featuring` and `merge` change which one is as
  "Featuring" says, and no other call does.

**Refusals**
- A refused call changes nothing.
- A call on a consultation is refused exactly when it:
  - names an unknown participant, statement or group
  - gives `regroup` too few groups, too many, or a list of the wrong size
  - would add too many participants
  - would hide, restore or merge a merged statement, or merge one into itself, or asks for the conflicts
    of such a merge
- Its `Problem` says which, and has any id, group or number of groups that's at fault. `regroup` names
  too few groups before anything else, and a moderator's problems come in the order in "Moderating".
- `make_rules` returns just the settings that it was given, or names the first that's out of range.
- `make_consultation` gives an empty consultation for 1 to 10,000 groups, and refuses any other number.

**Findings**
- The ranking has every visible statement once, in order of its weakest group's support.
- A visible statement is called common ground exactly when every group has enough votes and reaches
  the required support. In plain counts, at least that share of each group's voters then agreed.
  Otherwise its verdict says which is lacking.
- The allowance for small samples never raises a share. It gives the low end of the Wilson interval,
  rounded down to 0.01%.
- Each division has two groups with enough votes, where most voters in one agreed and most in the
  other disagreed. It's as sharp as those two make it, and no other two are sharper. No visible
  division is missed or repeated, and the sharpest come first.
- In the ranking and the divisions, a tie goes to the older statement.

**Suggestions**
- Neither `next_statement` nor `next_statements` suggests a statement that the participant has voted
  on, and both suggest one as long as a visible one is left.
- Of the visible statements that someone hasn't voted on, `next_statement` gives the featured one.
  Failing that, it gives the oldest opening statement, if nobody has a group. Failing that, it chooses
  as "How it decides" says, and takes the oldest in a tie.
- Once someone with no group has no featured statement, opening statement or leading division left to see,
  `next_statement` gives them the visible, unseen one that the fewest people have voted on.
- The leading divisions are just the first `opening_statements` of those in the findings.
- Every answer is the same just after `prepare_for` as just before. The consultation stays prepared
  for those rules until you call it again.

**No call panics, and none loops forever.**

Where the proofs stop:
- They assume that there's enough memory. Very many groups or statements can use it up and stop the
  program, since `new` has no limit on groups, and `add_statement` has none on statements.
- They rely on what Stet's own library claims, such as that its sort is right.
- That featuring leaves no trace is proved for a list of calls in proved.stet, which is kept by hand.
  It misses none today.
- Writing out `Rules` with values out of range, or calling `new` with fewer than 1 group, panics in
  your code, before the call begins.
- The proof against panics rests on most of the others, so your machine works through them too. The
  first `stet add` and `stet prove` can each take a minute or two.

Only tested, against plain versions and examples:
- Which unseen statement a round (`next_statements`) picks for someone who doesn't get the featured
  one. That includes putting the opening statements or leading divisions first, and spreading people
  over the rest.
- Which group an entry names when several tie.
- That the shortcuts are taken at all: that old blocks are stored sparsely, even after a merge, and
  that the vector scan for `next_statement` finds an answer itself.
- That a vote's memory doesn't grow with the number of statements. test/hidden_junk.stet checks that
  100,000 people can vote after 100,000 hidden statements in under 200 MB.
- That two clusterings at the limit fit in 2 GB, with up to 100,000 statements (test/most_groups.stet).
- That every call copes with 100,000 groups, statements or participants. Times, and the other figures
  for memory, are only measured by hand.

The tests cover the proved rules too, and test/real_size.stet checks the built code's tallies at
10,000 × 1,000. After changing a proof, run slow/importer.sh, which checks that the proofs still pass
in a program that adds the package.
