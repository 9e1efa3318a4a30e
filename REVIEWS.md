# Reviews

## 2027-01-08, at 24bd008: no bug found
All of this went through built programs that add the package, as a user's would.

- **Against a plain model,** written for this review from README.md and NOTES.md: 3,000 random
  consultations of 1,500 steps each. They mixed votes, moves, clusterings, hiding, restoring, chains
  of merges, featuring, `prepare_for` and refused calls, with 1 to 11 groups, 1 to over 1,024
  statements, and the extremes of each setting. Every vote, tally, finding and suggestion matched. So
  did what isn't proved: which group an entry names in a tie, and how a round orders and spreads
  people. The first 1,000 also matched without AVX-512.
- **Known answers at the edges:** 9 and 10 votes, exactly 60% support (102 of 150), exactly 50% on each
  side of a division (60 of 100), 2^18 votes and one fewer, and 2.2 million in a group.
- **Odd input:** the least and greatest Ints as ids, groups and numbers of groups, and supports such as
  "60%", "66.667", "1e2" and "-5". Each was refused.
- **Size:** 100,000 people with 5,000 or 100,000 statements, 7,700 groups with 1,000 statements,
  100,000 groups with 200, 20,000 people who have voted on all of 5,000, and every statement tied. No
  call took over 4 s. At the limit on groups, a clustering took up to 36 s (3,947,580 groups and
  100,000 people). A featured round was about as fast as any other, or faster.
- README.md's example gives what it says, and slow/importer.sh passes.

### For the owner to decide
These are gaps that README.md or NOTES.md names, and that could hurt a user.

1. **A moderator's merge can change what the organizer featured, with no warning.** NOTES.md's two open
   questions meet here. Start with three statements and one member, and feature 2.
   - Hide 1, and merge 2 into it. `featured()` says 1, but the member gets 0. Nobody is shown the
     proposal, though the statement that was featured was never hidden.
   - Or hide 2, as abuse perhaps, and merge it into 1. The featuring wakes up, and the member gets 1,
     which the organizer never chose.
2. **The limit on groups doesn't hold memory to 3 GB,** as README.md said that it did. The owner accepted
   the limit with that figure. It takes far more groups than a real consultation has, so I don't
   count it as a bug, but it matters if the number of groups comes from outside.
   - With 1,000 statements, a clustering into the allowed 66,052 groups peaks at 2.7 GB, and a second
     one at 4.1 GB. With only 2 GB, the first stops the program, against rule 10 of NOTES.md.
   - With 10 statements, cluster into the allowed 2,581,110 groups, and add 60 statements: 4.6 GB. The
     same clustering is then accepted again, and peaks at 12.6 GB.
3. **One group with no members removes all common ground.** Ten in each of two groups agree, which is
   common ground at 71.42%. After `regroup(3, …)` with nobody moved, it's `:too_few_votes` at 0%.
   NOTES.md has this rule, but README.md doesn't warn that a clustering's empty groups should be dropped.
4. **Starting a consultation with 0 groups, or 3 billion, stops the program.** The owner has left this
   as it is, since no vote is at stake yet. A program that holds other consultations does have some.
