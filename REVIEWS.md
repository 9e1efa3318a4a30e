# Reviews
Gaps 2, 4, 5, 6 and 7 below have since been mended, and the owner has kept 1 as it is.

## 2027-01-08, at 24bd008: no bug found
All of this went through built programs that add the package, as a user's would.

- **Against a plain model,** written for this review from README.md and NOTES.md: 3,000 random
  consultations of 1,500 steps each. They mixed votes, moves, clusterings, hiding, restoring, chains
  of merges, featuring, `prepare_for` and refused calls, with 1 to 11 groups, 1 to over 1,024
  statements, and the extremes of each setting. Every vote, tally, finding and suggestion matched. So
  did what isn't proved: which group an entry names in a tie, and how a round orders and spreads
  people. The first 1,000 also matched without AVX-512.
- **Known answers at the edges:** 9 and 10 votes, exactly 60% support (102 of 150), exactly 50% on each
  side of a division (60 of 100), 2^18 votes and one fewer, and 2.2 million in a group.
- **Odd input:** the least and greatest Ints as ids, groups and numbers of groups, and supports such as
  "60%", "66.667", "1e2" and "-5". Each was refused.
- **Size:** 100,000 people with 5,000 or 100,000 statements, 7,700 groups with 1,000 statements,
  100,000 groups with 200, 20,000 people who have voted on all of 5,000, and every statement tied. No
  call took over 4 s. At the limit on groups, a clustering took up to 36 s (3,947,580 groups and
  100,000 people). A featured round was about as fast as any other, or faster.
- README.md's example gives what it says, and slow/importer.sh passes.

### For the owner to decide
These are gaps that README.md or NOTES.md names, and that could hurt a user.

1. **A moderator's merge can change what the organizer featured, with no warning.** NOTES.md's two open
   questions meet here. Start with three statements and one member, and feature 2.
   - Hide 1, and merge 2 into it. `featured()` says 1, but the member gets 0. Nobody is shown the
     proposal, though the statement that was featured was never hidden.
   - Or hide 2, as abuse perhaps, and merge it into 1. The featuring wakes up, and the member gets 1,
     which the organizer never chose.
2. **The limit on groups doesn't hold memory to 3 GB,** as README.md said that it did. The owner accepted
   the limit with that figure. It takes far more groups than a real consultation has, so I don't
   count it as a bug, but it matters if the number of groups comes from outside.
   - With 1,000 statements, a clustering into the allowed 66,052 groups peaks at 2.7 GB, and a second
     one at 4.1 GB. With only 2 GB, the first stops the program, against rule 10 of NOTES.md.
   - With 10 statements, cluster into the allowed 2,581,110 groups, and add 60 statements: 4.6 GB. The
     same clustering is then accepted again, and peaks at 12.6 GB.
3. **One group with no members removes all common ground.** Ten in each of two groups agree, which is
   common ground at 71.42%. After `regroup(3, …)` with nobody moved, it's `:too_few_votes` at 0%.
   NOTES.md has this rule, but README.md doesn't warn that a clustering's empty groups should be dropped.
4. **Starting a consultation with 0 groups, or 3 billion, stops the program.** The owner has left this
   as it is, since no vote is at stake yet. A program that holds other consultations does have some.

## 2027-01-08, at 0684d6a: no bug found
This looked where the review above didn't, mostly from Python, through a library that adds the package.

- **Support:** every count of agreement out of 1 to 1,000 votes (501,500 cases) matched Wilson's closed
  formula, worked to 60 digits. So did the verdicts.
- **The same votes by two roads,** in 500 consultations with up to 17 groups. One imported them and then
  clustered. The other shuffled, changed and repeated them, split them over duplicates, and then moved
  people, hid, merged and restored. The tallies, findings and single suggestions were the same.
- **One change at a time,** in the same 500. Renumbering the groups changed no support or single
  suggestion, swapping agree with disagree kept each division, stricter rules added no common ground,
  and editing a copy left the original alone.
- **Planted answers:** 20 shared and 20 divisive statements among 200, with 3,000 people who each follow
  60 suggestions. Ten runs singly and ten in rounds found them all, and no false common ground. Two
  extra divisions came from chance samples in the smallest group, and met the rule.
- **Where the storage changes form:** around 65,536 participants and groups, and around 2^21 votes on a
  statement, where the fast search gives up. The answers were right.
- **Heavy moderation:** with 100,000 people, a chain of 4,999 merges took 8 s and left each with one vote.
  With 20,000, hiding 100,000 statements took 1 s, and merging as many took 19 s.
- **Other builds:** the tests pass as Wasm, as JavaScript and optimized, and `stet release` passes. The
  demo builds for ARM Linux, but I didn't run it there. Rules that are read from JSON are refused if
  they're out of range, with no panic.

### For the owner to decide
Each of these follows the written rules, or could fairly be wanted. The four above still stand.

5. **A merge can make common ground of something that everyone last disagreed with.** Twenty in each of
   two groups agree with statement 0, and later all disagree with its duplicate, 1. `merge(1, 0)` leaves
   common ground at 83.33%, and `merge(0, 1)` leaves 0%. The kept statement's vote wins, as its ticket
   asked, but the newer votes are gone for good, and the moderator isn't told that any conflicted.
6. **Divisions can keep people with no group from every other statement.** Take 40 divisions and 10 new
   statements, and let 3,000 newcomers each vote on 30 suggestions before the next clustering. All get
   the same 30, and nobody sees a new one. That's the harm that was mended for the time before the first
   clustering. Should there be a limit on how many divisions come first?
7. **Hidden junk takes memory, most of all with featuring.** Let 100,000 people each vote on 30 of 200
   statements, then add and hide 100,000 more: 38 MB. Add one real statement, feature it, and let each
   cast one more suggested vote: 2.5 GB, against 460 MB without the featuring. A clustering frees none
   of it, and takes 1.4 s in place of 0.02 s. README.md says that late votes cost memory, but not that
   whoever can post statements decides how much.
8. **README.md's example uses its own rules without `prepare_for`,** which can cost far more than the 25
   times that README.md measured. With 1,000 statements, 30,000 suggestions and votes by groups' members
   take about 5 ms when prepared. Otherwise they take 0.4 s with 4 groups, and 16 s with 368. Changing
   only `opening_statements` costs as much, even when everyone has a group.
9. **A consultation can't be saved as it is.** A caller's record that holds one can't be written as JSON,
   though findings and rules can. To survive a restart, a caller has to store the votes and replay
   them, which README.md doesn't mention.
10. **With `:too_few_votes`, `weakest_group` may not be the group that lacks votes.** With 9 of 9 agreeing
    in group 0, and 75 of 100 in group 1, it names group 1, which has the least support. A caller that
    shows the two together would ask the wrong group for more votes.
11. **The high end of an interval is in effect rounded up to 0.01%,** which NOTES.md doesn't say. With 105
    of 198 agreeing it's 59.994%, but the statement isn't ruled out at 60%, and is still suggested
    first. With 104 it's ruled out. This only costs a few votes.
