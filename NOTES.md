# Notes

## Rules that must always hold
1. Every tally is what I'd get by counting the votes by hand.
2. If I change my vote, only the new one counts, and nobody else's vote changes.
3. A statement that I haven't seen never counts as my disagreement, or as any other vote.
4. Nothing is called common ground unless every group has enough votes and reaches the required
   support, however small my group is.
5. Every visible statement is ranked by the group that supports it least, and no finding has a hidden
   or merged one.
6. I'm only shown a visible statement that I haven't voted on, and I'm shown one as long as any is left.
7. A refused call changes nothing, and no call panics.
8. If I have no group, and no featured statement, opening statement or leading division is due to me,
   then when I ask for a statement, no visible one that I haven't seen has fewer voters than the one
   I get.
9. While I have no group, my votes count toward no group's tally or support, and have no effect on what
   a group's members are shown.
10. No numbers that are offered to `make_rules` or `make_consultation`, or for a new clustering, can
    stop the program. The one exception is that a clustering may always keep the present number of
    groups, or have fewer, and statements are unlimited, so that clustering can run out of memory.
11. Hiding loses nothing: once a statement is restored, the tallies and findings are what the same
    votes would give had it never been hidden.
12. After a merge, I have exactly one vote on the kept statement if I voted on either, and none if I
    voted on neither. My votes on unrelated statements don't change.
13. A merge's conflicts are exactly the number of people whose vote on the duplicate would give way
    to a different one.
14. Featuring changes no vote, tally or finding. Once it stops, I'm shown just what the same votes would
    give me had nothing ever been featured.
15. However many statements others post, my vote takes no more than a small, fixed amount of memory.

## Other rules
### Votes and findings
- A vote can be changed, but not withdrawn.
- The low end of an interval is rounded down to 0.01%, and the high end is rounded up to 0.01%.
- A statement that's short of both votes and support has the verdict `:too_few_votes`.
- A single group can have common ground, though nothing then opposes it.
- If the required support is under 50%, a statement can be both common ground and a division.
- A tie between groups goes to the lower number.

### Suggestions
- A group has ruled a statement out when it has enough votes, and even the high end of its interval is
  below the required support. With the rounding, 105 of 198 (59.994%) isn't ruled out at 60%.
- The opening statements and the leading divisions are the same for everyone, so voting on one doesn't
  bring another forward, and nor does featuring. The opening ones apply again if everyone loses their
  group.
- A statement's voters are all who have voted on it, with a group or without.
- A tie in `next_statement` goes to the older statement. A round breaks ties in no promised order.
- In a round, a suggestion only counts as a vote to come for others in the same group, or for others with
  no group if its owner has none.
- In a round, a statement that's short of votes stops coming first once enough members have been sent
  to it, provided that no way for the missing votes to fall would leave it waiting on their group.

### Moderating and featuring
- A new statement is visible. Hidden or merged, it keeps its id and its age, and still counts in
  `statement_count`, `tallies` and the limit on groups. A merged one's tallies are zero.
- Either statement in a merge may be hidden, and the kept one stays visible or hidden, as it was.
- A duplicate's id stands for the kept statement when a vote is cast or read, or it's featured. If the
  kept one is merged in turn, both stand for the third, and are reported as merged into it.
- Nothing is featured at first. Only featuring, stopping and merging change what is: if the featured
  statement is merged, the kept one takes its place. A hidden one can be featured, but isn't shown.
- Hiding, restoring, featuring or stopping succeeds and changes nothing if it's already so.

### Refusals
- `make_rules` names the first setting at fault, in the order votes, support, opening statements.
- A clustering is refused for too few groups before anything else, and for too many only if nothing
  else is wrong with it.
- Hiding, restoring and merging refuse an unknown statement first, then one that's already merged, and
  then a merge into itself. Within each, the duplicate is named before the kept statement.
