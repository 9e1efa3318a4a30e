# Notes

## Open questions
- **How many groups may a new clustering have?** No number may stop the program, but a billion groups
  would, by filling its memory. So one that raises the number of groups is refused with
  `:too_many_groups` if groups × (statements + 16) is over 2^26, which is about 3 GB. That allows
  66,052 groups with 1,000 statements. The owner gave no figure, and a small machine needs a lower one.

## Rules that must always hold
1. Every tally is what I'd get by counting the votes by hand.
2. If I change my vote, only the new one counts, and nobody else's vote changes.
3. A statement that I haven't seen never counts as my disagreement, or as any other vote.
4. Nothing is called common ground unless every group has enough votes and reaches the required
   support, however small my group is.
5. Statements are ranked by the group that supports them least, and none is left out.
6. I'm never shown a statement that I've voted on, and I'm shown one as long as any is left.
7. A refused call changes nothing, and no call panics.
8. If I have no group, and no opening statement or division is due to me, then when I ask for a
   statement, none that I haven't seen has fewer voters than the one I get.
9. While I have no group, my votes count toward no group's tally or support.
10. No numbers that are offered to `make_rules`, or for a new clustering, can stop the program.

## Other rules
- Ties in the ranking, among divisions and in `next_statement` go to the older statement, and ties
  between groups go to the lower number. `next_statements` breaks ties in no promised order, but
  the same calls always give the same answers.
- A statement that's short of both votes and support has the verdict `:too_few_votes`.
- A group has ruled a statement out when it has enough votes, and even the high end of its interval
  is below the required support.
- In `next_statements`, a statement that's short of votes stops coming first once enough members have
  been sent to it, provided that no way for the missing votes to fall would leave it open.
- While nobody has a group, everyone is shown their unseen opening statements first, oldest first.
  That applies again if everyone loses their group.
- After those or the divisions, someone with no group is shown the statement with the fewest voters,
  with a group or without. Their votes have no effect on what a group's members are shown.
- A round doesn't spread people with no group over the opening statements or the divisions. Beyond
  those, each suggestion to one of them counts as a vote to come for the others, and a suggestion to
  a group's member doesn't.
- `make_rules` names the first setting at fault, in the order votes, support, opening statements.
- A clustering is refused for too few groups before anything else, and for too many only if nothing
  else is wrong with it.
- A pass counts toward "enough votes" and against support, but never as disagreement.
- A group with no members blocks common ground, since it doesn't have enough votes.
- A pass counts as having seen a statement, so it isn't shown again. A vote can be changed, but not
  withdrawn.
- If the required support is under 50%, a statement can be both common ground and a division.
