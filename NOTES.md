# Notes

## Rules that must always hold
1. Every tally is what I'd get by counting the votes by hand.
2. If I change my vote, only the new one counts, and nobody else's vote changes.
3. A statement that I haven't seen never counts as my disagreement, or as any other vote.
4. Nothing is called common ground unless every group has enough votes and reaches the required
   support, however small my group is.
5. Visible statements are ranked by the group that supports them least, and none is left out.
6. I'm never shown a statement that I've voted on, and I'm shown one as long as a visible one is left.
7. A refused call changes nothing, and no call panics.
8. If I have no group, and no featured statement, opening statement or leading division is due to me,
   then when I ask for a statement, no visible one that I haven't seen has fewer voters than the one
   I get.
9. While I have no group, my votes count toward no group's tally or support.
10. No numbers that are offered to `make_rules` or `make_consultation`, or for a new clustering, can
    stop the program. The one exception is that a clustering may always keep the present number of
    groups, or have fewer, and statements are unlimited, so that clustering can run out of memory.
11. I'm never shown a hidden or merged statement, and no finding has one.
12. Hiding loses nothing: once a statement is restored, the tallies and findings are what the same
    votes would give had it never been hidden.
13. After a merge, I have exactly one vote on the kept statement if I voted on either, and none if I
    voted on neither. My votes on unrelated statements don't change.
14. Featuring a statement, or stopping, changes no vote, tally or finding.
15. Once featuring stops, I'm shown just what the same votes would give me had nothing ever been
    featured.
16. A merge's conflicts are exactly the number of people whose vote on the duplicate would give way
    to a different one.
17. However many statements others post, my vote takes no more than a small, fixed amount of memory.

## Other rules
- The featured statement is due to everyone who hasn't voted on it, as long as it's visible. It goes
  ahead of every rule below about what's shown, singly or in a round, however many people get it.
  It doesn't change which statements are the opening ones.
- At most one statement is featured, and none at first. Only featuring, stopping and merging change
  which. Featuring it again, or stopping when there's none, succeeds and changes nothing. Featuring
  is refused only for an unknown statement.
- Ties in the ranking, among divisions and in `next_statement` go to the older statement, and ties
  between groups go to the lower number. `next_statements` breaks ties in no promised order, but
  the same calls always give the same answers.
- A statement that's short of both votes and support has the verdict `:too_few_votes`.
- A group has ruled a statement out when it has enough votes, and even the high end of its interval
  is below the required support. The high end is rounded up to 0.01%, so 105 of 198 (59.994%) isn't
  ruled out at 60%.
- In `next_statements`, a statement that's short of votes stops coming first once enough members have
  been sent to it, provided that no way for the missing votes to fall would leave it open.
- While nobody has a group, everyone is shown their unseen opening statements first, oldest first.
  Those are the oldest visible ones. That applies again if everyone loses their group.
- The leading divisions are the first in the findings at that moment, as many as the setting for opening
  statements. They're the same for everyone, so voting on one doesn't bring another forward.
- After the opening statements or leading divisions, someone with no group is shown the visible statement
  with the fewest voters, with a group or without. Their votes have no effect on what a group's members
  are shown.
- A round doesn't spread people with no group over the opening statements or the leading divisions.
  Beyond those, each suggestion to one of them counts as a vote to come for the others, and a suggestion
  to a group's member doesn't.
- `make_rules` names the first setting at fault, in the order votes, support, opening statements.
- A clustering is refused for too few groups before anything else, and for too many only if nothing
  else is wrong with it.
- A pass counts toward "enough votes" and against support, but never as disagreement.
- A group with no members blocks common ground, since it doesn't have enough votes.
- A pass counts as having seen a statement, so it isn't shown again. A vote can be changed, but not
  withdrawn.
- If the required support is under 50%, a statement can be both common ground and a division.
- A statement is visible, hidden or merged. It keeps its id and its age, and counts in the number of
  statements, whichever it is. Only hiding, restoring and merging change which it is.
- A hidden statement keeps its votes and tallies, and takes new votes. Hiding it again, or restoring
  a visible one, succeeds and changes nothing.
- A merge is for good, and leaves the kept statement visible or hidden, as it was. Whoever voted on
  both keeps their vote on the kept one, even a pass. The duplicate's tallies are zero.
- A duplicate's id stands for the kept statement when a vote is cast or read, or it's featured. If
  that one is merged in turn, both stand for the third, and are reported as merged into it.
- Hiding, restoring and merging refuse an unknown statement first, then one that's already merged, and
  then a merge into itself. Within each, the duplicate is named before the kept statement.
