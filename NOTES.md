# Notes

## Open questions
SPEC.md leaves these open. Each has the answer that the package gives today.
- **Does a pass count against support?** Yes. A pass is a vote, so it counts toward "enough votes",
  and support is the share of all votes that agree. It never counts as disagreement.
- **How many votes, and how much support?** The caller chooses. The defaults are 10 votes and 60%.
- **How are small samples allowed for?** Support is the low end of a Wilson interval of two standard
  errors (about 95%), so it's never more than the share that really agreed.
- **Does a group with no members block common ground?** Yes, since it doesn't have enough votes.

## Rules that must always hold
1. Every tally is what I'd get by counting the votes by hand.
2. If I change my vote, only the new one counts, and nobody else's vote changes.
3. A statement that I haven't seen never counts as my disagreement, or as any other vote.
4. Nothing is called common ground unless every group has enough votes and reaches the required
   support, however small my group is.
5. Statements are ranked by the group that supports them least, and none is left out.
6. I'm never shown a statement that I've voted on, and I'm shown one as long as any is left.
