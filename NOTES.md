# Notes

## Open questions
SPEC.md leaves these open. Each has the answer that the package gives today.
- **Does a pass count against support?** Yes. A pass is a vote, so it counts toward "enough votes",
  and support is the share of all votes that agree. It never counts as disagreement.
- **How many votes, and how much support?** The caller chooses. The defaults are 10 votes and 60%.
- **How are small samples allowed for?** Support is the low end of a Wilson interval of two standard
  errors (about 95%), so it's never more than the share that really agreed.
- **Does a group with no members block common ground?** Yes, since it doesn't have enough votes.
- **Does every answer have to come from a fresh SIMD bit count?** No. `tallies` and `regroup` total
  the votes that way. Findings and suggestions read running totals, which `regroup` sets from its
  count and each vote or move adjusts.
- **How many participants can there be?** 4,294,967,280, so that every count fits in 32 bits. One more
  is refused with `:too_many_participants`.
- **Should the votes of people with no group spread their suggestions?** Today they don't, since they
  aren't tallied. So before the first clustering everyone is shown the oldest statements, and if each
  votes on 20 of 200, the other 180 are never shown. Counting those votes would cover every statement,
  but leave the clustering fewer that people have in common.
- **Should a round hold back from a statement that its missing votes might settle?** No, only from one
  that they surely will. So one with 9 of 9 in favor keeps being suggested until it's level with the
  other open statements. Sending it just the missing votes could leave it open for another round.
- **Should rules that are out of range, or a clustering with no groups, be refused with a `Problem`?**
  Today they panic in the caller's code, and that includes asking for 100% support.
- **Can there be common ground with only one group?** Yes, though nothing then opposes it. The
  alternative is to ask for at least two.

## Rules that must always hold
1. Every tally is what I'd get by counting the votes by hand.
2. If I change my vote, only the new one counts, and nobody else's vote changes.
3. A statement that I haven't seen never counts as my disagreement, or as any other vote.
4. Nothing is called common ground unless every group has enough votes and reaches the required
   support, however small my group is.
5. Statements are ranked by the group that supports them least, and none is left out.
6. I'm never shown a statement that I've voted on, and I'm shown one as long as any is left.
7. A refused call changes nothing, and no call panics.

## Other rules
- Ties in the ranking, among divisions and in `next_statement` go to the older statement, and ties
  between groups go to the lower number. `next_statements` breaks ties in no promised order, but
  the same calls always give the same answers.
- A statement that's short of both votes and support has the verdict `:too_few_votes`.
- A group has ruled a statement out when it has enough votes, and even the high end of its interval
  is below the required support.
- In `next_statements`, a statement that's short of votes stops coming first once enough members have
  been sent to it, provided that no way for the missing votes to fall would leave it open.
- After the divisions, someone with no group is shown the statement with the fewest tallied votes.
- A round doesn't spread people with no group over the divisions. Each gets the sharpest that they
  haven't seen.
- A pass counts as having seen a statement, so it isn't shown again. A vote can be changed, but not
  withdrawn.
- If the required support is under 50%, a statement can be both common ground and a division.
