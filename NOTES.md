# Notes

## Open questions
None.

## Rules that always hold
1. Examples with equal scores land in the same band.
2. Actions keep the order that I declared: a higher score never gets an earlier action.
3. No other cuts that meet my size limits and my step cost less on my examples.
4. No band is smaller or larger than I asked. If that can't be done on my step I'm told so, and I'm
   never told so when it can.
5. Rounding a cut never moves one of my examples to another band.
6. The counts and costs that I'm shown, for the table and for each shift, are the ones that I'd get
   by running my examples through those cuts.
7. No new score gets an action that none of my examples got.
8. If I give a step, every finite cut and shift is on it.
9. The sheet lists each of my actions once, in the order that I declared them.
10. The sizes and costs on the sheet's lines add up to its total.
11. A sheet's sizes and costs are the ones that I'd get by running my examples through the cuts that
    it shows.
12. A sheet has exactly one line for each of my actions, and one for the total, whatever I named
    them.

## Other rules
- The order of the examples makes no difference.
- A cut is above the score below it, and may equal the score above it. It's 0 if that fits, or else
  a multiple of the largest unit among … 10, 5, 1, 0.5, 0.1 … that has one there. Of several, it's
  the middle one, or the lower of the middle two.
- With a step, that round cut is kept if it's a multiple of the step. Otherwise the cut is the gap's
  middle multiple, or the lower of the middle two.
- A rounder cut that would move examples isn't taken, even at no cost. With 0.371 good, 0.372 bad,
  0.373 good and 0.9 bad, and both mistakes costing 1, the cut is 0.372, though 0.5 costs the same.
- Of equally cheap tables, the one with the lowest cuts wins. So doubtful examples get the later
  action, which is reject for a risk score, but accept for a quality score.
- A band's limits are counts of examples, not shares. There's no "at least 100, or else unused".
- An unused first or last action doesn't keep the scores beyond the examples. If the examples stop
  at 0.5 and none is rejected, 0.99 isn't rejected either.
- A shift goes to the next gap between scores that can hold a cut, or to infinity if there's none.
  The other cuts aren't fitted again.
- When limits can't be met, the action that's reported is the first whose limits no cuts on the step
  can meet while every earlier action meets its own. Later actions' limits are ignored, and the last
  action must take all that's left.
- Flaws in the examples and the costs are reported first, then the first maximum that's below its
  minimum, then a step that's out of range, and then one that's too fine.
- Having no examples is refused, since any table would then be a guess.
- Two actions may have the same name, as in reject, accept, reject.
- A sheet that's widened gets the fewest places that show every cut in full, even beyond 15.
- Memory may grow with examples times actions: hundreds of actions on millions of examples aren't
  catered for.
