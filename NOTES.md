# Notes

## Open questions
- **What may rounding change?** The spec moves cuts to round numbers "where that changes nothing".
  That's read strictly: no example changes band. A rounder cut that would move examples at no cost
  isn't taken. With 0.371 good, 0.372 bad, 0.373 good and 0.9 bad, and both mistakes costing 1, the
  cut is 0.372, though 0.5 costs the same.
- **Which of equally cheap tables is best?** The one whose cuts are lowest among the examples is
  chosen. So doubtful examples get the later action, which is reject for a risk score, but accept
  for a quality score. The caller can't choose the other side.
- **Is a band's size a count or a share?** It's a count of examples. A caller with a share works the
  count out.
- **Must every action be used?** No. An action with no minimum size gets an empty band if that's
  cheapest. A minimum of 1 forces it into the table. There's no way to ask for "at least 100, or
  else unused".
- **Should an unused first or last action keep the scores beyond the examples?** It doesn't: its cut
  is infinite. If the examples stop at 0.5 and none is rejected, 0.99 isn't rejected either.
- **How far is a cut shifted?** By the least that changes anything: past the nearest score below it,
  and past the nearest one above it. The other cuts aren't fitted again.
- **Will anyone fit hundreds of actions to millions of examples?** It's assumed not, since memory
  grows with their product. Grouping equal scores before the search would cut that where many tie.

## Rules that always hold
1. Examples with equal scores land in the same band.
2. Actions keep the order that I declared: a higher score never gets an earlier action.
3. No other cuts that meet my size limits cost less on my examples.
4. No band is smaller than I asked. If that can't be done I'm told so, and I'm never told so when it
   can.
5. Rounding a cut never moves one of my examples to another band.
6. The counts and costs that I'm shown, for the table and for each shift, are the ones that I'd get
   by running my examples through those cuts.
7. No new score gets an action that none of my examples got.

## Other rules
- The order of the examples makes no difference.
- A cut is above the score below it, and may equal the score above it. It's 0 if that fits, or else
  a multiple of the largest step among … 10, 5, 1, 0.5, 0.1 … that has one there. Of several, it's
  the middle one, or the lower of the middle two. Scores count as the decimals that they print as.
- Having no examples is refused, since any table would then be a guess.
- Two actions may have the same name, as in reject, accept, reject.
