# Notes

## Rules that always hold
1. Equal scores get the same action, and a higher score never gets one that I declared earlier.
2. No other cuts that meet my size limits and my step cost less on my examples.
3. No band is smaller or larger than I asked. If that can't be done on my step I'm told so, and I'm
   never told so when it can.
4. If I give a step, every finite cut and shift is on it.
5. Rounding a cut never moves one of my examples to another band, even where that would cost nothing.
6. No new score gets an action that none of my examples got, however far beyond them it lies.
7. The counts and costs that I'm shown, in a fit, a shift or a sheet, are the ones that I'd get by
   running my examples through the cuts that it shows. So the bands' figures add up to the total.
8. A sheet has exactly one line for each of my actions, in the order that I declared them, and one
   for the total, whatever I named them.

## Other rules
- A cut is above the score below it, and may equal the score above it. It's 0 if that fits, or else
  a multiple of the largest round unit among … 10, 5, 1, 0.5, 0.1 … that has one there. If that cut
  isn't on the step, one of the step's multiples is taken instead. Of several multiples of either
  kind, it's the middle one, or the lower of the middle two.
- A shift doesn't fit the other cuts again.
- In choosing the action that a refusal names, later actions' limits are ignored, and the last action
  must take all that's left.
- Of several flaws, no actions is reported first, then no examples, then uneven costs, and then the
  first bad example, for its score before its outcome.
- Two actions may have the same name, as in reject, accept, reject.
- A sheet that's widened gets the fewest places that show every cut in full, even beyond 15.
