# Reviews

The owner has since answered all four of the questions below. README.md has the answers.

## 2027-01-08, at 1ed6ec0

**No bug was found.**

### What was tried
All of it went through a separate program that added the package as README.md says.

- 100,000 random cases matched an independent model in exact fractions: cuts, counts, shifts, the
  sheet's text and refusals. They had up to 80 examples and 8 actions, with tied, neighboring, tiny
  and huge scores, the extreme costs and size limits, and steps up to and past what's allowed.
- Each of those tables came back the same from JSON and from plain text, infinite cuts included.
- The ticket's seven cases, each kind of bad input, 0 beside -0, odd names, and edited fits.
- A million random, sorted, reversed or tied examples with ten actions took under 1 s, with or
  without maximums and a fine step, and whether fitted or refused. Ten million took 3.4 s and 1.3 GB,
  or 8 s with those limits.

### For the owner to decide
These are gaps that the claims, README.md or NOTES.md leave, worst first.

1. **Should a fit whose table was replaced still print a sheet?** It does, with the old figures and
   no warning. Take README.md's first fit, and make its second cut's shift up, by setting
   `fitted.table` to the table with cuts 0.3 and 0.8. The sheet says `review: 0.30 to below 0.80,
   size 2, cost 4` and a total cost of 4. Those cuts give review size 3 and cost 6, and a total of 6.
   With cuts 0.3 and infinity it says `reject: any score, size 2, cost 0`, though that table rejects
   no score. It isn't counted as a bug, since the caller left the bands stale. But README.md speaks
   of making a shift, and other edits are refused as `:parts_disagree`.
2. **May a sheet have more places than were asked for?** This is NOTES.md's open question, and it
   departs from the ticket. With no step, expect it on ordinary data: asked for two places, 20,000
   random scores gave `0.16185 to below 0.50005`, and a million gave seven places. The figures are
   right, but a desk whose rules hold two places can't copy them. Fitting with `step: 0.01` avoids it.
3. **Should a name with a newline be refused or escaped?** An action named `"review: unused\nrefer"`
   prints as `review: unused` and then `refer: 0.30 to below 0.60, size 2, cost 4`, which reads as
   two actions. That only matters if names come from outside.

NOTES.md's gaps on ties, rounder cuts, unused end actions and memory behave as it says (a million
examples with 500 actions took 3.9 GB). The ticket on limits settled those, so they aren't asked again.

## 2027-01-08, at ebd341f

**No bug was found.** This second review looked where the first didn't.

### What was tried
- A separate caller was built natively, as JavaScript and as Wasm. All three matched an independent
  exact model on cuts, counts, shifts, sheets and the words of refusals, for:
  - 77,264 gaps beside powers of two and ten, subnormal numbers and `F32` values, with both signs;
  - 1,500 cases of 100 to 400 examples, and 60 on a step with 5,000 to 60,000. They had up to 30
    actions and 6 outcomes, many tied costs, and scores such as sums and saturated probabilities.
- A million examples, each with its own outcome and costs, gave the known cuts in 0.4 s. Sawtooth,
  rising-then-falling, subnormal and mixed 0 and -0 scores took under 0.3 s a million. A hundred
  bands of exactly 10,000 took 2.4 s, and 200,000 actions on 100 examples took 0.8 s.
- Eight fits at once in tasks matched the same fits made in turn on the reversed examples.
- README.md's examples print what it says. The demo, as it was before the last two tickets, needs no
  edit and prints the same. `stet release` passes, and JSON can't be used to get around `Table.of`.

### For the owner to decide
The first review's three questions are still open. There's one more:

4. **Should README.md warn against `F32` scores?** Stet widens one without a word, and it then
   counts as a longer decimal: the `F32` that prints as 0.69 counts as 0.6899999976158142. Take accept
   (0, 10) and reject (7, 0), with the `F32` scores 0.69 honest and 0.7 fraud. With step 0.01 or none,
   the sheet says `accept: below 0.69, size 1, cost 0`. A desk that sees the score as 0.69 would
   reject that example, at a cost of 7. As `F64`s, those scores give a cut of 0.70. Of the 100 pairs
   of neighboring hundredths from 0 to 1, 43 go this way, and step 0.01 can't part another 24.
   It isn't counted as a bug, since `score` is an `F64` and the fit is right for the values it got.
