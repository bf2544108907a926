# Reviews

## 2027-01-08, at 1ed6ec0

**No bug was found.**

### What was tried
All of it went through a separate program that added the package as README.md says.

- 100,000 random cases matched an independent model in exact fractions: cuts, counts, shifts, the
  sheet's text and refusals. They had up to 80 examples and 8 actions, with tied, neighboring, tiny
  and huge scores, the extreme costs and size limits, and steps up to and past what's allowed.
- Each of those tables came back the same from JSON and from plain text, infinite cuts included.
- The ticket's seven cases, each kind of bad input, 0 beside -0, odd names, and edited fits.
- A million random, sorted, reversed or tied examples with ten actions took under 1 s, with or
  without maximums and a fine step, and whether fitted or refused. Ten million took 3.4 s and 1.3 GB,
  or 8 s with those limits.

### For the owner to decide
These are gaps that the claims, README.md or NOTES.md leave, worst first.

1. **Should a fit whose table was replaced still print a sheet?** It does, with the old figures and
   no warning. Take README.md's first fit, and make its second cut's shift up, by setting
   `fitted.table` to the table with cuts 0.3 and 0.8. The sheet says `review: 0.30 to below 0.80,
   size 2, cost 4` and a total cost of 4. Those cuts give review size 3 and cost 6, and a total of 6.
   With cuts 0.3 and infinity it says `reject: any score, size 2, cost 0`, though that table rejects
   no score. It isn't counted as a bug, since the caller left the bands stale. But README.md speaks
   of making a shift, and other edits are refused as `:parts_disagree`.
2. **May a sheet have more places than were asked for?** This is NOTES.md's open question, and it
   departs from the ticket. With no step, expect it on ordinary data: asked for two places, 20,000
   random scores gave `0.16185 to below 0.50005`, and a million gave seven places. The figures are
   right, but a desk whose rules hold two places can't copy them. Fitting with `step: 0.01` avoids it.
3. **Should a name with a newline be refused or escaped?** An action named `"review: unused\nrefer"`
   prints as `review: unused` and then `refer: 0.30 to below 0.60, size 2, cost 4`, which reads as
   two actions. That only matters if names come from outside.

NOTES.md's gaps on ties, rounder cuts, unused end actions and memory behave as it says (a million
examples with 500 actions took 3.9 GB). The ticket on limits settled those, so they aren't asked again.
