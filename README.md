# thresholds

This Stet package chooses the points at which a score should lead to a different action. Suppose
that each payment has a risk score, and you have to decide which scores to accept, which to review
and which to reject. You give the package past scores with their true outcomes, and what each action
costs for each outcome. It finds the rules that would have cost the least, puts them on round
numbers, and lets you print them and apply them to new scores.

## A first example

In the folder of your own Stet project, run `stet add DIR local/thresholds`, where DIR is this
folder. Then save this as main.stet, and run `stet run main.stet`.

```stet
import local/thresholds { Action, Example }

const honest = 0
const fraud = 1

fn main() {
  examples = [
    Example { score: 0.04, outcome: honest },
    Example { score: 0.27, outcome: honest },
    Example { score: 0.36, outcome: fraud },
    Example { score: 0.58, outcome: honest },
    Example { score: 0.64, outcome: fraud },
    Example { score: 0.93, outcome: fraud },
  ]

  // From the lowest scores to the highest. Each has a cost for honest, and then one for fraud.
  actions = [
    Action { name: "accept", costs: [0, 10] },
    Action { name: "review", costs: [2, 2], min_size: 2 },
    Action { name: "reject", costs: [7, 0] },
  ]

  fitted = thresholds.fit(examples, actions)
  Console.print(fitted.sheet())
  if fitted.table.action_for(0.45) is some(action) { Console.print("0.45 gets {action}") }
}
```

It prints this:

```text
accept: below 0.30, size 2, cost 0
review: 0.30 to below 0.60, size 2, cost 4
reject: 0.60 and above, size 2, cost 0
total: size 6, cost 4
0.45 gets review
```

The rest of this page uses these words:

- An **example** is a past score with its true outcome. Outcomes are numbered from 0, and there may
  be more than two.
- A **cut** is a score at which one action ends and the next begins. Here the cuts are 0.3 and 0.6.
  The actions and their cuts make up the **table**, in which you look up a new score.
- A **band** is the range of scores that one action gets. Its **size** is the number of examples in
  it.
- A **shift** is the smallest move of one cut, down or up, that gives some example another action.
  It shows you what it would cost to put that cut elsewhere.
- A **fit** is what `fit` returns. It holds the table, its cost, the bands and the shifts.
- A **sheet** is a fit as text, like the first four lines above. It's written for **the desk**, which
  means the people who will copy the cuts and apply them.

[demo/main.stet](demo/main.stet) is a longer example, which also prints the shifts. To run it, use
`stet run demo/main.stet` in this folder.

## Using it

### Actions, size limits and steps

List the actions from the lowest scores to the highest, so for a quality score, put reject first.
The examples may be in any order. Scores are `F64`s, so if yours are `F32`s, read
[the warning below](#32-bit-scores).

Costs are whole numbers in any unit, such as cents, and a gain is a negative cost. Totals are exact,
and are `i128`s so that they can't overflow.

An action's `min_size` and `max_size` limit the size of its band, as counts of examples. By default
the minimum is 0, which lets the action go unused, and there's no maximum. A maximum of 0 leaves the
action unused.

You may also give `fit` a `step`, such as 0.01, 0.25 or 20. Every finite cut and shift is then a
whole multiple of it, and prints as one. This desk can review three payments, and keeps its cuts in
quarters:

```stet
desk = [
  Action { name: "accept", costs: [0, 10] },
  Action { name: "review", costs: [2, 2], max_size: 3 },
  Action { name: "reject", costs: [7, 0] },
]

limited = thresholds.fit(examples, desk, step: 0.25)
Console.print("cuts {limited.table.cuts} cost {limited.cost}")  // cuts [0.25, 0.5] cost 11
```

Steps and scores count as the decimals that their 64-bit values print as. A gap between scores that
holds no multiple can't hold a cut, so those scores share a band, and a shift may pass several at
once.

### What a fit holds

- `table` has the `actions` and the `cuts`. `action_for(score)` gives the name of a score's action,
  and `band_of(score)` gives its position. Both give none for NaN or an infinity. A score that's
  exactly on a cut gets the action above it.
- `cost` is the table's total cost on the examples.
- `bands` has each action's `size`, its `outcome_counts` and its `cost`.
- `shifts` has a shift `down` and a shift `up` for each cut.

A fit is read-only, and only `fit` can make one, so its figures are always those of its cuts. You
can read or copy its fields, but can't edit or `take` them.

### Shifting a cut

A shift moves a cut to the next gap between scores that can hold one, or to infinity if there's no
such gap. It takes along any other cut that's in its way. If a cut has no examples on one side, its
shift to that side is none.

A shift's `to` is where the cut goes, and `moved` is the number of examples that get another action.
Its `extra_cost` is what that adds to the total, and `is_permitted` says whether every band would
still be within its size limits. In the first example, the second cut's shift up goes from 0.6 to
0.8. That moves the fraud at 0.64 from reject to review, adds 2 to the cost, and is permitted.

To make that shift, build a table of your own with `Table.of(fitted.table.actions, [0.3, 0.8])`. If
a shift takes other cuts along, move those too. Such a table looks up scores, but has no sheet.

### Saving a table

Save its actions and its cuts, and rebuild it with `Table.of(actions, cuts)`.

**A cut may be infinite.** No score gets an unused action, so its two cuts are equal, or at either
end of the table its cut is infinite. Save cuts in a form that can hold an infinity. Stet's JSON
can, by writing it as a string. To read one from plain text, use
`text.to_float() else text.to_inf_or_nan()`.

### Printing a sheet

`fitted.sheet()` returns a line for each action and then the total. No newline follows the last
line, and shifts aren't shown. An action that got no examples reads `review: unused`, and one with
no finite cut on either side takes `any score`.

Cuts have two decimal places, or any number from 0 to 15 that you ask for, as in
`fitted.sheet(places: 0)`. **A cut is never rounded,** since the desk's copy could then move
examples or leave your step. If one needs more places, they all get as many: cuts of 0.355 and 0.6
are shown as 0.355 and 0.600. To keep to two places, fit with `step: 0.01`.

`sheet` fails with a `SheetProblem`, which prints as a sentence:

- `:places_out_of_range` means that the number of places isn't from 0 to 15. It's reported first.
- `:line_break_in_name` gives the position, from 0, of the first action whose name has a line break,
  even if that action is unused. A line break is any of U+000A to U+000D, U+0085, U+2028 and U+2029.
  All other names appear as you gave them, and fitting and looking up take any name.

### 32-bit scores

**A score counts as the decimal that its 64-bit value prints as.** Stet widens an `F32` without a
word, so the ones that print as 0.69 and 0.7 count as 0.6899999976158142 and 0.699999988079071. If
the first is honest and the second a fraud, the sheet for accept and reject says
`accept: below 0.69, size 1, cost 0`. A desk that sees the honest score as 0.69 would reject it, at
a cost of 7.

To have an `F32` count as it prints, pass `score.shortest_f64()`:

```stet
(low, high): (F32, F32) = (0.69, 0.7)
pair = [
  Example { score: low.shortest_f64(), outcome: honest },
  Example { score: high.shortest_f64(), outcome: fraud },
]

choices = [Action { name: "accept", costs: [0, 10] }, Action { name: "reject", costs: [7, 0] }]
as_printed = thresholds.fit(pair, choices, step: 0.01)
Console.print(as_printed.sheet().lines()[0])  // accept: below 0.70, size 1, cost 0
for score in [low, high] {
  // This prints accept, and then reject.
  if as_printed.table.action_for(score.shortest_f64()) is some(action) { Console.print(action) }
}
```

**Pass scores the same way when you look them up,** with `action_for` or `band_of`. Passed as it is,
the 32-bit 0.7 is below that cut of 0.70, and would be accepted.

### When a fit is refused

`fit` fails with a `Problem`, which prints as a sentence. Positions count from 0.

Neither a size nor the step is ever relaxed. If they can't be met, you get the position and name of
the first action whose limits can't be met while the earlier actions meet theirs:

- `:no_size_fits` holds a `Misfit`, with the action's limits and the nearest sizes that it could
  get: the smallest `above` its maximum, and the largest `below` its minimum if there is one.
- If it could get no size above, it's `:band_too_small`. That holds a `Shortfall`, with the action's
  minimum and the most examples that are `available` to it.

The other cases are for bad input: `:no_actions`, `:no_examples`, `:uneven_costs`,
`:score_not_finite` and `:unknown_outcome`, and then these, in this order:

- `:max_below_min` gives the position of the first action whose maximum is below its minimum.
- `:step_out_of_range` means that the step isn't a number from 1e-15 to 1e15.
- `:step_too_fine` means that the step, or a score, is 10^15 or more units from 0. A unit is the
  place of the step's last nonzero digit: 0.01 for 0.25, and 10 for 20.

### Time and memory

It sorts the examples, and then passes over them for each action. With ten actions, a million
examples took 0.4 s and 150 MB, and ten million took 3.4 s and 1.3 GB. Each further action adds 8
bytes for each example, however many scores tie, so a million with 500 actions took 4 GB. A maximum
adds about a byte to that. Wide maximums and the finest step together took about twice as long.

## What's proved

With no step, all of these are proved for every input. With a step, the sentences marked † also rely
on the package never missing a multiple of the step between two scores, which is only tested.

- Every call finishes, and none panics.
- Each finite score is in exactly one band, and the table looks up that one. Equal scores get the
  same action, and a higher score never gets one that was declared earlier.
- No band is smaller than its minimum or larger than its maximum.
- With a step, every finite cut and shift prints as a multiple of it. That's checked on every call:
  a number is only used as a cut once it has passed the check.
- No other cuts that meet the size limits and the step cost less on the examples.†
- Putting a cut on a round number moves no example to another band.
- No new score gets an action that none of the examples got.
- The total cost, and each band's action, size, counts by outcome and cost, are those that the cuts
  give on the examples.
- Each cut has a shift to each side that has examples. A shift moves at least one example, and no
  smaller move is possible.†
- A shift's `moved`, `extra_cost` and `is_permitted` are those that the shifted cuts give on the
  examples. No permitted shift shows a saving.
- Valid input is refused only if no cuts can meet its size limits and its step.†
- Such a refusal names the first action whose limits can't be met, and the nearest sizes that it
  could get while the earlier actions meet theirs.†
- Bad input is always refused, for a flaw that it really has, at the position that's given.
- A sheet lists each action once, by name, in the declared order. It shows that band's size and
  cost, or "unused" for an empty band, and ends with their sums. The cuts that it shows, and words
  such as "below", are only tested.
- A sheet has exactly one line for each action and one for the total, and no other line break.
- A sheet is refused if the places aren't from 0 to 15, or else at the first name that has a line
  break. Otherwise a fit always gives one.

The proofs rely on the claims of Stet's standard library. They don't limit a call's time or memory,
so a large enough input can still run out of memory.

## What's only tested

tests/model.tests compares whole fits and refusals with a model that tries every set of cuts, with
and without maximums and steps. Its scores are whole, fractional, negative, tied, neighboring and
extreme. It checks these rules, which aren't proved:

- Each cut, in the table or in a shift, is the roundest number in its gap, or the right one of the
  step's multiples. A shift past the last example on its side goes to infinity.
- The lowest of equally cheap cuts are chosen, so a doubtful example gets the later action.
- The order of the examples makes no difference.
- A sheet shows the table's own cuts, in full and to the right number of places, with the right
  words around them. Random sheets are read back, and the examples are run through what they say.

These rules are tested elsewhere:

- No multiple of the step is missed. steps.tests tries the narrowest gaps, at every decimal place.
- The wording of a `Problem` or a `SheetProblem`, and which of several flaws `fit` reports, are
  tested by example, in problems.tests and in tests/.
- The compiler refuses a caller's code that changes a fit or builds one. test/changed_fit.sh tries
  that on each field.
- An `F32` that's passed by `shortest_f64()` counts as it prints. That's in tests/sheet.tests.

## Where things are

Start at thresholds.stet, which is the only module that callers import. It has `fit` and
`Fit.sheet`, with their claims. Most of those claims' terms are defined in rules.stet. The claims
about lookups are in lookup.stet, and the one about rounding is on `cut_at` in edges.stet.

- inputs.stet has the examples and actions, and costs.stet adds up their costs. checks.stet refuses
  bad input, and problems.stet words each of `fit`'s refusals.
- The search works with *edges*, which are the positions among the sorted examples where a cut can
  go. edges.stet finds them, and reach.stet finds those that the size limits allow. search.stet and
  window.stet choose the cheapest, or else nearest.stet explains why the limits can't be met.
- rounding.stet and steps.stet choose the number for a cut, with the arithmetic in decimals.stet.
- lookup.stet, bands.stet and shifts.stet make the parts of a fit. sheet.stet words the sheet, and
  line_breaks.stet says which names it can't show.
- proofs/ has the longer lemmas, and NOTES.md has the rules that a change must keep.

A module's own tests are beside it, in the .tests file of the same name, and helpers.tests has the
example that they share. The folder tests/ has tests that use the package as a caller would. The
folder test/ is where Stet looks for scripts, which run as real programs. Those try the largest
inputs, and build outside projects, such as the first example above.

To check a change, run `stet prove --thorough` and then `stet test --thorough --scripts`.
