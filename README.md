# thresholds

A Stet package that chooses the cuts that turn a score into ordered actions, such as accept, review
and reject. Give it past scores with their true outcomes, what each action costs for each outcome,
and how small each band may be. It returns the cheapest lookup table, with its cuts on round numbers,
along with each band's counts and the cost of shifting each cut.

## Using it

Add it with `stet add DIR local/thresholds`, where DIR is this folder.

```stet
import local/thresholds { Action, Example }

const honest = 0
const fraud = 1

fn main() {
  examples = [
    Example { score: 0.04, outcome: honest },
    Example { score: 0.27, outcome: honest },
    Example { score: 0.36, outcome: fraud },
    Example { score: 0.58, outcome: honest },
    Example { score: 0.64, outcome: fraud },
    Example { score: 0.93, outcome: fraud },
  ]

  // From the lowest scores to the highest. Each has a cost for honest, and then one for fraud.
  actions = [
    Action { name: "accept", costs: [0, 10] },
    Action { name: "review", costs: [2, 2], min_size: 2 },
    Action { name: "reject", costs: [7, 0] },
  ]

  fitted = thresholds.fit(examples, actions)
  Console.print("cuts {fitted.table.cuts} cost {fitted.cost}")  // cuts [0.3, 0.6] cost 4
  if fitted.table.action_for(0.45) is some(action) { Console.print(action) }  // review
}
```

[demo/main.stet](demo/main.stet) is a longer example, which prints the bands and the shifts.

- **Actions** go from the lowest scores to the highest, so for a quality score, put reject first.
- **Costs** are whole numbers in any unit, such as cents, and a gain is a negative cost. Totals are
  exact, and are `i128`s so that they can't overflow.
- **`min_size`** is a count of examples. It's 0 by default, which lets an action go unused.

| The result | What it holds |
|-|-|
| `table` | `actions` and `cuts`. A score that's on a cut gets the action above it. `action_for(score)` gives the action's name and `band_of(score)` its position, or none for NaN or an infinity. `Table.of(actions, cuts)` rebuilds a table that you saved. |
| `cost` | The table's total cost on the examples. |
| `bands` | For each action, its `size`, `outcome_counts` and `cost`. |
| `shifts` | For each cut, a move `down` and a move `up` past the nearest score, or none if there's no example on that side. Each gives where the cut goes `to`, how many examples are `moved`, the `extra_cost`, and whether it `is_permitted` by the size limits. |

A shift takes along any other cut that's in its way, so if you make one, move those cuts too.

No score gets an unused action. Its two cuts are equal, or at either end of the table its cut is
infinite, so save cuts in a form that can hold an infinity. Stet's JSON can, by writing it as a
string. To read one from plain text, use `text.to_float() else text.to_inf_or_nan()`.

`fit` fails with a `Problem`, which prints as a sentence. If the size limits can't be met, that's
`:band_too_small`, with the position and name of the first action that falls short, and the most
examples that it could get. The other cases are for bad input: `:no_actions`, `:no_examples`,
`:uneven_costs`, `:score_not_finite` and `:unknown_outcome`. Positions count from 0.

It sorts the examples, and then passes over them for each action. With ten actions, a million
examples took 0.4 s and 150 MB, and ten million took 3.4 s and 1.3 GB. Each further action adds 8
bytes for each example, however many scores tie, so a million with 500 actions took 4 GB.

## What's proved

These hold for every input. The claims are on `fit`, on `cut_at` in edges.stet and in lookup.stet,
and rules.stet and inputs.stet define their terms.

- Every call finishes, and none panics.
- Each finite score is in exactly one band, and the table looks up that one. Equal scores get the
  same action, and a higher score never gets one that was declared earlier.
- The final, rounded cuts give every band at least its minimum size, and no other cuts that do so
  cost less on the examples.
- Rounding a cut moves no example to another band.
- No new score gets an action that none of the examples got.
- The total cost, and each band's action, size, counts by outcome and cost, are those that the cuts
  give on the examples.
- Each cut has a shift to each side that has examples, and it passes just the nearest score. Its
  `moved`, `extra_cost` and `is_permitted` are those that the shifted cuts give on the examples. No
  permitted shift shows a saving.
- Valid input is refused only if no cuts can meet its size limits. The shortfall then gives the
  position, name and minimum size of the first action that falls short, and the most examples that
  it could get while the earlier actions get their minimums.
- Bad input is always refused, for a flaw that it really has, at the position that's given.

The proofs rely on the claims of Stet's standard library. They don't limit a call's time or memory,
so a large enough input can still run out of memory.

## What's only tested

- A cut is proved to lie in the right gap between scores. That it's the roundest number there is
  only tested, for both the table and its shifts. So is that a shift past the last example on its
  side goes to infinity.
- The lowest of equally cheap cuts are chosen, and the order of the examples makes no difference.
- The wording of a `Problem` is tested by example.

The first two are in tests/model.tests, which compares whole fits and shortfalls with a model that
tries every set of cuts. Its scores are whole, fractional, negative, tied, neighboring and extreme.
