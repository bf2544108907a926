import json

const infinity = F64.infinity()

fn table_with(cuts: [F64]) -> Table? { Table.of(["accept", "review", "reject"], cuts) }

fn action(cuts: [F64], score: F64) -> Text? {
  lookup = table_with(cuts) else panic("the cuts are in order")
  lookup.action_for(score)
}

test "a score on a cut gets the action above it" {
  expect action([0.3, 0.7], 0.29) == "accept"
  expect action([0.3, 0.7], 0.3) == "review"
  expect action([0.3, 0.7], 0.69) == "review"
  expect action([0.3, 0.7], 0.7) == "reject"
  expect action([0.0, 0.7], each(0.0, -0.0)) == "review"
}

test "an action with an empty band is never chosen" {
  expect action([0.5, 0.5], 0.49) == "accept"
  expect action([0.5, 0.5], 0.5) == "reject"
  expect action([-infinity, infinity], each(-F64.max_value(), 0.0, F64.max_value())) == "review"
}

test "a score that isn't finite gets no action" {
  expect action([0.3, 0.7], each(F64.nan(), infinity, -infinity)) is none
}

test "a table needs the right number of cuts, in order" {
  expect table_with([0.3]) is none
  expect table_with([0.7, 0.3]) is none
  expect table_with([F64.nan(), 0.3]) is none
  expect Table.of([], []) is none
  expect Table.of(["accept"], []) is not none
}

test "cuts that were saved as JSON or as text rebuild the table, even if they're infinite" {
  cuts = each([0.1 + 0.2, infinity], [-infinity, 5e-324])
  lookup = table_with(cuts) else panic("the cuts are in order")
  expect table_with(json.decode<List<F64>>(json.encode(lookup.cuts))) == lookup

  texts = lookup.cuts.map(cut => "{cut}")
  expect table_with(texts.filter_map(text => text.to_float() else text.to_inf_or_nan())) == lookup
}
