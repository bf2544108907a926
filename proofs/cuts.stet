// Why the cheapest edges give the cheapest cuts. Any cuts that are in order part the ranked
// examples at some edges, and the two then have the same band sizes and costs.

import ../costs { cost_before, cost_of_bands, price }
import ../edges { EdgeChoice, are_edges, is_edge, is_split, meets_limits, parts_at }
import ../inputs { Action, Example, is_ranked }
import ../lookup { is_in_band }
import ../rules {
  are_outcome_counts, are_permitted, band_cost, band_size, misses_no_multiple, satisfy, total_cost,
}
import ../steps { is_on_step }

pub spec fn agree(ranked: [Example], cuts: [F64], edges: [Int]) -> Bool {
  edges.size == cuts.size + 2
    and edges[0] == 0
    and edges[cuts.size + 1] == ranked.size
    and (every at in 0..cuts.size + 1 { 0 <= edges[at] <= edges[at + 1] <= ranked.size })
    and every at, cut in cuts { parts_at(ranked, cut, edges[at + 1]) }
}

pub spec fn edge_of(ranked: [Example], cut: F64) -> Int {
  claim 0 <= result <= ranked.size
  claim if is_ranked(ranked) and not cut.is_nan() { parts_at(ranked, cut, result) }

  ranked.find_where(example => cut <= example.score) else ranked.size
}

pub spec fn edges_of(ranked: [Example], cuts: [F64]) -> [Int] {
  claim result.size == cuts.size + 2 and result[0] == 0 and result[cuts.size + 1] == ranked.size
  claim every at in 1..cuts.size + 1 { result[at] == edge_of(ranked, cuts[at - 1]) }

  [0] + cuts.map(cut => edge_of(ranked, cut)) + [ranked.size]
}

proof fn slice_adds_up(
  ranked: [Example],
  action: Action,
  cuts: [F64],
  band: Int,
  start: Int,
  end: Int,
) {
  require 0 <= start <= end <= ranked.size
  require every at, example in ranked {
    is_in_band(example.score, cuts, band) == (start <= at < end)
  }

  claim band_size(ranked, cuts, band) == end - start
  claim band_cost(ranked, action, cuts, band)
    == ranked[start..end].sum(example => price(action, example))
  claim band_cost(ranked, action, cuts, band)
    == cost_before(ranked, action, end) - cost_before(ranked, action, start)

  prove band_size(ranked[..start], cuts, band) == 0
  prove band_size(ranked[end..], cuts, band) == 0
  prove band_cost(ranked[start..end], action, cuts, band)
    == ranked[start..end].sum(example => price(action, example))
}

pub proof fn band_agrees(
  examples: [Example],
  ranked: [Example],
  action: Action,
  cuts: [F64],
  edges: [Int],
  band: Int,
) {
  require is_permutation(ranked, examples), is_ranked(ranked), agree(ranked, cuts, edges)
  require 0 <= band <= cuts.size
  claim band_size(examples, cuts, band) == edges[band + 1] - edges[band]
  claim band_cost(examples, action, cuts, band)
    == ranked[edges[band]..edges[band + 1]].sum(example => price(action, example))
  claim band_cost(examples, action, cuts, band)
    == cost_before(ranked, action, edges[band + 1]) - cost_before(ranked, action, edges[band])

  slice_adds_up(ranked, action, cuts, band, edges[band], edges[band + 1])
}

pub proof fn sizes_agree(examples: [Example], ranked: [Example], cuts: [F64], edges: [Int]) {
  require is_permutation(ranked, examples), is_ranked(ranked), agree(ranked, cuts, edges)
  claim every band in 0..cuts.size + 1 {
    band_size(examples, cuts, band) == edges[band + 1] - edges[band]
  } by {
    band_agrees(examples, ranked, Action { name: "any", costs: [] }, cuts, edges, band)
  }
}

pub proof fn outcomes_agree(
  examples: [Example],
  ranked: [Example],
  cuts: [F64],
  edges: [Int],
  band: Int,
  counts: [Int],
) {
  require is_permutation(ranked, examples), is_ranked(ranked), agree(ranked, cuts, edges)
  require 0 <= band <= cuts.size
  require every outcome, count in counts {
    count == ranked[edges[band]..edges[band + 1]].count(example => example.outcome == outcome)
  }

  claim are_outcome_counts(examples, cuts, band, counts)

  prove every outcome, count in counts {
    count == ranked.count(
      example => is_in_band(example.score, cuts, band) and example.outcome == outcome
    )
  } by {
    count_is_in_slice(
      ranked,
      edges[band],
      edges[band + 1],
      example => is_in_band(example.score, cuts, band) and example.outcome == outcome,
      example => example.outcome == outcome,
    )
  }
}

pub proof fn count_is_in_slice(
  ranked: [Example],
  start: Int,
  end: Int,
  in_whole: fn(Example) -> Bool,
  in_slice: fn(Example) -> Bool,
) {
  require 0 <= start <= end <= ranked.size
  require every at, example in ranked {
    in_whole(example) == (start <= at < end and in_slice(example))
  }

  claim ranked.count(in_whole) == ranked[start..end].count(in_slice)

  prove ranked[..start].count(in_whole) == 0
  prove ranked[end..].count(in_whole) == 0
}

pub proof fn totals_agree(
  examples: [Example],
  ranked: [Example],
  actions: [Action],
  cuts: [F64],
  edges: [Int],
) {
  require is_permutation(ranked, examples), is_ranked(ranked), agree(ranked, cuts, edges)
  require actions.size == cuts.size + 1
  claim total_cost(examples, actions, cuts) == cost_of_bands(ranked, actions, edges, actions.size)

  prove every band, action in actions {
    band_cost(examples, action, cuts, band)
      == cost_before(ranked, action, edges[band + 1]) - cost_before(ranked, action, edges[band])
  } by {
    band_agrees(examples, ranked, action, cuts, edges, band)
  }
}

// Some edges that the search considers have this cost.
pub spec fn is_searched(ranked: [Example], can_cut: [Bool], actions: [Action], cost: Int) -> Bool {
  any choice: EdgeChoice {
    is_split(can_cut, actions, choice.edges)
      and cost == cost_of_bands(ranked, actions, choice.edges, actions.size)
  }
}

pub proof fn permitted_cuts_are_searched(
  examples: [Example],
  ranked: [Example],
  step: F64?,
  can_cut: [Bool],
  actions: [Action],
  cuts: [F64],
) {
  require is_permutation(ranked, examples),
    is_ranked(ranked),
    are_permitted(examples, actions, step, cuts)
  require are_edges(ranked, step, can_cut), misses_no_multiple(examples, step)
  claim is_searched(ranked, can_cut, actions, total_cost(examples, actions, cuts))

  edges = edges_of(ranked, cuts)
  totals_agree(examples, ranked, actions, cuts, edges)
  cuts_meet_limits(examples, ranked, step, can_cut, actions, cuts, actions.size)
}

pub proof fn cuts_meet_limits(
  examples: [Example],
  ranked: [Example],
  step: F64?,
  can_cut: [Bool],
  actions: [Action],
  cuts: [F64],
  count: Int,
) {
  require is_permutation(ranked, examples), is_ranked(ranked), are_edges(ranked, step, can_cut)
  require misses_no_multiple(examples, step), satisfy(examples, actions, step, cuts, count)
  claim agree(ranked, cuts, edges_of(ranked, cuts))
  claim meets_limits(can_cut, actions, edges_of(ranked, cuts), count)

  edges = edges_of(ranked, cuts)
  sizes_agree(examples, ranked, cuts, edges)
  prove every at in 1..cuts.size + 1 { is_edge(ranked, step, edges[at]) } by {
    cut_is_at_an_edge(examples, ranked, step, cuts[at - 1], edges[at])
  }
}

pub proof fn cut_is_at_an_edge(
  examples: [Example],
  ranked: [Example],
  step: F64?,
  cut: F64,
  at: Int,
) {
  require is_permutation(ranked, examples), is_ranked(ranked), misses_no_multiple(examples, step)
  require is_on_step(cut, step), 0 <= at <= ranked.size, parts_at(ranked, cut, at)
  claim is_edge(ranked, step, at)
}
