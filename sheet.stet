// Words a fit as a sheet for the desk, with a line for each action and then the total.

import ./decimals { Places, fits_in, places_for, written }
import ./line_breaks { has_line_break, is_one_line, is_printable_ascii }
import ./thresholds { Band, Fit }

const max_places = 15

// This is apart from Problem, so that a caller's match on that needs no case that fit never gives.
pub type SheetProblem =
  | places_out_of_range
  | line_break_in_name(Int)  // This holds the position of the first such action.

SheetProblem is Shown {
  fn text(self) -> Text {
    match self {
      :places_out_of_range => "the number of places isn't from 0 to {max_places}"
      :line_break_in_name(at) => "action {at} has a line break in its name"
    }
  }
}

pub fn lines_of(fitted: Fit, places: Int) -> List<Text> fails SheetProblem {
  claim (fails :places_out_of_range) == not (0 <= places <= 15)
  claim succeeds == (0 <= places <= 15 and every name in fitted.table.actions { is_one_line(name) })
  claim if fails :line_break_in_name(at) {
    fitted.table.actions.find_where(name => not is_one_line(name)) == at
  }

  // Each of the table's actions has one line, in order, and the total follows them.
  claim if succeeds { result.size == fitted.table.actions.size + 1 }
  claim if succeeds {
    every line in result { is_one_line(line) }
  }

  claim if succeeds {
    every at, name in fitted.table.actions { result[at].starts_with("{name}: ") }
  }

  // Each line shows its band's size and cost, or else both are 0. The total shows their sums.
  claim if succeeds {
    every at, band in fitted.bands {
      if band.size == 0 {
        result[at] == "{band.action}: unused" and band.cost == 0
      } else {
        result[at].ends_with(", size {i128(band.size)}, cost {band.cost}")
      }
    }
  }

  claim if succeeds {
    spec size = i128(fitted.bands.sum(band => band.size))
    spec cost = i128(fitted.bands.sum(band => band.cost))
    result[result.size - 1] == "total: size {size}, cost {cost}"
  }

  if not (0 <= places <= max_places) { fail :places_out_of_range }
  if fitted.table.actions.find_where(name => has_line_break(name)) is some(at) {
    fail :line_break_in_name(at)
  }

  // The desk copies these cuts. One that was rounded could move examples, or leave the step.
  cuts = fitted.table.cuts
  shown_places = places_for(cuts, places)

  var lines = List.filled_by(fitted.bands.size, at => {
    band_line(fitted.bands[at], scores_of(cuts, at, shown_places))
  })

  lines.push("total: {figures(fitted.bands.sum(band => i128(band.size)), fitted.cost)}")
  lines
}

fn band_line(band: Band, scores: Str) -> Text {
  proved require is_one_line(band.action), is_printable_ascii(scores)
  claim is_one_line(result)

  if band.size == 0 { return "{band.action}: unused" }
  "{band.action}: {scores}, {figures(band.size, band.cost)}"
}

fn figures(size: i128, cost: i128) -> Text { "size {size}, cost {cost}" }

// Says which scores a band takes.
fn scores_of(cuts: [F64], band: Int, places: Places) -> Text {
  proved require 0 <= band <= cuts.size, every cut in cuts { fits_in(cut, places) }
  claim is_printable_ascii(result)

  under: Text? = if band > 0 { written(cuts[band - 1], places) } else { none }
  over: Text? = if band < cuts.size { written(cuts[band], places) } else { none }
  match (under, over) {
    (some(low), some(high)) => "{low} to below {high}"
    (some(low), none) => "{low} and above"
    (none, some(high)) => "below {high}"
    (none, none) => "any score"
  }
}
