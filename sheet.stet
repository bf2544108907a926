// Words a fit as a sheet for the desk, with a line for each action and then the total.

import ./bands { Band }
import ./decimals { Places, fits_in, places_for, written }
import ./line_breaks { has_line_break, is_one_line, is_printable_ascii }
import ./lookup { Table }

const max_places = 15

// This is apart from Problem, so that a caller's match on that needs no case that fit never gives.
pub type SheetProblem =
  | places_out_of_range
  | line_break_in_name(Int)  // This holds the position of the first such action.

SheetProblem is Shown {
  fn text(self) -> Text {
    match self {
      :places_out_of_range => "the number of places isn't from 0 to {max_places}"
      :line_break_in_name(at) => "action {at} has a line break in its name"
    }
  }
}

// Takes the parts of a Fit. The claims about these lines are on Fit.sheet, which joins them.
pub fn lines_of(lookup: Table, bands: [Band], cost: i128, places: Int) -> List<Text>
    fails SheetProblem {
  proved require bands.size == lookup.actions.size
  proved require every at, band in bands { band.action == lookup.actions[at] }

  if not (0 <= places <= max_places) { fail :places_out_of_range }
  if lookup.actions.find_where(name => has_line_break(name)) is some(at) {
    fail :line_break_in_name(at)
  }

  // The desk copies these cuts. One that was rounded could move examples, or leave the step.
  cuts = lookup.cuts
  shown_places = places_for(cuts, places)

  var lines =
    List.filled_by(bands.size, at => band_line(bands[at], scores_of(cuts, at, shown_places)))

  lines.push("total: {figures(bands.sum(band => i128(band.size)), cost)}")
  lines
}

fn band_line(band: Band, scores: Str) -> Text {
  proved require is_one_line(band.action), is_printable_ascii(scores)
  claim is_one_line(result)

  if band.size == 0 { return "{band.action}: unused" }
  "{band.action}: {scores}, {figures(band.size, band.cost)}"
}

fn figures(size: i128, cost: i128) -> Text { "size {size}, cost {cost}" }

// Says which scores a band takes.
fn scores_of(cuts: [F64], band: Int, places: Places) -> Text {
  proved require 0 <= band <= cuts.size, every cut in cuts { fits_in(cut, places) }
  claim is_printable_ascii(result)

  under: Text? = if band > 0 { written(cuts[band - 1], places) } else { none }
  over: Text? = if band < cuts.size { written(cuts[band], places) } else { none }
  match (under, over) {
    (some(low), some(high)) => "{low} to below {high}"
    (some(low), none) => "{low} and above"
    (none, some(high)) => "below {high}"
    (none, none) => "any score"
  }
}
