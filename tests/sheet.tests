// Worked examples of the sheet, as a caller sees them.

import thresholds { Action, Example, SheetProblem, Table, fit }
import ../helpers { accept_or_reject, at_most, desk, examples_of, fraud, honest, payments }

// The first line of the sheet for one honest score and a higher one that's a fraud.
fn first_line(low: F64, high: F64, places: Int = 2) -> Text {
  fit(examples_of([(low, honest), (high, fraud)]), accept_or_reject()).sheet(places).lines()[0]
}

test "a sheet has a line for each action, and then the total" {
  expect fit(payments(), desk()).sheet() == """
    accept: below 0.30, size 2, cost 0
    review: 0.30 to below 0.60, size 2, cost 4
    reject: 0.60 and above, size 2, cost 0
    total: size 6, cost 4
    """
}

test "the caller may ask for 0 to 15 places" {
  fitted = fit(payments(), desk())
  expect fitted.sheet(15).lines()[0] == "accept: below 0.300000000000000, size 2, cost 0"
  expect fitted.sheet(each(-1, 16, Int.min_value(), Int.max_value())) fails :places_out_of_range
}

test "an unused action has only its name" {
  expect fit(payments(), desk(review: at_most(1))).sheet() == """
    accept: below 0.30, size 2, cost 0
    review: unused
    reject: 0.30 and above, size 4, cost 7
    total: size 6, cost 7
    """
}

test "cuts on a step are padded too" {
  expect fit(payments(), desk(), step: 0.25).sheet(places: 3) == """
    accept: below 0.250, size 1, cost 0
    review: 0.250 to below 0.750, size 4, cost 8
    reject: 0.750 and above, size 1, cost 0
    total: size 6, cost 8
    """
}

test "an infinite cut isn't shown" {
  expect fit(payments(), desk(accept: at_most(0))).sheet() == """
    accept: unused
    review: below 0.60, size 4, cost 8
    reject: 0.60 and above, size 2, cost 0
    total: size 6, cost 8
    """
}

test "an action with no finite cut takes any score" {
  examples = examples_of([(0.31, honest), (0.39, honest)])
  expect fit(examples, accept_or_reject()).sheet() == """
    accept: any score, size 2, cost 0
    reject: unused
    total: size 2, cost 0
    """

  expect fit(examples, desk()[2..]).sheet() == """
    reject: any score, size 2, cost 14
    total: size 2, cost 14
    """
}

test "with 0 places a whole number has no point, and a gain has a minus sign" {
  (repaid, defaulted) = (0, 1)
  actions = [Action { name: "decline", costs: [0, 0] }, Action { name: "lend", costs: [-40, 100] }]
  expect fit(examples_of([(580.0, defaulted), (640.0, repaid)]), actions).sheet(places: 0) == """
    decline: below 600, size 1, cost 0
    lend: 600 and above, size 1, cost -40
    total: size 2, cost -40
    """
}

test "a cut may be negative, zero or huge" {
  expect first_line(-0.31, -0.3) == "accept: below -0.30, size 1, cost 0"
  expect first_line(-1.0, 1.0) == "accept: below 0.00, size 1, cost 0"
  expect first_line(0.0, 1e23) == "accept: below 100000000000000000000000.00, size 1, cost 0"
}

test "a cut that needs more places gets them, since rounding it would move an example" {
  expect first_line(0.371, 0.372) == "accept: below 0.372, size 1, cost 0"
  expect first_line(-0.002, -0.001) == "accept: below -0.001, size 1, cost 0"
  expect first_line(0.27, 0.36, places: 0) == "accept: below 0.3, size 1, cost 0"
  expect first_line(0.3, 0.30000000000000004, places: 15)
    == "accept: below 0.30000000000000004, size 1, cost 0"
}

test "the other cuts are widened with it, so that they read alike" {
  var examples = payments().sorted_by(example => example.score)
  examples[1].score = 0.352
  examples[2].score = 0.358
  expect fit(examples, desk()).sheet() == """
    accept: below 0.355, size 2, cost 0
    review: 0.355 to below 0.600, size 2, cost 4
    reject: 0.600 and above, size 2, cost 0
    total: size 6, cost 4
    """
}

test "a cut isn't rounded off its step" {
  fitted = fit(examples_of([(0.1, honest), (0.4, fraud)]), accept_or_reject(), step: 0.25)
  expect fitted.sheet(places: 1).lines()[0] == "accept: below 0.25, size 1, cost 0"
}

test "a 32-bit score counts as the decimal that its 64-bit value prints as" {
  (low, high): (F32, F32) = (0.69, 0.7)
  examples = [Example { score: low, outcome: honest }, Example { score: high, outcome: fraud }]
  expect "{examples.map(example => example.score)}" == "[0.6899999976158142, 0.699999988079071]"
  expect fit(examples, accept_or_reject(), step: 0.01).sheet().lines()[0]
    == "accept: below 0.69, size 1, cost 0"
}

test "a 32-bit score that's passed as the README shows counts as it prints" {
  (low, high): (F32, F32) = (0.69, 0.7)
  examples = examples_of([(low.shortest_f64(), honest), (high.shortest_f64(), fraud)])
  fitted = fit(examples, accept_or_reject(), step: 0.01)
  expect fitted.sheet().lines()[0] == "accept: below 0.70, size 1, cost 0"
  expect fitted.table.action_for(low.shortest_f64()) == "accept"
  expect fitted.table.action_for(high.shortest_f64()) == "reject"

  // This is why a lookup has to pass its score in the same way.
  expect fitted.table.action_for(high) == "accept"
}

test "the README's way keeps the decimal of any 32-bit score" (bits: u32) {
  score = F32.from_bits(bits)
  expect "{score.shortest_f64()}" == "{score}"
}

test "names appear as they were given" {
  name = each("", "total", " prüfen: \"ja\" ")
  var actions = accept_or_reject()
  for edit action in actions { action.name = name }
  expect fit(examples_of([(0.2, honest), (0.8, fraud)]), actions).sheet() == """
    {name}: below 0.50, size 1, cost 0
    {name}: 0.50 and above, size 1, cost 0
    total: size 2, cost 0
    """
}

fn desk_named(names: [Str], review: Size? = none) -> List<Action> {
  var actions = desk(review: at_most(review))
  for at, name in names { actions[at].name = name }
  actions
}

test "an empty name, a colon and a tab break no line" {
  expect fit(payments(), desk_named(["", "prüfen: ja", "re\tject"])).sheet() == """
    : below 0.30, size 2, cost 0
    prüfen: ja: 0.30 to below 0.60, size 2, cost 4
    re\tject: 0.60 and above, size 2, cost 0
    total: size 6, cost 4
    """
}

test "a name with a line break can be fitted and looked up, but gives no sheet" {
  fitted = fit(payments(), desk_named(["accept", "review: unused\nrefer", "reject"]))
  expect fitted.table.cuts == [0.3, 0.6] and fitted.cost == 4
  expect fitted.table.action_for(0.45) == "review: unused\nrefer"
  expect fitted.sheet() fails problem and "{problem}" == "action 1 has a line break in its name"
  expect fitted.sheet(16) fails :places_out_of_range
}

test "the first name with a line break is reported, even if its action is unused" {
  unused = fit(payments(), desk_named(["accept", "review\r", "reject\n"], review: 1))
  expect unused.sheet() fails problem and "{problem}" == "action 1 has a line break in its name"
}

test "a line break needn't be ASCII" {
  fitted = fit(payments(), desk_named(["ac\u{2028}cept", "review", "reject"]))
  expect fitted.sheet() fails problem and "{problem}" == "action 0 has a line break in its name"
}

const line_breaks: [Char] = ['\n', '\u{b}', '\u{c}', '\r', '\u{85}', '\u{2028}', '\u{2029}']

// These characters include the line breaks' neighbors, and others that share bytes with them.
test "a sheet has a line for each action whatever a name holds, or else names the action" {
  position = each(0..3)
  review: Size? = each(none, 1)
  (before, after) = each(("", "b"), ("ü", "b"), ("a", ""))
  for code in 0..0x2100 {
    character = Char.of(u32(code)) else panic("it's below the surrogates")
    var actions = desk(review: at_most(review))
    actions[position].name = "{before}{character}{after}"
    fitted = fit(payments(), actions)
    if line_breaks.has(character) {
      expect fitted.sheet() fails :line_break_in_name(at) and at == position
      continue
    }

    sheet = fitted.sheet()
    lines = sheet.split('\n').list()
    expect lines.size == 4 and lines[3].starts_with("total: ")
    for at, action in actions { expect lines[at].starts_with("{action.name}: ") }
  }
}

test "a cost that's too large for an Int is written in full" {
  actions = [Action { name: "lend", costs: [Int.min_value(), Int.min_value()] }]
  expect fit(payments(), actions).sheet() == """
    lend: any score, size 6, cost -55340232221128654848
    total: size 6, cost -55340232221128654848
    """
}

test "a table that's rebuilt with other cuts looks up by them, and leaves the fit's sheet alone" {
  fitted = fit(payments(), desk())
  rebuilt = Table.of(fitted.table.actions, [0.3, 0.8]) else panic("the cuts are in order")
  expect rebuilt.action_for(0.64) == "review" and rebuilt.action_for(0.8) == "reject"
  expect fitted.sheet() == """
    accept: below 0.30, size 2, cost 0
    review: 0.30 to below 0.60, size 2, cost 4
    reject: 0.60 and above, size 2, cost 0
    total: size 6, cost 4
    """
}

test "a refusal prints as a sentence" {
  expect "{SheetProblem.places_out_of_range}" == "the number of places isn't from 0 to 15"
}
