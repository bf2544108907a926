#!/bin/sh
# No sheet can be had from a fit that was changed. The compiler is what has to refuse the change, so
# each case is a small program, in a project that adds this package as a user would.
set -eu

package=$PWD
project=$(mktemp -d)
trap 'rm -rf "$project"' EXIT
cd "$project"
cp "$package/package.stet" .
stet add "$package" local/thresholds
status=0

# Runs these statements and then prints the sheet. What it or the compiler says goes in `output`.
run() {
  cat > main.stet <<END
import local/thresholds { Action, Example, Fit, Table }

fn fit_payments(most_reviews: Size? = none) -> Fit {
  payments = [(0.04, 0), (0.27, 0), (0.36, 1), (0.58, 0), (0.64, 1), (0.93, 1)]
  thresholds.fit(payments.map(((score, outcome)) => Example { score, outcome }), [
    Action { name: "accept", costs: [0, 10] },
    Action { name: "review", costs: [2, 2], max_size: most_reviews },
    Action { name: "reject", costs: [7, 0] },
  ])
}

pub fn table_with(low: F64, high: F64) -> Table {
  Table.of(["accept", "review", "reject"], [low, high]) else panic("the cuts are in order")
}

fn main() {
  var fitted = fit_payments()
  $1
  Console.print(fitted.sheet())
}
END
  stet run main.stet > output 2>&1
}

report() {
  echo "$1"
  cat output
  status=1
}

refused() {
  if run "$1" || ! grep -q 'error: private-field' output; then report "not refused: $1"; fi
}

allowed() {
  if ! run "$1" || ! grep -qx 'total: size 6, cost 4' output; then report "not allowed: $1"; fi
}

allowed 'if fitted != fit_payments() { panic("equal fits differ") }'

refused 'fitted.table = table_with(0.3, 0.8)'
refused 'fitted.table = table_with(0.3, F64.infinity())'
refused 'fitted.table = table_with(0.3, 0.3)'
refused 'fitted.table = table_with(0.35, 0.6)'
refused 'fitted = fit_payments(most_reviews: 1); fitted.table = table_with(0.3, 0.5)'

# Whichever part is changed, and however, the figures would no longer be those of the cuts.
for part in table cost bands shifts; do
  refused "fitted.$part = fit_payments(most_reviews: 1).$part"
  refused "_ = replace(edit fitted.$part, fit_payments(most_reviews: 1).$part)"
  refused "fitted = Fit { ..fit_payments(most_reviews: 1), $part: fitted.$part }"
done

refused 'fitted.table.cuts[1] = 0.8'
refused 'fitted.bands[1].size = 3'
refused 'fitted.bands[0].cost += 1; fitted.bands[1].cost -= 1'
refused 'fitted.bands.reverse()'
refused '_ = fitted.bands.pop()'
refused 'fitted = Fit { table: table_with(0.3, 0.8), cost: 4, bands: fitted.bands, shifts: [] }'

exit $status
