#!/bin/sh
# Adds the library to a project of its own, and calls it from there, as a user would.
set -eu

library=$(cd "$(dirname "$0")/.." && pwd)
outside=$(mktemp -d)
trap 'rm -rf "$outside"' EXIT

cd "$outside"
stet new user tool empty
cd user
stet add "$library" shop/center_charges

cat > src/caller.stet <<'END'
import shop/center_charges { Audit, Expense, MajorWork, Statement, restate }

test "a roof that was billed as a repair" {
  statement = Statement {
    year: 2022,
    store_area: 50_000,
    center_area: 200_000,
    occupancy: 90,
    expenses: [Expense { name: "Roof", amount: 300_000 }],
  }

  roof = MajorWork { year: 2022, expense: "Roof", life_years: 20 }
  restatement = restate(Audit { years: [statement], findings: [:major_work(roof)] })
  expect restatement.years[0].refund == 71_250
}
END
stet test src/caller.stet
