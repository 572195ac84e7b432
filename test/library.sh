#!/bin/sh
# Adds the library to a project of its own, and calls it from there, as a user would.
set -eu

library=$(cd "$(dirname "$0")/.." && pwd)
outside=$(mktemp -d)
trap 'rm -rf "$outside"' EXIT

cd "$outside"
stet new user tool empty
cd user

# This refuses a library that hides any type in its input, its answer or its failures.
stet add "$library" shop/center_charges

cat > src/caller.stet <<'END'
import json
import shop/center_charges {
  AdminFee, Audit, Cap, Exclusion, Expense, Lease, MajorWork, Reclassification, Remeasurement,
  Statement, Term, restate,
}

test "a roof that was billed as a repair" {
  statement = Statement {
    year: 2022,
    store_area: 50_000,
    center_area: 200_000,
    occupancy: 90,
    expenses: [Expense { name: "Roof", amount: 300_000 }],
  }

  roof = MajorWork { year: 2022, expense: "Roof", life_years: 20 }
  restatement = restate(Audit { years: [statement], findings: [:major_work(roof)] })
  expect restatement.years[0].refund == 71_250
  expect json.encode(restatement).contains(`"net_refund":71250.00`)
}

test "a caller can tell which term was typed as a fraction" {
  lease = Lease { base_years: [2022], cap: Cap { kind: :year_over_year, percent: 0.05 } }
  statement = Statement { year: 2022, store_area: 1, center_area: 4, occupancy: 90, expenses: [] }
  expect restate(Audit { lease, years: [statement] }) fails :fraction_for_percent(Term.cap)
}

test "a caller can tell the fee's problems apart" {
  year = Statement { year: 2022, store_area: 1, center_area: 4, occupancy: 90, expenses: [] }
  years = [Statement { ..year, fee_percent: 0.15 }]
  fraction = Lease { admin_fee: AdminFee { percent: 0.1 } }
  lease = Lease { admin_fee: AdminFee { percent: 10 } }
  expect restate(Audit { lease: fraction, years }) fails :fraction_for_percent(Term.admin_fee)
  expect restate(Audit { lease, years }) fails :fraction_for_fee_percent(2022)
  expect restate(Audit { years }) fails :fee_percent_without_admin_fee(2022)
}

test "a caller can close a year, and can tell when first_open_year is wrong" {
  year = Statement { year: 2022, store_area: 1, center_area: 4, occupancy: 90, expenses: [] }
  years = [Statement { ..year, year: 2021, paid: 300 }, year]
  restatement = restate(Audit { years, first_open_year: 2022 })
  expect restatement.years[0].is_closed and restatement.net_refund == 0
  expect restate(Audit { years, first_open_year: 2023 }) fails :unknown_first_open_year(2023)
}

const roof_year = Statement {
  year: 2021,
  store_area: 1,
  center_area: 4,
  occupancy: 90,
  expenses: [Expense { name: "Roof", amount: 800 }],
}

test "a caller can read a year's credit, and whether its payment is assumed" {
  restatement = restate(Audit {
    years: [Statement { ..roof_year, paid: 200 }, Statement { ..roof_year, year: 2022 }],
    findings: [:major_work(MajorWork { year: 2021, expense: "Roof", life_years: 2 })],
    first_open_year: 2022,
  })

  expect restatement.years.map(year => year.credit) == [0, 100]
  expect restatement.years.map(year => year.is_paid_assumed) == [false, true]
}

test "a caller can tell why a misleading finding is refused" {
  lease = Lease { base_years: [2021], cap: Cap { kind: :cumulative, percent: 5 } }
  given = Audit { lease, years: [roof_year, Statement { ..roof_year, year: 2022 }] }
  class = Reclassification { year: 2022, expense: "Roof" }
  moved = Reclassification { ..class, is_capped: false }
  expect restate(Audit { ..given, findings: [:reclassified(moved)] })
    fails :cap_class_differs(2022, "Roof", 2021)
  expect restate(Audit { ..given, findings: [:reclassified(class)] })
    fails :nothing_reclassified(2022, "Roof")
  expect restate(Audit { ..given, findings: [:remeasured(Remeasurement { year: 2022 })] })
    fails :nothing_remeasured(2022)
  expect json.try_decode<Exclusion>(`{"year": 2022, "expense": "Roof", "amount": null}`) is none
}

// This only compiles if a caller can build any audit, and use any answer or refusal.
test "every audit gets an answer that a caller can save, or a reason to show" (given: Audit) {
  expect json.decode_strict<Audit>(json.encode(given)) == given

  restatement = restate(given) catch problem {
    reason: center_charges.Problem = problem
    expect not "{reason}".is_empty()
    return
  }

  expect json.decode_strict<center_charges.Restatement>(json.encode(restatement)) == restatement
}
END
stet test src/caller.stet
