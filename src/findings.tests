import ./audit { Audit, Restatement }
import ./examples { roof }
import ./lease { Lease }
import ./money { Money }
import ./samples { excluded, expense, net_refund, refunds, set_capped, statement, variable }
import ./statements { Expense, Statement }

fn restate_with(found: [Finding]) -> Restatement {
  expenses = [expense("Cleaning", 1000), expense("Leasing commissions", 400)]
  audit.restate(Audit {
    years: [statement(2021, expenses), statement(2022, expenses)],
    findings: copy found,
  })
}

test "an excluded cost is refunded in its own year" {
  expect refunds(restate_with([])) == [0, 0]
  expect refunds(restate_with([excluded(2022, "Leasing commissions")])) == [0, 100]
}

test "several findings may each exclude a part of an expense" {
  restatement = restate_with([excluded(2021, "Cleaning", 100), excluded(2021, "Cleaning", 20)])
  line = restatement.years[0].restated.costs.lines[0]
  expect (line.recoverable, line.excluded) == (880, 120)
  expect refunds(restatement) == [30, 0]
}

test "with no paid, excluding a rebate that the landlord already gave claims it again" {
  var given = Audit { ..roof(), findings: [excluded(2023, "Repairs", 20_000)] }
  expect net_refund(given) == 5000

  given.years[1].paid = 98_500
  expect net_refund(given) == 0

  var netted = Audit { ..roof(), findings: [] }
  netted.years[1].expenses[1].amount = 50_000
  expect net_refund(netted) == 0
}

test "no cent is excluded twice" {
  expect restate_with([
    excluded(2021, "Cleaning"),
    excluded(2021, "Cleaning", 0.01),
  ]) fails :findings_exceed_expense(2021, "Cleaning")
}

test "a finding that matches nothing is refused" {
  expect restate_with([excluded(2020, "Cleaning")]) fails :unknown_year(2020)
  expect restate_with([excluded(2021, "cleaning")]) fails :unknown_expense(2021, "cleaning")
}

test "a fixed cost that was grossed up as a variable one is refunded" {
  years = [Statement { ..statement(2021, [variable("Insurance", 800)]), occupancy: 80 }]
  found = Reclassification { year: 2021, expense: "Insurance", varies_with_occupancy: false }
  given = Audit { lease: Lease { gross_up_to: 100 }, years, findings: [:reclassified(found)] }
  expect refunds(audit.restate(given)) == [50]
}

test "a corrected floor area changes the share for its own year" {
  expect refunds(restate_with([:remeasured(Remeasurement { year: 2021, center_area: 250_000 })]))
    == [70, 0]
  expect restate_with([
    :remeasured(Remeasurement { year: 2021, center_area: 1 }),
  ]) fails :store_larger_than_center(2021)
}

test "findings whose order would matter are refused" {
  class =
    Finding.reclassified(Reclassification { year: 2021, expense: "Cleaning", is_capped: false })
  expect restate_with([class, class]) fails :reclassified_twice(2021, "Cleaning")

  measure = Finding.remeasured(Remeasurement { year: 2021, occupancy: 90 })
  expect restate_with([measure, measure]) fails :remeasured_twice(2021)
}

test "a correction is accepted even if it equals the stated value" {
  (finding, refund) = each(
    (Finding.remeasured(Remeasurement { year: 2023, center_area: 250_000 }), Money(100_200)),
    (Finding.remeasured(Remeasurement { year: 2023, center_area: 200_000 }), Money(81_562.50)),
    (set_capped(2023, "Taxes", false), Money(81_562.50)),
  )

  expect net_refund(roof([finding])) == refund
}

// Whether a finding is accepted and changes nothing, in a year whose every figure and class depends
// on `is_small`.
fn is_ignored(finding: Finding, is_small: Bool) -> Bool {
  security = Expense {
    name: "Security",
    amount: 1_000_000,
    varies_with_occupancy: is_small,
    is_capped: is_small,
    bears_fee: is_small,
  }

  year = Statement {
    year: 2021,
    store_area: if is_small { 1 } else { 2 },
    center_area: if is_small { 4 } else { 16 },
    occupancy: if is_small { 50 } else { 100 },
    expenses: [security, variable("Cleaning", 1_000_000)],
  }

  given = Audit { lease: Lease { gross_up_to: 100 }, years: [year] }
  (audit.restate(Audit { ..given, findings: [finding] }) catch _ { return false })
    == audit.restate(given)
}

test "no correction is accepted that would be ignored whatever the landlord stated" (
  class: Reclassification,
  measure: Remeasurement,
) {
  for finding in [
    Finding.reclassified(Reclassification { ..class, year: 2021, expense: "Security" }),
    :remeasured(Remeasurement { ..measure, year: 2021 }),
  ] {
    expect not (is_ignored(finding, true) and is_ignored(finding, false))
  }
}
