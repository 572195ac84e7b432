import json
import ./audit { Audit, Restatement }
import ./examples { roof }
import ./lease { Cap, Lease }
import ./money { Money }
import ./samples { excluded, expense, refunds, set_capped, statement, uncapped, variable }
import ./statements { Expense, Statement }

fn restate_with(found: [Finding]) -> Restatement {
  expenses = [expense("Cleaning", 1000), expense("Leasing commissions", 400)]
  audit.restate(Audit {
    years: [statement(2021, expenses), statement(2022, expenses)],
    findings: copy found,
  })
}

test "an excluded cost is refunded in its own year" {
  expect refunds(restate_with([])) == [0, 0]
  expect refunds(restate_with([excluded(2022, "Leasing commissions")])) == [0, 100]
}

test "several findings may each exclude a part of an expense" {
  restatement = restate_with([excluded(2021, "Cleaning", 100), excluded(2021, "Cleaning", 20)])
  line = restatement.years[0].restated.costs.lines[0]
  expect (line.recoverable, line.excluded) == (880, 120)
  expect refunds(restatement) == [30, 0]
}

test "no cent is excluded twice" {
  expect restate_with([
    excluded(2021, "Cleaning"),
    excluded(2021, "Cleaning", 0.01),
  ]) fails :findings_exceed_expense(2021, "Cleaning")
}

test "a finding that matches nothing is refused" {
  expect restate_with([excluded(2020, "Cleaning")]) fails :unknown_year(2020)
  expect restate_with([excluded(2021, "cleaning")]) fails :unknown_expense(2021, "cleaning")
}

test "a fixed cost that was grossed up as a variable one is refunded" {
  years = [Statement { ..statement(2021, [variable("Insurance", 800)]), occupancy: 80 }]
  found = Reclassification { year: 2021, expense: "Insurance", varies_with_occupancy: false }
  given = Audit { lease: Lease { gross_up_to: 100 }, years, findings: [:reclassified(found)] }
  expect refunds(audit.restate(given)) == [50]
}

test "a cost that was kept outside the cap is brought under it" {
  terms = Lease { base_years: [2021], cap: Cap { kind: :cumulative, percent: 10 } }
  years = [
    statement(2021, [expense("Security", 1000)]),
    statement(2022, [uncapped("Security", 1500)]),
  ]

  found = Reclassification { year: 2022, expense: "Security", is_capped: true }
  expect refunds(audit.restate(Audit { lease: terms, years, findings: [:reclassified(found)] }))
    == [0, 100]
}

test "a corrected floor area changes the share for its own year" {
  expect refunds(restate_with([:remeasured(Remeasurement { year: 2021, center_area: 250_000 })]))
    == [70, 0]
  expect restate_with([
    :remeasured(Remeasurement { year: 2021, center_area: 1 }),
  ]) fails :store_larger_than_center(2021)
}

test "findings whose order would matter are refused" {
  class =
    Finding.reclassified(Reclassification { year: 2021, expense: "Cleaning", is_capped: false })
  expect restate_with([class, class]) fails :reclassified_twice(2021, "Cleaning")

  measure = Finding.remeasured(Remeasurement { year: 2021, occupancy: 90 })
  expect restate_with([measure, measure]) fails :remeasured_twice(2021)
}

// How much of its expense a finding takes out of the year's upkeep. None is all of it.
fn taken_out(finding: Finding) -> Amount? {
  match finding {
    :excluded(found) => found.amount
    :major_work(found) => found.amount
    :reclassified(_) | :remeasured(_) => 0
  }
}

test "a blank in any cell of any finding is refused, or takes out no other sum" (finding: Finding) {
  written = json.parse(json.encode(finding))
  for member in written.root().entries() {
    var blanked = written.tree()
    _ = blanked.put(member.name, :null)
    read = json.decode_strict<Finding>(blanked.json()) catch _ { continue }
    expect taken_out(read) == taken_out(finding)
  }
}

fn net_refund(given: Audit) -> Money { audit.restate(given).net_refund }

test "an expense is moved across the cap in its year and its base year, or in neither" {
  both = [set_capped(2022, "Taxes", true), set_capped(2023, "Taxes", true)]
  expect net_refund(roof(both)) == 81_562.50
  expect net_refund(roof([both[each(0, 1)]])) fails :cap_class_differs(2023, "Taxes", 2022)
}

test "it may be moved in one year if there's no cap, or that's a base year" {
  var given = roof([set_capped(2023, "Taxes", true)])
  if each(true, false) { given.lease.cap = none } else { given.lease.base_years = [2022, 2023] }
  expect net_refund(given) == 73_500
}

fn uncapped_repairs(found: [Finding]) -> Audit {
  var given = roof(found)
  given.years[1].expenses[1].is_capped = false
  given
}

test "a difference in the landlord's statements alone is accepted, and can be corrected" {
  fee_only = Reclassification { year: 2023, expense: "Repairs", bears_fee: false }
  expect net_refund(uncapped_repairs([])) == 73_500
  expect net_refund(uncapped_repairs([:reclassified(fee_only)])) == 73_500
  expect net_refund(uncapped_repairs([set_capped(2023, "Repairs", true)])) == 81_562.50
}

test "a finding that confirms such a difference is refused" {
  found = each(set_capped(2022, "Repairs", true), set_capped(2023, "Repairs", false))
  expect net_refund(uncapped_repairs([found])) fails :cap_class_differs(2023, "Repairs", 2022)
}

test "only expenses with the same name are compared" {
  var given = roof([set_capped(2023, "Property taxes", true)])
  given.years[1].expenses[3].name = "Property taxes"
  expect net_refund(given) == 134_062.50
}

test "a correction is accepted even if it equals the stated value" {
  (finding, refund) = each(
    (Finding.remeasured(Remeasurement { year: 2023, center_area: 250_000 }), Money(100_200)),
    (Finding.remeasured(Remeasurement { year: 2023, center_area: 200_000 }), Money(81_562.50)),
    (set_capped(2023, "Taxes", false), Money(81_562.50)),
  )

  expect net_refund(roof([finding])) == refund
}

// Whether a finding is accepted and changes nothing, in a year whose every figure and class depends
// on `is_small`.
fn is_ignored(finding: Finding, is_small: Bool) -> Bool {
  security = Expense {
    name: "Security",
    amount: 1_000_000,
    varies_with_occupancy: is_small,
    is_capped: is_small,
    bears_fee: is_small,
  }

  year = Statement {
    year: 2021,
    store_area: if is_small { 1 } else { 2 },
    center_area: if is_small { 4 } else { 16 },
    occupancy: if is_small { 50 } else { 100 },
    expenses: [security, variable("Cleaning", 1_000_000)],
  }

  given = Audit { lease: Lease { gross_up_to: 100 }, years: [year] }
  (audit.restate(Audit { ..given, findings: [finding] }) catch _ { return false })
    == audit.restate(given)
}

test "no correction is accepted that would be ignored whatever the landlord stated" (
  class: Reclassification,
  measure: Remeasurement,
) {
  for finding in [
    Finding.reclassified(Reclassification { ..class, year: 2021, expense: "Security" }),
    :remeasured(Remeasurement { ..measure, year: 2021 }),
  ] {
    expect not (is_ignored(finding, true) and is_ignored(finding, false))
  }
}
