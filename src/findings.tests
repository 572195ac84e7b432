import ./audit { Audit, Restatement }
import ./lease { Cap, Lease }
import ./samples { excluded, expense, refunds, statement, uncapped, variable }
import ./statements { Statement }

fn restate_with(found: [Finding]) -> Restatement {
  expenses = [expense("Cleaning", 1000), expense("Leasing commissions", 400)]
  audit.restate(Audit {
    years: [statement(2021, expenses), statement(2022, expenses)],
    findings: copy found,
  })
}

test "an excluded cost is refunded in its own year" {
  expect refunds(restate_with([])) == [0, 0]
  expect refunds(restate_with([excluded(2022, "Leasing commissions")])) == [0, 100]
}

test "several findings may each exclude a part of an expense" {
  restatement = restate_with([excluded(2021, "Cleaning", 100), excluded(2021, "Cleaning", 20)])
  line = restatement.years[0].restated.costs.lines[0]
  expect (line.recoverable, line.excluded) == (880, 120)
  expect refunds(restatement) == [30, 0]
}

test "no cent is excluded twice" {
  expect restate_with([
    excluded(2021, "Cleaning"),
    excluded(2021, "Cleaning", 0.01),
  ]) fails :findings_exceed_expense(2021, "Cleaning")
}

test "a finding that matches nothing is refused" {
  expect restate_with([excluded(2020, "Cleaning")]) fails :unknown_year(2020)
  expect restate_with([excluded(2021, "cleaning")]) fails :unknown_expense(2021, "cleaning")
}

test "a fixed cost that was grossed up as a variable one is refunded" {
  years = [Statement { ..statement(2021, [variable("Insurance", 800)]), occupancy: 80 }]
  found = Reclassification { year: 2021, expense: "Insurance", varies_with_occupancy: false }
  given = Audit { lease: Lease { gross_up_to: 100 }, years, findings: [:reclassified(found)] }
  expect refunds(audit.restate(given)) == [50]
}

test "a cost that was kept outside the cap is brought under it" {
  terms = Lease { base_years: [2021], cap: Cap { kind: :cumulative, percent: 10 } }
  years = [
    statement(2021, [expense("Security", 1000)]),
    statement(2022, [uncapped("Security", 1500)]),
  ]

  found = Reclassification { year: 2022, expense: "Security", is_capped: true }
  expect refunds(audit.restate(Audit { lease: terms, years, findings: [:reclassified(found)] }))
    == [0, 100]
}

test "a corrected floor area changes the share for its own year" {
  expect refunds(restate_with([:remeasured(Remeasurement { year: 2021, center_area: 250_000 })]))
    == [70, 0]
  expect restate_with([
    :remeasured(Remeasurement { year: 2021, center_area: 1 }),
  ]) fails :store_larger_than_center(2021)
}

test "findings whose order would matter are refused" {
  class =
    Finding.reclassified(Reclassification { year: 2021, expense: "Cleaning", is_capped: false })
  expect restate_with([class, class]) fails :reclassified_twice(2021, "Cleaning")

  measure = Finding.remeasured(Remeasurement { year: 2021, occupancy: 90 })
  expect restate_with([measure, measure]) fails :remeasured_twice(2021)
}
