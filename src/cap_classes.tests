// Findings that move an expense from one side of the cap to the other.
import ./audit { Audit }
import ./examples { closed_roof, roof }
import ./findings { Finding, Reclassification }
import ./lease { Cap, Lease }
import ./samples { credited, expense, net_refund, refunds, set_capped, statement, uncapped }

test "a cost that was kept outside the cap is brought under it" {
  terms = Lease { base_years: [2021], cap: Cap { kind: :cumulative, percent: 10 } }
  years = [
    statement(2021, [expense("Security", 1000)]),
    statement(2022, [uncapped("Security", 1500)]),
  ]

  found = Reclassification { year: 2022, expense: "Security", is_capped: true }
  expect refunds(audit.restate(Audit { lease: terms, years, findings: [:reclassified(found)] }))
    == [0, 100]
}

test "an expense is moved across the cap in its year and its base year, or in neither" {
  both = [set_capped(2022, "Taxes", true), set_capped(2023, "Taxes", true)]
  expect net_refund(roof(both)) == 81_562.50
  expect net_refund(roof([both[each(0, 1)]])) fails :cap_class_differs(2023, "Taxes", 2022)
}

test "an expense may be reclassified in one year if there's no cap, or that's a base year" {
  var given = roof([set_capped(2023, "Taxes", true)])
  if each(true, false) { given.lease.cap = none } else { given.lease.base_years = [2022, 2023] }
  expect net_refund(given) == 73_500
}

test "an expense's side of the cap is compared with its latest base year's" {
  var given = closed_roof()
  given.lease.cap = Cap { kind: :cumulative, percent: 5 }
  given.lease.base_years = [2021, 2022]
  given.findings.push(set_capped(2023, "Upkeep", false))
  expect audit.restate(given) fails :cap_class_differs(2023, "Upkeep", 2022)

  given.findings.push(set_capped(2022, "Upkeep", false))
  restatement = audit.restate(given)
  expect restatement.years[0].restated.costs.lines[0].expense.is_capped
  expect credited(given) == [0, 3750, 3750]
  expect refunds(restatement) == [0, 0, 0]
}

fn uncapped_repairs(found: [Finding]) -> Audit {
  var given = roof(found)
  given.years[1].expenses[1].is_capped = false
  given
}

test "a cap class that differs in the statements alone is accepted, and can be corrected" {
  fee_only = Reclassification { year: 2023, expense: "Repairs", bears_fee: false }
  expect net_refund(uncapped_repairs([])) == 73_500
  expect net_refund(uncapped_repairs([:reclassified(fee_only)])) == 73_500
  expect net_refund(uncapped_repairs([set_capped(2023, "Repairs", true)])) == 81_562.50
}

test "a finding that confirms a cap class which differs from the base year's is refused" {
  found = each(set_capped(2022, "Repairs", true), set_capped(2023, "Repairs", false))
  expect net_refund(uncapped_repairs([found])) fails :cap_class_differs(2023, "Repairs", 2022)
}

test "only expenses with the same name have their cap classes compared" {
  var given = roof([set_capped(2023, "Property taxes", true)])
  given.years[1].expenses[3].name = "Property taxes"
  expect net_refund(given) == 134_062.50
}
