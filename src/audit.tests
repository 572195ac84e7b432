import ./examples { roof }
import ./findings { Remeasurement }
import ./samples { excluded, expense, refunds, set_capped, shares, statement }

test "the store pays its share by floor area, to the nearest cent" {
  years = [
    statement(2021, [expense("Cleaning", 600), expense("Taxes", 400.01)]),
    statement(2022, [expense("Cleaning", 1000.02)]),
    statement(2023, []),
  ]

  expect shares(restate(Audit { years })) == [250, 250.01, 0]
}

test "a refund is what was paid less the share, and may be negative" {
  years = [
    Statement { ..statement(2021, [expense("Cleaning", 1000)]), paid: 300 },
    Statement { ..statement(2022, [expense("Cleaning", 1000)]), paid: 230 },
    statement(2023, [expense("Cleaning", 1000)]),
  ]

  restatement = restate(Audit { years })
  expect refunds(restatement) == [50, -20, 0]
  expect restatement.net_refund == 30
}

test "years may come in any order, but each once and with no gap" {
  restatement = restate(Audit { years: [statement(2022, []), statement(2021, [])] })
  expect restatement.years.map(year => year.year) == [2021, 2022]

  expect restate(Audit { years: [] }) fails :no_years
  expect restate(Audit { years: [statement(2021, []), statement(2021, [])] }) fails :repeated_year(
    2021
  )
  expect restate(Audit { years: [statement(2023, []), statement(2021, [])] }) fails :missing_year(
    2022
  )
}

test "a statement that contradicts itself is refused" {
  twice = statement(2021, [expense("Roof", 1), expense("Roof", 2)])
  expect restate(Audit { years: [twice] }) fails :repeated_expense(2021, "Roof")

  swapped = Statement { ..statement(2021, []), store_area: 200_000.01 }
  expect restate(Audit { years: [swapped] }) fails :store_larger_than_center(2021)
}

test "of several mistakes, the one that's checked first is named" {
  var given = roof([excluded(2023, "Parking")])
  given.lease.gross_up_to = 0.95
  given.years[1].fee_percent = 10
  given.first_open_year = 2030
  given.findings.insert(0, set_capped(2023, "Taxes", true))
  given.findings.insert(1, :remeasured(Remeasurement { year: 2023, occupancy: 20 }))
  expect restate(given) fails :fraction_for_percent(:gross_up_to)

  given.lease.gross_up_to = 95
  expect restate(given) fails :fee_percent_without_admin_fee(2023)

  given.years[1].fee_percent = none
  expect restate(given) fails :unknown_first_open_year(2030)

  given.first_open_year = none
  expect restate(given) fails :unknown_expense(2023, "Parking")

  _ = given.findings.pop()
  expect restate(given) fails :occupancy_below_store(2023)

  _ = given.findings.remove(1)
  expect restate(given) fails :cap_class_differs(2023, "Taxes", 2022)

  _ = given.findings.remove(0)
  expect given == roof()
}

test "any audit at all is restated or refused, without a panic" (given: Audit) {
  _ = restate(given) catch _ { return }
}

test "any one year, with figures of any size, is restated or refused without a panic" (
  terms: Lease,
  given: Statement,
) {
  _ = restate(Audit {
    lease: Lease { ..terms, base_years: [given.year] },
    years: [given],
  }) catch _ {
    return
  }
}
