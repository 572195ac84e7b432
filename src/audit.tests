import ./lease { AuditClause, CapKind, Period }
import ./samples { expense, major_work, refunds, shares, statement, uncapped, variable }

test "the store pays its share by floor area, to the nearest cent" {
  years = [
    statement(2021, [expense("Cleaning", 600), expense("Taxes", 400.01)]),
    statement(2022, [expense("Cleaning", 1000.02)]),
    statement(2023, []),
  ]

  expect shares(restate(Audit { years })) == [250, 250.01, 0]
}

test "a refund is what was paid less the share, and may be negative" {
  years = [
    Statement { ..statement(2021, [expense("Cleaning", 1000)]), paid: 300 },
    Statement { ..statement(2022, [expense("Cleaning", 1000)]), paid: 230 },
    statement(2023, [expense("Cleaning", 1000)]),
  ]

  restatement = restate(Audit { years })
  expect refunds(restatement) == [50, -20, 0]
  expect restatement.net_refund == 30
}

test "years may come in any order, but each once and with no gap" {
  restatement = restate(Audit { years: [statement(2022, []), statement(2021, [])] })
  expect restatement.years.map(year => year.year) == [2021, 2022]

  expect restate(Audit { years: [] }) fails :no_years
  expect restate(Audit { years: [statement(2021, []), statement(2021, [])] }) fails :repeated_year(
    2021
  )
  expect restate(Audit { years: [statement(2023, []), statement(2021, [])] }) fails :missing_year(
    2022
  )
}

test "a statement that contradicts itself is refused" {
  twice = statement(2021, [expense("Roof", 1), expense("Roof", 2)])
  expect restate(Audit { years: [twice] }) fails :repeated_expense(2021, "Roof")

  swapped = Statement { ..statement(2021, []), store_area: 200_000.01 }
  expect restate(Audit { years: [swapped] }) fails :store_larger_than_center(2021)
}

test "a total that can't be counted is refused" {
  largest = expense("Roof", Money.units(Int.max_value()))
  expect restate(Audit { years: [statement(2021, [largest])] }).net_refund == 0
  expect restate(Audit {
    years: [statement(2021, [largest, expense("Paint", 0.01)])],
  }) fails :too_large
}

// The proofs let any audit past 64 bits of cents be refused, so only these tests say which are.
test "a sum across the cap, or across the years, is refused only once it can't be counted" {
  most = Money.units(Int.max_value() - 1)
  for last in [Amount(0.01), 0.02] {
    one_year = [statement(2021, [expense("Roof", most), uncapped("Taxes", last)])]
    two_years = [
      Statement { ..statement(2021, []), paid: most },
      Statement { ..statement(2022, []), paid: last },
    ]

    if last == 0.01 {
      expect shares(restate(Audit { years: one_year })) == [23_058_430_092_136_939.52]
      expect restate(Audit { years: two_years }).net_refund == most + last
    } else {
      expect restate(Audit { years: one_year }) fails :too_large
      expect restate(Audit { years: two_years }) fails :too_large
    }
  }
}

fn half_empty(cents: Int) -> Audit {
  year = Statement { ..statement(2021, [variable("Cleaning", Money.units(cents))]), occupancy: 50 }
  Audit { lease: Lease { gross_up_to: 100 }, years: [year] }
}

test "so is a cost that's adjusted for vacancies" {
  half = Int.max_value() / 2
  expect restate(half_empty(half)).years[0].restated.shared.units == 2 * half
  expect restate(half_empty(half + 1)) fails :too_large
}

test "a huge audit is exact, though the products on the way don't fit in 64 bits" {
  terms = Lease {
    base_years: [2021],
    cap: Cap { kind: each(CapKind.all), percent: 2.5 },
    audit_clause: AuditClause { landlord_pays_above: 97.5308, measured_over: each(Period.all) },
  }

  years = [2021, 2022].map(year => statement(year, [expense("Roof", 32_000_000_000_000_000)]))
  restatement = restate(Audit { lease: terms, years, findings: [major_work(2021, "Roof", 2)] })
  expect refunds(restatement) == [4_000_000_000_000_000, 3_900_000_000_000_000]
  expect restatement.audit_paid_by == :landlord
}

test "any audit at all is restated or refused, without a panic" (given: Audit) {
  _ = restate(given) catch _ { return }
}

test "so is any one year, with figures of any size" (terms: Lease, given: Statement) {
  _ = restate(Audit {
    lease: Lease { ..terms, base_years: [given.year] },
    years: [given],
  }) catch _ {
    return
  }
}
