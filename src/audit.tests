import ./examples { closed_commissions }
import ./lease { AdminFee, AuditClause, CapKind, Period }
import ./samples {
  excluded, expense, major_work, outcome, refunds, shares, statement, uncapped, variable,
}

test "the store pays its share by floor area, to the nearest cent" {
  years = [
    statement(2021, [expense("Cleaning", 600), expense("Taxes", 400.01)]),
    statement(2022, [expense("Cleaning", 1000.02)]),
    statement(2023, []),
  ]

  expect shares(restate(Audit { years })) == [250, 250.01, 0]
}

test "a refund is what was paid less the share, and may be negative" {
  years = [
    Statement { ..statement(2021, [expense("Cleaning", 1000)]), paid: 300 },
    Statement { ..statement(2022, [expense("Cleaning", 1000)]), paid: 230 },
    statement(2023, [expense("Cleaning", 1000)]),
  ]

  restatement = restate(Audit { years })
  expect refunds(restatement) == [50, -20, 0]
  expect restatement.net_refund == 30
}

test "years may come in any order, but each once and with no gap" {
  restatement = restate(Audit { years: [statement(2022, []), statement(2021, [])] })
  expect restatement.years.map(year => year.year) == [2021, 2022]

  expect restate(Audit { years: [] }) fails :no_years
  expect restate(Audit { years: [statement(2021, []), statement(2021, [])] }) fails :repeated_year(
    2021
  )
  expect restate(Audit { years: [statement(2023, []), statement(2021, [])] }) fails :missing_year(
    2022
  )
}

test "a statement that contradicts itself is refused" {
  twice = statement(2021, [expense("Roof", 1), expense("Roof", 2)])
  expect restate(Audit { years: [twice] }) fails :repeated_expense(2021, "Roof")

  swapped = Statement { ..statement(2021, []), store_area: 200_000.01 }
  expect restate(Audit { years: [swapped] }) fails :store_larger_than_center(2021)
}

test "a total that can't be counted is refused" {
  largest = expense("Roof", Money.units(Int.max_value()))
  expect restate(Audit { years: [statement(2021, [largest])] }).net_refund == 0
  expect restate(Audit {
    years: [statement(2021, [largest, expense("Paint", 0.01)])],
  }) fails :too_large
}

// The proofs let any audit past 64 bits of cents be refused, so only these tests say which are.
test "a sum across the cap, or across the years, is refused only once it can't be counted" {
  most = Money.units(Int.max_value() - 1)
  for last in [Amount(0.01), 0.02] {
    one_year = [statement(2021, [expense("Roof", most), uncapped("Taxes", last)])]
    two_years = [
      Statement { ..statement(2021, []), paid: most },
      Statement { ..statement(2022, []), paid: last },
    ]

    if last == 0.01 {
      expect shares(restate(Audit { years: one_year })) == [23_058_430_092_136_939.52]
      expect restate(Audit { years: two_years }).net_refund == most + last
    } else {
      expect restate(Audit { years: one_year }) fails :too_large
      expect restate(Audit { years: two_years }) fails :too_large
    }
  }
}

fn half_empty(cents: Int) -> Audit {
  year = Statement { ..statement(2021, [variable("Cleaning", Money.units(cents))]), occupancy: 50 }
  Audit { lease: Lease { gross_up_to: 100 }, years: [year] }
}

test "so is a cost that's adjusted for vacancies" {
  half = Int.max_value() / 2
  expect restate(half_empty(half)).years[0].restated.shared.units == 2 * half
  expect restate(half_empty(half + 1)) fails :too_large
}

test "a huge audit is exact, though the products on the way don't fit in 64 bits" {
  terms = Lease {
    base_years: [2021],
    cap: Cap { kind: each(CapKind.all), percent: 2.5 },
    audit_clause: AuditClause { landlord_pays_above: 97.5308, measured_over: each(Period.all) },
  }

  years = [2021, 2022].map(year => statement(year, [expense("Roof", 32_000_000_000_000_000)]))
  restatement = restate(Audit { lease: terms, years, findings: [major_work(2021, "Roof", 2)] })
  expect refunds(restatement) == [4_000_000_000_000_000, 3_900_000_000_000_000]
  expect restatement.audit_paid_by == :landlord
}

test "any audit at all is restated or refused, without a panic" (given: Audit) {
  _ = restate(given) catch _ { return }
}

test "so is any one year, with figures of any size" (terms: Lease, given: Statement) {
  _ = restate(Audit {
    lease: Lease { ..terms, base_years: [given.year] },
    years: [given],
  }) catch _ {
    return
  }
}

fn open_from(first_open_year: Year) -> Audit { Audit { ..closed_commissions(), first_open_year } }

fn all_open(given: Audit) -> Audit { Audit { ..given, first_open_year: none } }

test "a closed year has no refund, but its finding still resets the later caps" {
  restatement = restate(closed_commissions())
  expect restatement.years.map(year => year.is_closed) == [true, false, false]
  expect restatement.years.map(year => year.paid) == [30_000, 30_000, 31_500]
  expect shares(restatement) == [25_000, 26_250, 27_562.50]
  expect restatement.years.map(year => year.restated.cap) == [none, 105_000, 110_250]
  expect refunds(restatement) == [0, 3750, 3937.50]
  expect outcome(closed_commissions()) == (7687.50, :landlord)
  expect outcome(open_from(2023)) == (3937.50, :landlord)
}

test "no year is closed if the first is open, or there's no first_open_year" {
  restatement = restate(all_open(closed_commissions()))
  expect restatement.years.all(year => not year.is_closed)
  expect refunds(restatement) == [5000, 3750, 3937.50]
  expect restatement.net_refund == 12_687.50
  expect restate(open_from(2021)) == restatement
}

test "a closed year's overcharge doesn't make the landlord pay for the audit" {
  var given = closed_commissions()
  given.lease.cap = none
  expect refunds(restate(given)) == [0, 0, 0]
  expect outcome(given) == (0, :store)
  expect outcome(all_open(given)) == (5000, :landlord)
}

test "all_years measures the overcharge against the open years alone" {
  var given = Audit { ..closed_commissions(), findings: [] }
  given.lease.cap = none
  given.lease.audit_clause = AuditClause { landlord_pays_above: 3, measured_over: :all_years }
  given.years[2].paid = 33_500
  expect outcome(given) == (2000, :landlord)
  expect outcome(all_open(given)) == (2000, :store)
}

test "the store doesn't make up what it underpaid in a closed year" {
  var given = Audit { ..closed_commissions(), findings: [] }
  given.lease.cap = none
  given.years[0].paid = 20_000
  given.years[2].paid = 32_000
  expect refunds(restate(given)) == [0, 0, 500]
  expect outcome(given) == (500, :store)
  expect restate(all_open(given)).net_refund == -9500
}

test "a closed base year that's corrected makes an open year's increase larger" {
  var given = open_from(2023)
  given.lease.pays_only_increases = true
  restatement = restate(given)
  expect restatement.years.map(year => year.paid) == [0, 0, 1500]
  expect shares(restatement) == [0, 1250, 2562.50]
  expect refunds(restatement) == [0, 0, -1062.50]
  expect outcome(given) == (-1062.50, :store)
}

test "a closed year's fee is restated for the later caps, and isn't refunded" {
  var given = closed_commissions()
  given.lease.admin_fee = AdminFee { percent: 10 }
  expect refunds(restate(given)) == [0, 4125, 4331.25]
  expect restate(given).net_refund == 8456.25
}

test "a first_open_year that isn't among the years is refused" {
  year = each(0, 2020, 2024, 9999)
  expect restate(open_from(year)) fails :unknown_first_open_year(year)
}

test "a closed year's findings are still checked" {
  var given = closed_commissions()
  given.findings.push(excluded(2021, "Parking"))
  expect restate(given) fails :unknown_expense(2021, "Parking")
}

test "a closed year's roof isn't refunded, and its installments in the open years are credited" {
  years = [statement(2022, [expense("Roof", 300_000)]), statement(2023, [])]
  given = Audit { years, findings: [major_work(2022, "Roof", 20)], first_open_year: 2023 }
  expect refunds(restate(all_open(given))) == [71_250, -3750]
  expect shares(restate(given)) == [3750, 3750]
  expect refunds(restate(given)) == [0, 0]
}

test "a closed year's payment is no part of a total that could be too large" {
  years = [2021, 2022].map(year => Statement {
    ..statement(year, []),
    paid: Money.units(Int.max_value()),
  })

  expect restate(Audit { years }) fails :too_large
  expect restate(Audit { years, first_open_year: 2022 }).net_refund.units == Int.max_value()
}
