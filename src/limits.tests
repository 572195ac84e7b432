// Figures near 64 bits of cents. The proofs let any audit past that size be refused, so only these
// tests say which are.
import ./audit { Audit, restate }
import ./examples { closed_roof }
import ./lease { AdminFee, AuditClause, Cap, CapKind, Lease, Period }
import ./money { Amount, Money }
import ./samples { credited, expense, major_work, refunds, shares, statement, uncapped, variable }
import ./statements { Statement }

test "a total that can't be counted is refused" {
  largest = expense("Roof", Money.units(Int.max_value()))
  expect restate(Audit { years: [statement(2021, [largest])] }).net_refund == 0
  expect restate(Audit {
    years: [statement(2021, [largest, expense("Paint", 0.01)])],
  }) fails :too_large
}

test "a sum across the cap, or across the years, is refused only once it can't be counted" {
  most = Money.units(Int.max_value() - 1)
  for last in [Amount(0.01), 0.02] {
    one_year = [statement(2021, [expense("Roof", most), uncapped("Taxes", last)])]
    two_years = [
      Statement { ..statement(2021, []), paid: most },
      Statement { ..statement(2022, []), paid: last },
    ]

    if last == 0.01 {
      expect shares(restate(Audit { years: one_year })) == [23_058_430_092_136_939.52]
      expect restate(Audit { years: two_years }).net_refund == most + last
    } else {
      expect restate(Audit { years: one_year }) fails :too_large
      expect restate(Audit { years: two_years }) fails :too_large
    }
  }
}

fn half_empty(cents: Int) -> Audit {
  year = Statement { ..statement(2021, [variable("Cleaning", Money.units(cents))]), occupancy: 50 }
  Audit { lease: Lease { gross_up_to: 100 }, years: [year] }
}

test "a cost that's adjusted for vacancies is refused only once it can't be counted" {
  half = Int.max_value() / 2
  expect restate(half_empty(half)).years[0].restated.shared.units == 2 * half
  expect restate(half_empty(half + 1)) fails :too_large
}

fn doubled_by_fee(cents: Int) -> Audit {
  years = [statement(2021, [expense("Cleaning", Money.units(cents))])]
  Audit { lease: Lease { admin_fee: AdminFee { percent: 100 } }, years }
}

test "costs are refused once they can't be counted with their fee" {
  half = Int.max_value() / 2
  expect restate(doubled_by_fee(half)).years[0].restated.shared.units == 2 * half
  expect restate(doubled_by_fee(half + 1)) fails :too_large
}

test "without a fee, the costs that would bear one aren't added up, so they can't be too large" {
  most = Money.units(Int.max_value())
  lease = Lease { base_years: [2021], cap: Cap { kind: :cumulative, percent: 5 } }
  years = [statement(2021, []), statement(2022, [expense("Roof", most), uncapped("Taxes", 400)])]
  expect shares(restate(Audit { lease, years })) == [0, 100]
}

test "a closed year's payment is no part of a total that could be too large" {
  years = [2021, 2022].map(year => Statement {
    ..statement(year, []),
    paid: Money.units(Int.max_value()),
  })

  expect restate(Audit { years }) fails :too_large
  expect restate(Audit { years, first_open_year: 2022 }).net_refund.units == Int.max_value()
}

test "the store may be ahead by more than 64 bits of cents" {
  var given = Audit { ..closed_roof(), first_open_year: 2023 }
  for edit year in given.years[..2] { year.paid = Money.units(Int.max_value()) }
  expect credited(given) == [0, 0, 3750]
}

test "a huge audit is exact, though the products on the way don't fit in 64 bits" {
  terms = Lease {
    base_years: [2021],
    cap: Cap { kind: each(CapKind.all), percent: 2.5 },
    audit_clause: AuditClause { landlord_pays_above: 97.5308, measured_over: each(Period.all) },
  }

  years = [2021, 2022].map(year => statement(year, [expense("Roof", 32_000_000_000_000_000)]))
  restatement = restate(Audit { lease: terms, years, findings: [major_work(2021, "Roof", 2)] })
  expect refunds(restatement) == [4_000_000_000_000_000, 3_900_000_000_000_000]
  expect restatement.audit_paid_by == :landlord
}
