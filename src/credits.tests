// The credit for a roof that was paid for in a closed year. Lists are for 2021, 2022 and 2023.
import ./audit { Audit }
import ./audit_cost { Payer }
import ./examples { closed_roof, roof }
import ./findings { Remeasurement }
import ./lease { AdminFee, AuditClause, Cap, Period }
import ./money { Amount }
import ./report
import ./samples {
  credited, excluded, expense, major_work, net_refund, outcome, refunds, shares, statement,
}

test "a roof that was paid for in a closed year isn't paid for again" {
  restatement = audit.restate(closed_roof())
  expect restatement.years.map(year => year.paid) == [100_000, 30_000, 31_500]
  expect shares(restatement) == [28_750, 33_750, 35_250]
  expect credited(closed_roof()) == [0, 3750, 3750]
  expect refunds(restatement) == [0, 0, 0]
  expect restatement.net_refund == 0 and restatement.audit_paid_by == :store
}

test "a closed year's roof isn't refunded, and its installments in the open years are credited" {
  years = [statement(2022, [expense("Roof", 300_000)]), statement(2023, [])]
  given = Audit { years, findings: [major_work(2022, "Roof", 20)], first_open_year: 2023 }
  expect refunds(audit.restate(Audit { ..given, first_open_year: none })) == [71_250, -3750]
  expect shares(audit.restate(given)) == [3750, 3750]
  expect refunds(audit.restate(given)) == [0, 0]
}

test "with no closed year, the roof is refunded and there's no credit" {
  given = Audit { ..closed_roof(), first_open_year: each(none, 2021) }
  expect credited(given) == [0, 0, 0]
  expect outcome(given) == (63_750, :landlord)
}

test "only a closed year's work is credited" {
  var given = closed_roof()
  given.years[1].expenses.push(expense("Paving", 40_000))
  given.findings.push(major_work(2022, "Paving", 4))
  restatement = audit.restate(given)
  expect shares(restatement) == [28_750, 36_250, 37_750]
  expect credited(given) == [0, 3750, 3750]
  expect refunds(restatement) == [0, 7500, -2500]
  expect outcome(given) == (5000, :landlord)
}

test "a credit follows its own year's corrected floor" {
  var given = closed_roof()
  given.findings.push(:remeasured(Remeasurement { year: 2023, center_area: 125 }))
  expect credited(given) == [0, 3750, 3000]
  expect outcome(given) == (6300, :landlord)
}

test "the credits end with the work's life" {
  var given = Audit { ..closed_roof(), findings: [major_work(2021, "Roof", 2)] }
  expect credited(given) == [0, 37_500, 0]
  expect refunds(audit.restate(given)) == [0, 0, 0]

  given.first_open_year = 2023
  printed = report.text(audit.restate(given))
  expect credited(given) == [0, 0, 0]
  expect not printed.contains("Credit") and printed.contains("\nNeither side owes the other.\n")
}

test "the fee on an installment is credited too" {
  var given = closed_roof()
  given.lease.admin_fee = AdminFee { percent: 10, on_major_works: true }
  expect credited(given) == [0, 4125, 4125]
  expect refunds(audit.restate(given)) == [0, 0, 0]
}

test "under a cap, the credit is what the installments add to the share and to later caps" {
  var given = closed_roof()
  given.lease.cap = Cap { kind: :year_over_year, percent: 5 }
  expect credited(given) == [0, 187.50, 196.88]
  expect refunds(audit.restate(given)) == [0, 0, 0]

  given.years[1].expenses[0].amount = 100_000
  expect credited(given) == [0, 3750, 3937.50]
  expect refunds(audit.restate(given)) == [0, 0, 0]
}

test "an uncapped roof is credited in full while the cap is reached" {
  var given = closed_roof()
  given.lease.cap = Cap { kind: :cumulative, percent: 5 }
  given.lease.admin_fee = AdminFee { percent: 10, on_major_works: true }
  given.years[0].expenses[1].is_capped = false
  expect shares(audit.restate(given)) == [31_625, 33_000, 34_375]
  expect credited(given) == [0, 4125, 4125]
  expect refunds(audit.restate(given)) == [0, 0, 0]

  given.years[0].expenses[1].bears_fee = false
  expect shares(audit.restate(given)) == [31_250, 32_625, 34_000]
  expect credited(given) == [0, 3750, 3750]
  expect refunds(audit.restate(given)) == [0, 0, 0]
}

test "a store that paid nothing for the roof has no credit" {
  var given = closed_roof()
  given.lease.pays_only_increases = true
  expect credited(given) == [0, 0, 0]
  expect outcome(given) == (-11_500, :store)
}

test "a store whose cap is reached with or without the installment has no credit" {
  given = Audit { ..roof(), first_open_year: 2023 }
  expect credited(given) == [0, 0]
  expect outcome(given) == (10_312.50, :landlord)
}

test "an installment that lowers a share, by raising an open base year, isn't charged back" {
  var given = closed_roof()
  given.lease = Lease { base_years: [2021, 2022], pays_only_increases: true }
  given.years[0].paid = 75_000
  given.years[2].expenses[0].amount = 280_000
  given.findings = [major_work(2021, "Roof", 2)]
  expect shares(audit.restate(given)) == [0, 0, 2500]  // 2023 would be 40,000 without it
  expect credited(given) == [0, 0, 0]
}

test "the credits stop when what the store overpaid in all the closed years runs out" {
  var given = closed_roof()
  given.years[0].paid = 33_750
  expect credited(given) == [0, 3750, 1250]
  expect outcome(given) == (-2500, :store)

  given.first_open_year = 2023
  expect credited(given) == [0, 0, 1250]
  expect outcome(given) == (-2500, :store)
}

test "a credit draws on an overpayment that had another cause" {
  var given = Audit { ..closed_roof(), first_open_year: 2023 }
  given.years[1].expenses.push(expense("Commissions", 8000))
  given.findings.push(excluded(2022, "Commissions"))
  given.years[0].paid = 28_750
  given.years[1].paid = 35_750
  expect credited(given) == [0, 0, 2000]
  expect net_refund(given) == -1750
}

test "a store that isn't ahead has no credit" {
  var given = closed_roof()
  given.years[0].paid = each(28_750, 20_000)
  expect credited(given) == [0, 0, 0]
  expect outcome(given) == (-7500, :store)
}

test "an installment doesn't hide an open year's overcharge from the audit clause" {
  var given = closed_roof()
  given.years[2].expenses.push(expense("Commissions", 24_000))
  given.findings.push(excluded(2023, "Commissions"))
  expect outcome(given) == (6000, :landlord)
}

test "the audit clause measures a refund against what was owed, less the credit" {
  (measured_over, paid, refund, payer) = each(
    (Period.any_year, Amount(32_500), Money(1000), Payer.landlord),
    (:any_year, 32_445, 945, :store),  // exactly 3% of 31,500
    (:all_years, 33_345.01, 1845.01, :landlord),
    (:all_years, 33_345, 1845, :store),  // exactly 3% of 61,500
  )

  var given = closed_roof()
  given.lease.audit_clause = AuditClause { landlord_pays_above: 3, measured_over }
  given.years[2].paid = paid
  expect outcome(given) == (refund, payer)
}
