// The administrative fee. The pairs of figures are for 2022 and 2023.
import time { Year }
import ./audit { Audit, Restatement }
import ./audit_cost { Payer }
import ./examples { roof_with_fee }
import ./findings { Finding, Reclassification }
import ./lease { AdminFee, AuditClause, Cap, Lease }
import ./money { Amount, Money, Percent }
import ./samples { expense, major_work, outcome, refunds, shares, statement, uncapped }
import ./statements { Statement }

fn fee_on_works() -> Audit {
  var given = roof_with_fee()
  given.lease.admin_fee = AdminFee { percent: 10, on_major_works: true }
  given
}

fn free_of_fee(year: Year, name: Str) -> Finding {
  :reclassified(Reclassification { year, expense: name, bears_fee: false })
}

fn fees(restatement: Restatement) -> List<Amount> {
  restatement.years.map(year => year.restated.costs.fee)
}

test "the fee falls when a roof is spread or a cost is excluded" {
  restatement = audit.restate(roof_with_fee())
  years = restatement.years
  expect years.map(year => year.stated.costs.fee) == [44_000, 20_400]
  expect years.map(year => year.stated.store_share) == [171_000, 108_600]
  expect years.map(year => year.restated.costs.fee_bearing) == [140_000, 180_000]
  expect fees(restatement) == [14_000, 18_000]
  expect years.map(year => year.restated.costs.capped) == [169_000, 213_000]
  expect years[1].restated.cap == 177_450
  expect refunds(restatement) == [78_750, 11_737.50]
  expect restatement.net_refund == 90_487.50 and restatement.audit_paid_by == :landlord
}

test "with on_major_works, each installment bears the fee, including the first" {
  restatement = audit.restate(fee_on_works())
  expect fees(restatement) == [15_500, 19_500]
  expect restatement.years[1].restated.cap == 179_025
  expect refunds(restatement) == [78_375, 11_343.75]
}

test "an installment bears the fee only if its expense does, as corrected, in the work's year" {
  var given = fee_on_works()
  given.findings.push(free_of_fee(2022, "Repairs"))
  restatement = audit.restate(given)
  expect fees(restatement) == [10_000, 18_000]
  expect refunds(restatement) == [79_750, 12_787.50]

  var later = fee_on_works()
  later.findings.push(free_of_fee(2023, "Repairs"))
  expect fees(audit.restate(later)) == [15_500, 12_500]
}

test "a work with a life of one year only bears the fee with on_major_works" {
  on_major_works = each(false, true)
  restatement = audit.restate(Audit {
    lease: Lease { admin_fee: AdminFee { percent: 10, on_major_works } },
    years: [statement(2021, [expense("Roof", 1000)]), statement(2022, [])],
    findings: [major_work(2021, "Roof", 1)],
  })

  expect fees(restatement) == [if on_major_works { 100 } else { 0 }, 0]
}

test "the fee is no part of any line" {
  given = each(roof_with_fee(), fee_on_works())
  without = Audit { ..given, lease: Lease { ..given.lease, admin_fee: none } }
  expect audit.restate(given).years.map(year => year.restated.costs.lines)
    == audit.restate(without).years.map(year => year.restated.costs.lines)
}

test "the fee counts in the base year" {
  var given = roof_with_fee()
  given.lease.pays_only_increases = true
  restatement = audit.restate(given)
  expect restatement.years.map(year => year.stated.store_share) == [0, 0]
  expect shares(restatement) == [0, 4612.50]
  expect restatement.net_refund == -4612.50 and restatement.audit_paid_by == :store
}

test "the stated fee is at the billed rate, and the restated fee at the lease's" {
  var given = roof_with_fee()
  given.years[1].fee_percent = 15
  for edit cost in given.years[1].expenses { cost.bears_fee = true }
  year = audit.restate(given).years[1]
  expect (year.stated.costs.fee, year.stated.store_share) == (62_100, 119_025)
  expect (year.restated.costs.fee, year.restated.costs.uncapped) == (39_000, 231_000)
  expect year.refund == 16_912.50

  given.findings.push(free_of_fee(2023, "Taxes"))
  corrected = audit.restate(given).years[1]
  expect corrected.stated == year.stated
  expect (corrected.restated.costs.fee, corrected.refund) == (18_000, 22_162.50)
}

// The refund and the payer for a year of 100,000 that has no findings.
fn outcome_of_billed_rate(percent: Percent, fee_percent: Percent) -> (Money, Payer) {
  outcome(Audit {
    lease: Lease {
      admin_fee: AdminFee { percent },
      audit_clause: AuditClause { landlord_pays_above: 3 },
    },
    years: [
      Statement {
        year: 2021,
        store_area: 25,
        center_area: 100,
        occupancy: 100,
        expenses: [expense("Upkeep", 100_000)],
        fee_percent,
      },
    ],
  })
}

test outcome_of_billed_rate {
  10, 15 => (1250, :landlord)
  10, 13 => (750, :store)
  10, 5  => (-1250, :store)
  10, 0  => (-2500, :store)
  0, 10  => (2500, :landlord)
}

test "the fee is rounded down once on each side of the cap" {
  expenses = [expense("Cleaning", 100.05), expense("Repairs", 100.05), uncapped("Taxes", 100.06)]
  lease = Lease { admin_fee: AdminFee { percent: 15 } }
  charge = audit.restate(Audit { lease, years: [statement(2021, expenses)] }).years[0].restated
  expect (charge.costs.fee, charge.costs.capped, charge.costs.uncapped) == (45.01, 230.11, 115.06)
  expect charge.store_share == 86.29
}
