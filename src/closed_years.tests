// Years that are too late to dispute. Lists are for 2021, 2022 and 2023.
import time { Year }
import ./audit { Audit, restate }
import ./examples { closed_commissions }
import ./lease { AdminFee, AuditClause }
import ./samples { excluded, outcome, refunds, shares }

fn open_from(first_open_year: Year) -> Audit { Audit { ..closed_commissions(), first_open_year } }

fn all_open(given: Audit) -> Audit { Audit { ..given, first_open_year: none } }

test "a closed year has no refund, but its finding still resets the later caps" {
  restatement = restate(closed_commissions())
  expect restatement.years.map(year => year.is_closed) == [true, false, false]
  expect restatement.years.map(year => year.paid) == [30_000, 30_000, 31_500]
  expect shares(restatement) == [25_000, 26_250, 27_562.50]
  expect restatement.years.map(year => year.restated.cap) == [none, 105_000, 110_250]
  expect refunds(restatement) == [0, 3750, 3937.50]
  expect outcome(closed_commissions()) == (7687.50, :landlord)
  expect outcome(open_from(2023)) == (3937.50, :landlord)
}

test "no year is closed if the first is open, or there's no first_open_year" {
  restatement = restate(all_open(closed_commissions()))
  expect restatement.years.all(year => not year.is_closed)
  expect refunds(restatement) == [5000, 3750, 3937.50]
  expect restatement.net_refund == 12_687.50
  expect restate(open_from(2021)) == restatement
}

test "a closed year's overcharge doesn't make the landlord pay for the audit" {
  var given = closed_commissions()
  given.lease.cap = none
  expect refunds(restate(given)) == [0, 0, 0]
  expect outcome(given) == (0, :store)
  expect outcome(all_open(given)) == (5000, :landlord)
}

test "all_years measures the overcharge against the open years alone" {
  var given = Audit { ..closed_commissions(), findings: [] }
  given.lease.cap = none
  given.lease.audit_clause = AuditClause { landlord_pays_above: 3, measured_over: :all_years }
  given.years[2].paid = 33_500
  expect outcome(given) == (2000, :landlord)
  expect outcome(all_open(given)) == (2000, :store)
}

test "the store doesn't make up what it underpaid in a closed year" {
  var given = Audit { ..closed_commissions(), findings: [] }
  given.lease.cap = none
  given.years[0].paid = 20_000
  given.years[2].paid = 32_000
  expect refunds(restate(given)) == [0, 0, 500]
  expect outcome(given) == (500, :store)
  expect restate(all_open(given)).net_refund == -9500
}

test "a closed base year that's corrected makes an open year's increase larger" {
  var given = open_from(2023)
  given.lease.pays_only_increases = true
  restatement = restate(given)
  expect restatement.years.map(year => year.paid) == [0, 0, 1500]
  expect shares(restatement) == [0, 1250, 2562.50]
  expect refunds(restatement) == [0, 0, -1062.50]
  expect outcome(given) == (-1062.50, :store)
}

test "a closed year's fee is restated for the later caps, and isn't refunded" {
  var given = closed_commissions()
  given.lease.admin_fee = AdminFee { percent: 10 }
  expect refunds(restate(given)) == [0, 4125, 4331.25]
  expect restate(given).net_refund == 8456.25
}

test "a first_open_year that isn't among the years is refused" {
  year = each(0, 2020, 2024, 9999)
  expect restate(open_from(year)) fails :unknown_first_open_year(year)
}

test "a closed year's findings are still checked" {
  var given = closed_commissions()
  given.findings.push(excluded(2021, "Parking"))
  expect restate(given) fails :unknown_expense(2021, "Parking")
}
