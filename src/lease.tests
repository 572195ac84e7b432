import ./audit { Audit }
import ./examples { roof }
import ./samples { excluded, refunds }

// The roof, whose own rates are the defaults.
fn with_rates(gross_up_to: Percent = 95, cap: Percent = 5, threshold: Percent = 3) -> Audit {
  var given = roof()
  given.lease.gross_up_to = gross_up_to
  given.lease.cap = Cap { kind: :year_over_year, percent: cap }
  given.lease.audit_clause = AuditClause { landlord_pays_above: threshold }
  given
}

test "a gross_up_to above 0 and no more than 1 is refused" {
  expect audit.restate(with_rates(each(0.95, 1, 0.0001))) fails :fraction_for_percent(:gross_up_to)
}

test "a gross_up_to of 0, or above 1, is taken as written" {
  restatement = audit.restate(with_rates(each(0, 1.0001)))
  expect refunds(restatement) == [71_250, 15_562.50]
  expect restatement.audit_paid_by == :landlord
}

test "a cap above 0 and below 0.5 is refused, even if no year is capped" {
  var given = roof()
  given.lease.cap = Cap { kind: each(CapKind.all), percent: each(0.05, 0.0001, 0.4999) }
  expect audit.restate(given) fails :fraction_for_percent(:cap)

  given.years.retain(statement => statement.year != 2023)
  given.findings.retain(finding => finding.year() != 2023)
  expect audit.restate(given) fails :fraction_for_percent(:cap)
}

test "a cap of 0 or 0.5 is taken as written" {
  frozen = audit.restate(with_rates(cap: 0))
  expect frozen.years[1].restated.cap == 155_000 and frozen.net_refund == 83_500

  least = audit.restate(with_rates(cap: 0.5))
  expect least.years[1].restated.cap == 155_775 and least.net_refund == 83_306.25
}

// The landlord overcharged by just under 1% in 2023.
fn small_overcharge(landlord_pays_above: Percent, measured_over: Period = :any_year) -> Audit {
  var given = roof()
  given.lease.audit_clause = AuditClause { landlord_pays_above, measured_over }
  given.findings = [excluded(2023, "Leasing commissions", 4000)]
  given
}

test "a threshold above 0 and below 0.5 is refused" {
  given = small_overcharge(each(0.03, 0.0001, 0.4999), each(Period.all))
  expect audit.restate(given) fails :fraction_for_percent(:landlord_pays_above)
}

test "a threshold of 0, or from 0.5 up, is taken as written" {
  below = audit.restate(small_overcharge(each(0, 0.5)))
  expect below.net_refund == 1000 and below.audit_paid_by == :landlord

  above = audit.restate(small_overcharge(each(1, 3)))
  expect above.net_refund == 1000 and above.audit_paid_by == :store
}

test "of several rates that look like fractions, the first is named" {
  expect audit.restate(with_rates(0.95, 0.05, 0.03)) fails :fraction_for_percent(:gross_up_to)
  expect audit.restate(with_rates(0.95, 0.05, 3)) fails :fraction_for_percent(:gross_up_to)
  expect audit.restate(with_rates(0.95, 5, 0.03)) fails :fraction_for_percent(:gross_up_to)
  expect audit.restate(with_rates(95, 0.05, 0.03)) fails :fraction_for_percent(:cap)
}

fn with_fee(take given: Audit, percent: Percent) -> Audit {
  Audit { ..given, lease: Lease { ..given.lease, admin_fee: AdminFee { percent } } }
}

test "an admin_fee above 0 and below 0.5 is refused, after the lease's other terms" {
  fee: Percent = each(0.1, 0.0001, 0.4999)
  expect audit.restate(with_fee(roof(), fee)) fails :fraction_for_percent(:admin_fee)
  expect audit.restate(with_fee(with_rates(0.95), fee)) fails :fraction_for_percent(:gross_up_to)
  expect audit.restate(with_fee(with_rates(cap: 0.05), fee)) fails :fraction_for_percent(:cap)
  expect audit.restate(with_fee(with_rates(threshold: 0.03), fee)) fails :fraction_for_percent(
    :landlord_pays_above
  )
}

test "a fee_percent above 0 and below 0.5 is refused, even if what the store paid is given" {
  var given = with_fee(roof(), 10)
  given.years[1].fee_percent = Percent(each(0.15, 0.0001, 0.4999))
  expect audit.restate(given) fails :fraction_for_fee_percent(2023)

  given.years[1].paid = 100_000
  expect audit.restate(given) fails :fraction_for_fee_percent(2023)
}

test "an admin_fee or a fee_percent of 0, or from 0.5 up, is taken as written" {
  var given = with_fee(roof(), 0.5)
  given.years[1].fee_percent = 0
  expect audit.restate(given).years.map(year => year.stated.costs.fee) == [3200, 0]

  given = with_fee(roof(), 0)
  given.years[1].fee_percent = 0.5
  expect audit.restate(given).years.map(year => year.stated.costs.fee) == [0, 2070]
}

test "any fee_percent is refused if the lease has no admin_fee, and the earliest year is named" {
  var given = roof()
  given.years[1].fee_percent = Percent(each(10, 0, 0.15))
  expect audit.restate(given) fails :fee_percent_without_admin_fee(2023)

  given.years[0].fee_percent = 10
  given.years.reverse()
  expect audit.restate(given) fails :fee_percent_without_admin_fee(2022)
}
