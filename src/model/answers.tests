// What `restate` answers for generated audits that are valid.
import ../audit { Audit }
import ../charges { Charge }
import ../report
import ../samples { shares }
import ./conversion { audit_of }
import ./draws { Plan, Terms, valid_draw }
import ./slow { Model }

fn expect_matches(charge: Charge, model: Model, at: Int) {
  expect charge.costs.fee_bearing.units
    == model.fee_bearing(at, true) + model.fee_bearing(at, false)
  expect charge.costs.fee_percent?.units == model.fee_rates[at]?.millionths()
  expect charge.costs.fee.units == model.fee(at, true) + model.fee(at, false)
  expect charge.costs.capped.units == model.pool(at, true)
  expect charge.costs.uncapped.units == model.pool(at, false)
  expect charge.cap.map(cap => cap.units) == model.cap(at)
  expect charge.store_share.units == model.share(at)
}

test "a restatement matches the model" (terms: Terms, first: Plan, later: List<Plan>) {
  draw = valid_draw(terms, [first] + later)
  (stated, audited) = (slow.as_stated(draw), slow.as_audited(draw))
  paid = List.filled_by(draw.years.size, at => draw.years[at].paid else stated.share(at))
  closed = draw.closed_count()
  credited = List.filled_by(draw.years.size + 1, at => audited.credited(at, closed, paid))
  credits = List.filled_by(draw.years.size, at => credited[at + 1] - credited[at])
  net_owed = List.filled_by(draw.years.size, at => audited.share(at) - credits[at])

  restatement = audit.restate(audit_of(draw))
  expect restatement.years.size == draw.years.size
  for at, year in restatement.years {
    expect_matches(year.stated, stated, at)
    expect_matches(year.restated, audited, at)
    expect year.paid.units == paid[at]
    expect year.is_paid_assumed == (draw.years[at].paid is none)
    expect year.credit.units == credits[at]
    expect year.is_closed == (at < closed)
    expect year.refund.units == if at < closed { 0 } else { paid[at] - net_owed[at] }
  }

  expect restatement.net_refund.units == paid[closed..].sum() - net_owed[closed..].sum()
  expect (restatement.audit_paid_by == :landlord)
    == slow.is_landlords_bill(draw.terms.clause, paid[closed..], net_owed[closed..])
}

test "every cent so far is recovered, excluded or still deferred" (
  terms: Terms,
  first: Plan,
  later: List<Plan>,
) {
  draw = valid_draw(terms, [first] + later)
  var spent = 0, settled = 0
  for at, year in audit.restate(audit_of(draw)).years {
    costs = year.restated.costs
    spent += draw.years[at].items.sum(item => item.amount())
    settled += costs.installments.units
    settled += costs.lines.sum(line => line.recoverable.units + line.excluded.units)
    expect settled + costs.still_deferred.units == spent
  }
}

// The first open year is a base year here, so the open years can be audited as if the store had
// only just moved in, and had no earlier work to pay for.
test "in cash, a store pays no more than it owed in all, or than a newcomer for the open years" (
  terms: Terms,
  first: Plan,
  closed: List<Plan>,
  renewal: Plan,
  later: List<Plan>,
) {
  years = [first] + closed + [Plan { ..renewal, is_base: true }] + later
  first_open = 2001 + closed.size
  given = Audit { ..audit_of(valid_draw(terms, years)), first_open_year: first_open }
  var newcomer = copy given
  newcomer.lease.base_years.retain(year => year >= first_open)
  newcomer.years.retain(statement => statement.year >= first_open)
  newcomer.findings.retain(finding => finding.year() >= first_open)

  answer = audit.restate(given)
  cash = answer.years.map(year => year.paid - year.refund)
  expect cash.sum() <= shares(answer).sum()
    or cash[1 + closed.size..].sum() <= shares(audit.restate(newcomer)).sum()
}

test "a report says of every payment that wasn't given, and of no other, that it's assumed" (
  terms: Terms,
  first: Plan,
  later: List<Plan>,
) {
  given = audit_of(valid_draw(terms, [first] + later))
  unpaid = given.years.filter(year => year.paid is none).map(year => "{year.year}").join(", ")
  printed = report.text(audit.restate(Audit { ..given, years: given.years.reversed() }))
  note = if unpaid.is_empty() { "" } else { "Paid is assumed, not given, for {unpaid}.\n" }
  expect printed.ends_with(" pays for the audit.\n{note}")
}

test "the order of the years and findings doesn't matter" (
  terms: Terms,
  first: Plan,
  later: List<Plan>,
) {
  given = audit_of(valid_draw(terms, [first] + later))
  backward = Audit { ..given, years: given.years.reversed(), findings: given.findings.reversed() }
  expect audit.restate(backward) == audit.restate(given)
}
