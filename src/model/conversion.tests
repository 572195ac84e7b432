// A drawn audit, as the library takes it. Its years start with 2000.
import time { Year }
import ../audit { Audit }
import ../findings { Finding, Reclassification, Remeasurement }
import ../lease { AdminFee, AuditClause, Cap, Lease }
import ../money { Amount, Money, Percent, Points }
import ../samples { excluded, major_work }
import ../statements { Expense, Measure, Statement }
import ./draws { Draw, NewClass, Parts, Plan, Rate }

fn amount(cents: Int) -> Amount { Money.units(cents) }
pub fn percent(rate: Rate) -> Percent { Points.units(rate.millionths()) }

fn lease_of(draw: Draw) -> Lease {
  var base_years: List<Year> = [2000]
  for at, year in draw.years {
    if year.is_base { base_years.push(2000 + at) }
  }

  Lease {
    gross_up_to: draw.terms.gross_up_to.map(rate => percent(rate)),
    base_years,
    cap: draw.terms.cap.map(((kind, rate)) => Cap { kind, percent: percent(rate) }),
    pays_only_increases: draw.terms.pays_only_increases,
    audit_clause: draw.terms.clause.map(((measured_over, rate)) => AuditClause {
      landlord_pays_above: percent(rate),
      measured_over,
    }),
    admin_fee: draw.terms.fee.map(fee => AdminFee {
      percent: percent(fee.rate),
      on_major_works: fee.on_major_works,
    }),
  }
}

fn statement_of(plan: Plan, year: Int, billed_fee: Rate?) -> Statement {
  (layout, _) = plan.layouts()
  Statement {
    year,
    store_area: Measure.units(layout.store),
    center_area: Measure.units(layout.center),
    occupancy: Points.units(layout.occupancy),
    paid: plan.paid.map(cents => amount(cents)),
    fee_percent: billed_fee.map(rate => percent(rate)),
    expenses: List.filled_by(plan.items.size, at => Expense {
      name: "{at}",
      amount: amount(plan.items[at].amount()),
      varies_with_occupancy: plan.items[at].stated.varies,
      is_capped: plan.items[at].stated.is_capped,
      bears_fee: plan.items[at].stated.bears_fee,
    }),
  }
}

fn findings_of(plan: Plan, year: Int) -> List<Finding> {
  var found = List<Finding>()
  for at, item in plan.items {
    expense = "{at}"
    match item.makeup {
      :mixed(Parts { barred, works, .. }) => {
        if barred > 0 { found.push(excluded(year, expense, amount(barred))) }
        for (cost, life) in works { found.push(major_work(year, expense, life, amount(cost))) }
      }
      :all_barred(_) => found.push(excluded(year, expense))
      :all_work(_, life) => found.push(major_work(year, expense, life))
    }

    if item.found is some(NewClass { varies, is_capped, bears_fee })
        and [varies, is_capped, bears_fee].any(class => class is not none) {
      found.push(:reclassified(Reclassification {
        year,
        expense,
        varies_with_occupancy: varies,
        is_capped,
        bears_fee,
      }))
    }
  }

  if plan.found is some(survey) {
    (_, layout) = plan.layouts()
    var measured = Remeasurement { year }
    if survey.store is not none { measured.store_area = Measure.units(layout.store) }
    if survey.others is not none { measured.center_area = Measure.units(layout.center) }
    if survey.occupied is not none { measured.occupancy = Points.units(layout.occupancy) }
    if measured != (Remeasurement { year }) { found.push(:remeasured(measured)) }
  }

  found
}

pub fn audit_of(draw: Draw) -> Audit {
  var given = Audit { lease: lease_of(draw), years: [] }
  if draw.terms.years_to_dispute is not none { given.first_open_year = 2000 + draw.closed_count() }
  for at, year in draw.years {
    given.years.push(statement_of(year, 2000 + at, draw.billed_fee(year)))
    given.findings.append(findings_of(year, 2000 + at))
  }

  given
}
