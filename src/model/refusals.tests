// Which generated audits `restate` refuses, and for what reason.
import ../audit { Audit }
import ../findings { Reclassification, Remeasurement }
import ../problems { Problem }
import ../samples { excluded, major_work }
import ../statements { Expense, Statement }
import ./conversion { audit_of, percent }
import ./draws { Draw, Plan, Terms, largest_refused_rate, valid_draw }

fn refusal(given: Audit) -> Problem? {
  _ = audit.restate(given) catch problem { return problem }
  none
}

test "no finding leaves an expense on the other side of a cap from its base year's" (
  terms: Terms,
  first: Plan,
  later: List<Plan>,
) {
  // The crossings are left in, since they're what this tests.
  draw = Draw { terms: terms.valid(), years: [first] + later }
  answer = audit.restate(audit_of(draw)) catch _ { return }
  if terms.cap is none { return }

  for year in answer.years {
    base = answer.years[year.restated.base.year - 2000]
    for at in 0..min(year.restated.costs.lines.size, base.restated.costs.lines.size) {
      now = [year, base].map(one => one.restated.costs.lines[at].expense.is_capped)
      before = [year, base].map(one => one.stated.costs.lines[at].expense.is_capped)
      expect now[0] == now[1] or now == before
    }
  }
}

test "an audit is refused for the first expense that a finding splits across a cap, if any" (
  terms: Terms,
  first: Plan,
  later: List<Plan>,
) {
  // The crossings are left in, since they're what this tests.
  draw = Draw { terms: terms.valid(), years: [first] + later }
  expect refusal(audit_of(draw)) == draw.crossings()
    .first()
    .map(((year, at, base)) => { Problem.cap_class_differs(2000 + year, "{at}", 2000 + base) })
}

test "a lease is refused for the first rate that looks like a fraction, if it has one" (
  terms: Terms,
  first: Plan,
  later: List<Plan>,
) {
  valid = terms.valid()
  reason: Problem? = if terms.gross_up_to != valid.gross_up_to {
    :fraction_for_percent(:gross_up_to)
  } else if terms.cap != valid.cap {
    :fraction_for_percent(:cap)
  } else if terms.clause != valid.clause {
    :fraction_for_percent(:landlord_pays_above)
  } else if terms.fee != valid.fee {
    :fraction_for_percent(:admin_fee)
  } else {
    none
  }

  // The terms are left as they were drawn, and are all that can be wrong.
  draw = Draw { terms, years: [first] + later }.uncrossed()
  expect refusal(audit_of(draw)) == reason
}

test "a billed rate is refused in the first year that it can't be right" (
  terms: Terms,
  first: Plan,
  later: List<Plan>,
) {
  plans = [first] + later
  var given = audit_of(valid_draw(terms, plans))
  var reasons = List<Problem>()
  for at, plan in plans {
    rate = plan.billed_fee else continue
    given.years[at].fee_percent = percent(rate)
    if terms.fee is none {
      reasons.push(:fee_percent_without_admin_fee(2000 + at))
    } else if rate != rate.above(largest_refused_rate) {
      reasons.push(:fraction_for_fee_percent(2000 + at))
    }
  }

  expect refusal(given) == reasons.first()
}

type Mistake =
  | year_twice
  | year_skipped
  | expense_twice
  | store_too_large
  | center_too_empty
  | opens_too_early
  | opens_too_late
  | no_such_year
  | no_such_expense
  | too_much_excluded
  | too_much_spread
  | reclassified_twice
  | remeasured_twice
  | nothing_reclassified
  | nothing_remeasured

// Makes one mistake in a valid audit, at the year in that position, and returns the reason for it.
fn Mistake.make(self, edit given: Audit, at: Int) -> Problem {
  year = given.years[at].year
  next = 2000 + given.years.size
  roof = Expense { name: "Roof", amount: 100 }
  given.years[at].expenses.push(roof)
  match self {
    :year_twice => {
      given.years.push(given.years[at])
      :repeated_year(year)
    }
    :year_skipped => {
      given.years.push(Statement { ..given.years[at], year: next + 1 + at })
      :missing_year(next)
    }
    :expense_twice => {
      given.years[at].expenses.insert(0, roof)
      :repeated_expense(year, "Roof")
    }
    :store_too_large => {
      given.years[at].store_area = given.years[at].center_area + 0.01
      :store_larger_than_center(year)
    }
    :center_too_empty => {
      given.findings.retain(finding => finding.year() != year)
      given.years[at] = Statement {
        ..given.years[at],
        store_area: 1,
        center_area: 2,
        occupancy: 49,
      }

      :occupancy_below_store(year)
    }
    :opens_too_early => {
      given.first_open_year = 1999 - at
      :unknown_first_open_year(1999 - at)
    }
    :opens_too_late => {
      given.first_open_year = next + at
      :unknown_first_open_year(next + at)
    }
    :no_such_year => {
      given.findings.push(excluded(next + at, "Roof"))
      :unknown_year(next + at)
    }
    :no_such_expense => {
      given.findings.push(excluded(year, "roof"))
      :unknown_expense(year, "roof")
    }
    :too_much_excluded => {
      given.findings.extend([major_work(year, "Roof", 2, 60), excluded(year, "Roof", 40.01)])
      :findings_exceed_expense(year, "Roof")
    }
    :too_much_spread => {
      given.findings.extend([excluded(year, "Roof", 60), major_work(year, "Roof", 2, 40.01)])
      :findings_exceed_expense(year, "Roof")
    }
    :reclassified_twice => {
      given.findings.grow_by(2, :reclassified(Reclassification {
        year,
        expense: "Roof",
        bears_fee: true,
      }))

      :reclassified_twice(year, "Roof")
    }
    :remeasured_twice => {
      store_area = given.years[at].store_area
      given.findings.grow_by(2, :remeasured(Remeasurement { year, store_area }))
      :remeasured_twice(year)
    }
    :nothing_reclassified => {
      given.findings.push(:reclassified(Reclassification { year, expense: "Roof" }))
      :nothing_reclassified(year, "Roof")
    }
    :nothing_remeasured => {
      given.findings.push(:remeasured(Remeasurement { year }))
      :nothing_remeasured(year)
    }
  }
}

test "one mistake in any year is refused for that reason, and names that year" (
  terms: Terms,
  earlier: List<Plan>,
  wrong: Plan,
  later: Plan?,
  mistake: Mistake,
) {
  var years = earlier + [wrong]
  if later is some(plan) { years.push(plan) }

  var given = audit_of(valid_draw(terms, years))
  reason = mistake.make(edit given, earlier.size)
  expect refusal(given) == reason
}
