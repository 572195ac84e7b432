// What must never happen to the store, whatever the rules are. The claims on `restate` restate
// those rules, and would share their mistakes, so these are worded without them. Their lemmas are
// in proofs/harms/.
part of audit

import ./costs { Costs }
import ./lease { AuditClause, Cap }
import ./money { Percent }

// What some years recovered or excluded, and what was still deferred when the last of them ended.
spec fn accounted_cents(years: [Charge]) -> Int {
  last = years.last() else return 0
  years.sum(year => year.costs.recoverable_cents() + year.costs.excluded_cents())
    + last.costs.still_deferred.units
}

pub proof fn nobody_pays_twice(audit: Audit, answer: Restatement) {
  spec restated = answer.years.map(year => year.restated)

  require restate(audit) returns given and given == answer

  // At the end of any year, each cent that's been billed so far is counted once.
  claim every count in 0..=audit.years.size {
    accounted_cents(restated[..count]) == audit.by_year()[..count].sum(year => year.billed_cents())
  } by {
    counts_each_cent_once(audit, audit.by_year(), restated, count)
  }

  // Over all the years, the store never owes more than was billed and not excluded, and the fees.
  claim restated.sum(year => year.store_share.units + year.costs.excluded_cents())
      <= audit.years.sum(year => year.billed_cents())
        + restated.sum(year => year.costs.fee.units) by {
    permutation_sum(audit.by_year(), audit.years, year => year.billed_cents())
    shares_are_accounted_for(restated)
  }
}

// No demand is worked out from a spreadsheet's fraction, whatever percentage the lease really has.
// A cap, a threshold or a fee of 50% or more is left out, since its fraction is a term that a lease
// may have.
pub proof fn fractions_are_never_restated(audit: Audit, answer: Restatement, meant: Percent) {
  require restate(audit) returns given and given == answer

  claim not is_fraction_for(audit.lease.gross_up_to, meant)
  claim meant >= 50 or not is_fraction_for(audit.lease.cap?.percent, meant)
  claim meant >= 50 or not is_fraction_for(audit.lease.audit_clause?.landlord_pays_above, meant)
  claim meant >= 50 or not is_fraction_for(audit.lease.admin_fee?.percent, meant)
  claim meant >= 50 or every year in audit.years { not is_fraction_for(year.fee_percent, meant) }
}

spec fn is_fraction_for(typed: Percent?, meant: Percent) -> Bool {
  typed is some(figure) and figure != meant and figure.units * 100 == meant.units
}

// Apart from the fee, all that's added to what a year really cost comes from expenses that vary
// with occupancy.
pub proof fn fixed_costs_are_never_grossed_up(audit: Audit, answer: Restatement) {
  require restate(audit) returns given and given == answer

  claim every year in answer.years { adds_only_to_variable_costs(year.restated.costs) } by {
    totals_hold_adjustments(year.restated.costs)
  }
}

spec fn adds_only_to_variable_costs(costs: Costs) -> Bool {
  variable = costs.lines.filter(line => line.expense.varies_with_occupancy)
  costs.capped.units + costs.uncapped.units
    == costs.recoverable_cents()
      + costs.fee.units
      + variable.sum(line => line.vacancy_adjustment.units)
}

// The most that the store's fee may ever be, in millionths of a cost.
spec fn lease_rate(audit: Audit) -> Int { audit.lease.admin_fee?.percent.units else 0 }

// What was billed for the expenses that bear the fee and wasn't excluded, with their adjustments.
spec fn allowed_cents(costs: Costs) -> Int {
  costs.lines.sum(line => if line.expense.bears_fee {
    line.expense.amount.units - line.excluded.units + line.vacancy_adjustment.units
  } else {
    0
  })
}

// The part of that which is left for later years.
spec fn put_off_cents(costs: Costs) -> Int {
  costs.lines.sum(line => if line.expense.bears_fee { line.deferred.units } else { 0 })
}

// Whatever the landlord billed, the store's fee is never above the lease's rate, and is never on a
// cost that's excluded, deferred or free of the fee. No line holds the fee, so it's never on
// itself.
pub proof fn fees_are_only_on_allowed_costs(audit: Audit, answer: Restatement) {
  spec restated = answer.years.map(year => year.restated)
  spec years = audit.audited_facts()

  require restate(audit) returns given and given == answer

  claim every at, year in restated {
    year.costs.fee.units * 1_000_000 <= lease_rate(audit) * year.costs.fee_bearing.units
  } by {
    fee_is_within_rate(audit, year.costs, years[at], years[..at])
  }

  claim every at, year in restated {
    year.costs.fee_bearing.units
      <= allowed_cents(year.costs) - put_off_cents(year.costs) + year.costs.installments.units
  } by {
    bears_only_allowed_costs(audit.lease, year.costs, years[at], years[..at])
  }

  // So far, no cent has borne the fee twice, and no installment of a work that's free of it has.
  claim every count in 0..=restated.size {
    restated[..count].sum(year => year.costs.fee_bearing.units)
      <= restated[..count].sum(year => allowed_cents(year.costs))
  } by {
    bears_each_cent_once(audit.lease, restated, years, count)
  }
}

// The fee on capped costs can't get around the cap. All that's shared out above the cap is uncapped
// lines, installments, and the lease's rate on those.
pub proof fn fees_stay_under_the_cap(audit: Audit, answer: Restatement) {
  spec restated = answer.years.map(year => year.restated)
  spec years = audit.audited_facts()

  require restate(audit) returns given and given == answer

  claim every at, year in restated {
    if year.cap is some(cap) {
      year.within_cap <= cap
        and (year.shared.units - cap.units) * 1_000_000
          <= (year.costs.own_cents(false) + year.costs.installments.units)
            * (1_000_000 + lease_rate(audit))
    }
  } by {
    uncapped_is_within_rate(audit, year.costs, years[at], years[..at])
  }
}

pub proof fn no_fee_without_a_term(audit: Audit, answer: Restatement) {
  require restate(audit) returns given and given == answer
  require audit.lease.admin_fee is none

  claim every year in answer.years {
    has_no_fee(year.stated.costs) and has_no_fee(year.restated.costs)
  }
}

spec fn has_no_fee(costs: Costs) -> Bool {
  costs.fee == 0 and costs.fee_bearing == 0 and costs.fee_percent is none
}

// Nothing is demanded of either side for a year that can't be disputed, and no year that can be is
// given up.
pub proof fn only_open_years_are_claimed(audit: Audit, answer: Restatement, first_open: Year) {
  spec open = answer.years.filter(year => year.year >= first_open)

  require restate(audit) returns given and given == answer
  require audit.first_open_year == first_open

  // Once the net refund is settled, the store has paid just what it owed for the open years, less
  // their credits.
  claim open.sum(year => year.paid.units) - answer.net_refund.units
    == open.sum(year => year.restated.store_share.units - year.credit.units)

  // However much it overcharged earlier, a landlord who was right since then doesn't pay.
  claim if open.all(year => year.paid <= year.restated.store_share - year.credit) {
    answer.audit_paid_by == :store
  } by {
    prove open == answer.years.filter(year => not year.is_closed)
    no_overcharge_no_bill(audit.lease.audit_clause, open)
  }

  // A mistyped year never closes the whole audit.
  claim any year in answer.years { year.year == first_open and not year.is_closed }
}

// What the store paid in the closed years, less what it owed for them.
spec fn overpaid_cents(years: [RestatedYear]) -> Int {
  years.sum(year => if year.is_closed {
    year.paid.units - year.restated.store_share.units
  } else {
    0
  })
}

// What a year costs the whole center before any cap, if it bears only the works of `earlier`.
spec fn own_cost_cents(lease: Lease, costs: Costs, year: Facts, earlier: [Facts]) -> Int {
  costs.lines.sum(line => line.recoverable.units + line.vacancy_adjustment.units)
    + earlier.sum(done => done.due_cents(year.year, :all(true)))
    + earlier.sum(done => done.due_cents(year.year, :all(false)))
    + year.fee_cents(lease, earlier, true)
    + year.fee_cents(lease, earlier, false)
}

// Until all that the store overpaid in closed years has been credited, an open year costs it no
// more, once its refund is settled, than its share of what the open years themselves brought.
pub proof fn nobody_pays_twice_in_cash(audit: Audit, answer: Restatement, at: Int) {
  spec known = audit.audited_facts()
  spec year = answer.years[at]

  require restate(audit) returns given and given == answer
  require 0 <= at < answer.years.size and not answer.years[at].is_closed
  require answer.years[..at + 1].sum(each => each.credit.units) < overpaid_cents(answer.years)

  claim year.paid.units - year.refund.units <= known[at].share_cents(
    own_cost_cents(audit.lease, year.restated.costs, known[at], known[audit.closed_count()..at])
  )

  closed_years_come_first(answer.years, audit.closed_count())
  credit_covers_the_extra(audit.lease, known, answer.years, audit.closed_count(), at)
}

// A credit never reopens a closed year: the landlord gives back no more than it was overpaid, and
// nothing unless a major work was done in one.
pub proof fn credits_are_only_for_closed_works(audit: Audit, answer: Restatement) {
  require restate(audit) returns given and given == answer

  claim answer.years.sum(year => year.credit.units) <= max(overpaid_cents(answer.years), 0) by {
    closed_years_come_first(answer.years, audit.closed_count())
  }

  claim if has_no_work_before(audit.findings, audit.first_open_year else 0) {
    every year in answer.years { year.credit == 0 }
  } by {
    no_work_defers_nothing(
      audit,
      audit.by_year(),
      answer.years.map(year => year.restated),
      audit.closed_count(),
    )
  }
}

spec fn has_no_work_before(found: [Finding], year: Int) -> Bool {
  every finding in found {
    if finding is :major_work(work) { work.year >= year }
  }
}

// A cap never compares unlike costs on account of the audit. An expense is on the same side of it
// as in its base year, unless both are just where the landlord put them.
pub proof fn findings_never_split_an_expense(
  audit: Audit,
  answer: Restatement,
  from: Int,
  at: Int,
) {
  spec restated = answer.years.map(year => year.restated)
  spec stated = audit.by_year()
  spec known = audit.audited_facts()

  require restate(audit) returns given and given == answer
  require audit.lease.cap is not none and is_base_of(audit.lease, restated, from, at) and from < at

  claim splits_only_as_stated(restated[at].costs, restated[from].costs, stated[at], stated[from])

  prove refusals.is_base_of(audit.lease, known, from, at)
  lines_agree(audit, restated[at].costs, restated[from].costs, stated[at], stated[from])
}

spec fn splits_only_as_stated(
  year: Costs,
  base: Costs,
  stated: Statement,
  stated_base: Statement,
) -> Bool {
  every row, line in year.lines {
    every base_row, original in base.lines {
      if line.expense.name == original.expense.name
          and line.expense.is_capped != original.expense.is_capped {
        stated.expenses.get(row)?.is_capped == line.expense.is_capped
          and stated_base.expenses.get(base_row)?.is_capped == original.expense.is_capped
      }
    }
  }
}

// An inflated base year can't keep a later year high. `age` years on, the capped costs that are
// shared out have risen no faster than the lease allows from the base year's corrected costs.
pub proof fn caps_grow_from_the_corrected_base(
  audit: Audit,
  answer: Restatement,
  terms: Cap,
  from: Int,
  age: Int,
) {
  spec restated = answer.years.map(year => year.restated)
  spec base = restated[from].costs.capped.units
  spec allowed = restated[from + age].within_cap.units
  spec rise = terms.percent.units

  require restate(audit) returns given and given == answer
  require audit.lease.cap == terms and is_base_of(audit.lease, restated, from, from + age)

  claim if terms.kind == :cumulative {
    allowed * 1_000_000 <= base * (1_000_000 + rise * age)
  } else {
    allowed * 1_000_000.power(age) <= base * (1_000_000 + rise).power(age)
  }

  caps_grow_from_base(audit.lease, terms, restated, from, age)
}

// Whether the year at `from` is the latest base year, up to the one at `at`.
spec fn is_base_of(lease: Lease, years: [Charge], from: Int, at: Int) -> Bool {
  0 <= from <= at < years.size
    and lease.base_years.has(years[from].year)
    and every later in from + 1..at + 1 { not lease.base_years.has(years[later].year) }
}
