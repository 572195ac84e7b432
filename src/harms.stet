// What must never happen to the store, whatever the rules are. The claims on `restate` restate
// those rules, and would share their mistakes, so these are worded without them.
part of audit

import ./lease { Cap }
import ./money { Percent }

// What some years recovered or excluded, and what was still deferred when the last of them ended.
spec fn accounted_cents(years: [Charge]) -> Int {
  last = years.last() else return 0
  years.sum(year => year.costs.recoverable_cents() + year.costs.excluded_cents())
    + last.costs.still_deferred.units
}

pub proof fn nobody_pays_twice(audit: Audit, answer: Restatement) {
  spec restated = answer.years.map(year => year.restated)

  require restate(audit) returns given and given == answer

  // At the end of any year, each cent that's been billed so far is counted once.
  claim every count in 0..=audit.years.size {
    accounted_cents(restated[..count]) == audit.by_year()[..count].sum(year => year.billed_cents())
  } by {
    counts_each_cent_once(audit, audit.by_year(), restated, count)
  }

  // Over all the years, the store never owes more than was billed and not excluded.
  claim restated.sum(year => year.store_share.units + year.costs.excluded_cents())
      <= audit.years.sum(year => year.billed_cents()) by {
    permutation_sum(audit.by_year(), audit.years, year => year.billed_cents())
    shares_are_accounted_for(restated)
  }
}

// No demand is worked out from a spreadsheet's fraction, whatever percentage the lease really has.
// A cap or a threshold of 50% or more is left out, since its fraction is a term that a lease may
// have.
pub proof fn fractions_are_never_restated(audit: Audit, answer: Restatement, meant: Percent) {
  require restate(audit) returns given and given == answer

  claim not is_fraction_for(audit.lease.gross_up_to, meant)
  claim meant >= 50 or not is_fraction_for(audit.lease.cap?.percent, meant)
  claim meant >= 50 or not is_fraction_for(audit.lease.audit_clause?.landlord_pays_above, meant)
}

spec fn is_fraction_for(typed: Percent?, meant: Percent) -> Bool {
  typed is some(figure) and figure != meant and figure.units * 100 == meant.units
}

// All that's added to what a year really cost comes from expenses that vary with occupancy.
pub proof fn fixed_costs_are_never_grossed_up(audit: Audit, answer: Restatement) {
  require restate(audit) returns given and given == answer

  claim every year in answer.years { adds_only_to_variable_costs(year.restated.costs) } by {
    totals_hold_adjustments(year.restated.costs)
  }
}

spec fn adds_only_to_variable_costs(costs: Costs) -> Bool {
  variable = costs.lines.filter(line => line.expense.varies_with_occupancy)
  costs.capped.units + costs.uncapped.units
    == costs.recoverable_cents() + variable.sum(line => line.vacancy_adjustment.units)
}

// An inflated base year can't keep a later year high. `age` years on, the capped costs that are
// shared out have risen no faster than the lease allows from the base year's corrected costs.
pub proof fn caps_grow_from_the_corrected_base(
  audit: Audit,
  answer: Restatement,
  terms: Cap,
  from: Int,
  age: Int,
) {
  spec restated = answer.years.map(year => year.restated)
  spec base = restated[from].costs.capped.units
  spec allowed = restated[from + age].within_cap.units
  spec rise = terms.percent.units

  require restate(audit) returns given and given == answer
  require audit.lease.cap == terms and is_base_of(audit.lease, restated, from, from + age)

  claim if terms.kind == :cumulative {
    allowed * 1_000_000 <= base * (1_000_000 + rise * age)
  } else {
    allowed * 1_000_000.power(age) <= base * (1_000_000 + rise).power(age)
  }

  caps_grow_from_base(audit.lease, terms, restated, from, age)
}

// Whether the year at `from` is the latest base year, up to the one at `at`.
spec fn is_base_of(lease: Lease, years: [Charge], from: Int, at: Int) -> Bool {
  0 <= from <= at < years.size
    and lease.base_years.has(years[from].year)
    and every later in from + 1..at + 1 { not lease.base_years.has(years[later].year) }
}
