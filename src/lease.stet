// The terms of the lease. One that's left out doesn't apply.
import time { Year }
import ./money { Percent }
import ./problems { Problem }
import ./refusals
import ./statements { Statement }

pub data Lease {
  // In an emptier year, costs that vary with occupancy count as if the center had been this full.
  gross_up_to: Percent? = none,

  // The years that later ones are measured from, such as the first of the lease and of a renewal.
  base_years: List<Year> = [],
  cap: Cap? = none,

  // The store only shares in what a year's costs are above its base year's.
  pays_only_increases: Bool = false,
  audit_clause: AuditClause? = none,
  admin_fee: AdminFee? = none,
}

// A limit on how fast the center's capped costs may rise, in percent a year.
pub data Cap { kind: CapKind, percent: Percent }

pub type CapKind =
  | year_over_year  // over what was allowed last year, so room that isn't used is lost
  | cumulative      // over the base year, by the same sum each year
  | compounded      // over last year's cap, whether or not it was reached

// The landlord pays for the audit if it overcharged by more than this percentage of what was owed.
pub data AuditClause { landlord_pays_above: Percent, measured_over: Period = :any_year }

pub type Period = any_year | all_years

// The landlord may add this percentage of the costs that bear the fee.
pub data AdminFee {
  percent: Percent,
  on_major_works: Bool = false,  // whether their installments bear it too, as they fall due
}

// A spreadsheet holds 95% as 0.95. Such a figure is refused and never converted, since the input
// can't show what was meant.
internal fn Lease.check_percentages(self) {
  claim succeeds == refusals.has_no_fraction(self)

  if @gross_up_to is some(target) and 0 < target <= 1 {
    fail Problem.fraction_for_percent(:gross_up_to)
  }

  if @cap is some(cap) and looks_like_fraction(cap.percent) {
    fail Problem.fraction_for_percent(:cap)
  }

  if @audit_clause is some(clause) and looks_like_fraction(clause.landlord_pays_above) {
    fail Problem.fraction_for_percent(:landlord_pays_above)
  }

  if @admin_fee is some(fee) and looks_like_fraction(fee.percent) {
    fail Problem.fraction_for_percent(:admin_fee)
  }
}

// A lease may really have a cap, a threshold or a fee of half a percent, so only less is refused.
fn looks_like_fraction(rate: Percent) -> Bool { 0 < rate < 0.5 }

// A billed rate needs the lease's own, since a forgotten term would demand the whole fee back.
internal fn Lease.check_billed_rates(self, years: [Statement]) {
  claim succeeds == refusals.has_valid_rates(self, years)

  for statement in years {
    rate = statement.fee_percent else continue
    if @admin_fee is none { fail Problem.fee_percent_without_admin_fee(statement.year) }
    if looks_like_fraction(rate) { fail Problem.fraction_for_fee_percent(statement.year) }
  }
}

// Starting at any year but a base year would build every later year on the wrong costs.
internal fn Lease.check_base_years(self, first: Year, last: Year) {
  claim succeeds == refusals.has_base_years(self, first, last)

  for year in @base_years {
    if not (first <= year <= last) { fail Problem.unknown_year(year) }
  }

  needs_base = @cap is not none or @pays_only_increases
  if needs_base and not @base_years.has(first) { fail Problem.first_year_not_base(first) }
}
