// Which audits make sense, for claims to use. Nothing here runs.
import time { Year }
import ./facts { Facts }
import ./findings { Finding }
import ./lease { Lease }
import ./statements { Statement }

// The statements are in order of year.
pub spec fn is_valid(
  lease: Lease,
  years: [Statement],
  found: [Finding],
  first_open_year: Year?,
) -> Bool {
  has_no_fraction(lease)
    and has_valid_rates(lease, years)
    and has_first_open_year(years, first_open_year)
    and can_correct(lease, years, found)
}

pub spec fn has_first_open_year(years: [Statement], first_open_year: Year?) -> Bool {
  if first_open_year is some(year) {
    any statement in years { statement.year == year }
  }
}

// The findings can all be applied, and what they leave makes sense.
pub spec fn can_correct(lease: Lease, years: [Statement], found: [Finding]) -> Bool {
  can_apply(lease, years, found)
    and (every statement in years { holds_store(facts.audited(statement, found)) })
    and keeps_cap_classes(lease, years.map(statement => facts.audited(statement, found)))
}

// Under a cap, each year agrees with its base year.
pub spec fn keeps_cap_classes(lease: Lease, years: [Facts]) -> Bool {
  lease.cap is none or every at, year in years {
    every base in 0..at {
      if is_base_of(lease, years, base, at) { agrees(year, years[base]) }
    }
  }
}

// Whether the year at `base` is the latest base year, up to the one at `at`.
pub spec fn is_base_of(lease: Lease, years: [Facts], base: Int, at: Int) -> Bool {
  0 <= base <= at < years.size
    and lease.base_years.has(years[base].year)
    and every later in base + 1..at + 1 { not lease.base_years.has(years[later].year) }
}

// Expenses with the same name are on the same side of the cap, if a finding says where either is.
pub spec fn agrees(year: Facts, base: Facts) -> Bool {
  every item in year.items {
    every original in base.items {
      if item.expense.name == original.expense.name
          and (item.has_cap_finding or original.has_cap_finding) {
        item.expense.is_capped == original.expense.is_capped
      }
    }
  }
}

pub spec fn can_apply(lease: Lease, years: [Statement], found: [Finding]) -> Bool {
  has_no_gap(years)
    and has_base_years(lease, years[0].year, years[years.size - 1].year)
    and (every statement in years { is_consistent(statement) })
    and every at, finding in found {
      any statement in years { accepts(facts.audited(statement, found[..at]), finding) }
    }
}

// All the expenses, their adjustments, the fees and the payments add up to no more than 64 bits of
// cents.
pub spec fn is_countable(lease: Lease, years: [Statement], found: [Finding]) -> Bool {
  stated = facts.gross_cents(years.map(year => facts.stated(year)), lease)
  audited = facts.gross_cents(years.map(year => facts.audited(year, found)), lease)
  max(stated, audited) + years.sum(year => year.paid?.units else 0) <= Int.max_value()
}

pub spec fn has_no_gap(years: [Statement]) -> Bool {
  years.size > 0 and every at, statement in years { statement.year == years[0].year + at }
}

// Each of the lease's percentages is 0, or too large to be taken for a fraction.
pub spec fn has_no_fraction(lease: Lease) -> Bool {
  (if lease.gross_up_to is some(target) { target == 0 or target > 1 })
    and (if lease.cap is some(cap) { cap.percent == 0 or cap.percent >= 0.5 })
    and (if lease.admin_fee is some(fee) { fee.percent == 0 or fee.percent >= 0.5 })
    and if lease.audit_clause is some(clause) {
      clause.landlord_pays_above == 0 or clause.landlord_pays_above >= 0.5
    }
}

// So is each rate that the landlord billed, and the lease has a rate to compare it with.
pub spec fn has_valid_rates(lease: Lease, years: [Statement]) -> Bool {
  every statement in years {
    if statement.fee_percent is some(rate) {
      lease.admin_fee is not none and (rate == 0 or rate >= 0.5)
    }
  }
}

pub spec fn has_base_years(lease: Lease, first: Int, last: Int) -> Bool {
  (every year in lease.base_years { first <= year <= last })
    and (lease.base_years.has(first) or (lease.cap is none and not lease.pays_only_increases))
}

pub spec fn is_consistent(statement: Statement) -> Bool {
  is_billable(facts.stated(statement)) and every at, expense in statement.expenses {
    every earlier in 0..at { statement.expenses[earlier].name != expense.name }
  }
}

// The landlord's figures may be wrong, since that's what the audit is for. They only have to be
// ones that a bill could come from, and not a fraction that was typed for a percentage.
spec fn is_billable(year: Facts) -> Bool {
  holds_store(year) or (year.store_area <= year.center_area and year.occupancy > 1)
}

// The store fits in the part of the center that's occupied.
spec fn holds_store(year: Facts) -> Bool {
  year.store_area.units * 1_000_000 <= year.center_area.units * year.occupancy.units
}

// Whether a finding is about this year, and fits what the findings before it have left.
pub spec fn accepts(year: Facts, finding: Finding) -> Bool {
  match finding {
    :excluded(found) => found.year == year.year and any item in year.items {
      item.expense.name == found.expense
        and (found.amount else item.expense.amount).units <= item.upkeep_cents()
    }
    :major_work(found) => found.year == year.year and any item in year.items {
      item.expense.name == found.expense
        and (found.amount else item.expense.amount).units <= item.upkeep_cents()
    }
    :reclassified(found) => found.year == year.year
      and (found.varies_with_occupancy else found.is_capped else found.bears_fee) is not none
      and any item in year.items {
        item.expense.name == found.expense and not item.is_reclassified
      }
    :remeasured(found) => found.year == year.year
      and ((found.store_area else found.center_area) is not none or found.occupancy is not none)
      and not year.is_remeasured
      and is_billable(year.after(finding))
  }
}
