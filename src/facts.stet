// What the findings mean, for claims to use. Nothing here runs, and it calls none of the code that
// it judges.
import time { Year }
import ./findings { Finding }
import ./lease { Lease }
import ./money { Percent }
import ./statements { Area, Expense, Statement }
import ./works { Work }

// An expense in its right classes, and what the findings take out of it.
pub spec data Item {
  expense: Expense,
  excluded_cents: Int,
  works: List<Work>,
  is_reclassified: Bool = false,
  has_cap_finding: Bool = false,
}

// All that's known of a year, from its statement and the findings.
pub spec data Facts {
  year: Year,
  store_area: Area,
  center_area: Area,
  occupancy: Percent,
  items: List<Item>,
  fee_percent: Percent?,  // none is the lease's rate
  is_remeasured: Bool = false,
}

// A statement as the findings correct it. With no findings, it's the landlord's figures, but with
// the fee at the lease's rate.
pub spec fn audited(statement: Statement, found: [Finding]) -> Facts {
  claim result.year == statement.year and result.fee_percent is none
  claim result.billed_cents() == statement.billed_cents()

  last = found.last() else return Facts { ..stated(statement), fee_percent: none }
  audited(statement, found[..found.size - 1]).after(last)
}

pub spec fn stated(statement: Statement) -> Facts {
  Facts {
    year: statement.year,
    store_area: statement.store_area,
    center_area: statement.center_area,
    occupancy: statement.occupancy,
    items: statement.expenses.map(expense => Item { expense, excluded_cents: 0, works: [] }),
    fee_percent: statement.fee_percent,
  }
}

// A finding changes only its own year.
pub spec fn Facts.after(self, finding: Finding) -> Facts {
  if finding is :remeasured(found) and found.year == @year {
    return Facts {
      ..self,
      store_area: found.store_area else @store_area,
      center_area: found.center_area else @center_area,
      occupancy: found.occupancy else @occupancy,
      is_remeasured: true,
    }
  }

  Facts { ..self, items: @items.map(item => item.after(@year, finding)) }
}

// And in that year, it changes only the expense that it names.
pub spec fn Item.after(self, year: Year, finding: Finding) -> Item {
  match finding {
    :excluded(found) if found.year == year and found.expense == @expense.name => Item {
      ..self,
      excluded_cents: @excluded_cents + (found.amount else @expense.amount).units,
    }
    :major_work(found) if found.year == year and found.expense == @expense.name => {
      work = Work { cost: found.amount else @expense.amount, life_years: found.life_years }
      Item { ..self, works: @works + [work] }
    }
    :reclassified(found) if found.year == year and found.expense == @expense.name => {
      varies_with_occupancy = found.varies_with_occupancy else @expense.varies_with_occupancy
      is_capped = found.is_capped else @expense.is_capped
      bears_fee = found.bears_fee else @expense.bears_fee
      Item {
        ..self,
        expense: Expense { ..@expense, varies_with_occupancy, is_capped, bears_fee },
        is_reclassified: true,
        has_cap_finding: @has_cap_finding or found.is_capped is not none,
      }
    }
    else => self
  }
}

// The store's share of a cost by floor area, to the nearest cent, and up from a half.
pub spec fn Facts.share_cents(self, cost_cents: Int) -> Int {
  (2 * cost_cents * @store_area.units + @center_area.units) / (2 * @center_area.units)
}

// What's left of an expense as an ordinary cost of its year.
pub spec fn Item.upkeep_cents(self) -> Int {
  @expense.amount.units - @excluded_cents - @works.sum(work => work.cost.units)
}

// Its works' installments, `age` years after they were done.
pub spec fn Item.due_cents(self, age: Int) -> Int { @works.sum(work => work.due_cents(age)) }

// What's left of its works after those installments.
pub spec fn Item.left_cents(self, age: Int) -> Int { @works.sum(work => work.left_cents(age)) }

// Only upkeep that varies with occupancy is adjusted, and only in a year that's below the target.
pub spec fn Item.vacancy_cents(self, occupancy: Percent, target: Percent?) -> Int {
  if @expense.varies_with_occupancy and target is some(full) and 0 < occupancy < full {
    @upkeep_cents() * full.units / occupancy.units - @upkeep_cents()
  } else {
    0
  }
}

// The costs on one side of the cap: all of them, or those whose expense bears the fee.
pub spec type Pool = all(is_capped: Bool) | bearing(is_capped: Bool)

pub spec fn Pool.has(self, is_capped: Bool, bears_fee: Bool) -> Bool {
  match self {
    :all(side) => is_capped == side
    :bearing(side) => is_capped == side and bears_fee
  }
}

// The installments that this year's works bring to a later year's pool.
pub spec fn Facts.due_cents(self, later: Int, pool: Pool) -> Int {
  @items.sum(item => if pool.has(item.expense.is_capped, item.expense.bears_fee) {
    item.due_cents(later - @year)
  } else {
    0
  })
}

// What's left of this year's works at the end of a later year.
pub spec fn Facts.left_cents(self, later: Int) -> Int {
  @items.sum(item => item.left_cents(later - @year))
}

// What an expense brings to the fee-bearing costs of its own year.
pub spec fn Item.bearing_cents(
  self,
  occupancy: Percent,
  target: Percent?,
  on_major_works: Bool,
) -> Int {
  if not @expense.bears_fee { return 0 }
  @upkeep_cents()
    + @vacancy_cents(occupancy, target)
    + if on_major_works { @due_cents(0) } else { 0 }
}

// The same for all of a year's expenses, on one side of the cap.
pub spec fn Facts.own_bearing_cents(
  self,
  target: Percent?,
  on_major_works: Bool,
  is_capped: Bool,
) -> Int {
  @items.sum(item => if item.expense.is_capped == is_capped {
    item.bearing_cents(@occupancy, target, on_major_works)
  } else {
    0
  })
}

// A year's fee-bearing costs, on one side of the cap.
pub spec fn Facts.bearing_cents(self, lease: Lease, earlier: [Facts], is_capped: Bool) -> Int {
  terms = lease.admin_fee else return 0
  due = earlier.sum(done => done.due_cents(@year, :bearing(is_capped)))
  @own_bearing_cents(lease.gross_up_to, terms.on_major_works, is_capped)
    + if terms.on_major_works { due } else { 0 }
}

pub spec fn Facts.fee_rate(self, lease: Lease) -> Percent? {
  terms = lease.admin_fee else return none
  @fee_percent else terms.percent
}

// The fee on those costs, rounded down.
pub spec fn Facts.fee_cents(self, lease: Lease, earlier: [Facts], is_capped: Bool) -> Int {
  percent_of(@bearing_cents(lease, earlier, is_capped), @fee_rate(lease))
}

pub spec fn percent_of(cents: Int, rate: Percent?) -> Int {
  if rate is some(percent) { cents * percent.units / 1_000_000 } else { 0 }
}

pub spec fn Facts.billed_cents(self) -> Int { @items.sum(item => item.expense.amount.units) }

// What was billed, with its adjustments for vacancies.
pub spec fn Facts.gross_cents(self, target: Percent?) -> Int {
  claim result >= 0

  @items.sum(item => item.gross_cents(@occupancy, target))
}

pub spec fn Item.gross_cents(self, occupancy: Percent, target: Percent?) -> Int {
  claim result >= 0

  @expense.amount.units + max(@vacancy_cents(occupancy, target), 0)
}

// All that was billed in these years, with the adjustments and the fees.
pub spec fn gross_cents(years: [Facts], lease: Lease) -> Int {
  last = years.last() else return 0
  earlier = years[..years.size - 1]
  fee = last.fee_cents(lease, earlier, true) + last.fee_cents(lease, earlier, false)
  gross_cents(earlier, lease) + last.gross_cents(lease.gross_up_to) + max(fee, 0)
}

// A year's installments come off what was left the year before.
pub proof fn installments_pay_off(done: Facts, later: Int) {
  claim done.left_cents(later - 1)
    == done.due_cents(later, :all(true))
      + done.due_cents(later, :all(false))
      + done.left_cents(later)

  prove every item in done.items {
    item.left_cents(later - 1 - done.year)
      == item.due_cents(later - done.year) + item.left_cents(later - done.year)
  }
}
