// How one expense is divided into what's recoverable, deferred and excluded.
import json { Json }
import ./facts { Item }
import ./floors { Floor }
import ./money { Amount, Percent }
import ./statements { Expense }
import ./works { Work }

// An expense, and what the findings have taken out of it.
pub type Entry {
  pub readonly expense: Expense,
  pub readonly upkeep: Amount,  // what's left as an ordinary cost of its year
  pub readonly excluded: Amount = 0,
  pub readonly works: List<Work> = [],
  pub readonly is_reclassified: Bool = false,
  pub readonly has_cap_finding: Bool = false,  // whether a finding gave its `is_capped`
}
  claim @upkeep + @excluded + @works.sum(work => work.cost) == @expense.amount

pub spec fn Entry.item(self) -> Item {
  Item {
    expense: @expense,
    excluded_cents: @excluded.units,
    works: @works,
    is_reclassified: @is_reclassified,
    has_cap_finding: @has_cap_finding,
  }
}

pub fn Entry.new(take expense: Expense) -> Entry { Entry { upkeep: expense.amount, expense } }

// Returns false, and changes nothing, if less than `amount` is left.
pub fn Entry.exclude(edit self, amount: Amount) -> Bool {
  claim result == (amount <= old @upkeep)
  claim @expense == old @expense and @works == old @works
  claim @excluded == old @excluded + if result { amount } else { 0 }

  if amount > @upkeep { return false }
  @upkeep -= amount
  @excluded += amount
  true
}

// Returns false, and changes nothing, if less than the work's cost is left.
pub fn Entry.spread(edit self, work: Work) -> Bool {
  claim result == (work.cost <= old @upkeep)
  claim @expense == old @expense and @excluded == old @excluded
  claim @works == if result { old @works + [work] } else { old @works }

  if work.cost > @upkeep { return false }
  @upkeep -= work.cost
  @works.push(work)
  true
}

// A class that's none stays as it is.
pub fn Entry.reclassify(
  edit self,
  varies_with_occupancy: Bool?,
  is_capped: Bool?,
  bears_fee: Bool?,
) {
  if varies_with_occupancy is some(varies) { @expense.varies_with_occupancy = varies }
  if is_capped is some(capped) {
    @expense.is_capped = capped
    @has_cap_finding = true
  }

  if bears_fee is some(bears) { @expense.bears_fee = bears }
  @is_reclassified = true
}

// An expense's row in a restated year.
pub type Line {
  pub readonly expense: Expense,
  pub readonly recoverable: Amount,  // its upkeep, and the first installment of each work
  pub readonly deferred: Amount,     // left for later years' installments
  pub readonly excluded: Amount,
  pub readonly vacancy_adjustment: Amount,  // shared out too, though nobody spent it
}
  claim @recoverable + @deferred + @excluded == @expense.amount
  claim @expense.varies_with_occupancy or @vacancy_adjustment == 0

pub Line is Json

internal spec fn Line.shows(self, item: Item, occupancy: Percent, gross_up_to: Percent?) -> Bool {
  @expense == item.expense
    and item.upkeep_cents() >= 0
    and @recoverable.units == item.upkeep_cents() + item.due_cents(0)
    and @deferred.units == item.left_cents(0)
    and @excluded.units == item.excluded_cents
    and @vacancy_adjustment.units == item.vacancy_cents(occupancy, gross_up_to)
}

pub fn Entry.line(self, floor: Floor, gross_up_to: Percent?) -> Line {
  claim succeeds or @item().gross_cents(floor.occupancy, gross_up_to) > Int.max_value()
  claim if succeeds { result.shows(@item(), floor.occupancy, gross_up_to) }
  claim if succeeds and floor.holds_store() {
    floor.covers(
      result.recoverable.units + result.vacancy_adjustment.units,
      result.recoverable.units,
    )
  }

  // A major work costs the same however full the center is, so only upkeep can vary.
  variable_cost: Amount = if @expense.varies_with_occupancy { @upkeep } else { 0 }

  proof works.parts_fit(@works)
  Line {
    expense: @expense,
    recoverable: @upkeep + @works.sum(work => work.installment(0)),
    deferred: @works.sum(work => work.balance_after(0)),
    excluded: @excluded,
    vacancy_adjustment: floor.vacancy_adjustment(variable_cost, gross_up_to),
  }
}
