// Why the running totals come to a year's costs, and never to more than all the expenses, their
// adjustments and the fees.
part of costs

// A year's fee-bearing costs on one side of the cap, from the works that are carried into it.
spec fn bearing_cents(year: Facts, carried: [Carried], lease: Lease, is_capped: Bool) -> Int {
  terms = lease.admin_fee else return 0
  year.own_bearing_cents(lease.gross_up_to, terms.on_major_works, is_capped)
    + if terms.on_major_works { due_cents(carried, year.year, :bearing(is_capped)) } else { 0 }
}

proof fn bears_the_same(year: Facts, carried: [Carried], earlier: [Facts], lease: Lease) {
  require stands_for(carried, earlier, year.year)
  claim bearing_cents(year, carried, lease, true) == year.bearing_cents(lease, earlier, true)
  claim bearing_cents(year, carried, lease, false) == year.bearing_cents(lease, earlier, false)
}

// The totals hold the lines, the works that are carried and these fees.
spec fn Costs.holds(
  self,
  carried: [Carried],
  year: Int,
  capped_fee: Int,
  uncapped_fee: Int,
) -> Bool {
  @capped.units == @own_cents(true) + due_cents(carried, year, :all(true)) + capped_fee
    and @uncapped.units == @own_cents(false) + due_cents(carried, year, :all(false)) + uncapped_fee
    and @fee.units == capped_fee + uncapped_fee
    and @installments.units
      == due_cents(carried, year, :all(true)) + due_cents(carried, year, :all(false))
    and @still_deferred.units == @lines.sum(line => line.deferred.units) + left_cents(carried, year)
}

// The totals hold this year's expenses and these works, and nothing else.
spec fn Tally.counts(self, year: Facts, carried: [Carried], lease: Lease) -> Bool {
  costs = @before_fee()
  costs.lists(year, lease.gross_up_to)
    and costs.holds(carried, year.year, 0, 0)
    and @bearing.bears(year, carried, lease)
    and @bearing.is_within(@spent)
    and @cents() <= year.gross_cents(lease.gross_up_to) + owing_cents(carried, year.year)
}

spec fn Tally.before_fee(self) -> Costs {
  Costs {
    lines: @lines,
    installments: @installments,
    still_deferred: @still_deferred,
    capped: @spent.capped,
    uncapped: @spent.uncapped,
  }
}

spec fn Tally.cents(self) -> Int {
  @spent.capped.units + @spent.uncapped.units + @still_deferred.units
}

spec fn Sides.is_within(self, whole: Sides) -> Bool {
  @capped <= whole.capped and @uncapped <= whole.uncapped
}

// Whether these are the year's fee-bearing costs.
spec fn Sides.bears(self, year: Facts, carried: [Carried], lease: Lease) -> Bool {
  @capped.units == bearing_cents(year, carried, lease, true)
    and @uncapped.units == bearing_cents(year, carried, lease, false)
}

spec fn first_items(year: Facts, count: Int) -> Facts {
  require 0 <= count <= year.items.size

  Facts { ..year, items: year.items[..count] }
}

spec fn gross_of_first(year: Facts, count: Int, target: Percent?) -> Int {
  require 0 <= count <= year.items.size

  year.items[..count].sum(item => item.gross_cents(year.occupancy, target))
}

proof fn one_more_item(year: Facts, at: Int, target: Percent?) {
  require 0 <= at < year.items.size
  claim gross_of_first(year, at + 1, target)
    == gross_of_first(year, at, target) + year.items[at].gross_cents(year.occupancy, target)
  claim gross_of_first(year, at + 1, target) <= year.gross_cents(target)
}

// On a floor that holds the store, its share of each line is no more than what's recoverable.
spec fn are_covered(lines: [Line], floor: Floor) -> Bool {
  not floor.holds_store() or every line in lines {
    floor.covers(line.recoverable.units + line.vacancy_adjustment.units, line.recoverable.units)
  }
}

// Installments and the fee count in full on both sides, so only the lines could break the rule.
proof fn lines_cover_the_costs(costs: Costs, floor: Floor) {
  require are_covered(costs.lines, floor)
  require costs.total_cents()
    == costs.own_cents(true) + costs.own_cents(false) + costs.installments.units + costs.fee.units
  claim costs.is_covered(floor)

  prove costs.own_cents(true) + costs.own_cents(false)
    == costs.lines.sum(line => line.recoverable.units + line.vacancy_adjustment.units)

  covered_lines_add_up(costs.lines, floor)
}

proof fn covered_lines_add_up(lines: [Line], floor: Floor) {
  require are_covered(lines, floor)
  claim not floor.holds_store()
    or floor.covers(
      lines.sum(line => line.recoverable.units + line.vacancy_adjustment.units),
      lines.sum(line => line.recoverable.units),
    )

  if lines.size > 0 { covered_lines_add_up(lines[..lines.size - 1], floor) }
}

proof fn one_more_year(years: [Facts], at: Int, lease: Lease) {
  spec year = years[at].year
  spec fee =
    years[at].fee_cents(lease, years[..at], true) + years[at].fee_cents(lease, years[..at], false)

  require 0 <= at < years.size

  claim facts.gross_cents(years[..at], lease)
      + years[at].gross_cents(lease.gross_up_to)
      + max(fee, 0)
    == facts.gross_cents(years[..at + 1], lease)
  claim facts.gross_cents(years[..at + 1], lease) <= facts.gross_cents(years, lease)
  claim years[..at].sum(done => done.left_cents(year - 1))
    == years[..at].sum(done => done.due_cents(year, :all(true)))
      + years[..at].sum(done => done.due_cents(year, :all(false)))
      + years[..at].sum(done => done.left_cents(year))

  prove every done in years[..at] {
    done.left_cents(year - 1)
      == done.due_cents(year, :all(true))
        + done.due_cents(year, :all(false))
        + done.left_cents(year)
  } by {
    // A year's installments come off what was left the year before.
    facts.installments_pay_off(done, year)
  }
}
