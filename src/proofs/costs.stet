// Why no total on the way is more than all the expenses, their adjustments and the fees.
part of costs

proof fn bears_the_same(year: Facts, carried: [Carried], earlier: [Facts], lease: Lease) {
  require stands_for(carried, earlier, year.year)
  claim bearing_cents(year, carried, lease, true) == year.bearing_cents(lease, earlier, true)
  claim bearing_cents(year, carried, lease, false) == year.bearing_cents(lease, earlier, false)
}

spec fn gross_of_first(year: Facts, count: Int, target: Percent?) -> Int {
  require 0 <= count <= year.items.size

  year.items[..count].sum(item => item.gross_cents(year.occupancy, target))
}

proof fn one_more_item(year: Facts, at: Int, target: Percent?) {
  require 0 <= at < year.items.size
  claim gross_of_first(year, at + 1, target)
    == gross_of_first(year, at, target) + year.items[at].gross_cents(year.occupancy, target)
  claim gross_of_first(year, at + 1, target) <= year.gross_cents(target)
}

spec fn bearing_of_first(
  year: Facts,
  count: Int,
  target: Percent?,
  on_major_works: Bool,
  is_capped: Bool,
) -> Int {
  require 0 <= count <= year.items.size

  Facts { ..year, items: year.items[..count] }.own_bearing_cents(target, on_major_works, is_capped)
}

proof fn one_more_bearer(
  year: Facts,
  at: Int,
  target: Percent?,
  on_major_works: Bool,
  is_capped: Bool,
) {
  spec item = year.items[at]
  spec so_far = bearing_of_first(year, at + 1, target, on_major_works, is_capped)

  require 0 <= at < year.items.size and every each in year.items { each.upkeep_cents() >= 0 }

  claim so_far
    == bearing_of_first(year, at, target, on_major_works, is_capped)
      + if item.expense.is_capped == is_capped {
        item.bearing_cents(year.occupancy, target, on_major_works)
      } else {
        0
      }

  claim so_far <= year.own_bearing_cents(target, on_major_works, is_capped)

  prove every each in year.items {
    each.bearing_cents(year.occupancy, target, on_major_works) >= 0
  }
}

proof fn bears_no_more_than_costs(
  costs: Costs,
  year: Facts,
  carried: [Carried],
  lease: Lease,
  is_capped: Bool,
) {
  require costs.lists(year, lease.gross_up_to)
    and every each in carried { each.done_in <= year.year }
  claim 0
    <= bearing_cents(year, carried, lease, is_capped)
    <= costs.own_cents(is_capped) + due_cents(carried, year.year, :all(is_capped))
}

proof fn one_more_year(years: [Facts], at: Int, lease: Lease) {
  spec year = years[at].year
  spec fee =
    years[at].fee_cents(lease, years[..at], true) + years[at].fee_cents(lease, years[..at], false)

  require 0 <= at < years.size

  claim facts.gross_cents(years[..at], lease)
      + years[at].gross_cents(lease.gross_up_to)
      + max(fee, 0)
    == facts.gross_cents(years[..at + 1], lease)
  claim facts.gross_cents(years[..at + 1], lease) <= facts.gross_cents(years, lease)
  claim years[..at].sum(done => done.left_cents(year - 1))
    == years[..at].sum(done => done.due_cents(year, :all(true)))
      + years[..at].sum(done => done.due_cents(year, :all(false)))
      + years[..at].sum(done => done.left_cents(year))

  prove every done in years[..at] {
    done.left_cents(year - 1)
      == done.due_cents(year, :all(true))
        + done.due_cents(year, :all(false))
        + done.left_cents(year)
  } by {
    // A year's installments come off what was left the year before.
    facts.installments_pay_off(done, year)
  }
}
