// The lemmas behind the harms of the fee, in src/harms.stet.
part of audit

// For `fees_are_only_on_allowed_costs`

proof fn fee_is_within_rate(audit: Audit, costs: Costs, year: Facts, earlier: [Facts]) {
  require costs.lists(year, audit.lease.gross_up_to) and costs.adds_up(audit.lease, year, earlier)
  require year.fee_percent is none and every done in earlier { done.year < year.year }
  claim costs.fee.units * 1_000_000 <= lease_rate(audit) * costs.fee_bearing.units

  side_is_bounded(audit.lease, costs, year, earlier, true)
  side_is_bounded(audit.lease, costs, year, earlier, false)
}

proof fn bears_only_allowed_costs(lease: Lease, costs: Costs, year: Facts, earlier: [Facts]) {
  spec on_major_works = lease.admin_fee?.on_major_works else false
  spec due = earlier.sum(done => done.due_cents(year.year, :bearing(true)))
    + earlier.sum(done => done.due_cents(year.year, :bearing(false)))

  require costs.lists(year, lease.gross_up_to) and costs.adds_up(lease, year, earlier)
  require every done in earlier { done.year < year.year }

  claim 0 <= due <= costs.installments.units
  claim costs.fee_bearing.units <= allowed_cents(costs) - put_off_cents(costs) + due

  side_is_bounded(lease, costs, year, earlier, true)
  side_is_bounded(lease, costs, year, earlier, false)
  prove every item in year.items { item.upkeep_cents() >= 0 and item.due_cents(0) >= 0 }
  prove year.own_bearing_cents(lease.gross_up_to, on_major_works, true)
      + year.own_bearing_cents(lease.gross_up_to, on_major_works, false)
    == year.items.sum(item => item.bearing_cents(year.occupancy, lease.gross_up_to, on_major_works))

  // What an item brings is no more than its line shows.
  prove 0
    <= year.items.sum(item => item.bearing_cents(year.occupancy, lease.gross_up_to, on_major_works))
    <= costs.lines.sum(line => if line.expense.bears_fee {
      line.recoverable.units + line.vacancy_adjustment.units
    } else {
      0
    })
}

// What's left of a year's fee-bearing works at the end of a later year.
spec fn bearing_left_cents(done: Facts, later: Int) -> Int {
  done.items.sum(item => if item.expense.bears_fee {
    item.left_cents(later - done.year)
  } else {
    0
  })
}

proof fn bearing_installments_pay_off(done: Facts, later: Int) {
  require done.year < later
  claim bearing_left_cents(done, later - 1)
    == done.due_cents(later, :bearing(true))
      + done.due_cents(later, :bearing(false))
      + bearing_left_cents(done, later)
  claim bearing_left_cents(done, later) >= 0

  prove every item in done.items {
    item.left_cents(later - 1 - done.year)
      == item.due_cents(later - done.year) + item.left_cents(later - done.year)
  }
}

proof fn bears_each_cent_once(lease: Lease, restated: [Charge], years: [Facts], count: Int) {
  spec last = (years.first()?.year else 0) + count - 1
  spec left = years[..count].sum(done => bearing_left_cents(done, last))

  require 0 <= count <= years.size and charges.is_built_on(lease, restated, years)
  require every at, year in years { year.year == years[0].year + at }

  claim left >= 0
  claim restated[..count].sum(year => year.costs.fee_bearing.units) + left
    <= restated[..count].sum(year => allowed_cents(year.costs))

  if count > 0 {
    at = count - 1
    bears_each_cent_once(lease, restated, years, at)
    bearing_balances(lease, restated[at].costs, years[at], years[..at])
    prove years[..count] == years[..at] + [years[at]]
  }
}

proof fn bearing_balances(lease: Lease, costs: Costs, year: Facts, earlier: [Facts]) {
  spec left = (earlier + [year]).sum(done => bearing_left_cents(done, year.year))

  require costs.lists(year, lease.gross_up_to) and costs.adds_up(lease, year, earlier)
  require every done in earlier { done.year < year.year }

  claim left >= 0
  claim costs.fee_bearing.units + left
    <= allowed_cents(costs) + earlier.sum(done => bearing_left_cents(done, year.year - 1))

  bears_only_allowed_costs(lease, costs, year, earlier)
  prove put_off_cents(costs) == bearing_left_cents(year, year.year)
  prove every done in earlier {
    bearing_left_cents(done, year.year) >= 0
      and bearing_left_cents(done, year.year - 1)
        == done.due_cents(year.year, :bearing(true))
          + done.due_cents(year.year, :bearing(false))
          + bearing_left_cents(done, year.year)
  } by {
    bearing_installments_pay_off(done, year.year)
  }
}

// For `fees_stay_under_the_cap`

proof fn uncapped_is_within_rate(audit: Audit, costs: Costs, year: Facts, earlier: [Facts]) {
  require costs.lists(year, audit.lease.gross_up_to) and costs.adds_up(audit.lease, year, earlier)
  require year.fee_percent is none and every done in earlier { done.year < year.year }
  claim costs.uncapped.units * 1_000_000
    <= (costs.own_cents(false) + costs.installments.units) * (1_000_000 + lease_rate(audit))

  side_is_bounded(audit.lease, costs, year, earlier, true)
  side_is_bounded(audit.lease, costs, year, earlier, false)
}

// For both

proof fn side_is_bounded(
  lease: Lease,
  costs: Costs,
  year: Facts,
  earlier: [Facts],
  is_capped: Bool,
) {
  spec due = earlier.sum(done => done.due_cents(year.year, :all(is_capped)))

  require costs.lists(year, lease.gross_up_to) and every done in earlier { done.year < year.year }

  claim 0 <= earlier.sum(done => done.due_cents(year.year, :bearing(is_capped))) <= due
  claim 0 <= year.bearing_cents(lease, earlier, is_capped) <= costs.own_cents(is_capped) + due

  prove every done in earlier {
    0
      <= done.due_cents(year.year, :bearing(is_capped))
      <= done.due_cents(year.year, :all(is_capped))
  }
}
