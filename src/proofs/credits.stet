// Why the open years can be charged from their own books alone.
part of credits

import ../costs { Costs }
import ../facts { Pool }
import ../works

// Leaving out the closed years leaves out their costs, and the fee on their works' installments.
proof fn open_years_cost_no_more(years: [Facts], closed: Int, lease: Lease) {
  require 0 <= closed <= years.size
  require every at, year in years { year.year == years[0].year + at }

  claim facts.gross_cents(years[closed..], lease) <= facts.gross_cents(years, lease)

  if closed < years.size {
    last = years.size - 1
    open_years_cost_no_more(years[..last], closed, lease)
    fee_is_no_more(years[last], years[..last], closed, lease, true)
    fee_is_no_more(years[last], years[..last], closed, lease, false)
  }
}

proof fn fee_is_no_more(year: Facts, earlier: [Facts], closed: Int, lease: Lease, is_capped: Bool) {
  require 0 <= closed <= earlier.size and every done in earlier { done.year < year.year }
  claim year.fee_cents(lease, earlier[closed..], is_capped)
    <= year.fee_cents(lease, earlier, is_capped)

  prove every done in earlier { done.due_cents(year.year, :bearing(is_capped)) >= 0 }
}

// If the closed years deferred nothing, the open years' charges are already spared.
proof fn nothing_to_spare(lease: Lease, known: [Facts], restated: [Charge], closed: Int) {
  require 0 <= closed <= known.size
  require every at, year in known { year.year == known[0].year + at }
  require charges.is_built_on(lease, restated, known) and charges.is_chain(lease, restated, none)
  require end_paid_off(restated[..closed])

  claim is_spared(lease, restated[closed..], known[closed..], restated[..closed])

  if closed > 0 {
    last = known[closed - 1]
    all_is_paid_off(lease, restated[closed - 1].costs, last, known[..closed - 1])
    prove every at in 0..known.size - closed {
      restated[closed + at].costs.adds_up(lease, known[closed + at], known[closed..][..at])
    } by {
      adds_up_without(
        lease,
        restated[closed + at].costs,
        known[closed + at],
        known[..closed],
        known[closed..][..at],
        last.year,
      )
    }
  }
}

proof fn all_is_paid_off(lease: Lease, costs: Costs, year: Facts, earlier: [Facts]) {
  require costs.lists(year, lease.gross_up_to) and costs.adds_up(lease, year, earlier)
  require costs.still_deferred == 0 and every done in earlier { done.year < year.year }

  claim every done in earlier + [year] { done.left_cents(year.year) == 0 }

  prove costs.lines.sum(line => line.deferred.units) == year.left_cents(year.year)
  prove every done in earlier + [year] { done.left_cents(year.year) >= 0 }
}

proof fn adds_up_without(
  lease: Lease,
  costs: Costs,
  year: Facts,
  closed: [Facts],
  open: [Facts],
  paid_off_in: Int,
) {
  require paid_off_in < year.year and costs.adds_up(lease, year, closed + open)
  require every done in closed {
    done.year <= paid_off_in and done.left_cents(paid_off_in) == 0
  }

  claim costs.adds_up(lease, year, open)

  prove every done in closed { brings_nothing(done, year.year) } by {
    stays_paid_off(done, paid_off_in, year.year)
  }

  prove every pool: Pool {
    (closed + open).sum(done => done.due_cents(year.year, pool))
      == open.sum(done => done.due_cents(year.year, pool))
  }
}

spec fn brings_nothing(done: Facts, later: Int) -> Bool {
  done.left_cents(later) == 0 and every pool: Pool { done.due_cents(later, pool) == 0 }
}

proof fn stays_paid_off(done: Facts, year: Int, later: Int) {
  require done.year <= year < later and done.left_cents(year) == 0
  claim brings_nothing(done, later)

  prove every item in done.items { item.left_cents(year - done.year) >= 0 }
  prove every item in done.items {
    item.left_cents(later - done.year) == 0 and item.due_cents(later - done.year) == 0
  } by {
    prove every work in item.works { work.left_cents(year - done.year) >= 0 }
    prove every work in item.works {
      work.left_cents(later - done.year) == 0 and work.due_cents(later - done.year) == 0
    } by {
      works.stays_paid_off(work, year - done.year, later - done.year)
    }
  }
}
