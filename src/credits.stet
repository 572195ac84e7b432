// Keeps the store from paying again for a major work that it paid for in a closed year. What it
// overpaid then is set against what the work's installments cost it in the open years.
part proofs/credits

import ./books { Book, are_consecutive }
import ./charges { Charge }
import ./facts { Facts }
import ./lease { Lease }
import ./money { Money }
import ./settlements { RestatedYear }

// All that the store paid in these years, less all that it owed for them, or 0 if that's negative.
pub spec fn ahead_cents(years: [RestatedYear]) -> Int {
  max(years.sum(year => year.paid.units - year.restated.store_share.units), 0)
}

// The open years' charges by the lease's usual rules, with none of the closed years' works.
pub spec fn is_spared(lease: Lease, spared: [Charge], open: [Facts], closed: [Charge]) -> Bool {
  charges.is_built_on(lease, spared, open) and charges.is_chain(lease, spared, closed.last())
}

// From the earliest on, each open year is credited its extra, until what's `ahead` runs out.
pub spec fn are_allotted(open: [RestatedYear], spared: [Charge], ahead: Int) -> Bool {
  open.size <= spared.size and every at, year in open {
    extra = max(year.restated.store_share.units - spared[at].store_share.units, 0)
    year.credit.units == min(extra, ahead - open[..at].sum(done => done.credit.units))
  }
}

// The rule for every year's credit. The first `closed` years are closed.
pub spec fn are_due(years: [RestatedYear], closed: Int, lease: Lease, known: [Facts]) -> Bool {
  if not (0 <= closed <= years.size == known.size) { return false }

  (every at in 0..closed { years[at].credit == 0 }) and any spared: List<Charge> {
    is_spared(lease, spared, known[closed..], years.map(year => year.restated)[..closed])
      and are_allotted(years[closed..], spared, ahead_cents(years[..closed]))
  }
}

// Whether nothing is still deferred when these years end. That's so if there are none.
pub spec fn end_paid_off(years: [Charge]) -> Bool {
  years.size == 0 or years[years.size - 1].costs.still_deferred == 0
}

// The credits come out of what the store is ahead, and only if the closed years left something
// deferred.
pub spec fn are_limited(years: [RestatedYear], closed: Int) -> Bool {
  0 <= closed <= years.size
    and years.sum(year => year.credit.units) <= ahead_cents(years[..closed])
    and if end_paid_off(years.map(year => year.restated)[..closed]) {
      every year in years { year.credit == 0 }
    }
}

// Gives each open year its credit. The first `closed` years are closed.
pub fn allot(edit years: List<RestatedYear>, closed: Size, lease: Lease, books: [Book]) {
  spec known = books.map(book => book.facts())
  spec restated = (old years).map(year => year.restated)
  spec ahead = ahead_cents((old years)[..closed])

  proved require closed <= years.size and are_consecutive(books)
  proved require charges.is_built_on(lease, restated, known)
    and charges.is_chain(lease, restated, none)
  proved require every year in restated { year.base.year <= year.year }
  proved require every at, year in years {
    year.is_closed == (at < closed) and year.credit == 0 and year.has_its_refund()
  }

  claim succeeds or (fails :too_large and facts.gross_cents(known, lease) > Int.max_value())
  claim if succeeds { are_due(years, closed, lease, known) }
  claim if succeeds { are_limited(years, closed) }
  claim if succeeds { only_credits_differ(years, old years) }

  // No installment of a closed year's work then falls in an open year. So charging the open years
  // without those works would give the same shares, and every extra would be 0.
  if not leave_work_deferred(years[..closed]) {
    proof nothing_to_spare(lease, known, restated, closed)
    return
  }

  proof open_years_cost_no_more(known, closed, lease)
  prove books[closed..].map(book => book.facts()) == known[closed..]

  // Without the closed years' books, none of their works is carried into the open years.
  spared = charges.charge_years(lease, books[closed..], years[closed - 1].restated)
  var left = overpayment(years[..closed])
  for at, without in spared {
    // Only the open years' credits and refunds change.
    invariant only_credits_differ(years, old years) and years[..closed] == (old years)[..closed]
    invariant left >= 0 and left == ahead - years[closed..][..at].sum(year => year.credit.units)
    invariant are_allotted(years[closed..][..at], spared, ahead)

    edit year = years[closed + at]
    extra = max(year.restated.store_share - without.store_share, 0)
    credit = Money.units(Int(min(i128(extra.units), left)))
    left -= credit.units
    year.give_credit(credit)
  }

  prove years[..closed].sum(year => year.credit.units) == 0
}

// Only the credits differ, and the refunds follow them.
pub spec fn only_credits_differ(years: [RestatedYear], before: [RestatedYear]) -> Bool {
  years.size == before.size
    and every at, year in years { year.is_charged_as(before[at]) and year.has_its_refund() }
}

fn leave_work_deferred(years: [RestatedYear]) -> Bool {
  claim result == not end_paid_off(years.map(year => year.restated))

  years.last() is some(last) and last.restated.costs.still_deferred > 0
}

// In cents, and in 128 bits, since no audit is too large on account of its closed years' payments.
fn overpayment(years: [RestatedYear]) -> i128 {
  claim result == ahead_cents(years)

  var cents: i128 = 0
  for year in years { cents += year.paid.units - year.restated.store_share.units }
  max(cents, 0)
}
