// Keeps the store from paying again for a major work that it paid for in a closed year. What it
// overpaid then is set against what the work's installments cost it in the open years.
part proofs/credits

import ./books { Book, are_consecutive }
import ./charges { Charge }
import ./facts { Facts }
import ./lease { Lease }
import ./money { Amount, Money }

// All that the store paid in these years, less all that it owed for them, or 0 if that's negative.
pub spec fn ahead_cents(years: [Charge], paid: [Amount]) -> Int {
  max(paid.sum(amount => amount.units) - years.sum(year => year.store_share.units), 0)
}

// The open years' charges by the lease's usual rules, with none of the closed years' works.
pub spec fn is_spared(lease: Lease, spared: [Charge], open: [Facts], closed: [Charge]) -> Bool {
  charges.is_built_on(lease, spared, open) and charges.is_chain(lease, spared, closed.last())
}

// From the earliest on, each open year is credited its extra, until what's `ahead` runs out.
pub spec fn are_allotted(credits: [Amount], open: [Charge], spared: [Charge], ahead: Int) -> Bool {
  credits.size <= open.size and open.size == spared.size and every at, credit in credits {
    extra = max(open[at].store_share.units - spared[at].store_share.units, 0)
    credit.units == min(extra, ahead - credits[..at].sum(given => given.units))
  }
}

// The rule for every year's credit.
pub spec fn are_due(
  credits: [Amount],
  lease: Lease,
  known: [Facts],
  restated: [Charge],
  paid: [Amount],
  closed: Int,
) -> Bool {
  if not (0 <= closed <= credits.size
      and credits.size == known.size == restated.size == paid.size) {
    return false
  }

  ahead = ahead_cents(restated[..closed], paid[..closed])
  (every at in 0..closed { credits[at] == 0 }) and any spared: List<Charge> {
    is_spared(lease, spared, known[closed..], restated[..closed])
      and are_allotted(credits[closed..], restated[closed..], spared, ahead)
  }
}

// Whether nothing is still deferred when these years end. That's so if there are none.
pub spec fn end_paid_off(years: [Charge]) -> Bool {
  years.size == 0 or years[years.size - 1].costs.still_deferred == 0
}

// They come out of what the store is ahead, and only if the closed years left something deferred.
pub spec fn are_limited(
  credits: [Amount],
  restated: [Charge],
  paid: [Amount],
  closed: Int,
) -> Bool {
  0 <= closed <= restated.size == paid.size
    and credits.sum(credit => credit.units) <= ahead_cents(restated[..closed], paid[..closed])
    and if end_paid_off(restated[..closed]) {
      every credit in credits { credit == 0 }
    }
}

// Returns each year's credit. The first `closed` years are closed.
pub fn allot(
  lease: Lease,
  books: [Book],
  restated: [Charge],
  paid: [Amount],
  closed: Size,
) -> List<Amount> {
  spec known = books.map(book => book.facts())
  spec ahead = ahead_cents(restated[..closed], paid[..closed])

  proved require closed <= books.size and paid.size == books.size and are_consecutive(books)
  proved require charges.is_built_on(lease, restated, known)
    and charges.is_chain(lease, restated, none)
  proved require every year in restated { year.base.year <= year.year }
  claim succeeds or (fails :too_large and facts.gross_cents(known, lease) > Int.max_value())
  claim if succeeds { are_due(result, lease, known, restated, paid, closed) }
  claim if succeeds {
    every at, credit in result { credit <= restated[at].store_share }
  }

  claim if succeeds { are_limited(result, restated, paid, closed) }

  // No installment of a closed year's work then falls in an open year. So charging the open years
  // without those works would give the same shares, and every extra would be 0.
  if not leave_work_deferred(restated[..closed]) {
    proof nothing_to_spare(lease, known, restated, closed)
    return List.filled(restated.size, Amount(0))
  }

  proof open_years_cost_no_more(known, closed, lease)
  prove books[closed..].map(book => book.facts()) == known[closed..]

  // Without the closed years' books, none of their works is carried into the open years.
  spared = charges.charge_years(lease, books[closed..], restated[closed - 1])
  var left = overpayment(restated[..closed], paid[..closed])
  var credits = List.filled(closed, Amount(0))
  for at, year in restated[closed..] {
    invariant credits.size == closed + at and every done in 0..closed { credits[done] == 0 }
    invariant left >= 0 and left == ahead - credits[closed..].sum(credit => credit.units)
    invariant are_allotted(credits[closed..], restated[closed..], spared, ahead)

    extra = max(year.store_share - spared[at].store_share, 0)
    credit = Money.units(Int(min(i128(extra.units), left)))
    left -= credit.units
    credits.push(credit)
  }

  credits
}

fn leave_work_deferred(years: [Charge]) -> Bool {
  claim result == not end_paid_off(years)

  years.last() is some(last) and last.costs.still_deferred > 0
}

// In cents, and in 128 bits, since no audit is too large on account of its closed years' payments.
fn overpayment(years: [Charge], paid: [Amount]) -> i128 {
  proved require years.size == paid.size
  claim result == ahead_cents(years, paid)

  var cents: i128 = 0
  for at, year in years { cents += paid[at].units - year.store_share.units }
  max(cents, 0)
}
