// Keeps the store from paying again for a major work that it paid for in a closed year. What it
// overpaid then is set against what the work's installments cost it in the open years.
import ./books { Book }
import ./charges { Charge }
import ./lease { Lease }
import ./money { Amount, Money }

// Returns each year's credit. The first `closed` years are closed.
pub fn allot(
  lease: Lease,
  books: [Book],
  restated: [Charge],
  paid: [Amount],
  closed: Size,
) -> List<Amount> {
  if closed == 0 or restated[closed - 1].costs.still_deferred == 0 {
    return List.filled(restated.size, Amount(0))
  }

  // Without the closed years' books, none of their works is carried into the open years.
  spared = charges.charge_years(lease, books[closed..], restated[..closed])
  var left = overpayment(restated[..closed], paid[..closed])
  var credits = List.filled(closed, Amount(0))
  for at, year in restated[closed..] {
    extra = max(year.store_share - spared[at].store_share, 0)
    credit = Money.units(Int(min(i128(extra.units), left)))
    left -= credit.units
    credits.push(credit)
  }

  credits
}

// In cents, and in 128 bits, since no audit is too large on account of its closed years' payments.
fn overpayment(years: [Charge], paid: [Amount]) -> i128 {
  var cents: i128 = 0
  for at, year in years { cents += paid[at].units - year.store_share.units }
  max(cents, 0)
}
