// Works out what the lease charges the store in each year, from a set of books.
import time { Year }
import ./books { Book }
import ./entries { Line }
import ./lease { Lease }
import ./money { Amount }
import ./works { Work }

pub data Charge {
  lines: List<Line>,
  installments: Amount,    // of earlier years' major works
  still_deferred: Amount,  // what's left of all major works so far, after this year
  recoverable: Amount,     // the lines' recoverable parts, and the installments
  vacancy_adjustment: Amount,
  store_share: Amount,
}

// A major work that was done in an earlier year.
data Carried { work: Work, done_in: Year }

fn Carried.age_in(self, year: Year) -> u16 { u16(year - @done_in) }

// The books have to be in order of year.
pub fn charge_years(lease: Lease, books: [Book]) -> List<Charge> {
  var charges = List<Charge>(), carried = List<Carried>()
  for book in books {
    charges.push(charge_year(lease, book, carried))

    carried.retain(each => each.work.balance_after(each.age_in(book.year)) > 0)
    for _, entry in book.entries {
      for work in entry.works { carried.push(Carried { work, done_in: book.year }) }
    }
  }

  charges
}

fn charge_year(lease: Lease, book: Book, carried: [Carried]) -> Charge {
  lines = book.entries.map((_, entry) => entry.line(book.floor, lease.gross_up_to))
  installments = money.total(carried.map(each => each.work.installment(each.age_in(book.year))))
  still_deferred = money.add(
    money.total(lines.map(line => line.deferred)),
    money.total(carried.map(each => each.work.balance_after(each.age_in(book.year)))),
  )

  recoverable = money.add(money.total(lines.map(line => line.recoverable)), installments)
  vacancy_adjustment = money.total(lines.map(line => line.vacancy_adjustment))
  store_share = book.floor.store_share(money.add(recoverable, vacancy_adjustment))
  Charge { lines, installments, still_deferred, recoverable, vacancy_adjustment, store_share }
}
