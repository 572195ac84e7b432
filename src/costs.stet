// Adds up what the landlord may share out in each year, before any cap.
import time { Year }
import ./books { Book }
import ./entries { Line }
import ./facts { Facts }
import ./floors { Floor }
import ./money { Amount, Percent }
import ./works { Work }

pub data Costs {
  lines: List<Line>,
  installments: Amount,    // of earlier years' major works
  still_deferred: Amount,  // what's left of all major works so far, after this year

  // Between them, these hold the recoverable parts, the vacancy adjustments and the installments.
  capped: Amount,
  uncapped: Amount,
}

// What the landlord really spent and may recover in this year, from all its tenants together.
pub spec fn Costs.recoverable_cents(self) -> Int {
  @lines.sum(line => line.recoverable.units) + @installments.units
}

pub spec fn Costs.is_covered(self, floor: Floor) -> Bool {
  floor.covers(@capped.units + @uncapped.units, @recoverable_cents())
}

// Each of the year's expenses has its line, in the statement's order.
pub spec fn Costs.lists(self, year: Facts, gross_up_to: Percent?) -> Bool {
  @lines.size == year.items.size
    and every at, line in @lines { line.shows(year.items[at], year.occupancy, gross_up_to) }
}

// A major work that was done in an earlier year.
data Carried { work: Work, done_in: Year, is_capped: Bool }

fn Carried.installment(self, year: Year) -> Amount { @work.installment(u16(year - @done_in)) }
fn Carried.balance_after(self, year: Year) -> Amount { @work.balance_after(u16(year - @done_in)) }

// The books have to be in order of year.
pub fn tally_years(books: [Book], gross_up_to: Percent?) -> List<Costs> {
  claim if succeeds {
    result.size == books.size and every at, year in result { year.is_covered(books[at].floor) }
  }

  claim if succeeds {
    every at, year in result { year.lists(books[at].facts(), gross_up_to) }
  }

  var years = List<Costs>(), carried = List<Carried>()
  for book in books {
    years.push(tally(book, carried, gross_up_to))

    carried.retain(each => each.balance_after(book.year) > 0)
    for _, entry in book.entries {
      for work in entry.works {
        carried.push(Carried { work, done_in: book.year, is_capped: entry.expense.is_capped })
      }
    }
  }

  years
}

fn tally(book: Book, carried: [Carried], gross_up_to: Percent?) -> Costs {
  claim if succeeds { result.is_covered(book.floor) }
  claim if succeeds { result.lists(book.facts(), gross_up_to) }

  var costs = Costs { lines: [], installments: 0, still_deferred: 0, capped: 0, uncapped: 0 }
  for _, entry in book.entries {
    line = entry.line(book.floor, gross_up_to)
    costs.add(money.add(line.recoverable, line.vacancy_adjustment), line.expense.is_capped)
    costs.still_deferred = money.add(costs.still_deferred, line.deferred)
    costs.lines.push(line)
  }

  for each in carried {
    installment = each.installment(book.year)
    costs.add(installment, each.is_capped)
    costs.installments = money.add(costs.installments, installment)
    costs.still_deferred = money.add(costs.still_deferred, each.balance_after(book.year))
  }

  costs
}

fn Costs.add(edit self, amount: Amount, is_capped: Bool) {
  edit pool = if is_capped { @capped } else { @uncapped }
  pool = money.add(pool, amount)
}
