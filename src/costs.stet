// Adds up what the landlord may share out in each year, before any cap.
part proofs/costs

import time { Year }
import ./books { Book, are_consecutive }
import ./entries { Line }
import ./facts { Facts, Item }
import ./floors { Floor }
import ./lease { AdminFee, Lease }
import ./money { Amount, Percent }
import ./works { Work }

pub data Costs {
  lines: List<Line>,
  installments: Amount,    // of earlier years' major works
  still_deferred: Amount,  // what's left of all major works so far, after this year

  // The administrative fee, and the costs that it's a percentage of.
  fee_bearing: Amount = 0,
  fee_percent: Percent? = none,  // none if the lease has no fee
  fee: Amount = 0,

  // Between them, these hold the recoverable parts, the vacancy adjustments, the installments and
  // the fee.
  capped: Amount,
  uncapped: Amount,
}

// What the landlord really spent and may recover in this year, from all its tenants together.
internal spec fn Costs.recoverable_cents(self) -> Int {
  @lines.sum(line => line.recoverable.units) + @installments.units
}

internal spec fn Costs.total_cents(self) -> Int { @capped.units + @uncapped.units }

internal spec fn Costs.excluded_cents(self) -> Int { @lines.sum(line => line.excluded.units) }

// On a floor that holds the store, its share of these costs is no more than what's recoverable.
internal spec fn Costs.is_covered(self, floor: Floor) -> Bool {
  not floor.holds_store() or floor.covers(@capped.units + @uncapped.units, @recoverable_cents())
}

// Each of the year's expenses has its line, in the statement's order.
internal spec fn Costs.lists(self, year: Facts, gross_up_to: Percent?) -> Bool {
  @lines.size == year.items.size
    and every at, line in @lines { line.shows(year.items[at], year.occupancy, gross_up_to) }
}

// The lines' recoverable parts and vacancy adjustments, on one side of the cap.
internal spec fn Costs.own_cents(self, is_capped: Bool) -> Int {
  @lines.sum(line => if line.expense.is_capped == is_capped {
    line.recoverable.units + line.vacancy_adjustment.units
  } else {
    0
  })
}

// The totals hold the lines and the earlier years' works, and nothing else.
internal spec fn Costs.adds_up(self, year: Year, earlier: [Facts]) -> Bool {
  capped_due = earlier.sum(done => done.due_cents(year, true))
  uncapped_due = earlier.sum(done => done.due_cents(year, false))
  left = earlier.sum(done => done.left_cents(year))
  @capped.units == @own_cents(true) + capped_due
    and @uncapped.units == @own_cents(false) + uncapped_due
    and @installments.units == capped_due + uncapped_due
    and @still_deferred.units == @lines.sum(line => line.deferred.units) + left
}

// A major work that was done in an earlier year.
data Carried { work: Work, done_in: Year, is_capped: Bool, bears_fee: Bool }

inline fn Carried.installment(self, year: Year) -> Amount {
  @work.installment(u16(year - @done_in))
}

inline fn Carried.balance_after(self, year: Year) -> Amount {
  @work.balance_after(u16(year - @done_in))
}

spec fn due_cents(carried: [Carried], year: Int, is_capped: Bool) -> Int {
  carried.sum(each => if each.is_capped == is_capped {
    each.work.due_cents(year - each.done_in)
  } else {
    0
  })
}

spec fn left_cents(carried: [Carried], year: Int) -> Int {
  carried.sum(each => each.work.left_cents(year - each.done_in))
}

// What's left of the works as `year` begins.
spec fn owing_cents(carried: [Carried], year: Int) -> Int {
  due_cents(carried, year, true) + due_cents(carried, year, false) + left_cents(carried, year)
}

// In `year`, the works that are carried come to the same as all the works of the earlier years.
spec fn stands_for(carried: [Carried], earlier: [Facts], year: Int) -> Bool {
  due_cents(carried, year, true) == earlier.sum(done => done.due_cents(year, true))
    and due_cents(carried, year, false) == earlier.sum(done => done.due_cents(year, false))
    and left_cents(carried, year) == earlier.sum(done => done.left_cents(year))
}

pub fn tally_years(books: [Book], lease: Lease) -> List<Costs> {
  spec gross_up_to = lease.gross_up_to
  spec known = books.map(book => book.facts())
  spec most = facts.gross_cents(known, gross_up_to)

  proved require are_consecutive(books)
  claim succeeds or (fails :too_large and most > Int.max_value())
  claim if succeeds { result.sum(year => year.total_cents()) <= most }
  claim if succeeds {
    every at, year in result { year.adds_up(books[at].year, known[..at]) }
  }

  claim if succeeds {
    result.size == books.size and every at, year in result { year.is_covered(books[at].floor) }
  }

  claim if succeeds {
    every at, year in result { year.lists(books[at].facts(), gross_up_to) }
  }

  spec first = books.first()?.year else 0
  spec var deferred = 0
  var years = List<Costs>(), carried = List<Carried>()
  for at, book in books {
    invariant years.size == at
    invariant every each in carried { each.done_in < books[0].year + at }
    invariant every year: Year {
      if at == 0 or year >= books[0].year + at { stands_for(carried, known[..at], year) }
    }

    // What's been shared out and what's still deferred never pass what came in, so they fit too.
    invariant deferred == known[..at].sum(done => done.left_cents(first + at - 1))
    invariant deferred >= 0
    invariant years.sum(year => year.total_cents()) + deferred
      <= facts.gross_cents(known[..at], gross_up_to)

    proof one_more_year(known, at, gross_up_to)
    prove book.year == first + at and known[at] == book.facts()
    prove deferred == owing_cents(carried, book.year)
    years.push(tally_with_fee(book, carried, lease))
    prove years[at].lines.sum(line => line.deferred.units) == known[at].left_cents(book.year)
    spec deferred = years[at].still_deferred.units
    prove deferred == known[..at + 1].sum(done => done.left_cents(book.year))

    spec before = carried
    carry_forward(edit carried, book)
    prove every year: Year {
      if year > book.year { stands_for(carried, known[..at] + [book.facts()], year) }
    } by {
      still_stands_for(before, known[..at], book.facts(), year)
    }
  }

  years
}

spec fn unpaid(carried: [Carried], year: Int) -> [Carried] {
  carried.filter(each => each.work.left_cents(year - each.done_in) > 0)
}

spec fn works_of(items: [Item], done_in: Year) -> [Carried] {
  items.flat_map(item => item.works.map(work => Carried {
    work,
    done_in,
    is_capped: item.expense.is_capped,
    bears_fee: item.expense.bears_fee,
  }))
}

// Drops the works that the book's year paid off, and takes on those that were done in it.
fn carry_forward(edit carried: List<Carried>, book: Book) {
  proved require every each in carried { each.done_in <= book.year }
  claim carried == unpaid(old carried, book.year) + works_of(book.facts().items, book.year)
  claim every each in carried { each.done_in <= book.year }

  carried.retain(each => each.balance_after(book.year) > 0)
  prove carried == unpaid(old carried, book.year)
  spec kept = carried
  for _, entry in book.entries {
    invariant carried
      == kept + works_of(book.facts().items[..book.entries.size - _rest.size()], book.year)

    for work in entry.works {
      carried.push(Carried {
        work,
        done_in: book.year,
        is_capped: entry.expense.is_capped,
        bears_fee: entry.expense.bears_fee,
      })
    }
  }
}

fn tally_with_fee(book: Book, carried: [Carried], lease: Lease) -> Costs {
  proved require every each in carried { each.done_in <= book.year }

  var costs = tally(book, carried, lease.gross_up_to)
  terms = lease.admin_fee else return costs
  capped = fee_bearing(book, carried, lease.gross_up_to, terms, true)
  uncapped = fee_bearing(book, carried, lease.gross_up_to, terms, false)
  rate = book.fee_percent else terms.percent
  costs.fee_percent = rate
  costs.add_fee(capped, rate, true)
  costs.add_fee(uncapped, rate, false)
  costs
}

// The year's costs that bear the fee, on one side of the cap.
fn fee_bearing(
  book: Book,
  carried: [Carried],
  gross_up_to: Percent?,
  terms: AdminFee,
  is_capped: Bool,
) -> Amount {
  proved require every each in carried { each.done_in <= book.year }

  var sum: Amount = 0
  for _, entry in book.entries {
    if entry.expense.is_capped == is_capped {
      sum = money.add(sum, entry.fee_bearing(book.floor, gross_up_to, terms.on_major_works))
    }
  }

  if not terms.on_major_works { return sum }

  for each in carried {
    if each.bears_fee and each.is_capped == is_capped {
      sum = money.add(sum, each.installment(book.year))
    }
  }

  sum
}

// Rounds down, so that the fee is never a fraction of a cent above the rate.
fn Costs.add_fee(edit self, bearing: Amount, rate: Percent, is_capped: Bool) {
  fee = bearing.mul_div(rate.units, money.whole, :floor)
    else panic("a share is no more than the whole")
  @fee_bearing = money.add(@fee_bearing, bearing)
  @fee = money.add(@fee, fee)
  @add(fee, is_capped)
}

fn tally(book: Book, carried: [Carried], gross_up_to: Percent?) -> Costs {
  spec most = book.facts().gross_cents(gross_up_to) + owing_cents(carried, book.year)

  proved require every each in carried { each.done_in <= book.year }
  claim succeeds or (fails :too_large and most > Int.max_value())
  claim if succeeds { result.total_cents() + result.still_deferred.units <= most }
  claim if succeeds { result.is_covered(book.floor) }
  claim if succeeds { result.lists(book.facts(), gross_up_to) }
  claim if succeeds {
    result.capped.units == result.own_cents(true) + due_cents(carried, book.year, true)
      and result.uncapped.units == result.own_cents(false) + due_cents(carried, book.year, false)
      and result.installments.units
        == due_cents(carried, book.year, true) + due_cents(carried, book.year, false)
      and result.still_deferred.units
        == result.lines.sum(line => line.deferred.units) + left_cents(carried, book.year)
  }

  var costs = Costs { lines: [], installments: 0, still_deferred: 0, capped: 0, uncapped: 0 }
  for _, entry in book.entries {
    invariant costs.lines.size == book.entries.size - _rest.size()
    invariant costs.total_cents() + costs.still_deferred.units
      <= gross_of_first(book.facts(), costs.lines.size, gross_up_to)

    proof one_more_item(book.facts(), costs.lines.size, gross_up_to)
    prove entry.item() == book.facts().items[costs.lines.size]
    line = entry.line(book.floor, gross_up_to)
    costs.add(money.add(line.recoverable, line.vacancy_adjustment), line.expense.is_capped)
    costs.still_deferred = money.add(costs.still_deferred, line.deferred)
    costs.lines.push(line)
  }

  for at, each in carried {
    invariant costs.total_cents() + costs.still_deferred.units
      <= book.facts().gross_cents(gross_up_to) + owing_cents(carried[..at], book.year)
    invariant costs.installments.units <= costs.total_cents()

    proof one_more_work(carried, at, book.year)
    installment = each.installment(book.year)
    costs.add(installment, each.is_capped)
    costs.installments = money.add(costs.installments, installment)
    costs.still_deferred = money.add(costs.still_deferred, each.balance_after(book.year))
  }

  costs
}

fn Costs.add(edit self, amount: Amount, is_capped: Bool) {
  edit pool = if is_capped { @capped } else { @uncapped }
  pool = money.add(pool, amount)
}
