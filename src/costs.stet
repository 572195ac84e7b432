// Adds up what the landlord may share out in each year, before any cap.
part proofs/costs

import time { Year }
import ./books { Book, are_consecutive }
import ./carrying { Carried, due_cents, left_cents, owing_cents, stands_for }
import ./entries { Line }
import ./facts { Facts }
import ./floors { Floor }
import ./lease { AdminFee, Lease }
import ./money { Amount, Percent }

pub data Costs {
  lines: List<Line>,
  installments: Amount,    // of earlier years' major works
  still_deferred: Amount,  // what's left of all major works so far, after this year

  // The administrative fee, and the costs that it's a percentage of.
  fee_bearing: Amount = 0,
  fee_percent: Percent? = none,  // none if the lease has no fee
  fee: Amount = 0,

  // Between them, these hold the recoverable parts, the vacancy adjustments, the installments and
  // the fee.
  capped: Amount,
  uncapped: Amount,
}

// What the landlord really spent and may recover in this year, from all its tenants together.
internal spec fn Costs.recoverable_cents(self) -> Int {
  @lines.sum(line => line.recoverable.units) + @installments.units
}

internal spec fn Costs.total_cents(self) -> Int { @capped.units + @uncapped.units }

internal spec fn Costs.excluded_cents(self) -> Int { @lines.sum(line => line.excluded.units) }

// On a floor that holds the store, its share of these costs is no more than what's recoverable,
// with the fee.
internal spec fn Costs.is_covered(self, floor: Floor) -> Bool {
  not floor.holds_store()
    or floor.covers(@capped.units + @uncapped.units, @recoverable_cents() + @fee.units)
}

// Each of the year's expenses has its line, in the statement's order.
internal spec fn Costs.lists(self, year: Facts, gross_up_to: Percent?) -> Bool {
  @lines.size == year.items.size
    and every at, line in @lines { line.shows(year.items[at], year.occupancy, gross_up_to) }
}

// The lines' recoverable parts and vacancy adjustments, on one side of the cap.
internal spec fn Costs.own_cents(self, is_capped: Bool) -> Int {
  @lines.sum(line => if line.expense.is_capped == is_capped {
    line.recoverable.units + line.vacancy_adjustment.units
  } else {
    0
  })
}

// The totals hold the lines, the earlier years' works and the fee, and nothing else.
internal spec fn Costs.adds_up(self, lease: Lease, year: Facts, earlier: [Facts]) -> Bool {
  capped_due = earlier.sum(done => done.due_cents(year.year, :all(true)))
  uncapped_due = earlier.sum(done => done.due_cents(year.year, :all(false)))
  left = earlier.sum(done => done.left_cents(year.year))
  capped_fee = year.fee_cents(lease, earlier, true)
  uncapped_fee = year.fee_cents(lease, earlier, false)
  @capped.units == @own_cents(true) + capped_due + capped_fee
    and @uncapped.units == @own_cents(false) + uncapped_due + uncapped_fee
    and @fee.units == capped_fee + uncapped_fee
    and @fee_percent == year.fee_rate(lease)
    and @fee_bearing.units
      == year.bearing_cents(lease, earlier, true) + year.bearing_cents(lease, earlier, false)
    and @installments.units == capped_due + uncapped_due
    and @still_deferred.units == @lines.sum(line => line.deferred.units) + left
}

// A year's fee-bearing costs on one side of the cap, from the works that are carried into it.
spec fn bearing_cents(year: Facts, carried: [Carried], lease: Lease, is_capped: Bool) -> Int {
  terms = lease.admin_fee else return 0
  year.own_bearing_cents(lease.gross_up_to, terms.on_major_works, is_capped)
    + if terms.on_major_works { due_cents(carried, year.year, :bearing(is_capped)) } else { 0 }
}

pub fn tally_years(books: [Book], lease: Lease) -> List<Costs> {
  spec known = books.map(book => book.facts())
  spec most = facts.gross_cents(known, lease)

  proved require are_consecutive(books)
  claim succeeds or (fails :too_large and most > Int.max_value())
  claim if succeeds { result.sum(year => year.total_cents()) <= most }
  claim if succeeds {
    every at, year in result { year.adds_up(lease, known[at], known[..at]) }
  }

  claim if succeeds {
    result.size == books.size and every at, year in result { year.is_covered(books[at].floor) }
  }

  claim if succeeds {
    every at, year in result { year.lists(books[at].facts(), lease.gross_up_to) }
  }

  spec first = books.first()?.year else 0
  spec var deferred = 0
  var years = List<Costs>(), carried = List<Carried>()
  for at, book in books {
    invariant years.size == at
    invariant every done, year in years { year.adds_up(lease, known[done], known[..done]) }
    invariant every each in carried { each.done_in < books[0].year + at }
    invariant every year: Year {
      if at == 0 or year >= books[0].year + at { stands_for(carried, known[..at], year) }
    }

    // What's been shared out and what's still deferred never pass what came in, so they fit too.
    invariant deferred == known[..at].sum(done => done.left_cents(first + at - 1))
    invariant deferred >= 0
    invariant years.sum(year => year.total_cents()) + deferred
      <= facts.gross_cents(known[..at], lease)

    proof one_more_year(known, at, lease)
    prove book.year == first + at and known[at] == book.facts()
    prove deferred == owing_cents(carried, book.year)
    prove stands_for(carried, known[..at], book.year)
    proof bears_the_same(known[at], carried, known[..at], lease)
    years.push(tally_with_fee(book, carried, lease))
    prove years[at].adds_up(lease, known[at], known[..at])
    prove years[at].lines.sum(line => line.deferred.units) == known[at].left_cents(book.year)
    spec deferred = years[at].still_deferred.units
    prove deferred == known[..at + 1].sum(done => done.left_cents(book.year))

    spec before = carried
    carrying.carry_forward(edit carried, book)
    prove every year: Year {
      if year > book.year { stands_for(carried, known[..at] + [book.facts()], year) }
    } by {
      carrying.still_stands_for(before, known[..at], book.facts(), year)
    }
  }

  years
}

// The totals hold the lines, the works that are carried and these fees.
spec fn Costs.holds(
  self,
  carried: [Carried],
  year: Int,
  capped_fee: Int,
  uncapped_fee: Int,
) -> Bool {
  @capped.units == @own_cents(true) + due_cents(carried, year, :all(true)) + capped_fee
    and @uncapped.units == @own_cents(false) + due_cents(carried, year, :all(false)) + uncapped_fee
    and @fee.units == capped_fee + uncapped_fee
    and @installments.units
      == due_cents(carried, year, :all(true)) + due_cents(carried, year, :all(false))
    and @still_deferred.units == @lines.sum(line => line.deferred.units) + left_cents(carried, year)
}

fn tally_with_fee(book: Book, carried: [Carried], lease: Lease) -> Costs {
  spec year = book.facts()
  spec capped_cents = bearing_cents(year, carried, lease, true)
  spec uncapped_cents = bearing_cents(year, carried, lease, false)
  spec capped_fee = facts.percent_of(capped_cents, year.fee_rate(lease))
  spec uncapped_fee = facts.percent_of(uncapped_cents, year.fee_rate(lease))
  spec most = year.gross_cents(lease.gross_up_to)
    + owing_cents(carried, book.year)
    + max(capped_fee + uncapped_fee, 0)

  proved require every each in carried { each.done_in <= book.year }
  claim succeeds or (fails :too_large and most > Int.max_value())
  claim if succeeds { result.total_cents() + result.still_deferred.units <= most }
  claim if succeeds { result.is_covered(book.floor) }
  claim if succeeds { result.lists(year, lease.gross_up_to) }
  claim if succeeds { result.holds(carried, book.year, capped_fee, uncapped_fee) }
  claim if succeeds {
    result.fee_bearing.units == capped_cents + uncapped_cents
      and result.fee_percent == year.fee_rate(lease)
  }

  var costs = tally(book, carried, lease.gross_up_to)
  terms = lease.admin_fee else return costs

  // The fee-bearing costs are a part of costs that fit, so they fit too.
  proof bears_no_more_than_costs(costs, year, carried, lease, true)

  // The same holds on the other side of the cap.
  proof bears_no_more_than_costs(costs, year, carried, lease, false)

  capped = fee_bearing(book, carried, lease, true)
  uncapped = fee_bearing(book, carried, lease, false)
  rate = book.fee_percent else terms.percent
  costs.fee_percent = rate
  costs.add_fee(capped, rate, true)
  costs.add_fee(uncapped, rate, false)
  costs
}

// The year's costs that bear the fee, on one side of the cap.
fn fee_bearing(book: Book, carried: [Carried], lease: Lease, is_capped: Bool) -> Amount {
  spec year = book.facts()
  spec cents = bearing_cents(year, carried, lease, is_capped)

  proved require every each in carried { each.done_in <= book.year }
  claim succeeds or (fails :too_large and cents > Int.max_value())
  claim if succeeds { result.units == cents }

  AdminFee { on_major_works, .. } = lease.admin_fee else return 0
  var sum: Amount = 0
  spec var done = 0
  prove due_cents(carried, book.year, :bearing(is_capped)) >= 0
  for _, entry in book.entries {
    // The entries are read in the order of the year's items.
    invariant done == book.entries.size - _rest.size()
    invariant sum.units
      == bearing_of_first(year, done, lease.gross_up_to, on_major_works, is_capped)

    proof one_more_bearer(year, done, lease.gross_up_to, on_major_works, is_capped)
    spec done += 1
    if entry.expense.is_capped == is_capped {
      sum = money.add(sum, entry.fee_bearing(book.floor, lease.gross_up_to, on_major_works))
    }
  }

  if not on_major_works { return sum }

  for at, each in carried {
    invariant sum.units == bearing_cents(year, carried[..at], lease, is_capped)

    prove due_cents(carried[..at + 1], book.year, :bearing(is_capped))
      <= due_cents(carried, book.year, :bearing(is_capped))
    if each.bears_fee and each.is_capped == is_capped {
      sum = money.add(sum, each.installment(book.year))
    }
  }

  sum
}

// Rounds down, so that the fee is never a fraction of a cent above the rate.
fn Costs.add_fee(edit self, bearing: Amount, rate: Percent, is_capped: Bool) {
  fee = bearing.mul_div(rate.units, money.whole, :floor)
    else panic("a share is no more than the whole")
  @fee_bearing = money.add(@fee_bearing, bearing)
  @fee = money.add(@fee, fee)
  @add(fee, is_capped)
}

fn tally(book: Book, carried: [Carried], gross_up_to: Percent?) -> Costs {
  spec most = book.facts().gross_cents(gross_up_to) + owing_cents(carried, book.year)

  proved require every each in carried { each.done_in <= book.year }
  claim succeeds or (fails :too_large and most > Int.max_value())
  claim if succeeds { result.total_cents() + result.still_deferred.units <= most }
  claim if succeeds { result.is_covered(book.floor) }
  claim if succeeds { result.lists(book.facts(), gross_up_to) }
  claim if succeeds { result.holds(carried, book.year, 0, 0) }
  claim if succeeds { result.fee_bearing == 0 and result.fee_percent is none }

  prove owing_cents(carried, book.year) >= 0
  var costs = Costs { lines: [], installments: 0, still_deferred: 0, capped: 0, uncapped: 0 }
  for _, entry in book.entries {
    invariant costs.total_cents() + costs.still_deferred.units
      <= gross_of_first(book.facts(), costs.lines.size, gross_up_to)

    proof one_more_item(book.facts(), costs.lines.size, gross_up_to)
    prove entry.item() == book.facts().items[costs.lines.size]
    line = entry.line(book.floor, gross_up_to)

    // With this line the totals are still within `most`, so a sum only fails if that's too large.
    prove costs.total_cents()
        + costs.still_deferred.units
        + line.recoverable.units
        + line.vacancy_adjustment.units
        + line.deferred.units
      <= most
    costs.add(money.add(line.recoverable, line.vacancy_adjustment), line.expense.is_capped)
    costs.still_deferred = money.add(costs.still_deferred, line.deferred)
    costs.lines.push(line)
  }

  for at, each in carried {
    invariant costs.total_cents() + costs.still_deferred.units
      <= book.facts().gross_cents(gross_up_to) + owing_cents(carried[..at], book.year)

    proof carrying.one_more_work(carried, at, book.year)
    installment = each.installment(book.year)
    costs.add(installment, each.is_capped)
    costs.installments = money.add(costs.installments, installment)
    costs.still_deferred = money.add(costs.still_deferred, each.balance_after(book.year))
  }

  costs
}

fn Costs.add(edit self, amount: Amount, is_capped: Bool) {
  edit pool = if is_capped { @capped } else { @uncapped }
  pool = money.add(pool, amount)
}
