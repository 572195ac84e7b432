// Adds up what the landlord may share out in each year, before any cap.
part proofs/costs

import time { Year }
import ./books { Book, are_consecutive }
import ./carrying { Carried, due_cents, left_cents, owing_cents, stands_for }
import ./entries { Line }
import ./facts { Facts }
import ./fees
import ./floors { Floor }
import ./lease { Lease }
import ./money { Amount, Percent }

pub data Costs {
  lines: List<Line>,
  installments: Amount,    // of earlier years' major works
  still_deferred: Amount,  // what's left of all major works so far, after this year

  // The administrative fee, and the costs that it's a percentage of.
  fee_bearing: Amount = 0,
  fee_percent: Percent? = none,  // none if the lease has no fee
  fee: Amount = 0,

  // Between them, these hold the recoverable parts, the vacancy adjustments, the installments and
  // the fee.
  capped: Amount,
  uncapped: Amount,
}

// What the landlord really spent and may recover in this year, from all its tenants together.
internal spec fn Costs.recoverable_cents(self) -> Int {
  @lines.sum(line => line.recoverable.units) + @installments.units
}

internal spec fn Costs.total_cents(self) -> Int { @capped.units + @uncapped.units }

internal spec fn Costs.excluded_cents(self) -> Int { @lines.sum(line => line.excluded.units) }

// On a floor that holds the store, its share of these costs is no more than what's recoverable,
// with the fee.
internal spec fn Costs.is_covered(self, floor: Floor) -> Bool {
  not floor.holds_store()
    or floor.covers(@capped.units + @uncapped.units, @recoverable_cents() + @fee.units)
}

// Each of the year's expenses has its line, in the statement's order.
internal spec fn Costs.lists(self, year: Facts, gross_up_to: Percent?) -> Bool {
  @lines.size == year.items.size
    and every at, line in @lines { line.shows(year.items[at], year.occupancy, gross_up_to) }
}

// The lines' recoverable parts and vacancy adjustments, on one side of the cap.
internal spec fn Costs.own_cents(self, is_capped: Bool) -> Int {
  @lines.sum(line => if line.expense.is_capped == is_capped {
    line.recoverable.units + line.vacancy_adjustment.units
  } else {
    0
  })
}

// The totals hold the lines, the earlier years' works and the fee, and nothing else.
internal spec fn Costs.adds_up(self, lease: Lease, year: Facts, earlier: [Facts]) -> Bool {
  capped_due = earlier.sum(done => done.due_cents(year.year, :all(true)))
  uncapped_due = earlier.sum(done => done.due_cents(year.year, :all(false)))
  left = earlier.sum(done => done.left_cents(year.year))
  capped_fee = year.fee_cents(lease, earlier, true)
  uncapped_fee = year.fee_cents(lease, earlier, false)
  @capped.units == @own_cents(true) + capped_due + capped_fee
    and @uncapped.units == @own_cents(false) + uncapped_due + uncapped_fee
    and @fee.units == capped_fee + uncapped_fee
    and @fee_percent == year.fee_rate(lease)
    and @fee_bearing.units
      == year.bearing_cents(lease, earlier, true) + year.bearing_cents(lease, earlier, false)
    and @installments.units == capped_due + uncapped_due
    and @still_deferred.units == @lines.sum(line => line.deferred.units) + left
}

pub fn tally_years(books: [Book], lease: Lease) -> List<Costs> {
  spec known = books.map(book => book.facts())
  spec most = facts.gross_cents(known, lease)

  proved require are_consecutive(books)
  claim succeeds or (fails :too_large and most > Int.max_value())
  claim if succeeds { result.sum(year => year.total_cents()) <= most }
  claim if succeeds {
    every at, year in result { year.adds_up(lease, known[at], known[..at]) }
  }

  claim if succeeds {
    result.size == books.size and every at, year in result { year.is_covered(books[at].floor) }
  }

  claim if succeeds {
    every at, year in result { year.lists(books[at].facts(), lease.gross_up_to) }
  }

  spec first = books.first()?.year else 0
  spec var deferred = 0
  var years = List<Costs>(), carried = List<Carried>()
  for at, book in books {
    invariant years.size == at
    invariant every done, year in years { year.adds_up(lease, known[done], known[..done]) }
    invariant every each in carried { each.done_in < books[0].year + at }
    invariant every year: Year {
      if at == 0 or year >= books[0].year + at { stands_for(carried, known[..at], year) }
    }

    // What's been shared out and what's still deferred never pass what came in, so they fit too.
    invariant deferred == known[..at].sum(done => done.left_cents(first + at - 1))
    invariant deferred >= 0
    invariant years.sum(year => year.total_cents()) + deferred
      <= facts.gross_cents(known[..at], lease)

    proof one_more_year(known, at, lease)
    prove book.year == first + at and known[at] == book.facts()
    prove deferred == owing_cents(carried, book.year)
    prove stands_for(carried, known[..at], book.year)
    proof bears_the_same(known[at], carried, known[..at], lease)
    years.push(tally(book, carried, lease))
    prove years[at].adds_up(lease, known[at], known[..at])
    prove years[at].lines.sum(line => line.deferred.units) == known[at].left_cents(book.year)
    spec deferred = years[at].still_deferred.units
    prove deferred == known[..at + 1].sum(done => done.left_cents(book.year))

    spec before = carried
    carrying.carry_forward(edit carried, book)
    prove every year: Year {
      if year > book.year { stands_for(carried, known[..at] + [book.facts()], year) }
    } by {
      carrying.still_stands_for(before, known[..at], book.facts(), year)
    }
  }

  years
}

fn tally(book: Book, carried: [Carried], lease: Lease) -> Costs {
  spec year = book.facts()
  spec capped_cents = bearing_cents(year, carried, lease, true)
  spec uncapped_cents = bearing_cents(year, carried, lease, false)
  spec capped_fee = facts.percent_of(capped_cents, year.fee_rate(lease))
  spec uncapped_fee = facts.percent_of(uncapped_cents, year.fee_rate(lease))
  spec most = year.gross_cents(lease.gross_up_to)
    + owing_cents(carried, book.year)
    + max(capped_fee + uncapped_fee, 0)

  proved require every each in carried { each.done_in <= book.year }
  claim succeeds or (fails :too_large and most > Int.max_value())
  claim if succeeds { result.total_cents() + result.still_deferred.units <= most }
  claim if succeeds { result.is_covered(book.floor) } by {
    lines_cover_the_costs(result, book.floor)
  }

  claim if succeeds { result.lists(year, lease.gross_up_to) }
  claim if succeeds { result.holds(carried, book.year, capped_fee, uncapped_fee) }
  claim if succeeds {
    result.fee_bearing.units == capped_cents + uncapped_cents
      and result.fee_percent == year.fee_rate(lease)
  }

  prove owing_cents(carried, book.year) >= 0
  var sums = tally_expenses(book, lease)
  sums.add_installments(book, carried, lease)
  sums.into_costs(fees.rate(lease.admin_fee, book.fee_percent))
}

// A year's running totals, before the fee.
data Tally {
  lines: List<Line> = [],
  installments: Amount = 0,
  still_deferred: Amount = 0,
  spent: Sides = Sides {},
  bearing: Sides = Sides {},  // the part of `spent` that bears the fee
}

// A sum that's kept apart for each side of the cap.
data Sides { capped: Amount = 0, uncapped: Amount = 0 }

fn Sides.add(edit self, amount: Amount, is_capped: Bool) {
  edit side = if is_capped { @capped } else { @uncapped }
  side = money.add(side, amount)
}

fn tally_expenses(book: Book, lease: Lease) -> Tally {
  spec year = book.facts()
  spec most = year.gross_cents(lease.gross_up_to)

  claim succeeds or (fails :too_large and most > Int.max_value())
  claim if succeeds {
    result.counts(year, [], lease) and are_covered(result.lines, book.floor)
  }

  var sums = Tally {}
  for _, entry in book.entries {
    invariant sums.before_fee().holds([], book.year, 0, 0)
    invariant sums.bearing.bears(first_items(year, sums.lines.size), [], lease)
    invariant sums.cents() <= gross_of_first(year, sums.lines.size, lease.gross_up_to)

    proof one_more_item(year, sums.lines.size, lease.gross_up_to)
    line = entry.line(book.floor, lease.gross_up_to)

    // With this line the totals are still within `most`, so a sum only fails if that's too large.
    prove sums.cents()
        + line.recoverable.units
        + line.vacancy_adjustment.units
        + line.deferred.units
      <= most
    is_capped = line.expense.is_capped
    sums.spent.add(money.add(line.recoverable, line.vacancy_adjustment), is_capped)
    sums.bearing.add(fees.bearing_part(lease.admin_fee, line, entry.upkeep), is_capped)
    sums.still_deferred = money.add(sums.still_deferred, line.deferred)
    sums.lines.push(line)
  }

  sums
}

fn Tally.add_installments(edit self, book: Book, carried: [Carried], lease: Lease) {
  spec year = book.facts()
  spec most = year.gross_cents(lease.gross_up_to) + owing_cents(carried, book.year)

  proved require every each in carried { each.done_in <= book.year }
  proved require @counts(year, [], lease)
  claim succeeds or (fails :too_large and most > Int.max_value())
  claim if succeeds { @counts(year, carried, lease) and @lines == old @lines }

  has_fee = fees.is_on_installments(lease.admin_fee)
  for at, each in carried {
    invariant @counts(year, carried[..at], lease)

    proof carrying.one_more_work(carried, at, book.year)
    installment = each.installment(book.year)
    @spent.add(installment, each.is_capped)
    if has_fee and each.bears_fee { @bearing.add(installment, each.is_capped) }
    @installments = money.add(@installments, installment)
    @still_deferred = money.add(@still_deferred, each.balance_after(book.year))
  }
}

// Each side of the cap has its own fee, which counts on that side.
fn Tally.into_costs(take self, fee_percent: Percent?) -> Costs {
  capped_fee = fees.fee_on(@bearing.capped, fee_percent)
  uncapped_fee = fees.fee_on(@bearing.uncapped, fee_percent)
  Costs {
    lines: @lines,
    installments: @installments,
    still_deferred: @still_deferred,
    fee_bearing: money.add(@bearing.capped, @bearing.uncapped),
    fee_percent,
    fee: money.add(capped_fee, uncapped_fee),
    capped: money.add(@spent.capped, capped_fee),
    uncapped: money.add(@spent.uncapped, uncapped_fee),
  }
}
