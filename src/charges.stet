// Works out what the lease charges the store in each year, from a set of books.
import time { Year }
import ./books { Book, are_consecutive }
import ./costs { Costs }
import ./facts { Facts }
import ./lease { Cap, Lease }
import ./money { Amount, Percent }

// The latest base year, and its costs.
pub data Base { year: Year, capped: Amount, total: Amount }

pub data Charge {
  year: Year,
  costs: Costs,
  base: Base,
  cap: Amount?,            // none in a base year, without a cap, or if no cost could reach it
  within_cap: Amount,      // the capped costs that may be shared out
  base_deduction: Amount,  // what the landlord bears, if the store only pays for increases
  shared: Amount,          // what the store pays a share of
  store_share: Amount,
}

// The largest whole number of cents that's no more than `percent`, `times` over, above `amount`.
spec fn most_after(amount: Amount, percent: Percent, times: Int) -> Int {
  amount.units + amount.units * percent.units * times / 1_000_000
}

// The lease's rule for one year's cap, given the year before.
pub spec fn follows(lease: Lease, previous: Charge, next: Charge) -> Bool {
  if lease.base_years.has(next.year) { return is_base(next) }

  terms = lease.cap else return next.base == previous.base and next.cap is none
  base = previous.base
  next.base == base and match terms.kind {
    :year_over_year => is_cap(next.cap, most_after(previous.within_cap, terms.percent, 1))
    :cumulative => is_cap(next.cap, most_after(base.capped, terms.percent, next.year - base.year))
    :compounded if previous.year == base.year =>
      is_cap(next.cap, most_after(base.capped, terms.percent, 1))
    :compounded => if previous.cap is some(last) {
      is_cap(next.cap, most_after(last, terms.percent, 1))
    } else {
      next.cap is none
    }
  }
}

spec fn is_cap(cap: Amount?, cents: Int) -> Bool {
  if cap is some(amount) { amount.units == cents } else { cents > Int.max_value() }
}

pub spec fn is_base(year: Charge) -> Bool {
  year.cap is none
    and year.base.year == year.year
    and year.base.capped == year.costs.capped
    and year.base.total == year.costs.capped + year.costs.uncapped
}

// What's shared out is the capped costs up to the cap, and the others, less any base.
pub spec fn keeps_cap(lease: Lease, year: Charge) -> Bool {
  allowed = year.within_cap + year.costs.uncapped
  year.within_cap == min(year.costs.capped, year.cap else year.costs.capped)
    and year.shared
      == if lease.pays_only_increases { max(allowed - year.base.total, 0) } else { allowed }
    and year.base_deduction == allowed - year.shared
}

// Every year is held to a cap that's built on the years before it. The first is a base year, unless
// the list carries on from a `year_before`.
pub spec fn is_chain(lease: Lease, years: [Charge], year_before: Charge?) -> Bool {
  (years.size == 0
      or if year_before is some(previous) {
        follows(lease, previous, years[0])
      } else {
        is_base(years[0])
      })
    and (every at in 1..years.size { follows(lease, years[at - 1], years[at]) })
    and (every year in years { keeps_cap(lease, year) })
}

// Whatever a year really cost, the capped costs that are shared out rise no faster from the year
// before than a year-over-year cap allows. `caps_grow_from_the_corrected_base`, in harms.stet,
// limits their rise from the base year under every kind of cap.
pub proof fn rises_no_faster(lease: Lease, terms: Cap, previous: Charge, next: Charge) {
  require lease.cap == terms and terms.kind == :year_over_year
  require not lease.base_years.has(next.year)
  require follows(lease, previous, next) and keeps_cap(lease, next)

  claim (next.within_cap.units - previous.within_cap.units) * 1_000_000
    <= previous.within_cap.units * terms.percent.units
}

// The store's share is no more than the landlord may recover from the whole center, with its fee.
pub spec fn is_within_spending(year: Charge) -> Bool {
  year.store_share.units <= year.costs.recoverable_cents() + year.costs.fee.units
}

// Each year's charge is worked out from that year's facts.
pub spec fn is_built_on(lease: Lease, charges: [Charge], years: [Facts]) -> Bool {
  charges.size == years.size and every at, each in charges {
    each.year == years[at].year
      and each.costs.lists(years[at], lease.gross_up_to)
      and each.costs.adds_up(lease, years[at], years[..at])
      and each.store_share.units == years[at].share_cents(each.shared.units)
  }
}

// Nothing is kept from an earlier call, so each cap is built on the books as they are now. A
// `year_before` passes on its base and its cap, but no works.
pub fn charge_years(lease: Lease, books: [Book], year_before: read Charge? = none) -> List<Charge> {
  spec most = facts.gross_cents(books.map(book => book.facts()), lease)

  proved require are_consecutive(books)
  proved require every book in books { (year_before?.base.year else 0) <= book.year }
  claim succeeds or (fails :too_large and most > Int.max_value())
  claim if succeeds { result.sum(year => year.store_share.units) <= most }
  claim if succeeds {
    result.size == books.size and is_chain(lease, result, year_before)
  }

  claim if succeeds { is_built_on(lease, result, books.map(book => book.facts())) }
  claim if succeeds {
    every at, year in result { year.base.year <= year.year and year.year == books[at].year }
  }

  claim if succeeds and books.all(book => book.floor.holds_store()) {
    every year in result { is_within_spending(year) }
  }

  tallied = costs.tally_years(books, lease)
  var charges = List<Charge>()
  for at, year_costs in tallied {
    invariant charges.size == at and is_chain(lease, charges, year_before)
    invariant every each in charges { each.base.year <= each.year }
    invariant is_built_on(lease, charges, books[..at].map(book => book.facts()))
    invariant charges.sum(year => year.store_share.units)
      <= tallied[..at].sum(year => year.total_cents())

    book = books[at]
    latest: read Charge? = if at == 0 { year_before } else { charges.last() }
    if latest is some(previous) and not lease.base_years.has(book.year) {
      cap = next_cap(lease.cap, previous, book.year)
      charges.push(charge(lease, book, year_costs, previous.base, cap))
    } else {
      total = money.add(year_costs.capped, year_costs.uncapped)
      base = Base { year: book.year, capped: year_costs.capped, total }
      charges.push(charge(lease, book, year_costs, base, none))
    }
  }

  charges
}

fn charge(lease: Lease, book: Book, take year_costs: Costs, base: Base, cap: Amount?) -> Charge {
  claim succeeds or (fails :too_large and year_costs.total_cents() > Int.max_value())
  claim if succeeds { result.store_share.units <= year_costs.total_cents() }
  claim if succeeds and book.floor.holds_store() and year_costs.is_covered(book.floor) {
    is_within_spending(result)
  }

  claim if succeeds {
    result.store_share.units == book.facts().share_cents(result.shared.units)
  }

  within_cap = min(year_costs.capped, cap else year_costs.capped)
  allowed = money.add(within_cap, year_costs.uncapped)

  // A year that costs less than its base year is free, and the difference isn't paid back.
  base_deduction: Amount = if lease.pays_only_increases { min(base.total, allowed) } else { 0 }
  shared = allowed - base_deduction
  store_share = book.floor.store_share(shared)
  Charge {
    year: book.year,
    costs: year_costs,
    base,
    cap,
    within_cap,
    base_deduction,
    shared,
    store_share,
  }
}

fn next_cap(terms: Cap?, previous: Charge, year: Year) -> Amount? {
  proved require previous.base.year <= year

  Cap { kind, percent } = try terms
  base = previous.base
  match kind {
    :year_over_year => raised(previous.within_cap, percent, 1)
    :cumulative => raised(base.capped, percent, u16(year - base.year))
    :compounded if previous.year == base.year => raised(base.capped, percent, 1)
    :compounded => raised(try previous.cap, percent, 1)
  }
}

// Rounds down, so that a rise is never a fraction of a cent above what the lease allows. Returns
// none for a cap that's above every Amount, since that holds nothing back.
fn raised(amount: Amount, percent: Percent, times: u16) -> Amount? {
  claim is_cap(result, most_after(amount, percent, times))

  try amount.mul_div(money.whole + percent.units * times, money.whole, :floor)
}
