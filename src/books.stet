// The center's books: a checked copy of each statement, which findings then correct.
import time { Year }
import ./entries { Entry }
import ./facts { Facts }
import ./findings { Finding }
import ./floors { Floor }
import ./lease { Lease }
import ./money { Percent }
import ./problems { Problem }
import ./refusals
import ./statements { Statement }
import ./works { Work }

pub type Book {
  pub readonly year: Year,
  pub readonly floor: Floor,
  pub readonly entries: Map<Text, Entry>,
  pub readonly fee_percent: Percent?,  // none is the lease's rate
  is_remeasured: Bool = false,
}
  claim every name, entry in @entries { entry.expense.name == name }

pub spec fn Book.facts(self) -> Facts {
  Facts {
    year: @year,
    store_area: @floor.store_area,
    center_area: @floor.center_area,
    occupancy: @floor.occupancy,
    items: @entries.values().map(entry => entry.item()),
    fee_percent: @fee_percent,
    is_remeasured: @is_remeasured,
  }
}

pub spec fn are_consecutive(books: [Book]) -> Bool {
  every at, book in books { book.year == books[0].year + at }
}

pub fn Book.new(statement: Statement) -> Book {
  claim if succeeds { result.facts() == facts.stated(statement) }
  claim succeeds == refusals.is_consistent(statement)

  year = statement.year
  var entries = Map<Text, Entry>()
  for at, expense in statement.expenses {
    invariant entries.size == at
    invariant every name, entry in entries { entry.expense.name == name }
    invariant every done, entry in entries.values() {
      entry.item() == facts.stated(statement).items[done]
    }

    if entries.has(expense.name) { fail Problem.repeated_expense(year, expense.name) }
    entries[expense.name] = Entry(expense)
  }

  floor = Floor(year, statement.store_area, statement.center_area, statement.occupancy)
  Book { year, floor, entries, fee_percent: statement.fee_percent }
}

// The books as the landlord stated them.
pub fn open(years: [Statement]) -> List<Book> {
  claim succeeds == every statement in years { refusals.is_consistent(statement) }
  claim if succeeds {
    result.map(book => book.facts()) == years.map(statement => facts.stated(statement))
  }

  years.map(statement => Book(statement))
}

// This needs no finding, and applies even if the landlord billed less.
pub fn Book.use_lease_rate(edit self) { @fee_percent = none }

// A finding that matches nothing or corrects nothing is refused, since skipping it would lose a
// refund. So is a second one that reclassifies an expense or remeasures a year, since their order
// would matter.
pub fn correct(edit books: List<Book>, finding: Finding) {
  claim books.size == (old books).size
  claim every at, each in books { each.year == (old books)[at].year }
  claim if succeeds and are_consecutive(old books) {
    every at, each in books { each.facts() == (old books)[at].facts().after(finding) }
  }

  claim if are_consecutive(old books) {
    succeeds == any each in old books { refusals.accepts(each.facts(), finding) }
  }

  year = finding.year()
  edit book = books.first_where(each => each.year == year) else fail Problem.unknown_year(year)
  match finding {
    :excluded(found) => {
      edit entry = book.entry(found.expense)
      if not entry.exclude(found.amount else entry.expense.amount) {
        fail Problem.findings_exceed_expense(year, found.expense)
      }
    }
    :major_work(found) => {
      edit entry = book.entry(found.expense)
      work = Work { cost: found.amount else entry.expense.amount, life_years: found.life_years }
      if not entry.spread(work) { fail Problem.findings_exceed_expense(year, found.expense) }
    }
    :reclassified(found) => {
      edit entry = book.entry(found.expense)
      if found.varies_with_occupancy is none
          and found.is_capped is none
          and found.bears_fee is none {
        fail Problem.nothing_reclassified(year, found.expense)
      }

      if entry.is_reclassified { fail Problem.reclassified_twice(year, found.expense) }
      entry.reclassify(found.varies_with_occupancy, found.is_capped, found.bears_fee)
    }
    :remeasured(found) => {
      if found.store_area is none and found.center_area is none and found.occupancy is none {
        fail Problem.nothing_remeasured(year)
      }

      if book.is_remeasured { fail Problem.remeasured_twice(year) }
      book.floor = Floor(
        year,
        found.store_area else book.floor.store_area,
        found.center_area else book.floor.center_area,
        found.occupancy else book.floor.occupancy,
      )
      book.is_remeasured = true
    }
  }
}

// This comes after the findings, since a wrong area or occupancy may be just what the audit found.
pub fn check_occupancy(books: [Book]) {
  claim succeeds == books.all(book => book.floor.holds_store())

  for book in books {
    if not book.floor.holds_store() { fail Problem.occupancy_below_store(book.year) }
  }
}

// An expense that a finding moves in only one of the two years would be held to a cap that was
// built without it, or would leave room under one that was built with it.
pub fn check_cap_classes(books: [Book], lease: Lease) {
  spec years = books.map(book => book.facts())

  proved require lease.cap is none or books.size == 0 or lease.base_years.has(books[0].year)
  claim succeeds == refusals.keeps_cap_classes(lease, years)

  if lease.cap is none { return }

  var base = 0
  for at, book in books {
    invariant refusals.is_base_of(lease, years, base, max(at - 1, 0)) or books.size == 0

    if lease.base_years.has(book.year) { base = at } else { book.check_against(books[base]) }
  }
}

fn Book.check_against(self, base: Book) {
  claim succeeds == refusals.agrees(@facts(), base.facts())

  for name, entry in @entries {
    original = base.entries.get(name) else continue
    if entry.expense.is_capped != original.expense.is_capped
        and (entry.has_cap_finding or original.has_cap_finding) {
      fail Problem.cap_class_differs(@year, name, base.year)
    }
  }
}

fn Book.entry(edit self, name: Str) -> edit Entry fails Problem {
  @entries.get(name) else fail Problem.unknown_expense(@year, name)
}
