// The center's books: a checked copy of each statement, which findings then correct.
import time { Year }
import ./entries { Entry }
import ./findings { Finding }
import ./money { Amount }
import ./problems { Problem }
import ./statements { Area, Statement }
import ./works { Work }

pub type Floor { pub readonly store_area: Area, pub readonly center_area: Area }
  claim @store_area <= @center_area

pub fn Floor.new(year: Year, store_area: Area, center_area: Area) -> Floor {
  if store_area > center_area { fail Problem.store_larger_than_center(year) }

  Floor { store_area, center_area }
}

// The store's share of a cost, by floor area, to the nearest cent.
pub fn Floor.store_share(self, cost: Amount) -> Amount {
  claim result <= cost
  claim 2 * (result.units * @center_area.units - cost.units * @store_area.units).abs()
    <= @center_area.units

  cost.mul_div_decimal(@store_area, @center_area, :half_up)
    else panic("a share is no more than the whole")
}

pub data Book { year: Year, floor: Floor, entries: Map<Text, Entry> }

pub fn Book.new(statement: Statement) -> Book {
  year = statement.year
  var entries = Map<Text, Entry>()
  for expense in statement.expenses {
    if entries.has(expense.name) { fail Problem.repeated_expense(year, expense.name) }
    entries[expense.name] = Entry(expense)
  }

  Book { year, floor: Floor(year, statement.store_area, statement.center_area), entries }
}

// A finding that matches nothing is refused, since skipping it would lose a refund.
pub fn correct(edit books: List<Book>, finding: Finding) {
  year = finding.year()
  edit book = books.first_where(each => each.year == year) else fail Problem.unknown_year(year)
  match finding {
    :excluded(found) => {
      edit entry = book.entry(found.expense)
      if not entry.exclude(found.amount else entry.expense.amount) {
        fail Problem.findings_exceed_expense(year, found.expense)
      }
    }
    :major_work(found) => {
      edit entry = book.entry(found.expense)
      work = Work { cost: found.amount else entry.expense.amount, life_years: found.life_years }
      if not entry.spread(work) { fail Problem.findings_exceed_expense(year, found.expense) }
    }
  }
}

fn Book.entry(edit self, name: Str) -> edit Entry fails Problem {
  @entries.get(name) else fail Problem.unknown_expense(@year, name)
}
