// The center's books: a checked copy of each statement.
import time { Year }
import ./money { Amount }
import ./problems { Problem }
import ./statements { Area, Expense, Statement }

pub type Floor { pub readonly store_area: Area, pub readonly center_area: Area }
  claim @store_area <= @center_area

pub fn Floor.new(year: Year, store_area: Area, center_area: Area) -> Floor {
  if store_area > center_area { fail Problem.store_larger_than_center(year) }

  Floor { store_area, center_area }
}

// The store's share of a cost, by floor area, to the nearest cent.
pub fn Floor.store_share(self, cost: Amount) -> Amount {
  claim result <= cost
  claim 2 * (result.units * @center_area.units - cost.units * @store_area.units).abs()
    <= @center_area.units

  cost.mul_div_decimal(@store_area, @center_area, :half_up)
    else panic("a share is no more than the whole")
}

pub data Book { year: Year, floor: Floor, expenses: Map<Text, Expense> }

pub fn Book.new(statement: Statement) -> Book {
  year = statement.year
  var expenses = Map<Text, Expense>()
  for expense in statement.expenses {
    if expenses.has(expense.name) { fail Problem.repeated_expense(year, expense.name) }
    expenses[expense.name] = expense
  }

  Book { year, floor: Floor(year, statement.store_area, statement.center_area), expenses }
}
