// The landlord's yearly statements, as they were before the audit.
import time { Year }
import ./money { Amount, Percent }
import ./problems { Problem }
import ./refusals

pub type Measure = Decimal(2)

// In any unit, as long as the store and the center use the same one.
pub type Area = Measure where it > 0

// What the whole center spent on one thing. Findings refer to it by its name.
pub data Expense {
  name: Text,
  amount: Amount,
  varies_with_occupancy: Bool = false,
  is_capped: Bool = true,  // Leases usually leave taxes, insurance and utilities outside the cap.
  bears_fee: Bool = true,  // This only matters if the lease has an administrative fee.
}

pub data Statement {
  year: Year,
  store_area: Area,
  center_area: Area,
  occupancy: Percent,  // of the center's area, on average over the year
  expenses: List<Expense>,

  // What the store paid for the year. If it's none, that's taken to be what the lease charges on
  // this statement.
  paid: Amount? = none,

  // The rate of the administrative fee that the landlord billed. If it's none, that's the lease's.
  fee_percent: Percent? = none,
}

internal spec fn Statement.billed_cents(self) -> Int {
  @expenses.sum(expense => expense.amount.units)
}

// Sorts the statements by year. A gap is refused, since each year is built on the one before it.
pub fn in_order(statements: [Statement]) -> List<Statement> {
  claim succeeds == refusals.has_no_gap(statements.sorted_by(statement => statement.year))
  claim if succeeds { result.size > 0 and is_permutation(result, statements) }
  claim if succeeds { result == statements.sorted_by(statement => statement.year) }
  claim if succeeds {
    every at, statement in result { statement.year == result[0].year + at }
  }

  if statements.is_empty() { fail Problem.no_years }

  sorted = statements.sorted_by(statement => statement.year)
  for at in 1..sorted.size {
    previous = sorted[at - 1].year
    if sorted[at].year == previous { fail Problem.repeated_year(previous) }
    if sorted[at].year != previous + 1 { fail Problem.missing_year(previous + 1) }
  }

  sorted
}
