// How one expense is divided into what's recoverable, deferred and excluded.
import json { Json }
import ./money { Amount }
import ./statements { Expense }

// An expense, and what the findings have taken out of it.
pub type Entry {
  pub readonly expense: Expense,
  pub readonly upkeep: Amount,  // what's left as an ordinary cost of its year
  pub readonly excluded: Amount = 0,
}
  claim @upkeep + @excluded == @expense.amount

pub fn Entry.new(take expense: Expense) -> Entry { Entry { upkeep: expense.amount, expense } }

// Returns false, and changes nothing, if less than `amount` is left.
pub fn Entry.exclude(edit self, amount: Amount) -> Bool {
  claim result == (amount <= old @upkeep)
  claim @expense == old @expense
  claim @excluded == old @excluded + if result { amount } else { 0 }

  if amount > @upkeep { return false }
  @upkeep -= amount
  @excluded += amount
  true
}

// An expense's row in a restated year.
pub type Line {
  pub readonly expense: Expense,
  pub readonly recoverable: Amount,
  pub readonly excluded: Amount,
}
  claim @recoverable + @excluded == @expense.amount

pub Line is Json

pub fn Entry.line(self) -> Line {
  claim result.expense == @expense and result.excluded == @excluded

  Line { expense: @expense, recoverable: @upkeep, excluded: @excluded }
}
