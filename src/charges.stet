// Works out what the lease charges the store in each year, from a set of books.
import ./books { Book }
import ./money { Amount }

pub data Charge { recoverable: Amount, store_share: Amount }

pub fn charge_years(books: [Book]) -> List<Charge> {
  books.map(book => {
    recoverable = money.total(book.expenses.values().map(expense => expense.amount))
    Charge { recoverable, store_share: book.floor.store_share(recoverable) }
  })
}
