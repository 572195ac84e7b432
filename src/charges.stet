// Works out what the lease charges the store in each year, from a set of books.
import ./books { Book }
import ./entries { Line }
import ./money { Amount }

pub data Charge { lines: List<Line>, recoverable: Amount, store_share: Amount }

pub fn charge_years(books: [Book]) -> List<Charge> {
  books.map(book => {
    lines = book.entries.map((_, entry) => entry.line())
    recoverable = money.total(lines.map(line => line.recoverable))
    Charge { lines, recoverable, store_share: book.floor.store_share(recoverable) }
  })
}
