// Carries each major work forward from the year that it was done in, until it's paid off.
part proofs/carrying

import time { Year }
import ./books { Book }
import ./facts { Facts, Item, Pool }
import ./money { Amount }
import ./works { Work }

// A major work that was done in an earlier year.
pub data Carried { work: Work, done_in: Year, is_capped: Bool, bears_fee: Bool }

pub inline fn Carried.installment(self, year: Year) -> Amount {
  @work.installment(u16(year - @done_in))
}

pub inline fn Carried.balance_after(self, year: Year) -> Amount {
  @work.balance_after(u16(year - @done_in))
}

pub spec fn due_cents(carried: [Carried], year: Int, pool: Pool) -> Int {
  carried.sum(each => if pool.has(each.is_capped, each.bears_fee) {
    each.work.due_cents(year - each.done_in)
  } else {
    0
  })
}

pub spec fn left_cents(carried: [Carried], year: Int) -> Int {
  carried.sum(each => each.work.left_cents(year - each.done_in))
}

// What's left of the works as `year` begins.
pub spec fn owing_cents(carried: [Carried], year: Int) -> Int {
  due_cents(carried, year, :all(true))
    + due_cents(carried, year, :all(false))
    + left_cents(carried, year)
}

// In `year`, the works that are carried come to the same as all the works of the earlier years.
pub spec fn stands_for(carried: [Carried], earlier: [Facts], year: Int) -> Bool {
  (every pool: Pool {
    due_cents(carried, year, pool) == earlier.sum(done => done.due_cents(year, pool))
  }) and left_cents(carried, year) == earlier.sum(done => done.left_cents(year))
}

pub spec fn unpaid(carried: [Carried], year: Int) -> [Carried] {
  carried.filter(each => each.work.left_cents(year - each.done_in) > 0)
}

pub spec fn works_of(items: [Item], done_in: Year) -> [Carried] {
  items.flat_map(item => item.works.map(work => Carried {
    work,
    done_in,
    is_capped: item.expense.is_capped,
    bears_fee: item.expense.bears_fee,
  }))
}

// Drops the works that the book's year paid off, and takes on those that were done in it.
pub fn carry_forward(edit carried: List<Carried>, book: Book) {
  proved require every each in carried { each.done_in <= book.year }
  claim carried == unpaid(old carried, book.year) + works_of(book.facts().items, book.year)
  claim every each in carried { each.done_in <= book.year }

  carried.retain(each => not each.work.is_paid_off(u16(book.year - each.done_in)))
  prove carried == unpaid(old carried, book.year)
  spec kept = carried
  spec items = book.facts().items
  spec var done = 0
  for _, entry in book.entries {
    // The entries are read in the order of the year's items.
    invariant done == book.entries.size - _rest.size()
    invariant carried == kept + works_of(items[..done], book.year)

    prove items[..done + 1] == items[..done] + [entry.item()]
    prove works_of(items[..done + 1], book.year)
      == works_of(items[..done], book.year) + works_of([entry.item()], book.year)
    spec done += 1
    for work in entry.works {
      carried.push(Carried {
        work,
        done_in: book.year,
        is_capped: entry.expense.is_capped,
        bears_fee: entry.expense.bears_fee,
      })
    }
  }
}
