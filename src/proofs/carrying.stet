// Why the works that are carried forward come to the same as all the works of the earlier years.
part of carrying

pub proof fn still_stands_for(carried: [Carried], earlier: [Facts], done: Facts, later: Int) {
  require done.year < later and every each in carried { each.done_in <= done.year }
  require stands_for(carried, earlier, later)
  claim stands_for(
    unpaid(carried, done.year) + works_of(done.items, done.year),
    earlier + [done],
    later,
  )

  paid_off_adds_nothing(carried, done.year, later, :all(true))
  takes_on_every_work(done.items, done.year, later, :all(true))
  prove every pool: Pool {
    due_cents(unpaid(carried, done.year), later, pool) == due_cents(carried, later, pool)
      and due_cents(works_of(done.items, done.year), later, pool) == done.due_cents(later, pool)
  } by {
    paid_off_adds_nothing(carried, done.year, later, pool)
    takes_on_every_work(done.items, done.year, later, pool)
  }
}

proof fn takes_on_every_work(items: [Item], done_in: Year, later: Int, pool: Pool) {
  claim due_cents(works_of(items, done_in), later, pool) == items.sum(item => {
    if pool.has(item.expense.is_capped, item.expense.bears_fee) {
      item.due_cents(later - done_in)
    } else {
      0
    }
  })

  claim left_cents(works_of(items, done_in), later)
    == items.sum(item => item.left_cents(later - done_in))

  if items.last() is some(last) {
    rest = items[..items.size - 1]
    takes_on_every_work(rest, done_in, later, pool)
  }
}

proof fn paid_off_adds_nothing(carried: [Carried], year: Int, later: Int, pool: Pool) {
  require year < later and every each in carried { each.done_in <= year }
  claim due_cents(unpaid(carried, year), later, pool) == due_cents(carried, later, pool)
  claim left_cents(unpaid(carried, year), later) == left_cents(carried, later)

  prove every each in carried {
    if each.work.left_cents(year - each.done_in) <= 0 {
      each.work.due_cents(later - each.done_in) == 0
        and each.work.left_cents(later - each.done_in) == 0
    }
  } by {
    // What a work has recovered never falls, and never passes its cost.
    works.stays_paid_off(each.work, year - each.done_in, later - each.done_in)
  }
}

pub proof fn one_more_work(carried: [Carried], at: Int, year: Int) {
  spec work = carried[at].work
  spec age = year - carried[at].done_in

  require 0 <= at < carried.size and every each in carried { each.done_in <= year }
  decreases carried.size - at

  claim owing_cents(carried[..at + 1], year)
    == owing_cents(carried[..at], year) + work.due_cents(age) + work.left_cents(age)
  claim owing_cents(carried[..at], year)
    <= owing_cents(carried[..at + 1], year)
    <= owing_cents(carried, year)

  if at + 1 < carried.size { one_more_work(carried, at + 1, year) }
}
