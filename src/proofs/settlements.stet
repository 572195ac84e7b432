// Why the accounts can be added up whenever the charges and the payments can.
part of settlements

pub proof fn accounts_are_bounded(years: [RestatedYear], ordered: [Statement]) {
  spec accounts = open_accounts(years)

  require years.size == ordered.size and every at, year in years { year.is_from(ordered[at]) }

  claim accounts.sum(year => year.net_owed.units) <= owed_cents(years)
  claim accounts.sum(year => year.paid.units) <= most_paid_cents(years, ordered)

  if years.size > 0 {
    last = years.size - 1
    accounts_are_bounded(years[..last], ordered[..last])
  }
}

// The closed years' refunds are 0, so the open years' accounts give the sum of them all.
pub proof fn open_accounts_add_up(years: [RestatedYear]) {
  require every year in years { year.has_its_refund() }

  claim open_accounts(years).sum(year => year.paid - year.net_owed)
    == years.sum(year => year.refund)

  if years.size > 0 { open_accounts_add_up(years[..years.size - 1]) }
}
