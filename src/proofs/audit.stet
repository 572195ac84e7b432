// Why the accounts can be added up whenever the charges and the payments can.
part of audit

proof fn accounts_are_bounded(
  years: [RestatedYear],
  ordered: [Statement],
  stated: [Charge],
  restated: [Charge],
) {
  spec accounts = open_accounts(years)

  require years.size == ordered.size
  require years.map(year => year.stated) == stated and years.map(year => year.restated) == restated
  require every at, year in years { year.paid == (ordered[at].paid else year.stated.store_share) }

  claim accounts.sum(year => year.net_owed.units) <= restated.sum(year => year.store_share.units)
  claim accounts.sum(year => year.paid.units)
    <= stated.sum(year => year.store_share.units) + ordered.sum(year => year.paid?.units else 0)

  if years.size > 0 {
    last = years.size - 1
    accounts_are_bounded(years[..last], ordered[..last], stated[..last], restated[..last])
  }
}

// The closed years' refunds are 0, so the open years' accounts give the sum of them all.
proof fn open_accounts_add_up(years: [RestatedYear]) {
  require every year in years {
    year.refund
      == if year.is_closed { 0 } else { year.paid - year.restated.store_share + year.credit }
  }

  claim open_accounts(years).sum(year => year.paid - year.net_owed)
    == years.sum(year => year.refund)

  if years.size > 0 { open_accounts_add_up(years[..years.size - 1]) }
}
