// The lemmas behind `nobody_pays_twice`, in src/harms.stet.
part of audit

proof fn counts_each_cent_once(audit: Audit, ordered: [Statement], restated: [Charge], count: Int) {
  spec years = ordered.map(statement => facts.audited(statement, audit.findings))

  require 0 <= count <= ordered.size and charges.is_built_on(audit.lease, restated, years)
  require every at, statement in ordered { statement.year == ordered[0].year + at }

  claim accounted_cents(restated[..count])
    == ordered[..count].sum(statement => statement.billed_cents())

  if count > 0 {
    at = count - 1
    counts_each_cent_once(audit, ordered, restated, at)
    year_balances(restated[at].costs, years[at], years[..at], audit.lease)
    if at > 0 {
      year_balances(restated[at - 1].costs, years[at - 1], years[..at - 1], audit.lease)
    }
  }
}

spec fn left_cents(years: [Facts], year: Int) -> Int { years.sum(done => done.left_cents(year)) }

// This one serves `credits_are_only_for_closed_works` too.
proof fn year_balances(costs: Costs, year: Facts, earlier: [Facts], lease: Lease) {
  require costs.lists(year, lease.gross_up_to) and costs.adds_up(lease, year, earlier)
  claim costs.still_deferred.units == left_cents(earlier + [year], year.year)
  claim costs.recoverable_cents() + costs.excluded_cents() + costs.still_deferred.units
    == left_cents(earlier, year.year - 1) + year.billed_cents()

  prove costs.lines.sum(line => line.deferred.units) == year.left_cents(year.year)
  prove costs.lines.sum(line => line.recoverable.units + line.excluded.units + line.deferred.units)
    == year.billed_cents()
  prove every done in earlier {
    done.left_cents(year.year - 1)
      == done.due_cents(year.year, :all(true))
        + done.due_cents(year.year, :all(false))
        + done.left_cents(year.year)
  } by {
    facts.installments_pay_off(done, year.year)
  }
}

proof fn shares_are_accounted_for(years: [Charge]) {
  require every year in years { charges.is_within_spending(year) }
  claim years.sum(year => year.store_share.units + year.costs.excluded_cents())
    <= accounted_cents(years) + years.sum(year => year.costs.fee.units)
}
