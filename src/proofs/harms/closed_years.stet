// The lemmas behind the harms of closed years and their credits, in src/harms.stet.
part of audit

// For `only_open_years_are_claimed`

proof fn no_overcharge_no_bill(clause: AuditClause?, years: [RestatedYear]) {
  spec accounts = years.map(year => year.account())

  require years.all(year => year.paid <= year.restated.store_share - year.credit)

  claim not audit_cost.landlord_pays(clause, accounts)
}

// For `nobody_pays_twice_in_cash`

proof fn credit_covers_the_extra(
  lease: Lease,
  known: [Facts],
  years: [RestatedYear],
  closed: Int,
  at: Int,
) {
  spec restated = years.map(year => year.restated)
  spec ahead = credits.ahead_cents(years[..closed])
  spec most =
    known[at].share_cents(own_cost_cents(lease, restated[at].costs, known[at], known[closed..at]))

  require 0 <= closed <= at < years.size and charges.is_built_on(lease, restated, known)
  require credits.are_due(years, closed, lease, known)
  require years[..at + 1].sum(year => year.credit.units) < ahead

  claim restated[at].store_share.units - years[at].credit.units <= most

  prove years[..closed].sum(year => year.credit.units) == 0
  prove every spared: List<Charge> {
    if credits.is_spared(lease, spared, known[closed..], restated[..closed])
        and credits.are_allotted(years[closed..], spared, ahead) {
      restated[at].store_share.units - years[at].credit.units
        <= spared[at - closed].store_share.units
        <= most
    }
  } by {
    if credits.is_spared(lease, spared, known[closed..], restated[..closed]) {
      share_is_of_own_costs(
        lease,
        spared[at - closed],
        restated[at].costs,
        known[at],
        known[closed..at],
      )
    }
  }
}

proof fn share_is_of_own_costs(
  lease: Lease,
  charge: Charge,
  costs: Costs,
  year: Facts,
  earlier: [Facts],
) {
  require costs.lists(year, lease.gross_up_to) and charge.costs.lists(year, lease.gross_up_to)
  require charge.costs.adds_up(lease, year, earlier) and charges.keeps_cap(lease, charge)

  claim year.share_cents(charge.shared.units)
    <= year.share_cents(own_cost_cents(lease, costs, year, earlier))

  prove charge.costs.own_cents(true) + charge.costs.own_cents(false)
    == costs.lines.sum(line => line.recoverable.units + line.vacancy_adjustment.units)
}

// For `credits_are_only_for_closed_works`

proof fn no_work_defers_nothing(
  audit: Audit,
  ordered: [Statement],
  restated: [Charge],
  closed: Int,
) {
  spec known = ordered.map(statement => facts.audited(statement, audit.findings))

  require 0 <= closed <= ordered.size and charges.is_built_on(audit.lease, restated, known)
  require every statement in ordered[..closed] {
    has_no_work_before(audit.findings, statement.year + 1)
  }

  claim credits.end_paid_off(restated[..closed])

  if closed > 0 {
    last = closed - 1
    prove every at in 0..closed { known[at].left_cents(known[last].year) == 0 } by {
      only_findings_make_works(ordered[at], audit.findings)
    }

    year_balances(restated[last].costs, known[last], known[..last], audit.lease)
  }
}

proof fn only_findings_make_works(statement: Statement, found: [Finding]) {
  require has_no_work_before(found, statement.year + 1)

  claim every item in facts.audited(statement, found).items { item.works.size == 0 }

  if found.size > 0 { only_findings_make_works(statement, found[..found.size - 1]) }
}

// For the last two

proof fn closed_years_come_first(years: [RestatedYear], closed: Int) {
  require 0 <= closed <= years.size and every at, year in years { year.is_closed == (at < closed) }

  claim max(overpaid_cents(years), 0) == credits.ahead_cents(years[..closed])
}
