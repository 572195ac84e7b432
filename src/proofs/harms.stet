// The lemmas behind src/harms.stet.
part of audit

import ../costs { Costs }

proof fn counts_each_cent_once(audit: Audit, ordered: [Statement], restated: [Charge], count: Int) {
  spec years = ordered.map(statement => facts.audited(statement, audit.findings))

  require 0 <= count <= ordered.size and charges.is_built_on(audit.lease, restated, years)
  require every at, statement in ordered { statement.year == ordered[0].year + at }

  claim accounted_cents(restated[..count])
    == ordered[..count].sum(statement => statement.billed_cents())

  if count > 0 {
    at = count - 1
    counts_each_cent_once(audit, ordered, restated, at)
    year_balances(restated[at].costs, years[at], years[..at], audit.lease)
    if at > 0 {
      year_balances(restated[at - 1].costs, years[at - 1], years[..at - 1], audit.lease)
    }
  }
}

spec fn left_cents(years: [Facts], year: Int) -> Int { years.sum(done => done.left_cents(year)) }

proof fn year_balances(costs: Costs, year: Facts, earlier: [Facts], lease: Lease) {
  require costs.lists(year, lease.gross_up_to) and costs.adds_up(lease, year, earlier)
  claim costs.still_deferred.units == left_cents(earlier + [year], year.year)
  claim costs.recoverable_cents() + costs.excluded_cents() + costs.still_deferred.units
    == left_cents(earlier, year.year - 1) + year.billed_cents()

  prove costs.lines.sum(line => line.deferred.units) == year.left_cents(year.year)
  prove costs.lines.sum(line => line.recoverable.units + line.excluded.units + line.deferred.units)
    == year.billed_cents()
  prove every done in earlier {
    done.left_cents(year.year - 1)
      == done.due_cents(year.year, :all(true))
        + done.due_cents(year.year, :all(false))
        + done.left_cents(year.year)
  } by {
    facts.installments_pay_off(done, year.year)
  }
}

proof fn shares_are_accounted_for(years: [Charge]) {
  require every year in years { charges.is_within_spending(year) }
  claim years.sum(year => year.store_share.units + year.costs.excluded_cents())
    <= accounted_cents(years) + years.sum(year => year.costs.fee.units)
}

proof fn totals_hold_adjustments(costs: Costs) {
  require costs.capped.units + costs.uncapped.units
    == costs.own_cents(true) + costs.own_cents(false) + costs.installments.units + costs.fee.units
  claim adds_only_to_variable_costs(costs)
}

proof fn fee_is_within_rate(audit: Audit, costs: Costs, year: Facts, earlier: [Facts]) {
  require costs.lists(year, audit.lease.gross_up_to) and costs.adds_up(audit.lease, year, earlier)
  require year.fee_percent is none and every done in earlier { done.year < year.year }
  claim costs.fee.units * 1_000_000 <= lease_rate(audit) * costs.fee_bearing.units

  side_is_bounded(audit.lease, costs, year, earlier, true)
  side_is_bounded(audit.lease, costs, year, earlier, false)
}

proof fn uncapped_is_within_rate(audit: Audit, costs: Costs, year: Facts, earlier: [Facts]) {
  require costs.lists(year, audit.lease.gross_up_to) and costs.adds_up(audit.lease, year, earlier)
  require year.fee_percent is none and every done in earlier { done.year < year.year }
  claim costs.uncapped.units * 1_000_000
    <= (costs.own_cents(false) + costs.installments.units) * (1_000_000 + lease_rate(audit))

  side_is_bounded(audit.lease, costs, year, earlier, true)
  side_is_bounded(audit.lease, costs, year, earlier, false)
}

proof fn side_is_bounded(
  lease: Lease,
  costs: Costs,
  year: Facts,
  earlier: [Facts],
  is_capped: Bool,
) {
  spec due = earlier.sum(done => done.due_cents(year.year, :all(is_capped)))

  require costs.lists(year, lease.gross_up_to) and every done in earlier { done.year < year.year }

  claim 0 <= earlier.sum(done => done.due_cents(year.year, :bearing(is_capped))) <= due
  claim 0 <= year.bearing_cents(lease, earlier, is_capped) <= costs.own_cents(is_capped) + due

  prove every done in earlier {
    0
      <= done.due_cents(year.year, :bearing(is_capped))
      <= done.due_cents(year.year, :all(is_capped))
  }
}

proof fn bears_only_allowed_costs(lease: Lease, costs: Costs, year: Facts, earlier: [Facts]) {
  spec on_major_works = lease.admin_fee?.on_major_works else false
  spec due = earlier.sum(done => done.due_cents(year.year, :bearing(true)))
    + earlier.sum(done => done.due_cents(year.year, :bearing(false)))

  require costs.lists(year, lease.gross_up_to) and costs.adds_up(lease, year, earlier)
  require every done in earlier { done.year < year.year }

  claim 0 <= due <= costs.installments.units
  claim costs.fee_bearing.units <= allowed_cents(costs) - put_off_cents(costs) + due

  side_is_bounded(lease, costs, year, earlier, true)
  side_is_bounded(lease, costs, year, earlier, false)
  prove every item in year.items { item.upkeep_cents() >= 0 and item.due_cents(0) >= 0 }
  prove year.own_bearing_cents(lease.gross_up_to, on_major_works, true)
      + year.own_bearing_cents(lease.gross_up_to, on_major_works, false)
    == year.items.sum(item => item.bearing_cents(year.occupancy, lease.gross_up_to, on_major_works))

  // What an item brings is no more than its line shows.
  prove 0
    <= year.items.sum(item => item.bearing_cents(year.occupancy, lease.gross_up_to, on_major_works))
    <= costs.lines.sum(line => if line.expense.bears_fee {
      line.recoverable.units + line.vacancy_adjustment.units
    } else {
      0
    })
}

// What's left of a year's fee-bearing works at the end of a later year.
spec fn bearing_left_cents(done: Facts, later: Int) -> Int {
  done.items.sum(item => if item.expense.bears_fee {
    item.left_cents(later - done.year)
  } else {
    0
  })
}

proof fn bearing_installments_pay_off(done: Facts, later: Int) {
  require done.year < later
  claim bearing_left_cents(done, later - 1)
    == done.due_cents(later, :bearing(true))
      + done.due_cents(later, :bearing(false))
      + bearing_left_cents(done, later)
  claim bearing_left_cents(done, later) >= 0

  prove every item in done.items {
    item.left_cents(later - 1 - done.year)
      == item.due_cents(later - done.year) + item.left_cents(later - done.year)
  }
}

proof fn bears_each_cent_once(lease: Lease, restated: [Charge], years: [Facts], count: Int) {
  spec last = (years.first()?.year else 0) + count - 1
  spec left = years[..count].sum(done => bearing_left_cents(done, last))

  require 0 <= count <= years.size and charges.is_built_on(lease, restated, years)
  require every at, year in years { year.year == years[0].year + at }

  claim left >= 0
  claim restated[..count].sum(year => year.costs.fee_bearing.units) + left
    <= restated[..count].sum(year => allowed_cents(year.costs))

  if count > 0 {
    at = count - 1
    bears_each_cent_once(lease, restated, years, at)
    bearing_balances(lease, restated[at].costs, years[at], years[..at])
    prove years[..count] == years[..at] + [years[at]]
  }
}

proof fn bearing_balances(lease: Lease, costs: Costs, year: Facts, earlier: [Facts]) {
  spec left = (earlier + [year]).sum(done => bearing_left_cents(done, year.year))

  require costs.lists(year, lease.gross_up_to) and costs.adds_up(lease, year, earlier)
  require every done in earlier { done.year < year.year }

  claim left >= 0
  claim costs.fee_bearing.units + left
    <= allowed_cents(costs) + earlier.sum(done => bearing_left_cents(done, year.year - 1))

  bears_only_allowed_costs(lease, costs, year, earlier)
  prove put_off_cents(costs) == bearing_left_cents(year, year.year)
  prove every done in earlier {
    bearing_left_cents(done, year.year) >= 0
      and bearing_left_cents(done, year.year - 1)
        == done.due_cents(year.year, :bearing(true))
          + done.due_cents(year.year, :bearing(false))
          + bearing_left_cents(done, year.year)
  } by {
    bearing_installments_pay_off(done, year.year)
  }
}

spec fn is_within_growth(cents: Int, base: Int, rise: Int, age: Int) -> Bool {
  age >= 0 and cents * 1_000_000.power(age) <= base * (1_000_000 + rise).power(age)
}

proof fn grows_one_year(next: Int, last: Int, base: Int, rise: Int, age: Int) {
  require rise >= 0 and is_within_growth(last, base, rise, age)
  require next * 1_000_000 <= last * (1_000_000 + rise)
  claim is_within_growth(next, base, rise, age + 1)
}

proof fn caps_grow_from_base(lease: Lease, terms: Cap, years: [Charge], from: Int, age: Int) {
  spec base = years[from].costs.capped.units
  spec year = years[from + age]
  spec rise = terms.percent.units

  require lease.cap == terms and is_base_of(lease, years, from, from + age)
  require charges.is_chain(lease, years, none)
    and every at, each in years { each.year == years[0].year + at }
  decreases age

  claim year.base.year == years[from].year and year.base.capped.units == base
  claim if terms.kind == :cumulative {
    year.within_cap.units * 1_000_000 <= base * (1_000_000 + rise * age)
  } else {
    is_within_growth(year.within_cap.units, base, rise, age)
  }

  claim if terms.kind == :compounded and age > 0 {
    is_within_growth(ceiling_cents(year), base, rise, age)
  }

  if age > 0 {
    caps_grow_from_base(lease, terms, years, from, age - 1)
    last = years[from + age - 1]
    if terms.kind == :year_over_year {
      grows_one_year(year.within_cap.units, last.within_cap.units, base, rise, age - 1)
    }

    if terms.kind == :compounded {
      level = if age == 1 { base } else { ceiling_cents(last) }
      grows_one_year(ceiling_cents(year), level, base, rise, age - 1)
    }
  }
}

spec fn ceiling_cents(year: Charge) -> Int { year.cap?.units else Int.max_value() }

proof fn no_overcharge_no_bill(clause: AuditClause?, years: [RestatedYear]) {
  spec accounts = years.map(year => year.account())

  require years.all(year => year.paid <= year.restated.store_share - year.credit)

  claim not audit_cost.landlord_pays(clause, accounts)
}

proof fn closed_years_come_first(years: [RestatedYear], closed: Int) {
  require 0 <= closed <= years.size and every at, year in years { year.is_closed == (at < closed) }

  claim max(overpaid_cents(years), 0) == credits.ahead_cents(years[..closed])
}

proof fn credit_covers_the_extra(
  lease: Lease,
  known: [Facts],
  years: [RestatedYear],
  closed: Int,
  at: Int,
) {
  spec restated = years.map(year => year.restated)
  spec ahead = credits.ahead_cents(years[..closed])
  spec most =
    known[at].share_cents(own_cost_cents(lease, restated[at].costs, known[at], known[closed..at]))

  require 0 <= closed <= at < years.size and charges.is_built_on(lease, restated, known)
  require credits.are_due(years, closed, lease, known)
  require years[..at + 1].sum(year => year.credit.units) < ahead

  claim restated[at].store_share.units - years[at].credit.units <= most

  prove years[..closed].sum(year => year.credit.units) == 0
  prove years[closed..][..at - closed].sum(year => year.credit.units) + years[at].credit.units
    < ahead
  prove every spared: List<Charge> {
    if credits.is_spared(lease, spared, known[closed..], restated[..closed])
        and credits.are_allotted(years[closed..], spared, ahead) {
      restated[at].store_share.units - years[at].credit.units
        <= spared[at - closed].store_share.units
        <= most
    }
  } by {
    if credits.is_spared(lease, spared, known[closed..], restated[..closed]) {
      share_is_of_own_costs(
        lease,
        spared[at - closed],
        restated[at].costs,
        known[at],
        known[closed..at],
      )
    }
  }
}

proof fn share_is_of_own_costs(
  lease: Lease,
  charge: Charge,
  costs: Costs,
  year: Facts,
  earlier: [Facts],
) {
  require costs.lists(year, lease.gross_up_to) and charge.costs.lists(year, lease.gross_up_to)
  require charge.costs.adds_up(lease, year, earlier) and charges.keeps_cap(lease, charge)

  claim year.share_cents(charge.shared.units)
    <= year.share_cents(own_cost_cents(lease, costs, year, earlier))

  prove charge.costs.own_cents(true) + charge.costs.own_cents(false)
    == costs.lines.sum(line => line.recoverable.units + line.vacancy_adjustment.units)
}

proof fn no_work_defers_nothing(
  audit: Audit,
  ordered: [Statement],
  restated: [Charge],
  closed: Int,
) {
  spec known = ordered.map(statement => facts.audited(statement, audit.findings))

  require 0 <= closed <= ordered.size and charges.is_built_on(audit.lease, restated, known)
  require every statement in ordered[..closed] {
    has_no_work_before(audit.findings, statement.year + 1)
  }

  claim credits.end_paid_off(restated[..closed])

  if closed > 0 {
    last = closed - 1
    prove every at in 0..closed { known[at].left_cents(known[last].year) == 0 } by {
      only_findings_make_works(ordered[at], audit.findings)
    }

    year_balances(restated[last].costs, known[last], known[..last], audit.lease)
  }
}

proof fn only_findings_make_works(statement: Statement, found: [Finding]) {
  require has_no_work_before(found, statement.year + 1)

  claim every item in facts.audited(statement, found).items { item.works.size == 0 }

  if found.size > 0 { only_findings_make_works(statement, found[..found.size - 1]) }
}

proof fn lines_agree(
  audit: Audit,
  year: Costs,
  base: Costs,
  stated: Statement,
  stated_base: Statement,
) {
  spec known = facts.audited(stated, audit.findings)
  spec known_base = facts.audited(stated_base, audit.findings)

  require year.lists(known, audit.lease.gross_up_to)
    and base.lists(known_base, audit.lease.gross_up_to)
  require refusals.agrees(known, known_base)

  claim splits_only_as_stated(year, base, stated, stated_base)

  only_findings_move_expenses(stated, audit.findings)

  // The same holds in the base year.
  only_findings_move_expenses(stated_base, audit.findings)
}

proof fn only_findings_move_expenses(statement: Statement, found: [Finding]) {
  spec items = facts.audited(statement, found).items

  claim items.size == statement.expenses.size and every at, item in items {
    item.has_cap_finding or item.expense.is_capped == statement.expenses[at].is_capped
  }

  if found.size > 0 {
    only_findings_move_expenses(statement, found[..found.size - 1])
  }
}
