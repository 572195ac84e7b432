// The lemmas behind src/harms.stet.
part of audit

import ../costs { Costs }
import ../money { Percent }

proof fn counts_each_cent_once(audit: Audit, ordered: [Statement], restated: [Charge], count: Int) {
  spec years = ordered.map(statement => facts.audited(statement, audit.findings))

  require 0 <= count <= ordered.size and charges.is_built_on(audit.lease, restated, years)
  require every at, statement in ordered { statement.year == ordered[0].year + at }

  claim accounted_cents(restated[..count])
    == ordered[..count].sum(statement => statement.billed_cents())

  if count > 0 {
    at = count - 1
    counts_each_cent_once(audit, ordered, restated, at)
    year_balances(restated[at].costs, years[at], years[..at], audit.lease.gross_up_to)
    if at > 0 {
      year_balances(restated[at - 1].costs, years[at - 1], years[..at - 1], audit.lease.gross_up_to)
    }
  }
}

spec fn left_cents(years: [Facts], year: Int) -> Int { years.sum(done => done.left_cents(year)) }

proof fn year_balances(costs: Costs, year: Facts, earlier: [Facts], gross_up_to: Percent?) {
  require costs.lists(year, gross_up_to) and costs.adds_up(year.year, earlier)
  claim costs.still_deferred.units == left_cents(earlier + [year], year.year)
  claim costs.recoverable_cents() + costs.excluded_cents() + costs.still_deferred.units
    == left_cents(earlier, year.year - 1) + year.billed_cents()

  prove costs.lines.sum(line => line.deferred.units) == year.left_cents(year.year)
  prove costs.lines.sum(line => line.recoverable.units + line.excluded.units + line.deferred.units)
    == year.billed_cents()
  prove every done in earlier {
    done.left_cents(year.year - 1)
      == done.due_cents(year.year, true)
        + done.due_cents(year.year, false)
        + done.left_cents(year.year)
  } by {
    facts.installments_pay_off(done, year.year)
  }
}

proof fn shares_are_accounted_for(years: [Charge]) {
  require every year in years { charges.is_within_spending(year) }
  claim years.sum(year => year.store_share.units + year.costs.excluded_cents())
    <= accounted_cents(years)
}

proof fn totals_hold_adjustments(costs: Costs) {
  require costs.capped.units + costs.uncapped.units
    == costs.own_cents(true) + costs.own_cents(false) + costs.installments.units
  claim adds_only_to_variable_costs(costs)
}

spec fn is_within_growth(cents: Int, base: Int, rise: Int, age: Int) -> Bool {
  age >= 0 and cents * 1_000_000.power(age) <= base * (1_000_000 + rise).power(age)
}

proof fn grows_one_year(next: Int, last: Int, base: Int, rise: Int, age: Int) {
  require rise >= 0 and is_within_growth(last, base, rise, age)
  require next * 1_000_000 <= last * (1_000_000 + rise)
  claim is_within_growth(next, base, rise, age + 1)
}

proof fn caps_grow_from_base(lease: Lease, terms: Cap, years: [Charge], from: Int, age: Int) {
  spec base = years[from].costs.capped.units
  spec year = years[from + age]
  spec rise = terms.percent.units

  require lease.cap == terms and is_base_of(lease, years, from, from + age)
  require charges.is_chain(lease, years)
    and every at, each in years { each.year == years[0].year + at }
  decreases age

  claim year.base.year == years[from].year and year.base.capped.units == base
  claim if terms.kind == :cumulative {
    year.within_cap.units * 1_000_000 <= base * (1_000_000 + rise * age)
  } else {
    is_within_growth(year.within_cap.units, base, rise, age)
  }

  claim if terms.kind == :compounded and age > 0 {
    is_within_growth(ceiling_cents(year), base, rise, age)
  }

  if age > 0 {
    caps_grow_from_base(lease, terms, years, from, age - 1)
    last = years[from + age - 1]
    if terms.kind == :year_over_year {
      grows_one_year(year.within_cap.units, last.within_cap.units, base, rise, age - 1)
    }

    if terms.kind == :compounded {
      level = if age == 1 { base } else { ceiling_cents(last) }
      grows_one_year(ceiling_cents(year), level, base, rise, age - 1)
    }
  }
}

spec fn ceiling_cents(year: Charge) -> Int { year.cap?.units else Int.max_value() }
