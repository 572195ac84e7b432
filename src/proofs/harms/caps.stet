// The lemmas behind the harms of the caps, in src/harms.stet.
part of audit

// For `findings_never_split_an_expense`

proof fn lines_agree(
  audit: Audit,
  year: Costs,
  base: Costs,
  stated: Statement,
  stated_base: Statement,
) {
  spec known = facts.audited(stated, audit.findings)
  spec known_base = facts.audited(stated_base, audit.findings)

  require year.lists(known, audit.lease.gross_up_to)
    and base.lists(known_base, audit.lease.gross_up_to)
  require refusals.agrees(known, known_base)

  claim splits_only_as_stated(year, base, stated, stated_base)

  only_findings_move_expenses(stated, audit.findings)

  // The same holds in the base year.
  only_findings_move_expenses(stated_base, audit.findings)
}

proof fn only_findings_move_expenses(statement: Statement, found: [Finding]) {
  spec items = facts.audited(statement, found).items

  claim items.size == statement.expenses.size and every at, item in items {
    item.has_cap_finding or item.expense.is_capped == statement.expenses[at].is_capped
  }

  if found.size > 0 {
    only_findings_move_expenses(statement, found[..found.size - 1])
  }
}

// For `caps_grow_from_the_corrected_base`

proof fn caps_grow_from_base(lease: Lease, terms: Cap, years: [Charge], from: Int, age: Int) {
  spec base = years[from].costs.capped.units
  spec year = years[from + age]
  spec rise = terms.percent.units

  require lease.cap == terms and is_base_of(lease, years, from, from + age)
  require charges.is_chain(lease, years, none)
    and every at, each in years { each.year == years[0].year + at }
  decreases age

  claim year.base.year == years[from].year and year.base.capped.units == base
  claim if terms.kind == :cumulative {
    year.within_cap.units * 1_000_000 <= base * (1_000_000 + rise * age)
  } else {
    is_within_growth(year.within_cap.units, base, rise, age)
  }

  claim if terms.kind == :compounded and age > 0 {
    is_within_growth(ceiling_cents(year), base, rise, age)
  }

  if age > 0 {
    caps_grow_from_base(lease, terms, years, from, age - 1)
    last = years[from + age - 1]
    if terms.kind == :year_over_year {
      grows_one_year(year.within_cap.units, last.within_cap.units, base, rise, age - 1)
    }

    if terms.kind == :compounded {
      level = if age == 1 { base } else { ceiling_cents(last) }
      grows_one_year(ceiling_cents(year), level, base, rise, age - 1)
    }
  }
}

spec fn is_within_growth(cents: Int, base: Int, rise: Int, age: Int) -> Bool {
  age >= 0 and cents * 1_000_000.power(age) <= base * (1_000_000 + rise).power(age)
}

proof fn grows_one_year(next: Int, last: Int, base: Int, rise: Int, age: Int) {
  require rise >= 0 and is_within_growth(last, base, rise, age)
  require next * 1_000_000 <= last * (1_000_000 + rise)
  claim is_within_growth(next, base, rise, age + 1)
}

spec fn ceiling_cents(year: Charge) -> Int { year.cap?.units else Int.max_value() }
