// The library's entry point: `restate` takes an Audit, and returns each year's refund and who pays
// for the audit.
part harms
part proofs/harms/caps, proofs/harms/closed_years, proofs/harms/fees
part proofs/harms/paying_twice, proofs/harms/vacancies

import json { Json }
import time { Year }
import ./audit_cost { Payer }
import ./books { Book }
import ./charges { Charge }
import ./credits
import ./facts { Facts }
import ./findings { Finding }
import ./lease { Lease }
import ./money { Money }
import ./problems { Problem }
import ./refusals
import ./settlements { RestatedYear }
import ./statements { Statement }

// All that the analyst supplies. The years may be in any order.
pub data Audit {
  lease: Lease = Lease {},
  years: List<Statement>,
  findings: List<Finding> = [],

  // Every earlier year is closed, as it's too late to dispute. If it's none, all years are open.
  first_open_year: Year? = none,
}

pub data Restatement { years: List<RestatedYear>, net_refund: Money, audit_paid_by: Payer }

pub Audit is Json
pub Restatement is Json

spec fn Audit.by_year(self) -> [Statement] { @years.sorted_by(statement => statement.year) }

spec fn Audit.stated_facts(self) -> [Facts] { @by_year().map(statement => facts.stated(statement)) }

spec fn Audit.audited_facts(self) -> [Facts] {
  @by_year().map(statement => facts.audited(statement, @findings))
}

spec fn Audit.closed_count(self) -> Int {
  first = @by_year().first()?.year else 0
  (@first_open_year else first) - first
}

// Fails with a Problem if the audit contradicts itself, or has a fraction for a percentage.
pub fn restate(audit: Audit) -> Restatement {
  claim never panics
  claim terminates
  claim if refusals.is_valid(audit.lease, audit.by_year(), audit.findings, audit.first_open_year) {
    succeeds
      or (fails :too_large
        and not refusals.is_countable(audit.lease, audit.by_year(), audit.findings))
  } else {
    fails
  }

  claim if succeeds { result.years.size == audit.years.size }
  claim if succeeds {
    every year in result.years { year.restated.year == year.year }
  }

  claim if succeeds {
    every at, year in result.years { year.year == result.years[0].year + at }
  }

  // The restated charges come from the statements as every finding corrects them.
  claim if succeeds {
    charges.is_built_on(audit.lease, result.years.map(year => year.restated), audit.audited_facts())
  }

  claim if succeeds {
    charges.is_chain(audit.lease, result.years.map(year => year.restated), none)
  }

  claim if succeeds {
    every year in result.years { charges.is_within_spending(year.restated) }
  }

  // The stated charges follow the same rules, on the landlord's figures.
  claim if succeeds {
    charges.is_built_on(audit.lease, result.years.map(year => year.stated), audit.stated_facts())
  }

  claim if succeeds {
    charges.is_chain(audit.lease, result.years.map(year => year.stated), none)
  }

  claim if succeeds {
    every at, year in result.years {
      year.paid == (audit.by_year()[at].paid else year.stated.store_share)
        and year.is_paid_assumed == (audit.by_year()[at].paid is none)
    }
  }

  claim if succeeds {
    every year in result.years {
      year.is_closed == (year.year < (audit.first_open_year else 0))
    }
  }

  claim if succeeds {
    credits.are_due(result.years, audit.closed_count(), audit.lease, audit.audited_facts())
  }

  claim if succeeds { credits.are_limited(result.years, audit.closed_count()) }
  claim if succeeds {
    every year in result.years {
      year.refund
        == if year.is_closed { 0 } else { year.paid - year.restated.store_share + year.credit }
    }
  }

  claim if succeeds { result.net_refund == result.years.sum(year => year.refund) }
  claim if succeeds {
    (result.audit_paid_by == :landlord) == audit_cost.landlord_pays(
      audit.lease.audit_clause,
      result.years.filter(year => not year.is_closed).map(year => year.account()),
    )
  }

  ordered = checked_statements(audit)
  var ledger = books.open(ordered)

  // Each year is charged on the landlord's figures, and again on the corrected ones.
  stated = charges.charge_years(audit.lease, ledger)
  apply_findings(edit ledger, audit)
  restated = charges.charge_years(audit.lease, ledger)

  // What the store paid is then set against what it owed.
  closed = audit.count_closed(ordered[0].year)
  var years = settlements.settle(ordered, stated, restated, closed)
  credits.allot(edit years, closed, audit.lease, ledger)
  conclude(years, audit)
}

// Checks what doesn't depend on the findings, and returns the statements in order of year. Of
// several mistakes, the analyst is told of the one that's checked first.
fn checked_statements(audit: Audit) -> List<Statement> {
  spec sorted = audit.by_year()

  claim succeeds
    == (refusals.has_no_fraction(audit.lease)
      and refusals.has_no_gap(sorted)
      and refusals.has_base_years(audit.lease, sorted[0].year, sorted[sorted.size - 1].year)
      and refusals.has_valid_rates(audit.lease, sorted)
      and refusals.has_first_open_year(sorted, audit.first_open_year))
  claim if succeeds { result == sorted }

  audit.lease.check_percentages()
  ordered = statements.in_order(audit.years)
  (first, last) = (ordered[0].year, ordered[ordered.size - 1].year)
  audit.lease.check_base_years(first, last)
  audit.lease.check_billed_rates(ordered)
  audit.check_first_open_year(first, last)

  // The years have no gap, so one that's between the first and the last is among them.
  prove if audit.first_open_year is some(year) { ordered[year - first].year == year }
  ordered
}

// A mistyped year could otherwise close the whole audit.
fn Audit.check_first_open_year(self, first: Year, last: Year) {
  if @first_open_year is some(year) and not (first <= year <= last) {
    fail Problem.unknown_first_open_year(year)
  }
}

// Turns the landlord's books into the audited ones, and checks what that leaves.
fn apply_findings(edit ledger: List<Book>, audit: Audit) {
  spec ordered = audit.by_year()

  proved require refusals.can_apply(audit.lease, ordered, [])
  proved require ledger.map(book => book.facts()) == audit.stated_facts()
  claim succeeds == refusals.can_correct(audit.lease, ordered, audit.findings)
  claim if succeeds { ledger.map(book => book.facts()) == audit.audited_facts() }
  claim if succeeds {
    books.are_consecutive(ledger) and ledger.all(book => book.floor.holds_store())
  }

  for edit book in ledger { book.use_lease_rate() }
  prove every at, book in ledger { book.facts() == facts.audited(ordered[at], []) }
  for done, finding in audit.findings {
    invariant ledger.size == ordered.size
    invariant books.are_consecutive(ledger)
    invariant every at, book in ledger {
      book.facts() == facts.audited(ordered[at], audit.findings[..done])
    }

    invariant refusals.can_apply(audit.lease, ordered, audit.findings[..done])

    prove if refusals.can_apply(audit.lease, ordered, audit.findings) {
      any book in ledger { refusals.accepts(book.facts(), finding) }
    }

    books.correct(edit ledger, finding)
  }

  prove audit.findings[..audit.findings.size] == audit.findings
  prove ledger.map(book => book.facts()) == audit.audited_facts()
  books.check_occupancy(ledger)
  books.check_cap_classes(ledger, audit.lease)
}

// How many of the years are closed, if they start with `first`.
fn Audit.count_closed(self, first: Year) -> Int { (@first_open_year else first) - first }

// The net refund, and who pays for the audit, come from the open years alone.
fn conclude(take years: List<RestatedYear>, audit: Audit) -> Restatement {
  spec ordered = audit.by_year()
  spec open = settlements.open_accounts(old years)
  spec most =
    max(settlements.owed_cents(old years), settlements.most_paid_cents(old years, ordered))

  proved require years.size == ordered.size
  proved require every at, year in years { year.is_from(ordered[at]) and year.has_its_refund() }
  claim succeeds or (fails :too_large and most > Int.max_value())
  claim if succeeds { result.years == old years }
  claim if succeeds { result.net_refund == result.years.sum(year => year.refund) }
  claim if succeeds {
    (result.audit_paid_by == :landlord) == audit_cost.landlord_pays(audit.lease.audit_clause, open)
  }

  proof settlements.accounts_are_bounded(years, ordered)

  // The closed years' refunds are 0, so leaving them out changes no sum.
  proof settlements.open_accounts_add_up(years)
  accounts = settlements.open_accounts(years)
  total = audit_cost.combined(accounts)
  audit_paid_by = audit_cost.payer(audit.lease.audit_clause, accounts)
  Restatement { years, net_refund: total.paid - total.net_owed, audit_paid_by }
}
