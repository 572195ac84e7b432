// The library's entry point: `restate` takes an Audit, and returns each year's refund and who pays
// for the audit.
part harms, proofs/audit, proofs/harms

import json { Json }
import time { Year }
import ./audit_cost { Account, Payer }
import ./books { Book }
import ./charges { Charge }
import ./credits
import ./facts { Facts }
import ./findings { Finding }
import ./lease { Lease }
import ./money { Amount, Money }
import ./problems { Problem }
import ./refusals
import ./statements { Statement }

// All that the analyst supplies. The years may be in any order.
pub data Audit {
  lease: Lease = Lease {},
  years: List<Statement>,
  findings: List<Finding> = [],

  // Every earlier year is closed, as it's too late to dispute. If it's none, all years are open.
  first_open_year: Year? = none,
}

pub data RestatedYear {
  year: Year,
  stated: Charge,    // on the landlord's figures
  restated: Charge,  // after the findings
  paid: Amount,
  is_paid_assumed: Bool = false,  // the year had no `paid`, so that's its stated share
  credit: Amount = 0,  // from what was overpaid in closed years, for their works' installments
  refund: Money,  // negative if the store owes more, and 0 in a closed year
  is_closed: Bool = false,
} where credit <= restated.store_share

pub data Restatement { years: List<RestatedYear>, net_refund: Money, audit_paid_by: Payer }

pub Audit is Json
pub Restatement is Json

spec fn Audit.by_year(self) -> [Statement] { @years.sorted_by(statement => statement.year) }

spec fn Audit.stated_facts(self) -> [Facts] { @by_year().map(statement => facts.stated(statement)) }

spec fn Audit.audited_facts(self) -> [Facts] {
  @by_year().map(statement => facts.audited(statement, @findings))
}

spec fn Audit.closed_count(self) -> Int {
  first = @by_year().first()?.year else 0
  (@first_open_year else first) - first
}

// Fails with a Problem if the audit contradicts itself, or has a fraction for a percentage.
pub fn restate(audit: Audit) -> Restatement {
  claim never panics
  claim terminates
  claim if refusals.is_valid(audit.lease, audit.by_year(), audit.findings, audit.first_open_year) {
    succeeds
      or (fails :too_large
        and not refusals.is_countable(audit.lease, audit.by_year(), audit.findings))
  } else {
    fails
  }

  claim if succeeds { result.years.size == audit.years.size }
  claim if succeeds {
    every year in result.years { year.restated.year == year.year }
  }

  claim if succeeds {
    every at, year in result.years { year.year == result.years[0].year + at }
  }

  // The restated charges come from the statements as every finding corrects them.
  claim if succeeds {
    charges.is_built_on(audit.lease, result.years.map(year => year.restated), audit.audited_facts())
  }

  claim if succeeds {
    charges.is_chain(audit.lease, result.years.map(year => year.restated), none)
  }

  claim if succeeds {
    every year in result.years { charges.is_within_spending(year.restated) }
  }

  // The stated charges follow the same rules, on the landlord's figures.
  claim if succeeds {
    charges.is_built_on(audit.lease, result.years.map(year => year.stated), audit.stated_facts())
  }

  claim if succeeds {
    charges.is_chain(audit.lease, result.years.map(year => year.stated), none)
  }

  claim if succeeds {
    every at, year in result.years {
      year.paid == (audit.by_year()[at].paid else year.stated.store_share)
        and year.is_paid_assumed == (audit.by_year()[at].paid is none)
    }
  }

  claim if succeeds {
    every year in result.years {
      year.is_closed == (year.year < (audit.first_open_year else 0))
    }
  }

  claim if succeeds {
    credits.are_due(
      result.years.map(year => year.credit),
      audit.lease,
      audit.audited_facts(),
      result.years.map(year => year.restated),
      result.years.map(year => year.paid),
      audit.closed_count(),
    )
  }

  claim if succeeds {
    credits.are_limited(
      result.years.map(year => year.credit),
      result.years.map(year => year.restated),
      result.years.map(year => year.paid),
      audit.closed_count(),
    )
  }

  claim if succeeds {
    every year in result.years {
      year.refund
        == if year.is_closed { 0 } else { year.paid - year.restated.store_share + year.credit }
    }
  }

  claim if succeeds { result.net_refund == result.years.sum(year => year.refund) }
  claim if succeeds {
    (result.audit_paid_by == :landlord) == audit_cost.landlord_pays(
      audit.lease.audit_clause,
      result.years.filter(year => not year.is_closed).map(year => year.account()),
    )
  }

  ordered = checked_statements(audit)
  var ledger = books.open(ordered)
  stated = charges.charge_years(audit.lease, ledger)
  apply_findings(edit ledger, audit)
  restated = charges.charge_years(audit.lease, ledger)

  first = ordered[0].year
  closed = (audit.first_open_year else first) - first
  paid = List.filled_by(ordered.size, at => ordered[at].paid else stated[at].store_share)
  credited = credits.allot(audit.lease, ledger, restated, paid, closed)

  var years = List<RestatedYear>()
  for at, statement in ordered {
    invariant years.size == at
    invariant every done, year in years {
      year.year == ordered[done].year
        and year.stated == stated[done]
        and year.restated == restated[done]
        and year.paid == paid[done]
        and year.credit == credited[done]
    }

    years.push(settle(statement, stated[at], restated[at], paid[at], credited[at], at < closed))
  }

  prove years.map(year => year.stated) == stated and years.map(year => year.restated) == restated
  prove years.map(year => year.paid) == paid and years.map(year => year.credit) == credited
  proof accounts_are_bounded(years, ordered, stated, restated)
  proof open_accounts_add_up(years)

  accounts = open_accounts(years)
  net_refund = total_refund(accounts)
  audit_paid_by = audit_cost.payer(audit.lease.audit_clause, accounts)
  Restatement { years, net_refund, audit_paid_by }
}

// Checks what doesn't depend on the findings, and returns the statements in order of year. Of
// several mistakes, the analyst is told of the one that's checked first.
fn checked_statements(audit: Audit) -> List<Statement> {
  spec sorted = audit.by_year()

  claim succeeds
    == (refusals.has_no_fraction(audit.lease)
      and refusals.has_no_gap(sorted)
      and refusals.has_base_years(audit.lease, sorted[0].year, sorted[sorted.size - 1].year)
      and refusals.has_valid_rates(audit.lease, sorted)
      and refusals.has_first_open_year(sorted, audit.first_open_year))
  claim if succeeds { result == sorted }

  audit.lease.check_percentages()
  ordered = statements.in_order(audit.years)
  (first, last) = (ordered[0].year, ordered[ordered.size - 1].year)
  audit.lease.check_base_years(first, last)
  audit.lease.check_billed_rates(ordered)
  audit.check_first_open_year(first, last)

  // The years have no gap, so one that's between the first and the last is among them.
  prove if audit.first_open_year is some(year) { ordered[year - first].year == year }
  ordered
}

// A mistyped year could otherwise close the whole audit.
fn Audit.check_first_open_year(self, first: Year, last: Year) {
  if @first_open_year is some(year) and not (first <= year <= last) {
    fail Problem.unknown_first_open_year(year)
  }
}

// Turns the landlord's books into the audited ones, and checks what that leaves.
fn apply_findings(edit ledger: List<Book>, audit: Audit) {
  spec ordered = audit.by_year()

  proved require refusals.can_apply(audit.lease, ordered, [])
  proved require ledger.map(book => book.facts()) == audit.stated_facts()
  claim succeeds == refusals.can_correct(audit.lease, ordered, audit.findings)
  claim if succeeds { ledger.map(book => book.facts()) == audit.audited_facts() }
  claim if succeeds {
    books.are_consecutive(ledger) and ledger.all(book => book.floor.holds_store())
  }

  for edit book in ledger { book.use_lease_rate() }
  prove every at, book in ledger { book.facts() == facts.audited(ordered[at], []) }
  for done, finding in audit.findings {
    invariant ledger.size == ordered.size
    invariant books.are_consecutive(ledger)
    invariant every at, book in ledger {
      book.facts() == facts.audited(ordered[at], audit.findings[..done])
    }

    invariant refusals.can_apply(audit.lease, ordered, audit.findings[..done])

    prove if refusals.can_apply(audit.lease, ordered, audit.findings) {
      any book in ledger { refusals.accepts(book.facts(), finding) }
    }

    books.correct(edit ledger, finding)
  }

  prove audit.findings[..audit.findings.size] == audit.findings
  prove ledger.map(book => book.facts()) == audit.audited_facts()
  books.check_occupancy(ledger)
  books.check_cap_classes(ledger, audit.lease)
}

fn total_refund(accounts: [Account]) -> Money {
  claim succeeds or fails :too_large
  claim succeeds == audit_cost.are_countable(accounts)
  claim if succeeds { result == accounts.sum(year => year.paid - year.net_owed) }

  total = audit_cost.combined(accounts)
  total.paid - total.net_owed
}

fn open_accounts(years: [RestatedYear]) -> List<Account> {
  claim result == years.filter(year => not year.is_closed).map(year => year.account())

  years.filter_map(year => if year.is_closed { none } else { year.account() })
}

fn RestatedYear.account(self) -> Account {
  claim result.paid == @paid and result.net_owed == @restated.store_share - @credit

  Account { paid: @paid, net_owed: @restated.store_share - @credit }
}

fn settle(
  statement: Statement,
  take stated: Charge,
  take restated: Charge,
  paid: Amount,
  credit: Amount,
  is_closed: Bool,
) -> RestatedYear {
  proved require credit <= restated.store_share
  claim result.year == statement.year
    and result.stated == old stated
    and result.restated == old restated
  claim result.paid == paid and result.credit == credit and result.is_closed == is_closed
  claim result.is_paid_assumed == (statement.paid is none)
  claim result.refund == if is_closed { 0 } else { paid - result.restated.store_share + credit }

  refund: Money = if is_closed { 0 } else { paid - restated.store_share + credit }
  is_paid_assumed = statement.paid is none
  RestatedYear {
    year: statement.year,
    stated,
    restated,
    paid,
    is_paid_assumed,
    credit,
    refund,
    is_closed,
  }
}
