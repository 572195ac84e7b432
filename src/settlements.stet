// Sets what the store paid for each year against what it owed, which gives the year's refund.
part proofs/settlements

import time { Year }
import ./audit_cost { Account }
import ./charges { Charge }
import ./money { Amount, Money }
import ./statements { Statement }

pub data RestatedYear {
  year: Year,
  stated: Charge,    // on the landlord's figures
  restated: Charge,  // after the findings
  paid: Amount,
  is_paid_assumed: Bool = false,  // the year had no `paid`, so that's its stated share
  credit: Amount = 0,  // from what was overpaid in closed years, for their works' installments
  refund: Money,  // negative if the store owes more, and 0 in a closed year
  is_closed: Bool = false,
} where credit <= restated.store_share

// The year is this statement's, and its payment is the one given there, or else the stated share.
internal spec fn RestatedYear.is_from(self, statement: Statement) -> Bool {
  @year == statement.year
    and @paid == (statement.paid else @stated.store_share)
    and @is_paid_assumed == (statement.paid is none)
}

internal spec fn RestatedYear.has_its_refund(self) -> Bool {
  @refund == if @is_closed { 0 } else { @paid - @restated.store_share + @credit }
}

// The two are the same but for their credits and refunds.
internal spec fn RestatedYear.is_charged_as(self, other: RestatedYear) -> Bool {
  @year == other.year
    and @stated == other.stated
    and @restated == other.restated
    and @paid == other.paid
    and @is_paid_assumed == other.is_paid_assumed
    and @is_closed == other.is_closed
}

pub spec fn owed_cents(years: [RestatedYear]) -> Int {
  years.map(year => year.restated).sum(year => year.store_share.units)
}

// Each year's payment is either given or assumed, so together they're no more than this.
pub spec fn most_paid_cents(years: [RestatedYear], ordered: [Statement]) -> Int {
  years.map(year => year.stated).sum(year => year.store_share.units)
    + ordered.sum(year => year.paid?.units else 0)
}

// Brings each year's statement and two charges together, with no credit yet. The first `closed`
// years are closed.
pub fn settle(
  ordered: [Statement],
  stated: [Charge],
  take restated: List<Charge>,
  closed: Size,
) -> List<RestatedYear> {
  proved require ordered.size == stated.size == restated.size
  claim result.map(year => year.stated) == stated
    and result.map(year => year.restated) == old restated
  claim every at, year in result {
    year.is_from(ordered[at])
      and year.is_closed == (at < closed)
      and year.credit == 0
      and year.has_its_refund()
  }

  var years = List<RestatedYear>()
  for at, charge in take restated {
    invariant years.size == at

    years.push(settle_year(ordered[at], stated[at], charge, at < closed))
  }

  years
}

fn settle_year(
  statement: Statement,
  take stated: Charge,
  take restated: Charge,
  is_closed: Bool,
) -> RestatedYear {
  claim result.stated == old stated and result.restated == old restated
  claim result.is_from(statement) and result.is_closed == is_closed
  claim result.credit == 0 and result.has_its_refund()

  paid = statement.paid else stated.store_share
  refund: Money = if is_closed { 0 } else { paid - restated.store_share }
  is_paid_assumed = statement.paid is none
  RestatedYear { year: statement.year, stated, restated, paid, is_paid_assumed, refund, is_closed }
}

internal fn RestatedYear.give_credit(edit self, credit: Amount) {
  proved require not @is_closed and credit <= @restated.store_share
  claim @credit == credit and @has_its_refund() and @is_charged_as(old self)

  @credit = credit
  @refund = @paid - @restated.store_share + credit
}

internal fn RestatedYear.account(self) -> Account {
  claim result.paid == @paid and result.net_owed == @restated.store_share - @credit

  Account { paid: @paid, net_owed: @restated.store_share - @credit }
}

pub fn open_accounts(years: [RestatedYear]) -> List<Account> {
  claim result == years.filter(year => not year.is_closed).map(year => year.account())

  years.filter_map(year => if year.is_closed { none } else { year.account() })
}
