// The library's entry point: `restate` takes an Audit, and returns each year's refund.
import json { Json }
import time { Year }
import ./books { Book }
import ./charges { Charge }
import ./money { Amount, Money }
import ./statements { Statement }

// All that the analyst supplies. The years may be in any order.
pub data Audit { years: List<Statement> }

pub data RestatedYear {
  year: Year,
  restated: Charge,
  paid: Amount,
  refund: Money,  // negative if the store owes more
}

pub data Restatement { years: List<RestatedYear>, net_refund: Money }

pub Audit is Json
pub Restatement is Json

// Fails with a Problem if the audit contradicts itself.
pub fn restate(audit: Audit) -> Restatement {
  ordered = statements.in_order(audit.years)
  restated = charges.charge_years(ordered.map(statement => Book(statement)))

  var years = List<RestatedYear>()
  for at, statement in ordered {
    paid = statement.paid else restated[at].store_share
    refund = paid - restated[at].store_share
    years.push(RestatedYear { year: statement.year, restated: restated[at], paid, refund })
  }

  Restatement { years, net_refund: net_refund(years) }
}

fn net_refund(years: [RestatedYear]) -> Money {
  money.total(years.map(year => year.paid))
    - money.total(years.map(year => year.restated.store_share))
}
