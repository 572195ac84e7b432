// Short ways for tests to build an audit, and to read its answer.
import time { Year }
import ./audit { Audit, Restatement }
import ./audit_cost { Payer }
import ./findings { Exclusion, Finding, MajorWork, Reclassification }
import ./money { Amount, Money }
import ./statements { Expense, Statement }
import ./works { Life }

pub fn expense(name: Str, amount: Amount) -> Expense { Expense { name, amount } }

pub fn variable(name: Str, amount: Amount) -> Expense {
  Expense { name, amount, varies_with_occupancy: true }
}

pub fn uncapped(name: Str, amount: Amount) -> Expense { Expense { name, amount, is_capped: false } }

// A year in which the center is full, and the store has a quarter of it.
pub fn statement(year: Year, expenses: [Expense]) -> Statement {
  Statement {
    year,
    store_area: 50_000,
    center_area: 200_000,
    occupancy: 100,
    expenses: copy expenses,
  }
}

pub fn excluded(year: Year, name: Str, amount: Amount? = none) -> Finding {
  :excluded(Exclusion { year, expense: name, amount })
}

pub fn major_work(year: Year, name: Str, life_years: Life, amount: Amount? = none) -> Finding {
  :major_work(MajorWork { year, expense: name, life_years, amount })
}

pub fn set_capped(year: Year, name: Str, is_capped: Bool) -> Finding {
  :reclassified(Reclassification { year, expense: name, is_capped })
}

pub fn shares(restatement: Restatement) -> List<Amount> {
  restatement.years.map(year => year.restated.store_share)
}

pub fn refunds(restatement: Restatement) -> List<Money> {
  restatement.years.map(year => year.refund)
}

// The net refund, and who pays for the audit.
pub fn outcome(given: Audit) -> (Money, Payer) {
  restatement = audit.restate(given)
  (restatement.net_refund, restatement.audit_paid_by)
}

pub fn net_refund(given: Audit) -> Money { audit.restate(given).net_refund }

pub fn credited(given: Audit) -> List<Amount> {
  audit.restate(given).years.map(year => year.credit)
}
