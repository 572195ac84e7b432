// Restates a supermarket's share of shopping center upkeep after an audit. This is all that other
// projects can import. README.md describes the input, and says what's proved.

pub module

import ./src/audit as audits
import ./src/audit_cost
import ./src/charges
import ./src/costs
import ./src/entries
import ./src/findings
import ./src/lease
import ./src/money
import ./src/problems
import ./src/settlements
import ./src/statements
import ./src/works

// Returns each year's refund, and who pays for the audit.
pub fn restate(audit: Audit) -> Restatement fails Problem {
  // So all that's proved in src/audit.stet holds here too.
  claim same as audits.restate

  audits.restate(audit)
}

// What the analyst supplies
pub type Audit = audits.Audit
pub type Lease = lease.Lease
pub type Cap = lease.Cap
pub type CapKind = lease.CapKind
pub type AuditClause = lease.AuditClause
pub type Period = lease.Period
pub type AdminFee = lease.AdminFee
pub type Statement = statements.Statement
pub type Expense = statements.Expense
pub type Finding = findings.Finding
pub type Exclusion = findings.Exclusion
pub type MajorWork = findings.MajorWork
pub type Reclassification = findings.Reclassification
pub type Remeasurement = findings.Remeasurement

// What comes back
pub type Restatement = audits.Restatement
pub type RestatedYear = settlements.RestatedYear
pub type Charge = charges.Charge
pub type Base = charges.Base
pub type Costs = costs.Costs
pub type Line = entries.Line
pub type Payer = audit_cost.Payer
pub type Problem = problems.Problem
pub type Term = problems.Term

// Units
pub type Money = money.Money
pub type Amount = money.Amount
pub type Points = money.Points
pub type Percent = money.Percent
pub type Measure = statements.Measure
pub type Area = statements.Area
pub type Life = works.Life
