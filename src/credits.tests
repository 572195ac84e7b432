// The credit for a roof that was paid for in a closed year. Lists are for 2021, 2022 and 2023.
import ./audit { Audit }
import ./lease { AuditClause, Lease }
import ./samples { expense, major_work, refunds, shares, statement }

// The store paid its 75,000 for the roof in 2021, which is too late to dispute.
fn closed_roof() -> Audit {
  Audit {
    lease: Lease { base_years: [2021], audit_clause: AuditClause { landlord_pays_above: 3 } },
    years: [
      statement(2021, [expense("Upkeep", 100_000), expense("Roof", 300_000)]),
      statement(2022, [expense("Upkeep", 120_000)]),
      statement(2023, [expense("Upkeep", 126_000)]),
    ],
    findings: [major_work(2021, "Roof", 20)],
    first_open_year: 2022,
  }
}

test "a roof that was paid for in a closed year isn't paid for again" {
  restatement = audit.restate(closed_roof())
  expect restatement.years.map(year => year.paid) == [100_000, 30_000, 31_500]
  expect shares(restatement) == [28_750, 33_750, 35_250]
  expect refunds(restatement) == [0, 0, 0]
  expect restatement.net_refund == 0 and restatement.audit_paid_by == :store
}
