import ./audit { Audit }
import ./lease { Lease, Period }
import ./samples { excluded, expense, statement }

fn five_percent(measured_over: Period) -> AuditClause {
  AuditClause { landlord_pays_above: 5, measured_over }
}

test "an overcharge of exactly the threshold isn't enough" {
  clause = five_percent(each(Period.all))
  expect payer(clause, [Account { paid: 1050, net_owed: 1000 }]) == :store
  expect payer(clause, [Account { paid: 1050.01, net_owed: 1000 }]) == :landlord
}

test "where nothing was owed, any payment is above the threshold" {
  clause = five_percent(each(Period.all))
  expect payer(clause, [Account { paid: 0, net_owed: 0 }]) == :store
  expect payer(clause, [Account { paid: 0.01, net_owed: 0 }]) == :landlord
}

test "one bad year is enough, unless the years are measured together" {
  accounts = [Account { paid: 1200, net_owed: 1000 }, Account { paid: 900, net_owed: 1000 }]
  expect payer(five_percent(:any_year), accounts) == :landlord
  expect payer(five_percent(:all_years), accounts) == :store
}

test "the store pays if the lease has no audit clause" {
  years = [statement(2021, [expense("Upkeep", 1000)])]
  given = Audit { years, findings: [excluded(2021, "Upkeep", 500)] }
  expect audit.restate(given).audit_paid_by == :store

  with_clause = Audit { ..given, lease: Lease { audit_clause: five_percent(:any_year) } }
  expect audit.restate(with_clause).audit_paid_by == :landlord
}
