import ./audit { Audit }
import ./samples { excluded, expense, major_work, refunds, statement }

test "a cost that doesn't divide evenly loses no cent" {
  work = Work { cost: 100, life_years: 3 }
  expect [0, 1, 2, 3].map(age => work.installment(u16(age))) == [33.33, 33.33, 33.34, 0]
}

test "a roof is refunded in its year, and charged again over its life" {
  years = [
    statement(2021, []),
    statement(2022, [expense("Roof", 1200)]),
    statement(2023, []),
    statement(2024, []),
    statement(2025, []),
  ]

  restatement = audit.restate(Audit { years, findings: [major_work(2022, "Roof", 3)] })
  expect refunds(restatement) == [0, 200, -100, -100, 0]
  expect restatement.net_refund == 0
  expect restatement.years.map(year => year.restated.costs.installments) == [0, 0, 400, 400, 0]
  expect restatement.years.map(year => year.restated.costs.still_deferred) == [0, 800, 400, 0, 0]
}

test "one expense may hold upkeep, an excluded cost and several works" {
  years = [statement(2021, [expense("Repairs", 1000)]), statement(2022, [])]
  findings = [
    major_work(2021, "Repairs", 10, 500),
    excluded(2021, "Repairs", 100),
    major_work(2021, "Repairs", 2, 300),
  ]

  restatement = audit.restate(Audit { years, findings })
  line = restatement.years[0].restated.costs.lines[0]
  expect (line.recoverable, line.deferred, line.excluded) == (300, 600, 100)
  expect restatement.years[1].restated.costs.installments == 200
  expect restatement.years[1].restated.costs.still_deferred == 400
}

test "a cost can't be both excluded and spread" {
  years = [statement(2021, [expense("Roof", 1000)])]
  findings = [excluded(2021, "Roof", 1), major_work(2021, "Roof", 10)]
  expect audit.restate(Audit { years, findings }) fails :findings_exceed_expense(2021, "Roof")
}
