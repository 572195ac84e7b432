import ./audit { Audit, Restatement }
import ./samples { excluded, expense, refunds, statement }

fn restate_with(found: [Finding]) -> Restatement {
  expenses = [expense("Cleaning", 1000), expense("Leasing commissions", 400)]
  audit.restate(Audit {
    years: [statement(2021, expenses), statement(2022, expenses)],
    findings: copy found,
  })
}

test "an excluded cost is refunded in its own year" {
  expect refunds(restate_with([])) == [0, 0]
  expect refunds(restate_with([excluded(2022, "Leasing commissions")])) == [0, 100]
}

test "several findings may each exclude a part of an expense" {
  restatement = restate_with([excluded(2021, "Cleaning", 100), excluded(2021, "Cleaning", 20)])
  line = restatement.years[0].restated.costs.lines[0]
  expect (line.recoverable, line.excluded) == (880, 120)
  expect refunds(restatement) == [30, 0]
}

test "no cent is excluded twice" {
  expect restate_with([
    excluded(2021, "Cleaning"),
    excluded(2021, "Cleaning", 0.01),
  ]) fails :findings_exceed_expense(2021, "Cleaning")
}

test "a finding that matches nothing is refused" {
  expect restate_with([excluded(2020, "Cleaning")]) fails :unknown_year(2020)
  expect restate_with([excluded(2021, "cleaning")]) fails :unknown_expense(2021, "cleaning")
}
