import ./audit { Audit, Restatement }
import ./findings { Finding, Remeasurement }
import ./lease { Lease }
import ./samples { excluded, expense, major_work, refunds, shares, statement, variable }
import ./statements { Statement }

fn restate_at(occupancy: Percent, gross_up_to: Percent?, found: [Finding] = []) -> Restatement {
  expenses = [variable("Cleaning", 800), expense("Taxes", 400)]
  audit.restate(Audit {
    lease: Lease { gross_up_to },
    years: [Statement { ..statement(2021, expenses), occupancy }],
    findings: copy found,
  })
}

fn adjustments(restatement: Restatement) -> List<Amount> {
  restatement.years[0].restated.costs.lines.map(line => line.vacancy_adjustment)
}

test "only a cost that varies with occupancy is grossed up" {
  expect adjustments(restate_at(80, 95)) == [150, 0]
  expect shares(restate_at(80, 95)) == [337.50]
  expect adjustments(restate_at(90, 95)) == [44.44, 0]
}

test "nothing is adjusted in a center that's full enough, or if the lease doesn't say so" {
  expect adjustments(restate_at(each(95, 100), 95)) == [0, 0]
  expect adjustments(restate_at(80, none)) == [0, 0]
}

test "an excluded cost takes its adjustment with it" {
  expect refunds(restate_at(80, 100, [excluded(2021, "Cleaning", 400)])) == [125]
}

test "a major work isn't grossed up, even if it was billed under a variable expense" {
  expect adjustments(restate_at(80, 100, [major_work(2021, "Cleaning", 2, 400)])) == [100, 0]
}

test "the only occupant pays for all of a variable cost, and no more" {
  expect shares(restate_at(25, 100)) == [900]
  expect restate_at(each(24.9999, 0.85, 0), 100) fails :occupancy_below_store(2021)
}

// The store's 50,000 is 62.5% of the area that the landlord divides by.
fn restate_small_center(occupancy: Percent, found: Remeasurement) -> Restatement {
  year = statement(2021, [variable("Cleaning", 1200)])
  audit.restate(Audit {
    lease: Lease { gross_up_to: 90 },
    years: [Statement { ..year, center_area: 80_000, occupancy }],
    findings: [:remeasured(found)],
  })
}

test "a landlord who divided by the leased area alone, and grossed up too, owes a refund" {
  found = Remeasurement { year: 2021, center_area: 200_000 }
  expect refunds(restate_small_center(40, found)) == [1012.50]  // 1,687.50 less 675
}

test "a landlord who put occupancy below the store's own part of the center owes a refund" {
  found = Remeasurement { year: 2021, occupancy: 90 }
  expect refunds(restate_small_center(60, found)) == [375]  // 1,125 less 750
}

test "the store has to fit once the findings are applied" {
  stated: Percent = each(40, 90)
  fitting = Remeasurement { year: 2021, occupancy: 62.5 }
  expect shares(restate_small_center(stated, fitting)) == [1080]

  short = Remeasurement { year: 2021, occupancy: 62.4999 }
  expect restate_small_center(stated, short) fails :occupancy_below_store(2021)
}

test "a fraction that's typed for a percentage is refused, even if a finding corrects it" {
  found = Remeasurement { year: 2021, occupancy: 90 }
  expect restate_small_center(each(0, 0.85, 1), found) fails :occupancy_below_store(2021)
}
