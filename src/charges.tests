import ./audit { Audit, Restatement }
import ./findings { Finding }
import ./lease { CapKind }
import ./samples { excluded, expense, major_work, refunds, shares, statement, uncapped }

fn ten_percent(kind: CapKind) -> Lease {
  Lease { base_years: [2021], cap: Cap { kind, percent: 10 } }
}

// Restates one expense, "Upkeep", with these amounts from 2021 on.
fn restate_upkeep(terms: Lease, amounts: [Amount], found: [Finding] = []) -> Restatement {
  years = List.filled_by(amounts.size, at => statement(2021 + at, [expense("Upkeep", amounts[at])]))
  audit.restate(Audit { lease: terms, years, findings: copy found })
}

fn caps(restatement: Restatement) -> List<Amount?> {
  restatement.years.map(year => year.restated.cap)
}

test "each kind of cap, after a year in which costs fell" {
  amounts: List<Amount> = [1000, 2000, 800, 2000]
  expect caps(restate_upkeep(ten_percent(:year_over_year), amounts)) == [none, 1100, 1210, 880]
  expect caps(restate_upkeep(ten_percent(:cumulative), amounts)) == [none, 1100, 1200, 1300]
  expect caps(restate_upkeep(ten_percent(:compounded), amounts)) == [none, 1100, 1210, 1331]
  expect shares(restate_upkeep(ten_percent(:cumulative), amounts)) == [250, 275, 200, 325]
}

test "a cap is rounded down" {
  expect caps(restate_upkeep(ten_percent(each(CapKind.all)), [10.09, 20])) == [none, 11.09]
}

test "a cap that compounds past any countable cost stops applying" {
  doubling = Lease { base_years: [2021], cap: Cap { kind: :compounded, percent: 100 } }
  restatement = restate_upkeep(doubling, List.filled(60, Amount(1000)))
  expect caps(restatement)[46..49] == [70_368_744_177_664_000, none, none]
  expect shares(restatement).all(share => share == 250)
}

test "a corrected base year resets every later cap" {
  found = [excluded(2021, "Upkeep", 400)]
  restatement = restate_upkeep(ten_percent(:year_over_year), [1400, 2000, 2000], found)
  expect restatement.years.map(year => year.stated.cap) == [none, 1540, 1694]
  expect caps(restatement) == [none, 1100, 1210]
  expect refunds(restatement) == [100, 110, 121]
}

test "a corrected year after the base year resets only the caps that were built on it" {
  amounts: List<Amount> = [1000, 1100, 2000, 2000]
  found = [excluded(2022, "Upkeep", 300)]
  expect refunds(restate_upkeep(ten_percent(:year_over_year), amounts, found))
    == [0, 75, 82.50, 90.75]
  expect refunds(restate_upkeep(ten_percent(each(:cumulative, :compounded)), amounts, found))
    == [0, 75, 0, 0]
}

test "a new base year starts the caps again" {
  renewed = Lease { ..ten_percent(each(CapKind.all)), base_years: [2023, 2021] }
  restatement = restate_upkeep(renewed, [1400, 2000, 2000, 3000], [excluded(2021, "Upkeep", 400)])
  expect caps(restatement) == [none, 1100, none, 2200]
  expect refunds(restatement) == [100, 110, 0, 0]
}

test "an installment is capped if the expense that it came from is" {
  years = [
    statement(2021, [expense("Upkeep", 1000), expense("Roof", 400), uncapped("Boiler", 800)]),
    statement(2022, [expense("Upkeep", 2000), uncapped("Taxes", 80)]),
  ]

  findings = [major_work(2021, "Roof", 2), major_work(2021, "Boiler", 2)]
  restatement = audit.restate(Audit { lease: ten_percent(:cumulative), years, findings })
  second = restatement.years[1].restated
  expect (second.costs.capped, second.within_cap, second.costs.uncapped) == (2200, 1320, 480)
  expect second.store_share == 450
}

test "a cap needs its base year" {
  terms = ten_percent(:compounded)
  expect restate_upkeep(Lease { ..terms, base_years: [2020] }, [1, 1]) fails :unknown_year(2020)
  expect restate_upkeep(Lease { ..terms, base_years: [2022] }, [1, 1]) fails :first_year_not_base(
    2021
  )
}

const increases = Lease { base_years: [2021], pays_only_increases: true }

test "a store that pays only for increases pays nothing up to the base year's costs" {
  expect shares(restate_upkeep(increases, [1000, 1400, 600])) == [0, 100, 0]
  expect restate_upkeep(Lease { ..increases, base_years: [] }, [1]) fails :first_year_not_base(2021)
}

test "the cap comes before the base is deducted" {
  terms = Lease { ..ten_percent(:compounded), pays_only_increases: true }
  expect shares(restate_upkeep(terms, [1000, 2000, 2000])) == [0, 25, 52.50]
}

test "a lower base year makes later increases larger, so the store owes more" {
  restatement = restate_upkeep(increases, [1000, 1400, 1400], [excluded(2021, "Upkeep", 200)])
  expect refunds(restatement) == [0, -50, -50]
}
