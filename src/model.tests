// Compares `restate` with a slow model in whole cents. The model calls none of the library's code,
// and works out each year from the start, where the library carries its state forward.
import time { Year }
import ./audit { Audit }
import ./charges { Charge }
import ./findings { Finding, Reclassification, Remeasurement }
import ./lease { AuditClause, Cap, CapKind, Lease, Period }
import ./money { Amount, Money, Percent, Points }
import ./samples { excluded, major_work }
import ./statements { Expense, Measure, Statement }

type Cents = Int where 0 <= it <= 10_000_000
type Rate = Int where 0 <= it <= 100
type Span = Int where 1 <= it <= 6
type Space = Int where 0 <= it <= 1000

// The generated audit is made of true parts, which are added up to give the landlord's statements.
// So its findings always fit.
data Class { varies: Bool, is_capped: Bool }
data Item { upkeep: Cents, barred: Cents, works: List<(Cents, Span)>, class: Class, stated: Class }
data Layout { store: Span, others: Space, occupied: Rate }
data Plan { items: List<Item>, layout: Layout, stated: Layout?, is_base: Bool, paid: Cents? }

data Terms {
  gross_up_to: Rate?,
  cap: (CapKind, Rate)?,
  pays_only_increases: Bool,
  clause: (Period, Rate)?,
}

fn Layout.center(self) -> Int { @store + @others }
fn Layout.occupancy(self) -> Int { max(@occupied, (100 * @store).ceil_div(@center())) }
fn Item.amount(self) -> Int { @upkeep + @barred + @works.sum(((cost, _)) => cost) }

// The model

data Model { terms: Terms, years: List<Plan> }

data Row { upkeep: Int, works: List<(Cents, Span)>, class: Class }

// The years as the auditor sees them, or as the landlord did, with every cent taken for upkeep.
data View { terms: Terms, rows: List<List<Row>>, layouts: List<Layout>, bases: List<Bool> }

fn Model.view(self, is_audited: Bool) -> View {
  View {
    terms: @terms,
    rows: @years.map(year => year.items.map(item => if is_audited {
      Row { upkeep: item.upkeep, works: item.works, class: item.class }
    } else {
      Row { upkeep: item.amount(), works: [], class: item.stated }
    })),
    layouts: @years.map(year => if is_audited {
      year.layout
    } else {
      year.stated else year.layout
    }),
    bases: @years.map(year => year.is_base),
  }
}

fn View.pool(self, year: Int, is_capped: Bool) -> Int {
  occupancy = @layouts[year].occupancy()
  target = max(@terms.gross_up_to else 0, occupancy)
  var sum = 0
  for done_in in 0..=year {
    for row in @rows[done_in] {
      if row.class.is_capped != is_capped { continue }
      if done_in == year {
        sum += if row.class.varies { row.upkeep * target / occupancy } else { row.upkeep }
      }

      nth = year - done_in + 1
      for (cost, life) in row.works {
        if nth <= life { sum += cost * nth / life - cost * (nth - 1) / life }
      }
    }
  }

  sum
}

fn View.base(self, year: Int) -> Int {
  @bases[..year + 1].find_last_where(is_base => is_base) else 0
}

fn View.cap(self, year: Int) -> Int? {
  (kind, rate) = try @terms.cap
  base = @base(year)
  if year == base { return none }

  var level = @pool(base, true)
  if kind == :cumulative { return level * (100 + rate * (year - base)) / 100 }

  for next in base + 1..=year {
    level = try Int.of(i128(level) * (100 + rate) / 100)  // No cost can reach a larger cap.
    if kind == :year_over_year and next < year { level = min(level, @pool(next, true)) }
  }

  level
}

fn View.share(self, year: Int) -> Int {
  var shared = min(@pool(year, true), @cap(year) else Int.max_value()) + @pool(year, false)
  if @terms.pays_only_increases {
    shared = max(shared - @pool(@base(year), true) - @pool(@base(year), false), 0)
  }

  layout = @layouts[year]
  (2 * shared * layout.store + layout.center()) / (2 * layout.center())
}

fn is_landlords_bill(clause: (Period, Rate)?, paid: [Int], owed: [Int]) -> Bool {
  (period, rate) = clause else return false
  if period == :all_years { return 100 * (paid.sum() - owed.sum()) > rate * owed.sum() }

  for at, due in owed {
    if 100 * (paid[at] - due) > rate * due { return true }
  }

  false
}

// The same audit, as the library takes it

fn amount(cents: Int) -> Amount { Money.units(cents) }
fn percent(rate: Int) -> Percent { Points(rate) }

fn Model.lease(self) -> Lease {
  var base_years: List<Year> = [2000]
  for at, year in @years {
    if year.is_base { base_years.push(2000 + at) }
  }

  Lease {
    gross_up_to: @terms.gross_up_to.map(rate => percent(rate)),
    base_years,
    cap: @terms.cap.map(((kind, rate)) => Cap { kind, percent: percent(rate) }),
    pays_only_increases: @terms.pays_only_increases,
    audit_clause: @terms.clause.map(((measured_over, rate)) => AuditClause {
      landlord_pays_above: percent(rate),
      measured_over,
    }),
  }
}

fn Plan.statement(self, year: Int) -> Statement {
  layout = @stated else @layout
  Statement {
    year,
    store_area: Measure(layout.store),
    center_area: Measure(layout.center()),
    occupancy: percent(layout.occupancy()),
    paid: @paid.map(cents => amount(cents)),
    expenses: List.filled_by(@items.size, at => Expense {
      name: "{at}",
      amount: amount(@items[at].amount()),
      varies_with_occupancy: @items[at].stated.varies,
      is_capped: @items[at].stated.is_capped,
    }),
  }
}

fn Plan.findings(self, year: Int) -> List<Finding> {
  var found = List<Finding>()
  for at, item in @items {
    expense = "{at}"
    if item.barred > 0 { found.push(excluded(year, expense, amount(item.barred))) }
    for (cost, life) in item.works { found.push(major_work(year, expense, life, amount(cost))) }
    if item.class != item.stated {
      Class { varies, is_capped } = item.class
      found.push(:reclassified(Reclassification {
        year,
        expense,
        varies_with_occupancy: varies,
        is_capped,
      }))
    }
  }

  if @stated is not none {
    found.push(:remeasured(Remeasurement {
      year,
      store_area: Measure(@layout.store),
      center_area: Measure(@layout.center()),
      occupancy: percent(@layout.occupancy()),
    }))
  }

  found
}

fn Model.audit(self) -> Audit {
  var given = Audit { lease: @lease(), years: [] }
  for at, year in @years {
    given.years.push(year.statement(2000 + at))
    given.findings.append(year.findings(2000 + at))
  }

  given
}

fn expect_matches(charge: Charge, view: View, at: Int) {
  expect charge.costs.capped.units == view.pool(at, true)
  expect charge.costs.uncapped.units == view.pool(at, false)
  expect charge.cap.map(cap => cap.units) == view.cap(at)
  expect charge.store_share.units == view.share(at)
}

test "a restatement matches the model" (terms: Terms, first: Plan, later: List<Plan>) {
  model = Model { terms, years: [first] + later }
  (stated, audited) = (model.view(false), model.view(true))
  paid = List.filled_by(model.years.size, at => model.years[at].paid else stated.share(at))
  owed = List.filled_by(model.years.size, at => audited.share(at))

  restatement = audit.restate(model.audit())
  expect restatement.years.size == model.years.size
  for at, year in restatement.years {
    expect_matches(year.stated, stated, at)
    expect_matches(year.restated, audited, at)
    expect year.refund.units == paid[at] - owed[at]
  }

  expect restatement.net_refund.units == paid.sum() - owed.sum()
  expect (restatement.audit_paid_by == :landlord) == is_landlords_bill(terms.clause, paid, owed)
}

test "every cent so far is recovered, excluded or still deferred" (
  terms: Terms,
  first: Plan,
  later: List<Plan>,
) {
  model = Model { terms, years: [first] + later }
  var spent = 0, settled = 0
  for at, year in audit.restate(model.audit()).years {
    costs = year.restated.costs
    spent += model.years[at].items.sum(item => item.amount())
    settled += costs.installments.units
    settled += costs.lines.sum(line => line.recoverable.units + line.excluded.units)
    expect settled + costs.still_deferred.units == spent
  }
}

test "the order of the years and findings doesn't matter" (
  terms: Terms,
  first: Plan,
  later: List<Plan>,
) {
  given = Model { terms, years: [first] + later }.audit()
  backward = Audit { ..given, years: given.years.reversed(), findings: given.findings.reversed() }
  expect audit.restate(backward) == audit.restate(given)
}
