// Compares `restate` with a slow model in whole cents. The model calls none of the library's code,
// and works out each year from the start, where the library carries its state forward.
import time { Year }
import ./audit { Audit }
import ./charges { Charge }
import ./findings { Finding, Reclassification, Remeasurement }
import ./lease { AdminFee, AuditClause, Cap, CapKind, Lease, Period }
import ./money { Amount, Money, Percent, Points }
import ./problems { Problem }
import ./report
import ./samples { excluded, major_work, shares }
import ./statements { Expense, Measure, Statement }

type Cents = Int where 0 <= it <= 10_000_000
type Span = Int where 1 <= it <= 6
type Space = Int where 0 <= it <= 1000
type WholePercent = Int where 0 <= it <= 100
type Hundredths = Int where 0 <= it <= 99
type TenThousandths = Int where 0 <= it <= 9999

// Fractions are drawn apart, so that whole numbers, and the ties that they give, stay common.
data Rate { percent: WholePercent, fraction: TenThousandths? }
data Extent { whole: Space, fraction: Hundredths? }

const million = 1_000_000

fn Rate.millionths(self) -> Int { min(@percent * 10_000 + (@fraction else 0), million) }
fn Extent.hundredths(self) -> Int { @whole * 100 + (@fraction else 0) }

// The generated audit is made of true parts, which are added up to give the landlord's statements.
// So its findings always fit.
data Parts { upkeep: Cents, barred: Cents, works: List<(Cents, Span)> }

// A finding on all of an expense leaves out its amount.
type Makeup = mixed(Parts) | all_barred(Cents) | all_work(Cents, Span)

data Class { varies: Bool, is_capped: Bool, bears_fee: Bool }
data NewClass { varies: Bool?, is_capped: Bool?, bears_fee: Bool? }
data Item { makeup: Makeup, stated: Class, found: NewClass? }

data Survey { store: Extent, others: Extent, occupied: Rate }
data NewSurvey { store: Extent?, others: Extent?, occupied: Rate? }

data Plan {
  items: List<Item>,
  stated: Survey,
  found: NewSurvey?,
  is_base: Bool,
  paid: Cents?,
  billed_fee: Rate?,
}

data Fee { rate: Rate, on_major_works: Bool }

data Terms {
  gross_up_to: Rate?,
  cap: (CapKind, Rate)?,
  pays_only_increases: Bool,
  clause: (Period, Rate)?,
  fee: Fee?,
  years_to_dispute: Span?,  // how many of the latest years are open
}

// The same terms, with a point added to each rate that would be taken for a fraction.
fn Terms.valid(self) -> Terms {
  Terms {
    ..self,
    gross_up_to: @gross_up_to.map(rate => rate.above(10_000)),
    cap: @cap.map(((kind, rate)) => (kind, rate.above(4999))),
    clause: @clause.map(((period, rate)) => (period, rate.above(4999))),
    fee: @fee.map(fee => Fee { ..fee, rate: fee.rate.above(4999) }),
  }
}

fn Rate.above(self, most_refused: Int) -> Rate {
  if 0 < @millionths() <= most_refused { Rate { ..self, percent: @percent + 1 } } else { self }
}

fn Item.parts(self) -> Parts {
  match @makeup {
    :mixed(parts) => parts
    :all_barred(barred) => Parts { upkeep: 0, barred, works: [] }
    :all_work(cost, life) => Parts { upkeep: 0, barred: 0, works: [(cost, life)] }
  }
}

fn Item.amount(self) -> Int {
  parts = @parts()
  parts.upkeep + parts.barred + parts.works.sum(((cost, _)) => cost)
}

fn Item.class(self) -> Class {
  Class {
    varies: @found?.varies else @stated.varies,
    is_capped: @found?.is_capped else @stated.is_capped,
    bears_fee: @found?.bears_fee else @stated.bears_fee,
  }
}

// Areas are in hundredths, and occupancy in millionths.
data Layout { store: Int, center: Int, occupancy: Int }

// The year's layout as it was stated, and as it was found to be. Only the second has to have the
// store within its occupied part. A figure that no finding corrects is made large enough for both.
fn Plan.layouts(self) -> (Layout, Layout) {
  stores = [@stated.store, @found?.store else @stated.store].map(area => max(area.hundredths(), 1))
  centers = if @found?.others is some(others) {
    [stores[0] + @stated.others.hundredths(), stores[1] + others.hundredths()]
  } else {
    [max(stores[0], stores[1]) + @stated.others.hundredths(); 2]
  }

  least = [0, 1].map(at => (million * stores[at]).ceil_div(centers[at]))
  occupied = max(@stated.occupied.millionths(), min(least[0], million / 100 + 1))
  occupancies = if @found?.occupied is some(rate) {
    [occupied, max(rate.millionths(), least[1])]
  } else {
    [max(occupied, least[1]); 2]
  }

  (
    Layout { store: stores[0], center: centers[0], occupancy: occupancies[0] },
    Layout { store: stores[1], center: centers[1], occupancy: occupancies[1] },
  )
}

// The model

data Model { terms: Terms, years: List<Plan> }

// Adds the findings that bring each expense back to its base year's side of the cap.
fn Model.new(terms: Terms, years: [Plan]) -> Model {
  var model = Model { terms, years: copy years }
  for (year, at, base) in model.crossings() {
    edit item = model.years[year].items[at]
    is_capped = years[base].items[at].class().is_capped
    item.found = NewClass {
      varies: item.found?.varies,
      is_capped,
      bears_fee: item.found?.bears_fee,
    }
  }

  model
}

// The positions of each year and expense that a finding leaves on the other side of the cap from
// its base year's, and of that base year. An expense's name is its position.
fn Model.crossings(self) -> List<(Int, Int, Int)> {
  if @terms.cap is none { return [] }

  var found = List<(Int, Int, Int)>()
  for year, plan in @years {
    base = @years[..year + 1].find_last_where(one => one.is_base) else 0
    for at, item in plan.items {
      other = @years[base].items.get(at) else continue
      is_given = item.found?.is_capped is not none or other.found?.is_capped is not none
      if is_given and item.class().is_capped != other.class().is_capped {
        found.push((year, at, base))
      }
    }
  }

  found
}

data Row { upkeep: Int, works: List<(Cents, Span)>, class: Class }

// The years as the auditor sees them, or as the landlord did, with every cent taken for upkeep.
data View {
  terms: Terms,
  rows: List<List<Row>>,
  layouts: List<Layout>,
  bases: List<Bool>,
  fee_rates: List<Rate?>,
  spared_from: Int = 0,  // No year from this one on bears an installment of an earlier year's work.
}

fn Model.view(self, is_audited: Bool) -> View {
  View {
    terms: @terms,
    rows: @years.map(year => year.items.map(item => if is_audited {
      Row { upkeep: item.parts().upkeep, works: item.parts().works, class: item.class() }
    } else {
      Row { upkeep: item.amount(), works: [], class: item.stated }
    })),
    layouts: @years.map(year => if is_audited { year.layouts().1 } else { year.layouts().0 }),
    bases: @years.map(year => year.is_base),
    fee_rates: @years.map(year => if is_audited {
      @terms.fee?.rate
    } else {
      @billed_fee(year) else @terms.fee?.rate
    }),
  }
}

// Only a lease that has a fee may have a billed rate, and that can't look like a fraction either.
fn Model.billed_fee(self, year: Plan) -> Rate? {
  if @terms.fee is none { none } else { year.billed_fee?.above(4999) }
}

fn Model.closed_count(self) -> Int {
  max(@years.size - (@terms.years_to_dispute else @years.size), 0)
}

// A year's upkeep with its vacancy adjustments, and the installments that are due in it.
data Spending { upkeep: Int, installments: Int }

fn View.spending(self, year: Int, counts: fn(Class) -> Bool) -> Spending {
  occupancy = @layouts[year].occupancy
  target = max(@terms.gross_up_to?.millionths() else 0, occupancy)
  var upkeep = 0, installments = 0
  for done_in in 0..=year {
    for row in @rows[done_in] {
      if not counts(row.class) { continue }
      if done_in == year {
        upkeep += if row.class.varies { row.upkeep * target / occupancy } else { row.upkeep }
      }

      if done_in < @spared_from <= year { continue }

      nth = year - done_in + 1
      for (cost, life) in row.works {
        if nth <= life { installments += cost * nth / life - cost * (nth - 1) / life }
      }
    }
  }

  Spending { upkeep, installments }
}

fn View.fee_bearing(self, year: Int, is_capped: Bool) -> Int {
  terms = @terms.fee else return 0
  spent = @spending(year, class => class.bears_fee and class.is_capped == is_capped)
  spent.upkeep + if terms.on_major_works { spent.installments } else { 0 }
}

fn View.fee(self, year: Int, is_capped: Bool) -> Int {
  rate = @fee_rates[year] else return 0
  Int(i128(@fee_bearing(year, is_capped)) * rate.millionths() / million)
}

fn View.pool(self, year: Int, is_capped: Bool) -> Int {
  spent = @spending(year, class => class.is_capped == is_capped)
  spent.upkeep + spent.installments + @fee(year, is_capped)
}

fn View.base(self, year: Int) -> Int {
  @bases[..year + 1].find_last_where(is_base => is_base) else 0
}

fn View.cap(self, year: Int) -> Int? {
  (kind, rate) = try @terms.cap
  base = @base(year)
  if year == base { return none }

  rise = rate.millionths()
  var level = @pool(base, true)
  if kind == :cumulative { return level * (million + rise * (year - base)) / million }

  for next in base + 1..=year {
    level = try Int.of(i128(level) * (million + rise) / million)  // No cost reaches a larger cap.
    if kind == :year_over_year and next < year { level = min(level, @pool(next, true)) }
  }

  level
}

fn View.share(self, year: Int) -> Int {
  var shared = min(@pool(year, true), @cap(year) else Int.max_value()) + @pool(year, false)
  if @terms.pays_only_increases {
    shared = max(shared - @pool(@base(year), true) - @pool(@base(year), false), 0)
  }

  layout = @layouts[year]
  (2 * shared * layout.store + layout.center) / (2 * layout.center)
}

fn View.extra(self, year: Int, closed: Int) -> Int {
  max(@share(year) - View { ..self, spared_from: closed }.share(year), 0)
}

// All that's been credited before this year.
fn View.credited(self, year: Int, closed: Int, paid: [Int]) -> Int {
  ahead = List.filled_by(closed, at => paid[at] - @share(at)).sum()
  min(List.filled_by(year, at => @extra(at, closed)).sum(), max(ahead, 0))
}

fn is_landlords_bill(clause: (Period, Rate)?, paid: [Int], owed: [Int]) -> Bool {
  (period, rate) = clause else return false
  threshold = rate.millionths()
  if period == :all_years {
    return million * (paid.sum() - owed.sum()) > threshold * owed.sum()
  }

  for at, due in owed {
    if million * (paid[at] - due) > threshold * due { return true }
  }

  false
}

// The same audit, as the library takes it

fn amount(cents: Int) -> Amount { Money.units(cents) }
fn percent(rate: Rate) -> Percent { Points.units(rate.millionths()) }

fn Model.lease(self) -> Lease {
  var base_years: List<Year> = [2000]
  for at, year in @years {
    if year.is_base { base_years.push(2000 + at) }
  }

  Lease {
    gross_up_to: @terms.gross_up_to.map(rate => percent(rate)),
    base_years,
    cap: @terms.cap.map(((kind, rate)) => Cap { kind, percent: percent(rate) }),
    pays_only_increases: @terms.pays_only_increases,
    audit_clause: @terms.clause.map(((measured_over, rate)) => AuditClause {
      landlord_pays_above: percent(rate),
      measured_over,
    }),
    admin_fee: @terms.fee.map(fee => AdminFee {
      percent: percent(fee.rate),
      on_major_works: fee.on_major_works,
    }),
  }
}

fn Plan.statement(self, year: Int, billed_fee: Rate?) -> Statement {
  (layout, _) = @layouts()
  Statement {
    year,
    store_area: Measure.units(layout.store),
    center_area: Measure.units(layout.center),
    occupancy: Points.units(layout.occupancy),
    paid: @paid.map(cents => amount(cents)),
    fee_percent: billed_fee.map(rate => percent(rate)),
    expenses: List.filled_by(@items.size, at => Expense {
      name: "{at}",
      amount: amount(@items[at].amount()),
      varies_with_occupancy: @items[at].stated.varies,
      is_capped: @items[at].stated.is_capped,
      bears_fee: @items[at].stated.bears_fee,
    }),
  }
}

fn Plan.findings(self, year: Int) -> List<Finding> {
  var found = List<Finding>()
  for at, item in @items {
    expense = "{at}"
    match item.makeup {
      :mixed(Parts { barred, works, .. }) => {
        if barred > 0 { found.push(excluded(year, expense, amount(barred))) }
        for (cost, life) in works { found.push(major_work(year, expense, life, amount(cost))) }
      }
      :all_barred(_) => found.push(excluded(year, expense))
      :all_work(_, life) => found.push(major_work(year, expense, life))
    }

    if item.found is some(NewClass { varies, is_capped, bears_fee })
        and [varies, is_capped, bears_fee].any(class => class is not none) {
      found.push(:reclassified(Reclassification {
        year,
        expense,
        varies_with_occupancy: varies,
        is_capped,
        bears_fee,
      }))
    }
  }

  if @found is some(survey) {
    (_, layout) = @layouts()
    var measured = Remeasurement { year }
    if survey.store is not none { measured.store_area = Measure.units(layout.store) }
    if survey.others is not none { measured.center_area = Measure.units(layout.center) }
    if survey.occupied is not none { measured.occupancy = Points.units(layout.occupancy) }
    if measured != (Remeasurement { year }) { found.push(:remeasured(measured)) }
  }

  found
}

fn Model.audit(self) -> Audit {
  var given = Audit { lease: @lease(), years: [] }
  if @terms.years_to_dispute is not none { given.first_open_year = 2000 + @closed_count() }
  for at, year in @years {
    given.years.push(year.statement(2000 + at, @billed_fee(year)))
    given.findings.append(year.findings(2000 + at))
  }

  given
}

fn expect_matches(charge: Charge, view: View, at: Int) {
  expect charge.costs.fee_bearing.units == view.fee_bearing(at, true) + view.fee_bearing(at, false)
  expect charge.costs.fee_percent?.units == view.fee_rates[at]?.millionths()
  expect charge.costs.fee.units == view.fee(at, true) + view.fee(at, false)
  expect charge.costs.capped.units == view.pool(at, true)
  expect charge.costs.uncapped.units == view.pool(at, false)
  expect charge.cap.map(cap => cap.units) == view.cap(at)
  expect charge.store_share.units == view.share(at)
}

test "a restatement matches the model" (terms: Terms, first: Plan, later: List<Plan>) {
  model = Model(terms.valid(), [first] + later)
  (stated, audited) = (model.view(false), model.view(true))
  paid = List.filled_by(model.years.size, at => model.years[at].paid else stated.share(at))
  closed = model.closed_count()
  credited = List.filled_by(model.years.size + 1, at => audited.credited(at, closed, paid))
  credits = List.filled_by(model.years.size, at => credited[at + 1] - credited[at])
  owed = List.filled_by(model.years.size, at => audited.share(at) - credits[at])

  restatement = audit.restate(model.audit())
  expect restatement.years.size == model.years.size
  for at, year in restatement.years {
    expect_matches(year.stated, stated, at)
    expect_matches(year.restated, audited, at)
    expect year.paid.units == paid[at]
    expect year.is_paid_assumed == (model.years[at].paid is none)
    expect year.credit.units == credits[at]
    expect year.is_closed == (at < closed)
    expect year.refund.units == if at < closed { 0 } else { paid[at] - owed[at] }
  }

  expect restatement.net_refund.units == paid[closed..].sum() - owed[closed..].sum()
  expect (restatement.audit_paid_by == :landlord)
    == is_landlords_bill(model.terms.clause, paid[closed..], owed[closed..])
}

test "every cent so far is recovered, excluded or still deferred" (
  terms: Terms,
  first: Plan,
  later: List<Plan>,
) {
  model = Model(terms.valid(), [first] + later)
  var spent = 0, settled = 0
  for at, year in audit.restate(model.audit()).years {
    costs = year.restated.costs
    spent += model.years[at].items.sum(item => item.amount())
    settled += costs.installments.units
    settled += costs.lines.sum(line => line.recoverable.units + line.excluded.units)
    expect settled + costs.still_deferred.units == spent
  }
}

// The first open year is a base year here, so the open years can be audited as if the store had
// only just moved in, and had no earlier work to pay for.
test "in cash, a store pays no more than it owed in all, or than a newcomer for the open years" (
  terms: Terms,
  first: Plan,
  closed: List<Plan>,
  renewal: Plan,
  later: List<Plan>,
) {
  years = [first] + closed + [Plan { ..renewal, is_base: true }] + later
  first_open = 2001 + closed.size
  given = Audit { ..Model(terms.valid(), years).audit(), first_open_year: first_open }
  var newcomer = copy given
  newcomer.lease.base_years.retain(year => year >= first_open)
  newcomer.years.retain(statement => statement.year >= first_open)
  newcomer.findings.retain(finding => finding.year() >= first_open)

  answer = audit.restate(given)
  cash = answer.years.map(year => year.paid - year.refund)
  expect cash.sum() <= shares(answer).sum()
    or cash[1 + closed.size..].sum() <= shares(audit.restate(newcomer)).sum()
}

test "a report says of every payment that wasn't given, and of no other, that it's assumed" (
  terms: Terms,
  first: Plan,
  later: List<Plan>,
) {
  given = Model(terms.valid(), [first] + later).audit()
  unpaid = given.years.filter(year => year.paid is none).map(year => "{year.year}").join(", ")
  printed = report.text(audit.restate(Audit { ..given, years: given.years.reversed() }))
  note = if unpaid.is_empty() { "" } else { "Paid is assumed, not given, for {unpaid}.\n" }
  expect printed.ends_with(" pays for the audit.\n{note}")
}

test "no finding leaves an expense on the other side of a cap from its base year's" (
  terms: Terms,
  first: Plan,
  later: List<Plan>,
) {
  model = Model { terms: terms.valid(), years: [first] + later }
  answer = audit.restate(model.audit()) catch _ { return }
  if terms.cap is none { return }

  for year in answer.years {
    base = answer.years[year.restated.base.year - 2000]
    for at in 0..min(year.restated.costs.lines.size, base.restated.costs.lines.size) {
      now = [year, base].map(one => one.restated.costs.lines[at].expense.is_capped)
      before = [year, base].map(one => one.stated.costs.lines[at].expense.is_capped)
      expect now[0] == now[1] or now == before
    }
  }
}

test "an audit is refused for the first expense that a finding splits across a cap, if any" (
  terms: Terms,
  first: Plan,
  later: List<Plan>,
) {
  model = Model { terms: terms.valid(), years: [first] + later }
  expect refusal(model.audit()) == model.crossings()
    .first()
    .map(((year, at, base)) => { Problem.cap_class_differs(2000 + year, "{at}", 2000 + base) })
}

test "the order of the years and findings doesn't matter" (
  terms: Terms,
  first: Plan,
  later: List<Plan>,
) {
  given = Model(terms.valid(), [first] + later).audit()
  backward = Audit { ..given, years: given.years.reversed(), findings: given.findings.reversed() }
  expect audit.restate(backward) == audit.restate(given)
}

test "a lease is refused for the first rate that looks like a fraction, if it has one" (
  terms: Terms,
  first: Plan,
  later: List<Plan>,
) {
  valid = terms.valid()
  reason: Problem? = if terms.gross_up_to != valid.gross_up_to {
    :fraction_for_percent(:gross_up_to)
  } else if terms.cap != valid.cap {
    :fraction_for_percent(:cap)
  } else if terms.clause != valid.clause {
    :fraction_for_percent(:landlord_pays_above)
  } else if terms.fee != valid.fee {
    :fraction_for_percent(:admin_fee)
  } else {
    none
  }

  expect refusal(Model(terms, [first] + later).audit()) == reason
}

test "a billed rate is refused in the first year that it can't be right" (
  terms: Terms,
  first: Plan,
  later: List<Plan>,
) {
  plans = [first] + later
  var given = Model(terms.valid(), plans).audit()
  var reasons = List<Problem>()
  for at, plan in plans {
    rate = plan.billed_fee else continue
    given.years[at].fee_percent = percent(rate)
    if terms.fee is none {
      reasons.push(:fee_percent_without_admin_fee(2000 + at))
    } else if rate != rate.above(4999) {
      reasons.push(:fraction_for_fee_percent(2000 + at))
    }
  }

  expect refusal(given) == reasons.first()
}

type Mistake =
  | year_twice
  | year_skipped
  | expense_twice
  | store_too_large
  | center_too_empty
  | opens_too_early
  | opens_too_late
  | no_such_year
  | no_such_expense
  | too_much_excluded
  | too_much_spread
  | reclassified_twice
  | remeasured_twice
  | nothing_reclassified
  | nothing_remeasured

// Makes one mistake in a valid audit, at the year in that position, and returns the reason for it.
fn Mistake.make(self, edit given: Audit, at: Int) -> Problem {
  year = given.years[at].year
  next = 2000 + given.years.size
  roof = Expense { name: "Roof", amount: 100 }
  given.years[at].expenses.push(roof)
  match self {
    :year_twice => {
      given.years.push(given.years[at])
      :repeated_year(year)
    }
    :year_skipped => {
      given.years.push(Statement { ..given.years[at], year: next + 1 + at })
      :missing_year(next)
    }
    :expense_twice => {
      given.years[at].expenses.insert(0, roof)
      :repeated_expense(year, "Roof")
    }
    :store_too_large => {
      given.years[at].store_area = given.years[at].center_area + 0.01
      :store_larger_than_center(year)
    }
    :center_too_empty => {
      given.findings.retain(finding => finding.year() != year)
      given.years[at] = Statement {
        ..given.years[at],
        store_area: 1,
        center_area: 2,
        occupancy: 49,
      }

      :occupancy_below_store(year)
    }
    :opens_too_early => {
      given.first_open_year = 1999 - at
      :unknown_first_open_year(1999 - at)
    }
    :opens_too_late => {
      given.first_open_year = next + at
      :unknown_first_open_year(next + at)
    }
    :no_such_year => {
      given.findings.push(excluded(next + at, "Roof"))
      :unknown_year(next + at)
    }
    :no_such_expense => {
      given.findings.push(excluded(year, "roof"))
      :unknown_expense(year, "roof")
    }
    :too_much_excluded => {
      given.findings.extend([major_work(year, "Roof", 2, 60), excluded(year, "Roof", 40.01)])
      :findings_exceed_expense(year, "Roof")
    }
    :too_much_spread => {
      given.findings.extend([excluded(year, "Roof", 60), major_work(year, "Roof", 2, 40.01)])
      :findings_exceed_expense(year, "Roof")
    }
    :reclassified_twice => {
      given.findings.grow_by(2, :reclassified(Reclassification {
        year,
        expense: "Roof",
        bears_fee: true,
      }))

      :reclassified_twice(year, "Roof")
    }
    :remeasured_twice => {
      store_area = given.years[at].store_area
      given.findings.grow_by(2, :remeasured(Remeasurement { year, store_area }))
      :remeasured_twice(year)
    }
    :nothing_reclassified => {
      given.findings.push(:reclassified(Reclassification { year, expense: "Roof" }))
      :nothing_reclassified(year, "Roof")
    }
    :nothing_remeasured => {
      given.findings.push(:remeasured(Remeasurement { year }))
      :nothing_remeasured(year)
    }
  }
}

test "one mistake in any year is refused for that reason, and names that year" (
  terms: Terms,
  earlier: List<Plan>,
  wrong: Plan,
  later: Plan?,
  mistake: Mistake,
) {
  var years = earlier + [wrong]
  if later is some(plan) { years.push(plan) }

  var given = Model(terms.valid(), years).audit()
  reason = mistake.make(edit given, earlier.size)
  expect refusal(given) == reason
}

fn refusal(given: Audit) -> Problem? {
  _ = audit.restate(given) catch problem { return problem }
  none
}
