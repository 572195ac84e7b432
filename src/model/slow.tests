// A slow model of `restate`, in whole cents. It calls none of the library's code, and works out
// each year from the start, where the library carries its state forward.
import ../lease { Period }
import ./draws { Cents, Class, Draw, Layout, Rate, Span, Terms, million }

pub data Row { upkeep: Int, works: List<(Cents, Span)>, class: Class }

// The years as the landlord stated them, or as the auditor found them.
pub data Model {
  terms: Terms,
  rows: List<List<Row>>,
  layouts: List<Layout>,
  bases: List<Bool>,
  fee_rates: List<Rate?>,
  spared_from: Int = 0,  // No year from this one on bears an installment of an earlier year's work.
}

// The landlord took every cent for upkeep.
pub fn as_stated(draw: Draw) -> Model {
  Model {
    terms: draw.terms,
    rows: draw.years.map(year => year.items.map(item => Row {
      upkeep: item.amount(),
      works: [],
      class: item.stated,
    })),
    layouts: draw.years.map(year => year.layouts().0),
    bases: draw.years.map(year => year.is_base),
    fee_rates: draw.years.map(year => draw.billed_fee(year) else draw.terms.fee?.rate),
  }
}

pub fn as_audited(draw: Draw) -> Model {
  Model {
    terms: draw.terms,
    rows: draw.years.map(year => year.items.map(item => Row {
      upkeep: item.parts().upkeep,
      works: item.parts().works,
      class: item.class(),
    })),
    layouts: draw.years.map(year => year.layouts().1),
    bases: draw.years.map(year => year.is_base),
    fee_rates: draw.years.map(_ => draw.terms.fee?.rate),
  }
}

// A year's upkeep with its vacancy adjustments, and the installments that are due in it.
data Spending { upkeep: Int, installments: Int }

fn Model.spending(self, year: Int, counts: fn(Class) -> Bool) -> Spending {
  occupancy = @layouts[year].occupancy
  target = max(@terms.gross_up_to?.millionths() else 0, occupancy)
  var upkeep = 0, installments = 0
  for done_in in 0..=year {
    for row in @rows[done_in] {
      if not counts(row.class) { continue }
      if done_in == year {
        upkeep += if row.class.varies { row.upkeep * target / occupancy } else { row.upkeep }
      }

      if done_in < @spared_from <= year { continue }

      nth = year - done_in + 1
      for (cost, life) in row.works {
        if nth <= life { installments += cost * nth / life - cost * (nth - 1) / life }
      }
    }
  }

  Spending { upkeep, installments }
}

pub fn Model.fee_bearing(self, year: Int, is_capped: Bool) -> Int {
  terms = @terms.fee else return 0
  spent = @spending(year, class => class.bears_fee and class.is_capped == is_capped)
  spent.upkeep + if terms.on_major_works { spent.installments } else { 0 }
}

pub fn Model.fee(self, year: Int, is_capped: Bool) -> Int {
  rate = @fee_rates[year] else return 0
  Int(i128(@fee_bearing(year, is_capped)) * rate.millionths() / million)
}

pub fn Model.pool(self, year: Int, is_capped: Bool) -> Int {
  spent = @spending(year, class => class.is_capped == is_capped)
  spent.upkeep + spent.installments + @fee(year, is_capped)
}

fn Model.base(self, year: Int) -> Int {
  @bases[..year + 1].find_last_where(is_base => is_base) else 0
}

pub fn Model.cap(self, year: Int) -> Int? {
  (kind, rate) = try @terms.cap
  base = @base(year)
  if year == base { return none }

  rise = rate.millionths()
  var level = @pool(base, true)
  if kind == :cumulative { return level * (million + rise * (year - base)) / million }

  for next in base + 1..=year {
    level = try Int.of(i128(level) * (million + rise) / million)  // No cost reaches a larger cap.
    if kind == :year_over_year and next < year { level = min(level, @pool(next, true)) }
  }

  level
}

pub fn Model.share(self, year: Int) -> Int {
  var shared = min(@pool(year, true), @cap(year) else Int.max_value()) + @pool(year, false)
  if @terms.pays_only_increases {
    shared = max(shared - @pool(@base(year), true) - @pool(@base(year), false), 0)
  }

  layout = @layouts[year]
  (2 * shared * layout.store + layout.center) / (2 * layout.center)
}

fn Model.extra(self, year: Int, closed: Int) -> Int {
  max(@share(year) - Model { ..self, spared_from: closed }.share(year), 0)
}

// All that's been credited before this year.
pub fn Model.credited(self, year: Int, closed: Int, paid: [Int]) -> Int {
  ahead = List.filled_by(closed, at => paid[at] - @share(at)).sum()
  min(List.filled_by(year, at => @extra(at, closed)).sum(), max(ahead, 0))
}

pub fn is_landlords_bill(clause: (Period, Rate)?, paid: [Int], owed: [Int]) -> Bool {
  (period, rate) = clause else return false
  threshold = rate.millionths()
  if period == :all_years {
    return million * (paid.sum() - owed.sum()) > threshold * owed.sum()
  }

  for at, due in owed {
    if million * (paid[at] - due) > threshold * due { return true }
  }

  false
}
