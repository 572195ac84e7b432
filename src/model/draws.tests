// Makes a whole audit out of a test's generated values. slow.tests works out its answer, and
// conversion.tests puts it in the library's types.
import ../lease { CapKind, Period }

pub type Cents = Int where 0 <= it <= 10_000_000
pub type Span = Int where 1 <= it <= 6
pub type Space = Int where 0 <= it <= 1000
pub type WholePercent = Int where 0 <= it <= 100
pub type Hundredths = Int where 0 <= it <= 99
pub type TenThousandths = Int where 0 <= it <= 9999

// Fractions are drawn apart, so that whole numbers, and the ties that they give, stay common.
pub data Rate { percent: WholePercent, fraction: TenThousandths? }
pub data Extent { whole: Space, fraction: Hundredths? }

pub const million = 1_000_000

pub fn Rate.millionths(self) -> Int { min(@percent * 10_000 + (@fraction else 0), million) }
pub fn Extent.hundredths(self) -> Int { @whole * 100 + (@fraction else 0) }

// The generated audit is made of true parts, which are added up to give the landlord's statements.
// So its findings always fit.
pub data Parts { upkeep: Cents, barred: Cents, works: List<(Cents, Span)> }

// A finding on all of an expense leaves out its amount.
pub type Makeup = mixed(Parts) | all_barred(Cents) | all_work(Cents, Span)

pub data Class { varies: Bool, is_capped: Bool, bears_fee: Bool }
pub data NewClass { varies: Bool?, is_capped: Bool?, bears_fee: Bool? }
pub data Item { makeup: Makeup, stated: Class, found: NewClass? }

pub data Survey { store: Extent, others: Extent, occupied: Rate }
pub data NewSurvey { store: Extent?, others: Extent?, occupied: Rate? }

pub data Plan {
  items: List<Item>,
  stated: Survey,
  found: NewSurvey?,
  is_base: Bool,
  paid: Cents?,
  billed_fee: Rate?,
}

pub data Fee { rate: Rate, on_major_works: Bool }

pub data Terms {
  gross_up_to: Rate?,
  cap: (CapKind, Rate)?,
  pays_only_increases: Bool,
  clause: (Period, Rate)?,
  fee: Fee?,
  years_to_dispute: Span?,  // how many of the latest years are open
}

// In millionths, the largest figures that are refused for looking like fractions: a `gross_up_to`
// of 1%, and any other rate that's just below 0.5%.
const largest_refused_target = 10_000
pub const largest_refused_rate = 4999

// The same terms, with a point added to each rate that would be taken for a fraction.
pub fn Terms.valid(self) -> Terms {
  Terms {
    ..self,
    gross_up_to: @gross_up_to.map(rate => rate.above(largest_refused_target)),
    cap: @cap.map(((kind, rate)) => (kind, rate.above(largest_refused_rate))),
    clause: @clause.map(((period, rate)) => (period, rate.above(largest_refused_rate))),
    fee: @fee.map(fee => Fee { ..fee, rate: fee.rate.above(largest_refused_rate) }),
  }
}

pub fn Rate.above(self, most_refused: Int) -> Rate {
  if 0 < @millionths() <= most_refused { Rate { ..self, percent: @percent + 1 } } else { self }
}

pub fn Item.parts(self) -> Parts {
  match @makeup {
    :mixed(parts) => parts
    :all_barred(barred) => Parts { upkeep: 0, barred, works: [] }
    :all_work(cost, life) => Parts { upkeep: 0, barred: 0, works: [(cost, life)] }
  }
}

pub fn Item.amount(self) -> Int {
  parts = @parts()
  parts.upkeep + parts.barred + parts.works.sum(((cost, _)) => cost)
}

pub fn Item.class(self) -> Class {
  Class {
    varies: @found?.varies else @stated.varies,
    is_capped: @found?.is_capped else @stated.is_capped,
    bears_fee: @found?.bears_fee else @stated.bears_fee,
  }
}

// Areas are in hundredths, and occupancy in millionths.
pub data Layout { store: Int, center: Int, occupancy: Int }

// The year's layout as it was stated, and as it was found to be. Only the second has to have the
// store within its occupied part. A figure that no finding corrects is made large enough for both.
pub fn Plan.layouts(self) -> (Layout, Layout) {
  stores = [@stated.store, @found?.store else @stated.store].map(area => max(area.hundredths(), 1))
  centers = if @found?.others is some(others) {
    [stores[0] + @stated.others.hundredths(), stores[1] + others.hundredths()]
  } else {
    [max(stores[0], stores[1]) + @stated.others.hundredths(); 2]
  }

  least = [0, 1].map(at => (million * stores[at]).ceil_div(centers[at]))
  occupied = max(@stated.occupied.millionths(), min(least[0], million / 100 + 1))
  occupancies = if @found?.occupied is some(rate) {
    [occupied, max(rate.millionths(), least[1])]
  } else {
    [max(occupied, least[1]); 2]
  }

  (
    Layout { store: stores[0], center: centers[0], occupancy: occupancies[0] },
    Layout { store: stores[1], center: centers[1], occupancy: occupancies[1] },
  )
}

// An audit just as it was drawn. It's refused if it has any `crossings`.
pub data Draw { terms: Terms, years: List<Plan> }

// The positions of each year and expense that a finding leaves on the other side of the cap from
// its base year's, and of that base year. An expense's name is its position.
pub fn Draw.crossings(self) -> List<(Int, Int, Int)> {
  if @terms.cap is none { return [] }

  var found = List<(Int, Int, Int)>()
  for year, plan in @years {
    base = @years[..year + 1].find_last_where(one => one.is_base) else 0
    for at, item in plan.items {
      other = @years[base].items.get(at) else continue
      is_given = item.found?.is_capped is not none or other.found?.is_capped is not none
      if is_given and item.class().is_capped != other.class().is_capped {
        found.push((year, at, base))
      }
    }
  }

  found
}

// The same audit with no `crossings`. This adds the findings that bring each expense back to its
// base year's side of the cap.
pub fn Draw.uncrossed(self) -> Draw {
  var draw = copy self
  for (year, at, base) in @crossings() {
    edit item = draw.years[year].items[at]
    is_capped = @years[base].items[at].class().is_capped
    item.found = NewClass {
      varies: item.found?.varies,
      is_capped,
      bears_fee: item.found?.bears_fee,
    }
  }

  draw
}

// An audit that's accepted, since it has no rate that looks like a fraction and no `crossings`.
pub fn valid_draw(terms: Terms, years: [Plan]) -> Draw {
  Draw { terms: terms.valid(), years: copy years }.uncrossed()
}

// Only a lease that has a fee may have a billed rate, and that can't look like a fraction either.
pub fn Draw.billed_fee(self, year: Plan) -> Rate? {
  if @terms.fee is none { none } else { year.billed_fee?.above(largest_refused_rate) }
}

pub fn Draw.closed_count(self) -> Int {
  max(@years.size - (@terms.years_to_dispute else @years.size), 0)
}
