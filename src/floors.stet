// Floor areas and occupancy, which decide the store's share and the adjustment for vacancies.
import time { Year }
import ./money { Amount, Percent }
import ./problems { Problem }
import ./statements { Area }

pub type Floor {
  pub readonly store_area: Area,
  pub readonly center_area: Area,
  pub readonly occupancy: Percent,
}
  claim @store_area <= @center_area and @occupancy > 0

// Takes any figures that a bill could come from, even if they can't be true.
pub fn Floor.new(year: Year, store_area: Area, center_area: Area, occupancy: Percent) -> Floor {
  if store_area > center_area { fail Problem.store_larger_than_center(year) }

  // This catches 0.85 written for 85 percent.
  if occupancy <= 1 and not fits(store_area, center_area, occupancy) {
    fail Problem.occupancy_below_store(year)
  }

  Floor { store_area, center_area, occupancy }
}

// Whether the store can be one of the occupants. If not, its share of a grossed-up cost could be
// more than the whole cost.
pub fn Floor.holds_store(self) -> Bool { fits(@store_area, @center_area, @occupancy) }

fn fits(store_area: Area, center_area: Area, occupancy: Percent) -> Bool {
  i128(store_area.units) * money.whole <= i128(center_area.units) * occupancy.units
}

// Whether the store's exact share of `shared_cents` is no more than `spent_cents`.
pub spec fn Floor.covers(self, shared_cents: Int, spent_cents: Int) -> Bool {
  shared_cents * @store_area.units <= spent_cents * @center_area.units
}

// The store's share of a cost, by floor area, to the nearest cent.
pub fn Floor.store_share(self, cost: Amount) -> Amount {
  claim result <= cost
  claim result.units
    == (2 * cost.units * @store_area.units + @center_area.units) / (2 * @center_area.units)
  claim 2 * (result.units * @center_area.units - cost.units * @store_area.units).abs()
    <= @center_area.units

  cost.mul_div_decimal(@store_area, @center_area, :half_up)
    else panic("a share is no more than the whole")
}

// How much more a variable cost would have been at the `target` occupancy, rounded down. A center
// that's fuller than the target isn't adjusted.
pub fn Floor.vacancy_adjustment(self, cost: Amount, target: Percent?) -> Amount {
  claim if target is some(full) and full > @occupancy {
    grossed_up = cost.units * full.units / @occupancy.units
    if grossed_up > Int.max_value() {
      fails
    } else {
      succeeds and cost.units + result.units == grossed_up
    }
  } else {
    succeeds and result == 0
  }

  // The store's share of the adjusted cost is never more than what was really spent.
  claim if succeeds and @holds_store() { @covers(cost.units + result.units, cost.units) }

  full = target else return 0
  if full <= @occupancy { return 0 }

  (cost.mul_div_decimal(full, @occupancy, :floor) else fail Problem.too_large) - cost
}
