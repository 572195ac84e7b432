// The terms of the lease. One that's left out doesn't apply.
import ./money { Percent }

pub data Lease {
  // In an emptier year, costs that vary with occupancy count as if the center had been this full.
  gross_up_to: Percent? = none,
}
