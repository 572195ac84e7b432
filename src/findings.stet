// What the audit found. Each finding corrects one year's books, and their order doesn't matter.
import json { Json }
import time { Year }
import ./money { Amount, Percent }
import ./statements { Area }
import ./works { Life }

pub type Finding =
  | excluded(Exclusion)
  | major_work(MajorWork)
  | reclassified(Reclassification)
  | remeasured(Remeasurement)

pub Finding is Json { tag = :member("finding") }

// The lease doesn't let the landlord recover this cost.
pub data Exclusion {
  year: Year,
  expense: Text,
  amount: Amount? = none,  // none is the whole expense
  note: Text = "",
}

// This cost was billed as upkeep, but has to be spread over its life.
pub data MajorWork {
  year: Year,
  expense: Text,
  life_years: Life,
  amount: Amount? = none,  // none is the whole expense
  note: Text = "",
}

// An empty cell is often exported as null, and mustn't be taken for the whole expense.
pub Exclusion is Json { null_is_none = false }
pub MajorWork is Json { null_is_none = false }

// The landlord put this expense in the wrong class. What's none stays as it was stated, but at
// least one class has to be given.
pub data Reclassification {
  year: Year,
  expense: Text,
  varies_with_occupancy: Bool? = none,
  is_capped: Bool? = none,
  bears_fee: Bool? = none,
  note: Text = "",
}

// The landlord used the wrong areas or occupancy. What's none stays as it was stated, but at least
// one figure has to be given.
pub data Remeasurement {
  year: Year,
  store_area: Area? = none,
  center_area: Area? = none,
  occupancy: Percent? = none,
  note: Text = "",
}

pub fn Finding.year(self) -> Year {
  match self {
    :excluded(found) => found.year
    :major_work(found) => found.year
    :reclassified(found) => found.year
    :remeasured(found) => found.year
  }
}
