// The reasons for refusing an audit. Each is something that the analyst has to correct.
import time { Year }

// The lease's percentages, by the names that the analyst knows them by.
pub type Term = gross_up_to | cap | landlord_pays_above | admin_fee

pub type Problem =
  | fraction_for_percent(Term)
  | fraction_for_fee_percent(Year)
  | fee_percent_without_admin_fee(Year)
  | no_years
  | repeated_year(Year)
  | missing_year(Year)
  | repeated_expense(year: Year, expense: Text)
  | store_larger_than_center(Year)
  | occupancy_below_store(Year)
  | first_year_not_base(Year)
  | unknown_first_open_year(Year)
  | unknown_year(Year)
  | unknown_expense(year: Year, expense: Text)
  | findings_exceed_expense(year: Year, expense: Text)
  | reclassified_twice(year: Year, expense: Text)
  | remeasured_twice(Year)
  | nothing_reclassified(year: Year, expense: Text)
  | nothing_remeasured(Year)
  | cap_class_differs(year: Year, expense: Text, base_year: Year)
  | too_large

const fraction_advice = "looks like a fraction: write a percentage, such as 5 for 5%"

pub Problem is Shown {
  fn text(self) -> Text {
    match self {
      :fraction_for_percent(term) => "the lease's {term.name} {fraction_advice}"
      :fraction_for_fee_percent(year) => "in {year}, fee_percent {fraction_advice}"
      :fee_percent_without_admin_fee(year) =>
        "{year} has a fee_percent, but the lease has no admin_fee: "
          + "give a percent of 0 if the lease allows no fee"
      :no_years => "there are no years to restate"
      :repeated_year(year) => "{year} is given twice"
      :missing_year(year) => "{year} is missing, and later years are built on it"
      :repeated_expense(year, expense) => "{year} has two expenses named \"{expense}\""
      :store_larger_than_center(year) => "in {year}, the store is larger than the center"
      :occupancy_below_store(year) =>
        "in {year}, occupancy is below the percentage of the center that the store itself takes up"
      :first_year_not_base(year) =>
        "the years have to start with a base year, and {year} isn't in the lease's base_years"
      :unknown_first_open_year(year) => "first_open_year is {year}, which isn't among the years"
      :unknown_year(year) => "{year} is referred to, but isn't among the years"
      :unknown_expense(year, expense) => "{year} has no expense named \"{expense}\""
      :findings_exceed_expense(year, expense) =>
        "the findings on \"{expense}\" in {year} add up to more than its amount"
      :reclassified_twice(year, expense) =>
        "\"{expense}\" in {year} is reclassified twice: put both changes in one finding"
      :remeasured_twice(year) => "{year} is remeasured twice: put both changes in one finding"
      :nothing_reclassified(year, expense) =>
        "\"{expense}\" in {year} is reclassified, but the finding gives no "
          + "varies_with_occupancy, is_capped or bears_fee"
      :nothing_remeasured(year) =>
        "{year} is remeasured, but the finding gives no store_area, center_area or occupancy"
      :cap_class_differs(year, expense, base_year) =>
        "after the findings, is_capped for \"{expense}\" differs between {year} and its base year, "
          + "{base_year}: give it the same class in both"
      :too_large => "a figure is too large to count in 64 bits of cents"
    }
  }
}
