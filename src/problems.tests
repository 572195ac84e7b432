test "a refusal names the year that the analyst has to look at" {
  problem: Problem = each(
    :fraction_for_fee_percent(2021),
    :fee_percent_without_admin_fee(2021),
    :repeated_year(2021),
    :missing_year(2021),
    :store_larger_than_center(2021),
    :occupancy_below_store(2021),
    :first_year_not_base(2021),
    :unknown_first_open_year(2021),
    :unknown_year(2021),
    :remeasured_twice(2021),
    :nothing_remeasured(2021),
  )

  expect "{problem}".contains("2021")
}

test "a refusal that's about an expense names the expense and its year" {
  problem: Problem = each(
    :repeated_expense(2021, "Roof"),
    :unknown_expense(2021, "Roof"),
    :findings_exceed_expense(2021, "Roof"),
    :reclassified_twice(2021, "Roof"),
    :nothing_reclassified(2021, "Roof"),
    :cap_class_differs(2021, "Roof", 2020),
  )

  expect "{problem}".contains("2021") and "{problem}".contains(`"Roof"`)
}
