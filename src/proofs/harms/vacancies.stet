// The lemma behind `fixed_costs_are_never_grossed_up`, in src/harms.stet.
part of audit

proof fn totals_hold_adjustments(costs: Costs) {
  require costs.capped.units + costs.uncapped.units
    == costs.own_cents(true) + costs.own_cents(false) + costs.installments.units + costs.fee.units
  claim adds_only_to_variable_costs(costs)
}
