// What must never happen to the store, whatever the rules are. The claims on `restate` restate
// those rules, and would share their mistakes, so these are worded without them.
part of audit

// What some years recovered or excluded, and what was still deferred when the last of them ended.
spec fn accounted_cents(years: [Charge]) -> Int {
  last = years.last() else return 0
  years.sum(year => year.costs.recoverable_cents() + year.costs.excluded_cents())
    + last.costs.still_deferred.units
}

pub proof fn nobody_pays_twice(audit: Audit, answer: Restatement) {
  spec restated = answer.years.map(year => year.restated)

  require restate(audit) returns given and given == answer

  // At the end of any year, each cent that's been billed so far is counted once.
  claim every count in 0..=audit.years.size {
    accounted_cents(restated[..count]) == audit.by_year()[..count].sum(year => year.billed_cents())
  } by {
    counts_each_cent_once(audit, audit.by_year(), restated, count)
  }

  // Over all the years, the store never owes more than was billed and not excluded.
  claim restated.sum(year => year.store_share.units + year.costs.excluded_cents())
      <= audit.years.sum(year => year.billed_cents()) by {
    counts_each_cent_once(audit, audit.by_year(), restated, restated.size)
    permutation_sum(audit.by_year(), audit.years, year => year.billed_cents())
    prove restated[..restated.size] == restated
      and audit.by_year()[..restated.size] == audit.by_year()
    shares_are_accounted_for(restated)
  }
}
