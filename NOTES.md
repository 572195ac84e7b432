# Notes

## Open questions
None.

## Rules that must always hold
1. Each expense's recoverable, deferred and excluded parts add up to its amount, to the cent.
2. Nobody pays for a roof twice: a major work's installments add up to its cost, and stop when its
   life ends. That holds in cash too: open years bear the installments of a closed year's work only
   once all that the store overpaid in closed years has been credited.
3. Only costs that vary with occupancy are adjusted for vacancies.
4. Capped costs never rise faster than the lease allows, and a corrected year resets every later
   cap that was built on it.
5. The store is never charged more for a year than the landlord could recover for the whole center,
   counting the restated fee.
6. An open year's refund is what the store paid, less what it should have paid, plus its credit.
7. The landlord pays for the audit when the open years' overcharge is above the lease's threshold,
   and only then. The overcharge is their refund, measured against what was owed less the credit.
8. No refund or payer is ever worked out from a rate that looks like a fraction: a `gross_up_to`
   above 0 and no more than 1, or a cap, a `landlord_pays_above`, an `admin_fee` or a `fee_percent`
   above 0 and below 0.5. The audit is refused, and the figure is never converted.
9. The restated charges never have a fee on a cost that's excluded, still deferred or free of the
   fee, or on the fee itself, and never at more than the lease's rate.
10. A fee never takes the capped costs that are shared out above the cap.
11. Without an `admin_fee` there's no fee, in the figures or in the report, and `bears_fee` changes
    no figure.
12. A closed year has no refund in either direction, and doesn't count toward the audit clause's
    threshold.
13. A corrected year that's closed still resets every later cap that was built on it.
14. An audit with no closed year has the same figures and report as one with no `first_open_year`.
15. The credits never add up to more than the store overpaid in closed years, and without a major
    work in a closed year they're all 0.
16. A finding never leaves an expense on the other side of a cap from its base year's.

## Other rules
- Years may come in any order, but each once and with no gap.
- Every year that's given is a whole year, and is settled unless it's closed, including a base year.
- A `first_open_year` outside 0 to 9999 is refused as the JSON is read, like any other year, and
  that reason gives the limit in place of the year.
- What the store paid may be given for a year. Otherwise it's what the lease charges on the
  landlord's figures, before any finding, and is marked as assumed.
- A saved answer that has no `is_paid_assumed` reads as false, though its payment may have been
  assumed. Restate the audit to find out.
- A refund can be negative, since spreading a roof adds installments to later years, and a lower
  base year makes later increases larger. It's shown, and set off against the other open years'
  refunds.
- An expense's name is matched exactly, and is unique in its year.
- No expense is negative. A credit on a statement is netted against its expense, or entered as an
  exclusion.
- Once the findings are applied, occupancy can't be below the store's own percentage of the center.
- A stated store that's larger than its center is refused, and so is a stated occupancy of 1 or less
  that can't hold the store. Both are taken for typing mistakes, even with a finding or a `paid`.
  The landlord's other impossible figures are accepted where a finding corrects them.
- A finding that matches no year or expense is refused, and so is a field that isn't known.
- A `null` is read as left out in a field that may have no value, apart from a finding's `amount`.
  In any other field it's refused.
- Exclusions and major works can't add up to more than their expense.
- An expense's side of the cap is compared with its base year's even if it's wholly excluded, or
  the finding only repeats the stated `is_capped`. Of several that differ, the earliest year's
  first is named.
- An expense may be reclassified once, and a year remeasured once.
- A major work bears no interest. Its first installment falls in the year of the work, and an
  installment is capped if its expense is.
- A major work is never adjusted for vacancies, and no cost is adjusted downward.
- Caps and vacancy adjustments round down to the cent, and a compounded cap does so each year. The
  store's share rounds to the nearest cent, and up from a half.
- The fee on capped costs and the fee on uncapped costs are each worked out once a year, on the
  total, and rounded down to the cent.
- An installment bears the fee only if its expense does, as corrected, in the year of the work.
- A major work with a life of one year is still a major work, and bears no fee without
  `on_major_works`.
- A `fee_percent` is checked even in a year that has a `paid`. Of several that are wrong, the
  earliest year's is named. If the lease has no `admin_fee`, that's the reason, even for a fraction.
- A base year is the one that caps grow from. Its costs are only taken off the store's bill if the
  lease has `pays_only_increases`.
- A base year outside the audit, such as a later renewal, is refused, since a mistyped year would
  otherwise go unnoticed.
- A base year has no cap. If its capped costs are 0, so is every cap that's built on it.
- A cap limits the center's capped costs, after the vacancy adjustment, and not the store's bill. So
  a change in floor area passes through in full.
- A cheap year lowers a year-over-year cap until the next base year, even to 0.
- A cap that's too large for 64 bits of cents can't be reached, and is left out.
- Where the store pays only for increases, the cap is applied first. A year that costs less than
  its base year is free, and nothing is paid back for the difference.
- The store pays for the audit if the lease has no clause, or the overcharge equals the threshold.
- Under `any_year`, a work that was billed too early is an overcharge, even if later installments
  bring the net refund to 0. `all_years` nets them.
- Totals beyond 64 bits of cents, about 92 quadrillion, may be refused, even if the refund would
  fit. Those are a year's costs with its fee, its deferred works, and all the open years' payments
  or shares less credits.
