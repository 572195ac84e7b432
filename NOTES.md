# Notes

## Rules that must always hold
1. Each expense's recoverable, deferred and excluded parts add up to its amount, to the cent.
2. Nobody pays for a roof twice. A major work's installments add up to its cost, and stop when its
   life ends. Open years bear the installments of a closed year's work only once all that the store
   overpaid in closed years has been credited. The credits never add up to more than that
   overpayment, and without a major work in a closed year they're all 0.
3. Only costs that vary with occupancy are adjusted for vacancies.
4. The capped costs that are shared out, with their fee, never rise faster than the lease allows. A
   corrected year, open or closed, resets every later cap that was built on it.
5. A finding never leaves an expense on the other side of a cap from its base year's.
6. The store is never charged more for a year than the landlord could recover for the whole center,
   counting the restated fee.
7. The restated charges have a fee only if the lease has an `admin_fee`, and never at more than its
   rate. It's never on a cost that's excluded, still deferred or free of the fee, or on the fee
   itself.
8. An open year's refund is what the store paid, less what it owed, plus its credit. A closed year
   has no refund in either direction.
9. The landlord pays for the audit when the lease has an audit clause and the open years' overcharge
   is above its threshold, and only then. The overcharge is their refund, measured against what was
   owed less the credit. Closed years don't count toward it.
10. No refund or payer is ever worked out from a rate that looks like a fraction: a `gross_up_to`
    above 0 and no more than 1, or a cap, a `landlord_pays_above`, an `admin_fee` or a `fee_percent`
    above 0 and below 0.5. The audit is refused, and the figure is never converted.

## Other rules
These are the ones that neither SPEC.md nor README.md gives.

### Years and expenses
- Years may come in any order, but each once and with no gap.
- Every year that's given is a whole year, and is settled unless it's closed, including a base year.
- An expense's name is matched exactly, and is unique in its year.
- No expense is negative, so net a landlord's rebate against its expense. An exclusion isn't the
  same: in a year with no `paid`, it claims again a rebate that the landlord already gave, since the
  store is assumed to have paid for the whole expense.

### Major works, vacancies and the fee
- A major work bears no interest. Its first installment falls in the year of the work, and an
  installment is capped if its expense is.
- A major work is never adjusted for vacancies, and no cost is adjusted downward. An adjustment
  rounds down to the cent.
- An installment bears the fee only if its expense does, as corrected, in the year of the work.
- A major work with a life of one year is still a major work, and bears no fee without
  `on_major_works`.

### Caps
- A cap limits the center's capped costs, after the vacancy adjustment, and not the store's bill. So
  a change in floor area passes through in full.
- A base year has no cap. If its capped costs are 0, so is every cap that's built on it.
- A cheap year lowers a year-over-year cap until the next base year, even to 0.
- A cap rounds down to the cent, and a compounded cap does so each year.
- A cap that's too large for 64 bits of cents can't be reached, and is left out.

### Refunds
- The store's share rounds up from half a cent.
- A refund can be negative, since spreading a roof adds installments to later years, and a lower
  base year makes later increases larger. It's shown, and set off against the other open years'
  refunds.
- Under `any_year`, a work that was billed too early is an overcharge, even if later installments
  bring the net refund to 0. `all_years` nets them.
- A saved answer that has no `is_paid_assumed` reads as false, though its payment may have been
  assumed. Restate the audit to find out.

### Refusals
- A field that isn't known is refused. A `null` is read as left out in a field that may have no
  value, apart from a finding's `amount`. In any other field it's refused.
- A `first_open_year` outside 0 to 9999 is refused as the JSON is read, like any other year, and
  that reason gives the limit in place of the year.
- A base year outside the audit, such as a later renewal, is refused, since a mistyped year would
  otherwise go unnoticed.
- A `fee_percent` is checked even in a year that has a `paid`. Of several that are wrong, the
  earliest year's is named. If the lease has no `admin_fee`, that's the reason, even for a fraction.
- A stated store that's larger than its center is refused, and so is a stated occupancy of 1 or less
  that can't hold the store. Both are taken for typing mistakes, even with a finding or a `paid`.
  The landlord's other impossible figures are accepted where a finding corrects them.
- Once the findings are applied, occupancy can't be below the store's own percentage of the center.
- Exclusions and major works can't add up to more than their expense.
- An expense may be reclassified once, and a year remeasured once.
- An expense's side of the cap is compared with its base year's even if it's wholly excluded, or
  the finding only repeats the stated `is_capped`. Of several that differ, the earliest year's
  first is named.
- Totals beyond 64 bits of cents may be refused, even if the refund would fit. Those are a year's
  costs with its fee, its deferred works, and all the open years' payments or shares less credits.
