# Notes

## Open questions
SPEC.md is a short brief, and leases differ. The owner should check these choices.

- **What is a base year?** It can mean the year that caps grow from, or the year whose costs the
  store doesn't pay. It's always the first, and a lease term says whether it's the second too.
- **Can a refund be negative?** Yes. Spreading a roof adds installments to later years, and a lower
  base year makes later increases larger. What the store owes for such a year is set off against
  its refunds, and isn't hidden.
- **What did the store pay?** The brief doesn't list it among the inputs. It may be given for a
  year, and is otherwise what the lease charges on the landlord's figures, before any finding.
- **What does a cap limit?** The center's capped costs, after the vacancy adjustment, and not the
  store's bill. So a change in floor area passes through in full.
- **Do major works bear interest?** No. The first installment falls in the year of the work, and an
  installment is capped if its expense is.
- **Are any years closed, or partial?** No. Every year that's given is a whole year and is settled,
  including a base year.
- **Does one cheap year lower a year-over-year cap for good?** Yes, until the next base year. If all
  of a year's capped costs are excluded, every cap after it is 0. A lease might set a floor instead.
- **Is a roof that was only billed too early an overcharge?** Yes, under `any_year`. The landlord
  pays for the audit even if later installments bring the net refund to 0. `all_years` nets them.
- **Which of the landlord's figures are too wrong to correct?** A store that's larger than the
  center, and an occupancy of 1 or less that can't hold the store. Both are taken for typing
  mistakes, and refused. They could be accepted where `paid` is given.
- **Is 0.95 in a lease term a mistake for 95?** It's taken as written, so a `gross_up_to` of 0.95
  adjusts nothing, and a cap of 0.05 is a twentieth of a percent. They could be refused.
- **May the lease name a base year outside the audit,** such as a later renewal? No, since a
  mistyped year would then go unnoticed. It has to be left out.
- **Does any audit need more than 64 bits of cents,** about 92 quadrillion? It's taken that none
  does. An audit is refused if a year's costs or deferred works, or all the years' payments or
  shares, add up to more, even if the refund would fit.

## Rules that must always hold
1. Each expense's recoverable, deferred and excluded parts add up to its amount, to the cent.
2. Nobody pays for a roof twice: a major work's installments add up to its cost, and stop when its
   life ends.
3. Only costs that vary with occupancy are adjusted for vacancies.
4. Capped costs never rise faster than the lease allows, and a corrected year resets every later
   cap that was built on it.
5. The store is never charged more for a year than the landlord could recover for the whole center.
6. A year's refund is what the store paid, less what it should have paid.
7. The landlord pays for the audit when the overcharge is above the lease's threshold, and only
   then.

## Other rules
- Years may come in any order, but each once and with no gap.
- An expense's name is matched exactly, and is unique in its year.
- No expense is negative. A credit is netted against its expense, or entered as an exclusion.
- Once the findings are applied, occupancy can't be below the store's own percentage of the center.
  The landlord's figure may be, unless it's 1 or less, which is taken for a mistyped fraction.
- A finding that matches no year or expense is refused, and so is a field that isn't known.
- Exclusions and major works can't add up to more than their expense.
- An expense may be reclassified once, and a year remeasured once.
- A major work is never adjusted for vacancies, and no cost is adjusted downward.
- Caps and vacancy adjustments round down to the cent, and a compounded cap does so each year. The
  store's share rounds to the nearest cent, and up from a half.
- A base year has no cap. If its capped costs are 0, so is every cap that's built on it.
- A cap that's too large for 64 bits of cents can't be reached, and is left out.
- Where the store pays only for increases, the cap is applied first. A year that costs less than
  its base year is free, and earns no credit.
- The store pays for the audit if the lease has no clause, or the overcharge equals the threshold.
