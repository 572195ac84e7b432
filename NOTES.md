# Notes

## Open questions
SPEC.md is a short brief, and leases differ. The owner should check these choices.

- **What is a base year?** It can mean the year that caps grow from, or the year whose costs the
  store doesn't pay. It's always the first, and a lease term says whether it's the second too.
- **Can a refund be negative?** Yes. Spreading a roof adds installments to later years, and a lower
  base year makes later increases larger. What the store owes for such a year is set off against
  its refunds, and isn't hidden.
- **What did the store pay?** The brief doesn't list it among the inputs. It may be given for a
  year, and is otherwise what the lease charges on the landlord's figures, before any finding.

## Rules that must always hold
1. Each expense's recoverable, deferred and excluded parts add up to its amount, to the cent.
2. Nobody pays for a roof twice: a major work's installments add up to its cost, and stop when its
   life ends.
3. Only costs that vary with occupancy are adjusted for vacancies.
4. Capped costs never rise faster than the lease allows, and a corrected year resets every later
   cap that was built on it.
5. The store is never charged more for a year than the landlord could recover for the whole center.
6. A year's refund is what the store paid, less what it should have paid.
7. The landlord pays for the audit when the overcharge is above the lease's threshold, and only
   then.
