# Shopping Center Charges Audited

A library that restates a supermarket's share of shopping center upkeep after an audit, and a small
command that drives it. It removes excluded costs, spreads major works over their lives, adjusts
variable costs for vacancies and reruns the yearly caps. It returns each year's refund, and who
pays for the audit. NOTES.md has the choices that it makes where leases differ.

## The command

    stet build
    tmp/main examples/roof.json          # each year's working, as tables
    tmp/main --json examples/roof.json   # the same, as JSON

In that example, a 300,000 roof was billed as a repair in the base year. Spreading it also lowers
the next year's cap, so both years get a refund. The report (examples/roof.txt) ends:

    Year        Paid       Owed     Refund
    2022  160,000.00  88,750.00  71,250.00
    2023  103,500.00  93,187.50  10,312.50

    The landlord owes the store 81,562.50.
    The landlord pays for the audit.

With no file, it reads standard input. It exits with 1 for a mistake in the audit, 2 for a wrong
option or a file that it can't read, and 3 if output was lost.

## An audit

An audit has a `lease`, `years` and `findings`. Money and areas have up to two decimal places.
Percentages run from 0 to 100, with up to four. A field with a `?` may be left out.

| `lease` | |
|-|-|
| `gross_up_to?` | In an emptier year, variable costs count as if occupancy had been this percentage. |
| `base_years?` | The years that later ones are measured from. The next two terms need the first year here. |
| `cap?` | A `percent` a year, and a `kind`: `year_over_year` (over what was allowed last year), `cumulative` (over the base year, by the same sum each year) or `compounded` (over last year's cap). |
| `pays_only_increases?` | If true, the store only shares in costs above the base year's. |
| `audit_clause?` | The landlord pays for the audit if it overcharged by more than `landlord_pays_above` percent of what was owed. `measured_over?` is `any_year` (the default) or `all_years`. |

Each of the `years` is the landlord's statement, as it was before the audit. It has `year`,
`store_area`, `center_area`, `occupancy`, `expenses` and `paid?`, which is what the store paid. An
expense has `name`, `amount`, `varies_with_occupancy?` (false) and `is_capped?` (true).

Each of the `findings` has its kind in `finding`, a `year`, a `note?` for your own use, and:

| `finding` | |
|-|-|
| `excluded` | `expense`, and `amount?` if it's only a part |
| `major_work` | `expense`, `life_years`, and `amount?` if it's only a part |
| `reclassified` | `expense`, and the right `varies_with_occupancy?` or `is_capped?` |
| `remeasured` | the right `store_area?`, `center_area?` or `occupancy?` |

## The library

`restate`, in src/audit.stet, takes the same data and does no input or output. It fails with a
`Problem` if the audit contradicts itself. From a module in src/:

```stet
import ./audit { Audit }
import ./findings { MajorWork }
import ./statements { Expense, Statement }

test "a roof that was billed as a repair" {
  statement = Statement {
    year: 2022,
    store_area: 50_000,
    center_area: 200_000,
    occupancy: 90,
    expenses: [Expense { name: "Roof", amount: 300_000 }],
  }

  roof = MajorWork { year: 2022, expense: "Roof", life_years: 20 }
  restatement = audit.restate(Audit { years: [statement], findings: [:major_work(roof)] })
  expect restatement.years[0].refund == 71_250
}
```

## What's proved, and what's tested

Proved, for every restatement that's returned:
- Each line's recoverable, deferred and excluded parts add up to its expense's amount, in cents.
- A major work's installments are each within a cent of an equal share, add up to its cost, and
  stop when its life ends. Charging each one in the right year is only tested.
- An expense that doesn't vary with occupancy has no vacancy adjustment.
- Each restated cap is the one that the lease gives from the restated years before it, and the
  capped costs that are shared out are never above it.
- The store's share is never more than the year's recoverable parts and installments.
- Each refund is the year's `paid` less its restated share, and the net refund is their sum.
- On those figures, the landlord pays for the audit exactly when the lease's clause says so.

Only tested, by examples, and for the sums by comparing generated audits with a slow model:
- That each finding corrects the right expense, and each cost is counted on the right side of the
  cap.
- That each year uses its own areas, occupancy and payment.
- Which audits are refused, and that none crashes the program.
- Reading the JSON and printing the report.

Ranges, and sums that are too large for 64 bits of cents, are checked at run time.
