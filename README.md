# Shopping Center Charges Audited

A library that restates a supermarket's share of shopping center upkeep after an audit, and a small
command that drives it. It removes excluded costs, spreads major works over their lives, adjusts
variable costs for vacancies, restates the landlord's administrative fee and reruns the yearly caps.
It returns each year's refund, and who pays for the audit. NOTES.md has the choices that it makes
where leases differ.

## The command

    stet build
    tmp/main examples/roof.json          # each year's working, as tables
    tmp/main --json examples/roof.json   # the same, as JSON

In that example, a 300,000 roof was billed as a repair in the base year. Spreading it also lowers
the next year's cap, so both years get a refund. The report (examples/roof.txt) ends:

    Year        Paid       Owed     Refund
    2022  160,000.00  88,750.00  71,250.00
    2023  103,500.00  93,187.50  10,312.50

    The landlord owes the store 81,562.50.
    The landlord pays for the audit.
    Paid is assumed, not given, for 2022, 2023.

With no file, it reads standard input. It exits with 1 for a mistake in the audit, 2 for a wrong
option or a file that it can't read, and 3 if output was lost.

## An audit

An audit has a `lease`, `years`, `findings` and a `first_open_year?`. Money and areas have up to two
decimal places. Percentages run from 0 to 100, with up to four. A field with a `?` may be left out.

| `lease` | |
|-|-|
| `gross_up_to?` | In an emptier year, variable costs count as if occupancy had been this percentage. |
| `base_years?` | The years that later ones are measured from. The next two terms need the first year here. |
| `cap?` | A `percent` a year, and a `kind`: `year_over_year` (over what was allowed last year), `cumulative` (over the base year, by the same sum each year) or `compounded` (over last year's cap). |
| `pays_only_increases?` | If true, the store only shares in costs above the base year's. |
| `audit_clause?` | The landlord pays for the audit if it overcharged by more than `landlord_pays_above` percent of what was owed. `measured_over?` is `any_year` (the default) or `all_years`. |
| `admin_fee?` | The landlord may add a `percent` of the costs that bear the fee. With `on_major_works?` (false), their installments bear it too. |

Write a percentage as 5 for 5%, and not as a spreadsheet's 0.05. A rate that looks like a fraction
is refused and never converted, even if it would change no figure:
- a `gross_up_to` above 0 and no more than 1
- a `cap` whose `percent` is above 0 and below 0.5
- a `landlord_pays_above` above 0 and below 0.5
- an `admin_fee` whose `percent` is above 0 and below 0.5
- a year's `fee_percent` above 0 and below 0.5

Zero is valid for all of them. If several are wrong, the reason names the first in that order.

Each of the `years` is the landlord's statement, as it was before the audit. It has `year`,
`store_area`, `center_area`, `occupancy`, `expenses`, `paid?`, which is what the store paid, and
`fee_percent?`, which is the rate of the fee that the landlord billed. An expense has `name`,
`amount`, `varies_with_occupancy?` (false), `is_capped?` (true) and `bears_fee?` (true).

Give `paid` whenever you know it. Without it, the store is assumed to have paid what the lease
charges on that statement, which hides any bill that didn't follow the lease. A landlord who ignored
the cap then seems to owe nothing, and in a closed year, the credit may rest on money that was never
paid. The report's last line lists such years. In the JSON and the library, they have
`is_paid_assumed`.

Each of the `findings` has its kind in `finding`, a `year`, a `note?` for your own use, and:

| `finding` | |
|-|-|
| `excluded` | `expense`, and `amount?` if it's only a part |
| `major_work` | `expense`, `life_years`, and `amount?` if it's only a part |
| `reclassified` | `expense`, and the right `varies_with_occupancy?`, `is_capped?` or `bears_fee?` |
| `remeasured` | the right `store_area?`, `center_area?` or `occupancy?` |

An `amount` that's left out means the whole expense. One that's `null`, as an empty cell is often
exported, is refused. So is a `reclassified` or `remeasured` finding that gives none of its three
corrections, and a `null` isn't given. A correction may equal the stated value.

If the lease has a `cap`, a finding can't leave an expense on the other side of it from its base
year's, since the cap would compare unlike costs. The audit is refused if, after all findings, their
`is_capped` differs, and a finding gave it for either, even in a closed year. So reclassify the
expense in the base year and in each year that's built on it. A difference in the landlord's
statements alone is accepted. Only expenses with the same name are compared, so one that's renamed
or new isn't checked.

## The administrative fee

Give the landlord's fee as the lease's `admin_fee`, and leave it out of the expenses, or it would be
counted twice. examples/fee.json is the roof with `"admin_fee": {"percent": 10}`, and
`"bears_fee": false` on its taxes:

    tmp/main examples/fee.json

Spreading the roof now lowers the fee too, and the refund is 90,487.50. From its report
(examples/fee.txt):

    2022 charge                             Stated    Restated
    Fee-bearing costs                   440,000.00  140,000.00
    Fee rate                                   10%         10%
    Administrative fee, included below   44,000.00   14,000.00
    Capped costs                        484,000.00  169,000.00

- A year's fee-bearing costs come from the expenses that bear the fee: each one's amount, less
  exclusions and major works, plus its vacancy adjustment. With `on_major_works`, they also take in
  each installment that's due on those expenses' works, including the first.
- The stated fee is the year's `fee_percent`, or else the lease's rate, on the landlord's figures.
  The restated fee is always the lease's rate on the corrected figures, even if less was billed.
- The fee on capped costs is a capped cost, and the rest is uncapped. From there on it counts like
  any other cost, but it's no part of any expense's line.
- A `fee_percent` is refused if the lease has no `admin_fee`, since a forgotten term would demand
  the whole fee back. If the lease allows no fee, give a `percent` of 0.

In the JSON and the library, each charge's `costs` has the whole center's `fee_bearing` and `fee`,
and the rate as `fee_percent`. Its `capped` and `uncapped` include the fee. Without an `admin_fee`,
the two figures are 0 and there's no rate.

## Closed years

Most leases give the store only two or three years to dispute a statement, but a cap needs every
year from its base year on. Enter them all, and give the first that can still be disputed as
`first_open_year`. Every earlier year is closed. If it's left out, all years are open, and one that
isn't among the years is refused.

    tmp/main examples/closed.json

That example has `"first_open_year": 2022`, and a finding that excludes commissions from 2021, the
base year. It's too late to claim them, but they no longer raise the later caps. The report
(examples/closed.txt) still has 2021's working, and ends:

    Year       Paid       Owed    Refund
    2021  30,000.00  25,000.00    closed
    2022  30,000.00  26,250.00  3,750.00
    2023  31,500.00  27,562.50  3,937.50

    The landlord owes the store 7,687.50.
    The landlord pays for the audit.
    Paid is assumed, not given, for 2021, 2022, 2023.

- A closed year stays as it was paid. Its refund is 0, whether the store paid too much or too
  little. In the JSON and the library, each year has `is_closed`.
- The net refund and who pays for the audit come from the open years alone, under both `any_year`
  and `all_years`.
- A closed year is still checked and restated, so a finding on it can also cost the store. A lower
  base year makes later increases larger, and a major work's installments still fall in the open
  years.

### The credit

A store that paid for a whole roof in a closed year gets no refund for it, so it's credited for the
installments, and doesn't pay twice. In examples/credit.json, it paid 75,000.00 for one in 2021:

    Year        Paid       Owed    Credit  Refund
    2021  100,000.00  28,750.00      0.00  closed
    2022   30,000.00  33,750.00  3,750.00    0.00
    2023   31,500.00  35,250.00  3,750.00    0.00

- The store is ahead by all that it paid in the closed years, less all that it owed for them, or by
  0 if that's negative. So the credit draws on any overpayment in closed years, whatever its cause.
- An open year's extra is its restated share, less what that would be if no open year bore an
  installment of a closed year's work, with fees, caps and base years following suit. A negative
  extra counts as 0.
- From the earliest open year on, each is credited its extra, until what the store is ahead runs
  out. Any rest is never refunded.
- An open year's refund is what was paid, less what was owed, plus its credit. The audit clause
  measures that against what was owed, less the credit.

The credit changes no charge, stated or restated. The report only has the column if there's a
credit. In the JSON and the library, each year has a `credit`, which is 0 in a closed year.

## The library

Add this folder to your own Stet project with `stet add DIR shop/center_charges`, where `shop` is
any scope that you like. `restate` takes the same data as the command, and does no input or output.
It fails with a `Problem` if the audit contradicts itself, or with `:fraction_for_percent(term)`,
whose `Term` is `:gross_up_to`, `:cap`, `:landlord_pays_above` or `:admin_fee`. A year's
`fee_percent` can fail with `:fraction_for_fee_percent(year)` or
`:fee_percent_without_admin_fee(year)`, and a `first_open_year` with
`:unknown_first_open_year(year)`. A finding that corrects nothing fails with
`:nothing_reclassified(year, expense)` or `:nothing_remeasured(year)`, and one that leaves an
expense on the other side of a cap with `:cap_class_differs(year, expense, base_year)`.
center_charges.stet lists the types.

```stet
import shop/center_charges { Audit, Expense, MajorWork, Statement, restate }

test "a roof that was billed as a repair" {
  statement = Statement {
    year: 2022,
    store_area: 50_000,
    center_area: 200_000,
    occupancy: 90,
    expenses: [Expense { name: "Roof", amount: 300_000 }],
  }

  roof = MajorWork { year: 2022, expense: "Roof", life_years: 20 }
  restatement = restate(Audit { years: [statement], findings: [:major_work(roof)] })
  expect restatement.years[0].refund == 71_250
}
```

## What's proved, and what's tested

The claims on `restate`, in src/audit.stet, tie its answer to the audit that it was given.
src/facts.stet says what the findings mean, src/refusals.stet which audits are valid,
src/credits.stet which credits are due, and src/harms.stet what must never happen to the store.

Proved, for every audit:
- `restate` ends, and doesn't crash unless memory runs out.
- An invalid audit is refused, such as one with a finding that matches nothing or gives no
  correction, a `fee_percent` but no `admin_fee`, a `first_open_year` that isn't among the years, or
  corrected figures that contradict each other.
- Under a cap, a finding never leaves an expense on the other side of it from the expense with the
  same name in its base year.
- A rate that looks like a fraction, as listed under "An audit", is always refused. That misses a
  cap, a threshold or a fee of 50% or more, as 0.5 is a valid rate. The list doesn't cover
  `occupancy`: 0.85 is read as 0.85%, and is only refused if the store takes up more than that.
- A valid audit is always restated, unless all its expenses, vacancy adjustments, fees and payments
  add up to more than 64 bits of cents (about 92 quadrillion), before or after the findings.

Proved, of what the store should have paid in each year, whether it's open or closed:
- Each year is there, with a line for each of its expenses.
- Each finding changes only the year and expense that it names, and what it leaves out stays as
  stated. An exclusion or a major work counts once for each time that it's entered.
- Each line's recoverable, deferred and excluded parts are what the findings make them, and add up
  to its expense's amount, in cents.
- Only upkeep that varies with occupancy is adjusted for vacancies, by its own year's corrected
  occupancy.
- A major work's installments are each within a cent of an equal share, add up to its cost, and
  stop when its life ends.
- No cost is counted twice. At the end of each year, every cent of the expenses so far was
  recoverable in its own year, has fallen due as an installment, is excluded or is still deferred.
- The fee is worked out as described above, and rounded down once on capped costs and once on
  uncapped ones. Without an `admin_fee`, it's 0.
- The fee is never above the lease's rate. It's never on a cost that's excluded, still deferred or
  free of the fee, or on the fee itself, and no cent bears it twice.
- A year's costs are exactly its recoverable parts, its vacancy adjustments, the installments due on
  earlier years' works and the fee. Each is counted as capped or uncapped, as its expense is.
- Each cap is the one that the lease gives from the corrected years before it, even closed ones. The
  capped costs that are shared out, with their fee, are never above it. Nor are they above the
  corrected base year's, grown at the lease's rate.
- The shared costs are the capped costs up to the cap, plus the uncapped ones. With
  `pays_only_increases`, the base year's costs come off them, down to 0.
- The store's share is the shared costs times its fraction of that year's corrected floor area, to
  the nearest cent.
- Even with vacancy adjustments, that share is never more than the landlord may recover from the
  whole center that year, with the fee. Over all the years, it's never more than the center's
  expenses that weren't excluded, with the fees.

Those rules don't limit what the store ends up paying for a closed year, since nothing is refunded.
The landlord keeps what it overcharged then, such as an excluded cost or too high a fee, apart from
what's credited.

Proved, of the refunds and who pays for the audit:
- A year's `paid` is the one that you gave. If you gave none, it's the store's share by the same
  steps, on the landlord's figures and fee rate. If those figures are impossible, that can be more
  than the whole center spent. `is_paid_assumed` is true exactly when you gave none.
- A year is closed exactly when it's before `first_open_year`.
- Each year's credit is the one that "The credit" describes.
- Nobody pays for a roof twice, in cash. Until all that the store overpaid in closed years has been
  credited, no open year costs it more than its share without the closed years' installments.
- The credits never add up to more than that overpayment, and without a major work in a closed year
  they're all 0.
- A closed year's refund is 0, and an open year's is its `paid`, less what the store should have
  paid, plus its credit. The net refund is their sum.
- On the open years' figures alone, with their credits, the landlord pays for the audit exactly when
  the lease's clause says so. It never pays if none of them has a refund above 0.

The proofs stop at `restate`, and these are only tested:
- Which of the audits above that size are refused as too large.
- Which reason is given for refusing an invalid audit, which term or year it names, and its wording.
- The command: reading the JSON, printing the tables or the JSON, and the exit codes. That includes
  refusing a null `amount`, the report having no fee in it without an `admin_fee`, and its showing
  the credits, which years are closed and which payments are assumed.

The tests also compare generated audits with a slow model that shares no code with the library or
its claims. Those audits have fractional percentages and areas, findings that leave fields out, and
landlord's figures that can't be true. test/library.sh calls the library from another project.

A figure that's out of range, such as a negative amount, never reaches `restate`. The command
refuses it. In your own code, putting it in an audit panics, so check it first.
