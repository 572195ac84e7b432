# Shopping Center Charges Audited

A supermarket in a shopping center pays its landlord a share of the center's upkeep each year. When
an audit finds that the landlord billed wrongly, this program works out what the store should have
paid, each year's refund, and who pays for the audit. It's for the store's lease analyst, and is
both a command and a library.

It uses three terms throughout:
- A **base year** is the year that the lease measures later ones from, such as its first year.
- A **cap** is the lease's limit on how fast costs may rise after the base year, such as 5% a year.
  Some expenses, such as taxes, may be left outside it.
- A **finding** is one mistake that the audit found, such as a new roof that was billed as a repair,
  when its cost should have been spread over its life.

## A first audit

Here the store has a quarter of the center, and paid a quarter of everything that was billed. The
audit found that a roof in the base year should have been spread over 20 years. Run this from the
project's folder, with Stet installed:

```sh
stet build
tmp/main <<'AUDIT'
{
  "lease": {
    "base_years": [2022],
    "cap": {"kind": "year_over_year", "percent": 5},
    "audit_clause": {"landlord_pays_above": 3}
  },
  "years": [
    {"year": 2022, "store_area": 25, "center_area": 100, "occupancy": 100, "paid": 100000,
     "expenses": [{"name": "Upkeep", "amount": 100000}, {"name": "Roof", "amount": 300000}]},
    {"year": 2023, "store_area": 25, "center_area": 100, "occupancy": 100, "paid": 35000,
     "expenses": [{"name": "Upkeep", "amount": 140000}]}
  ],
  "findings": [{"finding": "major_work", "year": 2022, "expense": "Roof", "life_years": 20}]
}
AUDIT
```

The report shows each year's working, and ends with the answer:

```text
Year        Paid       Owed     Refund
2022  100,000.00  28,750.00  71,250.00
2023   35,000.00  30,187.50   4,812.50

The landlord owes the store 76,062.50.
The landlord pays for the audit.
```

Only one installment of the roof, 15,000, belongs in 2022, so that year's costs fall to 115,000.
That lowers 2023's cap to 120,750, and so both years get a refund. The landlord pays for the audit
because it overcharged by more than the lease's 3%.

The command also reads a file, and can print JSON. The examples/ folder has four more audits, each
beside its report.

    tmp/main examples/roof.json          # each year's working, as tables
    tmp/main --json examples/roof.json   # the same, as JSON

It exits with 1 for a mistake in the audit, 2 for a wrong option or a file that it can't read, and 3
if output was lost.

## How a year is worked out

Each year is charged twice. The *stated* charge uses the landlord's figures, and the *restated* one
uses them as the findings correct them.

1. Excluded costs are taken out, and each major work is spread over its life, in installments that
   are each within a cent of an equal share. That divides an expense into what's recoverable this
   year, what's deferred and what's excluded.
2. If the lease has a `gross_up_to`, upkeep that varies with occupancy is adjusted for that year's
   vacancies.
3. The installments that are due on earlier years' works are added, and so is any administrative
   fee.
4. The shared costs are the capped costs up to the cap, plus the uncapped ones. With
   `pays_only_increases`, the base year's costs then come off them, down to 0.
5. The store owes the shared costs times its fraction of that year's floor area, to the nearest
   cent.

The refund is what the store paid, less what it owes on the restated charge. The net refund is the
sum of all the years' refunds. "Closed years" says what changes when it's too late to dispute some
of them. NOTES.md has the choices that the program makes where leases differ, and says how to enter
a landlord's rebate.

## Writing an audit

An audit has a `lease`, `years`, `findings` and a `first_open_year?`. Money and areas have up to two
decimal places. Percentages run from 0 to 100, with up to four. A field with a `?` may be left out,
and a value in parentheses after it is its default.

| `lease` | |
|-|-|
| `gross_up_to?` | In an emptier year, variable costs count as if occupancy had been this percentage. |
| `base_years?` | These are the base years, such as the first of the lease and of a renewal. With either of the next two terms, the audit's first year has to be one. |
| `cap?` | It has a `percent` a year, and a `kind`: `year_over_year` (over what was allowed last year), `cumulative` (over the base year, by the same sum each year) or `compounded` (over last year's cap). |
| `pays_only_increases?` | If true, the store only shares in costs above the base year's. |
| `audit_clause?` | The landlord pays for the audit if it overcharged by more than `landlord_pays_above` percent of what was owed. `measured_over?` is `any_year` (the default) or `all_years`. |
| `admin_fee?` | The landlord may add a `percent` of the costs that bear the fee. With `on_major_works?` (false), their installments bear it too. |

Write a percentage as 5 for 5%, and not as a spreadsheet's 0.05. A rate that looks like a fraction
is refused and never converted, even if it would change no figure:
- a `gross_up_to` above 0 and no more than 1
- a `cap` whose `percent` is above 0 and below 0.5
- a `landlord_pays_above` above 0 and below 0.5
- an `admin_fee` whose `percent` is above 0 and below 0.5
- a year's `fee_percent` above 0 and below 0.5

Zero is valid for all of them. If several are wrong, the reason names the first in that order. The
check misses a cap, a threshold or a fee of 50% or more, as 0.5 is a valid rate. It doesn't cover
`occupancy` either: 0.85 is read as 0.85%, and is only refused if the store takes up more than that.

Each of the `years` is the landlord's statement, as it was before the audit. It has `year`,
`store_area`, `center_area`, `occupancy`, `expenses`, `paid?`, which is what the store paid, and
`fee_percent?`, which is the rate of the fee that the landlord billed. An expense has `name`,
`amount`, `varies_with_occupancy?` (false), `is_capped?` (true) and `bears_fee?` (true).

Give `paid` whenever you know it. Without it, the store is assumed to have paid what the lease
charges on that statement, which hides any bill that didn't follow the lease. A landlord who ignored
the cap then seems to owe nothing, and in a closed year, the credit may rest on money that was never
paid. If the landlord's figures are impossible, the assumed payment can be more than the whole
center spent. The report's last line lists the years whose payment is assumed. In the JSON and the
library, they have `is_paid_assumed`.

Each of the `findings` has its kind in `finding`, a `year`, and a `note?` for your own use.
The rest depends on its kind.

| `finding` | |
|-|-|
| `excluded` | The lease doesn't allow this cost. Give its `expense`, and `amount?` if it's only a part. |
| `major_work` | This cost has to be spread over its life. Give its `expense`, its `life_years`, and `amount?` if it's only a part. |
| `reclassified` | This expense is in the wrong class. Give its `expense`, and the right `varies_with_occupancy?`, `is_capped?` or `bears_fee?`. |
| `remeasured` | The floor was measured wrongly. Give the right `store_area?`, `center_area?` or `occupancy?`. |

A finding changes only the year and expense that it names, and what it leaves out stays as stated.
An exclusion or a major work counts once for each time that it's entered.

An `amount` that's left out means the whole expense. One that's `null`, as an empty cell is often
exported, is refused. So is a `reclassified` or `remeasured` finding that gives none of its three
corrections, and a `null` isn't given. A correction may equal the stated value.

If the lease has a `cap`, a finding can't leave an expense on the other side of it from its base
year's, since the cap would compare unlike costs. The audit is refused if, after all findings, their
`is_capped` differs, and a finding gave it for either, even in a closed year. So reclassify the
expense in the base year and in each year that's built on it. A difference in the landlord's
statements alone is accepted. Only expenses with the same name are compared, so one that's renamed
or new isn't checked.

## The administrative fee

Give the landlord's fee as the lease's `admin_fee`, and leave it out of the expenses, or it would be
counted twice. In examples/roof.json, a roof was billed as a repair, and the refund is 81,562.50.
examples/fee.json adds `"admin_fee": {"percent": 10}` to it, and `"bears_fee": false` on its taxes:

    tmp/main examples/fee.json

Spreading the roof now lowers the fee too, and the refund is 90,487.50. From its report
(examples/fee.txt):

    2022 charge                             Stated    Restated
    Fee-bearing costs                   440,000.00  140,000.00
    Fee rate                                   10%         10%
    Administrative fee, included below   44,000.00   14,000.00
    Capped costs                        484,000.00  169,000.00

- A year's fee-bearing costs come from the expenses that bear the fee: each one's amount, less
  exclusions and major works, plus its vacancy adjustment. With `on_major_works`, they also take in
  each installment that's due on those expenses' works, including the first.
- The stated fee is the year's `fee_percent`, or else the lease's rate, on the landlord's figures.
  The restated fee is always the lease's rate on the corrected figures, even if less was billed.
- The fee on capped costs is a capped cost, and the rest is uncapped. Each of the two is worked out
  once a year, on the total, and rounded down to the cent. From there on the fee counts like any
  other cost, but it's no part of any expense's line.
- A `fee_percent` is refused if the lease has no `admin_fee`, since a forgotten term would demand
  the whole fee back. If the lease allows no fee, give a `percent` of 0.

In the JSON and the library, each charge's `costs` has the whole center's `fee_bearing` and `fee`,
and the rate as `fee_percent`. Its `capped` and `uncapped` include the fee. Without an `admin_fee`,
the two figures are 0, there's no rate, the report has no fee, and `bears_fee` changes no figure.

## Closed years

Most leases give the store only two or three years to dispute a statement, but a cap needs every
year from its base year on. Enter them all, and give the first that can still be disputed as
`first_open_year`. Every earlier year is closed. If it's left out, all years are open, and one that
isn't among the years is refused.

    tmp/main examples/closed.json

That example has `"first_open_year": 2022`, and a finding that excludes commissions from 2021, the
base year. It's too late to claim them, but they no longer raise the later caps. The report
(examples/closed.txt) still has 2021's working, and ends:

    Year       Paid       Owed    Refund
    2021  30,000.00  25,000.00    closed
    2022  30,000.00  26,250.00  3,750.00
    2023  31,500.00  27,562.50  3,937.50

    The landlord owes the store 7,687.50.
    The landlord pays for the audit.
    Paid is assumed, not given, for 2021, 2022, 2023.

- A closed year stays as it was paid. Its refund is 0, whether the store paid too much or too
  little. So the landlord keeps what it overcharged then, such as an excluded cost or too high a
  fee, apart from the credit below. In the JSON and the library, each year has `is_closed`.
- The net refund and who pays for the audit come from the open years alone, under both `any_year`
  and `all_years`.
- A closed year is still checked and restated, so a finding on it can also cost the store. A lower
  base year makes later increases larger, and a major work's installments still fall in the open
  years.

### The credit

A store that paid for a whole roof in a closed year gets no refund for it, so it's credited for the
installments, and doesn't pay twice. In examples/credit.json, it paid 75,000.00 for one in 2021:

    Year        Paid       Owed    Credit  Refund
    2021  100,000.00  28,750.00      0.00  closed
    2022   30,000.00  33,750.00  3,750.00    0.00
    2023   31,500.00  35,250.00  3,750.00    0.00

- The store is ahead by all that it paid in the closed years, less all that it owed for them, or by
  0 if that's negative. So the credit draws on any overpayment in closed years, whatever its cause.
- An open year's extra is its restated share, less what that would be if no open year bore an
  installment of a closed year's work, with fees, caps and base years following suit. A negative
  extra counts as 0.
- From the earliest open year on, each is credited its extra, until what the store is ahead runs
  out. Any rest is never refunded.
- An open year's refund is what was paid, less what was owed, plus its credit. The audit clause
  measures that against what was owed, less the credit.

The credit changes no charge, stated or restated. The report only has the column if there's a
credit. In the JSON and the library, each year has a `credit`, which is 0 in a closed year.

## The library

Add this folder to your own Stet project with `stet add DIR shop/center_charges`, where `shop` is
any scope that you like. `restate` takes the same data as the command, and does no input or output.
It fails with a `Problem` if the audit contradicts itself, or with `:fraction_for_percent(term)`,
whose `Term` is `:gross_up_to`, `:cap`, `:landlord_pays_above` or `:admin_fee`. A year's
`fee_percent` can fail with `:fraction_for_fee_percent(year)` or
`:fee_percent_without_admin_fee(year)`, and a `first_open_year` with
`:unknown_first_open_year(year)`. A finding that corrects nothing fails with
`:nothing_reclassified(year, expense)` or `:nothing_remeasured(year)`, and one that leaves an
expense on the other side of a cap with `:cap_class_differs(year, expense, base_year)`.
center_charges.stet lists the types.

```stet
import shop/center_charges { Audit, Expense, MajorWork, Statement, restate }

test "a roof that was billed as a repair" {
  statement = Statement {
    year: 2022,
    store_area: 50_000,
    center_area: 200_000,
    occupancy: 90,
    expenses: [Expense { name: "Roof", amount: 300_000 }],
  }

  roof = MajorWork { year: 2022, expense: "Roof", life_years: 20 }
  restatement = restate(Audit { years: [statement], findings: [:major_work(roof)] })
  expect restatement.years[0].refund == 71_250
}
```

## What's proved, and what's tested

These promises are proved for every audit that gets an answer:
- **Every cent is counted once.** Each expense's recoverable, deferred and excluded parts add up to
  its amount, and a major work's installments add up to its cost and stop when its life ends.
- **Nobody pays for a roof twice,** even in cash. Until all that the store overpaid in closed years
  has been credited, no open year costs it more than its share without their works' installments.
  The credits never pass that overpayment, and without a major work in a closed year they're all 0.
- **A corrected year resets every later cap that was built on it,** even if it's closed. The capped
  costs that are shared out, with their fee, are never above the cap, or above the corrected base
  year's, grown at the lease's rate.
- **Only upkeep that varies with occupancy is adjusted for vacancies.**
- **The restated fee is never above the lease's rate.** It's never on a cost that's excluded, still
  deferred or free of the fee, or on the fee itself, and no cent bears it twice.
- **The store never owes more than the whole center's costs and fee,** even with vacancy
  adjustments. Its restated share is no more than the landlord may recover that year. Over all the
  years, it's no more than the expenses that weren't excluded, with the fees.
- **The landlord pays for the audit exactly when the lease's clause says so,** on the open years'
  figures and credits. It never pays if none of them has a refund above 0.

The promises on caps, vacancies, the fee and the center's cost are about what the store should have
paid. They don't limit what it ends up paying for a closed year, since nothing is refunded. Nor do
they limit an assumed payment, which comes from the landlord's figures.

It's also proved that:
- Each year's charges, payment, credit and refund, and the net refund, are the ones that the rules
  on this page give, and each year is rightly marked as closed or as having an assumed payment.
- An invalid audit is refused, such as one with a rate that looks like a fraction, a finding that
  matches nothing or gives no correction, or one that splits an expense across a cap. The limits of
  those checks are under "Writing an audit".
- A valid audit is always restated, unless all its expenses, vacancy adjustments, fees and payments
  add up to more than 64 bits of cents (about 92 quadrillion), before or after the findings.
- `restate` ends, and doesn't crash unless memory runs out. A figure that's out of range, such as a
  negative amount, never reaches it. The command refuses one, but in your own code, putting it in an
  audit panics, so check it first.

The proofs stop at `restate`, and these are only tested:
- Which of the audits above that size are refused as too large.
- Which reason is given for refusing an invalid audit, which term or year it names, and its wording.
- All that the command adds, which is reading the JSON, printing the report or the JSON, and the
  exit codes. That includes refusing a null `amount`, and what the report shows of the fee, the
  credits, the closed years and the assumed payments.

## Finding your way in the code

Start with `restate`, in src/audit.stet, whose body lists the steps of the work and whose claims tie
its answer to the audit. src/facts.stet says what the findings mean, src/refusals.stet which audits
are valid, src/credits.stet which credits are due, and src/harms.stet what must never happen to the
store. `stet prove` checks the proofs, and `stet test --scripts` runs the tests.

The tests in src/model/ compare generated audits with a slow model that shares no code with the
library or its claims. Those audits have fractional percentages and areas, findings that leave
fields out, and landlord's figures that can't be true. test/library.sh calls the library from
another project.
