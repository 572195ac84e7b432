# Reviews

## 2027-01-08, at 4f6baa9: no bug found

### What I tried
- 6,000 random audits through the command, against a separate model in exact fractions. They mixed
  every lease term and kind of finding, renewals, closed years, and shuffled years and findings. The
  shares, refunds and payer all matched, in the JSON and the report, and the working added up.
- About 100 odd inputs: exponents, extra decimal places, nulls, repeated and misspelled fields,
  other encodings, a file cut short or given twice, and names with control characters or in other
  scripts. Also a link, a slow pipe, a full disk, and the command's output as its input.
- Figures at the 64-bit limit, 400,000 expenses with a finding each, 400,000 works on one expense,
  and 10,000 base years. None took 2 seconds, and none crashed.
- The library from another project: README.md's sample, a tie at the audit clause's threshold, and
  a saved answer read back.

### For the owner to decide
In each of these the program follows its written rules, but could hurt a user, and gives no warning.
The worst is first. "The roof" is examples/roof.json, where the landlord owes 81,562.50.

1. **Reporting a major work in a closed year makes the store pay for it again.** This is the open
   question in NOTES.md, and needs no mistake by the analyst. Take the roof with no cap, only its
   first finding, and a `first_open_year` of 2023. The store has paid its whole 75,000.00 for the
   roof, and now owes 3,750.00 more. Without the finding it owes nothing. The fee is paid again too:
   the same on examples/fee.json, with `on_major_works`, gives 4,125.00. Should those installments
   be waived, or the audit refused?
2. **A credit that's entered as an exclusion is claimed a second time.** NOTES.md offers two ways to
   enter a credit, and they differ if the year has no `paid`. Take the roof with no findings, and a
   credit of 20,000 that the landlord already gave on 2023's Repairs. Netted, nothing is owed. As an
   exclusion, the landlord owes 5,000.00 and pays for the audit. Should a credit that's on the
   statement always be netted?
3. **Reclassifying an expense in only some years compares unlike costs with the cap.** Add a finding
   to the roof that 2023's Taxes have `is_capped` true. They're held to a cap that was built without
   2022's Taxes, and the landlord owes 134,062.50. With the same finding for 2022 too, it's
   81,562.50 again. Should it warn when an expense's class differs from its base year's?
4. **An occupancy that's typed as a fraction is accepted for a store under 1% of its center.** Take
   the roof with a store of 15,000 in a center of 2,000,000, and a `paid` of 4,000 each year. The
   landlord owes 2,541.87. With the occupancies typed as 0.76 and 0.95, the store owes 149,670.63.
   Few supermarkets are that small a part. Should an occupancy of 1 or less always be refused?
5. **With no `paid`, the store is taken to have paid even an impossible bill.** Take the roof with
   2022's occupancy stated as 2, and only a finding that remeasures it to 76. The store is taken to
   have paid 1,085,000.00 in a year when the whole center spent 620,000, and the landlord owes
   925,000.00. Should such a year need a `paid`?
6. **A finding that's entered twice counts twice,** if its expense is large enough. In the roof,
   with only an exclusion of 4,000 from 2023's Leasing commissions, the landlord owes 1,000.00. With
   an exact copy of it, that's 2,000.00. It could be two equal invoices. Should exact copies need
   different notes?
7. **README.md already warns of two more.** With the landlord's 44,000 fee also left among 2022's
   expenses, examples/fee.json gives 81,600.00 in place of 90,487.50. With a 50% cap typed as 0.5,
   the roof gives 83,306.25 in place of 73,500.00.

I also saw two results that the owner has already settled: a base year with no capped costs makes
later caps 0, and under `any_year` the landlord can pay for an audit that leaves the store owing.
