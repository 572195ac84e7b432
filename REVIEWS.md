# Reviews

## 2027-01-08, at 4f6baa9: no bug found

### What I tried
- 6,000 random audits through the command, against a separate model in exact fractions. They mixed
  every lease term and kind of finding, renewals, closed years, and shuffled years and findings. The
  shares, refunds and payer all matched, in the JSON and the report, and the working added up.
- About 100 odd inputs: exponents, extra decimal places, nulls, repeated and misspelled fields,
  other encodings, a file cut short or given twice, and names with control characters or in other
  scripts. Also a link, a slow pipe, a full disk, and the command's output as its input.
- Figures at the 64-bit limit, 400,000 expenses with a finding each, 400,000 works on one expense,
  and 10,000 base years. None took 2 seconds, and none crashed.
- The library from another project: README.md's sample, a tie at the audit clause's threshold, and
  a saved answer read back.

### For the owner to decide
In each of these the program follows its written rules, but could hurt a user, and gives no warning.
The worst is first. "The roof" is examples/roof.json, where the landlord owes 81,562.50.

1. **Reporting a major work in a closed year makes the store pay for it again.** This is the open
   question in NOTES.md, and needs no mistake by the analyst. Take the roof with no cap, only its
   first finding, and a `first_open_year` of 2023. The store has paid its whole 75,000.00 for the
   roof, and now owes 3,750.00 more. Without the finding it owes nothing. The fee is paid again too:
   the same on examples/fee.json, with `on_major_works`, gives 4,125.00. Should those installments
   be waived, or the audit refused?
2. **A credit that's entered as an exclusion is claimed a second time.** NOTES.md offers two ways to
   enter a credit, and they differ if the year has no `paid`. Take the roof with no findings, and a
   credit of 20,000 that the landlord already gave on 2023's Repairs. Netted, nothing is owed. As an
   exclusion, the landlord owes 5,000.00 and pays for the audit. Should a credit that's on the
   statement always be netted?
3. **Reclassifying an expense in only some years compares unlike costs with the cap.** Add a finding
   to the roof that 2023's Taxes have `is_capped` true. They're held to a cap that was built without
   2022's Taxes, and the landlord owes 134,062.50. With the same finding for 2022 too, it's
   81,562.50 again. Should it warn when an expense's class differs from its base year's?
4. **An occupancy that's typed as a fraction is accepted for a store under 1% of its center.** Take
   the roof with a store of 15,000 in a center of 2,000,000, and a `paid` of 4,000 each year. The
   landlord owes 2,541.87. With the occupancies typed as 0.76 and 0.95, the store owes 149,670.63.
   Few supermarkets are that small a part. Should an occupancy of 1 or less always be refused?
5. **With no `paid`, the store is taken to have paid even an impossible bill.** Take the roof with
   2022's occupancy stated as 2, and only a finding that remeasures it to 76. The store is taken to
   have paid 1,085,000.00 in a year when the whole center spent 620,000, and the landlord owes
   925,000.00. Should such a year need a `paid`?
6. **A finding that's entered twice counts twice,** if its expense is large enough. In the roof,
   with only an exclusion of 4,000 from 2023's Leasing commissions, the landlord owes 1,000.00. With
   an exact copy of it, that's 2,000.00. It could be two equal invoices. Should exact copies need
   different notes?
7. **README.md already warns of two more.** With the landlord's 44,000 fee also left among 2022's
   expenses, examples/fee.json gives 81,600.00 in place of 90,487.50. With a 50% cap typed as 0.5,
   the roof gives 83,306.25 in place of 73,500.00.

I also saw two results that the owner has already settled: a base year with no capped costs makes
later caps 0, and under `any_year` the landlord can pay for an audit that leaves the store owing.

## 2027-01-08, at 973a17a: no bug found

### What I tried
- 2,000 random audits with a known answer: I spoiled true books, added the findings that undo the
  damage, and got back exactly the overpayments that I'd planted. Shifting the years to 0 or 9999,
  scaling the areas, dropping later years and closing earlier ones changed nothing that they
  shouldn't. Without `pays_only_increases`, no exclusion or lower cap raised a share.
- 2,000 audits each against builds from before the fee and before closed years. Without those terms
  the reports are the same, as the tickets ask.
- 3,000 spellings of a number, bare and in quotes, against exact arithmetic. None was misread. Also
  findings whose kind is last, escaped, repeated or imitated in a note, names that look alike, a
  million nested lists, odd options, and closed standard input and output.
- The library from another project: editing an audit between calls, feeding an answer back in, an
  audit cut at every byte, and a saved answer whose line doesn't add up, which is refused.
- Times, changing one thing. They grow with the years times the works still being paid off. 99 years
  with 99,000 works take 0.4 seconds. 10,000 years with 100,000 works that last as long take 26, but
  no lease is like that.

### For the owner to decide
These are in addition to the list above. Each follows the written rules, but could hurt a user, and
gives no warning. The worst is first.

1. **With no `paid`, a landlord who ignored the cap is never caught.** The store is taken to have
   paid the capped bill. Take examples/closed.json without its Commissions or its finding. Neither
   side owes the other, and the store pays for the audit. If the landlord billed a plain quarter, a
   `paid` of 30,000 and 31,500 shows that it owes 7,687.50, and pays for the audit. Should the
   report mark a payment that was assumed, or should a year above its cap need a `paid`?
2. **Reporting a roof that the cap had already held back costs the store.** This needs no mistake,
   and no closed year. Take a quarter share of Upkeep of 100,000 a year from 2020 to 2023, a 5%
   `year_over_year` cap from 2020, and a 300,000 roof in 2021. Nothing is owed. With a finding that
   spreads it over 20 years, there's no refund for 2021, and the store owes 6,312.50, since the
   installments fit under later caps. Should the report say when the findings leave it worse off?
3. **A part year is taken for a whole one,** as NOTES.md says, though many leases start and end in
   one. Take the roof with no findings, and a `paid` of 51,750 for half of 2023. The store owes
   another 51,750.00. In 1, with those payments, half a base year (Upkeep of 50,000) turns 7,687.50
   into 34,593.75. Should a year be able to say how much of it the lease covered?
4. **An exclusion whose `amount` is null excludes the whole expense.** A blank cell is often
   exported that way. In the roof, with only such a finding on 2023's Taxes, the landlord owes
   52,500.00 and pays for the audit. Should null be refused there?
5. **A `remeasured` or `reclassified` finding that corrects nothing is accepted.** Add one to the
   roof that remeasures 2023, with a center of 250,000 given only in its `note`. The landlord still
   owes 81,562.50, where a `center_area` gives 100,200.00. Should it be refused, like a finding that
   matches nothing?
