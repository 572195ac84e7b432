// These tests run the real main on a simulated machine.
import server/scenarios { CommandResult, run_command, start_command }
import ./examples { closed_json, credit_json, fee_json, roof_json, upkeep_only }
import ./money { Amount }

const roof_report: [u8] = embed "../examples/roof.txt"
const fee_report: [u8] = embed "../examples/fee.txt"
const closed_report: [u8] = embed "../examples/closed.txt"
const credit_report: [u8] = embed "../examples/credit.txt"
const readme: [u8] = embed "../README.md"

const sample = """
  \{"years": [\{"year": 2021, "store_area": 1, "center_area": 4, "occupancy": 90, "paid": 300,
    "expenses": [\{"name": "Roof", "amount": 1000}]}]}
  """

const other_terms = """
  \{"lease": \{"gross_up_to": 100, "base_years": [2021], "pays_only_increases": true,
      "cap": \{"kind": "cumulative", "percent": 2.5},
      "audit_clause": \{"landlord_pays_above": 5, "measured_over": "all_years"}},
    "years": [
      \{"year": 2021, "store_area": 1, "center_area": 4, "occupancy": 100,
        "expenses": [\{"name": "Security", "amount": 1000}]},
      \{"year": 2022, "store_area": 1, "center_area": 4, "occupancy": 100,
        "expenses": [\{"name": "Security", "amount": 1400, "is_capped": false}]}],
    "findings": [
      \{"finding": "reclassified", "year": 2022, "expense": "Security", "is_capped": true},
      \{"finding": "remeasured", "year": 2022, "center_area": 5}]}
  """

fn with_tool(scene: fn()) {
  scenarios.run(main, autostart: false, files: [("audit.json", sample)], scene)
}

fn refusal(message: Str) -> CommandResult {
  CommandResult { exit_code: 1, stderr: "restate: {message}\n" }
}

// Input and output

test "an audit is read from a file or from standard input" with scenarios {
  with_tool(() => {
    result = run_command("--json audit.json")
    expect result.stdout.contains(`"net_refund": 50.00`)
    expect run_command("--json", input: sample) == result
  })
}

test "the terms and findings that the roof doesn't use are read too" with scenarios {
  with_tool(() => {
    expected = """
      The landlord owes the store 95.00.
      The landlord pays for the audit.
      Paid is assumed, not given, for 2021, 2022.
      """

    expect run_command("", input: other_terms).stdout.ends_with("{expected}\n")
  })
}

test "a file that can't be read exits with 2" with scenarios {
  with_tool(() => {
    expect run_command("x")
      == CommandResult { exit_code: 2, stderr: "restate: \"x\": no such file or folder\n" }
  })
}

test "a reader that goes away ends the tool with 141" with scenarios {
  with_tool(() => {
    process = start_command("audit.json")
    process.close_output()
    expect process.wait_for_exit(1m) == 141
  })
}

// The report

fn readme_between(start: Str, end: Str) -> List<u8> {
  (_, rest) = readme.cut_bytes(start)
  (found, _) = (rest else panic("the README has no {start}")).cut_bytes(end)
  copy found
}

test "the README's first audit gives the answer that it shows" with scenarios {
  input = readme_between("<<'AUDIT'\n", "\nAUDIT\n")
  answer = readme_between("```text\n", "```").utf8_lossy()
  with_tool(() => {
    expect run_command("", input: input).stdout.ends_with("\n\n{answer}")
  })
}

test "the report on the new roof" with scenarios {
  with_tool(() => {
    expect run_command("", input: roof_json) == CommandResult { stdout: roof_report.utf8_lossy() }
  })
}

test "the report on the roof with a fee" with scenarios {
  with_tool(() => {
    expect run_command("", input: fee_json) == CommandResult { stdout: fee_report.utf8_lossy() }
  })
}

test "the report shows a closed year's working, and no refund for it" with scenarios {
  with_tool(() => {
    expect run_command("", input: closed_json)
      == CommandResult { stdout: closed_report.utf8_lossy() }

    printed = run_command("--json", input: closed_json).stdout
    expect printed.count(`"is_closed": true`) == 1 and printed.count(`"is_closed": false`) == 2
  })
}

test "opening a closed year changes only its refund and the net refund in the report"
    with scenarios {
  input = closed_json.replace(`"first_open_year": 2022,`, each("", `"first_open_year": 2021,`))
  expected = closed_report.replace("  closed", "5,000.00").replace("7,687.50", "12,687.50")
  with_tool(() => {
    expect run_command("", input: input) == CommandResult { stdout: expected.utf8_lossy() }
  })
}

test "an open year with no refund isn't shown as closed" with scenarios {
  input = closed_json.replace(`"cap": {"kind": "year_over_year", "percent": 5},`, "")
  with_tool(() => {
    expected = """
      Year       Paid       Owed  Refund
      2021  30,000.00  25,000.00  closed
      2022  30,000.00  30,000.00    0.00
      2023  31,500.00  31,500.00    0.00

      Neither side owes the other.
      The store pays for the audit.
      Paid is assumed, not given, for 2021, 2022, 2023.
      """

    expect run_command("", input: input).stdout.ends_with("\n\n{expected}\n")
  })
}

test "a credit has a column before the refund" with scenarios {
  with_tool(() => {
    expect run_command("", input: credit_json)
      == CommandResult { stdout: credit_report.utf8_lossy() }

    printed = run_command("--json", input: credit_json).stdout
    expect printed.count(`"credit": 0.00`) == 1 and printed.count(`"credit": 3750.00`) == 2
  })
}

test "a roof in an open year gives the report no Credit column" with scenarios {
  with_tool(() => {
    printed = run_command("", input: credit_json.replace(`"first_open_year": 2022,`, "")).stdout
    expect printed.contains("\nYear        Paid       Owed     Refund\n")
    expect printed.contains("\nThe landlord owes the store 63,750.00.\n")
  })
}

fn report_with_payments(paid: [Amount?]) -> Text {
  run_command("", input: json.encode(upkeep_only(paid))).stdout
}

test "the report's last line lists the years whose payment is assumed" with scenarios {
  with_tool(() => {
    expect report_with_payments([none, none, none]).lines().last_items(3) == [
      "Neither side owes the other.",
      "The store pays for the audit.",
      "Paid is assumed, not given, for 2021, 2022, 2023.",
    ]

    expect report_with_payments([none, 30_000, none]).lines().last_items(3) == [
      "The landlord owes the store 3,750.00.",
      "The landlord pays for the audit.",
      "Paid is assumed, not given, for 2021, 2023.",
    ]
  })
}

test "the report has no line on assumed payments if every payment is given" with scenarios {
  with_tool(() => {
    expect report_with_payments([25_000, 30_000, 31_500])
      .ends_with("\n\nThe landlord owes the store 7,687.50.\nThe landlord pays for the audit.\n")
  })
}

test "the Stated and Restated columns each show their own fee rate, even if it's 0" with scenarios {
  finding = `{"finding": "reclassified", "year": 2023, "expense": "Repairs", "bears_fee": false},`
  input = fee_json
    .replace(`"percent": 10`, `"percent": 0, "on_major_works": true`)
    .replace(`"occupancy": 95`, `"occupancy": 95, "fee_percent": 12.25`)
    .replace(`"findings": [`, `"findings": [` + finding)
  with_tool(() => {
    expected = """
      Fee-bearing costs                            204,000.00  125,000.00
      Fee rate                                         12.25%          0%
      Administrative fee, included below            24,990.00        0.00
      Earlier works' installments, included below           -   15,000.00
      Capped costs                                 228,990.00  195,000.00
      """

    expect run_command("", input: input).stdout.contains("\n{expected}\n")
  })
}

test "the report shows the base that's deducted, and each column's own figures" with scenarios {
  with_tool(() => {
    expected = """
      2022 charge                 Stated  Restated
      Capped costs                  0.00  1,400.00
      Cap                       1,025.00  1,025.00
      Less costs above the cap         -    375.00
      Uncapped costs            1,400.00         -
      Less costs up to 2021's   1,000.00  1,000.00
      Shared costs                400.00     25.00
      Store's share               100.00      5.00
      """

    expect run_command("", input: other_terms).stdout.contains("\n\n{expected}\n\n")
  })
}

test "a year that costs less than its base doesn't show its own costs as the base" with scenarios {
  with_tool(() => {
    expect run_command("", input: other_terms.replace("1400", "600")).stdout
      .contains("\nLess costs up to 2021's    600.00    600.00\n")
  })
}

test "an expense's name can't add a line to the report, or control the terminal" with scenarios {
  with_tool(() => {
    forged = sample.replace("Roof", `Roof\nThe landlord pays for the audit.\n\u001b[2J`)
    printed = run_command("", input: forged).stdout
    expect printed.lines().size == run_command("audit.json").stdout.lines().size
    expect not printed.bytes.has(0x1b)
  })
}

test "the report says which side owes the other" with scenarios {
  with_tool(() => {
    expect run_command("", input: sample.replace("300", "200")).stdout
      .ends_with("The store owes the landlord 50.00.\nThe store pays for the audit.\n")
    expect run_command("", input: sample.replace("300", "250")).stdout
      .contains("Neither side owes the other.")
  })
}

// The JSON

test "the JSON that's printed reads back as the whole restatement" with scenarios {
  input = each(roof_json, fee_json, closed_json, credit_json)
  with_tool(() => {
    printed = run_command("--json", input: input).stdout
    expect json.decode_strict<audit.Restatement>(printed)
      == audit.restate(json.decode_strict<Audit>(input))
  })
}

test "the JSON marks each assumed payment, and a null isn't a payment" with scenarios {
  input = closed_json
    .replace(`"year": 2022,`, `"year": 2022, "paid": 30000,`)
    .replace(`"year": 2023,`, `"year": 2023, "paid": null,`)
  with_tool(() => {
    printed = json.parse(run_command("--json", input: input).stdout)
    expect printed.at("years").list(f: year => year.at("is_paid_assumed").bool())
      == [true, false, true]
  })
}

test "without an admin_fee, bears_fee is only shown in the JSON, and every fee is 0"
    with scenarios {
  input = roof_json.replace(`"is_capped": false`, `"is_capped": false, "bears_fee": false`)
  with_tool(() => {
    expect run_command("", input: input) == CommandResult { stdout: roof_report.utf8_lossy() }

    printed = run_command("--json", input: input).stdout
    expect printed.count(`"fee": 0.00`) == 4 and printed.count(`"fee_bearing": 0.00`) == 4
    expect printed.count(`"bears_fee": true`) == 10 and printed.count(`"bears_fee": false`) == 4
    expect not printed.contains("fee_percent")
  })
}

// Refusals

test "a mistake in the audit exits with 1, and says where it is" with scenarios {
  with_tool(() => {
    expect run_command("", input: `{"years": []}`) == refusal("there are no years to restate")
    expect run_command("", input: sample.replace("1000", "-1"))
      == refusal(`"years[0].expenses[0].amount": must be at least 0`)
    expect run_command("", input: sample.replace("1000", "10.005"))
      == refusal(`"years[0].expenses[0].amount": must have at most 2 digits after the point`)
    expect run_command("", input: sample.replace("paid", "payed"))
      == refusal(`"years[0]": line 1: the name at column 79 isn't allowed here`)
  })
}

test "a lease percentage that was typed as a fraction is refused, by its name" with scenarios {
  (term, right, typed) = each(
    ("gross_up_to", `"gross_up_to": 95`, `"gross_up_to": 0.95`),
    ("cap", `"percent": 5`, `"percent": 0.05`),
    ("landlord_pays_above", `"landlord_pays_above": 3`, `"landlord_pays_above": 0.03`),
  )

  with_tool(() => {
    expect run_command(each("", "--json"), input: roof_json.replace(right, typed))
      == refusal("the lease's {term} looks like a fraction: write a percentage, such as 5 for 5%")
  })
}

test "a fee that can't be right is refused, by its name and year" with scenarios {
  as_percent = "looks like a fraction: write a percentage, such as 5 for 5%"
  no_term = "2023 has a fee_percent, but the lease has no admin_fee: "
    + "give a percent of 0 if the lease allows no fee"
  (in_lease, in_2023, reason) = each(
    (`"admin_fee": {"percent": 0.1},`, "", "the lease's admin_fee {as_percent}"),
    (`"admin_fee": {"percent": 0.4999},`, "", "the lease's admin_fee {as_percent}"),
    (`"admin_fee": {"percent": 10},`, `"fee_percent": 0.15,`, "in 2023, fee_percent {as_percent}"),
    ("", `"fee_percent": 10,`, no_term),
    ("", `"fee_percent": 0,`, no_term),
  )

  input = roof_json
    .replace(`"base_years"`, in_lease + `"base_years"`)
    .replace(`"occupancy": 95`, in_2023 + `"occupancy": 95`)
  with_tool(() => {
    expect run_command(each("", "--json"), input: input) == refusal(reason)
  })
}

test "a wrong first_open_year is refused, and so is a mistake in a closed year" with scenarios {
  not_among = "which isn't among the years"
  (right, typed, reason) = each(
    (`"first_open_year": 2022`, `"first_open_year": 2020`, "first_open_year is 2020, {not_among}"),
    (`"first_open_year": 2022`, `"first_open_year": 2024`, "first_open_year is 2024, {not_among}"),
    (`"expense": "Commissions"`, `"expense": "Parking"`, "2021 has no expense named \"Parking\""),
  )

  with_tool(() => {
    expect run_command(each("", "--json"), input: closed_json.replace(right, typed))
      == refusal(reason)
  })
}

fn roof_with(finding: Str) -> List<u8> {
  roof_json.replace(`"findings": [`, `"findings": [` + finding + ",")
}

test "taxes that are moved under the cap in only one year are refused" with scenarios {
  year = each("2022", "2023")
  finding =
    `{"finding": "reclassified", "year": ` + year + `, "expense": "Taxes", "is_capped": true}`
  with_tool(() => {
    expect run_command(each("", "--json"), input: roof_with(finding)) == refusal(
      `after the findings, is_capped for "Taxes" differs between 2023 and its base year, 2022: `
        + "give it the same class in both"
    )
  })
}

// The roof, whose only finding excludes 2023's taxes, with these members too.
fn taxes_excluded(members: Str) -> List<u8> {
  (start, _) = roof_json.cut_bytes(`"findings"`)
  concat([
    start,
    `"findings": [{"finding": "excluded", "year": 2023, "expense": "Taxes"`,
    members,
    "}]}",
  ])
}

test "a blank amount in a finding is refused, and only a missing one is the whole expense"
    with scenarios {
  input = each(taxes_excluded(`, "amount": null`), roof_json.replace("300000", "null"))
  with_tool(() => {
    result = run_command(each("", "--json"), input: input)
    expect result.exit_code == 1 and result.stdout.is_empty()
    expect result.stderr.starts_with(`restate: "findings[0].amount": `)

    expect run_command("", input: taxes_excluded("")).stdout
      .contains("\nThe landlord owes the store 52,500.00.\n")
  })
}

test "a finding that corrects nothing is refused, by its year and expense" with scenarios {
  no_measure = "2023 is remeasured, but the finding gives no store_area, center_area or occupancy"
  no_class = `"Taxes" in 2023 is reclassified, but the finding gives no `
    + "varies_with_occupancy, is_capped or bears_fee"
  (members, reason) = each(
    (`"finding": "remeasured", "note": "The center is 250,000"`, no_measure),
    (`"finding": "remeasured", "center_area": null`, no_measure),
    (`"finding": "reclassified", "expense": "Taxes"`, no_class),
    (`"finding": "reclassified", "expense": "Taxes", "is_capped": null`, no_class),
  )

  with_tool(() => {
    expect run_command(each("", "--json"), input: roof_with("\{\"year\": 2023, {members}}"))
      == refusal(reason)
  })
}
