// Audits and answers as JSON, apart from the command that reads and prints them.
import json
import ./audit { Audit }
import ./examples { roof, upkeep_only }
import ./findings { Finding, Reclassification, Remeasurement }
import ./money { Amount }
import ./statements { Statement }

test "a null is read as left out in a field that may have no value, apart from an amount" {
  blank = `{"lease": {"gross_up_to": null, "cap": null, "audit_clause": null, "admin_fee": null}, `
    + `"first_open_year": null, "years": [{"paid": null, "fee_percent": null, "year": 2021, `
    + `"store_area": 1, "center_area": 4, "occupancy": 90, "expenses": []}], "findings": [`
    + `{"finding": "reclassified", "year": 2021, "expense": "Roof", "is_capped": null, `
    + `"varies_with_occupancy": null, "bears_fee": null}, {"finding": "remeasured", `
    + `"year": 2021, "store_area": null, "center_area": null, "occupancy": null}]}`

  expect json.decode_strict<Audit>(blank) == Audit {
    years: [Statement { year: 2021, store_area: 1, center_area: 4, occupancy: 90, expenses: [] }],
    findings: [
      :reclassified(Reclassification { year: 2021, expense: "Roof" }),
      :remeasured(Remeasurement { year: 2021 }),
    ],
  }
}

// How much of its expense a finding takes out of the year's upkeep. None is all of it.
fn taken_out(finding: Finding) -> Amount? {
  match finding {
    :excluded(found) => found.amount
    :major_work(found) => found.amount
    :reclassified(_) | :remeasured(_) => 0
  }
}

test "a blank in any cell of any finding is refused, or takes out no other sum" (finding: Finding) {
  written = json.parse(json.encode(finding))
  for member in written.root().entries() {
    var blanked = written.tree()
    _ = blanked.put(member.name, :null)
    read = json.decode_strict<Finding>(blanked.json()) catch _ { continue }
    expect taken_out(read) == taken_out(finding)
  }
}

test "a restatement that was saved before there were fees still reads" {
  restatement = audit.restate(roof())
  saved = json.encode(restatement)
    .replace(`,"bears_fee":true`, "")
    .replace(`,"fee_bearing":0.00,"fee":0.00`, "")
  expect not saved.contains("fee")
  expect json.decode_strict<audit.Restatement>(saved) == restatement
}

test "a restatement that was saved before there were closed years still reads" {
  restatement = audit.restate(roof())
  saved = json.encode(restatement).replace(`,"is_closed":false`, "")
  expect not saved.contains("closed")
  expect json.decode_strict<audit.Restatement>(saved) == restatement
}

test "a restatement that was saved before there were credits or is_paid_assumed still reads" {
  restatement = audit.restate(upkeep_only([25_000, 30_000, 31_500]))
  saved = json.encode(restatement).replace(`,"is_paid_assumed":false,"credit":0.00`, "")
  expect not saved.contains("credit") and not saved.contains("assumed")
  expect json.decode_strict<audit.Restatement>(saved) == restatement
}
