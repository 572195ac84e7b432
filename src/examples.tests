// The audits in examples/, as the command reads them and as the library takes them.
import json
import ./audit { Audit }
import ./findings { Finding }
import ./money { Amount }

pub const roof_json: [u8] = embed "../examples/roof.json"
pub const fee_json: [u8] = embed "../examples/fee.json"
pub const closed_json: [u8] = embed "../examples/closed.json"
pub const credit_json: [u8] = embed "../examples/credit.json"

// 2022 and 2023 under a cap, where a roof was billed as a repair in the base year. Without any
// `more` findings, the landlord owes 81,562.50.
pub fn roof(more: [Finding] = []) -> Audit {
  var given = json.decode_strict<Audit>(roof_json)
  given.findings.extend(more)
  given
}

// The roof with a fee of 10%, which its taxes don't bear.
pub fn roof_with_fee() -> Audit { json.decode_strict<Audit>(fee_json) }

// 2021 to 2023 under a cap. The base year is closed, and was billed with commissions that the lease
// excludes.
pub fn closed_commissions() -> Audit { json.decode_strict<Audit>(closed_json) }

// 2021 to 2023 with no cap. The store paid its 75,000 for a roof in 2021, which is closed.
pub fn closed_roof() -> Audit { json.decode_strict<Audit>(credit_json) }

// The closed commissions with no commissions and no finding, and with these payments.
pub fn upkeep_only(paid: [Amount?]) -> Audit {
  var given = closed_commissions()
  given.findings.clear()
  given.years[0].expenses.truncate(1)
  for at, edit statement in given.years { statement.paid = paid[at] }
  given
}
