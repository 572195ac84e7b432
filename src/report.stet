// Lays out a restatement for people to read: each year's working, and then the refunds.
import unicode
import ./audit { Restatement }
import ./charges { Charge }
import ./money { Money }
import ./settlements { RestatedYear }

pub fn text(restatement: Restatement) -> Text {
  var sections = List<Text>()
  for year in restatement.years {
    sections.push(expense_table(year))
    sections.push(charge_table(year))
  }

  sections.push(refund_table(restatement))
  sections.push(conclusion(restatement) + assumed_payments(restatement))
  sections.join("\n")
}

fn expense_table(year: RestatedYear) -> Text {
  var rows: List<List<Text>> = [
    ["{year.year} expenses", "Amount", "Recoverable", "Deferred", "Excluded", "For vacancies"],
  ]
  for line in year.restated.costs.lines {
    rows.push([
      line.expense.name,
      figure(line.expense.amount),
      figure(line.recoverable),
      figure(line.deferred),
      figure(line.excluded),
      figure(line.vacancy_adjustment),
    ])
  }

  columns(rows)
}

// Leaves out the rows that apply neither before the findings nor after them.
fn charge_table(year: RestatedYear) -> Text {
  var rows: List<List<Text>> = [["{year.year} charge", "Stated", "Restated"]]
  restated = working(year.restated)
  for at, (label, before) in working(year.stated) {
    after = restated[at].1
    if before is none and after is none { continue }
    rows.push([label, before else "-", after else "-"])
  }

  columns(rows)
}

fn working(charge: Charge) -> List<(Text, Text?)> {
  rate = charge.costs.fee_percent
  [
    ("Fee-bearing costs", rate.map(_ => figure(charge.costs.fee_bearing))),
    ("Fee rate", rate.map(percent => "{percent.text().without_trailing_zeros()}%")),
    ("Administrative fee, included below", rate.map(_ => figure(charge.costs.fee))),
    ("Earlier works' installments, included below", unless_zero(charge.costs.installments)),
    ("Capped costs", figure(charge.costs.capped)),
    ("Cap", charge.cap.map(cap => figure(cap))),
    ("Less costs above the cap", unless_zero(charge.costs.capped - charge.within_cap)),
    ("Uncapped costs", unless_zero(charge.costs.uncapped)),
    ("Less costs up to {charge.base.year}'s", unless_zero(charge.base_deduction)),
    ("Shared costs", figure(charge.shared)),
    ("Store's share", figure(charge.store_share)),
    ("Center's works still deferred", unless_zero(charge.costs.still_deferred)),
  ]
}

// It only has a Credit column if some year has a credit.
fn refund_table(restatement: Restatement) -> Text {
  has_credit = restatement.years.any(year => year.credit > 0)
  var heading: List<Text> = ["Year", "Paid", "Owed"]
  if has_credit { heading.push("Credit") }
  heading.push("Refund")

  var rows: List<List<Text>> = [heading]
  for year in restatement.years {
    var row: List<Text> = ["{year.year}", figure(year.paid), figure(year.restated.store_share)]
    if has_credit { row.push(figure(year.credit)) }
    row.push(if year.is_closed { "closed" } else { figure(year.refund) })
    rows.push(row)
  }

  columns(rows)
}

fn conclusion(restatement: Restatement) -> Text {
  net = restatement.net_refund
  balance = if net > 0 {
    "The landlord owes the store {figure(net)}."
  } else if net < 0 {
    "The store owes the landlord {figure(-net)}."
  } else {
    "Neither side owes the other."
  }

  "{balance}\nThe {restatement.audit_paid_by.name} pays for the audit.\n"
}

fn assumed_payments(restatement: Restatement) -> Text {
  years =
    restatement.years.filter_map(year => if year.is_paid_assumed { "{year.year}" } else { none })
  if years.is_empty() { "" } else { "Paid is assumed, not given, for {years.join(", ")}.\n" }
}

fn columns(rows: [List<Text>]) -> Text {
  unicode.format_table(rows, [:left, :right, :right, :right, :right, :right])
}

fn figure(amount: Money) -> Text { amount.text().with_commas() }

fn unless_zero(amount: Money) -> Text? {
  if amount == 0 { none } else { figure(amount) }
}
