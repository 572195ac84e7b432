// The landlord's administrative fee: which costs bear it, at what rate, and what it comes to.
import ./entries { Line }
import ./facts
import ./lease { AdminFee }
import ./money { Amount, Percent }

// The part of an expense that bears the fee in its own year. `upkeep` is what its line recovers,
// apart from its works' first installments.
pub fn bearing_part(terms: AdminFee?, line: Line, upkeep: Amount) -> Amount {
  spec most = line.recoverable.units + line.vacancy_adjustment.units

  proved require upkeep <= line.recoverable
  claim if most <= Int.max_value() { succeeds and result.units <= most }

  AdminFee { on_major_works, .. } = terms else return 0
  if not line.expense.bears_fee { return 0 }

  money.add(if on_major_works { line.recoverable } else { upkeep }, line.vacancy_adjustment)
}

// Whether installments bear the fee, if the expense that they came from does.
pub fn is_on_installments(terms: AdminFee?) -> Bool { terms?.on_major_works else false }

// The rate that was billed, or else the lease's. It's none if the lease has no fee.
pub fn rate(terms: AdminFee?, billed: Percent?) -> Percent? {
  AdminFee { percent, .. } = try terms
  billed else percent
}

// Rounds down, so that the fee is never a fraction of a cent above the rate.
pub fn fee_on(bearing: Amount, percent: Percent?) -> Amount {
  claim result.units == facts.percent_of(bearing.units, percent)

  points = percent else return 0
  bearing.mul_div(points.units, money.whole, :floor) else panic("a share is no more than the whole")
}
