// Exact money and percentages.
import ./problems { Problem }

pub type Money = Decimal(2)
pub type Amount = Money where it >= 0

pub type Points = Decimal(4)

// 5 is five percent.
pub type Percent = Points where 0 <= it <= 100

// The `units` of 100 percent.
pub const whole = 1_000_000

pub fn add(a: Amount, b: Amount) -> Amount {
  claim fails == (a.units + b.units > Int.max_value())
  claim if succeeds { result == a + b }

  a.checked_add(b) else fail Problem.too_large
}

pub fn total(amounts: [Amount]) -> Amount {
  claim succeeds or fails :too_large
  claim succeeds == (amounts.sum(amount => amount.units) <= Int.max_value())
  claim if succeeds { result == amounts.sum() }

  var sum: Amount = 0
  for amount in amounts { sum = add(sum, amount) }
  sum
}
