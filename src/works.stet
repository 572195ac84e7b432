// Major works, such as a new roof, which are recovered in equal installments over their lives.
import ./money { Amount }

pub type Life = Int where it >= 1

pub data Work { cost: Amount, life_years: Life }

pub spec fn Work.recovered_cents(self, years: Int) -> Int {
  @cost.units * min(years, @life_years) / @life_years
}

// The installment that's due `age` years after the work was done, and what's left after it.
pub spec fn Work.due_cents(self, age: Int) -> Int {
  @recovered_cents(age + 1) - @recovered_cents(age)
}

pub spec fn Work.left_cents(self, age: Int) -> Int { @cost.units - @recovered_cents(age + 1) }

// How much of the cost its first `years` installments recover. Rounding this running total, and
// not each installment, is what keeps a cent from being lost.
fn Work.recovered_in(self, years: Size) -> Amount {
  claim result.units == @recovered_cents(years)

  @cost.mul_div(min(years, @life_years), @life_years, :floor)
    else panic("a share is no more than the whole")
}

// The installment that's due `age` years after the one in which the work was done.
pub fn Work.installment(self, age: u16) -> Amount {
  claim result.units == @due_cents(age)
  claim result <= @cost
  claim if age >= @life_years { result == 0 }

  // Each is within a cent of an equal share.
  claim if age < @life_years {
    (result.units * @life_years - @cost.units).abs() < @life_years
  }

  @recovered_in(Int(age) + 1) - @recovered_in(age)
}

// What's still deferred once that installment has been charged.
pub fn Work.balance_after(self, age: u16) -> Amount {
  claim result.units == @left_cents(age)

  @cost - @recovered_in(Int(age) + 1)
}

// Whether that balance is 0. This needs no division, and is asked of every work in every year.
pub fn Work.is_paid_off(self, age: u16) -> Bool {
  claim result == (@left_cents(age) <= 0)

  @cost == 0 or Int(age) + 1 >= @life_years
}

// Each installment comes off the balance, which starts as the cost and is 0 when the life ends. So
// the installments add up to the cost.
pub proof fn is_paid_for_once(work: Work, age: u16) {
  claim work.installment(0) + work.balance_after(0) == work.cost
  claim if age > 0 {
    work.installment(age) + work.balance_after(age) == work.balance_after(age - 1)
  }

  claim if age + 1 >= work.life_years { work.balance_after(age) == 0 }
}

// So a work that's paid off can be forgotten.
pub proof fn stays_paid_off(work: Work, age: Int, later: Int) {
  require 0 <= age < later and work.left_cents(age) <= 0

  claim work.due_cents(later) == 0 and work.left_cents(later) == 0
}

// So adding up first installments, or what's left after them, never passes the works' cost.
pub proof fn parts_fit(works: [Work]) {
  claim every count in 0..=works.size {
    0 <= works[..count].sum(work => work.installment(0).units) <= works.sum(work => work.cost.units)
  }

  claim every count in 0..=works.size {
    0
      <= works[..count].sum(work => work.balance_after(0).units)
      <= works.sum(work => work.cost.units)
  }

  if works.size > 0 { parts_fit(works[..works.size - 1]) }
}
