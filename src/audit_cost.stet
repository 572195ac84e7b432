// Decides who pays for the audit.
import ./lease { AuditClause }
import ./money { Amount, Percent }

pub type Payer = landlord | store

// What the store paid for a year, and what it owed less any credit.
pub data Account { paid: Amount, net_owed: Amount }

spec fn exceeds(paid_cents: Int, net_owed_cents: Int, threshold: Percent) -> Bool {
  (paid_cents - net_owed_cents) * 1_000_000 > net_owed_cents * threshold.units
}

// The lease's rule. Without a clause, the store pays for its own audit.
pub spec fn landlord_pays(clause: AuditClause?, accounts: [Account]) -> Bool {
  terms = clause else return false
  threshold = terms.landlord_pays_above
  match terms.measured_over {
    :any_year => accounts.any(year => exceeds(year.paid.units, year.net_owed.units, threshold))
    :all_years => exceeds(
      accounts.sum(year => year.paid.units),
      accounts.sum(year => year.net_owed.units),
      threshold,
    )
  }
}

pub fn payer(clause: AuditClause?, accounts: [Account]) -> Payer {
  claim succeeds or (fails :too_large and not are_countable(accounts))
  claim if succeeds { (result == :landlord) == landlord_pays(clause, accounts) }

  // A landlord who never overcharged never pays.
  claim if succeeds and accounts.all(year => year.paid <= year.net_owed) { result == :store }

  terms = clause else return :store
  is_over = match terms.measured_over {
    :any_year => accounts.any(year => year.is_overcharged_by(terms.landlord_pays_above))
    :all_years => combined(accounts).is_overcharged_by(terms.landlord_pays_above)
  }

  if is_over { :landlord } else { :store }
}

pub spec fn are_countable(accounts: [Account]) -> Bool {
  accounts.sum(year => year.paid.units) <= Int.max_value()
    and accounts.sum(year => year.net_owed.units) <= Int.max_value()
}

pub fn combined(accounts: [Account]) -> Account {
  claim succeeds or fails :too_large
  claim succeeds == are_countable(accounts)
  claim if succeeds { result.paid == accounts.sum(year => year.paid) }
  claim if succeeds { result.net_owed == accounts.sum(year => year.net_owed) }

  Account {
    paid: money.total(accounts.map(year => year.paid)),
    net_owed: money.total(accounts.map(year => year.net_owed)),
  }
}

// Compares exactly, since a rounded percentage could put a close case on the wrong side.
fn Account.is_overcharged_by(self, threshold: Percent) -> Bool {
  i128(@paid.units) * money.whole > i128(@net_owed.units) * (money.whole + threshold.units)
}
