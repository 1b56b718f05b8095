// Takes what's settled off the receivables, the payables and the pensions.

import ./booking_rules
import ./books { Payment, Pension }
import ./money { Currency, Money }
import ./pile { Keyed, Pile }
import ./reports { Reason }

// An entry of the books that can be settled in parts.
pub trait Owed {
  left(self) -> Money
  with_left(self, amount: Money) -> Self
}

pub Payment is Owed {
  fn left(self) -> Money { @amount }
  fn with_left(self, amount: Money) -> Payment { Payment { ..self, amount } }
}

pub Pension is Owed {
  fn left(self) -> Money { @amount }
  fn with_left(self, amount: Money) -> Pension { Pension { ..self, amount } }
}

// Takes an amount off the first entry that has a reference, which goes once nothing is left of it.
pub fn take_off<T: Keyed<Text> + Owed + Copy + Owned>(
  edit entries: Pile<Text, T>,
  reference: Text,
  amount: Money,
) {
  first = entries.first(reference) else fail Reason.unknown_payment
  left = Money.of(first.left() - amount) else fail Reason.overpaid
  if left == 0 {
    entries.remove_first(reference)
  } else {
    rest = first.with_left(left)
    entries.replace_first(rest)
  }
}

// The receivables, or the payables.
pub type Dues {
  payments: Pile<Text, Payment>,
  // The one currency of all the payments under a reference, once that has been checked. Without it,
  // each settlement would go through all the payments that share its reference.
  currencies: Map<Text, Currency> = Map(),
}
  claim every owed in @payments.items() {
    if @currencies.get(owed.reference) is some(currency) { owed.currency == currency }
  }

pub spec fn Dues.items(self) -> [Payment] { @payments.items() }

pub fn Dues.new(payments: [Payment], indexed: [Text]) -> Dues {
  claim result.items() == payments

  Dues { payments: Pile.new(payments, indexed) }
}

pub fn Dues.into_list(take self) -> List<Payment> { (take @payments).into_list() }

pub fn Dues.has(self, reference: Text) -> Bool { @payments.first(reference) is not none }

pub fn Dues.push(edit self, take payment: Payment) {
  claim @items() == (old self).items() + [old payment]

  // Once a reference is settled, a fill may take it for a payment in another currency.
  @currencies.swap_remove(payment.reference)
  @payments.push(payment)
}

// Takes a settled amount off what's owed, and returns its currency.
pub fn Dues.reduce(edit self, reference: Text, amount: Money) -> Currency {
  spec before = (old self).items()
  claim if succeeds {
    before.find_where(owed => owed.reference == reference) is some(at)
      and booking_rules.is_settled(before, @items(), at, amount)
  }

  claim if succeeds {
    every owed in before {
      if owed.reference == reference { owed.currency == result }
    }
  }

  currency = @currency_of(reference)
  take_off(edit @payments, reference, amount)
  currency
}

fn Dues.currency_of(edit self, reference: Text) -> Currency {
  claim @items() == (old self).items()
  claim if succeeds {
    every owed in @items() {
      if owed.reference == reference { owed.currency == result }
    }
  }

  if @currencies.get(reference) is some(checked) { return checked }

  currency = copy (@payments.first(reference) else fail Reason.unknown_payment).currency
  if not @payments.all_with(reference, owed => owed.currency == currency) {
    fail Reason.unclear_currency
  }

  @currencies[reference] = currency
  currency
}
