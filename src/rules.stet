// The terms in which the fund's rules are claimed. They're exact, and call none of the code that
// they judge.

import ./books { Books, Payment }
import ./mandate { Mandate }
import ./money { Currency }
import ./order { Order, Trade }

// The most that some orders may take from the account in one currency.
pub spec fn may_spend(orders: [Order], currency: Currency) -> Int {
  orders.sum(order => may_cost(order.trade, currency))
}

pub spec fn may_cost(trade: Trade, currency: Currency) -> Int {
  match trade {
    :sell(_, _) => 0
    :convert(from, _, amount) => if from == currency { amount } else { 0 }
    :buy(_, _, paid_in, max_cost) => if paid_in == currency { max_cost } else { 0 }
  }
}

pub spec fn owed_in(payments: [Payment], currency: Currency) -> Int {
  payments.sum(owed => if owed.currency == currency { owed.amount } else { 0 })
}

// What the account would hold if every payable and these orders were paid, and nothing came in.
pub spec fn cash_after(books: Books, orders: [Order], currency: Currency) -> Int {
  (books.cash.get(currency) else 0)
    - owed_in(books.payables, currency)
    - may_spend(orders, currency)
}

pub spec fn reserve_in(mandate: Mandate, currency: Currency) -> Int {
  if currency == "CHF" { mandate.pension_reserve } else { 0 }
}
