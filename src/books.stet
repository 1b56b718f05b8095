import time { Date }
import ./money { AssetId, Currency, Money, Units }
import ./order { Order, OrderId }
import ./pile { Keyed }
import ./rules

// The fund's books. They're plain data, which the caller keeps from one run to the next.
pub data Books {
  // Settled cash in minor units, with the pension reserve in it. An overdraft is negative.
  cash: Map<Currency, Int>,
  // A holding changes when a trade is filled, and not when it settles.
  holdings: Map<AssetId, Units>,
  // Money that's owed to the fund. It can't be spent, whatever its date.
  receivables: List<Payment> = [],
  // Money that the fund owes. It's committed, whatever its date.
  payables: List<Payment> = [],
  // The part of each released order that's still to be filled.
  open_orders: List<Order> = [],
  next_order_id: OrderId = 1,
  // The reports that have been booked, by reference.
  recorded: Map<Text, Event> = Map(),
  // The schedule of pensions that are still to be paid. It needn't be sorted by date, but of those
  // that share a reference, a report pays the first in this list.
  pensions: List<Pension> = [],
}

// Money that hasn't settled yet.
pub data Payment { reference: Text, currency: Currency, amount: Money, due: Date }

pub Payment is Keyed<Text> {
  fn key(self) -> read Text { @reference }
}

// A payment of Rappen. It's made on its due date, or if that's closed, on the business day before.
pub data Pension { reference: Text, amount: Money, due: Date }

pub Pension is Keyed<Text> {
  fn key(self) -> read Text { @reference }
}

pub type Event =
  // Some or all of an order was dealt. `quantity` is the units, or for a conversion the amount
  // sold. `amount` is the net proceeds, or a purchase's whole cost. That money is then owed under
  // this report's reference.
  | filled(order: OrderId, quantity: Units, amount: Money, due: Date)
  // The rest of an order was canceled, was refused or has lapsed.
  | closed(order: OrderId)
  // Some or all of the receivable with this reference has settled, and can be spent.
  | received(receivable: Text, amount: Money)
  // Some or all of the payable with this reference has left the account.
  | paid(payable: Text, amount: Money)
  // Some or all of the scheduled pension with this reference has left the account.
  | pension_paid(pension: Text, amount: Money)

pub fn Books.settled(self, currency: Currency) -> Int { @cash.get(currency) else 0 }

pub fn Books.held(self, id: AssetId) -> Units { @holdings.get(id) else 0 }

pub fn total_in(payments: [Payment], currency: Currency) -> i128 {
  claim result == rules.owed_in(payments, currency)

  var total: i128 = 0
  for payment in payments {
    if payment.currency == currency { total += payment.amount }
  }

  total
}
