// The perfect broker and custodian that a forecast assumes.

import time { Date }
import ./blotter { Blotter }
import ./booking { book_fill }
import ./books { Books, Pension }
import ./mandate { Mandate }
import ./market { Market }
import ./money { cost, francs, narrow, worth }
import ./order { Order }
import ./reports { Fill, Rejected }

pub data Forecast {
  // The days that have orders, starting with any that `release` would give today.
  days: List<ForecastDay>,
  ending: Ending,
  // The fewest settled francs at any run, and the first day with so few.
  lowest_francs: Balance,
}

// The Rappen in the account, with the reserve and whatever is committed.
pub data Balance { date: Date, amount: Int }

// These orders aren't released, and mustn't be sent.
pub data ForecastDay { date: Date, orders: List<Order> }

pub type Ending = completes(Date) | stalls(Date) | still_under_way

// Fills the open orders that deal before the market's day.
pub fn fill_orders(mandate: Mandate, market: Market, edit books: Books) {
  dealt = books.open_orders.filter(order => order.deals < market.today)
  if dealt.is_empty() { return }

  var blotter = Blotter.new(books)
  for order in dealt { fill(mandate, market, order, edit blotter) }
  blotter.write_to(edit books)
}

// Fills an order at the latest prices. A purchase that they've put beyond its limit lapses.
fn fill(mandate: Mandate, market: Market, order: Order, edit blotter: Blotter) {
  amount = match order.trade {
    :sell(id, units) => worth(units, market.price(id))
    :convert(from, to, sold) => market.exchanged(sold, from, to, :floor)
    :buy(id, units, _, _) => cost(units, market.price(id))
  }

  if order.trade is :buy(_, _, _, max_cost) and amount > max_cost {
    blotter.open_orders.remove_first(order.id)
    return
  }

  reference = "the fill of order {order.id}"
  whole = Fill {
    reference,
    order: order.id,
    quantity: order.trade.quantity(),
    amount,
    due: order.settles,
  }

  book_fill(mandate, whole, edit blotter) catch reason { fail Rejected { reference, reason } }
}

// Settles what's due by today. Money that's owed to the fund comes on the `arrival` of its due
// date, but the fund doesn't put off its own bills.
pub fn settle(edit books: Books, today: Date, arrival: fn(Date) -> Date) {
  for owed in books.receivables.filter(owed => arrival(owed.due) <= today) {
    books.cash[owed.currency] = narrow(i128(books.settled(owed.currency)) + owed.amount)
  }

  for owed in books.payables.filter(owed => owed.due <= today) {
    books.cash[owed.currency] = narrow(i128(books.settled(owed.currency)) - owed.amount)
  }

  books.receivables.retain(owed => arrival(owed.due) > today)
  books.payables.retain(owed => owed.due > today)
}

// Pays the pensions whose pay day has come.
pub fn pay_pensions(mandate: Mandate, today: Date, edit books: Books) {
  var unpaid = List<Pension>()
  for pension in replace(edit books.pensions, []) {
    if pension.amount > 0 and mandate.calendar.pay_day(pension.due) <= today {
      books.cash[francs] = narrow(i128(books.settled(francs)) - pension.amount)
    } else {
      unpaid.push(pension)
    }
  }

  books.pensions = unpaid
}
