// The only place where orders are made. The rest of the library chooses what to ask for and in
// which order, but the desk sizes each order, so that no choice can break the fund's rules.

import ./books { Books, total_in }
import ./calendar { BusinessDays, Dealing }
import ./mandate { Mandate }
import ./market { Market }
import ./money { AssetId, Currency, Money, francs }
import ./order { Order, OrderId, Trade, cash_committed }
import ./position { Position }
import ./problem { Problem }
import ./rules { cash_after, may_cost, may_spend, reserve_in }
import ./valuation

pub type Desk {
  pub readonly mandate: read Mandate,
  pub readonly market: read Market,
  pub readonly books: read Books,
  pub readonly investable: Money,
  // The books' open orders, and then those of this run.
  pub readonly orders: List<Order>,
  pub readonly next_id: OrderId,
}
  claim @orders.size >= @books.open_orders.size
  claim @orders[..@books.open_orders.size] == @books.open_orders
  claim every currency: Currency {
    may_spend(@orders, currency) == may_spend(@books.open_orders, currency)
      or cash_after(@books, @orders, currency) >= reserve_in(@mandate, currency)
  }

pub fn Desk.new(mandate: Mandate, market: Market, books: Books) -> Desk {
  valuation.check_inputs(mandate, market, books)
  investable = valuation.investable(mandate, market, books)
  Desk {
    mandate,
    market,
    books,
    investable,
    orders: books.open_orders,
    next_id: books.next_order_id,
  }
}

// Returns the orders of this run.
pub fn Desk.released(self) -> [Order] { @orders[@books.open_orders.size..] }

pub fn Desk.position(self, id: AssetId) -> Position {
  Position.new(id, @mandate, @investable, @market, @books, @orders)
}

// Returns the settled cash that's neither committed nor kept for pensions. It's negative if there's
// too little for those.
pub fn Desk.spendable(self, currency: Currency) -> i128 {
  claim result == cash_after(@books, @orders, currency) - reserve_in(@mandate, currency)

  reserve = if currency == francs { @mandate.pension_reserve } else { 0 }
  committed = total_in(@books.payables, currency) + cash_committed(@orders, currency)
  @books.settled(currency) - committed - reserve
}

// Returns whether an order may go out today.
pub fn Desk.is_open(self, dealing: Dealing) -> Bool {
  @mandate.calendar.next_order_day(dealing, @market.today) == @market.today
}

// Sells an asset down to its target, if it takes orders today.
pub fn Desk.sell(edit self, id: AssetId) {
  position = @position(id)
  units = position.units_to_sell()
  if units == 0 or not @is_open(position.asset.dealing) { return }
  @place(:sell(asset: id, units: units), position.asset.dealing, position.asset.settlement_days)
}

// Buys an asset up to its target, as far as the cash goes, if it takes orders today. It leaves
// `keeping` of the spendable cash alone.
pub fn Desk.buy(edit self, id: AssetId, keeping: Money) {
  position = @position(id)
  asset = position.asset
  units = position.units_within(@spendable(asset.currency) - keeping)
  if units == 0 or not @is_open(asset.dealing) { return }

  trade = Trade.buy(id, units, asset.currency, position.max_cost(units))
  @place(trade, asset.dealing, asset.settlement_days)
}

// Converts as much of an amount as is spendable, if today is a business day.
pub fn Desk.convert(edit self, from: Currency, to: Currency, up_to: Money) {
  amount = min(@spendable(from), up_to)
  if amount <= 0 or not @is_open(:daily) { return }
  @place(Trade.convert(from, to, Money(amount)), :daily, @mandate.conversion_days)
}

fn Desk.place(edit self, take trade: Trade, dealing: Dealing, settlement_days: BusinessDays) {
  proved require every currency: Currency {
    may_cost(trade, currency) == 0
      or may_cost(trade, currency)
        <= cash_after(@books, @orders, currency) - reserve_in(@mandate, currency)
  }

  deals = @mandate.calendar.next_window(dealing, @market.today).deals
  settles = @mandate.calendar.days_after(deals, settlement_days)
  id = @next_id
  @next_id = id.checked_add(1) else fail Problem.too_large
  @orders.push(Order { id, trade, deals, settles })
}
