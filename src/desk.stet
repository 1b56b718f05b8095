// The only place where orders are made. The rest of the library chooses what to ask for and in
// which order, but the desk sizes each order, so that no choice can break the fund's rules.

import time { Date }
import ./books { Books, total_in }
import ./calendar { BusinessDays, Dealing }
import ./caps
import ./dealing_rules { is_days_after, is_in_time, is_timely }
import ./mandate { Mandate }
import ./market { Market }
import ./money { AssetId, Currency, Money, Units, francs }
import ./order { Order, OrderId, Trade, cash_committed }
import ./pensions { Schedule }
import ./position { Position }
import ./problem { Problem }
import ./rules {
  bought, cash_after, fine_price, fits_cap, is_within_cap, on_order, fine_target, fine_value,
  has_unique_ids, is_sound, is_worth_ordering, may_spend, mix_value, reserve_in, sold,
}
import ./valuation

pub type Desk {
  pub readonly mandate: read Mandate,
  pub readonly market: read Market,
  pub readonly books: read Books,
  pub readonly investable: Money,
  pub readonly schedule: Schedule,
  // The books' open orders, and then those of this run.
  pub readonly orders: List<Order>,
}
  // Orders are only added.
  claim @orders.size >= @books.open_orders.size
  claim @orders[..@books.open_orders.size] == @books.open_orders
  // **Once only.** This run's ids carry on from the books'.
  claim has_unique_ids(@books)
  claim every at in @books.open_orders.size..@orders.size {
    @orders[at].id == @books.next_order_id + at - @books.open_orders.size
  }
  // **Pensions.** Francs are only spent if what the pay days need is left.
  claim @schedule.kept >= 0 and @schedule.is_true_to(@mandate, @market.today, @books)
  claim may_spend(@orders, "CHF") == may_spend(@books.open_orders, "CHF")
    or cash_after(@books, @orders, "CHF") >= @mandate.pension_reserve + @schedule.kept
  // **Settled cash.** **Pensions.** An account that was short already is left alone.
  claim every currency: Currency {
    may_spend(@orders, currency) == may_spend(@books.open_orders, currency)
      or cash_after(@books, @orders, currency) >= reserve_in(@mandate, currency)
  }
  claim every order in @orders[@books.open_orders.size..] {
    is_sound(@mandate, @market, order.trade)
  }
  // **Progress.**
  claim every order in @orders[@books.open_orders.size..] {
    is_worth_ordering(@mandate, @market, order.trade)
  }
  // A run only looks for shortfalls in the currencies that have a rate, since no other has one.
  claim every currency: Currency {
    rules.has_rate(@market, currency) or rules.uncommitted(@books, currency) == 0
  }
  // **Dealing days.**
  claim every order in @orders[@books.open_orders.size..] {
    is_timely(@mandate, @market.today, order)
  }
  // **Targets.** Prices may have moved against an earlier order, but nothing is added to it.
  claim @investable == mix_value(@mandate, @market, @books)
  claim every id, asset in @mandate.assets {
    sold(@orders, id) == sold(@books.open_orders, id)
      or fine_value(@market, @books, id, -sold(@orders, id))
        >= fine_target(@market, @investable, asset)
  }
  claim every id, asset in @mandate.assets {
    bought(@orders, id) == bought(@books.open_orders, id)
      or fine_value(@market, @books, id, bought(@orders, id))
        <= fine_target(@market, @investable, asset)
  }
  // **Caps.** Prices may have put earlier orders over a cap, but nothing is added to those.
  claim every id, asset in @mandate.assets {
    on_order(@orders, id) == on_order(@books.open_orders, id)
      or fits_cap(asset, on_order(@orders, id), fine_price(@market, id))
  }
  claim every order in @orders[@books.open_orders.size..] {
    is_within_cap(@mandate, @market, order.trade)
  }

pub fn Desk.new(mandate: Mandate, market: Market, books: Books) -> Desk {
  valuation.check_inputs(mandate, market, books)
  investable = valuation.investable(mandate, market, books)
  schedule = Schedule.new(mandate, market.today, books)
  Desk { mandate, market, books, investable, schedule, orders: books.open_orders }
}

// Returns the orders of this run.
pub fn Desk.released(self) -> [Order] { @orders[@books.open_orders.size..] }

pub fn Desk.next_id(self) -> OrderId {
  @books.next_order_id.checked_add(@released().size) else fail Problem.too_large
}

pub fn Desk.position(self, id: AssetId) -> Position {
  claim if succeeds {
    @mandate.assets.get(id) == result.asset
      and result.target * rules.fine == fine_target(@market, @investable, result.asset)
  }

  Position.new(id, @mandate, @investable, @market, @books, @orders)
}

// Returns the settled cash that's neither committed nor in the reserve, or negative for a
// shortfall.
pub fn Desk.above_reserve(self, currency: Currency) -> i128 {
  claim result == cash_after(@books, @orders, currency) - reserve_in(@mandate, currency)

  reserve = if currency == francs { @mandate.pension_reserve } else { 0 }
  committed = total_in(@books.payables, currency) + cash_committed(@orders, currency)
  @books.settled(currency) - committed - reserve
}

// Returns how much of that no pay day needs. It's negative if there's a shortfall or a deficit.
pub fn Desk.spendable(self, currency: Currency) -> i128 {
  @above_reserve(currency) - if currency == francs { @schedule.kept } else { 0 }
}

// Returns what would be left of that cash after all the pensions in view, if nothing came in.
pub fn Desk.after_pensions(self, currency: Currency) -> i128 {
  @above_reserve(currency) - if currency == francs { @schedule.total } else { 0 }
}

// Returns whether an order may go out today.
pub fn Desk.is_open(self, dealing: Dealing) -> Bool {
  @mandate.calendar.next_order_day(dealing, @market.today) == @market.today
}

// Returns the day on which a conversion that's released today would settle.
pub fn Desk.conversion_settles(self) -> Date {
  @mandate.calendar.days_after(@market.today, @mandate.conversion_days)
}

// Sells as many of some units as the target and the cap allow, if the asset takes orders today.
pub fn Desk.sell(edit self, id: AssetId, up_to: Units) {
  position = @position(id)
  asset = position.asset
  fit = caps.units_that_fit(position, position.on_order())
  most = min(min(position.units_to_sell(), fit), up_to)
  units = if asset.weight == 0 { most } else { position.orderable(most) }
  if units == 0 { return }
  prove fits_cap(asset, on_order(@orders, id) + units, fine_price(@market, id))
  prove fine_value(@market, @books, id, -sold(@orders, id) - units)
    >= fine_target(@market, @investable, asset)

  order = @ticket(Trade.sell(id, units), asset.dealing, asset.settlement_days) else return
  @orders.push(order)
}

// Buys as many of some units as the target, the cap and the cash allow, if the asset takes orders
// today. Returns how many that was.
pub fn Desk.buy(edit self, id: AssetId, up_to: Units) -> Units {
  position = @position(id)
  asset = position.asset
  covered = position.units_within(@spendable(asset.currency))
  fit = caps.units_that_fit(position, position.on_order())
  units = position.orderable(min(min(covered, fit), up_to))
  if units == 0 { return 0 }
  prove fits_cap(asset, on_order(@orders, id) + units, fine_price(@market, id))
  prove units * position.price.units <= covered * position.price.units
  prove fine_value(@market, @books, id, bought(@orders, id) + units)
    <= fine_target(@market, @investable, asset)
  prove units <= covered and position.fine_limit() >= position.price.units
  prove units * position.fine_limit() <= covered * position.fine_limit()

  trade = Trade.buy(id, units, asset.currency, position.max_cost(units))
  prove is_sound(@mandate, @market, trade)
  prove is_within_cap(@mandate, @market, trade)  // The proof takes a long search without it.
  order = @ticket(trade, asset.dealing, asset.settlement_days) else return 0
  @orders.push(order)
  units
}

// Converts as much of an amount as is spendable, if today is a business day.
pub fn Desk.convert(edit self, from: Currency, to: Currency, up_to: Money) {
  amount = min(@spendable(from), up_to)
  if amount <= 0 { return }
  order =
    @ticket(Trade.convert(from, to, Money(amount)), :daily, @mandate.conversion_days) else return
  @orders.push(order)
}

// Gives a trade its dates and the next id, or returns none if it can't go out today.
fn Desk.ticket(self, take trade: Trade, dealing: Dealing, settlement_days: BusinessDays) -> Order? {
  claim if succeeds and result is some(order) {
    is_in_time(@mandate.calendar, dealing, @market.today, order.deals)
      and is_days_after(@mandate.calendar, order.deals, settlement_days, order.settles)
      and order.trade == old trade
      and order.id == @books.next_order_id + @orders.size - @books.open_orders.size
  }

  if not @is_open(dealing) { return none }

  deals = @mandate.calendar.next_window(dealing, @market.today).deals
  settles = @mandate.calendar.days_after(deals, settlement_days)
  Order { id: @next_id(), trade, deals, settles }
}
