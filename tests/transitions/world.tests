// A fund on its way through a transition, and what can be said of it. This arithmetic is the tests'
// own, and calls none of the library's, so that a slip there can't hide itself.

import time { Date }
import /src/books { Books, Pension }
import /src/mandate { Mandate }
import /src/market { Market }

pub const currencies: List<Text> = ["CHF", "USD", "EUR"]
pub const scale = 100_000_000

pub data World {
  mandate: Mandate,
  market: Market,
  books: Books,
  reports_made: Size = 0,
  // What pensions have taken from the reserve since it was last full.
  reserve_used: Int = 0,
}

pub fn World.day_in(self, days: Int) -> Date {
  @market.today.plus_days(days) else panic("the calendar ended")
}

pub fn World.rate(self, currency: Str) -> Int {
  if currency == "CHF" { scale } else { @market.rates[currency].units }
}

pub fn World.value(self, id: Str, units: Int) -> Int {
  Int(i128(units) * @market.prices[id].units / scale)
}

pub fn World.in_francs(self, amount: Int, currency: Str) -> Int {
  Int((i128(amount) * @rate(currency)).floor_div(scale))
}

pub fn World.is_open_on(self, date: Date) -> Bool {
  date.weekday() < 6 and not @mandate.calendar.holidays.has(date)
}

pub fn World.pay_day(self, pension: Pension) -> Date {
  var date = pension.due
  while not @is_open_on(date) { date = date.plus_days(-1) else panic("the calendar ended") }
  date
}

pub fn World.in_view(self) -> List<Pension> {
  horizon = @day_in(@mandate.look_ahead_days)
  @books.pensions.filter(pension => pension.amount > 0 and @pay_day(pension) <= horizon)
}

pub fn World.spare(self, currency: Str) -> Int {
  var spare = @books.cash[currency]
  if currency == "CHF" { spare -= @mandate.pension_reserve }
  spare -= @books.payables.filter(owed => owed.currency == currency).sum(owed => Int(owed.amount))
  for order in @books.open_orders {
    if order.trade is :convert(from, _, amount) and from == currency { spare -= amount }
    if order.trade is :buy(_, _, paid_in, max_cost) and paid_in == currency { spare -= max_cost }
  }

  spare
}

// Once nothing is awaited, every pension in view has to be paid from the cash in hand.
pub fn World.spare_at_end(self, currency: Str) -> Int {
  @spare(currency) - if currency == "CHF" { @total_in_view() } else { 0 }
}

pub fn World.total_in_view(self) -> Int { @in_view().sum(pension => Int(pension.amount)) }

pub fn World.is_short(self) -> Bool { currencies.any(currency => @spare_at_end(currency) < 0) }

pub fn World.mix_value(self) -> i128 {
  var exact: i128 = 0
  for held, units in @books.holdings {
    exact += i128(@value(held, units)) * @rate(@mandate.assets[held].currency)
  }

  for currency, amount in @books.cash { exact += i128(amount) * @rate(currency) }
  for owed in @books.receivables { exact += i128(owed.amount) * @rate(owed.currency) }
  for owed in @books.payables { exact -= i128(owed.amount) * @rate(owed.currency) }
  max(exact.floor_div(scale) - @mandate.pension_reserve - @total_in_view(), 0)
}

pub fn World.target(self, id: Str) -> Int {
  asset = @mandate.assets[id]
  Int(@mix_value() * asset.weight / 10_000 * scale / @rate(asset.currency))
}

pub fn World.units_once_filled(self, id: Str) -> Int {
  var units: Int = @books.holdings.get(id) else 0
  for order in @books.open_orders {
    if order.trade is :sell(asset, sold) and asset == id { units -= sold }
    if order.trade is :buy(asset, bought, _, _) and asset == id { units += bought }
  }

  units
}

pub fn World.value_once_filled(self, id: Str) -> Int { @value(id, @units_once_filled(id)) }

pub fn World.smallest_order(self, id: Str) -> Int {
  asset = @mandate.assets[id]
  lots = i128(asset.min_order) * scale / @market.prices[id].units / asset.lot
  var units = Int(max(lots, 1)) * asset.lot
  while @value(id, units) < asset.min_order { units += asset.lot }
  units
}

pub fn World.smallest_limit(self, id: Str) -> Int {
  price = i128(@market.prices[id].units) * (10_000 + @mandate.assets[id].headroom) / 10_000
  Int((price * @smallest_order(id) + scale - 1) / scale)
}

pub fn World.could_sell(self, id: Str) -> Bool {
  units = if @mandate.assets[id].weight == 0 { 1 } else { @smallest_order(id) }
  @value(id, (@books.holdings.get(id) else 0) - units) >= @target(id)
}

pub fn World.gap(self, id: Str) -> Int { @target(id) - @value_once_filled(id) }

pub fn World.is_near(self, id: Str) -> Bool {
  @gap(id).abs() <= @target(id) * @mandate.tolerance / 10_000
}

// Returns whether another order for it would be made, given the cash.
pub fn World.is_still_to_buy(self, id: Str) -> Bool {
  units = i128(@units_once_filled(id)) + @smallest_order(id)
  not @is_near(id) and units * @market.prices[id].units <= i128(@target(id)) * scale
}

pub fn World.has_purchase_in(self, currency: Str) -> Bool {
  @mandate.assets.any((id, asset) => asset.currency == currency and @is_still_to_buy(id))
}

// Foreign cash that has no use would only be changed back.
pub fn World.has_use_for(self, currency: Str) -> Bool {
  currency == "CHF" or @spare(currency) < 0 or @has_purchase_in(currency)
}

pub fn World.fits_cap(self, id: Str, units: Int) -> Bool {
  cap = @mandate.assets[id].cap else return true
  i128(units) * @market.prices[id].units <= i128(cap) * scale
}

// Returns whether its cap is less than any order that it could take.
pub fn World.is_barred(self, id: Str) -> Bool {
  asset = @mandate.assets[id]
  least = if asset.weight == 0 {
    min(asset.lot, @units_once_filled(id))
  } else {
    @smallest_order(id)
  }

  not @fits_cap(id, least)
}

// The gap is rounded up, so an order that it would pay for may still pass the target by a fraction.
pub fn World.has_room_to_buy(self, id: Str) -> Bool {
  units = i128(@books.holdings.get(id) else 0) + @smallest_order(id)
  @gap(id) >= @smallest_limit(id) and units * @market.prices[id].units <= i128(@target(id)) * scale
}

pub fn World.lacking(self) -> List<Text> {
  @mandate.assets.keys().filter(id => not @is_near(id) and @has_room_to_buy(id))
}

pub fn World.lacks_more_than_rounding(self) -> Bool {
  gaps = @lacking().sum(id => i128(@gap(id)) * @rate(@mandate.assets[id].currency))
  gaps * 10_000 > @mix_value() * scale
}

pub fn World.could_convert(self, from: Str, to: Str) -> Bool {
  spare = @spare_at_end(from)
  @in_francs(spare, from) >= @mandate.min_conversion and i128(spare) * @rate(from) >= 2 * @rate(to)
}

pub fn World.needs_order(self, id: Str) -> Bool {
  is_to_sell = @could_sell(id) and (@mandate.assets[id].weight == 0 or not @is_near(id))
  is_to_sell or @is_still_to_buy(id)
}
