// Runs generated funds through whole transitions, with moving prices and an unreliable broker. The
// checks use their own arithmetic, and none of the library's.

import sim
import /pacer { record, release }
import /src/batch { Batch, Status }
import /src/books { Books, Event }
import /src/calendar { Dealing }
import /src/mandate { Asset, Mandate }
import /src/market { Market }
import /src/money { Quote }
import /src/order { Order }
import /src/reports { Report }
import /src/samples { day, flat_market, mix, opening }

const currencies: List<Text> = ["CHF", "USD", "EUR"]
const scale = 100_000_000

type World { mandate: Mandate, market: Market, books: Books, reports_made: Size = 0 }

fn chance(percent: Int) -> Bool { Sim.below(100) < percent }

fn random_asset(weight: Int) -> Asset {
  dealing = if chance(35) {
    Dealing.monthly(1 + Sim.below(31), u16(Sim.below(25)))
  } else {
    Dealing.daily
  }

  Asset {
    currency: currencies[Sim.below(3)],
    weight,
    dealing,
    settlement_days: u16(Sim.below(8)),
    lot: 1 + Sim.below(10),
    min_order: Sim.below(50_000),
    headroom: Sim.below(200),
  }
}

fn World.new() -> World {
  var mandate = mix([], reserve: Sim.below(100_000_000))
  var books = opening([], [])
  var percent_left = 100
  for number in 0..2 + Sim.below(5) {
    percent = if chance(25) { 0 } else { Sim.below(percent_left + 1) }
    percent_left -= percent
    mandate.assets["{number}"] = random_asset(percent * 100)
    if number == 0 or chance(50) {
      books.holdings["{number}"] = 1_000_000 + Sim.below(9_000_000)
    }
  }

  if chance(30) {
    mandate.cash_weight = percent_left * 100
  } else {
    mandate.assets["rest"] = random_asset(percent_left * 100)
  }

  // Some funds have their mix already, and only need to raise cash or invest it.
  if chance(10) {
    mandate = mix([("0", random_asset(10_000))], mandate.pension_reserve)
    books.holdings.retain((id, _) => id == "0")
  }

  mandate.tolerance = 200
  mandate.min_conversion = Sim.below(50_000)
  mandate.calendar.holidays = [day(3, 26), day(3, 29)]
  for currency in currencies { books.cash[currency] = Sim.below(200_000_000) - 20_000_000 }

  var market = flat_market(mandate, day(1, 1 + Sim.below(31)))
  for id, _ in mandate.assets {
    market.prices[id] = Quote.units(1000 * scale + Sim.below(1000 * scale))
  }

  World { mandate, market, books }
}

fn World.move_prices(edit self) {
  for id in @market.prices.keys() { @market.prices[id] = moved(@market.prices[id]) }
  for currency in @market.rates.keys() { @market.rates[currency] = moved(@market.rates[currency]) }
}

fn moved(quote: Quote) -> Quote { Quote.units(quote.units * (980 + Sim.below(41)) / 1000) }

fn World.rate(self, currency: Str) -> Int {
  if currency == "CHF" { scale } else { @market.rates[currency].units }
}

fn World.value(self, id: Str, units: Int) -> Int {
  Int(i128(units) * @market.prices[id].units / scale)
}

fn World.in_francs(self, amount: Int, currency: Str) -> Int {
  Int((i128(amount) * @rate(currency)).floor_div(scale))
}

fn World.report(edit self, event: Event) {
  @reports_made += 1
  report = Report { reference: "{@reports_made}", event }
  record(@mandate, [report, report], edit @books)
}

// `trouble` is the chance in percent of each delay, lapse or partial result.
fn World.deal(edit self, trouble: Int) {
  for order in @books.open_orders.filter(order => order.deals <= @market.today) {
    if chance(trouble) { continue }
    whole = order.trade.quantity()
    quantity = if chance(trouble) { 1 + Sim.below(whole) } else { whole }
    amount = match order.trade {
      :sell(id, _) | :buy(id, _, _, _) => @value(id, quantity)
      :convert(from, to, _) => Int(i128(quantity) * @rate(from) / @rate(to) * 999 / 1000)
    }

    if chance(trouble) or (order.trade is :buy(_, _, _, max_cost) and amount > max_cost) {
      @report(Event.closed(order.id))
    } else {
      @report(Event.filled(order.id, quantity, amount, order.settles))
    }
  }
}

// The fund always pays on time, and before it's paid.
fn World.settle(edit self, trouble: Int) {
  for owed in @books.payables.filter(owed => owed.due <= @market.today) {
    @report(Event.paid(owed.reference, owed.amount))
    floor = if owed.currency == "CHF" { @mandate.pension_reserve } else { 0 }
    if @books.cash[owed.currency] < floor { panic("a payment overdrew, or took the reserve") }
  }

  for owed in @books.receivables.filter(owed => owed.due <= @market.today) {
    if chance(2 * trouble) { continue }
    @report(
      Event.received(owed.reference, if chance(trouble) { owed.amount / 2 } else { owed.amount })
    )
  }
}

fn World.target(self, id: Str) -> Int {
  var total = -@mandate.pension_reserve
  for held, units in @books.holdings {
    total += @in_francs(@value(held, units), @mandate.assets[held].currency)
  }

  for currency, amount in @books.cash { total += @in_francs(amount, currency) }
  total += @books.receivables.sum(owed => @in_francs(owed.amount, owed.currency))
  total -= @books.payables.sum(owed => @in_francs(owed.amount, owed.currency))
  asset = @mandate.assets[id]
  Int(i128(total) * asset.weight / 10_000 * scale / @rate(asset.currency))
}

fn World.value_once_filled(self, id: Str) -> Int {
  var units: Int = @books.holdings.get(id) else 0
  for order in @books.open_orders {
    if order.trade is :sell(asset, sold) and asset == id { units -= sold }
    if order.trade is :buy(asset, bought, _, _) and asset == id { units += bought }
  }

  @value(id, units)
}

fn World.could_sell(self, id: Str) -> Bool {
  asset = @mandate.assets[id]
  var units: Int = asset.lot
  while @value(id, units) < asset.min_order { units += asset.lot }
  @value(id, (@books.holdings.get(id) else 0) - units) >= @target(id)
}

fn World.gives_notice(self, id: Str, order: Order) -> Bool {
  open_days = @market.today.through(order.deals)
    .filter(date => date.weekday() < 6 and not @mandate.calendar.holidays.has(date))

  if open_days.first() != @market.today { return false }
  match @mandate.assets[id].dealing {
    :daily => open_days.size == 1
    :monthly(_, notice) => notice < open_days.size <= notice + 3
  }
}

fn World.is_proper(self, order: Order) -> Bool {
  match order.trade {
    :sell(id, _) => @value_once_filled(id) >= @target(id) and @gives_notice(id, order)
    :buy(id, _, _, _) => @value_once_filled(id) <= @target(id) and @gives_notice(id, order)
    :convert(from, to, amount) => from != to and amount > 0
  }
}

fn World.run_day(edit self, trouble: Int) -> Batch {
  @settle(trouble)
  batch = release(@mandate, @market, edit @books)
  for order in batch.orders {
    if not @is_proper(order) {
      panic("an order passes its target, or is outside its window")
    }
  }

  @deal(trouble)
  @market.today = @market.today.plus_days(1) else panic("the calendar ended")
  batch
}

test "no rule is broken through weeks of trouble, and the mix is then reached" (rough_days: u8) {
  set_time_limit(120s)
  var world = World.new()
  for _ in 0..rough_days % 64 {
    world.move_prices()
    _ = world.run_day(trouble: 30)
  }

  var calm_days = 0, status = Status.under_way
  while status is :under_way | :closed {
    status = world.run_day(trouble: 0).status
    calm_days += 1
    expect calm_days < 365
  }

  // Cash may stay short only if any sale to raise it would pass a target.
  is_short = world.books.cash["CHF"] < world.mandate.pension_reserve
    or world.books.cash.any((_, amount) => amount < 0)
  expect (status is :stalled) == is_short
  if is_short {
    expect not world.mandate.assets.keys().any(id => world.could_sell(id))
  }

  for id, _ in world.mandate.assets {
    target = world.target(id)
    expect (world.value_once_filled(id) - target).abs() <= target / 50
  }
}
