// Runs generated funds through whole transitions, with moving prices, an unreliable broker and
// pensions to pay. The checks use their own arithmetic, and none of the library's.

import sim
import time { Date }
import /pacer { record, release }
import /src/batch { Batch, Deficit, Status }
import /src/books { Books, Event, Pension }
import /src/calendar { Dealing }
import /src/mandate { Asset, Mandate }
import /src/market { Market }
import /src/money { Quote }
import /src/order { Order }
import /src/reports { Report }
import /src/samples { day, flat_market, mix, opening }

const currencies: List<Text> = ["CHF", "USD", "EUR"]
const scale = 100_000_000

type World {
  mandate: Mandate,
  market: Market,
  books: Books,
  reports_made: Size = 0,
  // What pensions have taken from the reserve since it was last full.
  reserve_used: Int = 0,
}

fn chance(percent: Int) -> Bool { Sim.below(100) < percent }

fn random_asset(weight: Int) -> Asset {
  dealing = if chance(35) {
    Dealing.monthly(1 + Sim.below(31), u16(Sim.below(25)))
  } else {
    Dealing.daily
  }

  Asset {
    currency: currencies[Sim.below(3)],
    weight,
    dealing,
    settlement_days: u16(Sim.below(8)),
    lot: 1 + Sim.below(10),
    min_order: Sim.below(50_000),
    headroom: Sim.below(200),
  }
}

fn World.new() -> World {
  var mandate = mix([], reserve: Sim.below(100_000_000))
  var books = opening([], [])
  var percent_left = 100
  for number in 0..2 + Sim.below(5) {
    percent = if chance(25) { 0 } else { Sim.below(percent_left + 1) }
    percent_left -= percent
    mandate.assets["{number}"] = random_asset(percent * 100)
    if number == 0 or chance(50) {
      books.holdings["{number}"] = 1_000_000 + Sim.below(9_000_000)
    }
  }

  if chance(30) {
    mandate.cash_weight = percent_left * 100
  } else {
    mandate.assets["rest"] = random_asset(percent_left * 100)
  }

  // Some funds have their mix already, and only need to raise cash or invest it.
  if chance(10) {
    mandate = mix([("0", random_asset(10_000))], mandate.pension_reserve)
    books.holdings.retain((id, _) => id == "0")
  }

  mandate.tolerance = 200
  mandate.min_conversion = Sim.below(50_000)
  mandate.calendar.holidays = [day(3, 26), day(3, 29)]
  for currency in currencies { books.cash[currency] = Sim.below(200_000_000) - 20_000_000 }

  var market = flat_market(mandate, day(1, 1 + Sim.below(31)))
  for id, _ in mandate.assets {
    market.prices[id] = Quote.units(1000 * scale + Sim.below(1000 * scale))
  }

  World { mandate, market, books }
}

fn World.day_in(self, days: Int) -> Date {
  @market.today.plus_days(days) else panic("the calendar ended")
}

// Some are overdue or out of view, and together they may be more than the fund has.
fn World.schedule_pensions(edit self) {
  @mandate.look_ahead_days = sim.one_of([90, Sim.below(10), Sim.below(120)])
  largest = Int(@mix_value()) / sim.one_of([2, 30, 1000])
  for number in 0..1 + Sim.below(6) {
    amount = if chance(10) { 0 } else { Sim.below(largest + 1) }
    due = @day_in(Sim.below(sim.one_of([20, 130])) - 5)
    @books.pensions.push(Pension { reference: "pension {number}", amount, due })
  }
}

fn World.move_prices(edit self) {
  for id in @market.prices.keys() { @market.prices[id] = moved(@market.prices[id]) }
  for currency in @market.rates.keys() { @market.rates[currency] = moved(@market.rates[currency]) }
}

fn moved(quote: Quote) -> Quote { Quote.units(quote.units * (980 + Sim.below(41)) / 1000) }

fn World.rate(self, currency: Str) -> Int {
  if currency == "CHF" { scale } else { @market.rates[currency].units }
}

fn World.value(self, id: Str, units: Int) -> Int {
  Int(i128(units) * @market.prices[id].units / scale)
}

fn World.in_francs(self, amount: Int, currency: Str) -> Int {
  Int((i128(amount) * @rate(currency)).floor_div(scale))
}

fn World.report(edit self, event: Event) {
  @reports_made += 1
  report = Report { reference: "{@reports_made}", event }
  record(@mandate, [report, report], edit @books)
}

// `trouble` is the chance in percent of each delay, lapse or partial result.
fn World.deal(edit self, trouble: Int) {
  for order in @books.open_orders.filter(order => order.deals <= @market.today) {
    if chance(trouble) { continue }
    whole = order.trade.quantity()
    quantity = if chance(trouble) { 1 + Sim.below(whole) } else { whole }
    amount = match order.trade {
      :sell(id, _) | :buy(id, _, _, _) => @value(id, quantity)
      :convert(from, to, _) => Int(i128(quantity) * @rate(from) / @rate(to) * 999 / 1000)
    }

    if chance(trouble) or (order.trade is :buy(_, _, _, max_cost) and amount > max_cost) {
      @report(Event.closed(order.id))
    } else {
      @report(Event.filled(order.id, quantity, amount, order.settles))
    }
  }
}

// The fund always pays on time, and before it's paid.
fn World.settle(edit self, trouble: Int) {
  for owed in @books.payables.filter(owed => owed.due <= @market.today) {
    @report(Event.paid(owed.reference, owed.amount))
    floor = if owed.currency == "CHF" { @mandate.pension_reserve - @reserve_used } else { 0 }
    if @books.cash[owed.currency] < floor { panic("a payment overdrew, or took the reserve") }
  }

  for owed in @books.receivables.filter(owed => owed.due <= @market.today) {
    if chance(2 * trouble) { continue }
    @report(
      Event.received(owed.reference, if chance(trouble) { owed.amount / 2 } else { owed.amount })
    )
  }
}

// Pensions come out of what's left of the reserve, whatever orders are open.
fn World.pay_pensions(edit self) {
  amount = Sim.below(max(@mandate.pension_reserve - @reserve_used, 0) + 1)
  @books.cash["CHF"] -= amount
  @reserve_used += amount
}

fn World.is_open_on(self, date: Date) -> Bool {
  date.weekday() < 6 and not @mandate.calendar.holidays.has(date)
}

fn World.pay_day(self, pension: Pension) -> Date {
  var date = pension.due
  while not @is_open_on(date) { date = date.plus_days(-1) else panic("the calendar ended") }
  date
}

// Scheduled pensions are paid whatever the account holds, but may be reported late or in parts.
fn World.pay_scheduled(edit self, trouble: Int) {
  for pension in @books.pensions.filter(pension => @pay_day(pension) <= @market.today) {
    if chance(trouble) { continue }
    amount = if chance(trouble) { pension.amount / 2 } else { pension.amount }
    @report(Event.pension_paid(pension.reference, amount))
    @reserve_used += min(amount, max(-@spare("CHF"), 0))
  }
}

fn World.in_view(self) -> List<Pension> {
  horizon = @day_in(@mandate.look_ahead_days)
  @books.pensions.filter(pension => pension.amount > 0 and @pay_day(pension) <= horizon)
}

// Returns the francs above the reserve on a day, with those that are owed before another.
fn World.francs_on(self, date: Date, owed_before: Date) -> Int {
  var francs = @spare("CHF")
  for owed in @books.receivables {
    if owed.currency == "CHF" and @market.today <= owed.due < owed_before { francs += owed.amount }
  }

  francs - @books.pensions.filter(each => @pay_day(each) <= date).sum(each => Int(each.amount))
}

fn World.deficits(self) -> List<Deficit> {
  var deficits = List<Deficit>()
  for pay_day in Set.of(@in_view().map(pension => @pay_day(pension))).keys().sorted() {
    francs = @francs_on(pay_day, owed_before: pay_day)
    if francs < 0 { deficits.push(Deficit { pay_day, amount: -francs }) }
  }

  deficits
}

// Returns whether neither what's owed nor the open orders will bring enough in time for a deficit.
fn World.lacks_francs_in_time(self) -> Bool {
  open_days = @day_in(1).through(@day_in(14)).filter(date => @is_open_on(date))
  arrival = ([@market.today] + open_days)[@mandate.conversion_days]
  day_after = arrival.plus_days(1) else panic("the calendar ended")
  for deficit in @deficits() {
    too_late = max(deficit.pay_day, day_after)
    var francs = @francs_on(deficit.pay_day, owed_before: too_late)
    for order in @books.open_orders.filter(order => @market.today <= order.settles < too_late) {
      if order.trade is :convert(from, "CHF", amount) { francs += @in_francs(amount, from) }
      if order.trade is :sell(id, units) and @mandate.assets[id].currency == "CHF" {
        francs += @value(id, units)
      }
    }

    if francs < 0 { return true }
  }

  false
}

// Returns whether a deficit could be met by a conversion or a sale today. A sale in francs that
// waits for a window or for room under a cap may be counted on before it's released.
fn World.neglects_deficit(self) -> Bool {
  if not @is_open_on(@market.today) or not @lacks_francs_in_time() { return false }
  unsold = @mandate.assets.filter((id, _) => @could_sell_more(id)).values()
  if unsold.any(asset => asset.currency == "CHF" and may_wait(asset)) { return false }
  unsold.any(asset => not may_wait(asset))
    or currencies.any(from => from != "CHF" and @in_francs(@spare(from), from) >= 2)
}

fn may_wait(asset: Asset) -> Bool { asset.dealing is not :daily or asset.cap is not none }

fn World.could_sell_more(self, id: Str) -> Bool {
  is_buying = @books.open_orders.any(order => order.trade is :buy(asset, _, _, _) and asset == id)
  units = if @mandate.assets[id].weight == 0 { 1 } else { @smallest_order(id) }
  not is_buying and not @is_barred(id) and @value(id, @units_once_filled(id) - units) >= @target(id)
}

fn World.spare(self, currency: Str) -> Int {
  var spare = @books.cash[currency]
  if currency == "CHF" { spare -= @mandate.pension_reserve }
  spare -= @books.payables.filter(owed => owed.currency == currency).sum(owed => Int(owed.amount))
  for order in @books.open_orders {
    if order.trade is :convert(from, _, amount) and from == currency { spare -= amount }
    if order.trade is :buy(_, _, paid_in, max_cost) and paid_in == currency { spare -= max_cost }
  }

  spare
}

// Once nothing is awaited, every pension in view has to be paid from the cash in hand.
fn World.spare_at_end(self, currency: Str) -> Int {
  @spare(currency) - if currency == "CHF" { @total_in_view() } else { 0 }
}

fn World.total_in_view(self) -> Int { @in_view().sum(pension => Int(pension.amount)) }

fn World.is_short(self) -> Bool { currencies.any(currency => @spare_at_end(currency) < 0) }

fn World.mix_value(self) -> i128 {
  var exact: i128 = 0
  for held, units in @books.holdings {
    exact += i128(@value(held, units)) * @rate(@mandate.assets[held].currency)
  }

  for currency, amount in @books.cash { exact += i128(amount) * @rate(currency) }
  for owed in @books.receivables { exact += i128(owed.amount) * @rate(owed.currency) }
  for owed in @books.payables { exact -= i128(owed.amount) * @rate(owed.currency) }
  max(exact.floor_div(scale) - @mandate.pension_reserve - @total_in_view(), 0)
}

fn World.target(self, id: Str) -> Int {
  asset = @mandate.assets[id]
  Int(@mix_value() * asset.weight / 10_000 * scale / @rate(asset.currency))
}

fn World.units_once_filled(self, id: Str) -> Int {
  var units: Int = @books.holdings.get(id) else 0
  for order in @books.open_orders {
    if order.trade is :sell(asset, sold) and asset == id { units -= sold }
    if order.trade is :buy(asset, bought, _, _) and asset == id { units += bought }
  }

  units
}

fn World.value_once_filled(self, id: Str) -> Int { @value(id, @units_once_filled(id)) }

fn World.smallest_order(self, id: Str) -> Int {
  asset = @mandate.assets[id]
  lots = i128(asset.min_order) * scale / @market.prices[id].units / asset.lot
  var units = Int(max(lots, 1)) * asset.lot
  while @value(id, units) < asset.min_order { units += asset.lot }
  units
}

fn World.smallest_limit(self, id: Str) -> Int {
  price = i128(@market.prices[id].units) * (10_000 + @mandate.assets[id].headroom) / 10_000
  Int((price * @smallest_order(id) + scale - 1) / scale)
}

fn World.could_sell(self, id: Str) -> Bool {
  units = if @mandate.assets[id].weight == 0 { 1 } else { @smallest_order(id) }
  @value(id, (@books.holdings.get(id) else 0) - units) >= @target(id)
}

fn World.gap(self, id: Str) -> Int { @target(id) - @value_once_filled(id) }

fn World.is_near(self, id: Str) -> Bool {
  @gap(id).abs() <= @target(id) * @mandate.tolerance / 10_000
}

fn World.gives_notice(self, id: Str, order: Order) -> Bool {
  open_days = @market.today.through(order.deals)
    .filter(date => date.weekday() < 6 and not @mandate.calendar.holidays.has(date))

  if open_days.first() != @market.today { return false }
  match @mandate.assets[id].dealing {
    :daily => open_days.size == 1
    :monthly(_, notice) => notice < open_days.size <= notice + 1 + @mandate.calendar.lead_days
  }
}

// Returns whether another order for it would be made, given the cash.
fn World.is_still_to_buy(self, id: Str) -> Bool {
  units = i128(@units_once_filled(id)) + @smallest_order(id)
  not @is_near(id) and units * @market.prices[id].units <= i128(@target(id)) * scale
}

fn World.has_purchase_in(self, currency: Str) -> Bool {
  @mandate.assets.any((id, asset) => asset.currency == currency and @is_still_to_buy(id))
}

// Foreign cash that has no use would only be changed back.
fn World.has_use_for(self, currency: Str) -> Bool {
  currency == "CHF" or @spare(currency) < 0 or @has_purchase_in(currency)
}

fn World.fits_cap(self, id: Str, units: Int) -> Bool {
  cap = @mandate.assets[id].cap else return true
  i128(units) * @market.prices[id].units <= i128(cap) * scale
}

fn World.on_order(self, id: Str) -> Int {
  @books.open_orders.sum(order => {
    if order.trade is :sell(asset, units) | :buy(asset, units, _, _) and asset == id {
      Int(units)
    } else {
      0
    }
  })
}

// Returns whether its cap is less than any order that it could take.
fn World.is_barred(self, id: Str) -> Bool {
  asset = @mandate.assets[id]
  least = if asset.weight == 0 {
    min(asset.lot, @units_once_filled(id))
  } else {
    @smallest_order(id)
  }

  not @fits_cap(id, least)
}

fn World.is_proper(self, order: Order) -> Bool {
  match order.trade {
    :sell(id, _) => @value_once_filled(id) >= @target(id) and @gives_notice(id, order)
    :buy(id, _, _, _) => @value_once_filled(id) <= @target(id) and @gives_notice(id, order)
    :convert(from, to, amount) => from != to and amount > 0 and @has_use_for(to)
  }
}

fn World.run_day(edit self, trouble: Int) -> Batch {
  @settle(trouble)
  @pay_scheduled(trouble)
  if chance(trouble / 3) { @pay_pensions() }
  if @spare("CHF") >= 0 { @reserve_used = 0 }

  batch = release(@mandate, @market, edit @books)
  for order in batch.orders {
    if order.trade is :sell(id, _) | :buy(id, _, _, _) and not @fits_cap(id, @on_order(id)) {
      panic("an order takes an asset over its cap")
    }

    if not @is_proper(order) {
      panic("an order passes its target, is outside its window, or buys a currency that has no use")
    }
  }

  spends_francs =
    batch.orders.any(order => { order.trade is :buy(_, _, "CHF", _) | :convert("CHF", _, _) })

  if batch.deficits != @deficits() { panic("the deficits are wrong") }
  if spends_francs and batch.deficits != [] { panic("francs were spent that a pension needs") }
  if @neglects_deficit() { panic("cash that a deficit needs wasn't raised") }

  if batch.status is :complete | :stalled {
    for _, holding in batch.holdings {
      if holding.step is :awaits_window(_) { panic("a fund that has ended awaits a window") }
      if holding.step is :awaits_cash and batch.status is :complete {
        panic("a complete fund awaits cash")
      }
    }
  }

  @deal(trouble)
  batch
}

// Runs weeks of trouble, and then calm days until the transition ends. It stays on that day.
fn World.run_to_end(edit self, rough_days: u8, calm_days: Int = 365) -> Status {
  for _ in 0..rough_days % 64 {
    @move_prices()
    _ = @run_day(trouble: 30)
    @market.today = @day_in(1)
  }

  for _ in 1..calm_days {
    status = @run_day(trouble: 0).status
    if status is :complete | :stalled { return status }
    @market.today = @day_in(1)
  }

  panic("the transition didn't end within {calm_days} calm days")
}

test "no rule is broken through weeks of trouble, and the mix is then reached" (rough_days: u8) {
  set_time_limit(120s)
  var world = World.new()
  has_pensions = each(false, true)
  if has_pensions { world.schedule_pensions() }
  status = world.run_to_end(rough_days)

  // Cash may stay short only if any sale to raise it would pass a target.
  is_short = world.books.cash["CHF"] < world.mandate.pension_reserve + world.total_in_view()
    or world.books.cash.any((_, amount) => amount < 0)

  // Pensions can take so much of the fund that its tolerance is less than an order.
  lacks_cash = has_pensions and world.lacks_more_than_rounding()
  expect (status is :stalled) == (is_short or lacks_cash)
  if status is :stalled {
    expect not world.mandate.assets.keys().any(id => world.could_sell(id))
  }

  for id, _ in world.mandate.assets {
    gap = world.gap(id)
    expect gap.abs() <= world.target(id) / 50
      or (has_pensions and gap.abs() <= world.smallest_limit(id))
      or (lacks_cash and gap > 0)
  }
}

// Terms under which the mix can't always be reached, and funds so small that a lot matters.
fn World.vary_terms(edit self) {
  @mandate.tolerance = sim.one_of([0, Sim.below(20), Sim.below(1000)])
  @mandate.min_conversion = Sim.below(10.pow(Sim.below(10)))
  @mandate.conversion_days = u16(Sim.below(4))
  @mandate.calendar.lead_days = u16(Sim.below(6))
  for id in @mandate.assets.keys() {
    edit asset = @mandate.assets[id]
    if chance(30) { asset.headroom = 0 }
    if chance(50) { asset.min_order = 0 }
    if chance(20) { asset.lot *= 100 }
  }

  smaller = sim.one_of([1, 100, 10_000])
  @mandate.pension_reserve /= smaller
  @mandate.min_conversion /= smaller
  for id in @books.holdings.keys() { @books.holdings[id] /= smaller }
  for currency in currencies { @books.cash[currency] /= smaller }
}

// Makes the smallest orders so large that purchases are often held back.
fn World.raise_smallest_orders(edit self) {
  for id in @mandate.assets.keys() {
    @mandate.assets[id].min_order = Sim.below(@target(id) / 2 + 1)
  }
}

// Leaves one holding about an order short of its target, and puts the rest of the fund in cash.
fn World.skip_to_last_order(edit self) {
  id = sim.one_of(@mandate.assets.keys())
  @mandate.assets.retain((other, _) => other == id)
  @mandate.assets[id].weight = 5000
  @mandate.cash_weight = 5000
  units = @books.holdings.get(id) else 0
  @books.holdings = Map.of_pairs([(id, units)])

  room = @value(id, @smallest_order(id)) + Sim.below(@smallest_limit(id) / 50 + 1)
  total = 2 * @in_francs(@value(id, units) + room, @mandate.assets[id].currency)
  cash = total - @in_francs(@value(id, units), @mandate.assets[id].currency)
  kept_in = sim.one_of(currencies)
  for currency in currencies { @books.cash[currency] = 0 }
  @books.cash["CHF"] = @mandate.pension_reserve
  @books.cash[kept_in] += Int(i128(cash) * scale / @rate(kept_in))
}

// The gap is rounded up, so an order that it would pay for may still pass the target by a fraction.
fn World.has_room_to_buy(self, id: Str) -> Bool {
  units = i128(@books.holdings.get(id) else 0) + @smallest_order(id)
  @gap(id) >= @smallest_limit(id) and units * @market.prices[id].units <= i128(@target(id)) * scale
}

fn World.lacking(self) -> List<Text> {
  @mandate.assets.keys().filter(id => not @is_near(id) and @has_room_to_buy(id))
}

fn World.lacks_more_than_rounding(self) -> Bool {
  gaps = @lacking().sum(id => i128(@gap(id)) * @rate(@mandate.assets[id].currency))
  gaps * 10_000 > @mix_value() * scale
}

fn World.could_convert(self, from: Str, to: Str) -> Bool {
  spare = @spare_at_end(from)
  @in_francs(spare, from) >= @mandate.min_conversion and i128(spare) * @rate(from) >= 2 * @rate(to)
}

test "on any terms, a fund stalls only if no order would bring it nearer" (rough_days: u8) {
  set_time_limit(120s)
  var world = World.new()
  world.vary_terms()
  is_nearly_done = chance(20)
  if is_nearly_done {
    world.skip_to_last_order()
  } else if chance(50) {
    world.raise_smallest_orders()
  }

  if each(false, true) { world.schedule_pensions() }
  status = world.run_to_end(if is_nearly_done { 0 } else { rough_days })

  ids = world.mandate.assets.keys()
  lacking = world.lacking()
  expect (status is :stalled) == (world.is_short() or world.lacks_more_than_rounding())
  expect world.books.open_orders == [] and world.books.receivables == []
  for id in ids {
    expect not world.could_sell(id) or (status is :complete and world.is_near(id))
  }

  if status is :complete {
    expect currencies.all(from => world.has_use_for(from) or not world.could_convert(from, "CHF"))
  }

  needed = lacking.map(id => world.mandate.assets[id].currency)
  for at, id in lacking {
    expect world.spare_at_end(needed[at]) < world.smallest_limit(id)
    expect currencies.all(from => needed.has(from) or not world.could_convert(from, needed[at]))
  }
}

test "on the default terms, a large fund never stalls for rounding" (_seed: u8) {
  set_time_limit(120s)
  var world = World.new()
  world.mandate.tolerance = 0
  world.mandate.min_conversion = 0
  for id in world.mandate.assets.keys() {
    edit asset = world.mandate.assets[id]
    asset = Asset { ..asset, lot: 1, min_order: 0, headroom: 0 }
  }

  expect world.run_to_end(rough_days: 0) is :complete or world.is_short()
}

// Most assets get a cap that cuts their trade into a few parts, and some get one that bars it.
// They're sized without the reserve and pensions, since a mix that's next to nothing can grow many
// times.
fn World.set_caps(edit self) {
  var gross = copy self
  gross.mandate.pension_reserve = 0
  gross.books.pensions = []
  for currency in currencies {
    gross.books.cash[currency] = gross.books.cash[currency].abs()
  }

  for id in @mandate.assets.keys() {
    if chance(20) { continue }
    asset = @mandate.assets[id]
    parts = 1 + Sim.below(if asset.dealing is :daily { 20 } else { 3 })
    largest = max(gross.target(id), @value_once_filled(id))
    cap = if chance(5) { @value(id, asset.lot) / 10 } else { largest / parts }
    @mandate.assets[id].cap = cap
  }
}

fn World.with_any_terms() -> World {
  var world = World.new()
  if chance(70) { world.vary_terms() }
  if chance(30) { world.raise_smallest_orders() }
  if chance(50) { world.schedule_pensions() }
  world
}

fn World.needs_order(self, id: Str) -> Bool {
  is_to_sell = @could_sell(id) and (@mandate.assets[id].weight == 0 or not @is_near(id))
  is_to_sell or @is_still_to_buy(id)
}

test "with caps, no rule is broken, and a fund ends as near its mix as they let it" (
  rough_days: u8,
) {
  set_time_limit(120s)
  var world = World.with_any_terms()
  world.set_caps()
  status = world.run_to_end(rough_days, calm_days: 3 * 365)

  ids = world.mandate.assets.keys()
  is_barred = ids.any(id => world.is_barred(id) and world.needs_order(id))
  expect (status is :stalled) == (is_barred or world.is_short() or world.lacks_more_than_rounding())
  expect world.books.open_orders == [] and world.books.receivables == []
  for id in ids.filter(id => not world.is_barred(id)) {
    expect not world.could_sell(id) or world.is_near(id)
    if world.lacking().has(id) {
      expect world.spare_at_end(world.mandate.assets[id].currency) < world.smallest_limit(id)
    }
  }
}

test "with caps, a second run sells nothing more, and no sale is left awaiting cash" (days: u8) {
  set_time_limit(120s)
  var world = World.with_any_terms()
  world.set_caps()
  for _ in 0..days % 32 {
    world.move_prices()
    var books = copy world.books
    first = release(world.mandate, world.market, edit books)
    again = release(world.mandate, world.market, edit books)
    for order in first.orders {
      :sell(id, _) = order.trade else continue
      expect first.holdings[id].step == :on_order
      expect not again.orders.any(other => other.trade is :sell(asset, _) and asset == id)
    }

    _ = world.run_day(trouble: 30)
    world.market.today = world.day_in(1)
  }
}

test "a cap that's never reached changes no run" (days: u8) {
  set_time_limit(120s)
  var world = World.with_any_terms()
  var with_caps = copy world.mandate
  for id in with_caps.assets.keys() { with_caps.assets[id].cap = Int.max_value() }
  for _ in 0..days % 64 {
    world.move_prices()
    var books = copy world.books, same_books = copy world.books
    expect release(with_caps, world.market, edit books)
      == release(world.mandate, world.market, edit same_books)
    _ = world.run_day(trouble: 30)
    world.market.today = world.day_in(1)
  }
}
