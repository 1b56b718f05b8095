// Checks one run against the rules, by the world's own arithmetic.

import time { Date }
import ./world { World, currencies }
import /src/batch { Batch, Deficit }
import /src/mandate { Asset }
import /src/order { Order }

// Panics if the run broke a rule. The world's books have to be as the run left them.
pub fn check_run(world: World, batch: Batch) {
  for order in batch.orders {
    if order.trade is :sell(id, _) | :buy(id, _, _, _)
        and not world.fits_cap(id, world.on_order(id)) {
      panic("an order takes an asset over its cap")
    }

    if not world.is_proper(order) {
      panic("an order passes its target, is outside its window, or buys a currency that has no use")
    }
  }

  spends_francs =
    batch.orders.any(order => { order.trade is :buy(_, _, "CHF", _) | :convert("CHF", _, _) })

  if batch.deficits != world.deficits() { panic("the deficits are wrong") }
  if spends_francs and batch.deficits != [] { panic("francs were spent that a pension needs") }
  if world.neglects_deficit() { panic("cash that a deficit needs wasn't raised") }

  if batch.status is :complete | :stalled {
    for _, holding in batch.holdings {
      if holding.step is :awaits_window(_) { panic("a fund that has ended awaits a window") }
      if holding.step is :awaits_cash and batch.status is :complete {
        panic("a complete fund awaits cash")
      }
    }
  }
}

// Returns the francs above the reserve on a day, with those that are owed before another.
fn World.francs_on(self, date: Date, owed_before: Date) -> Int {
  var francs = @spare("CHF")
  for owed in @books.receivables {
    if owed.currency == "CHF" and @market.today <= owed.due < owed_before { francs += owed.amount }
  }

  francs - @books.pensions.filter(each => @pay_day(each) <= date).sum(each => Int(each.amount))
}

fn World.deficits(self) -> List<Deficit> {
  var deficits = List<Deficit>()
  for pay_day in Set.of(@in_view().map(pension => @pay_day(pension))).keys().sorted() {
    francs = @francs_on(pay_day, owed_before: pay_day)
    if francs < 0 { deficits.push(Deficit { pay_day, amount: -francs }) }
  }

  deficits
}

// Returns whether neither what's owed nor the open orders will bring enough in time for a deficit.
fn World.lacks_francs_in_time(self) -> Bool {
  open_days = @day_in(1).through(@day_in(14)).filter(date => @is_open_on(date))
  arrival = ([@market.today] + open_days)[@mandate.conversion_days]
  day_after = arrival.plus_days(1) else panic("the calendar ended")
  for deficit in @deficits() {
    too_late = max(deficit.pay_day, day_after)
    var francs = @francs_on(deficit.pay_day, owed_before: too_late)
    for order in @books.open_orders.filter(order => @market.today <= order.settles < too_late) {
      if order.trade is :convert(from, "CHF", amount) { francs += @in_francs(amount, from) }
      if order.trade is :sell(id, units) and @mandate.assets[id].currency == "CHF" {
        francs += @value(id, units)
      }
    }

    if francs < 0 { return true }
  }

  false
}

// Returns whether a deficit could be met by a conversion or a sale today. A sale in francs that
// waits for a window or for room under a cap may be counted on before it's released.
fn World.neglects_deficit(self) -> Bool {
  if not @is_open_on(@market.today) or not @lacks_francs_in_time() { return false }
  unsold = @mandate.assets.filter((id, _) => @could_sell_more(id)).values()
  if unsold.any(asset => asset.currency == "CHF" and may_wait(asset)) { return false }
  unsold.any(asset => not may_wait(asset))
    or currencies.any(from => from != "CHF" and @in_francs(@spare(from), from) >= 2)
}

fn may_wait(asset: Asset) -> Bool { asset.dealing is not :daily or asset.cap is not none }

fn World.could_sell_more(self, id: Str) -> Bool {
  is_buying = @books.open_orders.any(order => order.trade is :buy(asset, _, _, _) and asset == id)
  units = if @mandate.assets[id].weight == 0 { 1 } else { @smallest_order(id) }
  not is_buying and not @is_barred(id) and @value(id, @units_once_filled(id) - units) >= @target(id)
}

fn World.gives_notice(self, id: Str, order: Order) -> Bool {
  open_days = @market.today.through(order.deals)
    .filter(date => date.weekday() < 6 and not @mandate.calendar.holidays.has(date))

  if open_days.first() != @market.today { return false }
  match @mandate.assets[id].dealing {
    :daily => open_days.size == 1
    :monthly(_, notice) => notice < open_days.size <= notice + 1 + @mandate.calendar.lead_days
  }
}

fn World.on_order(self, id: Str) -> Int {
  @books.open_orders.sum(order => {
    if order.trade is :sell(asset, units) | :buy(asset, units, _, _) and asset == id {
      Int(units)
    } else {
      0
    }
  })
}

fn World.is_proper(self, order: Order) -> Bool {
  match order.trade {
    :sell(id, _) => @value_once_filled(id) >= @target(id) and @gives_notice(id, order)
    :buy(id, _, _, _) => @value_once_filled(id) <= @target(id) and @gives_notice(id, order)
    :convert(from, to, amount) => from != to and amount > 0 and @has_use_for(to)
  }
}
