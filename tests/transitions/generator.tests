// Draws funds, with their terms, pensions and caps.

import sim
import ./world { World, currencies, scale }
import /src/books { Pension }
import /src/calendar { Dealing }
import /src/mandate { Asset }
import /src/money { Quote }
import /src/samples { day, flat_market, mix, opening }

pub fn chance(percent: Int) -> Bool { Sim.below(100) < percent }

fn some_asset(weight: Int) -> Asset {
  dealing = if chance(35) {
    Dealing.monthly(1 + Sim.below(31), u16(Sim.below(25)))
  } else {
    Dealing.daily
  }

  Asset {
    currency: currencies[Sim.below(3)],
    weight,
    dealing,
    settlement_days: u16(Sim.below(8)),
    lot: 1 + Sim.below(10),
    min_order: Sim.below(50_000),
    headroom: Sim.below(200),
  }
}

pub fn some_world() -> World {
  var mandate = mix([], reserve: Sim.below(100_000_000))
  var books = opening([], [])
  var percent_left = 100
  for number in 0..2 + Sim.below(5) {
    percent = if chance(25) { 0 } else { Sim.below(percent_left + 1) }
    percent_left -= percent
    mandate.assets["{number}"] = some_asset(percent * 100)
    if number == 0 or chance(50) {
      books.holdings["{number}"] = 1_000_000 + Sim.below(9_000_000)
    }
  }

  if chance(30) {
    mandate.cash_weight = percent_left * 100
  } else {
    mandate.assets["rest"] = some_asset(percent_left * 100)
  }

  // Some funds have their mix already, and only need to raise cash or invest it.
  if chance(10) {
    mandate = mix([("0", some_asset(10_000))], mandate.pension_reserve)
    books.holdings.retain((id, _) => id == "0")
  }

  mandate.tolerance = 200
  mandate.min_conversion = Sim.below(50_000)
  mandate.calendar.holidays = [day(3, 26), day(3, 29)]
  for currency in currencies { books.cash[currency] = Sim.below(200_000_000) - 20_000_000 }

  var market = flat_market(mandate, day(1, 1 + Sim.below(31)))
  for id, _ in mandate.assets {
    market.prices[id] = Quote.units(1000 * scale + Sim.below(1000 * scale))
  }

  World { mandate, market, books }
}

// Some are overdue or out of view, and together they may be more than the fund has.
pub fn schedule_pensions(edit world: World) {
  world.mandate.look_ahead_days = sim.one_of([90, Sim.below(10), Sim.below(120)])
  largest = Int(world.mix_value()) / sim.one_of([2, 30, 1000])
  for number in 0..1 + Sim.below(6) {
    amount = if chance(10) { 0 } else { Sim.below(largest + 1) }
    due = world.day_in(Sim.below(sim.one_of([20, 130])) - 5)
    world.books.pensions.push(Pension { reference: "pension {number}", amount, due })
  }
}

// Terms under which the mix can't always be reached, and funds so small that a lot matters.
pub fn vary_terms(edit world: World) {
  world.mandate.tolerance = sim.one_of([0, Sim.below(20), Sim.below(1000)])
  world.mandate.min_conversion = Sim.below(10.pow(Sim.below(10)))
  world.mandate.conversion_days = u16(Sim.below(4))
  world.mandate.calendar.lead_days = u16(Sim.below(6))
  for id in world.mandate.assets.keys() {
    edit asset = world.mandate.assets[id]
    if chance(30) { asset.headroom = 0 }
    if chance(50) { asset.min_order = 0 }
    if chance(20) { asset.lot *= 100 }
  }

  smaller = sim.one_of([1, 100, 10_000])
  world.mandate.pension_reserve /= smaller
  world.mandate.min_conversion /= smaller
  for id in world.books.holdings.keys() { world.books.holdings[id] /= smaller }
  for currency in currencies { world.books.cash[currency] /= smaller }
}

// Makes the smallest orders so large that purchases are often held back.
pub fn raise_smallest_orders(edit world: World) {
  for id in world.mandate.assets.keys() {
    world.mandate.assets[id].min_order = Sim.below(world.target(id) / 2 + 1)
  }
}

// Leaves one holding about an order short of its target, and puts the rest of the fund in cash.
pub fn skip_to_last_order(edit world: World) {
  id = sim.one_of(world.mandate.assets.keys())
  world.mandate.assets.retain((other, _) => other == id)
  world.mandate.assets[id].weight = 5000
  world.mandate.cash_weight = 5000
  units = world.books.holdings.get(id) else 0
  world.books.holdings = Map.of_pairs([(id, units)])

  room = world.value(id, world.smallest_order(id)) + Sim.below(world.smallest_limit(id) / 50 + 1)
  total = 2 * world.in_francs(world.value(id, units) + room, world.mandate.assets[id].currency)
  cash = total - world.in_francs(world.value(id, units), world.mandate.assets[id].currency)
  kept_in = sim.one_of(currencies)
  for currency in currencies { world.books.cash[currency] = 0 }
  world.books.cash["CHF"] = world.mandate.pension_reserve
  world.books.cash[kept_in] += Int(i128(cash) * scale / world.rate(kept_in))
}

pub fn world_with_any_terms() -> World {
  var world = some_world()
  if chance(70) { vary_terms(edit world) }
  if chance(30) { raise_smallest_orders(edit world) }
  if chance(50) { schedule_pensions(edit world) }
  world
}

// Most assets get a cap that cuts their trade into a few parts, and some get one that bars it.
// They're sized without the reserve and pensions, since a mix that's next to nothing can grow many
// times.
pub fn set_caps(edit world: World) {
  var gross = copy world
  gross.mandate.pension_reserve = 0
  gross.books.pensions = []
  for currency in currencies {
    gross.books.cash[currency] = gross.books.cash[currency].abs()
  }

  for id in world.mandate.assets.keys() {
    if chance(20) { continue }
    asset = world.mandate.assets[id]
    parts = 1 + Sim.below(if asset.dealing is :daily { 20 } else { 3 })
    largest = max(gross.target(id), world.value_once_filled(id))
    cap = if chance(5) { world.value(id, asset.lot) / 10 } else { largest / parts }
    world.mandate.assets[id].cap = cap
  }
}
