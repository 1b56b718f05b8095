// Funds in which a single minor unit matters, such as those that count bonds by their face value.

import sim
import ./fund { Fund }
import /pacer { forecast }
import /src/mandate { Asset, Mandate }
import /src/money { Quote }
import /src/samples { daily, day, flat_market, mix, opening }

test "dollar bonds at par aren't bought and sold in turn for ever" {
  var mandate = mix([("a", daily("USD", 7340)), ("b", daily("USD", 2560))], reserve: 1_000_000_00)
  mandate = Mandate { ..mandate, cash_weight: 100, min_conversion: 10_000_00 }
  var market = flat_market(mandate, day(1, 4))
  for id, _ in mandate.assets { market.prices[id] = 1 }
  market.rates["USD"] = 0.8812

  books = opening([("CHF", 2_000_000_00)], [("a", 79_177_108), ("b", 45_116_371)])
  expect forecast(mandate, market, books, day(1, 5), day(12, 31)).ending is :completes(_)
}

test "a reserve that lacks one Rappen doesn't sell a unit a day for nothing" {
  mandate = mix([("bonds", daily("CHF", 10_000))], reserve: 1000_00)
  var market = flat_market(mandate, day(1, 4))
  market.prices["bonds"] = 0.9999

  books = opening([("CHF", 500_00)], [("bonds", 123_456_789)])
  expect forecast(mandate, market, books, day(1, 5), day(12, 31)).ending == :stalls(day(1, 6))
}

const currencies: List<Text> = ["CHF", "USD", "JPY"]
const scale = 100_000_000

// A few minor units, or up to a hundred million.
fn some_money() -> Int { Sim.below(sim.one_of([4, 100, 100_000_000])) }

// A price or a rate that's 1, just under 1, or up to 3.
fn near_one() -> Quote {
  Quote.units(sim.one_of([scale, scale - 1 - Sim.below(10_000), 10_000 + Sim.below(3 * scale)]))
}

fn Fund.in_minor_units() -> Fund {
  var mandate = mix([], reserve: some_money()), books = opening([], [])
  var market = flat_market(mandate, day(1, 4))
  mandate.cash_weight = sim.one_of([0, 100])
  mandate.tolerance = sim.one_of([0, 500])
  mandate.min_conversion = some_money() / 100

  var weight_left = 10_000 - mandate.cash_weight
  for number in reverse 0..1 + Sim.below(3) {
    weight = if number == 0 { weight_left } else { sim.one_of([0, Sim.below(weight_left + 1)]) }
    weight_left -= weight
    mandate.assets["{number}"] = Asset { currency: sim.one_of(currencies), weight }
    market.prices["{number}"] = near_one()
    books.holdings["{number}"] = some_money()
  }

  for currency in currencies {
    books.cash[currency] = some_money() * sim.one_of([1, -1])
    if currency != "CHF" { market.rates[currency] = near_one() }
  }

  Fund { mandate, market, books }
}

test "at steady prices, every transition ends" (_seed: u8) {
  var fund = Fund.in_minor_units()
  expect fund.run_to_end(most_runs: 100).status is :complete | :stalled
}

// Returns whether some holding is over its target by a sale that would bring something.
fn Fund.could_sell(edit self) -> Bool {
  @run_day().holdings.any((id, holding) => {
    price = i128(@market.prices[id].units)
    excess = ((@books.holdings[id] * price - i128(holding.target) * scale) / price) * price
    excess >= scale
  })
}

test "a fund that's on its mix stalls only if it has nothing to sell, however little it lacks" (
  _seed: u8,
) {
  var fund = Fund.in_minor_units()
  _ = fund.run_to_end(most_runs: 100)

  // Prices move within the tolerance, and the bank books a few minor units.
  for id in fund.market.prices.keys() {
    fund.market.prices[id] = Quote.units(fund.market.prices[id].units * (99 + Sim.below(3)) / 100)
  }

  fund.books.payables = []
  for currency in currencies { fund.books.cash[currency] = Sim.below(7) - 3 }
  fund.books.cash["CHF"] += fund.mandate.pension_reserve
  if fund.run_to_end(most_runs: 100).status is :stalled { expect not fund.could_sell() }
}

// No trade gains anything, so a target that rose could only undo a sale.
test "at steady prices, no target ever rises" (days: u8) {
  var fund = Fund.in_minor_units()
  var before = fund.run_day()
  for _ in 0..=days % 16 {
    after = fund.run_day()
    expect after.holdings.all((id, holding) => holding.target <= before.holdings[id].target)
    before = after
  }
}
