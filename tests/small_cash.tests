// Cash that's too small to convert never takes the place of cash that can be converted.

import sim
import ./fund { Fund }
import /pacer { forecast, release }
import /src/books { Books }
import /src/mandate { Asset, Mandate }
import /src/market { Market }
import /src/order { Order }
import /src/samples {
  at_par, buy, convert, daily, day, foreseen, million, mix, opening, outlook_from, owed, schedule,
}

// The fund has just enough of the `large` currency for its property, and 90,000 of the `small`.
fn with_small_cash(large: Str, small: Str) -> (Mandate, Books) {
  property = Asset { ..daily("CHF", 1000), min_order: 5 * million }
  mandate = mix([("bonds", daily("CHF", 8800)), ("property", property)])
  books = opening([(large, 10_910_000_00), (small, 90_000_00)], [("bonds", 880_000)])
  (Mandate { ..mandate, cash_weight: 200, min_conversion: 100_000_00 }, books)
}

test "a few euros don't hold up a large purchase, nor do a few dollars" {
  (large, small) = each(("USD", "EUR"), ("EUR", "USD"))
  (mandate, start) = with_small_cash(large, small)
  books = Books { ..start, receivables: [owed(large, million, day(6, 1))] }
  expect schedule(foreseen(mandate, books))[..2] == [
    (day(1, 11), convert(large, "CHF", 10 * million)),
    (day(1, 13), buy("property", 100_000, "CHF", 10 * million)),
  ]
}

test "a few euros or dollars don't cost a monthly fund its cutoff" {
  (large, small) = each(("USD", "EUR"), ("EUR", "USD"))
  (start, opened) = with_small_cash(large, small)
  var mandate = copy start, books = copy opened
  mandate.assets["property"].dealing = :monthly(day: 29, notice: 5)
  mandate.assets["property"].min_order = 10 * million
  books.cash[large] += million
  expect schedule(outlook_from(day(1, 19), mandate, books))[..2] == [
    (day(1, 19), convert(large, "CHF", 10 * million)),
    (day(1, 21), buy("property", 100_000, "CHF", 10 * million)),
  ]
}

const smallest = 100_000_00

// The currencies are tried in the order of their rates, which a caller doesn't choose.
fn market_with(mandate: Mandate, currencies: [Text]) -> Market {
  var market = Market { ..at_par(mandate, day(1, 11)), rates: Map() }
  for currency in currencies { market.rates[currency] = 1 }
  market
}

// A fund of 200 million, with a few purchases that are each up to five smallest conversions.
fn small_purchases(currencies: [Text]) -> Mandate {
  var mandate = Mandate { ..mix([]), cash_weight: 10_000, min_conversion: smallest }
  for number in 0..1 + Sim.below(5) {
    var asset = daily(sim.one_of(currencies), 1 + Sim.below(sim.one_of([5, 25])))
    if Sim.below(2) == 0 { asset.dealing = :monthly(day: 25 + Sim.below(5), notice: 5) }
    mandate.assets["{number}"] = asset
    mandate.cash_weight -= asset.weight
  }

  mandate
}

fn converted_into(currency: Str, orders: [Order]) -> Int {
  orders.sum(order => if order.trade is :convert(_, to, amount) and to == currency {
    Int(amount)
  } else {
    0
  })
}

test "pounds that are too few to convert never make a conversion smaller by coming first" (
  _seed: u8,
) {
  set_time_limit(120s)
  var mandate = small_purchases(["CHF", "USD", "EUR"]), books = opening([], [])
  for id in mandate.assets.keys() {
    mandate.assets[id].min_order = mandate.assets[id].weight * Sim.below(20_000_00)
  }

  for currency in ["CHF", "USD", "EUR", "GBP"] {
    most = if currency == "GBP" { smallest / 2 } else { sim.one_of([1, smallest, 5 * smallest]) }
    books.cash[currency] = Sim.below(most)
    books.receivables.push(owed(currency, Sim.below(most), day(1, 12 + Sim.below(10))))
  }

  books.receivables.push(owed("USD", 200 * million, day(6, 1)))
  var first = Fund { mandate, market: market_with(mandate, ["GBP", "USD", "EUR"]), books }
  while first.market.today < day(1, 25) {
    var last = copy first
    last.market.rates = market_with(mandate, ["USD", "EUR", "GBP"]).rates
    orders = first.run_day().orders
    others = last.run_day().orders
    for currency in ["CHF", "USD", "EUR"] {
      expect converted_into(currency, orders) >= converted_into(currency, others)
    }
  }
}

test "a few pounds don't cost a fund its first call on cash, though more are to come" {
  property = Asset {
    ..daily("CHF", 10),
    dealing: :monthly(day: 29, notice: 5),
    min_order: 2 * smallest,
  }

  mandate = Mandate {
    ..mix([("property", property), ("shares", daily("EUR", 9990))]),
    min_conversion: smallest,
  }

  var books = opening([("GBP", 90_000_00), ("USD", million)], [])
  books.receivables = [owed("GBP", 50_000_00, day(1, 15)), owed("USD", 198_860_000_00, day(6, 1))]
  orders = release(mandate, market_with(mandate, ["GBP", "USD", "EUR"]), edit books).orders
  expect orders.map(order => order.trade)
    == [convert("USD", "CHF", 200_000_00), convert("USD", "EUR", 800_000_00)]
}

test "with dollars to spare, a purchase never waits for what's left of other cash" (_seed: u8) {
  set_time_limit(120s)
  mandate = small_purchases(["CHF", "EUR"])
  pounds = Sim.below(3 * smallest)
  var books = opening([("GBP", pounds), ("USD", 199 * million - pounds)], [])
  books.receivables = [owed("USD", million, day(6, 1))]
  orders = release(mandate, market_with(mandate, ["GBP", "USD", "EUR"]), edit books).orders
  for currency in ["CHF", "EUR"] {
    wanted = mandate.assets.values()
      .filter(asset => asset.currency == currency)
      .sum(asset => asset.weight * 20_000_00)
    lacking = wanted - converted_into(currency, orders)
    has_dollars = orders.any(order => order.trade is :convert("USD", to, _) and to == currency)

    // Only a rest that's too small for a conversion of its own may wait.
    expect 0 <= lacking < if has_dollars { 1 } else { smallest }
  }
}

test "currencies are converted in the order of their rates, even if that leaves too small a rest" {
  mandate = with_small_cash("EUR", "USD").0
  var books = opening([("EUR", 9_950_000_00), ("USD", 1_050_000_00)], [("bonds", 880_000)])
  books.receivables = [owed("USD", million, day(6, 1))]
  trades =
    schedule(forecast(mandate, market_with(mandate, ["EUR", "USD"]), books, day(6, 1), day(12, 31)))
  expect trades.filter(entry => entry.0 < day(2, 1))
    == [(day(1, 11), convert("EUR", "CHF", 9_950_000_00))]
  expect trades.filter(entry => entry.1 is :buy(_, _, _, _))
    == [(day(6, 1), buy("property", 99_500, "CHF", 9_950_000_00))]
}
