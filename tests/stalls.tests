// A fund is only told that it has stalled if the cash that it needs can't be had.

import /pacer { forecast, release }
import /src/books { Books }
import /src/mandate { Asset, Mandate }
import /src/market { Market }
import /src/order { Trade }
import /src/outlook { Forecast }
import /src/samples { buy, daily, day, flat_market, mix, monthly, opening, owed }

// Every asset costs 100.00, and every currency is worth a franc.
fn at_par(mandate: Mandate) -> Market {
  var market = flat_market(mandate, day(1, 4))
  for id, _ in mandate.assets { market.prices[id] = 100_00 }
  for currency in market.rates.keys() { market.rates[currency] = 1 }
  market
}

fn outlook_for(mandate: Mandate, books: Books) -> Forecast {
  forecast(mandate, at_par(mandate), books, day(1, 5), day(12, 31))
}

fn trades(outlook: Forecast) -> List<Trade> {
  outlook.days.flat_map(entry => entry.orders.map(order => order.trade))
}

test "a fund that lacks only the headroom on its last unit is complete" {
  mandate = mix([("shares", Asset { ..daily("CHF", 10_000), headroom: 50 })])
  outlook = outlook_for(mandate, opening([("CHF", 1_000_000_00)], []))
  expect trades(outlook)
    == [buy("shares", 9950, "CHF", 999_975_00), buy("shares", 49, "CHF", 4924_50)]

  expect outlook.ending == :completes(day(1, 6))
}

test "that last unit is too small to order, unless cash for it is there or on its way" {
  shares = Asset { ..each(daily("CHF", 10_000), monthly("CHF", 10_000)), headroom: 50 }
  mandate = mix([("shares", shares)])
  market = Market { ..at_par(mandate), today: day(1, 20) }
  var books = opening([("CHF", 100_49)], [("shares", 9999)])
  ended = release(mandate, market, edit books)
  expect ended.status == :complete and ended.holdings["shares"].step == :too_small_to_order

  books.receivables = [owed("CHF", 1, day(1, 21))]
  waiting = release(mandate, market, edit books)
  expect waiting.status == :under_way and waiting.holdings["shares"].step == :awaits_cash

  books = opening([("CHF", 100_50)], [("shares", 9999)])
  expect release(mandate, market, edit books).orders[0].trade == buy("shares", 1, "CHF", 100_50)
}

test "a gap that would pay for a unit and its headroom is still a stall" {
  mandate = mix([
    ("gold", Asset { ..daily("CHF", 5000), lot: 10 }),
    ("shares", Asset { ..daily("CHF", 5000), headroom: 50 }),
  ])

  cash = each(99, 100)
  outlook = outlook_for(mandate, opening([("CHF", cash)], [("gold", 51), ("shares", 49)]))
  expect outlook.ending == if cash == 99 { :completes(day(1, 4)) } else { :stalls(day(1, 4)) }
}
