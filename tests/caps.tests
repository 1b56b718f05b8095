// A cap limits how much of an asset is on order at once.

import time { Date }
import ./fund { Fund }
import /pacer { release }
import /src/books { Books, Event }
import /src/mandate { Asset, Mandate }
import /src/money { Money }
import /src/order { Order }
import /src/outlook
import /src/samples {
  at_par, awaiting_june, bought, buy, capped, convert, daily, day, first_trades, foreseen, halves,
  million, mix, open, opening, pension, report, run_on, schedule, sell, trades,
}

fn in_cash(amount: Money) -> Books { opening([("CHF", amount)], []) }

fn leaving_bonds() -> (Mandate, Books) {
  (
    mix([("bonds", capped("CHF", 0, 10 * million)), ("shares", daily("CHF", 10_000))]),
    opening([], [("bonds", 250_000)]),
  )
}

test "a sale goes out a cap at a time, in runs and in a forecast" {
  (mandate, start) = leaving_bonds()
  expected = [
    (day(1, 11), sell("bonds", 100_000)),
    (day(1, 12), sell("bonds", 100_000)),
    (day(1, 13), sell("bonds", 50_000)),
    (day(1, 13), bought("shares", 100_000)),
    (day(1, 14), bought("shares", 100_000)),
    (day(1, 15), bought("shares", 50_000)),
  ]

  expect schedule(foreseen(mandate, start)) == expected
  expect foreseen(mandate, start).ending == :completes(day(1, 18))

  var fund = Fund.new(mandate, start)
  for today in [11, 12, 13, 14, 15, 18].map(number => day(1, number)) {
    batch = fund.run_day()
    expect trades(batch) == expected.filter(entry => entry.0 == today).map(entry => entry.1)
    expect batch.status == if today == day(1, 18) { :complete } else { :under_way }
  }
}

test "only what's filled makes room under a cap, even on the same day" {
  (mandate, start) = leaving_bonds()
  var books = copy start
  expect run_on(day(1, 11), mandate, edit books).holdings["bonds"].step == :on_order

  again = run_on(day(1, 11), mandate, edit books)
  expect again.orders == [] and again.holdings["bonds"].step == :on_order

  report(mandate, Event.filled(1, 30_000, 3 * million, day(1, 13)), edit books)
  expect trades(run_on(day(1, each(11, 12)), mandate, edit books)) == [sell("bonds", 30_000)]
}

test "an order that a rise in price puts over the cap stays, and the next is at the new price" {
  (mandate, start) = leaving_bonds()
  var books = copy start, market = at_par(mandate, day(1, 12))
  first = run_on(day(1, 11), mandate, edit books)
  market.prices["bonds"] = 125_00
  batch = release(mandate, market, edit books)
  expect batch.orders == [] and batch.holdings["bonds"].step == :on_order
  expect books.open_orders == first.orders

  report(mandate, Event.closed(1), edit books)
  expect trades(release(mandate, market, edit books)) == [sell("bonds", 80_000)]
}

test "a purchase is cut to whole lots" {
  mandate = mix([("fund", Asset { ..capped("CHF", 10_000, 10 * million), lot: 30_000 })])
  expect schedule(foreseen(mandate, in_cash(24 * million))) == [
    (day(1, 11), bought("fund", 90_000)),
    (day(1, 12), bought("fund", 90_000)),
    (day(1, 13), bought("fund", 60_000)),
  ]
}

test "exactly the cap is allowed, and headroom doesn't count" {
  less = each(0, 1)
  mandate = mix([("fund", Asset { ..capped("CHF", 10_000, 10 * million - less), headroom: 100 })])
  expect first_trades(mandate, in_cash(24 * million))
    == [buy("fund", 100_000 - less, "CHF", 10_100_000_00 - less * 101_00)]
}

test "an asset that leaves the mix is cut to whole lots of any worth, until its odd rest fits" {
  bonds = Asset { ..capped("CHF", 0, 10 * million), lot: 30_000, min_order: 20 * million }
  mandate = Mandate { ..mix([("bonds", bonds)]), cash_weight: 10_000 }
  expect schedule(foreseen(mandate, opening([], [("bonds", 185_001)])))
    == [(day(1, 11), sell("bonds", 90_000)), (day(1, 12), sell("bonds", 95_001))]
}

test "cash that a cut purchase leaves goes to the other purchases" {
  mandate = mix([("bonds", capped("CHF", 6000, 5 * million)), ("shares", daily("CHF", 4000))])
  forecast = foreseen(mandate, awaiting_june(12 * million, 18 * million))
  expect forecast.ending == :completes(day(6, 4))
  expect schedule(forecast) == [
    (day(1, 11), bought("bonds", 50_000)),
    (day(1, 11), bought("shares", 70_000)),
    (day(6, 1), bought("bonds", 50_000)),
    (day(6, 1), bought("shares", 50_000)),
    (day(6, 2), bought("bonds", 50_000)),
    (day(6, 3), bought("bonds", 30_000)),
  ]
}

test "conversions have no cap" {
  mandate = mix([("fund", capped("USD", 10_000, 10 * million))])
  expect schedule(foreseen(mandate, in_cash(25 * million))) == [
    (day(1, 11), convert("CHF", "USD", 25 * million)),
    (day(1, 13), bought("fund", 100_000, "USD")),
    (day(1, 14), bought("fund", 100_000, "USD")),
    (day(1, 15), bought("fund", 50_000, "USD")),
  ]
}

test "a holding that has come within its tolerance is left alone" {
  min_order = each(0, million)
  fund = Asset { ..capped("CHF", 10_000, 5 * million), min_order }
  forecast = foreseen(Mandate { ..mix([("fund", fund)]), tolerance: 500 }, in_cash(10_300_000_00))
  expect schedule(forecast) == [11, 12].map(number => (day(1, number), bought("fund", 50_000)))
  expect forecast.ending == :completes(day(1, 13))
}

test "the cap holds for a shortfall" {
  mandate = mix([("bonds", capped("CHF", 10_000, million))], reserve: 3 * million)
  expect schedule(foreseen(mandate, opening([], [("bonds", 100_000)])))
    == [11, 12, 13].map(number => (day(1, number), sell("bonds", 10_000)))
}

test "a purchase isn't held back if the cash covers all that the cap lets out" {
  fund = Asset { ..capped("CHF", 10_000, 5 * million), min_order: 5 * million }
  expect first_trades(mix([("fund", fund)]), awaiting_june(6 * million, 4 * million))
    == [bought("fund", 50_000)]
}

test "a purchase shows as on order if there's no room for a lot, and else awaits cash" {
  mandate = mix([("fund", Asset { ..capped("CHF", 10_000, 5 * million), lot: 10_000 })])
  units = each(40_000, 40_001)
  var books = awaiting_june(units * 100_00, 20 * million)
  open(edit books, bought("fund", units))
  expect run_on(day(1, 11), mandate, edit books).holdings["fund"].step
    == if units == 40_000 { :awaits_cash } else { :on_order }
}

// Terms under which no order fits a cap of a million.
fn barred(currency: Str, weight: Int) -> Asset {
  asset = capped(currency, weight, million)
  each(
    Asset { ..asset, cap: 0 },
    Asset { ..asset, cap: 99_99 },
    Asset { ..asset, lot: 10_001 },
    if weight == 0 {
      Asset { ..asset, lot: 20_000 }
    } else {
      Asset { ..asset, min_order: million + 1 }
    },
  )
}

test "nothing is held or converted for a purchase that its cap bars, and the fund then stalls" {
  fund = Asset { ..barred(each("CHF", "USD"), 5000), dealing: each(:daily, :monthly(29, 5)) }
  mandate = mix([("fund", fund), ("shares", daily("CHF", 5000))])
  forecast = foreseen(mandate, awaiting_june(5 * million, 5 * million))
  expect schedule(forecast) == [(day(1, 11), bought("shares", 50_000))]
  expect forecast.ending == :stalls(day(6, 1))
}

test "a sale that its cap bars isn't awaited" {
  weight = each(0, 5000)
  mandate = Mandate { ..mix([("bonds", barred("CHF", weight))]), cash_weight: 10_000 - weight }
  var books = opening([], [("bonds", 100_000)])
  batch = run_on(day(1, 11), mandate, edit books)
  expect batch.orders == [] and batch.status == :stalled
  expect batch.holdings["bonds"].step == :too_small_to_order
}

test "a cap that's too small doesn't matter to a holding that needs no order" {
  var mandate = mix([("bonds", barred("CHF", 5000)), ("gold", capped("CHF", 0, 0))])
  mandate = Mandate { ..mandate, cash_weight: 5000, tolerance: 500 }
  books = opening([("CHF", 100 * million)], [("bonds", each(950_000, 1_000_000, 1_050_000))])
  expect foreseen(mandate, books).ending == :completes(day(1, 11))
}

test "an odd lot that leaves the mix is sold if it fits a cap of less than a lot" {
  bonds = Asset { ..capped("CHF", 0, million), lot: 20_000 }
  mandate = Mandate { ..mix([("bonds", bonds)]), cash_weight: 10_000 }
  expect first_trades(mandate, opening([], [("bonds", 10_000)])) == [sell("bonds", 10_000)]
}

fn capped_property(currency: Str = "CHF") -> Mandate { halves(currency, cap: 3 * million) }

test "a monthly fund has first call on no more than its next order can use" {
  forecast = foreseen(capped_property(), awaiting_june(10 * million, 10 * million))
  expect forecast.ending == :completes(day(8, 31))
  expect schedule(forecast) == [
    (day(1, 11), bought("shares", 70_000)),
    (day(1, 20), bought("property", 30_000)),
    (day(6, 1), bought("shares", 30_000)),
    (day(6, 18), bought("property", 30_000)),
    (day(7, 20), bought("property", 30_000)),
    (day(8, 19), bought("property", 10_000)),
  ]
}

test "cash is held for a capped monthly order by the room that there will be at its cutoff" {
  // February's cutoff is the 19th, and there's 4 million to share out.
  (today, deals, settles, for_shares) = each(
    (day(1, 21), day(1, 29), day(2, 2), 30_000),
    (day(1, 25), day(1, 29), day(2, 2), 10_000),
    (day(1, 25), day(2, 18), day(2, 22), 10_000),
    (day(1, 25), day(2, 19), day(2, 23), 30_000),
    (day(2, 2), day(1, 29), day(2, 2), 10_000),
    (day(2, 3), day(1, 29), day(2, 2), 30_000),
  )

  var books = Books { ..awaiting_june(6 * million, 14 * million), next_order_id: 2 }
  books.open_orders = [Order { id: 1, trade: bought("property", 20_000), deals, settles }]
  expect trades(run_on(today, capped_property(), edit books)).last() == bought("shares", for_shares)
}

test "a monthly fund whose cap is full shows as on order, even between its windows" {
  var books = in_cash(20 * million)
  _ = run_on(day(1, 20), capped_property(), edit books)
  expect run_on(day(1, each(21, 25)), capped_property(), edit books).holdings["property"].step
    == :on_order
}

test "only the next order's cash is converted ahead of other purchases, and then what they leave" {
  var mandate = capped_property("USD")
  if each(false, true) { mandate.assets["property"].dealing = :daily }
  mandate.assets["property"].weight = 6000
  mandate.assets["shares"] = daily("EUR", 4000)
  (cash, dollars, euros) = each((10, 3, 7), (15, 7, 8))
  expect first_trades(mandate, awaiting_june(cash * million, (20 - cash) * million))
    == [convert("CHF", "USD", dollars * million), convert("CHF", "EUR", euros * million)]
}

// The bonds bring 500,000 at a time, and the dollars can make up for what comes too late.
fn slow_bonds(pension_due: Date) -> (Mandate, Books) {
  books = opening([("USD", 5 * million)], [("bonds", 100_000)])
  (
    mix([("bonds", capped("CHF", 0, million / 2)), ("fund", daily("USD", 10_000))]),
    Books { ..books, pensions: [pension(2 * million, pension_due)] },
  )
}

test "a deficit counts only on what can be sold and settled before its pay day" {
  (mandate, start) = slow_bonds(day(1, 15))
  var fund = Fund.new(mandate, start)
  expect trades(fund.run_day())
    == [sell("bonds", 5000), convert("USD", "CHF", 1_010_000_00), bought("fund", 39_900, "USD")]

  for today in [day(1, 12), day(1, 13)] {
    expect fund.run_day().deficits.is_empty() == (today == day(1, 13))
  }

  expect foreseen(mandate, start).lowest_francs.amount == 0
}

test "nothing is converted for a deficit if enough parts will come in time" {
  (mandate, books) = slow_bonds(day(1, each(19, 25)))
  expect first_trades(mandate, books) == [sell("bonds", 5000), bought("fund", 50_000, "USD")]
  expect foreseen(mandate, books).lowest_francs.amount == 0
}

// Returns the francs that a run would raise from dollars, without the extra hundredth.
fn raised_on(today: Date, mandate: Mandate, take books: Books) -> Int {
  trades(run_on(today, mandate, edit books)).sum(trade => {
    if trade is :convert("USD", "CHF", amount) { amount * 100 / 101 } else { 0 }
  })
}

test "the next part waits for an open order's dealing day, and isn't counted on if that's late" {
  (mandate, start) = slow_bonds(day(1, 15))
  (deals, settles, in_time) = each((11, 13, 2), (12, 14, 1), (7, 11, 2), (6, 8, 0))
  var books = Books { ..start, next_order_id: 2 }
  books.open_orders = [
    Order { id: 1, trade: sell("bonds", 5000), deals: day(1, deals), settles: day(1, settles) },
  ]

  expect raised_on(day(1, 11), mandate, books) == 2 * million - in_time * million / 2
}

test "a monthly fund brings a part a month, or less often if its notice is longer than that" {
  (start, books) = slow_bonds(day(4, 9))
  (notice, in_time) = each((5, 3), (30, 1))
  var mandate = copy start
  mandate.assets["bonds"].dealing = :monthly(29, u16(notice))
  expect raised_on(day(1, 11), mandate, books) == 2 * million - in_time * million / 2
}

test "a shortfall counts only on the parts that settle as soon as a conversion" {
  (start, books) = slow_bonds(day(12, 31))
  (days, in_time) = each((1, 0), (2, 1), (4, 3))
  mandate = Mandate { ..start, pension_reserve: 2 * million, conversion_days: u16(days) }
  expect raised_on(day(1, 11), mandate, books) == 2 * million - in_time * million / 2
}

test "a cutoff counts only on the parts that settle before it" {
  // Seven parts settle from the 13th through the 21st, and the cash has to make up 3 million.
  (cap, is_enough) = each((300_000_00, true), (299_900_00, false))
  var mandate = capped_property()
  mandate.assets["property"].min_order = 3 * million
  mandate.assets["bonds"] = capped("CHF", 0, cap)
  books = opening([("CHF", 900_000_00)], [("bonds", 191_000)])
  expect first_trades(mandate, books).has(bought("shares", 9000)) == not is_enough
  if is_enough {
    expect schedule(foreseen(mandate, books)).has((day(1, 21), bought("property", 30_000)))
  }
}

test "a cutoff doesn't count on a part that would be left within the tolerance" {
  var mandate = Mandate { ..capped_property(), tolerance: each(0, 500) }
  mandate.assets["property"] = Asset {
    ..mandate.assets["property"],
    weight: 3000,
    min_order: 3 * million,
  }

  mandate.assets["shares"].weight = 3000
  mandate.assets["bonds"] = capped("CHF", 4000, million)

  // The bonds are 2 million over their target of 20.
  var books = awaiting_june(million, 27 * million)
  books.holdings["bonds"] = 220_000
  expect first_trades(mandate, books).has(bought("shares", 10_000)) == (mandate.tolerance > 0)
}

test "a deficit counts on every part of a holding that's sold down within its tolerance" {
  var mandate = mix([("bonds", capped("CHF", 5000, million / 2)), ("fund", daily("USD", 5000))])
  mandate.tolerance = 2000
  var books = opening([("USD", 10 * million)], [("bonds", 120_000)])
  books.pensions = [pension(2 * million, day(1, 25))]
  expect first_trades(mandate, books) == [sell("bonds", 5000), bought("fund", 100_000, "USD")]
  expect foreseen(mandate, books).lowest_francs.amount == 0
}

test "a cut leaves a rest that can still be ordered, if there's a way to" {
  (whole, cap, smallest, parts): (Int, Int, Int, List<Int>) = each(
    (110, 50, 10, [50, 50, 10]),
    (103, 50, 10, [50, 33, 20]),
    (100, 80, 50, [50, 50]),
    (99, 80, 50, [80]),
    (170, 100, 50, [100, 70]),
  )

  is_sale = each(false, true)
  fund = Asset { ..capped("CHF", 5000, cap * 100_00), min_order: smallest * 100_00 }
  mandate = Mandate { ..mix([("fund", fund)]), cash_weight: 5000 }
  books = if is_sale { opening([], [("fund", 2 * whole)]) } else { in_cash(2 * whole * 100_00) }
  forecast = foreseen(mandate, books)
  expect forecast.ending is :completes(_)
  expect schedule(forecast).map(entry => entry.1)
    == parts.map(units => if is_sale { sell("fund", units) } else { bought("fund", units) })
}

test "a second run doesn't use the room that a cut left to spare the rest" {
  mandate = mix([("fund", Asset { ..capped("CHF", 10_000, 5 * million), min_order: million })])
  var books = in_cash(5_300_000_00)
  expect trades(run_on(day(1, 11), mandate, edit books)) == [bought("fund", 33_000)]

  again = run_on(day(1, 11), mandate, edit books)
  expect again.orders == [] and again.holdings["fund"].step == :on_order
}

test "a sale for the reserve leaves a rest that can be sold, even within the tolerance" {
  bonds = Asset { ..capped("CHF", 10_000, 5 * million), min_order: million }
  mandate = Mandate { ..mix([("bonds", bonds)], reserve: 5_300_000_00), tolerance: 1000 }
  forecast = foreseen(mandate, opening([], [("bonds", 1_000_000)]))
  expect schedule(forecast)
    == [(day(1, 11), sell("bonds", 33_000)), (day(1, 12), sell("bonds", 20_000))]

  expect forecast.ending == :completes(day(1, 14))
}

test "a part that settles after the last run that could convert it doesn't count for a cutoff" {
  // The last conversion in time is on the 19th, when six parts have settled and a seventh is sold.
  (cap, is_enough) = each((400_000_00, true), (399_900_00, false))
  var mandate = capped_property("USD")
  mandate.assets["property"].min_order = 3 * million
  mandate.assets["bonds"] = Asset { ..capped("CHF", 0, cap), settlement_days: 0 }
  books = opening([("CHF", 600_000_00)], [("bonds", 194_000)])
  expect first_trades(mandate, books).has(bought("shares", 6000)) == not is_enough
  expect schedule(foreseen(mandate, books)).has((day(1, 21), bought("property", 30_000, "USD")))
    == is_enough
}
