// A fund is only told that it has stalled if the cash that it needs can't be had.

import /pacer { release }
import /src/batch { Batch, Status }
import /src/books { Books }
import /src/mandate { Asset, Mandate }
import /src/order { Trade }
import /src/outlook { Forecast }
import /src/samples {
  at_par, buy, convert, daily, day, flat_market, mix, monthly, opening, outlook_from, owed, sell,
}

fn outlook_for(mandate: Mandate, books: Books) -> Forecast {
  outlook_from(day(1, 4), mandate, books)
}

fn all_trades(outlook: Forecast) -> List<Trade> {
  outlook.days.flat_map(entry => entry.orders.map(order => order.trade))
}

test "a fund that lacks only the headroom on its last unit is complete" {
  mandate = mix([("shares", Asset { ..daily("CHF", 10_000), headroom: 50 })])
  outlook = outlook_for(mandate, opening([("CHF", 1_000_000_00)], []))
  expect all_trades(outlook)
    == [buy("shares", 9950, "CHF", 999_975_00), buy("shares", 49, "CHF", 4924_50)]

  expect outlook.ending == :completes(day(1, 6))
}

test "a last unit that lacks its headroom is too small to order, unless cash for it is coming" {
  shares = Asset { ..each(daily("CHF", 10_000), monthly("CHF", 10_000)), headroom: 50 }
  mandate = mix([("shares", shares)])
  market = at_par(mandate, day(1, 20))
  var books = opening([("CHF", 100_49)], [("shares", 9999)])
  ended = release(mandate, market, edit books)
  expect ended.status == :complete and ended.holdings["shares"].step == :too_small_to_order

  books.receivables = [owed("CHF", 1, day(1, 21))]
  waiting = release(mandate, market, edit books)
  expect waiting.status == :under_way and waiting.holdings["shares"].step == :awaits_cash

  books = opening([("CHF", 100_50)], [("shares", 9999)])
  expect release(mandate, market, edit books).orders[0].trade == buy("shares", 1, "CHF", 100_50)
}

test "a fund stalls if it has no cash for a gap that would pay for a unit and its headroom" {
  mandate = mix([
    ("gold", Asset { ..daily("CHF", 5000), lot: 10 }),
    ("shares", Asset { ..daily("CHF", 5000), headroom: 50 }),
  ])

  cash = each(99, 100)
  outlook = outlook_for(mandate, opening([("CHF", cash)], [("gold", 51), ("shares", 49)]))
  expect outlook.ending == if cash == 99 { :completes(day(1, 4)) } else { :stalls(day(1, 4)) }
}

// Half is in dollars, give or take a hundredth, and no less than CHF 10,000 is converted.
fn half_in_dollars(reserve: Size = 0) -> Mandate {
  Mandate {
    ..mix([("world", daily("USD", 5000))], reserve),
    cash_weight: 5000,
    tolerance: 100,
    min_conversion: 10_000_00,
  }
}

test "the smallest conversion is made for a smaller purchase, and the rest isn't changed back" {
  outlook = outlook_for(half_in_dollars(), opening([("CHF", 508_000_00)], [("world", 4920)]))
  expect all_trades(outlook) == [convert("CHF", "USD", 10_000_00), buy("world", 80, "USD", 8000_00)]
  expect outlook.ending == :completes(day(1, 7))
}

test "one currency pays if two would each convert too little" {
  books = opening([("CHF", 7000_00), ("EUR", 505_000_00)], [("world", 4880)])
  outlook = outlook_for(half_in_dollars(), books)
  expect all_trades(outlook)[..2]
    == [convert("EUR", "USD", 12_000_00), buy("world", 120, "USD", 12_000_00)]

  expect outlook.ending is :completes(_)
}

test "a conversion is never rounded up out of the reserve" {
  spare = each(9999_99, 10_000_00)
  books = opening([("CHF", 50_000_00 + spare)], [])
  outlook = outlook_for(half_in_dollars(reserve: 50_000_00), books)
  if spare == 10_000_00 {
    expect all_trades(outlook) == [convert("CHF", "USD", spare), buy("world", 50, "USD", 5000_00)]
  } else {
    expect all_trades(outlook) == [] and outlook.ending == :stalls(day(1, 4))
  }
}

test "a conversion isn't rounded up while other money is still to come" {
  var books = opening([("CHF", 507_000_00)], [("world", 4920)])
  books.receivables = [owed("USD", 1000_00, day(1, 6))]
  batch = release(half_in_dollars(), at_par(half_in_dollars(), day(1, 4)), edit books)
  expect batch.orders == [] and batch.status == :under_way
}

test "a small excess is sold if the cash is too little to convert" {
  var mandate = mix([("swiss", daily("CHF", 7500)), ("world", daily("USD", 2500))])
  mandate.tolerance = 500
  mandate.min_conversion = 1000_00
  outlook = outlook_for(mandate, opening([("CHF", 800_00)], [("swiss", 304), ("world", 88)]))
  expect all_trades(outlook)
    == [sell("swiss", 4), convert("CHF", "USD", 1200_00), buy("world", 12, "USD", 1200_00)]

  expect outlook.ending == :completes(day(1, 11))
}

test "a small excess is kept if a conversion can be rounded up" {
  var mandate = mix([("swiss", daily("CHF", 2500)), ("world", daily("USD", 2500))])
  mandate.cash_weight = 5000
  mandate.tolerance = 500
  mandate.min_conversion = 2000_00
  outlook = outlook_for(mandate, opening([("CHF", 20_800_00)], [("swiss", 104), ("world", 88)]))
  expect all_trades(outlook) == [convert("CHF", "USD", 2000_00), buy("world", 12, "USD", 1200_00)]
}

test "cash that lacks the headroom for its own currency's last unit goes to another's" {
  mandate = mix([
    ("gold", Asset { ..daily("CHF", 4000), lot: 10 }),
    ("swiss", Asset { ..daily("CHF", 3000), headroom: 50 }),
    ("world", daily("USD", 3000)),
  ])

  books = opening([("CHF", 100_00)], [("gold", 41), ("swiss", 29), ("world", 29)])
  outlook = outlook_for(mandate, books)
  expect all_trades(outlook) == [convert("CHF", "USD", 100_00), buy("world", 1, "USD", 100_00)]
  expect outlook.ending == :completes(day(1, 7))
}

test "a last unit that's too small to convert for doesn't keep the other dollars abroad" {
  swiss = Asset { ..daily("CHF", 5000), headroom: 50 }
  mandate = Mandate { ..mix([("swiss", swiss)]), cash_weight: 5000, min_conversion: 10_000_00 }
  outlook = outlook_for(mandate, opening([("USD", 1_000_100_00)], [("swiss", 9999)]))
  expect all_trades(outlook)
    == [convert("USD", "CHF", 1_000_100_00), buy("swiss", 1, "CHF", 100_50)]
  expect outlook.ending == :completes(day(1, 7))
}

test "euros aren't split into two conversions that are each too small to make" {
  world = Asset { ..daily("USD", 5000), headroom: 50 }
  mandate = Mandate { ..mix([("world", world)]), cash_weight: 5000, min_conversion: 150_00 }
  outlook = outlook_for(mandate, opening([("EUR", 200_00)], []))
  expect all_trades(outlook) == [convert("EUR", "CHF", 200_00)]
}

// The mix is a million, so a ten-thousandth of it is one share.
fn gold_and_shares(today: Int, shares: Int) -> Batch {
  mandate = mix([
    ("gold", Asset { ..daily("CHF", 5000), lot: 10 }),
    ("shares", Asset { ..daily("CHF", 5000), dealing: :monthly(day: 29, notice: 5) }),
  ])

  var books = opening([], [("gold", 10_000 - shares), ("shares", shares)])
  release(mandate, at_par(mandate, day(1, today)), edit books)
}

test "a fund that lacks a ten-thousandth of its mix is complete" {
  batch = gold_and_shares(today: each(11, 20), shares: 4999)
  expect batch.orders == [] and batch.status == :complete
  expect batch.holdings["shares"].step == :too_small_to_order
}

test "a fund that lacks over a ten-thousandth of its mix stalls, and awaits cash, not a window" {
  batch = gold_and_shares(today: each(11, 20), shares: 4998)
  expect batch.orders == [] and batch.status == :stalled
  expect batch.holdings["shares"].step == :awaits_cash
}

test "the gaps that make a stall are valued in francs, and added up" {
  mandate = mix([
    ("gold", Asset { ..daily("CHF", 5000), lot: 1000 }),
    ("europe", daily("EUR", 2500)),
    ("world", daily("USD", 2500)),
  ])

  // The mix is 10 million Rappen. Four units of europe are worth 500, and six of world 480.
  (europe, status) = each((4, Status.complete), (5, Status.stalled))
  var market = flat_market(mandate, day(1, 11))
  market.prices["gold"] = 5
  gold = (5_000_000 + europe * 125 + 480) / 5
  var books = opening([], [("gold", gold), ("europe", 20_000 - europe), ("world", 31_250 - 6)])
  expect release(mandate, market, edit books).status == status
}

test "a fund with a shortfall in any currency isn't complete, however little it lacks" {
  mandate = mix([("shares", daily("CHF", 10_000))])
  var books = opening([(each("CHF", "USD"), -1)], [("shares", 10_000)])
  expect release(mandate, at_par(mandate, day(1, 11)), edit books).status == :stalled
}
