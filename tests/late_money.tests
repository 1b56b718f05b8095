import time { Date }
import /src/books { Books }
import /src/mandate { Asset, Mandate }
import /src/samples { buy, convert, daily, day, mix, monthly, open, opening, owed, sell, trades_on }

fn with_property() -> Mandate {
  mix([
    ("bonds", daily("CHF", 0)),
    ("property", monthly("CHF", 4000)),
    ("shares", daily("CHF", 6000)),
  ])
}

fn awaiting_half(due: Date) -> Books {
  Books { ..opening([("CHF", 5000)], []), receivables: [owed("CHF", 5000, due)] }
}

test "cash is invested now if proceeds will come before the monthly cutoff" {
  var books = awaiting_half(day(1, each(11, 21)))
  expect trades_on(day(1, 11), with_property(), edit books) == [buy("shares", 50, "CHF", 5000)]
}

test "cash is held for the monthly fund if proceeds are late, or due too near its cutoff" {
  var books = awaiting_half(day(1, each(8, 22, 25)))
  expect trades_on(day(1, 11), with_property(), edit books) == [buy("shares", 10, "CHF", 1000)]
  expect trades_on(day(1, 19), with_property(), edit books) == []
  expect trades_on(day(1, 20), with_property(), edit books) == [buy("property", 40, "CHF", 4000)]
}

test "a sale that's still open after it should have settled isn't counted on" {
  (number, units) = each((6, 50), (7, 10))
  var books = opening([("CHF", 5000)], [("bonds", 50)])
  open(edit books, sell("bonds", 50))
  expect trades_on(day(1, number), with_property(), edit books)
    == [buy("shares", units, "CHF", units * 100)]
}

test "two monthly funds don't count on the same proceeds" {
  mandate = mix([
    ("hedge", monthly("CHF", 4000)),
    ("property", monthly("CHF", 4000)),
    ("shares", daily("CHF", 2000)),
  ])
  var books = opening([("CHF", 4000)], [])
  books.receivables = [owed("CHF", 1000, day(3, 1)), owed("CHF", 5000, day(1, 12))]
  expect trades_on(day(1, 11), mandate, edit books) == [buy("shares", 10, "CHF", 1000)]
}

test "what misses a cutoff for want of cash goes out a month later" {
  mandate = mix([("property", monthly("CHF", 10_000))])
  var books = awaiting_half(day(1, 15))
  expect trades_on(day(1, 22), mandate, edit books) == [buy("property", 50, "CHF", 5000)]
  books.receivables = []
  books.cash["CHF"] = 10_000
  expect trades_on(day(1, 25), mandate, edit books) == []
  expect trades_on(day(2, 17), mandate, edit books) == [buy("property", 50, "CHF", 5000)]
}

test "dollars stand in for late francs that were to refill the reserve" {
  mandate = mix([("world", daily("USD", 10_000))], reserve: 800)
  var books = Books { ..opening([("USD", 3000)], []), receivables: [owed("CHF", 800, day(1, 5))] }
  if each(true, false) {
    expect trades_on(day(1, 5), mandate, edit books) == [buy("world", 30, "USD", 3000)]
  } else {
    expect trades_on(day(1, 6), mandate, edit books)
      == [convert("USD", "CHF", 1010), buy("world", 19, "USD", 1900)]
  }
}

test "cash isn't held for a subscription that it can never reach" {
  var mandate = with_property()
  mandate.assets["bonds"] = Asset { ..daily("CHF", 1000), lot: 1000 }
  mandate.assets["property"] = Asset { ..monthly("CHF", 3000), min_order: 2500 }
  var books = opening([("CHF", 2000)], [("bonds", 80)])
  expect trades_on(day(1, 11), mandate, edit books) == [buy("shares", 20, "CHF", 2000)]
}

test "dollars that are due aren't counted on for a cutoff in francs" {
  var books = Books { ..opening([("CHF", 5000)], []), receivables: [owed("USD", 6250, day(1, 21))] }
  expect trades_on(day(1, 11), with_property(), edit books) == [buy("shares", 10, "CHF", 1000)]
}

test "a sale that's still to be released isn't counted on before it can deal and settle" {
  var mandate = with_property(), books = opening([("CHF", 5000)], [("bonds", 50)])
  mandate.assets["bonds"] = each(monthly("CHF", 0), Asset { ..daily("CHF", 0), settlement_days: 9 })
  expect trades_on(day(1, 11), mandate, edit books).last() == buy("shares", 10, "CHF", 1000)
}
