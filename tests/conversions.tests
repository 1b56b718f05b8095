import /pacer { release }
import /src/mandate { Asset, Mandate }
import /src/order { Order }
import /src/samples {
  buy, convert, daily, day, flat_market, foreseen, half_abroad, million, mix, monthly, open,
  opening, owed, schedule, trades_on,
}

test "francs never pay for a purchase in dollars, and are converted once" {
  var books = opening([("CHF", 8000)], [])
  expect trades_on(day(1, 4), half_abroad(), edit books)
    == [buy("swiss", 40, "CHF", 4000), convert("CHF", "USD", 4000)]

  expect trades_on(day(1, each(4, 5, 11)), half_abroad(), edit books) == []
}

test "dollars in hand are used first, and two needs share one conversion" {
  var mandate = mix([("bonds", daily("USD", 6000)), ("shares", daily("USD", 4000))])
  mandate.conversion_days = 1
  var books = opening([("EUR", 5760), ("USD", 1000)], [])
  orders = release(mandate, flat_market(mandate, day(1, 8)), edit books).orders
  expect orders == [
    Order { id: 1, trade: buy("bonds", 10, "USD", 1000), deals: day(1, 8), settles: day(1, 12) },
    Order { id: 2, trade: convert("EUR", "USD", 5760), deals: day(1, 8), settles: day(1, 11) },
  ]
}

test "nothing is converted that would have to be changed back" {
  mandate = mix([
    ("hedge", monthly("USD", 0)),
    ("property", monthly("CHF", 5000)),
    ("world", daily("USD", 5000)),
  ])

  var books = opening([("CHF", 4000)], [("hedge", 50)])
  expect trades_on(day(1, 4), mandate, edit books) == []
}

test "nothing is converted for the rest of a purchase, if that won't be bought" {
  // The francs would pay for less than half of the rest, so it isn't waited for.
  (tolerance, min_order) = each((4000, 0), (0, 4001))
  world = Asset { ..daily("USD", 5000), min_order }
  gold = Asset { ..daily("CHF", 5000), lot: 100 }
  mandate = Mandate { ..mix([("world", world), ("gold", gold)]), tolerance }
  var books = opening([("CHF", 1500), ("USD", 6000)], [("gold", 97)])
  expect trades_on(day(1, 4), mandate, edit books) == [buy("world", 60, "USD", 6000)]
}

test "the rest that won't be bought doesn't add to the next purchase's conversion" {
  mandate = Mandate {
    ..mix([("bonds", daily("USD", 6000)), ("shares", daily("USD", 4000))]),
    tolerance: 1000,
  }

  var books = opening([("CHF", 2000), ("USD", 5500)], [])
  books.receivables.push(owed("USD", 2000, day(3, 1)))
  expect trades_on(day(1, 4), mandate, edit books)
    == [buy("bonds", 55, "USD", 5500), convert("CHF", "USD", 1600)]
}

test "a conversion takes neither the reserve nor unsettled francs" {
  mandate = mix([("world", daily("USD", 10_000))], reserve: 1000)
  var books = opening([("CHF", 1500)], [])
  books.receivables.push(owed("CHF", 9000, day(1, 5)))
  expect trades_on(day(1, 4), mandate, edit books) == [convert("CHF", "USD", 500)]
}

test "a conversion below the minimum waits" {
  var books = opening([("CHF", 8000)], [])
  mandate = Mandate { ..half_abroad(), min_conversion: each(4000, 4001) }
  trades = trades_on(day(1, 4), mandate, edit books)
  expect trades.has(convert("CHF", "USD", 4000)) == (mandate.min_conversion == 4000)
}

test "dollars refill the reserve before they're invested, however little it lacks" {
  var mandate = mix([("world", daily("USD", 10_000))], reserve: 1000)
  mandate.min_conversion = 5000
  var books = opening([("CHF", 599), ("USD", 2000)], [])
  books.receivables.push(owed("EUR", 9000, day(3, 1)))
  expect trades_on(day(1, 4), mandate, edit books)
    == [convert("USD", "CHF", 508), buy("world", 14, "USD", 1400)]

  expect trades_on(day(1, 5), mandate, edit books) == []
}

test "an overdraft abroad is covered, but not from the reserve" {
  mandate = Mandate { ..mix([], reserve: 1000), cash_weight: 10_000 }
  var books = opening([("CHF", 1100), ("USD", -500)], [])
  expect trades_on(day(1, 4), mandate, edit books) == [convert("CHF", "USD", 100)]
}

test "even a shortfall of one cent is covered with room for the spread" {
  mandate = Mandate { ..mix([]), cash_weight: 10_000 }
  var books = opening([("CHF", 100), ("USD", -1)], [])
  expect trades_on(day(1, 4), mandate, edit books) == [convert("CHF", "USD", 2)]
}

test "a purchase that lacks one Rappen gets a conversion that the spread can't wipe out" {
  mandate = Mandate { ..mix([("swiss", daily("CHF", 1000))]), cash_weight: 9000 }
  var books = opening([("CHF", 99), ("USD", 1200)], [])
  expect trades_on(day(1, 4), mandate, edit books) == [convert("USD", "CHF", 3)]
}

test "the Rappen that's allowed for the spread isn't passed on to another currency" {
  mandate = Mandate {
    ..mix([("swiss", daily("CHF", 1000)), ("world", daily("USD", 1000))]),
    cash_weight: 8000,
  }

  var books = opening([("CHF", 99), ("USD", 99), ("EUR", 700)], [])
  expect trades_on(day(1, 4), mandate, edit books)
    == [convert("EUR", "CHF", 2), convert("EUR", "USD", 2)]
}

test "foreign cash comes home once nothing is left to buy, apart from dust" {
  mandate = Mandate { ..mix([]), cash_weight: 10_000 }
  var books = opening([("EUR", 800), ("USD", 1)], [])
  expect trades_on(day(1, 4), mandate, edit books) == [convert("EUR", "CHF", 800)]
}

test "an open conversion needs both of its rates" {
  var books = opening([("CHF", 8000)], [])
  open(edit books, each(convert("CHF", "JPY", 1), convert("JPY", "CHF", 1)))
  expect trades_on(day(1, 4), half_abroad(), edit books) fails :no_rate("JPY")
}

test "gaps in different currencies are compared in francs" {
  mandate = mix([("world", daily("USD", 4500)), ("europe", daily("EUR", 5500))])
  var books = opening([("CHF", 1000)], [])
  books.receivables.push(owed("CHF", 9000, day(3, 1)))
  expect trades_on(day(1, 4), mandate, edit books) == [convert("CHF", "EUR", 1000)]
}

test "a shortfall is covered by cash that no purchase needs, if there is any" {
  mandate = Mandate { ..mix([("world", daily("USD", 6000))], reserve: 1000), cash_weight: 4000 }
  var books = opening([("USD", 2000), ("EUR", 2000)], [])
  expect trades_on(day(1, 4), mandate, edit books)
    == [convert("EUR", "CHF", 808), buy("world", 20, "USD", 2000), convert("EUR", "USD", 192)]
}

test "what two purchases lack between them is converted once" {
  var mandate = mix([("bonds", daily("USD", 2500)), ("shares", daily("USD", 2500))])
  mandate.cash_weight = 5000
  var books = opening([("CHF", 9600)], [])
  books.receivables.push(owed("USD", 8000, day(3, 1)))
  expect trades_on(day(1, 4), mandate, edit books) == [convert("CHF", "USD", 1600)]
}

test "two purchases don't both take the same surplus" {
  mandate = mix([
    ("bonds", daily("USD", 3500)),
    ("shares", daily("USD", 3500)),
    ("swiss", daily("CHF", 3000)),
  ])
  var books = opening([("CHF", 4000)], [])
  books.receivables.push(owed("EUR", 4800, day(3, 1)))
  expect trades_on(day(1, 4), mandate, edit books)
    == [buy("swiss", 30, "CHF", 3000), convert("CHF", "USD", 1000)]
}

test "a conversion that's rounded up is worth no less than the smallest" {
  mandate = Mandate {
    ..mix([("world", daily("USD", 100))]),
    cash_weight: 9900,
    min_conversion: 1001,
  }

  var books = opening([("EUR", 8000)], [])
  expect trades_on(day(1, 4), mandate, edit books) == [convert("EUR", "USD", 801)]
}

test "dollars that a last purchase needs aren't brought home while it waits for its headroom" {
  world = Asset { ..daily("USD", 5000), min_order: million, headroom: 50 }
  mandate = Mandate { ..mix([("world", world)]), cash_weight: 5000 }
  books = opening([("CHF", 10 * million), ("USD", million)], [("world", 90_000)])
  outlook = foreseen(mandate, books)
  expect schedule(outlook) == [
    (day(1, 11), convert("CHF", "USD", 5000_00)),
    (day(1, 13), buy("world", 10_000, "USD", 1_005_000_00)),
    (day(1, 14), convert("USD", "CHF", 5000_00)),
  ]

  expect outlook.ending is :completes(_)
}
