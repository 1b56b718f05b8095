import /pacer { forecast }
import /src/books { Books }
import /src/samples {
  buy, convert, daily, day, flat_market, mix, monthly, open, opening, owed, schedule, sell,
}

test "a sale, a conversion and a purchase each wait for the one before to settle" {
  mandate = mix([("bonds", daily("CHF", 0)), ("world", daily("USD", 10_000))])
  market = flat_market(mandate, day(1, each(2, 4)))
  books = opening([], [("bonds", 80)])
  outlook = forecast(mandate, market, books, day(1, 5), day(1, 11))
  expect schedule(outlook) == [
    (day(1, 4), sell("bonds", 80)),
    (day(1, 6), convert("CHF", "USD", 8000)),
    (day(1, 8), buy("world", 100, "USD", 10_000)),
  ]

  expect outlook.ending == :completes(day(1, 11))
  expect forecast(mandate, market, books, day(1, 5), day(1, 10)).ending == :still_under_way
}

test "late proceeds that miss a cutoff put the end off by a month" {
  mandate = mix([("property", monthly("CHF", 10_000))])
  books = Books { ..opening([], []), receivables: [owed("CHF", 5000, day(1, 15))] }
  (arrives, ordered, ends) =
    each((day(1, 22), day(1, 22), day(2, 1)), (day(1, 25), day(2, 17), day(3, 1)))
  outlook = forecast(mandate, flat_market(mandate, day(1, 18)), books, arrives, day(12, 31))
  expect schedule(outlook) == [(ordered, buy("property", 50, "CHF", 5000))]
  expect outlook.ending == :completes(ends)
}

test "a purchase that the price has outrun is placed again" {
  mandate = mix([("shares", daily("CHF", 10_000))])
  var books = opening([("CHF", 900)], [])
  open(edit books, buy("shares", 10, "CHF", 900))
  outlook = forecast(mandate, flat_market(mandate, day(1, 4)), books, day(1, 5), day(12, 31))
  expect schedule(outlook) == [(day(1, 5), buy("shares", 9, "CHF", 900))]
}

test "a fund that can't fill its reserve sells everything, and stalls" {
  mandate = mix([("shares", daily("CHF", 10_000))], reserve: 1001)
  books = opening([], [("shares", 10)])
  outlook = forecast(mandate, flat_market(mandate, day(1, 4)), books, day(1, 5), day(12, 31))
  expect schedule(outlook) == [(day(1, 4), sell("shares", 10))]
  expect outlook.ending == :stalls(day(1, 6))
}
