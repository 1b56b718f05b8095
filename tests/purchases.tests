import /src/mandate { Asset, Mandate }
import /src/samples {
  all_shares, buy, daily, day, mix, monthly, open, opening, owed, sell, trades_on,
}

test "settled cash is spent once, and a sale's proceeds aren't spent ahead" {
  var books = opening([("CHF", 1099)], [("bonds", 50)])
  expect trades_on(day(1, 4), all_shares(), edit books)
    == [sell("bonds", 50), buy("shares", 10, "CHF", 1000)]

  expect trades_on(day(1, each(4, 5, 11)), all_shares(), edit books) == []
}

test "money that's owed to the fund isn't spent, even once it's due" {
  var books = opening([], [])
  books.receivables.push(owed("CHF", 5000, day(1, 5)))
  expect trades_on(day(1, each(4..=6)), all_shares(), edit books) == []
}

test "the reserve and what the fund owes are left, to the Rappen" {
  (cash, units) = each((2500, 10), (2499, 9))
  var books = opening([("CHF", cash)], [("bonds", 50)])
  books.payables.push(owed("CHF", 500, day(12, 24)))
  expect trades_on(day(1, 4), all_shares(reserve: 1000), edit books)
    == [sell("bonds", 50), buy("shares", units, "CHF", units * 100)]
}

test "a purchase stops at the target, counting what's held and on order" {
  mandate = Mandate { ..mix([("shares", daily("CHF", 4999))]), cash_weight: 5001 }
  var books = opening([("CHF", 9000)], [("shares", 10)])
  open(edit books, buy("shares", 5, "CHF", 500))
  expect trades_on(day(1, 4), mandate, edit books) == [buy("shares", 34, "CHF", 3400)]
}

test "a purchase commits its headroom, rounded up" {
  mandate = mix([("shares", Asset { ..daily("CHF", 10_000), headroom: 15 })])
  var books = opening([("CHF", 1001)], [])
  expect trades_on(day(1, 4), mandate, edit books) == [buy("shares", 9, "CHF", 902)]
}

test "cash that buys less than a lot or the smallest order waits" {
  var mandate = all_shares(), books = opening([("CHF", 900)], [("bonds", 50)])
  shares = daily("CHF", 10_000)
  mandate.assets["shares"] = each(Asset { ..shares, lot: 10 }, Asset { ..shares, min_order: 901 })
  expect trades_on(day(1, 4), mandate, edit books) == [sell("bonds", 50)]
}

test "an asset isn't bought while it's being sold" {
  var books = opening([("CHF", 900)], [("shares", 5)])
  open(edit books, sell("shares", 1))
  expect trades_on(day(1, 4), all_shares(), edit books) == []
}

test "scarce cash goes to a monthly fund first, and then to the largest gap" {
  mandate = mix([
    ("bonds", daily("CHF", 3000)),
    ("shares", daily("CHF", 6000)),
    ("property", monthly("CHF", 1000)),
  ])

  var books = opening([("CHF", 4000)], [])
  books.receivables.push(owed("CHF", 6000, day(3, 1)))
  expect trades_on(day(1, 20), mandate, edit books)
    == [buy("property", 10, "CHF", 1000), buy("shares", 30, "CHF", 3000)]
}

test "of two monthly funds, the earlier cutoff comes before the larger gap" {
  hedge = Asset { ..monthly("CHF", 4000), dealing: :monthly(day: 28, notice: 5) }
  mandate = mix([("property", monthly("CHF", 6000)), ("hedge", hedge)])
  var books = opening([("CHF", 4000)], [])
  books.receivables.push(owed("CHF", 6000, day(3, 1)))
  expect trades_on(day(1, 20), mandate, edit books) == [buy("hedge", 40, "CHF", 4000)]
}
