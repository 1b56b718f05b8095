import /pacer { release }
import /src/mandate { Asset }
import /src/order { Order }
import /src/samples { buy, daily, day, flat_market, mix, monthly, open, opening, sell, trades_on }

test "a holding is sold down to its target, and the order is booked" {
  mandate = mix([("bonds", daily("CHF", 6000)), ("shares", daily("CHF", 4000))])
  var books = opening([], [("bonds", 100)])
  batch = release(mandate, flat_market(mandate, day(1, 7)), edit books)
  expect batch.orders
    == [Order { id: 1, trade: sell("bonds", 40), deals: day(1, 7), settles: day(1, 11) }]
  expect books.open_orders == batch.orders and books.next_order_id == 2
  expect trades_on(day(1, 7), mandate, edit books) == []
}

test "a sale stops short of a target that falls between two units" {
  mandate = mix([("bonds", daily("CHF", 6001)), ("shares", daily("CHF", 3999))])
  var books = opening([], [("bonds", 100)])
  expect trades_on(day(1, 4), mandate, edit books) == [sell("bonds", 39)]
}

test "a sale is in whole lots, and no smaller than the smallest order" {
  min_order = each(3000, 3001)
  bonds = Asset { ..daily("CHF", 6000), lot: 15, min_order }
  var books = opening([], [("bonds", 100)])
  trades = trades_on(day(1, 4), mix([("bonds", bonds), ("shares", daily("CHF", 4000))]), edit books)
  if min_order == 3000 { expect trades == [sell("bonds", 30)] } else { expect trades == [] }
}

test "an asset that leaves the mix is sold to the last unit" {
  bonds = Asset { ..daily("CHF", 0), lot: 15, min_order: 1_000_000 }
  mandate = mix([("bonds", bonds), ("shares", daily("CHF", 10_000))])
  var books = opening([], [("bonds", 17)])
  expect trades_on(day(1, 4), mandate, edit books) == [sell("bonds", 17)]
}

test "an asset that leaves the mix is sold even if it's worth less than a Rappen" {
  mandate = mix([("defaulted", daily("CHF", 0)), ("shares", daily("CHF", 10_000))])
  var books = opening([], [("defaulted", 1_000_000), ("shares", 100)])
  var market = flat_market(mandate, day(1, 4))
  market.prices["defaulted"] = 0.00000001
  batch = release(mandate, market, edit books)
  expect batch.orders.map(order => order.trade) == [sell("defaulted", 1_000_000)]
  expect batch.status == :under_way and batch.holdings["defaulted"].step == :on_order
}

test "a monthly fund is sold only in its window" {
  mandate = mix([("property", monthly("CHF", 0)), ("shares", daily("CHF", 10_000))])
  var books = opening([], [("property", 10)])
  number = each(1..=31)
  orders = release(mandate, flat_market(mandate, day(1, number)), edit books).orders
  if 20 <= number <= 22 {
    expect orders
      == [Order { id: 1, trade: sell("property", 10), deals: day(1, 29), settles: day(2, 2) }]
  } else {
    expect orders == []
  }
}

test "nothing goes out at a weekend or on a holiday" {
  var mandate = mix([("bonds", daily("CHF", 0)), ("shares", daily("CHF", 10_000))])
  mandate.calendar.holidays = [day(1, 1)]
  var books = opening([("CHF", 1000), ("USD", 1000)], [("bonds", 10)])
  expect trades_on(day(1, each(1..=3)), mandate, edit books) == []
}

test "an asset isn't sold while it's being bought" {
  mandate = mix([("bonds", daily("CHF", 0)), ("shares", daily("CHF", 10_000))])
  var books = opening([("CHF", 100)], [("bonds", 10)])
  open(edit books, buy("bonds", 1, "CHF", 100))
  expect trades_on(day(1, 4), mandate, edit books) == []
}

test "open orders that contradict the mandate or the books are refused" {
  mandate = mix([("shares", daily("CHF", 10_000))])
  var unlisted = opening([], []), foreign = opening([], []), renumbered = opening([], [])
  open(edit unlisted, sell("gold", 1))
  expect trades_on(day(1, 4), mandate, edit unlisted) fails :unlisted_asset("gold")
  open(edit foreign, buy("shares", 1, "USD", 100))
  expect trades_on(day(1, 4), mandate, edit foreign) fails :wrong_currency(1)
  open(edit renumbered, buy("shares", 1, "CHF", 100))
  renumbered.next_order_id = 1
  expect trades_on(day(1, 4), mandate, edit renumbered) fails :order_id_reused(1)
}

test "ids carry on past orders that are gone, and are never shared or wrapped around" {
  mandate = mix([("bonds", daily("CHF", 0)), ("shares", daily("CHF", 10_000))])
  var books = opening([("CHF", 100)], [("bonds", 10)])
  for first in [1, 3] {
    books.open_orders.clear()
    _ = trades_on(day(1, 4), mandate, edit books)
    expect books.open_orders.map(order => order.id) == [first, first + 1]
  }

  books.open_orders[1].id = 3
  expect trades_on(day(1, 4), mandate, edit books) fails :order_id_reused(3)
  books.open_orders.clear()
  books.next_order_id = Int.max_value() - 1
  expect trades_on(day(1, 4), mandate, edit books) fails :too_large
}
