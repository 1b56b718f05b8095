import ./books { Books }
import ./mandate { Asset, Mandate }
import ./samples { daily, day, flat_market, mix, monthly, open, opening, owed, sell }
import /pacer { release }

fn batch_on(today: Date, mandate: Mandate, take books: Books) -> Batch {
  release(mandate, flat_market(mandate, today), edit books)
}

test "each holding says what it's waiting for" {
  mandate = mix([
    ("bonds", daily("CHF", 1000)),
    ("gold", Asset { ..daily("CHF", 1000), lot: 5 }),
    ("hedge", monthly("CHF", 0)),
    ("property", monthly("CHF", 2000)),
    ("swiss", daily("CHF", 2000)),
    ("world", daily("USD", 4000)),
  ])

  books = opening([], [("bonds", 61), ("gold", 9), ("hedge", 10), ("swiss", 20)])
  batch = batch_on(day(1, 4), mandate, books)
  expect batch.status == :under_way
  expect batch.holdings.values() == [
    Progress { value: 6100, target: 1000, step: :on_order },
    Progress { value: 900, target: 1000, step: :too_small_to_order },
    Progress { value: 1000, target: 0, step: :awaits_window(day(1, 20)) },
    Progress { value: 0, target: 2000, step: :awaits_window(day(1, 20)) },
    Progress { value: 2000, target: 2000, step: :on_target },
    Progress { value: 0, target: 5000, step: :awaits_cash },
  ]
}

test "open orders that new prices would take past their targets are pointed out" {
  mandate = mix([("bonds", daily("CHF", 5000)), ("shares", daily("CHF", 5000))])
  var books = opening([("CHF", 4000)], [("bonds", 60)]), market = flat_market(mandate, day(1, 4))
  expect release(mandate, market, edit books).orders.size == 2

  market.prices["bonds"] = 50
  batch = release(mandate, market, edit books)
  expect batch.orders == []
    and batch.holdings.all((_, holding) => holding.step is :order_overshoots)
}

test "a transition is complete on target, and nothing is decided at a weekend" {
  mandate = mix([("property", monthly("CHF", 10_000))], reserve: 500)
  books = opening([("CHF", 500)], [("property", 10)])
  expect batch_on(day(1, 8), mandate, books).status == :complete
  expect batch_on(day(1, 9), mandate, books).status == :closed
  expect batch_on(day(1, 8), mandate, opening([("CHF", 1500)], [])).status == :under_way
}

test "a fund is stalled if the money is in a holding that can't be split" {
  reserve = each(0, 1000)
  mandate = mix(
    [("gold", Asset { ..daily("CHF", 5000), lot: 100 }), ("property", monthly("CHF", 5000))],
    reserve,
  )
  expect batch_on(day(1, 4), mandate, opening([], [("gold", 100)])).status == :stalled
}

test "not even the reserve is filled by a sale that would pass a target" {
  mandate = mix([("shares", daily("CHF", 10_000))], reserve: 1000)
  batch = batch_on(day(1, 4), mandate, opening([("CHF", 901)], [("shares", 50)]))
  expect batch.orders == [] and batch.status == :stalled and batch.shortfalls["CHF"] == 99
}

test "shortfalls and late money are named" {
  mandate = mix([("bonds", daily("CHF", 10_000))], reserve: 1000)
  var books = opening([("CHF", 400), ("USD", -5)], [("bonds", 100)])
  books.receivables.push(owed("CHF", 100, day(1, 6)))
  open(edit books, sell("bonds", 5))
  on_time = batch_on(day(1, 6), mandate, books)
  expect on_time.shortfalls == Map.of_pairs([("CHF", 600), ("USD", 5)])
  expect on_time.late_receivables == [] and on_time.late_orders == []

  late = batch_on(day(1, 7), mandate, books)
  expect late.late_receivables == ["owed"] and late.late_orders == [1]
}
