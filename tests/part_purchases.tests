// A purchase that the cash covers only in part mustn't leave a rest that can never be ordered.

import /src/books { Books }
import /src/mandate { Asset, Mandate }
import /src/samples {
  awaiting, awaiting_june, bought, buy, convert, daily, day, first_trades, foreseen, million, mix,
  opening, owed, run_on, schedule,
}

// Its smallest order is 5 million.
fn large(currency: Str, weight: Int) -> Asset {
  Asset { ..daily(currency, weight), min_order: 5 * million }
}

fn all_in_fund(currency: Str) -> Mandate { mix([("fund", large(currency, 10_000))]) }

test "a purchase waits a day for the rest of its cash, and is then made whole" {
  books = awaiting(5_100_000_00, 4_900_000_00, day(1, 12))
  outlook = foreseen(all_in_fund("CHF"), books)
  expect schedule(outlook) == [(day(1, 12), bought("fund", 100_000))]
  expect outlook.ending == :completes(day(1, 13))
}

test "a purchase that waits is under way, and awaits cash" {
  var books = awaiting(5_100_000_00, 4_900_000_00, day(1, each(8, 12)))
  batch = run_on(day(1, 11), all_in_fund("CHF"), edit books)
  expect batch.orders == [] and batch.status == :under_way
  expect batch.holdings["fund"].step == :awaits_cash
}

test "a part purchase is the largest that leaves twice the smallest order" {
  books = awaiting_june(14 * million, 3 * million)
  expect schedule(foreseen(all_in_fund("CHF"), books))
    == [(day(1, 11), bought("fund", 70_000)), (day(6, 1), bought("fund", 100_000))]
}

test "a part purchase is in whole lots, and its rest is measured at the latest price" {
  (lot, min_order, units) =
    each((1, 5 * million, 70_000), (1, 5 * million + 1, 69_999), (3000, 5 * million, 66_000))
  mandate = mix([("fund", Asset { ..daily("CHF", 10_000), lot, min_order, headroom: 100 })])
  expect first_trades(mandate, awaiting_june(14 * million, 3 * million))
    == [buy("fund", units, "CHF", units * 101_00)]
}

test "a rest within the tolerance isn't waited for" {
  mandate = Mandate { ..all_in_fund("CHF"), tolerance: 200 }
  (cash, orders) = each((9_900_000_00, 1), (9_800_000_00, 1), (9_799_900_00, 0))
  expect first_trades(mandate, awaiting_june(cash, 10 * million - cash))
    == List.filled(orders, bought("fund", cash / 100_00))
}

test "a rest that's only due to the headroom isn't waited for" {
  mandate = mix([("fund", Asset { ..large("CHF", 10_000), headroom: 50 })])
  expect first_trades(mandate, awaiting_june(10 * million, 1000_00))
    == [buy("fund", 99_502, "CHF", 99_502 * 100_50)]
}

// The fund's target is 10 million, and what's neither cash nor owed is in a lot that can't be
// split.
fn beside_gold(currency: Str) -> Mandate {
  mix([("fund", large(currency, 5000)), ("gold", Asset { ..daily("CHF", 5000), lot: 1_000_000 })])
}

test "a purchase waits only if the money to come, in any currency, would pay for half its rest" {
  short = each(0, 1)
  var books = opening([("CHF", 6 * million + short)], [("gold", 120_000)])
  books.receivables = [owed(each("CHF", "USD"), 2 * million - short, day(6, 1))]
  expect first_trades(beside_gold("CHF"), books) == List.filled(short, bought("fund", 60_000))
}

test "a purchase waits for a conversion" {
  books = opening([("USD", 5_100_000_00), ("CHF", 4_900_000_00)], [])
  expect schedule(foreseen(all_in_fund("USD"), books)) == [
    (day(1, 11), convert("CHF", "USD", 4_900_000_00)),
    (day(1, 13), bought("fund", 100_000, "USD")),
  ]
}

test "a purchase doesn't wait for cash that's too little to convert" {
  mandate = Mandate { ..all_in_fund("USD"), min_conversion: 3 * million + 1 }
  cash = each(7 * million, 14 * million)
  expect first_trades(mandate, opening([("USD", cash), ("CHF", 3 * million)], []))
    == [bought("fund", cash / 100_00, "USD")]
}

test "a purchase waits for cash that's converted together with another's" {
  var mandate = mix([("first", large("USD", 6250)), ("fund", large("USD", 3750))])
  mandate.min_conversion = million
  expect first_trades(mandate, opening([("USD", 5_100_000_00), ("CHF", 10_900_000_00)], []))
    == [convert("CHF", "USD", 10_900_000_00)]
}

test "a purchase doesn't wait for cash that another currency's purchase needs" {
  var mandate = beside_gold("USD")
  mandate.assets["gold"].weight = 3000
  mandate.assets["swiss"] = daily("CHF", 2000)
  books = opening([("USD", 6 * million), ("CHF", 4 * million)], [("gold", 100_000)])
  expect first_trades(mandate, books)
    == [bought("fund", 60_000, "USD"), buy("swiss", 40_000, "CHF", 4 * million)]
}

test "a purchase doesn't wait if no order or money would be awaited" {
  // The francs could pay for one conversion, but are split into two that are each too small.
  var mandate = mix([
    ("fund", large("USD", 4000)),
    ("europe", Asset { ..daily("EUR", 3100), headroom: 100 }),
    ("bonds", Asset { ..daily("USD", 2900), lot: 72_500 }),
  ])

  mandate.min_conversion = 10_250_000_00
  expect first_trades(mandate, opening([("USD", 7 * million), ("CHF", 18 * million)], []))
    == [bought("fund", 70_000, "USD")]
}

test "other purchases use the cash of one that's held back" {
  mandate = mix([("fund", large("CHF", 7500)), ("shares", daily("CHF", 2500))])
  outlook = foreseen(mandate, awaiting_june(6 * million, 6 * million))
  expect schedule(outlook) == [
    (day(1, 11), buy("shares", 30_000, "CHF", 3 * million)),
    (day(6, 1), bought("fund", 90_000)),
  ]
}

// The fund lacks 6 million and the shares 4, but 1.5 million of that is in excess bonds.
fn short_of_its_mix(bonds: Asset) -> (Mandate, Books) {
  mandate = mix([("fund", large("CHF", 600)), ("shares", daily("CHF", 5000)), ("bonds", bonds)])
  var books = awaiting(5_100_000_00, 3_400_000_00, day(1, 12))
  books.holdings = Map.of_pairs([("shares", 460_000), ("bonds", 455_000)])
  (Mandate { ..mandate, tolerance: 400 }, books)
}

test "a purchase doesn't wait if the others would leave it too little for any order" {
  (mandate, books) = short_of_its_mix(large("CHF", 4400))
  outlook = foreseen(mandate, books)
  expect schedule(outlook) == [
    (day(1, 11), bought("fund", 51_000)),
    (day(1, 12), buy("shares", 34_000, "CHF", 3_400_000_00)),
  ]

  expect outlook.ending == :completes(day(1, 13))
}

test "a purchase waits if a sale could make up for what the others take" {
  (mandate, books) = short_of_its_mix(daily("CHF", 4400))
  outlook = foreseen(mandate, books)
  expect schedule(outlook).last() == (day(1, 14), bought("fund", 60_000))
  expect outlook.ending == :completes(day(1, 15))
}
