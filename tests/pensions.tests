// Pensions that fall due during a transition.

import time { Date }
import ./fund { Fund }
import /src/batch { Batch, Deficit }
import /src/books { Books, Event, Payment, Pension }
import /src/mandate { Asset, Mandate }
import /src/money { Money }
import /src/order { Trade }
import /src/outlook { Balance }
import /src/samples {
  convert, daily, day, first_trades, foreseen, million, mix, opening, owed, pension, report, run_on,
  schedule, sell, shares,
}

fn all_in_shares(currency: Str) -> Mandate {
  mix([("shares", daily(currency, 10_000))], 3 * million)
}

fn books_with(cash: Money, receivables: [Payment], pensions: [Pension]) -> Books {
  Books { ..opening([("CHF", cash)], []), receivables, pensions }
}

// Returns the batch of each business day from 11 January until the transition ends.
fn runs(mandate: Mandate, books: Books) -> Map<Date, Batch> {
  var fund = Fund.new(mandate, books)
  _ = fund.run_to_end()
  fund.batches
}

fn dated_trades(batches: Map<Date, Batch>) -> List<(Date, Trade)> {
  batches.keys().flat_map(date => batches[date].orders.map(order => (date, order.trade)))
}

test "cash is kept for the pensions in view, and they aren't awaited" {
  expect all_in_shares("CHF").look_ahead_days == 90
  mandate = Mandate { ..all_in_shares("CHF"), look_ahead_days: each(90, 14) }
  pensions = [pension(2 * million, day(1, 25)), pension(2 * million, day(6, 25))]
  books = books_with(12 * million, [], pensions)
  batches = runs(mandate, books)
  expect dated_trades(batches) == [(day(1, 11), shares(70_000))]
  expect batches[day(1, 12)].status == :complete
  expect batches.all((_, batch) => batch.shortfalls.is_empty() and batch.deficits == [])
  expect first_trades(Mandate { ..mandate, look_ahead_days: 13 }, books) == [shares(90_000)]
}

test "a pension is in view by its pay day, even if that's past" {
  (due, look_ahead_days, units) = each(
    (day(1, 24), 11, 70_000),
    (day(1, 24), 10, 90_000),
    (day(1, 4), 0, 70_000),
    (day(12, 31), Int.max_value(), 70_000),
  )

  books = books_with(12 * million, [], [pension(2 * million, due)])
  expect first_trades(Mandate { ..all_in_shares("CHF"), look_ahead_days }, books) == [shares(units)]
}

test "no cash is kept for a pension if money is owed before its pay day" {
  (arrives, due) = each((22, 25), (25, 25), (22, 24))
  receivables = [owed("CHF", 2 * million, day(1, arrives))]
  books = books_with(12 * million, receivables, [pension(2 * million, day(1, due))])
  expect dated_trades(runs(all_in_shares("CHF"), books))
    == if (arrives, due) == (22, 25) {
      [(day(1, 11), shares(90_000))]
    } else {
      [(day(1, 11), shares(70_000)), (day(1, arrives), shares(20_000))]
    }
}

test "late money, foreign money and an unfilled sale free no cash" {
  var mandate = all_in_shares("CHF")
  var books = books_with(12 * million, [], [pension(2 * million, day(1, 25))])
  match each(0..3) {
    0 => books.receivables = [owed("CHF", 2 * million, day(1, 8))]
    1 => books.receivables = [owed("USD", 2 * million, day(1, 12))]
    else => {
      mandate.assets["bonds"] = daily("CHF", 0)
      books.holdings["bonds"] = 20_000
    }
  }

  expect first_trades(mandate, books).last() == shares(70_000)
}

test "the pay day that needs most decides what's kept" {
  receivables = [owed("CHF", 3 * million, day(2, 1)), owed("CHF", 10 * million, day(6, 1))]
  pensions = [3, 1, 2].map(month => pension(2 * million, day(month, 25)))
  books = books_with(12 * million, receivables, pensions)
  batches = runs(all_in_shares("CHF"), books)
  expect dated_trades(batches) == [(day(1, 11), shares(60_000)), (day(6, 1), shares(100_000))]
  expect batches.all((_, batch) => batch.deficits == [])

  forecast = foreseen(all_in_shares("CHF"), books)
  expect schedule(forecast) == dated_trades(batches) and forecast.ending == :completes(day(6, 2))
  expect forecast.lowest_francs == Balance { date: day(3, 25), amount: 3 * million }
}

test "francs that a pay day needs aren't converted, even for an overdraft" {
  var books = books_with(
    6 * million,
    [owed("CHF", 9 * million, day(6, 1))],
    [pension(2 * million, day(1, 25))],
  )

  books.cash["USD"] = each(0, -2 * million)
  expect first_trades(all_in_shares("USD"), books) == [convert("CHF", "USD", million)]
}

test "a small excess is sold if pensions leave too little for a purchase" {
  mandate = Mandate {
    ..mix([("bonds", daily("CHF", 9000)), ("shares", daily("CHF", 1000))], 3 * million),
    tolerance: 500,
  }

  to_come = each(0, 1_900_000_00)
  receivables = [owed("CHF", to_come, day(1, 18))]
  var books = books_with(5 * million - to_come, receivables, [pension(1_900_000_00, day(1, 25))])
  books.holdings = Map.of_pairs([("bonds", 92_000), ("shares", 7000)])
  expect first_trades(mandate, books) == [sell("bonds", 2000), shares(1000)]
}

fn deficit(pay_day: Date, amount: Money) -> Deficit { Deficit { pay_day, amount } }

test "money that doesn't come leaves a deficit, and then a shortfall once the pension is paid" {
  mandate = all_in_shares("CHF")
  payment = pension(2 * million, day(1, 25))
  receivables = [owed("CHF", 2 * million, day(1, 22))]
  var fund = Fund.new(mandate, books_with(12 * million, receivables, [payment]))
  fund.run_through(day(1, 21))
  edit books = fund.books
  expect run_on(day(1, 22), mandate, edit books).deficits == []

  unpaid = run_on(day(1, 25), mandate, edit books)
  expect unpaid.orders == [] and unpaid.shortfalls.is_empty() and unpaid.status == :under_way
  expect unpaid.deficits == [deficit(day(1, 25), 2 * million)]

  report(mandate, Event.pension_paid(payment.reference, 2 * million), edit books)
  paid = run_on(day(1, 25), mandate, edit books)
  expect paid.shortfalls == Map.of_pairs([("CHF", 2 * million)]) and paid.deficits == []
}

test "each pay day with a deficit is listed once, in order, and includes a shortfall" {
  pensions = [
    pension(900, day(3, 25)),
    pension(500, day(2, 25)),
    pension(0, day(1, 15)),
    pension(200, day(1, 24)),
    pension(100, day(1, 22)),
    pension(50, day(1, 4)),
    pension(5000, day(6, 25)),
  ]

  var books = books_with(3 * million - 10, [owed("CHF", 1000, day(2, 1))], pensions)
  batch = run_on(day(1, each(10, 11)), all_in_shares("CHF"), edit books)
  expect batch.shortfalls["CHF"] == 10
  expect batch.deficits
    == [deficit(day(1, 4), 60), deficit(day(1, 22), 360), deficit(day(3, 25), 760)]
}

// Bonds and shares are on their targets, until a pension of 200,000 comes off the mix.
fn balanced(lot: Int = 1) -> (Mandate, Books) {
  half = Asset { ..daily("CHF", 5000), lot }
  var books = books_with(3 * million, [], [pension(200_000_00, day(1, 25))])
  books.holdings = Map.of_pairs([("bonds", 50_000), ("shares", 50_000)])
  (Mandate { ..mix([("bonds", half), ("shares", half)], 3 * million), tolerance: 500 }, books)
}

test "a fund is stalled if only passing a target would cure its deficit" {
  (mandate, books) = balanced(lot: 10_000)
  batch = runs(mandate, books)[day(1, 11)]
  expect batch.orders == [] and batch.status == :stalled and batch.shortfalls.is_empty()
  expect batch.deficits == [deficit(day(1, 25), 200_000_00)]
}

test "holdings within their tolerance are sold to their targets for a deficit" {
  (mandate, books) = balanced()
  batches = runs(mandate, books)
  expect dated_trades(batches)
    == [(day(1, 11), sell("bonds", 1000)), (day(1, 11), sell("shares", 1000))]
  expect batches[day(1, 11)].deficits == [deficit(day(1, 25), 200_000_00)]
  expect batches[day(1, 12)].deficits == [] and batches[day(1, 12)].status == :under_way
  expect batches[day(1, 13)].status == :complete
}

test "holdings within their tolerance are kept if a later sale will cure the deficit in time" {
  (start, opening_books) = balanced()
  var mandate = copy start, books = copy opening_books

  // It's ordered on the 13th and deals on the 20th, so its money is due on the 22nd or the 25th.
  days = each(2, 3)
  mandate.assets["hedge"] = Asset {
    ..daily("CHF", 0),
    dealing: :monthly(day: 20, notice: 3),
    settlement_days: u16(days),
  }

  books.holdings = Map.of_pairs([("bonds", 51_000), ("shares", 49_000), ("hedge", 2000)])
  expect first_trades(mandate, books) == if days == 2 { [] } else { [sell("bonds", 1000)] }
}

fn with_dollars(due: Date) -> Books {
  var books = books_with(3 * million, [], [pension(2 * million, due)])
  books.cash["USD"] = 10 * million
  books
}

test "dollars are converted for a deficit once, and before they're invested" {
  mandate = all_in_shares("USD")
  due = day(1, each(25, 12))
  var books = with_dollars(due)
  expect dated_trades(runs(mandate, books)) == [
    (day(1, 11), convert("USD", "CHF", 2_020_000_00)),
    (day(1, 11), shares(79_800, "USD")),
    (day(1, 13), convert("CHF", "USD", 20_000_00)),
    (day(1, 15), shares(200, "USD")),
  ]

  expect runs(mandate, books).values().last()?.status == :complete
  expect run_on(day(1, 11), mandate, edit books).deficits == [deficit(due, 2 * million)]
  expect run_on(day(1, 11), mandate, edit books).orders == []
}

test "francs are in time if they're due before the pay day, or as soon as a conversion" {
  (arrives, due) = each((22, 25), (25, 25), (13, 12), (14, 12), (11, 11), (8, 25))
  var books = with_dollars(day(1, due))
  books.receivables = [owed("CHF", 2 * million, day(1, arrives))]
  is_in_time = [22, 13, 11].has(arrives)
  expect first_trades(all_in_shares("USD"), books)[0]
    == if is_in_time { shares(100_000, "USD") } else { convert("USD", "CHF", 2_020_000_00) }
}

test "only what the sales won't bring for a deficit is converted, however little that is" {
  mandate = Mandate {
    ..mix([("bonds", daily("CHF", 5000)), ("shares", daily("USD", 5000))], 3 * million),
    tolerance: 1000,
    min_conversion: 10 * million,
  }

  var books = with_dollars(day(1, 25))
  books.holdings["bonds"] = 100_000
  expect first_trades(mandate, books)
    == [sell("bonds", 10_000), convert("USD", "CHF", 1_010_000_00), shares(89_900, "USD")]
}

test "what's converted for a shortfall of francs isn't converted again for the deficit" {
  var books = with_dollars(day(1, 25))
  books.cash["CHF"] = 2 * million
  expect first_trades(all_in_shares("USD"), books)[0]
    == convert("USD", "CHF", 1_010_000_00 + 2_009_900_00)
}

test "a shortfall in any currency comes before a deficit" {
  var books = with_dollars(day(1, 25))
  books.cash["EUR"] = -9 * million
  books.receivables = [owed("USD", 5 * million, day(6, 1))]
  expect first_trades(all_in_shares("USD"), books)
    == [convert("USD", "EUR", 9_090_000_00), convert("USD", "CHF", 910_000_00)]
}

test "a pension that comes into view can force a sale of what was just bought" {
  mandate = Mandate { ..all_in_shares("CHF"), look_ahead_days: 13 }
  books = books_with(12 * million, [], [pension(2 * million, day(1, 25))])
  expect dated_trades(runs(mandate, books))
    == [(day(1, 11), shares(90_000)), (day(1, 12), sell("shares", 20_000))]
}

test "a purchase isn't held back for francs that a pension needs" {
  mandate = mix(
    [
      ("gold", Asset { ..daily("CHF", 5000), lot: 1_000_000 }),
      ("shares", Asset { ..daily("CHF", 5000), min_order: 2 * million }),
    ],
    3 * million,
  )

  // The shares' target is 10 million, and the cash covers 9.
  (arrives, units) = each((million, 90_000), (2 * million, 60_000))
  receivables = [owed("CHF", arrives, day(1, 18))]
  var books = books_with(12 * million, receivables, [pension(million, day(1, 25))])
  books.holdings["gold"] = (12 * million - arrives) / 100_00
  expect first_trades(mandate, books) == [shares(units)]
}

test "a forecast ends at the first completion, though a later pension will force a sale" {
  mandate = mix([("shares", daily("CHF", 10_000))])
  books = books_with(10 * million, [], [pension(3 * million, day(4, 23))])
  forecast = foreseen(mandate, books)
  expect forecast.ending == :completes(day(1, 12))
  expect forecast.lowest_francs == Balance { date: day(1, 11), amount: 10 * million }

  var fund = Fund.new(mandate, books)
  fund.run_through(day(4, 30))
  expect dated_trades(fund.batches)
    == [(day(1, 11), shares(100_000)), (day(1, 25), sell("shares", 30_000))]
}
