import sim
import time { Date }
import /pacer { forecast }
import /src/books { Books }
import /src/mandate { Mandate }
import /src/outlook { Balance }
import /src/samples {
  buy, convert, daily, day, flat_market, million, mix, monthly, open, opening, owed, pension,
  schedule, sell,
}

test "a sale, a conversion and a purchase each wait for the one before to settle" {
  mandate = mix([("bonds", daily("CHF", 0)), ("world", daily("USD", 10_000))])
  market = flat_market(mandate, day(1, each(2, 4)))
  books = opening([], [("bonds", 80)])
  outlook = forecast(mandate, market, books, day(1, 5), day(1, 11))
  expect schedule(outlook) == [
    (day(1, 4), sell("bonds", 80)),
    (day(1, 6), convert("CHF", "USD", 8000)),
    (day(1, 8), buy("world", 100, "USD", 10_000)),
  ]

  expect outlook.ending == :completes(day(1, 11))
  expect forecast(mandate, market, books, day(1, 5), day(1, 10)).ending == :still_under_way
}

test "late proceeds that miss a cutoff put the end off by a month" {
  mandate = mix([("property", monthly("CHF", 10_000))])
  books = Books { ..opening([], []), receivables: [owed("CHF", 5000, day(1, 15))] }
  (arrives, ordered, ends) =
    each((day(1, 22), day(1, 22), day(2, 1)), (day(1, 25), day(2, 17), day(3, 1)))
  outlook = forecast(mandate, flat_market(mandate, day(1, 18)), books, arrives, day(12, 31))
  expect schedule(outlook) == [(ordered, buy("property", 50, "CHF", 5000))]
  expect outlook.ending == :completes(ends)
}

test "a purchase that the price has outrun is placed again" {
  mandate = mix([("shares", daily("CHF", 10_000))])
  var books = opening([("CHF", 900)], [])
  open(edit books, buy("shares", 10, "CHF", 900))
  outlook = forecast(mandate, flat_market(mandate, day(1, 4)), books, day(1, 5), day(12, 31))
  expect schedule(outlook) == [(day(1, 5), buy("shares", 9, "CHF", 900))]
}

test "a fund that can't fill its reserve sells everything, and stalls" {
  mandate = mix([("shares", daily("CHF", 10_000))], reserve: 1001)
  books = opening([], [("shares", 10)])
  outlook = forecast(mandate, flat_market(mandate, day(1, 4)), books, day(1, 5), day(12, 31))
  expect schedule(outlook) == [(day(1, 4), sell("shares", 10))]
  expect outlook.ending == :stalls(day(1, 6))
}

// It keeps its francs, and is under way until 100 more come on 1 February.
fn all_in_cash() -> (Mandate, Books) {
  books = Books { ..opening([("CHF", 1000)], []), receivables: [owed("CHF", 100, day(2, 1))] }
  (Mandate { ..mix([]), cash_weight: 10_000 }, books)
}

test "a pension is paid before the run on its pay day, or the next if it's due already" {
  (due, paid) = each((25, 25), (24, 22), (12, 12), (11, 12), (4, 12))
  (mandate, start) = all_in_cash()
  books = Books { ..start, pensions: [pension(300, day(1, due))] }
  outlook = forecast(mandate, flat_market(mandate, day(1, 11)), books, day(1, 12), day(12, 31))
  expect outlook.lowest_francs == Balance { date: day(1, paid), amount: 700 }
  expect outlook.ending == :completes(day(2, 1))
}

test "the lowest balance has the first day with so few francs, and only runs count" {
  (mandate, start) = all_in_cash()
  pensions = [pension(100, day(2, 1)), pension(300, day(1, 25)), pension(500, day(2, 2))]
  books = Books { ..start, pensions: pensions[..] }
  (until, date, amount) =
    each((day(12, 31), 25, 700), (day(1, 22), 11, 1000), (day(1, 10), 11, 1000))
  outlook = forecast(mandate, flat_market(mandate, day(1, 11)), books, day(1, 12), until)
  expect outlook.lowest_francs == Balance { date: day(1, date), amount }
}

test "an overdue bill is paid before the second run, whenever late money is expected" {
  (due, arrives, ends) = each(
    (day(2, 1), day(1, 12), day(2, 1)),
    (day(2, 1), day(3, 1), day(2, 1)),
    (day(1, 4), day(3, 1), day(3, 1)),
  )

  mandate = all_in_cash().0
  books = Books {
    ..opening([("CHF", 10 * million)], []),
    payables: [owed("CHF", 8 * million, day(1, 8))],
    pensions: [pension(3 * million, day(1, 25))],
    receivables: [owed("CHF", 20 * million, due)],
  }

  outlook = forecast(mandate, flat_market(mandate, day(1, 11)), books, arrives, day(12, 31))
  expect outlook.lowest_francs == Balance { date: day(1, 25), amount: -million }
  expect outlook.ending == :completes(ends)
}

fn some_weekday() -> Date {
  day(1, 4).plus_days(7 * Sim.below(4) + Sim.below(5)) else panic("the calendar ended")
}

test "the lowest balance counts all that's to be paid, and only money owed to the fund is put off" (
  _seed: u8,
) {
  (start, opened) = all_in_cash()
  var mandate = copy start, books = copy opened
  mandate.assets["shares"] = daily("CHF", 0)
  arrives = some_weekday()

  // Each change to the account, with the first day on which it may be made.
  var changes = List<(Date, Int)>()
  for _ in 0..Sim.below(8) {
    amount = 1 + Sim.below(500)
    due = some_weekday()
    match Sim.below(3) {
      0 => {
        books.receivables.push(owed("CHF", amount, due))
        changes.push((if due < day(1, 11) { arrives } else { due }, amount))
      }
      1 => {
        books.payables.push(owed("CHF", amount, due))
        changes.push((due, -amount))
      }
      else => {
        books.pensions.push(pension(amount, due))
        changes.push((due, -amount))
      }
    }
  }

  // A purchase that should have settled last week becomes an overdue bill once it's filled.
  if Sim.below(2) == 0 {
    open(edit books, buy("shares", 1, "CHF", 100))
    mandate.assets["shares"].settlement_days = 30
    changes.push((day(1, 6), -100))
  }

  var lowest = Balance { date: day(1, 11), amount: 1000 }
  for date in day(1, 12).through(day(1, 29)) {
    amount = 1000 + changes.filter(change => change.0 <= date).sum(change => change.1)
    if amount < lowest.amount { lowest = Balance { date, amount } }
  }

  market = flat_market(mandate, day(1, 11))
  expect forecast(mandate, market, books, arrives, day(1, 29)).lowest_francs == lowest
}
