// A monthly fund has first call only on cash that it can use by its next cutoff.

import /src/books { Books }
import /src/mandate { Asset, Mandate }
import /src/order { Trade }
import /src/samples {
  awaiting_june, bought, buy, convert, daily, day, halves, million, opening, outlook_from, owed,
  pension, schedule, sell, shares,
}

fn january(first_run: Int, mandate: Mandate, books: Books) -> List<(Int, Trade)> {
  schedule(outlook_from(day(1, first_run), mandate, books))
    .filter(((date, _)) => date < day(2, 1))
    .map(((date, trade)) => (Int(date.day), trade))
}

fn property(units: Int, currency: Str = "CHF") -> Trade { bought("property", units, currency) }

test "cash isn't held for a monthly fund that can't reach its smallest order by the cutoff" {
  expect january(11, halves("CHF", 5 * million), awaiting_june(4 * million, 16 * million))
    == [(11, shares(40_000))]
}

test "cash isn't converted for a monthly fund if it would come too late" {
  expect january(22, halves("USD", 0), awaiting_june(4 * million, 16 * million))
    == [(22, shares(40_000))]
}

test "cash is held if money that's due before the cutoff makes up the smallest order" {
  var books = awaiting_june(million, 18 * million)
  due = each(8, 18, 21, 22)
  books.receivables.push(owed("CHF", million, day(1, due)))
  trades = january(11, halves("CHF", 2 * million), books)
  match due {
    18 => expect trades == [(20, property(20_000))]
    21 => expect trades == [(21, property(20_000))]
    else => expect trades[0] == (11, shares(10_000))
  }
}

test "cash is converted ahead of other purchases only if it settles before the cutoff" {
  (first_run, days) = each((19, 2), (20, 2), (21, 0), (22, 0), (15, 4), (15, 5))
  mandate = Mandate { ..halves("USD", 0), conversion_days: u16(days) }
  is_in_time = [(19, 2), (21, 0), (15, 4)].has((first_run, days))
  expect january(first_run, mandate, awaiting_june(4 * million, 16 * million))[0].1
    == if is_in_time { convert("CHF", "USD", 4 * million) } else { shares(40_000) }
}

test "foreign money counts if it can be converted before the cutoff" {
  var books = awaiting_june(4 * million, 35 * million)
  due = each(19, 20)
  books.receivables.push(owed("USD", million, day(1, due)))
  trades = january(11, halves("CHF", 5 * million), books)
  if due == 19 {
    expect trades == [(19, convert("USD", "CHF", million)), (21, property(50_000))]
  } else {
    expect trades[0] == (11, shares(40_000))
  }
}

test "foreign cash doesn't count toward a cutoff if it's too little to convert" {
  mandate = Mandate { ..halves("CHF", 5 * million), min_conversion: million + each(0, 1) }
  var books = awaiting_june(4 * million, 35 * million)
  books.cash["USD"] = million
  expect january(11, mandate, books).has((11, shares(40_000))) == (mandate.min_conversion > million)
}

test "two monthly funds don't count on the same foreign money" {
  var mandate = halves("CHF", 3 * million)
  mandate.assets["hedge"] = Asset { ..mandate.assets["property"], currency: "EUR", weight: 3000 }
  mandate.assets["property"].weight = 2000
  var books = opening([("CHF", 2 * million)], [])
  books.receivables = [owed("USD", 4 * million, day(1, 15)), owed("USD", 94 * million, day(6, 1))]
  expect january(11, mandate, books)[0] == (11, shares(20_000))
}

test "cash isn't held for an order that would wait so as not to strand its rest" {
  expect january(11, halves("CHF", 5 * million), awaiting_june(6 * million, 14 * million))
    == [(11, shares(60_000))]
}

test "only what a monthly order would take is held, if it's to leave a rest" {
  expect january(11, halves("CHF", 5 * million), awaiting_june(14 * million, 20 * million))
    == [(11, shares(70_000)), (20, property(70_000))]
}

test "cash is held for a part purchase if too little would come after it to wait for" {
  var mandate = halves("CHF", 5 * million), books = opening([("CHF", 3 * million)], [])
  mandate.assets["shares"].weight = 500
  mandate.assets["gold"] = Asset { ..daily("CHF", 4500), lot: 1_000_000 }
  books.holdings["gold"] = 140_000
  books.receivables = [owed("CHF", 3 * million, day(1, 18))]
  expect january(11, mandate, books) == [(20, property(60_000))]
}

test "what other purchases leave is converted for a monthly fund that will miss its cutoff" {
  expect january(22, halves("USD", 0), awaiting_june(14 * million, 6 * million))
    == [(22, shares(100_000)), (22, convert("CHF", "USD", 4 * million))]
}

test "a conversion that would come too late isn't put first, though cash in hand makes an order" {
  var mandate = halves("USD", 0), books = awaiting_june(4 * million, 15 * million)
  mandate.conversion_days = 9
  books.cash["USD"] = million
  expect january(11, mandate, books) == [(11, shares(40_000)), (20, property(10_000, "USD"))]
}

test "a conversion that's too late for a cutoff is still made from what other purchases leave" {
  var mandate = halves("USD", 0), books = awaiting_june(14 * million, 5 * million)
  mandate.conversion_days = 9
  books.cash["USD"] = million
  expect january(11, mandate, books)[..2]
    == [(11, shares(100_000)), (11, convert("CHF", "USD", 4 * million))]
}

test "cash that's short of a monthly fund's next lot is held, since the price may fall" {
  var mandate = halves("CHF", 0)
  mandate.assets["property"].lot = 30_000
  expect january(11, mandate, awaiting_june(5 * million, 15 * million))
    == [(20, property(30_000)), (20, shares(20_000))]
}

// A million above the reserve, and a million that's owed on 18 January, make the smallest order.
fn just_enough() -> (Mandate, Books) {
  var books = awaiting_june(4 * million, 19 * million)
  books.receivables.push(owed("CHF", million, day(1, 18)))
  (Mandate { ..halves("CHF", 2 * million), pension_reserve: 3 * million }, books)
}

test "francs that a pension needs don't count toward a cutoff" {
  (mandate, books) = just_enough()
  expect january(11, mandate, books) == [(20, property(20_000))]
  expect january(11, mandate, Books { ..books, pensions: [pension(million, day(1, 25))] })
    == [(11, shares(10_000))]
}

test "francs count toward a cutoff if later francs, or cash that's kept, will pay the pension" {
  (mandate, start) = just_enough()
  var books = copy start
  if each(true, false) {
    books.receivables.push(owed("CHF", million, day(2, 10)))
    books.pensions = [pension(million, day(2, 25))]
  } else {
    books.cash["CHF"] += million
    books.pensions = [pension(million, day(1, each(15, 18)))]
  }

  expect january(11, mandate, books) == [(20, property(20_000))]
}

test "a sale's proceeds don't count toward a cutoff if they're to cure a deficit" {
  var mandate = halves("USD", 2 * million), books = awaiting_june(0, 19 * million)
  mandate.assets["shares"].currency = "USD"
  mandate.assets["bonds"] = daily("CHF", 0)
  books.holdings["bonds"] = 10_000
  books.cash["USD"] = million
  expect january(11, mandate, books).last() == (20, property(20_000, "USD"))

  books.pensions = [pension(million, day(1, each(12, 25)))]
  expect january(11, mandate, books)[1..] == [(11, buy("shares", 10_000, "USD", million))]
}

test "a sale's proceeds count toward a cutoff if the cash for the pension is in hand" {
  var mandate = halves("CHF", 2 * million), books = awaiting_june(2 * million, 19 * million)
  mandate.assets["bonds"] = daily("CHF", 0)
  books.holdings["bonds"] = 10_000
  books.pensions = [pension(million, day(1, 25))]
  expect january(11, mandate, books)[1..] == [(20, property(20_000))]
}

test "francs count toward a cutoff if dollars were converted for the pension" {
  var mandate = halves("CHF", million), books = awaiting_june(0, 19 * million)
  mandate.assets["shares"].currency = "USD"
  books.receivables[0].currency = "USD"
  books.receivables.push(owed("CHF", million / 2, day(1, 18)))
  books.cash["USD"] = 1_510_000_00
  books.pensions = [pension(million, day(1, 18))]
  expect january(11, mandate, books)[..2]
    == [(11, convert("USD", "CHF", 1_010_000_00)), (11, convert("USD", "CHF", million / 2))]
}

test "a sale that settles on its dealing day comes after the run that could convert it" {
  var mandate = halves("USD", 5 * million), books = awaiting_june(2 * million, 10 * million)
  deals = each(18, 19)
  mandate.assets["old"] = Asset {
    ..daily("CHF", 0),
    dealing: :monthly(day: deals, notice: 0),
    settlement_days: 0,
  }

  books.holdings["old"] = 80_000
  trades = schedule(outlook_from(day(1, 11), mandate, books))
  if deals == 19 {
    expect trades == [
      (day(1, 11), shares(20_000)),
      (day(1, 15), sell("old", 80_000)),
      (day(1, 20), shares(80_000)),
      (day(6, 1), convert("CHF", "USD", 10 * million)),
      (day(6, 18), property(100_000, "USD")),
    ]
  } else {
    expect trades[..4] == [
      (day(1, 11), convert("CHF", "USD", 2 * million)),
      (day(1, 14), sell("old", 80_000)),
      (day(1, 19), convert("CHF", "USD", 8 * million)),
      (day(1, 21), property(100_000, "USD")),
    ]
  }
}
