// A trade that can be split into orders that fit its cap, and are large enough, all goes out.

import /src/books { Books }
import /src/mandate { Asset, Mandate }
import /src/money { Money }
import /src/outlook { Forecast }
import /src/samples { daily, day, million, mix, opening, outlook_from, pension, schedule, sell }

fn capped(weight: Int, cap: Money, min_order: Money) -> Asset {
  Asset { ..daily("CHF", weight), cap, min_order }
}

fn foreseen(mandate: Mandate, books: Books) -> Forecast { outlook_from(day(1, 11), mandate, books) }

// Returns the units of each order for an asset.
fn parts(forecast: Forecast, id: Str) -> List<Int> {
  orders = forecast.days.flat_map(entry => entry.orders.filter(order => order.is_for(id)))
  orders.map(order => Int(order.trade.quantity()))
}

// The bonds are worth 100 million, and a first sale of 5 million brings them within the tolerance.
fn tolerant_bonds(weight: Int) -> (Mandate, Books) {
  mandate = Mandate { ..mix([("bonds", capped(weight, 5 * million, million))]), tolerance: 100 }
  (mandate, opening([], [("bonds", 1_000_000)]))
}

test "a rest within the tolerance is sold if a pension or the reserve needs it" {
  (start, opened) = tolerant_bonds(10_000)
  var mandate = copy start, books = copy opened
  if each(true, false) {
    books.pensions = [pension(5_800_000_00, day(2, 25))]
  } else {
    mandate.pension_reserve = 5_800_000_00
  }

  forecast = foreseen(mandate, books)
  expect schedule(forecast)
    == [(day(1, 11), sell("bonds", 38_000)), (day(1, 12), sell("bonds", 20_000))]
  expect forecast.ending == :completes(day(1, 14))
}

test "it's sold if a purchase needs it, and left if it would only be cash" {
  (start, books) = tolerant_bonds(9420)
  (shares, sold) = each((580, 58_000), (501, 58_000), (500, 50_000), (0, 50_000))
  var mandate = Mandate { ..start, cash_weight: 580 - shares }
  mandate.assets["shares"] = daily("CHF", shares)
  forecast = foreseen(mandate, books)
  expect parts(forecast, "bonds").sum() == sold and parts(forecast, "shares").sum() == shares * 100
  expect forecast.ending is :completes(_)
  if shares == 0 { expect forecast.ending == :completes(day(1, 13)) }
}

test "a sale of 17 million goes out in three orders of 5 to 8 million" {
  mandate = mix([("bonds", capped(5000, 8 * million, 5 * million)), ("shares", daily("CHF", 5000))])
  forecast = foreseen(mandate, opening([], [("bonds", 340_000)]))
  expect parts(forecast, "bonds").size == 3 and parts(forecast, "bonds").sum() == 170_000
  expect parts(forecast, "shares").sum() == 170_000
  expect forecast.ending == :completes(day(1, 18))
}

test "so does a purchase, and one that has no split goes out as far as it fits" {
  (cash, cap, count, bought) = each((17, 8, 3, 170_000), (9, 8, 1, 80_000), (20, 6, 4, 200_000))
  mandate = mix([("fund", capped(10_000, cap * million, 5 * million))])
  forecast = foreseen(mandate, opening([("CHF", cash * million)], []))
  expect parts(forecast, "fund").sum() == bought
  expect schedule(forecast).map(entry => entry.0) == day(1, 11).through(day(1, 10 + count))
}
