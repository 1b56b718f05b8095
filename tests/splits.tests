// A trade that can be split into orders that fit its cap, and are large enough, all goes out.

import sim
import time { Date }
import ./fund { Fund }
import /pacer
import /src/books { Books, Event }
import /src/mandate { Asset, Mandate }
import /src/money { Units }
import /src/outlook { Balance, Forecast }
import /src/samples {
  at_par, awaiting_june, buy, capped, daily, day, million, mix, opening, owed, pension, report,
  schedule, sell,
}

// Many small orders for a monthly fund can take years.
fn whole_forecast(mandate: Mandate, books: Books) -> Forecast {
  until = Date.of(2050, 1, 1) else panic("no such day")
  pacer.forecast(mandate, at_par(mandate, day(1, 11)), books, day(1, 12), until)
}

// Returns the units of each order for an asset.
fn parts(forecast: Forecast, id: Str) -> List<Int> {
  orders = forecast.days.flat_map(entry => entry.orders.filter(order => order.is_for(id)))
  orders.map(order => Int(order.trade.quantity()))
}

// The bonds are worth 100 million, and a first sale of 5 million brings them within the tolerance.
fn tolerant_bonds(weight: Int) -> (Mandate, Books) {
  mandate = Mandate {
    ..mix([("bonds", capped("CHF", weight, 5 * million, million))]),
    tolerance: 100,
  }

  (mandate, opening([], [("bonds", 1_000_000)]))
}

test "a rest within the tolerance is sold if a pension or the reserve needs it" {
  (start, opened) = tolerant_bonds(10_000)
  var mandate = copy start, books = copy opened
  if each(true, false) {
    books.pensions = [pension(5_800_000_00, day(2, 25))]
  } else {
    mandate.pension_reserve = 5_800_000_00
  }

  forecast = whole_forecast(mandate, books)
  expect schedule(forecast)
    == [(day(1, 11), sell("bonds", 38_000)), (day(1, 12), sell("bonds", 20_000))]
  expect forecast.ending == :completes(day(1, 14))
}

test "a rest within the tolerance is sold if a purchase needs it, and not if it would be cash" {
  (start, books) = tolerant_bonds(9420)
  (shares, sold) = each((580, 58_000), (501, 58_000), (500, 50_000), (0, 50_000))
  var mandate = Mandate { ..start, cash_weight: 580 - shares }
  mandate.assets["shares"] = daily("CHF", shares)
  forecast = whole_forecast(mandate, books)
  expect parts(forecast, "bonds").sum() == sold and parts(forecast, "shares").sum() == shares * 100
  expect forecast.ending is :completes(_)
  if shares == 0 { expect forecast.ending == :completes(day(1, 13)) }
}

test "a second run in a monthly fund's window doesn't strand the rest of a sale" {
  (start, opened) = tolerant_bonds(10_000)
  var mandate = copy start
  mandate.assets["bonds"].dealing = :monthly(day: 29, notice: 5)
  books = Books { ..opened, pensions: [pension(5_800_000_00, day(3, 25))] }
  expect schedule(whole_forecast(mandate, books))
    == [(day(1, 20), sell("bonds", 38_000)), (day(2, 17), sell("bonds", 20_000))]
}

test "a sale of 17 million goes out in three orders of 5 to 8 million" {
  mandate =
    mix([("bonds", capped("CHF", 5000, 8 * million, 5 * million)), ("shares", daily("CHF", 5000))])
  forecast = whole_forecast(mandate, opening([], [("bonds", 340_000)]))
  expect parts(forecast, "bonds").size == 3 and parts(forecast, "bonds").sum() == 170_000
  expect parts(forecast, "shares").sum() == 170_000
  expect forecast.ending == :completes(day(1, 18))
}

test "a purchase that has a split all goes out, and one that has none goes out as far as it fits" {
  (cash, cap, count, bought) = each((17, 8, 3, 170_000), (9, 8, 1, 80_000), (20, 6, 4, 200_000))
  mandate = mix([("fund", capped("CHF", 10_000, cap * million, 5 * million))])
  forecast = whole_forecast(mandate, opening([("CHF", cash * million)], []))
  expect parts(forecast, "fund").sum() == bought
  expect schedule(forecast).map(entry => entry.0) == day(1, 11).through(day(1, 10 + count))
}

// The funds below are worth 10,000 units, so that a weight is a target in units.
const price = 100_00

// Its cap is often less than twice its smallest order, and neither need be a whole number of lots.
fn some_capped(weight: Int) -> Asset {
  lot = sim.one_of([1, 1, 3, 10])
  min_order = Sim.below(60 * price)
  cap = min_order + lot * price + Sim.below(sim.one_of([10, 40, 200]) * price)
  Asset { ..capped("CHF", weight, cap, min_order), lot }
}

// Returns the most of some units that any orders on an asset's terms add up to, by trying them all.
fn most_orderable(asset: Asset, units: Int) -> Int {
  var is_total = List.filled(units + 1, false), most = 0
  is_total[0] = true
  for total in 0..=units {
    if not is_total[total] { continue }
    most = total
    for size in asset.lot..=units - total by asset.lot {
      if asset.cap is some(cap) and size * price > cap { break }
      if size * price >= asset.min_order { is_total[total + size] = true }
    }
  }

  most
}

fn has_split(asset: Asset, units: Int) -> Bool {
  most_orderable(asset, units) == units - units % asset.lot
}

// Returns the books once a broker who fills orders bit by bit has seen the transition through.
fn run_slowly(mandate: Mandate, books: Books) -> Books {
  var fund = Fund.new(mandate, books)
  for _ in 0..1000 {
    if fund.run_unfilled().status is :complete | :stalled { return fund.books }
    for order in copy fund.books.open_orders {
      whole = order.trade.quantity()
      units = sim.one_of([whole, 1 + Sim.below(whole)])
      report(mandate, Event.filled(order.id, units, units * price, order.settles), edit fund.books)
    }
  }

  panic("the transition didn't end")
}

test "a trade that has a split all goes out, however it's filled and its cash comes" (_seed: u8) {
  set_time_limit(120s)
  asset = some_capped(5000)
  units = Sim.below(300)
  is_sale = each(false, true)
  mandate = Mandate { ..mix([("fund", asset)]), cash_weight: 5000 }
  held = if is_sale { 5000 + units } else { 5000 - units }
  var books = opening([], [("fund", held)]), unpaid = (10_000 - held) * price
  for number in 0..4 {
    amount = if number == 3 { unpaid } else { Sim.below(60 * price) }
    books.receivables.push(owed("CHF", amount, day(1, 11 + 5 * number)))
    unpaid -= amount
  }

  traded = (run_slowly(mandate, books).held("fund") - held).abs()
  expect not has_split(asset, units) or traded == units - units % asset.lot
}

test "whether or not a sale has a split, as much is sold as any orders could sell" (_seed: u8) {
  set_time_limit(120s)
  asset = some_capped(5000)
  units = Sim.below(300)
  mandate = Mandate { ..mix([("fund", asset)]), cash_weight: 5000 }
  books = opening([("CHF", (5000 - units) * price)], [("fund", 5000 + units)])
  expect parts(whole_forecast(mandate, books), "fund").sum() == most_orderable(asset, units)
}

test "caps that every trade fits in parts leave nothing unfunded" (_seed: u8) {
  set_time_limit(120s)
  var mandate = mix([]), books = opening([], []), raised = 0
  mandate.tolerance = Sim.below(sim.one_of([100, 1000]))
  for number in 0..1 + Sim.below(3) {
    var asset = some_capped(2000)
    if Sim.below(4) == 0 { asset.dealing = :monthly(day: 29, notice: 5) }
    excess = most_orderable(asset, Sim.below(200))
    mandate.assets["old {number}"] = asset
    books.holdings["old {number}"] = 2000 + excess
    raised += excess
  }

  // The money is for pensions, the reserve, an overdraft and purchases, and the rest stays in cash.
  var in_cash = raised
  for number in 0..Sim.below(4) {
    var asset = if Sim.below(2) == 0 { some_capped(0) } else { daily("CHF", 0) }
    asset.currency = sim.one_of(["CHF", "EUR"])
    if Sim.below(4) == 0 { asset.dealing = :monthly(day: 15, notice: 5) }
    units = most_orderable(asset, sim.one_of([in_cash, Sim.below(in_cash + 1)]))
    in_cash -= units
    match Sim.below(6) {
      0 => books.pensions.push(pension(units * price, day(2, 25)))
      1 => mandate.pension_reserve += units * price
      2 => books.cash.get_or_insert("USD", 0) -= units * price
      else => mandate.assets["new {number}"] = Asset { ..asset, weight: units }
    }
  }

  mandate.cash_weight = in_cash
  others = 10_000 - in_cash - mandate.assets.values().sum(asset => Int(asset.weight))
  mandate.assets["others"] = daily("CHF", others)
  books.holdings["others"] = others
  expect whole_forecast(mandate, books).ending is :completes(_)
}

test "a purchase that the fund can't quite pay for is split by what it can" {
  // Equal thirds of the 17 million would leave too little cash for the last.
  var mandate = mix([("fund", capped("CHF", 1700, 8 * million, 5 * million))])
  mandate.assets["gold"] = Asset { ..daily("CHF", 8300), lot: 1_000_000 }
  mandate.tolerance = 600
  forecast = whole_forecast(mandate, opening([("CHF", 16 * million)], [("gold", 840_000)]))
  expect parts(forecast, "fund") == [80_000, 80_000] and forecast.ending is :completes(_)
}

test "a purchase that has no split is split by what the fund can pay for" {
  var mandate = mix([("fund", capped("CHF", 1400, 6 * million, 5 * million))])
  mandate.assets["gold"] = Asset { ..daily("CHF", 8600), lot: 1_000_000 }
  forecast = whole_forecast(mandate, opening([("CHF", 10 * million)], [("gold", 900_000)]))
  expect parts(forecast, "fund") == [50_000, 50_000]
}

test "a purchase that's cut only by an open order is split by what the fund can pay for" {
  fund = Asset {
    ..capped("CHF", 1300, 10 * million, 3 * million),
    dealing: :monthly(day: 29, notice: 5),
  }

  mandate = mix([("fund", fund), ("gold", Asset { ..daily("CHF", 8700), lot: 1_000_000 })])
  forecast = whole_forecast(mandate, opening([("CHF", 12_500_000_00)], [("gold", 875_000)]))
  expect parts(forecast, "fund").sum() == 125_000
}

test "a split leaves the cash for its last order's headroom" {
  fund = Asset { ..capped("CHF", 10_000, 8 * million, 5 * million), headroom: 100 }
  bought =
    parts(whole_forecast(mix([("fund", fund)]), opening([("CHF", 18 * million)], [])), "fund")
  expect bought.size == 3 and bought.sum() >= 179_000
}

test "all that the money pays for is bought, if that has a split" (_seed: u8) {
  set_time_limit(120s)
  asset = Asset { ..some_capped(5000), dealing: each(:daily, :monthly(day: 29, notice: 5)) }
  units = Sim.below(300)
  affordable = units - Sim.below(min(units, 60) + 1)
  mandate = mix([("fund", asset), ("gold", Asset { ..daily("CHF", 5000), lot: 10_000 })])
  holdings: List<(Text, Units)> = [("fund", 5000 - units), ("gold", 5000 + units - affordable)]
  books = opening([(sim.one_of(["CHF", "USD"]), affordable * price)], holdings)
  bought = parts(whole_forecast(mandate, books), "fund").sum()
  expect not has_split(asset, affordable) or bought == affordable - affordable % asset.lot
}

test "a purchase waits for its cash if buying now would leave a rest that has no split" {
  mandate = mix([("fund", capped("CHF", 10_000, 6 * million, 5 * million))])
  forecast = whole_forecast(mandate, awaiting_june(5 * million, 13 * million))
  expect schedule(forecast)
    == [1, 2, 3].map(number => (day(6, number), buy("fund", 60_000, "CHF", 6 * million)))
  expect forecast.ending == :completes(day(6, 4))
}

test "a rest within the tolerance is sold if the cash that could replace it is too small to convert" {
  (start, _) = tolerant_bonds(9330)
  min_conversion = each(million, million / 2)
  var mandate = Mandate { ..start, cash_weight: 90, min_conversion }
  mandate.assets["shares"] = daily("CHF", 580)
  forecast = whole_forecast(mandate, opening([("USD", 900_000_00)], [("bonds", 991_000)]))
  expect schedule(forecast).filter(entry => entry.1 is :sell(_, _))
    == if min_conversion == million {
      [(day(1, 11), sell("bonds", 38_000)), (day(1, 12), sell("bonds", 20_000))]
    } else {
      [(day(1, 11), sell("bonds", 50_000))]
    }

  expect parts(forecast, "shares").sum() == 58_000 and forecast.ending is :completes(_)
}

test "a split counts on the headroom that another asset's open purchase will give back" {
  property = Asset { ..daily("CHF", 5500), headroom: 100, dealing: :monthly(day: 29, notice: 5) }
  mandate = mix([("property", property), ("shares", capped("CHF", 4500, 2 * million, million))])
  books = opening([("CHF", 29 * million)], [("property", 450_000), ("shares", 260_000)])
  forecast = whole_forecast(mandate, books)
  full = buy("shares", 20_000, "CHF", 2 * million)
  expect schedule(forecast)
    == [11, 12, 13, 14, 15, 18, 19].map(number => (day(1, number), full)) + [
      (day(1, 20), buy("property", 100_000, "CHF", 10_100_000_00)),
      (day(1, 20), full),
      (day(1, 21), full),
      (day(2, 1), buy("shares", 10_000, "CHF", million)),
    ]

  expect forecast.ending == :completes(day(2, 2))
}

test "a split counts on the money that another purchase leaves for lack of a split" {
  shares = Asset { ..capped("CHF", 6700, 6 * million, 3 * million), headroom: 100 }
  mandate = mix([("gold", capped("CHF", 3300, 6 * million, 5 * million)), ("shares", shares)])
  books = opening([("CHF", 18 * million)], [("gold", 240_000), ("shares", 580_000)])
  forecast = whole_forecast(mandate, books)
  expect schedule(forecast) == [
    (day(1, 11), buy("shares", 60_000, "CHF", 6_060_000_00)),
    (day(1, 11), buy("gold", 60_000, "CHF", 6 * million)),
    (day(1, 12), buy("shares", 30_000, "CHF", 3_030_000_00)),
  ]

  expect forecast.ending == :completes(day(1, 13))
}

test "a sale is split into equal parts, even if a larger first one would help a pension" {
  mandate = mix([("bonds", capped("CHF", 10_000, 8 * million, 5 * million))])
  var books = opening([], [("bonds", 1_000_000)])
  books.pensions = [pension(17 * million, day(1, 14))]
  forecast = whole_forecast(mandate, books)
  expect schedule(forecast) == [
    (day(1, 11), sell("bonds", 56_666)),
    (day(1, 12), sell("bonds", 56_667)),
    (day(1, 13), sell("bonds", 56_667)),
  ]

  expect forecast.lowest_francs == Balance { date: day(1, 14), amount: -5_666_700_00 }
}

test "surpluses that are each too small to convert don't add up to replace a sale's rest" {
  (start, _) = tolerant_bonds(9300)
  var mandate = Mandate { ..start, cash_weight: 120, min_conversion: million }
  mandate.assets["shares"] = daily("CHF", 580)
  books = opening([("USD", 600_000_00), ("EUR", 600_000_00)], [("bonds", 988_000)])
  expect parts(whole_forecast(mandate, books), "bonds") == [38_000, 20_000]
}
