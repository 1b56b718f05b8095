// Generated funds that start from cash, which comes in installments. There's just enough for the
// mix, and the smallest orders are large beside it.

import sim
import time { Date }
import ./fund { Fund }
import /src/batch { Batch }
import /src/books { total_in }
import /src/mandate { Asset }
import /src/money { narrow }
import /src/order { cash_committed }
import /src/samples { daily, day, flat_market, million, mix, opening, owed, pension }

const currencies: List<Text> = ["CHF", "CHF", "USD", "EUR"]
const total = 20 * million

// Splits a number into positive parts.
fn split(whole: Int, count: Int) -> List<Int> {
  var parts = List<Int>(), left = whole
  for to_follow in reverse 1..count {
    part_size = 1 + Sim.below(left - to_follow)
    parts.push(part_size)
    left -= part_size
  }

  parts + [left]
}

// Its target is always enough for its smallest order.
fn some_asset(percent: Int) -> Asset {
  var asset = daily(sim.one_of(currencies), percent * 100)
  asset.lot = sim.one_of([1, 100])
  asset.min_order = Sim.below(total * percent / 100 * 3 / 4)
  if Sim.below(3) == 0 { asset.dealing = :monthly(day: 1 + Sim.below(31), notice: 5) }
  asset
}

fn some_day_after(date: Date) -> Date {
  date.plus_days(Sim.below(sim.one_of([15, 90]))) else panic("the calendar ended")
}

fn Fund.paid_in_installments(assets: [Asset]) -> Fund {
  var mandate = mix([]), books = opening([], [])
  for number, asset in assets { mandate.assets["{number}"] = asset }
  mandate.conversion_days = u16(Sim.below(4))
  mandate.calendar.lead_days = u16(Sim.below(4))

  market = flat_market(mandate, some_day_after(day(1, 4)))
  for number, share in split(1000, 2 + Sim.below(4)) {
    currency = sim.one_of(currencies)
    amount = market.exchanged(total * share / 1000, "CHF", currency, :floor)
    due = if number == 0 { market.today } else { some_day_after(market.today) }
    books.receivables.push(owed(currency, amount, due))
  }

  Fund { mandate, market, books }
}

// Adds pensions that are all in view, and the francs to pay them, which may come too late.
fn Fund.schedule_pensions(edit self) {
  for _ in 0..1 + Sim.below(3) {
    amount = 1 + Sim.below(total / 4)
    @books.pensions.push(pension(amount, some_day_after(@market.today)))
    @books.receivables.push(owed("CHF", amount, some_day_after(@market.today)))
  }
}

// Caps the first asset, and adds a holding that's sold off in parts.
fn Fund.add_caps(edit self) {
  @mandate.assets["0"].cap = Sim.below(total / 2)
  @add_slow_sale()
}

fn Fund.add_slow_sale(edit self) {
  var asset = Asset { ..daily("CHF", 0), cap: 100_000 + Sim.below(total / 10) }
  asset.settlement_days = u16(Sim.below(5))
  if Sim.below(3) == 0 {
    asset.dealing = :monthly(day: 1 + Sim.below(31), notice: u16(Sim.below(30)))
  }

  id = "old {@mandate.assets.size}"
  @mandate.assets[id] = asset
  @market.prices[id] = 100
  @books.holdings[id] = Sim.below(total / 100)
}

test "however its money comes, a fund that can pay for its mix reaches it" (_seed: u8) {
  set_time_limit(120s)
  var fund =
    Fund.paid_in_installments(split(100, 1 + Sim.below(4)).map(percent => some_asset(percent)))
  fund.mandate.tolerance = sim.one_of([0, 200])
  if each(false, true) { fund.schedule_pensions() }
  for id, holding in fund.run_to_end().holdings {
    // Rounding may cost one lot more than the part of a lot that can't be bought.
    lot = fund.mandate.assets[id].lot * 100
    tolerance = holding.target * fund.mandate.tolerance / 10_000
    expect holding.target - holding.value < 2 * lot + tolerance
  }
}

test "a purchase that could be made at once isn't lost by waiting, though money is lacking" (
  _seed: u8,
) {
  set_time_limit(120s)
  first = Asset { ..daily("CHF", 5000), min_order: Sim.below(total * 3 / 4) }
  others =
    split(49, 1 + Sim.below(2)).map(percent => Asset { ..some_asset(percent), dealing: :daily })
  var fund =
    Fund.paid_in_installments([first] + others + [Asset { ..daily("CHF", 100), lot: total }])

  // The last asset is over its target, by a lot that can't be split.
  fund.books.holdings["{others.size + 1}"] = Sim.below(total / 100)
  fund.settle()
  could_buy = fund.books.settled("CHF") >= first.min_order + 100
  holding = fund.run_to_end().holdings["0"]
  expect holding.value > 0 or not could_buy or holding.target < first.min_order + 100
}

// Returns the francs that the run on this day didn't spend on a purchase, or keep for pensions.
fn Fund.francs_passed_over(self, today: Date, batch: Batch) -> Int {
  converted = batch.orders.sum(order => {
    if order.trade is :convert("CHF", _, amount) { Int(amount) } else { 0 }
  })

  spent = total_in(@books.payables, "CHF") + cash_committed(@books.open_orders, "CHF")
  narrow(@books.settled("CHF") - spent + converted - @kept_for_pensions(today))
}

// That run's orders have been filled since, so what they'll bring is left out.
fn Fund.kept_for_pensions(self, today: Date) -> Int {
  var kept = 0
  for date in today.through(day(12, 31)).filter(date => date.weekday() < 6) {
    next = @mandate.calendar.days_after(date, 1)
    paid = @books.pensions.filter(each => each.due < next).sum(each => Int(each.amount))
    received = @books.receivables.filter(each => each.reference == "owed" and each.due < date)
    kept = max(kept, paid - narrow(total_in(received, "CHF")))
  }

  kept
}

// Runs a fund whose first asset is monthly, and whose second is daily shares in francs.
fn Fund.expect_no_cash_held_in_vain(edit self) {
  var promised_by: Date? = none
  while @market.today < day(7, 1) {
    today = @market.today
    cutoff = @mandate.calendar.next_window(@mandate.assets["0"].dealing, today).cutoff
    expect (promised_by else cutoff) == cutoff

    batch = @run_day()
    if batch.orders.any(order => order.trade is :buy("0", _, _, _)) { promised_by = none }
    if batch.holdings["1"].step is :awaits_cash and @francs_passed_over(today, batch) >= 100 {
      promised_by = cutoff
    }
  }
}

fn Fund.with_monthly_property() -> Fund {
  percent = 1 + Sim.below(99)
  property = Asset { ..some_asset(percent), dealing: :monthly(day: 1 + Sim.below(31), notice: 5) }
  Fund.paid_in_installments([property, daily("CHF", 10_000 - percent * 100)])
}

test "shares go without francs only for a monthly order that goes out by its cutoff" (_seed: u8) {
  set_time_limit(120s)
  var fund = Fund.with_monthly_property()
  if each(false, true) { fund.schedule_pensions() }
  if each(false, true) { fund.add_caps() }
  fund.expect_no_cash_held_in_vain()
}

test "no francs are held in vain for a sale that settles just before a cutoff, or too late" (
  _seed: u8,
) {
  set_time_limit(120s)
  var fund = Fund.with_monthly_property()
  calendar = fund.mandate.calendar
  cutoff = calendar.next_window(fund.mandate.assets["0"].dealing, fund.market.today).cutoff
  deals = calendar.days_before(cutoff, u16(Sim.below(6)))
  fund.mandate.assets["old"] = Asset {
    ..daily(sim.one_of(currencies), 0),
    dealing: :monthly(day: deals.day, notice: u16(Sim.below(3))),
    settlement_days: u16(Sim.below(2)),
    cap: if Sim.below(3) == 0 { total / 2 } else { none },
  }

  fund.market.prices["old"] = 100
  fund.books.holdings["old"] = Sim.below(total / 100)

  // There's little else before the cutoff, so the order often depends on that sale.
  fund.books.cash["CHF"] = Sim.below(total / 10)
  for edit other in fund.books.receivables { other.due = day(6, 1) }
  fund.expect_no_cash_held_in_vain()
}

test "foreign cash isn't changed away while a purchase still needs it" (_seed: u8) {
  set_time_limit(120s)
  currency = sim.one_of(["USD", "EUR"])
  var fund =
    Fund.paid_in_installments([Asset { ..some_asset(50), currency, headroom: 1 + Sim.below(200) }])
  fund.mandate.cash_weight = 5000

  // It may be a last order, whose gap doesn't pay for its headroom.
  target = fund.market.exchanged(total / 2, "CHF", currency, :floor)
  edit asset = fund.mandate.assets["0"]
  if Sim.below(2) == 0 { asset.min_order = target - target / 1000 }

  var has_changed_away = false
  while fund.market.today < day(7, 1) {
    trades = fund.run_day().orders.map(order => order.trade)
    expect not (has_changed_away
      and trades.any(trade => trade is :convert(_, to, _) and to == currency))
    has_changed_away =
      has_changed_away or trades.any(trade => trade is :convert(from, _, _) and from == currency)
  }
}

test "if the money comes on time, a fund with no deficit never draws on its reserve" (_seed: u8) {
  set_time_limit(120s)
  var fund =
    Fund.paid_in_installments(split(100, 1 + Sim.below(4)).map(percent => some_asset(percent)))
  fund.schedule_pensions()
  fund.mandate.pension_reserve = million
  fund.books.cash["CHF"] = million + Sim.below(total / 2)
  var is_safe = false
  while fund.market.today < day(8, 1) {
    batch = fund.run_day()
    expect not is_safe or (fund.books.settled("CHF") >= million and batch.deficits == [])
    is_safe = is_safe or (batch.deficits == [] and batch.shortfalls.is_empty())
  }

  expect is_safe and fund.books.pensions == []
}

test "a fund that has dollars for a pension converts just what its capped sales won't bring in time" (
  _seed: u8,
) {
  set_time_limit(120s)
  var fund = Fund.paid_in_installments([daily("USD", 10_000)])
  fund.books = opening([("USD", total)], [])
  for _ in 0..1 + Sim.below(2) { fund.add_slow_sale() }
  pay_day = fund.mandate.calendar.days_after(fund.market.today, u16(5 + Sim.below(55)))
  amount = 1 + Sim.below(total / 2)

  // The same sales, with nothing to spend their money on, show what comes before the pay day.
  var selling = copy fund
  selling.mandate.assets["0"].weight = 0
  selling.mandate.cash_weight = 10_000
  selling.books.cash["USD"] = 0
  while selling.market.today < pay_day { _ = selling.run_day() }
  lacking = max(
    amount
      - selling.books.settled("CHF")
      - narrow(total_in(selling.books.receivables.filter(each => each.due < pay_day), "CHF")),
    0,
  )

  fund.books.pensions = [pension(amount, pay_day)]
  var raised = 0
  while fund.market.today <= pay_day {
    for order in fund.run_day().orders {
      if order.trade is :convert("USD", "CHF", dollars) { raised += dollars * 8 / 10 }
    }

    expect fund.books.settled("CHF") >= 0
  }

  expect lacking <= raised <= lacking + lacking / 100 + 2
}
