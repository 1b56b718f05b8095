// What one run decided, and where that leaves the transition.

import time { Date, epoch_day }
import ./agenda { Agenda }
import ./desk { Desk }
import ./money { AssetId, Currency, Money, francs, narrow, worth }
import ./order { Order, OrderId }
import ./pension_rules { lists_deficits }
import ./plan { Goal, Plan }
import ./position { Position }
import ./rules { cash_after, has_rate, reserve_in }

pub data Batch {
  // The orders to send now.
  orders: List<Order>,
  status: Status,
  holdings: Map<AssetId, Progress>,
  // How far settled cash falls short of what's committed, and for francs of the reserve too.
  shortfalls: Map<Currency, Money>,
  // The pay days in view that have a deficit after these orders, soonest first.
  deficits: List<Deficit>,
  // The references of the receivables that were due before today.
  late_receivables: List<Text>,
  // The orders that should have settled before today, and are still open.
  late_orders: List<OrderId>,
}

// The Rappen that the reserve would lack once the pensions through this day are paid, counting the
// francs that are owed before it and aren't late. Unfilled orders add nothing.
pub data Deficit { pay_day: Date, amount: Money }

pub type Status =
  // Orders, money or a dealing day are still to come.
  | under_way
  // Each holding is as near its target as it needs to be or can get, and nothing is awaited. Gaps
  // that there's no cash for may add up to a ten-thousandth of the mix.
  | complete
  // Cash is lacking in some currency or for a pay day, none is on its way, and neither a sale nor
  // another currency's spare cash can raise it. Or a holding's cap is too small for any order. Only
  // new money, prices or terms will change that.
  | stalled
  // Today isn't a business day, so nothing was decided.
  | closed

// A holding's value and its target, in its own currency.
pub data Progress { value: Money, target: Money, step: Step }

pub type Step =
  | on_target
  // Its open orders are all that it needs, or all that its cap has room for.
  | on_order
  // Prices have moved so far that an open order would overshoot. Cancel it if you still can.
  | order_overshoots
  | awaits_cash
  // Its next order can't go out before this day.
  | awaits_window(Date)
  // It's outside the tolerance, but by less than a lot or the smallest order, with any headroom.
  // Or the fund is complete, and this is one of the small gaps that there's no cash for. Or its cap
  // is less than a lot or the smallest order.
  | too_small_to_order

pub fn Batch.new(desk: Desk, agenda: Agenda) -> Batch {
  spec lacking = max(desk.mandate.pension_reserve - cash_after(desk.books, desk.orders, "CHF"), 0)
  claim if succeeds {
    result.orders == desk.released() and (result.shortfalls.get("CHF") else 0) == lacking
  }

  claim if succeeds { lists_deficits_of(desk, result.deficits) }
  claim if succeeds and (keeps_enough(desk) or result.status is :complete) {
    result.deficits.is_empty()
  }

  claim if succeeds and result.status is :complete {
    every currency: Currency {
      cash_after(desk.books, desk.orders, currency) >= reserve_in(desk.mandate, currency)
    }
  }

  claim if succeeds and result.status is :complete | :stalled {
    desk.orders.is_empty() and agenda.inflows.is_empty()
  }

  claim if succeeds and result.status is :complete { not agenda.is_barred }

  var shortfalls = Map<Currency, Money>()
  currencies = desk.market.currencies()
  for at, currency in currencies {
    invariant (shortfalls.get("CHF") else 0) == if at == 0 { 0 } else { lacking }
    invariant if shortfalls.is_empty() {
      every done in currencies[..at] {
        cash_after(desk.books, desk.orders, done) >= reserve_in(desk.mandate, done)
      }
    }

    balance = desk.above_reserve(currency)
    if balance < 0 { shortfalls[currency] = narrow(-balance) }
  }

  deficits = deficits_of(desk)
  status = status_of(desk, agenda, is_short: not (shortfalls.is_empty() and deficits.is_empty()))
  for_sale = Set.of(agenda.sales.map(sale => sale.position.id))
  is_idle = agenda.is_idle(desk)
  var holdings = Map<AssetId, Progress>()
  for id, _ in desk.mandate.assets {
    position = desk.position(id)
    step = next_step(desk, position, for_sale.has(id), is_idle, status)
    holdings[id] = Progress {
      value: worth(position.held, position.price),
      target: position.target,
      step,
    }
  }

  today = desk.market.today
  Batch {
    orders: desk.released(),
    status,
    holdings,
    shortfalls,
    deficits,
    late_receivables: desk.books.receivables
      .filter(owed => owed.amount > 0 and owed.due < today)
      .map(owed => owed.reference),
    late_orders: desk.orders.filter(order => order.settles < today).map(order => order.id),
  }
}

spec fn keeps_enough(desk: Desk) -> Bool {
  cash_after(desk.books, desk.orders, "CHF") >= desk.mandate.pension_reserve + desk.schedule.kept
}

spec fn lists_deficits_of(desk: Desk, deficits: [Deficit]) -> Bool {
  francs_left = cash_after(desk.books, desk.orders, "CHF")
  lists_deficits(desk.mandate, desk.market.today, desk.books, francs_left, deficits)
}

fn deficits_of(desk: Desk) -> List<Deficit> {
  claim if succeeds { lists_deficits_of(desk, result) }
  claim if succeeds and keeps_enough(desk) { result.is_empty() }

  balance = desk.above_reserve(francs)
  var deficits = List<Deficit>()
  for at, pay_day in desk.schedule.pay_days {
    invariant every done in desk.schedule.pay_days[..at] {
      if done.paid - done.received > balance {
        any listed in deficits { listed.pay_day == done.date }
      }
    }

    lacking = pay_day.paid - pay_day.received - balance
    if lacking > 0 {
      deficits.push(Deficit { pay_day: pay_day.date, amount: narrow(lacking) })
    }
  }

  deficits
}

fn next_step(
  desk: Desk,
  position: Position,
  is_for_sale: Bool,
  is_idle: Bool,
  status: Status,
) -> Step {
  if position.would_overshoot() { return :order_overshoots }

  is_near = position.is_near_target()
  left = if is_for_sale {
    position.units_to_sell()
  } else if is_near or status is :complete or (is_idle and position.lacks_less_than_an_order()) {
    0
  } else {
    position.units_to_buy()
  }

  // A step goes by the holding alone, and not by what money the rest of the fund has or needs.
  goal = if is_for_sale { Goal.sell_most } else { Goal.buy(0) }
  if left > 0 and Plan.new(position, goal).next_order() > 0 {
    dealing = position.asset.dealing
    if status is :stalled or desk.is_open(dealing) { return :awaits_cash }
    return :awaits_window(desk.mandate.calendar.next_order_day(dealing, desk.market.today))
  }

  if position.on_order() > 0 { return :on_order }
  if is_near { :on_target } else { :too_small_to_order }
}

fn status_of(desk: Desk, agenda: Agenda, is_short: Bool) -> Status {
  if not desk.is_open(:daily) { return :closed }
  if not agenda.is_idle(desk) { return :under_way }
  if is_short or agenda.is_barred or agenda.lacks_more_than_rounding(desk) {
    :stalled
  } else {
    :complete
  }
}
