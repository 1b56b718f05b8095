// The money that the fund expects. It guides the plan, but no order is ever released against it.

import time { Date }
import ./desk { Desk }
import ./money { Currency, Money, Units, francs, narrow, worth }
import ./order { Order }
import ./plan { Plan }
import ./position { Position }

pub data Inflow {
  currency: Currency,
  amount: Money,
  due: Date,
  // Whether it's a receivable, and so doesn't depend on an order being filled.
  is_owed: Bool = false,
  // Whether it's for an order that settles on its dealing day, and so after that day's run.
  is_after_run: Bool = false,
}

fn Inflow.of(order: Order, currency: Currency, amount: Money) -> Inflow {
  Inflow { currency, amount, due: order.settles, is_after_run: order.settles == order.deals }
}

pub type Deadline =
  // The money has to be in the account by the end of this day.
  | end_of(Date)
  // The run on this day has to find the money there, so as to convert it.
  | run_on(Date)

pub fn Deadline.day(self) -> Date {
  match self {
    :end_of(day) | :run_on(day) => day
  }
}

pub fn Inflow.comes_by(self, deadline: Deadline) -> Bool {
  match deadline {
    :end_of(day) => @due <= day
    :run_on(day) => if @is_after_run { @due < day } else { @due <= day }
  }
}

// Lists what's owed, and what the open orders will bring at the latest prices.
pub fn awaited(desk: Desk) -> List<Inflow> {
  claim if succeeds and result.is_empty() {
    every owed in desk.books.receivables { owed.amount == 0 }
  }

  market = desk.market
  var inflows = List<Inflow>()
  for owed in desk.books.receivables {
    // Fees can take all of a sale's proceeds, and no bank reports a credit of nothing.
    if owed.amount == 0 { continue }
    inflows.push(Inflow {
      currency: owed.currency,
      amount: owed.amount,
      due: owed.due,
      is_owed: true,
    })
  }

  for order in desk.orders {
    (currency, amount) = match order.trade {
      :sell(id, units) => (desk.mandate.asset(id).currency, worth(units, market.price(id)))
      :convert(from, to, sold) => (to, market.exchanged(sold, from, to, :floor))
      :buy(_, _, _, _) => continue
    }

    inflows.push(Inflow.of(order, currency, amount))
  }

  inflows
}

// Lists the money that's awaited, and what will come of the sales that are still to be released.
// The run has no deadline after `horizon`. With `sells_down`, a sale in parts goes on even once
// it's within the tolerance.
pub fn expected(desk: Desk, sales: [Plan], horizon: Date, sells_down: Bool) -> List<Inflow> {
  claim if succeeds and result.is_empty() {
    sales.is_empty() and every owed in desk.books.receivables { owed.amount == 0 }
  }

  var inflows = awaited(desk)
  for plan in sales {
    position = plan.position
    units = position.units_to_sell()
    if plan.next_order() == units {
      inflows.push(proceeds(position, sale_on(desk, position, units, desk.market.today)))
    } else {
      inflows.extend(in_parts(desk, plan, horizon, sells_down))
    }
  }

  inflows
}

// Lists the proceeds of a sale that its cap cuts, as the runs through `horizon` would release it.
// All that they'd leave is listed last, as due after that day.
fn in_parts(desk: Desk, plan: Plan, horizon: Date, sells_down: Bool) -> List<Inflow> {
  calendar = desk.mandate.calendar
  today = desk.market.today
  position = plan.position
  var inflows = List<Inflow>(), rest = copy plan
  var open = desk.orders.filter(order => order.is_for(position.id))
  var day = calendar.next_order_day(position.asset.dealing, today)
  while day <= horizon and rest.position.units_to_sell() > 0 {
    if not sells_down and rest.position.can_be_left() { break }
    open.retain(order => order.is_open_on(day, today))
    rest.advance_to(day, today, open)
    units = rest.next_order()
    if units > 0 {
      sale = sale_on(desk, position, units, day)
      inflows.push(proceeds(position, sale))
      open.push(sale)
      rest = rest.after_order(units)
    }

    day = calendar.next_order_day(position.asset.dealing, calendar.days_after(day, 1))
  }

  amount = worth(rest.position.units_to_sell(), position.price)
  due = calendar.days_after(horizon, 1)
  inflows.push(Inflow { currency: position.asset.currency, amount, due })
  inflows
}

// Returns the order that the first window from a day on would take. It's never released.
fn sale_on(desk: Desk, position: Position, units: Units, day: Date) -> Order {
  calendar = desk.mandate.calendar
  deals = calendar.next_window(position.asset.dealing, day).deals
  settles = calendar.days_after(deals, position.asset.settlement_days)
  Order { id: 0, trade: :sell(position.id, units), deals, settles }
}

fn proceeds(position: Position, sale: Order) -> Inflow {
  Inflow.of(sale, position.asset.currency, worth(sale.trade.quantity(), position.price))
}

// Returns the Rappen that have to be raised for deficits, beyond those that come in time. Francs
// that come as soon as a new conversion would are in time, since nothing could be done sooner.
pub fn uncovered(desk: Desk, inflows: [Inflow]) -> Money {
  arrival = desk.conversion_settles()
  balance = desk.above_reserve(francs)
  var most: i128 = 0
  for pay_day in desk.schedule.pay_days {
    in_time = inflows.sum(inflow => {
      is_in_time = inflow.due < pay_day.date or inflow.due <= arrival
      is_counted = inflow.currency == francs and inflow.due >= desk.market.today and is_in_time
      if is_counted { i128(inflow.amount) } else { 0 }
    })

    most = max(most, pay_day.paid - in_time - balance)
  }

  narrow(most)
}
