// Chooses which holdings to trade, and in what order.

import time { Date }
import ./budget
import ./desk { Desk }
import ./inflows { Inflow }
import ./leeway
import ./money { Currency, francs, narrow, quote_scale }
import ./plan { Plan }
import ./rules { has_sold_off, has_sold_what_caps_allow }
import ./survey { Need, Survey }

// What's left to do at the start of a run, whether or not it can be done today.
pub data Agenda {
  sales: List<Plan>,
  // The most urgent is first.
  needs: List<Need>,
  inflows: List<Inflow>,
  // What all the needs would leave at the latest prices, if every excess were sold. It's negative
  // if money that they need is in holdings that are too little over their targets to sell.
  spare_rappen: i128,
  // Whether a cap bars a trade that has to be made. That trade is left out of all the above.
  is_barred: Bool,
}

pub fn Agenda.new(desk: Desk) -> Agenda {
  claim if succeeds and result.inflows.is_empty() {
    every owed in desk.books.receivables { owed.amount == 0 }
  }

  claim if succeeds and result.inflows.is_empty() and desk.orders.is_empty() {
    has_sold_what_caps_allow(desk.mandate, desk.market, desk.books)
      and (result.is_barred or has_sold_off(desk.mandate, desk.books))
  }

  Survey { overweight, needs: ranked, is_barred } = take Survey.new(desk)
  needs = leeway.plan_purchases(desk, overweight, ranked)
  sales = leeway.plan_sales(desk, overweight.filter(position => not position.can_be_left()), needs)
  prove if sales.is_empty() {
    every position in overweight { position.asset.weight > 0 }
  }

  horizon = last_deadline(desk, needs)
  every_sale = overweight.map(position => Plan.new(position, :sell_all))
  every_inflow = inflows.expected(desk, every_sale, horizon, sells_down: true)
  spare_rappen = budget.rappen_after_whole_purchases(desk, every_inflow, needs)
  expected = inflows.expected(desk, sales, horizon, sells_down: false)

  var agenda = Agenda { sales, needs, inflows: expected, spare_rappen, is_barred }
  if agenda.has_to_sell_down(desk) {
    agenda.sales = every_sale
    agenda.inflows = every_inflow
  }

  agenda
}

// Returns whether the holdings within their tolerance have to be sold to their targets too. There
// may be too little money without them, or enough that's too late for a pay day, or that's in
// amounts too small to convert.
fn Agenda.has_to_sell_down(self, desk: Desk) -> Bool {
  is_in_time = inflows.uncovered(desk, @inflows) == 0
  is_funded =
    budget.covers_least_purchases(desk, @inflows, @needs) and desk.above_reserve(francs) >= 0
  not is_funded or not is_in_time or @would_stall(desk)
}

// Returns the last day by which this run may count on money, for a shortfall, a deficit or a
// cutoff.
fn last_deadline(desk: Desk, needs: [Need]) -> Date {
  var last = desk.conversion_settles()
  for pay_day in desk.schedule.pay_days { last = max(last, pay_day.date) }
  for need in needs { last = max(last, need.cutoff else last) }
  last
}

// Returns whether no order, money or dealing day is awaited. A purchase that could be paid for is
// only waiting for its window.
pub fn Agenda.is_idle(self, desk: Desk) -> Bool {
  if not desk.orders.is_empty() or not @inflows.is_empty() { return false }
  for need in @needs {
    if need.position().units_within(desk.spendable(need.position().asset.currency)) > 0 {
      return false
    }
  }

  true
}

// Returns the most urgent purchase that the fund would stall on, if this run did nothing more.
pub fn Agenda.stuck_need(self, desk: Desk) -> Need? {
  if @is_idle(desk) { @needs.first_where(need => not need.is_optional) } else { none }
}

// Returns whether the gaps that have to be closed come to more than a ten-thousandth of the mix.
pub fn Agenda.lacks_more_than_rounding(self, desk: Desk) -> Bool {
  var gaps: i128 = 0
  for need in @needs {
    if need.is_optional { continue }
    position = need.position()
    gaps += desk.market.in_fine_rappen(narrow(position.distance()), position.asset.currency)
  }

  gaps > i128(desk.investable) * quote_scale / 10_000
}

// Returns a currency that has enough cash for a conversion, and no purchase that it has to make.
pub fn Agenda.source_for(self, desk: Desk, need: Need) -> Currency? {
  market = desk.market
  for from in market.currencies() {
    if @needs.any(other => other.position().asset.currency == from and not other.is_optional) {
      continue
    }

    spare = narrow(max(desk.spendable(from), 0))
    is_dust = market.is_dust(spare, from, need.position().asset.currency)
    if not is_dust and market.in_francs(spare, from) >= desk.mandate.min_conversion { return from }
  }

  none
}

fn Agenda.would_stall(self, desk: Desk) -> Bool {
  if @is_idle(desk) and has_stuck_shortfall(desk) { return true }
  @stuck_need(desk) is some(need) and @source_for(desk, need) is none
}

// Returns whether some currency is short, and the others have only dust to spare.
fn has_stuck_shortfall(desk: Desk) -> Bool {
  market = desk.market
  currencies = market.currencies()
  currencies.any(to => {
    desk.above_reserve(to) < 0
      and currencies.all(from => market.is_dust(narrow(max(desk.spendable(from), 0)), from, to))
  })
}
