// A market that moves, and a broker and a custodian who can't be relied on.

import sim
import ./generator { chance }
import ./world { World }
import /pacer { record }
import /src/books { Event }
import /src/money { Quote }
import /src/reports { Report }

pub fn move_prices(edit world: World) {
  for id in world.market.prices.keys() { world.market.prices[id] = moved(world.market.prices[id]) }
  for currency in world.market.rates.keys() {
    world.market.rates[currency] = moved(world.market.rates[currency])
  }
}

fn moved(quote: Quote) -> Quote { Quote.units(quote.units * (980 + Sim.below(41)) / 1000) }

fn report_twice(edit world: World, event: Event) {
  world.reports_made += 1
  report = Report { reference: "{world.reports_made}", event }
  record(world.mandate, [report, report], edit world.books)
}

// `trouble` is the chance in percent of each delay, lapse or partial result.
pub fn deal(edit world: World, trouble: Int) {
  for order in world.books.open_orders.filter(order => order.deals <= world.market.today) {
    if chance(trouble) { continue }
    whole = order.trade.quantity()
    quantity = if chance(trouble) { 1 + Sim.below(whole) } else { whole }
    amount = match order.trade {
      :sell(id, _) | :buy(id, _, _, _) => world.value(id, quantity)
      :convert(from, to, _) => Int(i128(quantity) * world.rate(from) / world.rate(to) * 999 / 1000)
    }

    if chance(trouble) or (order.trade is :buy(_, _, _, max_cost) and amount > max_cost) {
      report_twice(edit world, Event.closed(order.id))
    } else {
      report_twice(edit world, Event.filled(order.id, quantity, amount, order.settles))
    }
  }
}

// The fund always pays on time, and before it's paid.
pub fn settle(edit world: World, trouble: Int) {
  for owed in world.books.payables.filter(owed => owed.due <= world.market.today) {
    report_twice(edit world, Event.paid(owed.reference, owed.amount))
    floor = if owed.currency == "CHF" {
      world.mandate.pension_reserve - world.reserve_used
    } else {
      0
    }

    if world.books.cash[owed.currency] < floor { panic("a payment overdrew, or took the reserve") }
  }

  for owed in world.books.receivables.filter(owed => owed.due <= world.market.today) {
    if chance(2 * trouble) { continue }
    amount = if chance(trouble) { owed.amount / 2 } else { owed.amount }
    report_twice(edit world, Event.received(owed.reference, amount))
  }
}

// Pensions come out of what's left of the reserve, whatever orders are open.
pub fn pay_pensions(edit world: World) {
  amount = Sim.below(max(world.mandate.pension_reserve - world.reserve_used, 0) + 1)
  world.books.cash["CHF"] -= amount
  world.reserve_used += amount
}

// Scheduled pensions are paid whatever the account holds, but may be reported late or in parts.
pub fn pay_scheduled(edit world: World, trouble: Int) {
  for pension in world.books.pensions.filter(
    pension => world.pay_day(pension) <= world.market.today
  ) {
    if chance(trouble) { continue }
    amount = if chance(trouble) { pension.amount / 2 } else { pension.amount }
    report_twice(edit world, Event.pension_paid(pension.reference, amount))
    world.reserve_used += min(amount, max(-world.spare("CHF"), 0))
  }
}
