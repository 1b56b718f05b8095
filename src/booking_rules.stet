// What each report does to the books, for the claims on `record`. Like rules.stet, it calls none of
// the code that it judges.

import ./books { Books, Event, Payment, Pension }
import ./mandate { Mandate }
import ./money { AssetId, Currency }
import ./order { Order, Trade }
import ./reports { Fill, Report }

// `after` is what the books become when each of these reports is booked, in order.
pub spec fn are_booked(mandate: Mandate, reports: [Report], before: Books, after: Books) -> Bool {
  last = reports.last() else return identical(after, before)
  any between: Books {
    are_booked(mandate, reports[..reports.size - 1], before, between)
      and is_booked(mandate, last, between, after)
  }
}

// A report that the books have changes nothing. Any other takes effect, and is remembered.
pub spec fn is_booked(mandate: Mandate, report: Report, before: Books, after: Books) -> Bool {
  opaque
  if before.recorded.has(report.reference) { return identical(after, before) }
  takes_effect(mandate, report, before, after) and every reference: Text {
    after.recorded.has(reference)
      == (before.recorded.has(reference) or reference == report.reference)
  }
}

pub spec fn takes_effect(mandate: Mandate, report: Report, before: Books, after: Books) -> Bool {
  match report.event {
    :filled(order, quantity, amount, due) => {
      is_filled(
        mandate,
        Fill { reference: report.reference, order, quantity, amount, due },
        before,
        after,
      )
    }
    :closed(id) => {
      at = before.open_orders.find_where(order => order.id == id) else return false
      after.open_orders == before.open_orders.without(at) and identical(after, Books {
        ..before,
        open_orders: after.open_orders,
        recorded: after.recorded,
      })
    }
    :received(reference, amount) => {
      at = before.receivables.find_where(owed => owed.reference == reference) else return false
      is_settled(before.receivables, after.receivables, at, amount)
        and moves_cash_for(before, after, before.receivables, reference, amount)
        and identical(after, Books {
          ..before,
          cash: after.cash,
          receivables: after.receivables,
          recorded: after.recorded,
        })
    }
    :paid(reference, amount) => {
      at = before.payables.find_where(owed => owed.reference == reference) else return false
      is_settled(before.payables, after.payables, at, amount)
        and moves_cash_for(before, after, before.payables, reference, -amount)
        and identical(after, Books {
          ..before,
          cash: after.cash,
          payables: after.payables,
          recorded: after.recorded,
        })
    }
    :pension_paid(reference, amount) => {
      at = before.pensions.find_where(pension => pension.reference == reference) else return false
      is_paid_out(before.pensions, after.pensions, at, amount)
        and moves_cash(before, after, "CHF", -amount)
        and identical(after, Books {
          ..before,
          cash: after.cash,
          pensions: after.pensions,
          recorded: after.recorded,
        })
    }
  }
}

// A fill changes its order, its holding and what's owed. It moves no cash.
pub spec fn is_filled(mandate: Mandate, fill: Fill, before: Books, after: Books) -> Bool {
  at = before.open_orders.find_where(order => order.id == fill.order) else return false
  Fill { reference, quantity, amount, due, .. } = fill
  is_owed = match before.open_orders[at].trade {
    :sell(id, _) => mandate.assets.get(id) is some(asset)
      and moves_units(before, after, id, -quantity)
      and after.receivables
        == before.receivables + [Payment { reference, currency: asset.currency, amount, due }]
      and after.payables == before.payables
    :convert(from, to, _) => identical(after.holdings, before.holdings)
      and after.receivables
        == before.receivables + [Payment { reference, currency: to, amount, due }]
      and after.payables
        == before.payables + [Payment { reference, currency: from, amount: quantity, due }]
    :buy(id, _, currency, _) => moves_units(before, after, id, quantity)
      and after.receivables == before.receivables
      and after.payables == before.payables + [Payment { reference, currency, amount, due }]
  }

  is_owed
    and identical(after.cash, before.cash)
    and after.pensions == before.pensions
    and leaves_rest_open(before.open_orders, after.open_orders, at, fill)
}

spec fn leaves_rest_open(before: [Order], after: [Order], at: Int, fill: Fill) -> Bool {
  whole = before.get(at) else return false
  if size_of(whole.trade) == fill.quantity { return after == before.without(at) }
  rest = after.get(at) else return false
  after == before.with_item_at(at, Order { ..whole, trade: rest.trade })
    and size_of(rest.trade) == size_of(whole.trade) - fill.quantity
    and match whole.trade {
      :sell(id, _) => rest.trade is :sell(asset, _) and asset == id
      :convert(from, to, _) =>
        rest.trade is :convert(sold, bought, _) and sold == from and bought == to
      :buy(id, _, currency, limit) => rest.trade is :buy(asset, _, paid_in, unspent)
        and asset == id
        and paid_in == currency
        and unspent == limit - fill.amount
    }
}

spec fn size_of(trade: Trade) -> Int {
  match trade {
    :sell(_, units) | :buy(_, units, _, _) => units
    :convert(_, _, amount) => amount
  }
}

// The amount comes off one payment, which goes once nothing is left of it.
pub spec fn is_settled(before: [Payment], after: [Payment], at: Int, amount: Int) -> Bool {
  whole = before.get(at) else return false
  if whole.amount == amount { return after == before.without(at) }
  rest = after.get(at) else return false
  rest.amount == whole.amount - amount
    and after == before.with_item_at(at, Payment { ..whole, amount: rest.amount })
}

// The amount comes off one pension, which leaves the schedule once nothing is left of it.
spec fn is_paid_out(before: [Pension], after: [Pension], at: Int, amount: Int) -> Bool {
  whole = before.get(at) else return false
  if whole.amount == amount { return after == before.without(at) }
  rest = after.get(at) else return false
  rest.amount == whole.amount - amount
    and after == before.with_item_at(at, Pension { ..whole, amount: rest.amount })
}

// What the pensions that came off the schedule have cost in one currency.
pub spec fn pension_cost(before: Books, after: Books, currency: Currency) -> Int {
  if currency == "CHF" { scheduled(before.pensions) - scheduled(after.pensions) } else { 0 }
}

spec fn scheduled(pensions: [Pension]) -> Int { pensions.sum(pension => pension.amount) }

// The cash moves in the right currency, whichever payment with this reference the report meant.
spec fn moves_cash_for(
  before: Books,
  after: Books,
  payments: [Payment],
  reference: Text,
  change: Int,
) -> Bool {
  every owed in payments {
    if owed.reference == reference { moves_cash(before, after, owed.currency, change) }
  }
}

spec fn moves_cash(before: Books, after: Books, currency: Currency, change: Int) -> Bool {
  every each: Currency {
    cash_in(after, each) == cash_in(before, each) + if each == currency { change } else { 0 }
  }
}

spec fn moves_units(before: Books, after: Books, id: AssetId, change: Int) -> Bool {
  every each: AssetId {
    units_of(after, each) == units_of(before, each) + if each == id { change } else { 0 }
  }
}

pub spec fn cash_in(books: Books, currency: Currency) -> Int { books.cash.get(currency) else 0 }

spec fn units_of(books: Books, id: AssetId) -> Int { books.holdings.get(id) else 0 }

// All that the books' reports have credited, less all that they've debited, in whatever currency.
// Each reference counts once.
pub spec fn net_settled(books: Books) -> Int {
  books.recorded.values().sum(event => cash_flow(event))
}

spec fn cash_flow(event: Event) -> Int {
  match event {
    :received(_, amount) => amount
    :paid(_, amount) | :pension_paid(_, amount) => -amount
    :filled(_, _, _, _) | :closed(_) => 0
  }
}
