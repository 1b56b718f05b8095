// Books what the brokers and the custodian report.

import ./blotter { Blotter }
import ./booking_rules { cash_in, is_booked, is_filled, net_settled, pension_cost, takes_effect }
import ./dues { take_off }
import ./ledger { Ledger }
import ./mandate { Mandate }
import ./money { Currency, Money, Units, francs }
import ./order { Order, Trade }
import ./reports { Fill, Reason, Rejected, Report }
import ./rules { uncommitted }

// Books a report, unless the books already have it. A failure may leave them partly changed.
pub fn book_once(mandate: Mandate, report: Report, edit ledger: Ledger) {
  spec before = (old ledger).books()
  claim if succeeds { is_booked(mandate, report, before, ledger.books()) }
  claim if succeeds {
    ledger.cash.values().sum() - before.cash.values().sum()
      == net_settled(ledger.books()) - net_settled(before)
  }

  claim if succeeds
      and (before.recorded.has(report.reference) or report.event is not :received(_, _)) {
    every currency: Currency {
      cash_in(ledger.books(), currency) <= cash_in(before, currency)
    }
  }

  claim if succeeds {
    every currency: Currency {
      uncommitted(ledger.books(), currency)
        >= uncommitted(before, currency) - pension_cost(before, ledger.books(), currency)
    }
  }

  claim if succeeds
      and (before.recorded.has(report.reference) or report.event is not :pension_paid(_, _)) {
    ledger.books().pensions == before.pensions
  }

  reference = report.reference
  if ledger.recorded.get(reference) is some(earlier) {
    if earlier == report.event { return }
    fail Rejected { reference, reason: :reference_reused }
  }

  apply(mandate, report, edit ledger) catch reason { fail Rejected { reference, reason } }
  ledger.recorded[reference] = report.event
}

fn apply(mandate: Mandate, report: Report, edit ledger: Ledger) {
  claim if succeeds {
    takes_effect(mandate, report, (old ledger).books(), ledger.books())
  }

  claim if succeeds {
    every currency: Currency {
      uncommitted(ledger.books(), currency)
        >= uncommitted((old ledger).books(), currency)
          - pension_cost((old ledger).books(), ledger.books(), currency)
    }
  }

  reference = report.reference
  edit blotter = ledger.blotter
  match report.event {
    :filled(order, quantity, amount, due) => {
      is_taken = blotter.receivables.has(reference) or blotter.payables.has(reference)
      if is_taken { fail Reason.reference_reused }
      book_fill(mandate, Fill { reference, order, quantity, amount, due }, edit blotter)
    }
    :closed(order) => {
      if blotter.open_orders.first(order) is none { fail Reason.unknown_order }
      blotter.open_orders.remove_first(order)
    }
    :received(owed, amount) => {
      currency = blotter.receivables.reduce(owed, amount)
      ledger.cash[currency] =
        ledger.settled(currency).checked_add(amount) else fail Reason.too_large
    }
    :paid(owed, amount) => {
      currency = blotter.payables.reduce(owed, amount)
      ledger.cash[currency] =
        ledger.settled(currency).checked_sub(amount) else fail Reason.too_large
    }
    :pension_paid(pension, amount) => {
      take_off(edit ledger.pensions, pension, amount)
      ledger.cash[francs] = ledger.settled(francs).checked_sub(amount) else fail Reason.too_large
    }
  }
}

// Moves the filled part of an order into the holdings and what's owed. No cash moves yet.
pub fn book_fill(mandate: Mandate, fill: Fill, edit blotter: Blotter) {
  claim if succeeds {
    is_filled(mandate, fill, (old blotter).books(), blotter.books())
  }

  claim if succeeds {
    every currency: Currency {
      uncommitted(blotter.books(), currency) >= uncommitted((old blotter).books(), currency)
    }
  }

  order = copy (blotter.open_orders.first(fill.order) else fail Reason.unknown_order)
  left = Units.of(order.trade.quantity() - fill.quantity) else fail Reason.overfilled
  rest = match order.trade {
    :sell(id, _) => {
      asset = mandate.assets.get(id) else fail Reason.unlisted_asset
      blotter.holdings[id] = Units.of(blotter.held(id) - fill.quantity) else fail Reason.oversold
      blotter.receivables.push(fill.payment(asset.currency, fill.amount))
      Trade.sell(id, left)
    }
    :convert(from, to, _) => {
      blotter.payables.push(fill.payment(from, fill.quantity))
      blotter.receivables.push(fill.payment(to, fill.amount))
      Trade.convert(from, to, left)
    }
    :buy(id, _, currency, max_cost) => {
      unspent = Money.of(max_cost - fill.amount) else fail Reason.over_limit
      blotter.holdings[id] = blotter.held(id).checked_add(fill.quantity) else fail Reason.too_large
      blotter.payables.push(fill.payment(currency, fill.amount))
      Trade.buy(id, left, currency, unspent)
    }
  }

  if left == 0 {
    blotter.open_orders.remove_first(fill.order)
  } else {
    blotter.open_orders.replace_first(Order { ..order, trade: rest })
  }
}
