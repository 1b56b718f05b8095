// Books what the brokers and the custodian report.

import time { Date }
import ./booking_rules { cash_in, is_booked, is_filled, net_settled, pension_cost, takes_effect }
import ./books { Event, Payment, Pension }
import ./ledger { Ledger }
import ./mandate { Mandate }
import ./money { Currency, Money, Units, francs }
import ./order { Order, OrderId, Trade }
import ./pile { Pile }
import ./rules { uncommitted }

pub data Report {
  // The caller's name for this report, which no other report may have.
  reference: Text,
  event: Event,
}

pub table Reason   | message: Str {
  reference_reused | "its reference already stands for something else"
  unknown_order    | "that order isn't open"
  unknown_payment  | "nothing is owed under that reference"
  unclear_currency | "that reference stands for payments in several currencies"
  unlisted_asset   | "the mandate doesn't list that asset"
  overfilled       | "it fills more than is left of the order"
  oversold         | "it sells more than is held"
  over_limit       | "it costs more than the order allows"
  overpaid         | "it settles more than is owed"
  too_large        | "a balance wouldn't fit in 64 bits"
}

// A report that contradicts the books.
pub data Rejected { reference: Text, reason: Reason }

pub Rejected is Shown {
  fn text(self) -> Text { "can't book {@reference}: {@reason.message}" }
}

// Books a report, unless the books already have it. A failure may leave them partly changed.
pub fn Report.book_once(self, mandate: Mandate, edit ledger: Ledger) {
  spec before = (old ledger).books()
  claim if succeeds { is_booked(mandate, self, before, ledger.books()) }
  claim if succeeds {
    ledger.cash.values().sum() - before.cash.values().sum()
      == net_settled(ledger.books()) - net_settled(before)
  }

  claim if succeeds and (before.recorded.has(@reference) or @event is not :received(_, _)) {
    every currency: Currency {
      cash_in(ledger.books(), currency) <= cash_in(before, currency)
    }
  }

  claim if succeeds {
    every currency: Currency {
      uncommitted(ledger.books(), currency)
        >= uncommitted(before, currency) - pension_cost(before, ledger.books(), currency)
    }
  }

  claim if succeeds and (before.recorded.has(@reference) or @event is not :pension_paid(_, _)) {
    ledger.books().pensions == before.pensions
  }

  reference = @reference
  if ledger.recorded.get(reference) is some(earlier) {
    if earlier == @event { return }
    fail Rejected { reference, reason: :reference_reused }
  }

  apply(mandate, self, edit ledger) catch reason { fail Rejected { reference, reason } }
  ledger.recorded[reference] = @event
}

fn apply(mandate: Mandate, report: Report, edit ledger: Ledger) {
  claim if succeeds {
    takes_effect(mandate, report, (old ledger).books(), ledger.books())
  }

  reference = report.reference
  match report.event {
    :filled(order, quantity, amount, due) => {
      is_taken = ledger.receivables.has(reference) or ledger.payables.has(reference)
      if is_taken { fail Reason.reference_reused }
      book_fill(mandate, Fill { reference, order, quantity, amount, due }, edit ledger)
    }
    :closed(order) => {
      if ledger.open_orders.first(order) is none { fail Reason.unknown_order }
      ledger.open_orders.remove_first(order)
    }
    :received(owed, amount) => {
      currency = ledger.receivables.reduce(owed, amount)
      ledger.cash[currency] =
        ledger.settled(currency).checked_add(amount) else fail Reason.too_large
    }
    :paid(owed, amount) => {
      currency = ledger.payables.reduce(owed, amount)
      ledger.cash[currency] =
        ledger.settled(currency).checked_sub(amount) else fail Reason.too_large
    }
    :pension_paid(pension, amount) => {
      reduce_pension(edit ledger.pensions, pension, amount)
      ledger.cash[francs] = ledger.settled(francs).checked_sub(amount) else fail Reason.too_large
    }
  }
}

pub data Fill { reference: Text, order: OrderId, quantity: Units, amount: Money, due: Date }

fn Fill.payment(self, currency: Currency, amount: Money) -> Payment {
  Payment { reference: @reference, currency, amount, due: @due }
}

// Moves the filled part of an order into the holdings and what's owed. No cash moves yet.
pub fn book_fill(mandate: Mandate, fill: Fill, edit ledger: Ledger) {
  claim if succeeds {
    is_filled(mandate, fill, (old ledger).books(), ledger.books())
  }

  claim if succeeds {
    every currency: Currency {
      uncommitted(ledger.books(), currency) >= uncommitted((old ledger).books(), currency)
    }
  }

  order = copy (ledger.open_orders.first(fill.order) else fail Reason.unknown_order)
  left = Units.of(order.trade.quantity() - fill.quantity) else fail Reason.overfilled
  rest = match order.trade {
    :sell(id, _) => {
      asset = mandate.assets.get(id) else fail Reason.unlisted_asset
      ledger.holdings[id] = Units.of(ledger.held(id) - fill.quantity) else fail Reason.oversold
      ledger.receivables.push(fill.payment(asset.currency, fill.amount))
      Trade.sell(id, left)
    }
    :convert(from, to, _) => {
      ledger.payables.push(fill.payment(from, fill.quantity))
      ledger.receivables.push(fill.payment(to, fill.amount))
      Trade.convert(from, to, left)
    }
    :buy(id, _, currency, max_cost) => {
      unspent = Money.of(max_cost - fill.amount) else fail Reason.over_limit
      ledger.holdings[id] = ledger.held(id).checked_add(fill.quantity) else fail Reason.too_large
      ledger.payables.push(fill.payment(currency, fill.amount))
      Trade.buy(id, left, currency, unspent)
    }
  }

  if left == 0 {
    ledger.open_orders.remove_first(fill.order)
  } else {
    ledger.open_orders.replace_first(Order { ..order, trade: rest })
  }
}

fn reduce_pension(edit pensions: Pile<Text, Pension>, reference: Text, amount: Money) {
  first = pensions.first(reference) else fail Reason.unknown_payment
  left = Money.of(first.amount - amount) else fail Reason.overpaid
  if left == 0 {
    pensions.remove_first(reference)
  } else {
    pensions.replace_first(Pension { ..first, amount: left })
  }
}
