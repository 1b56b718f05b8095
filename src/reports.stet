// Books what the brokers and the custodian report.

import time { Date }
import ./booking_rules { cash_in, is_booked, is_filled, net_settled, pension_cost, takes_effect }
import ./books { Books, Event, Payment, Pension }
import ./mandate { Mandate }
import ./money { Currency, Money, Units, francs }
import ./order { OrderId, Trade }
import ./rules { uncommitted }

pub data Report {
  // The caller's name for this report, which no other report may have.
  reference: Text,
  event: Event,
}

pub table Reason   | message: Str {
  reference_reused | "its reference already stands for something else"
  unknown_order    | "that order isn't open"
  unknown_payment  | "nothing is owed under that reference"
  unclear_currency | "that reference stands for payments in several currencies"
  unlisted_asset   | "the mandate doesn't list that asset"
  overfilled       | "it fills more than is left of the order"
  oversold         | "it sells more than is held"
  over_limit       | "it costs more than the order allows"
  overpaid         | "it settles more than is owed"
  too_large        | "a balance wouldn't fit in 64 bits"
}

// A report that contradicts the books.
pub data Rejected { reference: Text, reason: Reason }

pub Rejected is Shown {
  fn text(self) -> Text { "can't book {@reference}: {@reason.message}" }
}

// Books a report, unless the books already have it. A failure may leave them partly changed.
pub fn Report.book_once(self, mandate: Mandate, edit books: Books) {
  claim if succeeds { is_booked(mandate, self, old books, books) }
  claim if succeeds {
    books.cash.values().sum() - (old books).cash.values().sum()
      == net_settled(books) - net_settled(old books)
  }

  claim if succeeds and ((old books).recorded.has(@reference) or @event is not :received(_, _)) {
    every currency: Currency { cash_in(books, currency) <= cash_in(old books, currency) }
  }

  claim if succeeds {
    every currency: Currency {
      uncommitted(books, currency)
        >= uncommitted(old books, currency) - pension_cost(old books, books, currency)
    }
  }

  claim if succeeds
      and ((old books).recorded.has(@reference) or @event is not :pension_paid(_, _)) {
    books.pensions == (old books).pensions
  }

  reference = @reference
  if books.recorded.get(reference) is some(earlier) {
    if earlier == @event { return }
    fail Rejected { reference, reason: :reference_reused }
  }

  apply(mandate, self, edit books) catch reason { fail Rejected { reference, reason } }
  books.recorded[reference] = @event
}

fn apply(mandate: Mandate, report: Report, edit books: Books) {
  claim if succeeds { takes_effect(mandate, report, old books, books) }

  reference = report.reference
  match report.event {
    :filled(order, quantity, amount, due) => {
      is_taken = books.receivables.any(owed => owed.reference == reference)
        or books.payables.any(owed => owed.reference == reference)
      if is_taken { fail Reason.reference_reused }
      book_fill(mandate, Fill { reference, order, quantity, amount, due }, edit books)
    }
    :closed(order) => _ = books.open_orders.remove(find_order(books, order))
    :received(owed, amount) => {
      currency = reduce(edit books.receivables, owed, amount)
      books.cash[currency] = books.settled(currency).checked_add(amount) else fail Reason.too_large
    }
    :paid(owed, amount) => {
      currency = reduce(edit books.payables, owed, amount)
      books.cash[currency] = books.settled(currency).checked_sub(amount) else fail Reason.too_large
    }
    :pension_paid(pension, amount) => {
      reduce_pension(edit books.pensions, pension, amount)
      books.cash[francs] = books.settled(francs).checked_sub(amount) else fail Reason.too_large
    }
  }
}

pub data Fill { reference: Text, order: OrderId, quantity: Units, amount: Money, due: Date }

fn Fill.payment(self, currency: Currency, amount: Money) -> Payment {
  Payment { reference: @reference, currency, amount, due: @due }
}

// Moves the filled part of an order into the holdings and what's owed. No cash moves yet.
pub fn book_fill(mandate: Mandate, fill: Fill, edit books: Books) {
  claim if succeeds { is_filled(mandate, fill, old books, books) }
  claim if succeeds {
    every currency: Currency {
      uncommitted(books, currency) >= uncommitted(old books, currency)
    }
  }

  at = find_order(books, fill.order)
  trade = books.open_orders[at].trade
  left = Units.of(trade.quantity() - fill.quantity) else fail Reason.overfilled
  rest = match trade {
    :sell(id, _) => {
      asset = mandate.assets.get(id) else fail Reason.unlisted_asset
      books.holdings[id] = Units.of(books.held(id) - fill.quantity) else fail Reason.oversold
      books.receivables.push(fill.payment(asset.currency, fill.amount))
      Trade.sell(id, left)
    }
    :convert(from, to, _) => {
      books.payables.push(fill.payment(from, fill.quantity))
      books.receivables.push(fill.payment(to, fill.amount))
      Trade.convert(from, to, left)
    }
    :buy(id, _, currency, max_cost) => {
      unspent = Money.of(max_cost - fill.amount) else fail Reason.over_limit
      books.holdings[id] = books.held(id).checked_add(fill.quantity) else fail Reason.too_large
      books.payables.push(fill.payment(currency, fill.amount))
      Trade.buy(id, left, currency, unspent)
    }
  }

  if left == 0 { _ = books.open_orders.remove(at) } else { books.open_orders[at].trade = rest }
}

fn find_order(books: Books, id: OrderId) -> Size {
  books.open_orders.find_where(order => order.id == id) else fail Reason.unknown_order
}

// Takes a settled amount off what's owed, and returns its currency.
fn reduce(edit payments: List<Payment>, reference: Str, amount: Money) -> Currency {
  at = payments.find_where(owed => owed.reference == reference) else fail Reason.unknown_payment
  currency = payments[at].currency
  if payments.any(owed => owed.reference == reference and owed.currency != currency) {
    fail Reason.unclear_currency
  }

  left = Money.of(payments[at].amount - amount) else fail Reason.overpaid
  if left == 0 { _ = payments.remove(at) } else { payments[at].amount = left }
  currency
}

fn reduce_pension(edit pensions: List<Pension>, reference: Str, amount: Money) {
  at = pensions.find_where(each => each.reference == reference) else fail Reason.unknown_payment
  left = Money.of(pensions[at].amount - amount) else fail Reason.overpaid
  if left == 0 { _ = pensions.remove(at) } else { pensions[at].amount = left }
}
