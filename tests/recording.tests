// Compares `record` with a slow model that searches the books' lists for each report.

import sim
import /pacer { record }
import /src/books { Books, Event, Payment, Pension }
import /src/order { Order, Trade }
import /src/reports { Reason, Rejected, Report }
import /src/samples { buy, convert, daily, day, mix, opening, sell }

fn settle(edit payments: List<Payment>, reference: Str, amount: Int) -> Text {
  at = payments.find_where(owed => owed.reference == reference) else fail Reason.unknown_payment
  first = copy payments[at]
  if payments.any(owed => owed.reference == reference and owed.currency != first.currency) {
    fail Reason.unclear_currency
  }

  if amount > first.amount { fail Reason.overpaid }
  if amount == first.amount { _ = payments.remove(at) } else { payments[at].amount -= amount }
  first.currency
}

// `owed` has the fill's reference, amount and due date.
fn fill(edit books: Books, id: Int, quantity: Int, owed: Payment) {
  if (books.receivables + books.payables).any(other => other.reference == owed.reference) {
    fail Reason.reference_reused
  }

  at = books.open_orders.find_where(order => order.id == id) else fail Reason.unknown_order
  left = books.open_orders[at].trade.quantity() - quantity
  if left < 0 { fail Reason.overfilled }
  match copy books.open_orders[at].trade {
    :sell(asset, _) => {
      if asset != "bonds" { fail Reason.unlisted_asset }
      if quantity > books.held(asset) { fail Reason.oversold }
      books.holdings[asset] = books.held(asset) - quantity
      books.receivables.push(Payment { ..owed, currency: "CHF" })
      books.open_orders[at].trade = sell(asset, left)
    }
    :convert(from, to, _) => {
      books.payables.push(Payment { ..owed, currency: from, amount: quantity })
      books.receivables.push(Payment { ..owed, currency: to })
      books.open_orders[at].trade = convert(from, to, left)
    }
    :buy(asset, _, currency, max_cost) => {
      if owed.amount > max_cost { fail Reason.over_limit }
      books.holdings[asset] = books.held(asset) + quantity
      books.payables.push(Payment { ..owed, currency })
      books.open_orders[at].trade = buy(asset, left, currency, max_cost - owed.amount)
    }
  }

  if left == 0 { _ = books.open_orders.remove(at) }
}

fn book(edit books: Books, report: Report) {
  if books.recorded.get(report.reference) is some(earlier) {
    if earlier == report.event { return }
    fail Reason.reference_reused
  }

  match report.event {
    :filled(id, quantity, amount, due) => {
      fill(edit books, id, quantity, Payment {
        reference: report.reference,
        currency: "",
        amount,
        due,
      })
    }
    :closed(id) => {
      at = books.open_orders.find_where(order => order.id == id) else fail Reason.unknown_order
      _ = books.open_orders.remove(at)
    }
    :received(reference, amount) => {
      currency = settle(edit books.receivables, reference, amount)
      books.cash[currency] = books.settled(currency) + amount
    }
    :paid(reference, amount) => {
      currency = settle(edit books.payables, reference, amount)
      books.cash[currency] = books.settled(currency) - amount
    }
    :pension_paid(reference, amount) => {
      at = books.pensions.find_where(each => each.reference == reference)
        else fail Reason.unknown_payment
      if amount > books.pensions[at].amount { fail Reason.overpaid }
      books.pensions[at].amount -= amount
      if books.pensions[at].amount == 0 { _ = books.pensions.remove(at) }
      books.cash["CHF"] = books.settled("CHF") - amount
    }
  }

  books.recorded[report.reference] = report.event
}

// There are few names and ids, so that entries share them, and fills take those just settled.
fn some_name() -> Text { "{Sim.below(4)}" }

fn some_payments() -> List<Payment> {
  List.filled_by(Sim.below(6), at => Payment {
    reference: some_name(),
    currency: sim.one_of(["CHF", "CHF", "CHF", "USD"]),
    amount: Sim.below(3),
    due: day(1, 1 + at),
  })
}

fn some_books() -> Books {
  var books = Books {
    ..opening([], [("bonds", 4)]),
    receivables: some_payments(),
    payables: some_payments(),
  }

  books.pensions = some_payments()
    .map(each => Pension { reference: each.reference, amount: each.amount, due: each.due })
  for at in 0..Sim.below(8) {
    units = Sim.below(4)
    trades: List<Trade> = [
      sell("bonds", units),
      sell("gold", units),
      convert("CHF", "USD", units),
      buy("bonds", units, "EUR", 3),
    ]
    due = day(1, 1 + at)
    books.open_orders.push(Order {
      id: Sim.below(5),
      trade: sim.one_of(trades),
      deals: due,
      settles: due,
    })
  }

  books
}

fn some_report() -> Report {
  amount = Sim.below(3)
  if Sim.below(4) == 0 {
    event = Event.filled(Sim.below(5), Sim.below(3), amount, day(2, 1))
    return Report { reference: "{Sim.below(8)}", event }
  }

  event = match Sim.below(7) {
    0 => Event.closed(Sim.below(5))
    1 | 2 => Event.received(some_name(), amount)
    3 | 4 => Event.paid(some_name(), amount)
    else => Event.pension_paid(some_name(), amount)
  }

  Report { reference: "{4 + Sim.below(100)}", event }
}

test "reports are booked and refused just as the model does" (_seed: u8) {
  set_time_limit(120s)
  mandate = mix([("bonds", daily("CHF", 10_000))])
  start = some_books()
  var model = copy start, accepted = List<Report>()
  for _ in 0..40 {
    report = some_report()
    var books = copy start, next = copy model
    book(edit next, report) catch reason {
      record(mandate, accepted + [report], edit books) catch rejected {
        expect rejected == Rejected { reference: report.reference, reason } and books == start
        continue
      }

      panic("a report was booked that the model refuses")
    }

    accepted.push(report)
    model = next
    record(mandate, accepted, edit books)
    expect books == model
  }
}
