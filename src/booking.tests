import ./books { Books, Event, Payment, Pension }
import ./order { OrderId }
import ./samples {
  all_shares, buy, convert, day, flat_market, million, open, opening, sell, trades_on,
}
import /pacer { record, release }

// Order 1 is a sale, 2 is a purchase and 3 is a conversion.
fn trading() -> Books {
  var books = opening([("CHF", 1800)], [("bonds", 50)])
  open(edit books, sell("bonds", 50))
  open(edit books, buy("shares", 10, "CHF", 1000))
  open(edit books, convert("CHF", "USD", 800))
  books
}

fn report_as(edit books: Books, reference: Str, event: Event) {
  record(all_shares(), [Report { reference, event }], edit books)
}

fn filled(order: OrderId, quantity: Units, amount: Money) -> Event {
  Event.filled(order, quantity, amount, day(1, 6))
}

test "a partial sale's proceeds are spent as each part of them settles" {
  var books = trading()
  report_as(edit books, "sale", filled(1, 20, 1990))
  expect books.held("bonds") == 30 and books.open_orders[0].trade == sell("bonds", 30)
  expect trades_on(day(1, 6), all_shares(), edit books) == []

  report_as(edit books, "most", Event.received("sale", 1500))
  expect trades_on(day(1, 6), all_shares(), edit books) == [buy("shares", 15, "CHF", 1500)]
  report_as(edit books, "rest", Event.received("sale", 490))
  expect trades_on(day(1, 7), all_shares(), edit books) == [buy("shares", 4, "CHF", 400)]
  expect books.receivables == []
}

test "a purchase's cash stays committed until it's paid, and what it saved is freed" {
  var books = trading()
  report_as(edit books, "first", filled(2, 4, 400))
  expect books.open_orders[1].trade == buy("shares", 6, "CHF", 600)
  expect trades_on(day(1, 5), all_shares(), edit books) == []

  report_as(edit books, "second", filled(2, 6, 500))
  report_as(edit books, "debit", Event.paid("first", 400))
  expect books.held("shares") == 10 and books.settled("CHF") == 1400
  expect trades_on(day(1, 6), all_shares(), edit books) == [buy("shares", 1, "CHF", 100)]
}

test "the two legs of a conversion settle apart" {
  var books = trading()
  report_as(edit books, "spot", filled(3, 800, 995))
  report_as(edit books, "out", Event.paid("spot", 800))
  expect books.settled("CHF") == 1000 and books.settled("USD") == 0
  report_as(edit books, "in", Event.received("spot", 995))
  expect books.settled("USD") == 995 and books.open_orders.size == 2
}

test "what's left of a closed order is released again" {
  var books = trading()
  report_as(edit books, "sale", filled(1, 20, 2000))
  report_as(edit books, "sale lapsed", Event.closed(1))
  report_as(edit books, "purchase lapsed", Event.closed(2))
  expect trades_on(day(1, 5), all_shares(), edit books)
    == [sell("bonds", 30), buy("shares", 10, "CHF", 1000)]
}

test "a sale that brought nothing leaves no money to wait for" {
  var books = opening([], [("bonds", 1), ("shares", 10)])
  open(edit books, sell("bonds", 1))
  report_as(edit books, "sale", filled(1, 1, 0))
  batch = release(all_shares(), flat_market(all_shares(), day(1, 11)), edit books)
  expect batch.status == :complete and batch.late_receivables == []
}

test "reports that are sent again are booked once" {
  reports = [
    Report { reference: "sale", event: filled(1, 20, 2000) },
    Report { reference: "credit", event: Event.received("sale", 500) },
  ]

  var books = trading()
  record(all_shares(), reports, edit books)
  once = copy books
  record(all_shares(), reports, edit books)
  expect books == once and books.settled("CHF") == 2300
}

test "old, new and repeated reports are booked once, however they're mixed" (
  picks: List<(u8, Bool)>,
) {
  reports = [
    Report { reference: "sale", event: filled(1, 20, 2000) },
    Report { reference: "credit", event: Event.received("sale", 500) },
    Report { reference: "like credit", event: Event.received("sale", 500) },
    Report { reference: "purchase", event: filled(2, 4, 390) },
    Report { reference: "debit", event: Event.paid("purchase", 90) },
    Report { reference: "spot", event: filled(3, 800, 995) },
    Report { reference: "dollars", event: Event.received("spot", 995) },
    Report { reference: "lapse", event: Event.closed(1) },
  ]

  var books = trading(), sent = 0, pending = List<Report>()
  for (pick, ends_call) in picks {
    at = min(Int(pick) % reports.size, sent)
    sent = max(sent, at + 1)
    pending.push(reports[at])
    if ends_call { record(all_shares(), replace(edit pending, []), edit books) }
  }

  pending.extend(reports)
  record(all_shares(), pending, edit books)
  expect books.cash == Map.of_pairs([("CHF", 2710), ("USD", 995)])
  expect books.held("bonds") == 30 and books.held("shares") == 4
  expect books.receivables.map(owed => owed.amount) == [1000]
  expect books.payables.map(owed => owed.amount) == [300, 800]
  expect books.open_orders.map(order => order.trade) == [buy("shares", 6, "CHF", 610)]
}

test "a report that contradicts the books stops all of them" {
  cases: List<(Text, Event, Reason)> = [
    ("sale", filled(1, 21, 2000), :reference_reused),
    ("dividend", filled(1, 1, 100), :reference_reused),
    ("owed", filled(2, 1, 100), :reference_reused),
    ("bad", filled(9, 1, 100), :unknown_order),
    ("bad", Event.closed(9), :unknown_order),
    ("bad", filled(1, 31, 3100), :overfilled),
    ("bad", filled(1, 30, 3000), :oversold),
    ("bad", filled(2, 10, 1001), :over_limit),
    ("bad", filled(4, 1, 100), :unlisted_asset),
    ("bad", Event.received("sale", 2001), :overpaid),
    ("bad", Event.paid("sale", 2000), :unknown_payment),
    ("bad", Event.received("dividend", Int.max_value()), :too_large),
  ]

  (reference, event, reason) = cases[each(0..cases.size)]
  var books = trading()
  books.holdings["bonds"] = 49
  open(edit books, sell("gold", 1))
  books.payables.push(samples.owed("CHF", 1, day(1, 6)))
  books.receivables.push(Payment {
    reference: "dividend",
    currency: "CHF",
    amount: Int.max_value(),
    due: day(1, 6),
  })

  before = copy books
  reports = [Report { reference: "sale", event: filled(1, 20, 2000) }, Report { reference, event }]
  record(all_shares(), reports, edit books) catch rejected {
    expect rejected == Rejected { reference, reason } and books == before
    return
  }

  panic("the reports were booked")
}

// The caller has entered two dividends, and two fees, each pair under one reference.
fn owed_twice(first: Str, second: Str) -> Books {
  payments = [samples.owed(first, 5000, day(3, 15)), samples.owed(second, 5000, day(1, 15))]
  Books { ..opening([], []), receivables: payments[..], payables: payments[..] }
}

test "a settlement that could be in either of two currencies is rejected" {
  var books = owed_twice("USD", "CHF")
  event = each(Event.received("owed", 5000), Event.paid("owed", 5000))
  expect report_as(edit books, "settled", event) fails Rejected { reason: :unclear_currency, .. }
}

test "payments in one currency may share a reference, and settle in turn" {
  var books = owed_twice("CHF", "CHF")
  report_as(edit books, "credit", Event.received("owed", 5000))
  expect books.settled("CHF") == 5000
  expect books.receivables.map(owed => owed.due) == [day(1, 15)]
}

fn june(amount: Money) -> Pension { Pension { reference: "june", amount, due: day(6, 25) } }

test "a pension is paid in parts, even out of view and from the reserve" {
  mandate = Mandate { ..all_shares(), pension_reserve: 3 * million }
  var books = Books { ..opening([("CHF", 3 * million)], []), pensions: [june(2 * million)] }
  most = Report { reference: "most", event: Event.pension_paid("june", 1_500_000_00) }
  record(mandate, [most], edit books)
  expect books.settled("CHF") == 1_500_000_00 and books.pensions == [june(500_000_00)]

  before = copy books
  record(mandate, [most], edit books)
  expect books == before
  expect report_as(edit books, "more", Event.pension_paid("june", 600_000_00)) fails Rejected {
    reason: :overpaid,
    ..,
  }

  expect report_as(edit books, "july", Event.pension_paid("july", 1)) fails Rejected {
    reason: :unknown_payment,
    ..,
  }

  expect books == before

  report_as(edit books, "rest", Event.pension_paid("june", 500_000_00))
  expect books.settled("CHF") == million and books.pensions == []
}

test "pensions may share a reference, and are paid in turn" {
  var books = Books { ..opening([], []), pensions: [june(100), june(300)] }
  expect report_as(edit books, "both", Event.pension_paid("june", 400)) fails Rejected {
    reason: :overpaid,
    ..,
  }

  report_as(edit books, "first", Event.pension_paid("june", 100))
  expect books.settled("CHF") == -100 and books.pensions == [june(300)]
}

test "a pension isn't paid as a payable, nor a payable as a pension" {
  var books = Books { ..owed_twice("CHF", "CHF"), pensions: [june(100)] }
  event = each(Event.paid("june", 100), Event.pension_paid("owed", 100))
  expect report_as(edit books, "debit", event) fails Rejected { reason: :unknown_payment, .. }
}

test "a pension that would overflow the account is rejected" {
  var books = Books { ..opening([("CHF", -2)], []), pensions: [june(Int.max_value())] }
  expect report_as(
    edit books,
    "debit",
    Event.pension_paid("june", Int.max_value()),
  ) fails Rejected { reason: :too_large, .. }
}

test "pensions that share a reference are paid in the order of the list, whatever their dates" {
  january = Pension { reference: "ann", amount: million, due: day(1, 25) }
  december = Pension { ..january, due: day(12, 23) }
  var books = Books { ..opening([("CHF", 10 * million)], []), pensions: [december, january] }
  report_as(edit books, "debit", Event.pension_paid("ann", million))
  expect books.settled("CHF") == 9 * million and books.pensions == [january]
}
