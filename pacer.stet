// Releases the sales, conversions and purchases that carry a pension fund to a new mix.

import time { Date }
import ./src/agenda { Agenda }
import ./src/batch { Batch }
import ./src/booking { book_once }
import ./src/booking_rules { are_booked, cash_in, net_settled, pension_cost }
import ./src/books { Books }
import ./src/dealing_rules { is_timely }
import ./src/desk { Desk }
import ./src/funding
import ./src/ledger { Ledger }
import ./src/mandate { Mandate }
import ./src/market { Market }
import ./src/money { Currency, francs }
import ./src/outlook { Balance, Forecast, ForecastDay }
import ./src/pension_rules { due_in_look_ahead, lists_deficits }
import ./src/problem { Problem }
import ./src/reports { Rejected, Report }
import ./src/rules {
  bought, fine_price, fits_cap, is_within_cap, on_order, fine_target, fine_value, has_sold_off,
  has_sold_what_caps_allow, has_unique_ids, is_sound, is_worth_ordering, may_spend, mix_value,
  reserve_in, sold, uncommitted,
}

// Says what to send today, and adds it to the books' open orders, so that another call doesn't
// release it again. Save the books before you send the orders. A failure changes nothing.
export fn release(mandate: Mandate, market: Market, edit books: Books) -> Batch fails Problem {
  // **Once only.** The orders are added to the books, where the next run counts them.
  claim if fails { identical(books, old books) }
  claim if succeeds { books.open_orders == (old books).open_orders + result.orders }
  claim identical(books, Books {
    ..old books,
    open_orders: books.open_orders,
    next_order_id: books.next_order_id,
  })

  // **Once only.** Each id is new. It's taken from a counter that then moves past it, and no other
  // open order has it.
  claim if succeeds {
    every at, order in result.orders { order.id == (old books).next_order_id + at }
  }

  claim if succeeds {
    books.next_order_id == (old books).next_order_id + result.orders.size
  }

  claim if succeeds { has_unique_ids(books) }

  // **Settled cash.** No currency that this run spends can be overdrawn, even if nothing comes in.
  claim if succeeds {
    every currency: Currency {
      if may_spend(result.orders, currency) > 0 { uncommitted(books, currency) >= 0 }
    }
  }

  // **Settled cash.** Each purchase commits its whole price, in its asset's own currency.
  claim if succeeds {
    every order in result.orders { is_sound(mandate, market, order.trade) }
  }

  // **Pensions.** If it spends francs, the whole reserve is left.
  claim if succeeds and may_spend(result.orders, "CHF") > 0 {
    uncommitted(books, "CHF") >= mandate.pension_reserve
  }

  // **Pensions.** It lists just the deficits that its orders leave. If it spends francs, or says
  // that the transition is complete, there are none.
  claim if succeeds {
    lists_deficits(mandate, market.today, old books, uncommitted(books, "CHF"), result.deficits)
  }

  claim if succeeds and (may_spend(result.orders, "CHF") > 0 or result.status is :complete) {
    result.deficits.is_empty()
  }

  // **Pensions.** The caller isn't told that all is well while pensions would eat into the reserve.
  claim if succeeds and result.status is :complete {
    uncommitted(books, "CHF")
      >= mandate.pension_reserve + due_in_look_ahead(mandate, market.today, books.pensions)
  } by {
    pension_rules.none_listed_covers_all(
      mandate,
      market.today,
      old books,
      uncommitted(books, "CHF"),
      result.deficits,
    )
  }

  // **Targets.** A holding that this run trades doesn't pass its target, even if every open order
  // on that side is filled.
  spec mix = mix_value(mandate, market, old books)
  claim if succeeds {
    every id, asset in mandate.assets {
      if sold(result.orders, id) > 0 {
        fine_value(market, books, id, -sold(books.open_orders, id))
          >= fine_target(market, mix, asset)
      }
    }
  }

  claim if succeeds {
    every id, asset in mandate.assets {
      if bought(result.orders, id) > 0 {
        fine_value(market, books, id, bought(books.open_orders, id))
          <= fine_target(market, mix, asset)
      }
    }
  }

  // **Caps.** If this run trades an asset, all of its open orders together fit its cap.
  claim if succeeds {
    every id, asset in mandate.assets {
      if on_order(result.orders, id) > 0 {
        fits_cap(asset, on_order(books.open_orders, id), fine_price(market, id))
      }
    }
  }

  // **Caps.** Whatever the books hold, no dealer is sent an order that has to be cut up by hand.
  claim if succeeds {
    every order in result.orders { is_within_cap(mandate, market, order.trade) }
  }

  // **Progress.** No order is too small for its asset's terms, or gives units away for nothing.
  claim if succeeds {
    every order in result.orders { is_worth_ordering(mandate, market, order.trade) }
  }

  // **Dealing days.** An order goes out on a business day. One for a monthly fund is in time for a
  // real dealing day, and no earlier than the lead days allow.
  claim if succeeds {
    every order in result.orders { is_timely(mandate, market.today, order) }
  }

  // **Pensions.** A run says just what the reserve lacks.
  claim if succeeds {
    (result.shortfalls.get("CHF") else 0)
      == max(mandate.pension_reserve - uncommitted(books, "CHF"), 0)
  }

  // **Progress.** The caller isn't told to stop while an order or money is awaited, or that all is
  // well while the reserve or any other account is short.
  claim if succeeds and result.status is :complete | :stalled {
    books.open_orders.is_empty() and every owed in books.receivables { owed.amount == 0 }
  }

  claim if succeeds and result.status is :complete {
    every currency: Currency {
      uncommitted(books, currency) >= reserve_in(mandate, currency)
    }
  }

  // **Progress.** The caller isn't told to stop while the fund holds what it was to sell off,
  // unless a cap bars the sale. That's a stall.
  claim if succeeds and result.status is :complete { has_sold_off(mandate, books) }
  claim if succeeds and result.status is :stalled {
    has_sold_what_caps_allow(mandate, market, books)
  }

  var desk = Desk.new(mandate, market, books)
  agenda = Agenda.new(desk)
  for sale in agenda.sales { desk.sell(sale.position.id, sale.next_order()) }
  funding.spend(edit desk, agenda)

  batch = Batch.new(desk, agenda)
  books.next_order_id = desk.next_id()
  books.open_orders.extend(batch.orders)
  batch
}

// Books fills, closed orders, settlements and pensions in the order given, and passes over any
// report that the books already have. If one is rejected, none is booked.
export fn record(mandate: Mandate, reports: [Report], edit books: Books) fails Rejected {
  // **Once only.** Each report is remembered, and those that are remembered change nothing.
  claim if fails { identical(books, old books) }
  claim if succeeds {
    every report in reports { books.recorded.get(report.reference) == report.event }
  }

  claim every reference, _ in (old books).recorded { books.recorded.has(reference) }
  claim if reports.all(report => (old books).recorded.has(report.reference)) {
    identical(books, old books)
  }

  // **Once only.** In any mix of old, new and repeated reports, each new one has just its own
  // effect, the first time that it comes.
  claim if succeeds { are_booked(mandate, reports, old books, books) }
  claim every reference: Text {
    books.recorded.get(reference) == (old books).recorded.get(reference)
      or (not (old books).recorded.has(reference)
        and reports.any(report => report.reference == reference))
  }

  // The id of an order that's filled or closed isn't given out again.
  claim books.next_order_id == (old books).next_order_id

  // A report is never rejected for being sent again.
  claim if fails rejected {
    any at, report in reports {
      report.reference == rejected.reference
        and (old books).recorded.get(report.reference) != report.event
        and not reports[..at].has(report)
    }
  }

  // **Settled cash.** Nothing but a new receipt adds to an account. In all, cash moves by just what
  // the new receipts and payments say, each counted once.
  claim if reports.all(
    report => (old books).recorded.has(report.reference) or report.event is not :received(_, _)
  ) {
    every currency: Currency { cash_in(books, currency) <= cash_in(old books, currency) }
  }

  claim books.cash.values().sum() - (old books).cash.values().sum()
    == net_settled(books) - net_settled(old books)

  // **Pensions.** No fill or payment takes more than was committed for it, so what `release` left
  // covered stays covered. Only a new report of a pension lowers the uncommitted cash, and by no
  // more than comes off the schedule.
  claim every currency: Currency {
    uncommitted(books, currency)
      >= uncommitted(old books, currency) - pension_cost(old books, books, currency)
  }

  claim if reports.all(
    report => (old books).recorded.has(report.reference) or report.event is not :pension_paid(_, _)
  ) {
    books.pensions == (old books).pensions
  }

  var draft = Ledger.new(books, reports)
  for at, report in reports {
    // The draft is the books with the reports so far booked.
    invariant are_booked(mandate, reports[..at], books, draft.books())
    invariant every currency: Currency {
      uncommitted(draft.books(), currency)
        >= uncommitted(books, currency) - pension_cost(books, draft.books(), currency)
    }

    invariant every done in reports[..at] { draft.recorded.get(done.reference) == done.event }
    invariant every reference: Text {
      draft.recorded.get(reference) == books.recorded.get(reference)
        or (not books.recorded.has(reference) and reports.any(each => each.reference == reference))
    }

    invariant if reports.all(each => books.recorded.has(each.reference)) {
      identical(draft.books(), books)
    }

    invariant if reports.all(
      each => books.recorded.has(each.reference) or each.event is not :received(_, _)
    ) {
      every currency: Currency { cash_in(draft.books(), currency) <= cash_in(books, currency) }
    }

    invariant draft.cash.values().sum() - books.cash.values().sum()
      == net_settled(draft.books()) - net_settled(books)
    invariant if reports.all(
      each => books.recorded.has(each.reference) or each.event is not :pension_paid(_, _)
    ) {
      draft.books().pensions == books.pensions
    }

    book_once(mandate, report, edit draft)
  }

  books = draft.close()
}

// Says what would be released on each day through `until`, if prices stayed as they are, and every
// order were filled without fees and paid on time. Money that's owed to the fund and late already
// is taken to come on `late_money_arrives`. Today's run sees only the books, so no new money is
// spent before tomorrow. Each bill or pension is paid before the run on its day, or if it's due
// already, before the next one.
export fn forecast(
  mandate: Mandate,
  market: Market,
  books: Books,
  late_money_arrives: Date,
  until: Date,
) -> Forecast fails Problem | Rejected {
  var future = copy books, then = copy market, days = List<ForecastDay>()
  var lowest_francs = Balance { date: market.today, amount: books.settled(francs) }
  while then.today <= until {
    date = then.today
    amount = future.settled(francs)
    if amount < lowest_francs.amount { lowest_francs = Balance { date, amount } }

    batch = release(mandate, then, edit future)
    if not batch.orders.is_empty() { days.push(ForecastDay { date, orders: batch.orders }) }
    match batch.status {
      :complete => return Forecast { days, ending: :completes(date), lowest_francs }
      :stalled => return Forecast { days, ending: :stalls(date), lowest_francs }
      :under_way | :closed => {}
    }

    then.today = mandate.calendar.days_after(date, 1)
    outlook.fill_orders(mandate, then, edit future)
    outlook.settle(edit future, then.today, due => {
      if due < market.today { late_money_arrives } else { due }
    })

    outlook.pay_pensions(mandate, then.today, edit future)
  }

  Forecast { days, ending: :still_under_way, lowest_francs }
}
