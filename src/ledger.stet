// The books while reports are booked, in a form that finds what each report names without a search.

import ./blotter { Blotter }
import ./books { Books, Event, Pension }
import ./money { Currency }
import ./order { OrderId }
import ./pile { Pile }
import ./reports { Report }

pub data Ledger {
  cash: Map<Currency, Int>,
  blotter: Blotter,
  next_order_id: OrderId,
  recorded: Map<Text, Event>,
  pensions: Pile<Text, Pension>,
}

// The books that it stands for.
pub spec fn Ledger.books(self) -> Books {
  Books {
    ..@blotter.books(),
    cash: @cash,
    next_order_id: @next_order_id,
    recorded: @recorded,
    pensions: @pensions.items(),
  }
}

// The reports only say what to index. Any others can be booked too, but each takes a search.
pub fn Ledger.new(books: Books, reports: [Report]) -> Ledger {
  claim identical(result.books(), books)

  var pensions = List<Text>()
  for report in reports {
    if report.event is :pension_paid(reference, _) { pensions.push(reference) }
  }

  Ledger {
    cash: books.cash,
    blotter: Blotter.new(books, reports),
    next_order_id: books.next_order_id,
    recorded: books.recorded,
    pensions: Pile.new(books.pensions, pensions),
  }
}

pub fn Ledger.close(take self) -> Books {
  claim identical(result, (old self).books())

  var books = Books {
    cash: take @cash,
    holdings: Map(),
    next_order_id: @next_order_id,
    recorded: take @recorded,
    pensions: (take @pensions).into_list(),
  }

  (take @blotter).write_to(edit books)
  books
}

pub fn Ledger.settled(self, currency: Currency) -> Int { @cash.get(currency) else 0 }
