// The books while reports are booked, in a form that finds what each report names without a search.

import ./books { Books, Event, Pension }
import ./dues { Dues }
import ./money { AssetId, Currency, Units }
import ./order { Order, OrderId }
import ./pile { Pile }
import ./reports { Report }

pub data Ledger {
  cash: Map<Currency, Int>,
  holdings: Map<AssetId, Units>,
  receivables: Dues,
  payables: Dues,
  open_orders: Pile<OrderId, Order>,
  next_order_id: OrderId,
  recorded: Map<Text, Event>,
  pensions: Pile<Text, Pension>,
}

// The books that it stands for.
pub spec fn Ledger.books(self) -> Books {
  Books {
    cash: @cash,
    holdings: @holdings,
    receivables: @receivables.items(),
    payables: @payables.items(),
    open_orders: @open_orders.items(),
    next_order_id: @next_order_id,
    recorded: @recorded,
    pensions: @pensions.items(),
  }
}

// The reports only say what to index. Any others can be booked too, but each takes a search.
pub fn Ledger.new(books: Books, reports: [Report]) -> Ledger {
  claim identical(result.books(), books)

  var orders = List<OrderId>(), receivables = List<Text>(), payables = List<Text>()
  var pensions = List<Text>()
  for report in reports {
    match report.event {
      :filled(order, _, _, _) => {
        orders.push(order)
        receivables.push(report.reference)
        payables.push(report.reference)
      }
      :closed(order) => orders.push(order)
      :received(reference, _) => receivables.push(reference)
      :paid(reference, _) => payables.push(reference)
      :pension_paid(reference, _) => pensions.push(reference)
    }
  }

  Ledger {
    cash: books.cash,
    holdings: books.holdings,
    receivables: Dues.new(books.receivables, receivables),
    payables: Dues.new(books.payables, payables),
    open_orders: Pile.new(books.open_orders, orders),
    next_order_id: books.next_order_id,
    recorded: books.recorded,
    pensions: Pile.new(books.pensions, pensions),
  }
}

pub fn Ledger.close(take self) -> Books {
  claim identical(result, (old self).books())

  Books {
    cash: take @cash,
    holdings: take @holdings,
    receivables: (take @receivables).into_list(),
    payables: (take @payables).into_list(),
    open_orders: (take @open_orders).into_list(),
    next_order_id: @next_order_id,
    recorded: take @recorded,
    pensions: (take @pensions).into_list(),
  }
}

pub fn Ledger.settled(self, currency: Currency) -> Int { @cash.get(currency) else 0 }

pub fn Ledger.held(self, id: AssetId) -> Units { @holdings.get(id) else 0 }
