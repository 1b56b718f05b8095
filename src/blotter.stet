// The part of the books that a fill changes, in a form that's quick to change. A forecast fills
// orders each day on a blotter alone, since the schedule and the past reports may be very long.

import ./books { Books }
import ./dues { Dues }
import ./money { AssetId, Units }
import ./order { Order, OrderId }
import ./pile { Pile }
import ./reports { Report }

pub data Blotter {
  holdings: Map<AssetId, Units>,
  receivables: Dues,
  payables: Dues,
  open_orders: Pile<OrderId, Order>,
}

// The books that it stands for, if the fund had nothing else.
pub spec fn Blotter.books(self) -> Books {
  Books {
    cash: Map(),
    holdings: @holdings,
    receivables: @receivables.items(),
    payables: @payables.items(),
    open_orders: @open_orders.items(),
  }
}

// The reports only say what to index. Any others can be booked too, but each takes a search.
pub fn Blotter.new(books: Books, reports: [Report] = []) -> Blotter {
  claim identical(result.holdings, books.holdings)
    and result.receivables.items() == books.receivables
    and result.payables.items() == books.payables
    and result.open_orders.items() == books.open_orders

  var orders = List<OrderId>(), receivables = List<Text>(), payables = List<Text>()
  for report in reports {
    match report.event {
      :filled(order, _, _, _) => {
        orders.push(order)
        receivables.push(report.reference)
        payables.push(report.reference)
      }
      :closed(order) => orders.push(order)
      :received(reference, _) => receivables.push(reference)
      :paid(reference, _) => payables.push(reference)
      :pension_paid(_, _) => {}
    }
  }

  Blotter {
    holdings: books.holdings,
    receivables: Dues.new(books.receivables, receivables),
    payables: Dues.new(books.payables, payables),
    open_orders: Pile.new(books.open_orders, orders),
  }
}

// Replaces that part of the books.
pub fn Blotter.write_to(take self, edit books: Books) {
  claim identical(books, Books {
    ..old books,
    holdings: (old self).holdings,
    receivables: (old self).receivables.items(),
    payables: (old self).payables.items(),
    open_orders: (old self).open_orders.items(),
  })

  books.holdings = take @holdings
  books.receivables = (take @receivables).into_list()
  books.payables = (take @payables).into_list()
  books.open_orders = (take @open_orders).into_list()
}

pub fn Blotter.held(self, id: AssetId) -> Units { @holdings.get(id) else 0 }
