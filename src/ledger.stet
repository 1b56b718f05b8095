// The books while reports are booked, in a form that finds what each report names without a search.

import ./booking_rules
import ./books { Books, Event, Payment, Pension }
import ./money { AssetId, Currency, Money, Units }
import ./order { Order, OrderId }
import ./pile { Pile }
import ./reports { Reason, Report }

pub data Ledger {
  cash: Map<Currency, Int>,
  holdings: Map<AssetId, Units>,
  receivables: Dues,
  payables: Dues,
  open_orders: Pile<OrderId, Order>,
  next_order_id: OrderId,
  recorded: Map<Text, Event>,
  pensions: Pile<Text, Pension>,
}

// The books that it stands for.
pub spec fn Ledger.books(self) -> Books {
  Books {
    cash: @cash,
    holdings: @holdings,
    receivables: @receivables.items(),
    payables: @payables.items(),
    open_orders: @open_orders.items(),
    next_order_id: @next_order_id,
    recorded: @recorded,
    pensions: @pensions.items(),
  }
}

// The reports only say what to index. Any others can be booked too, but each takes a search.
pub fn Ledger.new(books: Books, reports: [Report]) -> Ledger {
  claim identical(result.books(), books)

  var orders = List<OrderId>(), receivables = List<Text>(), payables = List<Text>()
  var pensions = List<Text>()
  for report in reports {
    match report.event {
      :filled(order, _, _, _) => {
        orders.push(order)
        receivables.push(report.reference)
        payables.push(report.reference)
      }
      :closed(order) => orders.push(order)
      :received(reference, _) => receivables.push(reference)
      :paid(reference, _) => payables.push(reference)
      :pension_paid(reference, _) => pensions.push(reference)
    }
  }

  Ledger {
    cash: books.cash,
    holdings: books.holdings,
    receivables: Dues { payments: Pile.new(books.receivables, receivables) },
    payables: Dues { payments: Pile.new(books.payables, payables) },
    open_orders: Pile.new(books.open_orders, orders),
    next_order_id: books.next_order_id,
    recorded: books.recorded,
    pensions: Pile.new(books.pensions, pensions),
  }
}

pub fn Ledger.close(take self) -> Books {
  claim identical(result, (old self).books())

  Books {
    cash: take @cash,
    holdings: take @holdings,
    receivables: (take @receivables).into_list(),
    payables: (take @payables).into_list(),
    open_orders: (take @open_orders).into_list(),
    next_order_id: @next_order_id,
    recorded: take @recorded,
    pensions: (take @pensions).into_list(),
  }
}

pub fn Ledger.settled(self, currency: Currency) -> Int { @cash.get(currency) else 0 }

pub fn Ledger.held(self, id: AssetId) -> Units { @holdings.get(id) else 0 }

// The receivables, or the payables.
pub type Dues {
  payments: Pile<Text, Payment>,
  // The one currency of all the payments under a reference, once that has been checked.
  currencies: Map<Text, Currency> = Map(),
}
  claim every owed in @payments.items() {
    if @currencies.get(owed.reference) is some(currency) { owed.currency == currency }
  }

pub spec fn Dues.items(self) -> [Payment] { @payments.items() }

fn Dues.into_list(take self) -> List<Payment> { (take @payments).into_list() }

pub fn Dues.has(self, reference: Text) -> Bool { @payments.first(reference) is not none }

pub fn Dues.push(edit self, take payment: Payment) {
  claim @items() == (old self).items() + [old payment]

  @currencies.swap_remove(payment.reference)
  @payments.push(payment)
}

// Takes a settled amount off what's owed, and returns its currency.
pub fn Dues.reduce(edit self, reference: Text, amount: Money) -> Currency {
  spec before = (old self).items()
  claim if succeeds {
    before.find_where(owed => owed.reference == reference) is some(at)
      and booking_rules.is_settled(before, @items(), at, amount)
  }

  claim if succeeds {
    every owed in before {
      if owed.reference == reference { owed.currency == result }
    }
  }

  first = copy (@payments.first(reference) else fail Reason.unknown_payment)
  if not @currencies.has(reference) {
    if not @payments.all_with(reference, owed => owed.currency == first.currency) {
      fail Reason.unclear_currency
    }

    @currencies[reference] = first.currency
  }

  left = Money.of(first.amount - amount) else fail Reason.overpaid
  if left == 0 {
    @payments.remove_first(reference)
  } else {
    @payments.replace_first(Payment { ..first, amount: left })
  }

  first.currency
}
