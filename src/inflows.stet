// The money that the fund expects. It guides the plan, but no order is ever released against it.

import time { Date }
import ./desk { Desk }
import ./money { Currency, Money, francs, narrow, worth }
import ./position { Position }

pub data Inflow {
  currency: Currency,
  amount: Money,
  due: Date,
  // Whether it's a receivable, and so doesn't depend on an order being filled.
  is_owed: Bool = false,
}

// Lists what's owed, what open orders will bring at the latest prices, and what will come of the
// sales that are still to be released.
pub fn expected(desk: Desk, sales: [Position]) -> List<Inflow> {
  claim if succeeds and result.is_empty() {
    sales.is_empty() and every owed in desk.books.receivables { owed.amount == 0 }
  }

  market = desk.market
  calendar = desk.mandate.calendar
  var inflows = List<Inflow>()
  for owed in desk.books.receivables {
    // Fees can take all of a sale's proceeds, and no bank reports a credit of nothing.
    if owed.amount == 0 { continue }
    inflows.push(Inflow {
      currency: owed.currency,
      amount: owed.amount,
      due: owed.due,
      is_owed: true,
    })
  }

  for order in desk.orders {
    (currency, amount) = match order.trade {
      :sell(id, units) => (desk.mandate.asset(id).currency, worth(units, market.price(id)))
      :convert(from, to, sold) => (to, market.exchanged(sold, from, to, :floor))
      :buy(_, _, _, _) => continue
    }

    inflows.push(Inflow { currency, amount, due: order.settles })
  }

  for position in sales {
    asset = position.asset
    amount = worth(position.units_to_sell(), position.price)
    deals = calendar.next_window(asset.dealing, market.today).deals
    due = calendar.days_after(deals, asset.settlement_days)
    inflows.push(Inflow { currency: asset.currency, amount, due })
  }

  inflows
}

// Returns the Rappen that have to be raised for deficits, beyond those that come in time. Francs
// that come as soon as a new conversion would are in time, since nothing could be done sooner.
pub fn uncovered(desk: Desk, inflows: [Inflow]) -> Money {
  arrival = desk.conversion_settles()
  balance = desk.above_reserve(francs)
  var most: i128 = 0
  for pay_day in desk.schedule.pay_days {
    in_time = inflows.sum(inflow => {
      is_in_time = inflow.due < pay_day.date or inflow.due <= arrival
      is_counted = inflow.currency == francs and inflow.due >= desk.market.today and is_in_time
      if is_counted { i128(inflow.amount) } else { 0 }
    })

    most = max(most, pay_day.paid - in_time - balance)
  }

  narrow(most)
}
