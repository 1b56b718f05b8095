// The money that the fund expects. It guides the plan, but no order is ever released against it.

import time { Date }
import ./desk { Desk }
import ./money { Currency, Money, worth }
import ./position { Position }

pub data Inflow { currency: Currency, amount: Money, due: Date }

// Lists what's owed, what open orders will bring at the latest prices, and what will come of the
// sales that are still to be released.
pub fn expected(desk: Desk, sales: [Position]) -> List<Inflow> {
  claim if succeeds and result.is_empty() {
    sales.is_empty() and every owed in desk.books.receivables { owed.amount == 0 }
  }

  market = desk.market
  calendar = desk.mandate.calendar
  var inflows = List<Inflow>()
  for owed in desk.books.receivables {
    // Fees can take all of a sale's proceeds, and no bank reports a credit of nothing.
    if owed.amount == 0 { continue }
    inflows.push(Inflow { currency: owed.currency, amount: owed.amount, due: owed.due })
  }

  for order in desk.orders {
    (currency, amount) = match order.trade {
      :sell(id, units) => (desk.mandate.asset(id).currency, worth(units, market.price(id)))
      :convert(from, to, sold) => (to, market.exchanged(sold, from, to, :floor))
      :buy(_, _, _, _) => continue
    }

    inflows.push(Inflow { currency, amount, due: order.settles })
  }

  for position in sales {
    asset = position.asset
    amount = worth(position.units_to_sell(), position.price)
    deals = calendar.next_window(asset.dealing, market.today).deals
    due = calendar.days_after(deals, asset.settlement_days)
    inflows.push(Inflow { currency: asset.currency, amount, due })
  }

  inflows
}
