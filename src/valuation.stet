// Values the fund at the latest prices, and turns the mandate's weights into amounts.

import ./books { Books }
import ./mandate { Mandate }
import ./market { Market }
import ./money { BasisPoints, Currency, Money, count_for, francs, narrow, share_of, worth }
import ./problem { Problem }

// Refuses inputs that disagree, since targets worked out from them would be wrong.
pub fn check_inputs(mandate: Mandate, market: Market, books: Books) {
  var weights: Int = mandate.cash_weight
  for _, asset in mandate.assets { weights += asset.weight }
  if weights != money.hundred_percent { fail Problem.weights_add_up_to(weights) }
  if market.rates.get(francs) is some(rate) and rate != 1 { fail Problem.rates_not_in_francs }

  for id, units in books.holdings {
    if units > 0 and not mandate.assets.has(id) { fail Problem.unlisted_asset(id) }
  }

  check_open_orders(mandate, market, books)
}

fn check_open_orders(mandate: Mandate, market: Market, books: Books) {
  var seen = Set<Int>()
  for order in books.open_orders {
    if seen.has(order.id) or order.id >= books.next_order_id {
      fail Problem.order_id_reused(order.id)
    }

    seen.add(order.id)
    match order.trade {
      :sell(id, _) => _ = mandate.asset(id)
      :convert(from, to, _) => _ = (market.rate(from), market.rate(to))
      :buy(id, _, currency, _) => {
        if currency != mandate.asset(id).currency { fail Problem.wrong_currency(order.id) }
      }
    }
  }
}

// Returns the Rappen that the mix shares out: all that the fund has or is owed, less what it owes
// and the pension reserve. A fund that has less than those has nothing to invest.
pub fn investable(mandate: Mandate, market: Market, books: Books) -> Money {
  var total = -i128(mandate.pension_reserve)
  for id, asset in mandate.assets {
    total += market.in_francs(worth(books.held(id), market.price(id)), asset.currency)
  }

  for currency, amount in books.cash { total += market.in_francs(amount, currency) }
  for owed in books.receivables { total += market.in_francs(owed.amount, owed.currency) }
  for owed in books.payables { total -= market.in_francs(owed.amount, owed.currency) }
  narrow(max(total, 0))
}

// Returns a share of some Rappen in another currency, rounded down.
pub fn share_in(market: Market, total: Money, share: BasisPoints, currency: Currency) -> Money {
  count_for(share_of(total, share), market.rate(currency))
}
