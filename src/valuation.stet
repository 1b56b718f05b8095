// Values the fund at the latest prices, and turns the mandate's weights into amounts.

import ./books { Books, Payment }
import ./mandate { Mandate }
import ./market { Market }
import ./money {
  BasisPoints, Currency, Money, count_for, francs, narrow, quote_scale, share_of, worth,
}
import ./pensions
import ./problem { Problem }
import ./rules

// Refuses inputs that disagree, since targets worked out from them would be wrong.
pub fn check_inputs(mandate: Mandate, market: Market, books: Books) {
  var weights: Int = mandate.cash_weight
  for _, asset in mandate.assets { weights += asset.weight }
  if weights != money.hundred_percent { fail Problem.weights_add_up_to(weights) }
  if market.rates.get(francs) is some(rate) and rate != 1 { fail Problem.rates_not_in_francs }

  for id, units in books.holdings {
    if units > 0 and not mandate.assets.has(id) { fail Problem.unlisted_asset(id) }
  }

  check_open_orders(mandate, market, books)
}

fn check_open_orders(mandate: Mandate, market: Market, books: Books) {
  claim if succeeds { rules.has_unique_ids(books) }
  claim if succeeds {
    every currency: Currency {
      rules.has_rate(market, currency)
        or rules.may_spend(books.open_orders, currency) == 0
        or any _, asset in mandate.assets { asset.currency == currency }
    }
  }

  var seen = Set<Int>()
  for order in books.open_orders {
    if seen.has(order.id) or order.id >= books.next_order_id {
      fail Problem.order_id_reused(order.id)
    }

    seen.add(order.id)
    match order.trade {
      :sell(id, _) => _ = mandate.asset(id)
      :convert(from, to, _) => _ = (market.rate(from), market.rate(to))
      :buy(id, _, currency, _) => {
        if currency != mandate.asset(id).currency { fail Problem.wrong_currency(order.id) }
      }
    }
  }
}

// Returns the Rappen that the mix shares out: all that the fund has or is owed, less what it owes,
// the reserve and the pensions in view. A fund that has less than those has nothing to invest.
pub fn investable(mandate: Mandate, market: Market, books: Books) -> Money {
  claim if succeeds { result == rules.mix_value(mandate, market, books) }

  has = holdings_value(mandate, market, books) + cash_value(market, books)
  unsettled = owed_value(market, books.receivables) - owed_value(market, books.payables)
  in_view = pensions.total_in_view(mandate, market.today, books.pensions)

  // Only the total is rounded, or the targets would move whenever foreign money changed places.
  narrow(max((has + unsettled).floor_div(quote_scale) - mandate.pension_reserve - in_view, 0))
}

fn holdings_value(mandate: Mandate, market: Market, books: Books) -> i128 {
  claim if succeeds { result == rules.fine_held(mandate, market, books) }
  claim if succeeds {
    every _, asset in mandate.assets { rules.has_rate(market, asset.currency) }
  }

  var total: i128 = 0
  for id, asset in mandate.assets {
    total += market.in_fine_rappen(worth(books.held(id), market.price(id)), asset.currency)
  }

  total
}

fn cash_value(market: Market, books: Books) -> i128 {
  claim if succeeds { result == rules.fine_in_cash(market, books) }
  claim if succeeds {
    every currency, _ in books.cash { rules.has_rate(market, currency) }
  }

  var total: i128 = 0
  for currency, amount in books.cash { total += market.in_fine_rappen(amount, currency) }
  total
}

fn owed_value(market: Market, payments: [Payment]) -> i128 {
  claim if succeeds { result == rules.fine_owed(market, payments) }
  claim if succeeds {
    every currency: Currency {
      rules.has_rate(market, currency) or rules.owed_in(payments, currency) == 0
    }
  }

  var total: i128 = 0
  for owed in payments { total += market.in_fine_rappen(owed.amount, owed.currency) }
  total
}

// Returns a share of some Rappen in another currency, rounded down.
pub fn share_in(market: Market, total: Money, share: BasisPoints, currency: Currency) -> Money {
  count_for(share_of(total, share), market.rate(currency))
}
