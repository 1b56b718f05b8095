// The terms in which the fund's rules are claimed. They're exact, and call none of the code that
// they judge.

import ./books { Books, Payment }
import ./mandate { Asset, Mandate }
import ./market { Market }
import ./money { AssetId, Currency }
import ./order { Order, Trade }
import ./pension_rules

// The most that some orders may take from the account in one currency.
pub spec fn may_spend(orders: [Order], currency: Currency) -> Int {
  orders.sum(order => may_cost(order.trade, currency))
}

pub spec fn may_cost(trade: Trade, currency: Currency) -> Int {
  match trade {
    :sell(_, _) => 0
    :convert(from, _, amount) => if from == currency { amount } else { 0 }
    :buy(_, _, paid_in, max_cost) => if paid_in == currency { max_cost } else { 0 }
  }
}

pub spec fn owed_in(payments: [Payment], currency: Currency) -> Int {
  payments.sum(owed => if owed.currency == currency { owed.amount } else { 0 })
}

// What the account would hold if every payable and these orders were paid, and nothing came in.
pub spec fn cash_after(books: Books, orders: [Order], currency: Currency) -> Int {
  (books.cash.get(currency) else 0)
    - owed_in(books.payables, currency)
    - may_spend(orders, currency)
}

pub spec fn uncommitted(books: Books, currency: Currency) -> Int {
  cash_after(books, books.open_orders, currency)
}

pub spec fn reserve_in(mandate: Mandate, currency: Currency) -> Int {
  if currency == "CHF" { mandate.pension_reserve } else { 0 }
}

pub spec fn sold(orders: [Order], id: AssetId) -> Int {
  orders.sum(order => sells(order.trade, id))
}

pub spec fn sells(trade: Trade, id: AssetId) -> Int {
  if trade is :sell(asset, units) and asset == id { units } else { 0 }
}

pub spec fn bought(orders: [Order], id: AssetId) -> Int {
  orders.sum(order => buys(order.trade, id))
}

pub spec fn buys(trade: Trade, id: AssetId) -> Int {
  if trade is :buy(asset, units, _, _) and asset == id { units } else { 0 }
}

pub spec fn on_order(orders: [Order], id: AssetId) -> Int { sold(orders, id) + bought(orders, id) }

// Prices and rates are counted in hundred-millionths of a minor unit. A run fails if it lacks one
// that it needs, so the zeros only give these functions a value everywhere.
pub const fine = 100_000_000

pub spec fn fine_price(market: Market, id: AssetId) -> Int {
  if market.prices.get(id) is some(price) { price.units } else { 0 }
}

pub spec fn fine_rate(market: Market, currency: Currency) -> Int {
  if currency == "CHF" { return fine }
  if market.rates.get(currency) is some(rate) { rate.units } else { 0 }
}

pub spec fn has_rate(market: Market, currency: Currency) -> Bool {
  currency == "CHF" or market.rates.has(currency)
}

pub spec fn fine_rappen(market: Market, amount: Int, currency: Currency) -> Int {
  amount * fine_rate(market, currency)
}

// What a holding is worth with `change` more units, in hundred-millionths of a minor unit.
pub spec fn fine_value(market: Market, books: Books, id: AssetId, change: Int) -> Int {
  ((books.holdings.get(id) else 0) + change) * fine_price(market, id)
}

pub spec fn fine_held(mandate: Mandate, market: Market, books: Books) -> Int {
  mandate.assets.entry_list().sum(entry => {
    fine_rappen(
      market,
      fine_value(market, books, entry.key, 0).floor_div(fine),
      entry.value.currency,
    )
  })
}

pub spec fn fine_in_cash(market: Market, books: Books) -> Int {
  books.cash.entry_list().sum(entry => fine_rappen(market, entry.value, entry.key))
}

pub spec fn fine_owed(market: Market, payments: [Payment]) -> Int {
  payments.sum(owed => fine_rappen(market, owed.amount, owed.currency))
}

// The fund's net worth above the reserve and the pensions in view. Each holding is rounded down to
// a minor unit of its currency, and the total to whole Rappen.
pub spec fn mix_value(mandate: Mandate, market: Market, books: Books) -> Int {
  assets = fine_held(mandate, market, books)
    + fine_in_cash(market, books)
    + fine_owed(market, books.receivables)
  kept_out = mandate.pension_reserve + pension_rules.in_view(mandate, market.today, books.pensions)
  max((assets - fine_owed(market, books.payables)).floor_div(fine) - kept_out, 0)
}

// An asset's share of the mix, rounded down to a minor unit of its currency, in hundred-millionths.
pub spec fn fine_target(market: Market, mix: Int, asset: Asset) -> Int {
  rate = fine_rate(market, asset.currency)
  if rate == 0 { 0 } else { mix * asset.weight / 10_000 * fine / rate * fine }
}

// A trade in an asset is in one of the mandate's. A purchase is paid for in that asset's currency,
// and commits at least what it costs at the latest price.
pub spec fn is_sound(mandate: Mandate, market: Market, trade: Trade) -> Bool {
  match trade {
    :sell(id, _) => mandate.assets.has(id)
    :convert(_, _, _) => true
    :buy(id, units, currency, max_cost) => mandate.assets.get(id) is some(asset)
      and currency == asset.currency
      and market.prices.has(id)
      and max_cost * fine >= units * fine_price(market, id)
  }
}

// An order for an asset that stays in the mix is in whole lots. It's worth its smallest order, and
// never less than a minor unit.
pub spec fn is_worth_ordering(mandate: Mandate, market: Market, trade: Trade) -> Bool {
  match trade {
    :convert(_, _, _) => true
    :sell(id, units) | :buy(id, units, _, _) => mandate.assets.get(id) is some(asset)
      and (asset.weight == 0 or meets_terms(asset, units, fine_price(market, id)))
  }
}

pub spec fn meets_terms(asset: Asset, units: Int, price: Int) -> Bool {
  units % asset.lot == 0 and units * price >= max(asset.min_order, 1) * fine
}

// Not one unit is held of any asset that leaves the mix.
pub spec fn has_sold_off(mandate: Mandate, books: Books) -> Bool {
  every id, asset in mandate.assets {
    if asset.weight == 0 { (books.holdings.get(id) else 0) == 0 }
  }
}

// Each asset that leaves the mix is sold off, unless its cap bars any sale. It does if neither one
// lot nor all that's held would fit.
pub spec fn has_sold_what_caps_allow(mandate: Mandate, market: Market, books: Books) -> Bool {
  every id, asset in mandate.assets {
    if asset.weight == 0 { is_gone_or_barred(market, books, id, asset) }
  }
}

pub spec fn is_gone_or_barred(market: Market, books: Books, id: AssetId, asset: Asset) -> Bool {
  held = books.holdings.get(id) else 0
  held == 0 or not fits_cap(asset, min(held, asset.lot), fine_price(market, id))
}

pub spec fn fits_cap(asset: Asset, units: Int, price: Int) -> Bool {
  if asset.cap is some(cap) { units * price <= cap * fine } else { true }
}

// By itself, a trade is worth no more than its asset's cap.
pub spec fn is_within_cap(mandate: Mandate, market: Market, trade: Trade) -> Bool {
  match trade {
    :convert(_, _, _) => true
    :sell(id, units) | :buy(id, units, _, _) =>
      mandate.assets.get(id) is some(asset) and fits_cap(asset, units, fine_price(market, id))
  }
}

// No two open orders share an id, and none has one that's still to be given out.
pub spec fn has_unique_ids(books: Books) -> Bool {
  every at, order in books.open_orders {
    order.id < books.next_order_id
      and every earlier in 0..at { books.open_orders[earlier].id != order.id }
  }
}
