// Small funds for the tests to start from, and short ways to run them.

import time { Date }
import ./batch { Batch }
import ./books { Books, Event, Payment, Pension }
import ./mandate { Asset, Mandate }
import ./market { Market }
import ./money { BasisPoints, Money, Price, Units }
import ./order { Order, Trade }
import ./outlook { Forecast }
import ./reports { Report }
import /pacer { forecast, record, release }

// A million francs or dollars, in minor units.
pub const million = 1_000_000_00

// A day of 2027, in which 4 January, 1 February and 1 March are Mondays.
pub fn day(month: Int, number: Int) -> Date {
  Date.of(2027, month, number) else panic("no such day")
}

pub fn daily(currency: Str, weight: BasisPoints) -> Asset { Asset { currency, weight } }

// January's window is the 20th to the 22nd, for the 29th. February's is the 17th to the 19th, for
// the 26th.
pub fn monthly(currency: Str, weight: BasisPoints) -> Asset {
  Asset { currency, weight, dealing: :monthly(day: 31, notice: 5) }
}

pub fn capped(currency: Str, weight: BasisPoints, cap: Money, min_order: Money = 0) -> Asset {
  Asset { currency, weight, cap, min_order }
}

pub fn mix(assets: [(Text, Asset)], reserve: Money = 0) -> Mandate {
  Mandate { assets: Map.of_pairs(assets), pension_reserve: reserve }
}

// Bonds are to be sold off, and shares get all the money.
pub fn all_shares(reserve: Money = 0) -> Mandate {
  mix([("bonds", daily("CHF", 0)), ("shares", daily("CHF", 10_000))], reserve)
}

pub fn half_abroad(reserve: Money = 0) -> Mandate {
  mix([("swiss", daily("CHF", 5000)), ("world", daily("USD", 5000))], reserve)
}

// Monthly property and daily shares have half each. January's window is from the 20th to the 22nd.
pub fn halves(currency: Str, min_order: Money = 0, cap: Money? = none) -> Mandate {
  property = Asset { currency, weight: 5000, dealing: :monthly(day: 29, notice: 5), min_order, cap }
  mix([("property", property), ("shares", daily("CHF", 5000))])
}

pub fn opening(cash: [(Text, Int)], holdings: [(Text, Units)]) -> Books {
  Books { cash: Map.of_pairs(cash), holdings: Map.of_pairs(holdings) }
}

// The fund has some francs, and is owed more.
pub fn awaiting(cash: Money, amount: Money, due: Date) -> Books {
  Books { ..opening([("CHF", cash)], []), receivables: [owed("CHF", amount, due)] }
}

pub fn awaiting_june(cash: Money, amount: Money) -> Books { awaiting(cash, amount, day(6, 1)) }

// Every asset costs 100, a dollar is 0.80 francs, and a euro is 1.25.
pub fn flat_market(mandate: Mandate, today: Date) -> Market {
  var market = Market { today, prices: Map(), rates: Map() }
  for id, _ in mandate.assets { market.prices[id] = 100 }
  market.rates["USD"] = 0.8
  market.rates["EUR"] = 1.25
  market
}

// Every asset costs 100.00, and every currency is worth a franc.
pub fn at_par(mandate: Mandate, today: Date) -> Market {
  var market = flat_market(mandate, today)
  for id, _ in mandate.assets { market.prices[id] = 100_00 }
  for currency in market.rates.keys() { market.rates[currency] = 1 }
  market
}

pub fn owed(currency: Str, amount: Money, due: Date) -> Payment {
  Payment { reference: "owed", currency, amount, due }
}

pub fn pension(amount: Money, due: Date) -> Pension { Pension { reference: "{due}", amount, due } }

pub fn sell(asset: Str, units: Units) -> Trade { :sell(asset: asset, units: units) }

pub fn buy(asset: Str, units: Units, currency: Str, max_cost: Money) -> Trade {
  :buy(asset: asset, units: units, currency: currency, max_cost: max_cost)
}

// A purchase at par, with no headroom.
pub fn bought(asset: Str, units: Units, currency: Str = "CHF") -> Trade {
  buy(asset, units, currency, units * 100_00)
}

pub fn shares(units: Units, currency: Str = "CHF") -> Trade { bought("shares", units, currency) }

pub fn convert(from: Str, to: Str, amount: Money) -> Trade { Trade.convert(from, to, amount) }

// Adds an order as if it had been released on 4 January.
pub fn open(edit books: Books, trade: Trade) {
  id = books.next_order_id
  books.open_orders.push(Order { id, trade, deals: day(1, 4), settles: day(1, 6) })
  books.next_order_id += 1
}

// Records an event under a new reference.
pub fn report(mandate: Mandate, event: Event, edit books: Books) {
  record(mandate, [Report { reference: "report {books.recorded.size}", event }], edit books)
}

pub fn trades(batch: Batch) -> List<Trade> { batch.orders.map(order => order.trade) }

// Runs the batch in the flat market, and returns what it released.
pub fn trades_on(today: Date, mandate: Mandate, edit books: Books) -> List<Trade> {
  trades(release(mandate, flat_market(mandate, today), edit books))
}

// Runs the batch at par.
pub fn run_on(today: Date, mandate: Mandate, edit books: Books) -> Batch {
  release(mandate, at_par(mandate, today), edit books)
}

// Returns what a run at par releases on Monday 11 January.
pub fn first_trades(mandate: Mandate, take books: Books) -> List<Trade> {
  trades(run_on(day(1, 11), mandate, edit books))
}

// Forecasts the rest of the year at par. Money that's late comes on 1 June.
pub fn outlook_from(today: Date, mandate: Mandate, books: Books) -> Forecast {
  forecast(mandate, at_par(mandate, today), books, day(6, 1), day(12, 31))
}

// Forecasts the rest of the year at par, from Monday 11 January.
pub fn foreseen(mandate: Mandate, books: Books) -> Forecast {
  outlook_from(day(1, 11), mandate, books)
}

pub fn schedule(outlook: Forecast) -> List<(Date, Trade)> {
  outlook.days.flat_map(entry => entry.orders.map(order => (entry.date, order.trade)))
}
