// Small funds for the tests to start from.

import time { Date }
import ./books { Books, Payment }
import ./mandate { Asset, Mandate }
import ./market { Market }
import ./money { BasisPoints, Money, Price, Units }

// A day of 2027, in which 4 January, 1 February and 1 March are Mondays.
pub fn day(month: Int, number: Int) -> Date {
  Date.of(2027, month, number) else panic("no such day")
}

pub fn daily(currency: Str, weight: BasisPoints) -> Asset { Asset { currency, weight } }

pub fn mix(assets: [(Text, Asset)], reserve: Money = 0) -> Mandate {
  Mandate { assets: Map.of_pairs(assets), pension_reserve: reserve }
}

pub fn opening(cash: [(Text, Int)], holdings: [(Text, Units)]) -> Books {
  Books { cash: Map.of_pairs(cash), holdings: Map.of_pairs(holdings) }
}

// Every asset costs 100, a dollar is 0.80 francs, and a euro is 1.25.
pub fn flat_market(mandate: Mandate, today: Date) -> Market {
  var market = Market { today, prices: Map(), rates: Map() }
  for id, _ in mandate.assets { market.prices[id] = 100 }
  market.rates["USD"] = 0.8
  market.rates["EUR"] = 1.25
  market
}

pub fn owed(currency: Str, amount: Money, due: Date) -> Payment {
  Payment { reference: "owed", currency, amount, due }
}
