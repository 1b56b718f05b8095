import time { Date }
import ./money { AssetId, Currency, Price, francs, worth }
import ./problem { Problem }

// The day of a run, and the latest prices that the caller knows.
pub data Market {
  today: Date,
  // Minor units of each asset's own currency for one of its units. CHF 104.25 is 10425.
  prices: Map<AssetId, Price>,
  // Rappen for one minor unit of each foreign currency: about 0.88 for USD, and 0.58 for JPY.
  rates: Map<Currency, Price>,
}

pub fn Market.price(self, id: AssetId) -> Price { @prices.get(id) else fail Problem.no_price(id) }

pub fn Market.rate(self, currency: Currency) -> Price {
  if currency == francs { return 1 }
  @rates.get(currency) else fail Problem.no_rate(currency)
}

// Returns what an amount is worth in Rappen, rounded down.
pub fn Market.in_francs(self, amount: Int, currency: Currency) -> Int {
  worth(amount, @rate(currency))
}
