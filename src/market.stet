import time { Date }
import ./money { AssetId, Currency, Money, Price, francs, narrow, quote_scale, worth }
import ./problem { Problem }
import ./rules

// The day of a run, and the latest prices that the caller knows.
pub data Market {
  today: Date,
  // Minor units of each asset's own currency for one of its units. CHF 104.25 is 10425.
  prices: Map<AssetId, Price>,
  // Rappen for one minor unit of each foreign currency: about 0.88 for USD, and 0.58 for JPY.
  rates: Map<Currency, Price>,
}

pub fn Market.price(self, id: AssetId) -> Price { @prices.get(id) else fail Problem.no_price(id) }

pub fn Market.rate(self, currency: Currency) -> Price {
  if currency == francs { return 1 }
  @rates.get(currency) else fail Problem.no_rate(currency)
}

// Returns what an amount is worth in Rappen, rounded down.
pub fn Market.in_francs(self, amount: Int, currency: Currency) -> Int {
  claim if succeeds {
    result == rules.fine_rappen(self, amount, currency).floor_div(rules.fine)
  }

  worth(amount, @rate(currency))
}

// Returns just what an amount is worth, in hundred-millionths of a Rappen.
pub fn Market.in_fine_rappen(self, amount: Int, currency: Currency) -> i128 {
  claim if succeeds { result == rules.fine_rappen(self, amount, currency) }

  exact = i128(amount) * @rate(currency).units
  _ = narrow(exact / quote_scale)  // Larger ones could overflow when they're added up.
  exact
}

// Returns what an amount of one currency is worth in another.
pub fn Market.exchanged(
  self,
  amount: Money,
  from: Currency,
  to: Currency,
  rounding: Round,
) -> Money {
  amount.mul_div(@rate(from).units, @rate(to).units, rounding) else fail Problem.too_large
}

// The fewest minor units that a conversion may aim at. Any spread would round one down to nothing,
// and it would be asked for again each day.
const least_proceeds = 2

// Returns how much of one currency to sell for an amount of another.
pub fn Market.needed_for(self, amount: Money, to: Currency, from: Currency) -> Money {
  @exchanged(max(amount, least_proceeds), to, from, :ceiling)
}

// Returns whether converting an amount might bring nothing.
pub fn Market.is_dust(self, amount: Money, from: Currency, to: Currency) -> Bool {
  @exchanged(amount, from, to, :floor) < least_proceeds
}

// Lists the currencies that have a rate, with francs first.
pub fn Market.currencies(self) -> List<Currency> {
  claim result.first() == francs
  claim every currency: Currency {
    if rules.has_rate(self, currency) { result.has(currency) }
  }

  var currencies: List<Currency> = [francs]
  for currency, _ in @rates {
    if currency != francs { currencies.push(currency) }
  }

  currencies
}
