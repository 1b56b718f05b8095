// The quantities that the library counts in. None of them is a float.

import ./problem { Problem }

// A currency's code, such as "USD".
pub type Currency = Text

// The caller's name for something that the fund can hold, such as an ISIN.
pub type AssetId = Text

// Whole minor units of a currency, such as Rappen, cents or yen.
pub type Money = Int where it >= 0

// A count of the smallest part of an asset that can be held, such as a thousandth of a share.
pub type Units = Int where it >= 0

// Hundredths of a percent.
pub type BasisPoints = Int where 0 <= it <= 10_000

// What one of something is worth in minor units, to eight places.
pub type Quote = Decimal(8)
pub type Price = Quote where it > 0

// The currency that the fund is valued in, and pays its pensions in.
pub const francs = "CHF"

pub const hundred_percent = 10_000

// The raw `units` of a Quote of 1.
pub const quote_scale = 100_000_000

pub fn narrow(number: i128) -> Int { Int.of(number) else fail Problem.too_large }

// Returns what a count of things is worth at a price, rounded down.
pub fn worth(count: Int, price: Price) -> Int {
  narrow((i128(count) * price.units).floor_div(quote_scale))
}

// Returns what a count of things costs at a price, rounded up.
pub fn cost(count: Units, price: Price) -> Money {
  narrow((i128(count) * price.units + quote_scale - 1) / quote_scale)
}

// Returns how many whole things an amount pays for at a price.
pub fn count_for(amount: Money, price: Price) -> Units {
  narrow(i128(amount) * quote_scale / price.units)
}

// Returns the fewest whole things that are worth an amount at a price.
pub fn count_to_reach(amount: Money, price: Price) -> Units {
  narrow((i128(amount) * quote_scale + price.units - 1) / price.units)
}

// Returns a share of an amount, rounded down.
pub fn share_of(amount: Money, share: BasisPoints) -> Money {
  Int(i128(amount) * share / hundred_percent)
}

pub fn marked_up(price: Price, markup: BasisPoints) -> Price {
  Quote.units(narrow(i128(price.units) + share_of(price.units, markup)))
}
