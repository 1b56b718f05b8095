import ./money { AssetId, BasisPoints, Currency, Money }

// What the trustees approved, and the terms on which it can be traded.
pub data Mandate {
  // Everything that's held or is to be held. An asset to be sold off has a weight of 0.
  assets: Map<AssetId, Asset>,
  // The Rappen that are kept for pensions. They're no part of the mix.
  pension_reserve: Money,
  // The share of the mix that stays in cash. With the assets' weights, it has to make 10,000.
  cash_weight: BasisPoints = 0,
}

pub data Asset {
  // The currency that it's priced and paid for in.
  currency: Currency,
  // Its share of the new mix.
  weight: BasisPoints,
}
