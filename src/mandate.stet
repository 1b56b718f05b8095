import ./calendar { BusinessDays, Calendar, Dealing }
import ./money { AssetId, BasisPoints, Currency, Money }
import ./problem { Problem }

pub type Lot = Int where it >= 1
pub type CalendarDays = Int where it >= 0

// What the trustees approved, and the terms on which it can be traded.
pub data Mandate {
  // Everything that's held or is to be held. An asset to be sold off has a weight of 0.
  assets: Map<AssetId, Asset>,
  // The Rappen that are kept for pensions. They're no part of the mix.
  pension_reserve: Money,
  // The share of the mix that stays in cash. With the assets' weights, it has to make 10,000.
  cash_weight: BasisPoints = 0,
  // How far a holding may be from its target, as a share of that target, and be left alone. With 0,
  // every move in prices brings new orders.
  tolerance: BasisPoints = 0,
  calendar: Calendar = Calendar {},
  // How long a conversion takes to settle.
  conversion_days: BusinessDays = 2,
  // The least that a conversion may be worth, in Rappen, unless it covers a shortfall or a deficit.
  min_conversion: Money = 0,
  // How far off a pension's pay day may be, and be planned for.
  look_ahead_days: CalendarDays = 90,
}

pub data Asset {
  // The currency that it's priced and paid for in.
  currency: Currency,
  // Its share of the new mix.
  weight: BasisPoints,
  dealing: Dealing = :daily,
  // How long after its dealing day a trade is paid for.
  settlement_days: BusinessDays = 2,
  // Orders are for a multiple of this many units.
  lot: Lot = 1,
  // The least that an order may be worth, in the asset's currency.
  min_order: Money = 0,
  // How much more than the latest price a purchase may cost, for fees, duties and a rise in price.
  headroom: BasisPoints = 0,
  // The most that may be on order at once, in the asset's currency, at the latest price and without
  // headroom. A larger trade goes out in parts. Leave room for a lot and for the smallest order.
  cap: Money? = none,
}

pub fn Mandate.asset(self, id: AssetId) -> read Asset {
  from self

  @assets.get(id) else fail Problem.unlisted_asset(id)
}
