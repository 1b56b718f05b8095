import ./books { Books }
import ./mandate { Asset }
import ./market { Market }
import ./money { AssetId, Money, Price, Units, count_for, count_to_reach, worth }
import ./order { Order, units_buying, units_selling }
import ./valuation { share_in }

// One holding and its target, at the latest prices.
pub data Position {
  id: AssetId,
  asset: Asset,
  price: Price,
  // In the asset's own currency.
  target: Money,
  held: Units,
  // The units in open orders.
  selling: i128,
  buying: i128,
}

pub fn Position.new(
  id: AssetId,
  asset: Asset,
  investable: Money,
  market: Market,
  books: Books,
  open_orders: [Order],
) -> Position {
  Position {
    id,
    asset,
    price: market.price(id),
    target: share_in(market, investable, asset.weight, asset.currency),
    held: books.held(id),
    selling: units_selling(open_orders, id),
    buying: units_buying(open_orders, id),
  }
}

// Returns the largest sale that the asset's terms allow and that stops at the target. While a
// purchase is open there's none, or the fund would pay to trade with itself.
pub fn Position.units_to_sell(self) -> Units {
  excess = @held - @selling - count_to_reach(@target, @price)
  if excess <= 0 or @buying > 0 { return 0 }

  // An odd lot or a small remainder would otherwise stay in the books for ever.
  if @asset.weight == 0 { return Units(excess) }
  @orderable(Units(excess))
}

// Rounds down to whole lots, or to nothing if those come to less than the smallest order.
fn Position.orderable(self, units: Units) -> Units {
  whole = units - units % @asset.lot
  if worth(whole, @price) < @asset.min_order { 0 } else { whole }
}
