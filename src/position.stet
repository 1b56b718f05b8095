// Values one holding against its target, and says what trade would close the gap.

import ./books { Books }
import ./mandate { Asset, Mandate }
import ./market { Market }
import ./money {
  AssetId, Money, Price, Units, cost, count_for, count_to_reach, marked_up, narrow, share_of, worth,
}
import ./order { Order, units_buying, units_selling }
import ./rules
import ./valuation { share_in }

// One holding and its target, at the latest prices.
pub data Position {
  id: AssetId,
  asset: Asset,
  price: Price,
  // In the asset's own currency.
  target: Money,
  tolerance: Money,
  held: Units,
  // The units in open orders.
  selling: i128,
  buying: i128,
}

pub fn Position.new(
  id: AssetId,
  mandate: Mandate,
  investable: Money,
  market: Market,
  books: Books,
  open_orders: [Order],
) -> Position {
  asset = mandate.asset(id)
  target = share_in(market, investable, asset.weight, asset.currency)
  Position {
    id,
    asset,
    price: market.price(id),
    target,
    tolerance: share_of(target, mandate.tolerance),
    held: books.held(id),
    selling: units_selling(open_orders, id),
    buying: units_buying(open_orders, id),
  }
}

pub fn Position.on_order(self) -> i128 { @selling + @buying }

// Returns whether the holding will be within its tolerance once its open orders are filled.
pub fn Position.is_near_target(self) -> Bool { @distance() <= @tolerance }

// Returns whether it needs no more orders. What leaves the mix may be worth so little that it
// counts as on target, and still has to be sold.
pub fn Position.can_be_left(self) -> Bool { @asset.weight > 0 and @is_near_target() }

// Returns whether it's outside its tolerance, and lacks enough for another order.
pub fn Position.needs_purchase(self) -> Bool { @units_to_buy() > 0 and not @is_near_target() }

// Returns whether its open orders would carry it past its target by more than the tolerance.
pub fn Position.would_overshoot(self) -> Bool {
  if @is_near_target() { return false }
  if @value_once_filled() > @target { @buying > 0 } else { @selling > 0 }
}

pub fn Position.distance(self) -> i128 { (i128(@value_once_filled()) - @target).abs() }

fn Position.value_once_filled(self) -> Int { worth(narrow(@held + @buying - @selling), @price) }

// Returns the largest sale that the asset's terms allow and that stops at the target. While a
// purchase is open there's none, or the fund would pay to trade with itself.
pub fn Position.units_to_sell(self) -> Units {
  claim if succeeds and result > 0 {
    (@held - @selling - result) * @price.units >= @target * rules.fine
  }

  claim if succeeds and @asset.weight == 0 and @target == 0 and @buying == 0 {
    result >= @held - @selling
  }

  excess = @held - @selling - count_to_reach(@target, @price)
  if excess <= 0 or @buying > 0 { return 0 }

  // An odd lot or a small remainder would otherwise stay in the books for ever.
  if @asset.weight == 0 { return Units(excess) }
  @orderable(Units(excess))
}

// Returns the largest purchase that the asset's terms allow and that stops at the target. While a
// sale is open there's none.
pub fn Position.units_to_buy(self) -> Units {
  gap = i128(count_for(@target, @price)) - @held - @buying
  if gap <= 0 or @selling > 0 { 0 } else { @orderable(Units(gap)) }
}

pub fn Position.units_to_trade(self) -> Units { max(@units_to_sell(), @units_to_buy()) }

// Returns as much of the whole purchase as a budget is sure to pay for.
pub fn Position.units_within(self, budget: i128) -> Units {
  claim if succeeds and result > 0 {
    (@held + @buying + result) * @price.units <= @target * rules.fine
  }

  claim if succeeds and result > 0 { result * @fine_limit() <= budget * rules.fine }

  wanted = @units_to_buy()
  if budget >= @max_cost(wanted) { return wanted }
  if budget <= 0 { 0 } else { @orderable(count_for(Money(budget), @limit_price())) }
}

// Returns the fewest units that are worth twice the smallest order. A rest that large can still be
// ordered after a fall in price, or once headroom has been paid for.
pub fn Position.safe_rest(self) -> Units {
  count_to_reach(narrow(2 * i128(@asset.min_order)), @price)
}

// Returns whether all that the holding lacks wouldn't pay for an order with its headroom. A fund
// that has no cash to spare can't get nearer than that.
pub fn Position.lacks_less_than_an_order(self) -> Bool { @units_within(@distance()) == 0 }

// Returns the cost of the smallest purchase that brings the holding within its tolerance, or as
// near as it can get.
pub fn Position.least_useful_cost(self) -> Money {
  units = count_to_reach(narrow(max(@distance() - @tolerance, @asset.min_order)), @price)
  in_lots = i128(units.ceil_div(@asset.lot)) * @asset.lot
  @max_cost(narrow(min(in_lots, @units_to_buy())))
}

pub fn Position.max_cost(self, units: Units) -> Money { cost(units, @limit_price()) }

fn Position.limit_price(self) -> Price {
  claim if succeeds { result.units == @fine_limit() }

  marked_up(@price, @asset.headroom)
}

// The price with its headroom, in hundred-millionths of a minor unit.
pub spec fn Position.fine_limit(self) -> Int {
  @price.units + @price.units * @asset.headroom / 10_000
}

// Rounds down to whole lots, or to nothing if those come to less than the smallest order. A sale
// that's worth less than a minor unit would bring nothing, and be asked for again each day.
pub fn Position.orderable(self, units: Units) -> Units {
  claim if succeeds and result > 0 { rules.meets_terms(@asset, result, @price.units) }

  whole = units - units % @asset.lot
  if worth(whole, @price) < max(@asset.min_order, 1) { 0 } else { whole }
}
