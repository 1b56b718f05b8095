import time { Date }
import ./books { Books }
import ./mandate { Asset, Mandate }
import ./market { Market }
import ./money {
  AssetId, Money, Price, Units, cost, count_for, count_to_reach, marked_up, narrow, quote_scale,
  share_of, worth,
}
import ./order { Order, units_buying, units_selling }
import ./rules
import ./valuation { share_in }

// One holding and its target, at the latest prices.
pub data Position {
  id: AssetId,
  asset: Asset,
  price: Price,
  // In the asset's own currency.
  target: Money,
  tolerance: Money,
  held: Units,
  // The units in open orders.
  selling: i128,
  buying: i128,
  // The units that count toward the cap. A plan for a later day leaves out those filled by then.
  on_order: i128,
  // Whether the fund needs all that a sale can bring, so that a cut may strand none of it.
  is_all_needed: Bool = false,
  // The last units of a purchase, that the fund won't have the money for. Its split leaves them
  // out.
  unaffordable: Units = 0,
}

pub fn Position.new(
  id: AssetId,
  mandate: Mandate,
  investable: Money,
  market: Market,
  books: Books,
  open_orders: [Order],
) -> Position {
  asset = mandate.asset(id)
  target = share_in(market, investable, asset.weight, asset.currency)
  selling = units_selling(open_orders, id)
  buying = units_buying(open_orders, id)
  Position {
    id,
    asset,
    price: market.price(id),
    target,
    tolerance: share_of(target, mandate.tolerance),
    held: books.held(id),
    selling,
    buying,
    on_order: selling + buying,
  }
}

// Returns whether the holding will be within its tolerance once its open orders are filled.
pub fn Position.is_near_target(self) -> Bool { @distance() <= @tolerance }

// Returns whether it needs no more orders. What leaves the mix may be worth so little that it
// counts as on target, and still has to be sold.
pub fn Position.can_be_left(self) -> Bool { @asset.weight > 0 and @is_near_target() }

// Returns whether its open orders would carry it past its target by more than the tolerance.
pub fn Position.would_overshoot(self) -> Bool {
  if @is_near_target() { return false }
  if @value_once_filled() > @target { @buying > 0 } else { @selling > 0 }
}

pub fn Position.distance(self) -> i128 { (i128(@value_once_filled()) - @target).abs() }

fn Position.value_once_filled(self) -> Int { worth(narrow(@held + @buying - @selling), @price) }

// Returns the largest sale that the asset's terms allow and that stops at the target. While a
// purchase is open there's none, or the fund would pay to trade with itself.
pub fn Position.units_to_sell(self) -> Units {
  claim if succeeds and result > 0 {
    (@held - @selling - result) * @price.units >= @target * rules.fine
  }

  claim if succeeds and @asset.weight == 0 and @target == 0 and @buying == 0 {
    result >= @held - @selling
  }

  excess = @held - @selling - count_to_reach(@target, @price)
  if excess <= 0 or @buying > 0 { return 0 }

  // An odd lot or a small remainder would otherwise stay in the books for ever.
  if @asset.weight == 0 { return Units(excess) }
  @orderable(Units(excess))
}

// Returns the largest purchase that the asset's terms allow and that stops at the target. While a
// sale is open there's none.
pub fn Position.units_to_buy(self) -> Units {
  gap = i128(count_for(@target, @price)) - @held - @buying
  if gap <= 0 or @selling > 0 { 0 } else { @orderable(Units(gap)) }
}

fn Position.units_to_trade(self) -> Units { max(@units_to_sell(), @units_to_buy()) }

fn Position.cap_in_units(self) -> i128? { i128(try @asset.cap) * quote_scale / @price.units }

// Returns as much of that sale or purchase as the cap has room for.
pub fn Position.units_that_fit(self) -> Units {
  claim if succeeds and result > 0 { rules.fits_cap(@asset, @on_order + result, @price.units) }

  spec whole = max(@units_to_sell(), @units_to_buy())
  claim if succeeds and rules.fits_cap(@asset, @on_order + whole, @price.units) { result == whole }

  wanted = @units_to_trade()
  room = max((@cap_in_units() else return wanted) - @on_order, 0)
  if wanted <= room { return wanted }
  if @asset.weight == 0 { Units(room - room % @asset.lot) } else { @orderable(Units(room)) }
}

// Returns as many of those units as let the rest go out later.
pub fn Position.next_order(self) -> Units {
  claim if succeeds and result > 0 { rules.fits_cap(@asset, @on_order + result, @price.units) }

  // A trade that has no cap, or that fits it, isn't cut.
  spec whole = max(@units_to_sell(), @units_to_buy())
  claim if succeeds and rules.fits_cap(@asset, @on_order + whole, @price.units) { result == whole }

  wanted = @units_to_trade()
  fit = @units_that_fit()
  if fit == wanted or fit == 0 or @asset.weight == 0 or @may_stop_at(fit) { return fit }

  cut = @sparing_rest(fit, wanted)
  if cut == 0 or not @spoils_split(cut) { return cut }

  // Equal parts leave the most room for prices to move either way.
  if @on_order > 0 { 0 } else { @even_part(@units_to_split()) }
}

// Returns whether these units bring the holding within its tolerance, and the rest may be stranded.
// An open sale may have been cut to spare that rest, so the next one doesn't strand it.
fn Position.may_stop_at(self, units: Units) -> Bool {
  is_sale = @units_to_buy() == 0
  after = if is_sale { @after_selling(units) } else { @after_buying(units) }
  if @is_near_target() or not after.is_near_target() { return false }
  not (is_sale and (@is_all_needed or @on_order > 0) and @spoils_split(units))
}

// Returns the most units that the trade's last cut may leave, and that are too few to order.
pub fn Position.units_left_over(self) -> Units {
  if @asset.weight == 0 or not @is_cut() { return 0 }
  wanted = @units_to_trade()
  if @is_all_needed and @even_part(wanted) > 0 { return 0 }

  most = Position { ..self, on_order: 0 }.units_that_fit()
  rest = if most == 0 { wanted } else { wanted % most }
  if @orderable(rest) > 0 { 0 } else { rest }
}

// Cuts the units that fit further, if the rest of the trade would be too small ever to go out.
fn Position.sparing_rest(self, fit: Units, wanted: Units) -> Units {
  if @orderable(wanted - fit) > 0 { return fit }

  // There will be more room once the open orders are filled.
  if @on_order > 0 { return 0 }

  fewer = @orderable(wanted - min(@safe_rest(), wanted.ceil_div(2)))
  if 0 < fewer < fit { fewer } else { fit }
}

// Returns whether the trade could be split into orders that each fit the cap and are large enough,
// but its rest after these units couldn't.
fn Position.spoils_split(self, units: Units) -> Bool {
  whole = @units_to_split()
  units < whole and @even_part(whole) > 0 and @even_part(whole - units) == 0
}

fn Position.units_to_split(self) -> Units { max(@units_to_trade() - @unaffordable, 0) }

// Returns the purchase as it should be split, if all the purchases would leave this much of its
// currency. The last order has to pay for its headroom, as each earlier one's is freed by its fill.
pub fn Position.with_margin(self, margin: i128) -> Position {
  least = count_to_reach(@asset.min_order, @price).round_up(@asset.lot)
  lacking = narrow(max(@max_cost(least) - cost(least, @price) - margin, 0))
  Position { ..self, unaffordable: count_to_reach(lacking, @price).round_up(@asset.lot) }
}

// Returns whether the cap has no room for the whole trade.
pub fn Position.is_cut(self) -> Bool { @units_that_fit() < @units_to_trade() }

// Splits some whole lots evenly into the fewest orders that fit the cap, and returns the smallest.
// If that's too small to order, no other split would do either, so it returns 0.
fn Position.even_part(self, units: Units) -> Units {
  claim if succeeds and result > 0 { rules.fits_cap(@asset, result, @price.units) }

  most = @orderable(Units(min(@cap_in_units() else units, units)))
  if most == 0 { 0 } else { @orderable(units / units.ceil_div(most)) }
}

// Returns whether there's a trade to make, and no order for it would fit even with none open.
pub fn Position.is_barred(self) -> Bool {
  claim if succeeds
      and result
      and @asset.weight == 0
      and @target == 0
      and @selling == 0
      and @buying == 0 {
    not rules.fits_cap(@asset, min(@held, @asset.lot), @price.units)
  }

  @asset.cap is not none
    and @units_to_trade() > 0
    and Position { ..self, on_order: 0 }.units_that_fit() == 0
}

// Returns as much of the whole purchase as a budget is sure to pay for.
pub fn Position.units_within(self, budget: i128) -> Units {
  claim if succeeds and result > 0 {
    (@held + @buying + result) * @price.units <= @target * rules.fine
  }

  wanted = @units_to_buy()
  if budget >= @max_cost(wanted) { return wanted }
  if budget <= 0 { 0 } else { @orderable(count_for(Money(budget), @limit_price())) }
}

// Returns whether buying just these units would leave the holding outside its tolerance, with a
// rest that its cap won't let out, or that's worth less than twice the smallest order. That's a
// margin for prices and headroom.
pub fn Position.would_strand_rest(self, units: Units) -> Bool {
  rest = @units_to_buy() - units
  if units == 0 or rest == 0 { return false }
  is_small = worth(rest, @price) / 2 < @asset.min_order
  if not is_small and not (@is_cut() and @spoils_split(units)) { return false }
  not @after_buying(units).is_near_target()
}

pub fn Position.after_buying(self, units: Units) -> Position {
  Position { ..self, buying: @buying + units, on_order: @on_order + units }
}

pub fn Position.after_selling(self, units: Units) -> Position {
  Position { ..self, selling: @selling + units, on_order: @on_order + units }
}

// Returns the position with the room that its cap should have at the run on a day.
pub fn Position.with_room_on(self, day: Date, today: Date, orders: [Order]) -> Position {
  if @asset.cap is none { return self }
  open = orders.filter(order => order.is_for(@id) and order.is_open_on(day, today))
  Position { ..self, on_order: units_selling(open, @id) + units_buying(open, @id) }
}

// Returns the largest purchase within a limit that leaves a rest worth twice the smallest order, or
// 0 if the cap wouldn't let that rest out.
pub fn Position.units_leaving_rest(self, up_to: Units) -> Units {
  units = @orderable(min(max(@units_to_buy() - @safe_rest(), 0), up_to))
  if @spoils_split(units) { 0 } else { units }
}

fn Position.safe_rest(self) -> Units { count_to_reach(narrow(2 * i128(@asset.min_order)), @price) }

// Returns whether all that the holding lacks wouldn't pay for an order with its headroom. A fund
// that has no cash to spare can't get nearer than that.
pub fn Position.lacks_less_than_an_order(self) -> Bool { @units_within(@distance()) == 0 }

// Returns the cost of the smallest purchase that brings the holding within its tolerance, or as
// near as it can get.
pub fn Position.least_useful_cost(self) -> Money {
  units = count_to_reach(narrow(max(@distance() - @tolerance, @asset.min_order)), @price)
  in_lots = i128(units.ceil_div(@asset.lot)) * @asset.lot
  @max_cost(narrow(min(in_lots, @units_to_buy())))
}

pub fn Position.max_cost(self, units: Units) -> Money { cost(units, @limit_price()) }

fn Position.limit_price(self) -> Price { marked_up(@price, @asset.headroom) }

// Rounds down to whole lots, or to nothing if those come to less than the smallest order. A sale
// that's worth less than a minor unit would bring nothing, and be asked for again each day.
pub fn Position.orderable(self, units: Units) -> Units {
  claim if succeeds and result > 0 { rules.meets_terms(@asset, result, @price.units) }

  whole = units - units % @asset.lot
  if worth(whole, @price) < max(@asset.min_order, 1) { 0 } else { whole }
}
