// What an asset's cap allows. Which of those orders to make is up to plan.stet.

import ./money { Units, quote_scale }
import ./position { Position }
import ./rules

// Returns as much of the holding's trade as fits its cap, beside some units that are on order.
pub fn units_that_fit(position: Position, on_order: i128) -> Units {
  spec price = position.price.units
  claim if succeeds and result > 0 { rules.fits_cap(position.asset, on_order + result, price) }

  spec whole = max(position.units_to_sell(), position.units_to_buy())
  claim if succeeds and rules.fits_cap(position.asset, on_order + whole, price) { result == whole }

  wanted = position.units_to_trade()
  room = max((cap_in_units(position) else return wanted) - on_order, 0)
  if wanted <= room { return wanted }

  asset = position.asset
  if asset.weight == 0 { Units(room - room % asset.lot) } else { position.orderable(Units(room)) }
}

// Returns whether the cap has no room for the whole trade, beside some units that are on order.
pub fn cuts_trade(position: Position, on_order: i128) -> Bool {
  units_that_fit(position, on_order) < position.units_to_trade()
}

// Returns whether there's a trade to make, and no order for it would fit even with none open.
pub fn bars_trade(position: Position) -> Bool {
  claim if succeeds
      and result
      and position.asset.weight == 0
      and position.target == 0
      and position.selling == 0
      and position.buying == 0 {
    not rules.fits_cap(position.asset, min(position.held, position.asset.lot), position.price.units)
  }

  position.asset.cap is not none
    and position.units_to_trade() > 0
    and units_that_fit(position, on_order: 0) == 0
}

// Returns whether some whole lots could all go out in orders that each fit the cap and are large
// enough. If equal parts won't do, no others would.
pub fn has_split(position: Position, units: Units) -> Bool { equal_part(position, units) > 0 }

// Divides some whole lots evenly into the fewest orders that fit the cap. Returns the smallest of
// those, or 0 if it's too small to order.
pub fn equal_part(position: Position, units: Units) -> Units {
  claim if succeeds and result > 0 { rules.fits_cap(position.asset, result, position.price.units) }

  most = position.orderable(Units(min(cap_in_units(position) else units, units)))
  if most == 0 { 0 } else { position.orderable(units / units.ceil_div(most)) }
}

// Returns the rest that would be too small to order, if each order were as large as the cap allows.
pub fn rest_after_full_orders(position: Position) -> Units {
  if position.asset.weight == 0 or not cuts_trade(position, position.on_order()) { return 0 }

  wanted = position.units_to_trade()
  most = units_that_fit(position, on_order: 0)
  rest = if most == 0 { wanted } else { wanted % most }
  if position.orderable(rest) > 0 { 0 } else { rest }
}

// Returns the rest that's left however the trade is cut, which is none if it has a split.
pub fn unavoidable_rest(position: Position) -> Units {
  rest = rest_after_full_orders(position)
  if rest == 0 or has_split(position, position.units_to_trade()) { 0 } else { rest }
}

fn cap_in_units(position: Position) -> i128? {
  i128(try position.asset.cap) * quote_scale / position.price.units
}
