// Holds back a purchase that the cash covers only in part, so that its rest can still be ordered.

import ./desk { Desk }
import ./money { Units, francs, narrow, worth }
import ./position { Position }
import ./treasury { Treasury }

pub data Pacing {
  // It's false if nothing would be awaited after this run.
  may_wait: Bool,
  // The Rappen that all the purchases would leave, or negative for what they'd lack.
  margin: i128,
}

// Returns how much to buy with the spare cash, once `arrived` of the money to come is added to it.
pub fn Pacing.units(
  self,
  desk: Desk,
  cash: Treasury,
  position: Position,
  arrived: i128 = 0,
) -> Units {
  currency = position.asset.currency
  covered = position.units_within(cash.spare(desk, currency) + arrived)

  // More cash wouldn't make this order any larger, so there's nothing to wait for.
  next_order = position.next_order()
  if covered >= next_order { return next_order }
  if not @may_wait or not position.would_strand_rest(covered) { return covered }

  rest = position.max_cost(position.units_to_buy() - covered)
  if 2 * (cash.to_come(desk, currency) - arrived) < rest { return covered }

  fewer = position.units_leaving_rest(up_to: covered)
  if @could_be_served_last(desk, position.after_buying(fewer)) { fewer } else { covered }
}

// Other purchases may take the cash while this one waits. Returns whether they'd leave it enough
// for an order.
fn Pacing.could_be_served_last(self, desk: Desk, position: Position) -> Bool {
  margin = desk.market.exchanged(narrow(@margin.abs()), francs, position.asset.currency, :floor)
  own = i128(worth(position.units_to_buy(), position.price))
  position.units_within(if @margin < 0 { own - margin } else { own + margin }) > 0
}
