// Holds back a purchase that the cash covers only in part, so that its rest can still be ordered.

import ./desk { Desk }
import ./money { Units, francs, narrow, worth }
import ./plan { Plan }
import ./position { Position }
import ./treasury { Treasury }

pub data Pacing {
  // It's false if nothing would be awaited after this run.
  may_wait: Bool,
  // What all the purchases would leave, or negative for what they'd lack.
  spare_rappen: i128,
}

// Returns how much to buy with the spare cash, once `arrived` of the money to come is added to it.
pub fn Pacing.units(self, desk: Desk, cash: Treasury, plan: Plan, arrived: i128 = 0) -> Units {
  position = plan.position
  currency = position.asset.currency
  covered = position.units_within(cash.spare(desk, currency) + arrived)

  // More cash wouldn't make this order any larger, so there's nothing to wait for.
  next_order = plan.next_order()
  if covered >= next_order { return next_order }
  if not @may_wait or not would_strand_rest(plan, covered) { return covered }

  rest = position.max_cost(position.units_to_buy() - covered)
  if 2 * (cash.to_come(desk, currency) - arrived) < rest { return covered }

  fewer = units_leaving_safe_rest(plan, up_to: covered)
  if @could_be_served_last(desk, plan.after_order(fewer).position) { fewer } else { covered }
}

// Returns whether buying just these units would leave the holding outside its tolerance, with a
// rest that's worth less than twice the smallest order, or that its cap won't let out.
fn would_strand_rest(plan: Plan, units: Units) -> Bool {
  position = plan.position
  rest = position.units_to_buy() - units
  if units == 0 or rest == 0 { return false }

  is_small = worth(rest, position.price) / 2 < position.asset.min_order
  is_at_risk = is_small or (plan.is_cut() and not plan.keeps_split(units))
  is_at_risk and not plan.after_order(units).position.is_near_target()
}

// Returns the largest purchase within a limit that leaves a safe rest, or 0 if the cap wouldn't let
// that rest out.
fn units_leaving_safe_rest(plan: Plan, up_to: Units) -> Units {
  position = plan.position
  units = position.orderable(min(max(position.units_to_buy() - position.safe_rest(), 0), up_to))
  if plan.keeps_split(units) { units } else { 0 }
}

// Other purchases may take the cash while this one waits. Returns whether they'd leave it enough
// for an order.
fn Pacing.could_be_served_last(self, desk: Desk, position: Position) -> Bool {
  currency = position.asset.currency
  difference = desk.market.exchanged(narrow(@spare_rappen.abs()), francs, currency, :floor)
  own = i128(worth(position.units_to_buy(), position.price))
  position.units_within(if @spare_rappen < 0 { own - difference } else { own + difference }) > 0
}
