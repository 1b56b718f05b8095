// Cuts a trade into orders under its cap, so that no part that the fund needs is stranded in a rest
// that's too small to order.

import time { Date }
import ./caps
import ./money { Units }
import ./order { Order, units_buying, units_selling }
import ./position { Position }
import ./rules

// How much of a trade its orders should add up to.
pub type Goal =
  // The whole sale, since the fund needs all that it can bring.
  | sell_all
  // The sale, though it may strand a rest that's within the tolerance.
  | sell_most
  // The purchase, without the last units that the fund won't have the money for. It may strand a
  // rest that's within the tolerance.
  | buy(unaffordable: Units)

// One holding's trade, at today's run or as a later run should find it.
pub type Plan {
  pub readonly position: Position,
  goal: Goal,
  // The units that count toward the cap at that run.
  on_order: i128,
}

pub fn Plan.new(take position: Position, goal: Goal) -> Plan {
  Plan { on_order: position.on_order(), position, goal }
}

// Returns the plan once an order for some units has gone out.
pub fn Plan.after_order(take self, units: Units) -> Plan {
  if @goal is :buy(_) { @position.buying += units } else { @position.selling += units }
  @on_order += units
  self
}

// Frees the room of the orders that should be filled before the run on a day.
pub fn Plan.advance_to(edit self, day: Date, today: Date, orders: [Order]) {
  if @position.asset.cap is none { return }
  id = @position.id
  open = orders.filter(order => order.is_for(id) and order.is_open_on(day, today))
  @on_order = units_selling(open, id) + units_buying(open, id)
}

pub fn Plan.is_cut(self) -> Bool { caps.cuts_trade(@position, @on_order) }

// Returns the units to order at this run, given the cash. That's all that fits, unless it would
// strand the rest.
pub fn Plan.next_order(self) -> Units {
  spec price = @position.price.units
  claim if succeeds and result > 0 { rules.fits_cap(@position.asset, @on_order + result, price) }

  // A trade that has no cap, or that fits it, isn't cut.
  spec whole = max(@position.units_to_sell(), @position.units_to_buy())
  claim if succeeds and rules.fits_cap(@position.asset, @on_order + whole, price) {
    result == whole
  }

  fit = caps.units_that_fit(@position, @on_order)
  if fit == 0 or @may_leave_rest_after(fit) { return fit }

  // There will be more room once the open orders are filled.
  if @on_order > 0 { 0 } else { @smaller_order(fit) }
}

// Returns whether what's left after these units can still go out, or needn't.
fn Plan.may_leave_rest_after(self, units: Units) -> Bool {
  rest = @position.units_to_trade() - units

  // An asset that leaves the mix has no smallest order.
  if rest == 0 or @position.asset.weight == 0 { return true }

  if @comes_within_tolerance(units) { return @may_stop_short() or @keeps_split(units) }
  @position.orderable(rest) > 0 and @keeps_split(units)
}

fn Plan.comes_within_tolerance(self, units: Units) -> Bool {
  not @position.is_near_target() and @after_order(units).position.is_near_target()
}

// Returns whether a rest within the tolerance may be stranded.
fn Plan.may_stop_short(self) -> Bool {
  match @goal {
    :sell_all => false
    // An open sale may have been cut to spare that rest.
    :sell_most => @on_order == 0
    :buy(_) => true
  }
}

// Returns whether the goal's rest after these units has a split, or the whole had none to lose.
pub fn Plan.keeps_split(self, units: Units) -> Bool {
  whole = @units_in_goal()
  units >= whole or not caps.has_split(@position, whole) or caps.has_split(@position, whole - units)
}

fn Plan.units_in_goal(self) -> Units {
  unaffordable = if @goal is :buy(units) { units } else { 0 }
  max(@position.units_to_trade() - unaffordable, 0)
}

// Returns the order to make if all that fits would strand the rest. Equal parts always keep a
// split, and leave the most room for prices to move either way.
fn Plan.smaller_order(self, fit: Units) -> Units {
  units = leaving_orderable_rest(@position, fit)
  if @keeps_split(units) { units } else { caps.equal_part(@position, @units_in_goal()) }
}

// If the rest would be too small to order, cuts further to leave a safe one, or half of the trade
// if that's less. If that makes this order too small, it stays as it was.
fn leaving_orderable_rest(position: Position, fit: Units) -> Units {
  wanted = position.units_to_trade()
  if position.orderable(wanted - fit) > 0 { return fit }

  fewer = position.orderable(wanted - min(position.safe_rest(), wanted.ceil_div(2)))
  if 0 < fewer < fit { fewer } else { fit }
}
