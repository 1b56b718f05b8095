// Finds the holdings that are off their targets, and ranks the purchases.

import time { Date }
import ./caps
import ./desk { Desk }
import ./money { Money, worth }
import ./plan { Plan }
import ./position { Position }
import ./rules { has_sold_off, has_sold_what_caps_allow, is_gone_or_barred }

pub data Survey {
  // The holdings that a sale would bring nearer their targets, even those within the tolerance.
  overweight: List<Position>,
  // The most urgent is first.
  needs: List<Need>,
  // Whether a cap bars a trade that has to be made. That trade is in neither list.
  is_barred: Bool,
}

pub fn Survey.new(desk: Desk) -> Survey {
  claim if succeeds
      and desk.orders.is_empty()
      and result.overweight.all(position => position.asset.weight > 0) {
    has_sold_what_caps_allow(desk.mandate, desk.market, desk.books)
      and (result.is_barred or has_sold_off(desk.mandate, desk.books))
  }

  var overweight = List<Position>(), needs = List<Need>(), is_barred = false
  ids = desk.mandate.assets.keys()
  for at, id in ids {
    invariant if desk.orders.is_empty() and overweight.all(position => position.asset.weight > 0) {
      every done in ids[..at] {
        if desk.mandate.assets[done].weight == 0 {
          is_gone_or_barred(desk.market, desk.books, done, desk.mandate.assets[done])
            and (is_barred or desk.books.held(done) == 0)
        }
      }
    }

    position = desk.position(id)
    if caps.bars_trade(position) {
      is_barred = is_barred or not position.can_be_left()
      continue
    }

    if position.units_to_sell() > 0 { overweight.push(position) }
    if Need.of(desk, position) is some(need) { needs.push(need) }
  }

  prove every id, _ in desk.mandate.assets { ids.has(id) }
  rank(edit needs, desk.market.today)
  Survey { overweight, needs, is_barred }
}

// Monthly funds come first, by cutoff, since one that misses its turn waits a month. Otherwise the
// largest gap comes first.
fn rank(edit needs: List<Need>, today: Date) {
  needs.sort_by(need => (need.cutoff is none, need.cutoff else today, -need.cost_in_francs))
}

// A purchase that's still to be made.
pub data Need {
  plan: Plan,
  // The most that all of it may cost, with its headroom, in its own currency.
  cost: Money,
  cost_in_francs: Int,
  // A monthly fund's next cutoff.
  cutoff: Date?,
  // Whether the transition can be complete without it.
  is_optional: Bool,
}

pub fn Need.position(self) -> read Position { @plan.position }

fn Need.of(desk: Desk, position: Position) -> Need? {
  cost = position.max_cost(position.units_to_buy())
  if not position.needs_purchase() { return none }

  asset = position.asset
  window = desk.mandate.calendar.next_window(asset.dealing, desk.market.today)
  cutoff: Date? = if asset.dealing is :daily { none } else { window.cutoff }
  Need {
    plan: Plan.new(position, :buy(0)),
    cost,
    cost_in_francs: desk.market.in_francs(cost, asset.currency),
    cutoff,
    is_optional: position.lacks_less_than_an_order(),
  }
}

// Returns what it's worth at the latest price, in its own currency.
pub fn Need.value(self) -> Int { worth(@position().units_to_buy(), @position().price) }

// Returns how much of that value is left to the other purchases, because it has no split.
pub fn Need.unspent(self) -> Int { worth(caps.unavoidable_rest(@position()), @position().price) }
