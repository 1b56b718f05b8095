// Sets the goal of each trade that goes out in parts, by how much money the fund has to spare.

import ./budget
import ./caps
import ./desk { Desk }
import ./money { Units, cost, count_to_reach, narrow }
import ./plan { Goal, Plan }
import ./position { Position }
import ./survey { Need }

// Lets these sales strand their rests within the tolerance, if the fund can do without them all.
pub fn plan_sales(desk: Desk, sales: [Position], needs: [Need]) -> List<Plan> {
  may_strand = sales.all(sale => caps.rest_after_full_orders(sale) == 0)
    or budget.can_do_without_rests(desk, sales, needs)
  goal = if may_strand { Goal.sell_most } else { Goal.sell_all }
  sales.map(sale => Plan.new(sale, goal))
}

// Has each purchase that goes out in parts split only what the fund could pay for, with every
// excess sold. It takes its cash bit by bit, so any lack of money is likely to fall on it.
pub fn plan_purchases(desk: Desk, overweight: [Position], take needs: List<Need>) -> List<Need> {
  if needs.all(need => not need.plan.is_cut()) { return needs }

  fine_rappen = budget.fine_rappen_at_end(desk, overweight, needs)
  for edit need in needs {
    if not need.plan.is_cut() { continue }
    position = need.position()
    rate = desk.market.rate(position.asset.currency)

    // The budget has what this purchase leaves unspent, which it can't count on for itself.
    spare = fine_rappen.floor_div(rate.units) - need.unspent()
    need.plan = Plan.new(position, :buy(unaffordable(position, spare)))
  }

  needs
}

// Returns the last units that a purchase has to do without. `spare` is what all the purchases would
// leave, in its currency, or negative for a lack. Its last order has to pay for its own headroom,
// since only the earlier ones get theirs back in time.
fn unaffordable(position: Position, spare: i128) -> Units {
  asset = position.asset
  least = count_to_reach(asset.min_order, position.price).round_up(asset.lot)
  lacking = narrow(max(position.max_cost(least) - cost(least, position.price) - spare, 0))
  count_to_reach(lacking, position.price).round_up(asset.lot)
}
