// Weighs the fund's money against its trades, to see how those that go out in parts should be cut.

import ./caps
import ./desk { Desk }
import ./inflows
import ./money { Currency, Units, cost, count_to_reach, narrow, worth }
import ./plan { Goal, Plan }
import ./position { Position }
import ./problem { Problem }
import ./survey { Need }

// Lets these sales strand their rests within the tolerance, if the fund can do without them all.
pub fn plan_sales(desk: Desk, positions: [Position], needs: [Need]) -> List<Plan> {
  goal = if needs_rests(desk, positions, needs) { Goal.sell_all } else { Goal.sell_most }
  positions.map(position => Plan.new(position, goal))
}

// Returns whether the reserve, a pension, an overdraft or a purchase would lack money, if these
// sales left a last rest that's too small to order.
fn needs_rests(desk: Desk, sales: [Position], needs: [Need]) -> Bool {
  if sales.all(position => caps.rest_after_full_orders(position) == 0) { return false }

  var balances = balances_after(desk, sales, caps.rest_after_full_orders)
  for need in needs { balances[need.position().asset.currency] -= need.cost }

  // A surplus may be too small to convert, and even a small lack takes the smallest conversion.
  smallest = desk.mandate.min_conversion
  var total: i128 = 0
  for currency, balance in balances {
    value = desk.market.in_francs(narrow(balance), currency)
    if balance < 0 { total += min(value, -smallest) } else if value >= smallest { total += value }
  }

  total < 0
}

// Has each purchase that goes out in parts split only what the fund could pay for, with every
// excess sold. It takes its cash bit by bit, so any lack of money is likely to fall on it.
pub fn plan_purchases(desk: Desk, overweight: [Position], take needs: List<Need>) -> List<Need> {
  if needs.all(need => not need.plan.is_cut()) { return needs }

  market = desk.market
  var balances = balances_after(desk, overweight, caps.unavoidable_rest)
  for need in needs {
    position = need.position()
    balances[position.asset.currency] -= worth(position.units_to_buy(), position.price)
      - unspent(position)
  }

  // An open purchase gives back its headroom when it's filled.
  for order in desk.orders {
    :buy(id, units, currency, max_cost) = order.trade else continue
    balances[currency] += max(max_cost - worth(units, market.price(id)), 0)
  }

  var margin: i128 = 0
  for currency, balance in balances { margin += market.in_fine_rappen(narrow(balance), currency) }
  for edit need in needs {
    position = need.position()
    if not need.plan.is_cut() { continue }
    rate = market.rate(position.asset.currency)
    units = unaffordable(position, margin.floor_div(rate.units) - unspent(position))
    need.plan = Plan.new(position, :buy(units))
  }

  needs
}

// Returns the last units that a purchase has to do without, if all the purchases would leave this
// much of its currency. Its last order has to pay for its headroom, as each earlier one's is freed
// by its fill.
fn unaffordable(position: Position, margin: i128) -> Units {
  asset = position.asset
  least = count_to_reach(asset.min_order, position.price).round_up(asset.lot)
  lacking = narrow(max(position.max_cost(least) - cost(least, position.price) - margin, 0))
  count_to_reach(lacking, position.price).round_up(asset.lot)
}

// Returns the money that a purchase leaves to the others, because it has no split.
fn unspent(position: Position) -> Int { worth(caps.unavoidable_rest(position), position.price) }

// Returns what each currency will have for purchases, once all its money has come and these sales
// have gone as far as they will.
fn balances_after(
  desk: Desk,
  sales: [Position],
  rest_of: fn(Position) -> Units fails Problem,
) -> Map<Currency, i128> {
  var balances = Map.of(desk.market.currencies(), each => (each, desk.after_pensions(each)))
  for inflow in inflows.expected(desk, [], desk.market.today, sells_down: false) {
    balances[inflow.currency] += inflow.amount
  }

  for position in sales {
    units = position.units_to_sell() - rest_of(position)
    balances[position.asset.currency] += worth(units, position.price)
  }

  balances
}
