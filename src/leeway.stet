// Weighs the fund's money against its trades, to see how those that go out in parts should be cut.

import ./agenda { Need }
import ./desk { Desk }
import ./inflows
import ./money { Currency, narrow, worth }
import ./position { Position }

// Lets these sales strand their rests within the tolerance, if the fund can do without them all.
pub fn plan_sales(desk: Desk, take sales: List<Position>, needs: [Need]) -> List<Position> {
  lenient = sales.map(position => Position { ..position, is_all_needed: false })
  if needs_rests(desk, lenient, needs) { sales } else { lenient }
}

// Returns whether the reserve, a pension, an overdraft or a purchase would lack money, if these
// sales left a last rest that's too small to order.
fn needs_rests(desk: Desk, sales: [Position], needs: [Need]) -> Bool {
  if sales.all(position => position.units_left_over() == 0) { return false }

  var balances = balances_after(desk, sales)
  for need in needs { balances[need.position.asset.currency] -= need.cost }

  // A surplus may be too small to convert, and even a small lack takes the smallest conversion.
  smallest = desk.mandate.min_conversion
  var total: i128 = 0
  for currency, balance in balances {
    value = desk.market.in_francs(narrow(balance), currency)
    if balance < 0 { total += min(value, -smallest) } else if value >= smallest { total += value }
  }

  total < 0
}

// Has each purchase that goes out in parts split only what the fund could pay for, with every
// excess sold. It takes its cash bit by bit, so any lack of money is likely to fall on it.
pub fn plan_purchases(desk: Desk, overweight: [Position], edit needs: List<Need>) {
  if needs.all(need => not need.position.is_cut()) { return }

  market = desk.market
  var balances = balances_after(desk, overweight)
  for need in needs {
    position = need.position
    balances[position.asset.currency] -= worth(position.units_to_buy(), position.price)
      - unspent(position)
  }

  // An open purchase gives back its headroom when it's filled.
  for order in desk.orders {
    :buy(id, units, currency, max_cost) = order.trade else continue
    balances[currency] += max(max_cost - worth(units, market.price(id)), 0)
  }

  var margin: i128 = 0
  for currency, balance in balances { margin += market.in_fine_rappen(narrow(balance), currency) }
  for edit need in needs {
    position = need.position
    if not position.is_cut() { continue }
    rate = market.rate(position.asset.currency)
    need.position = position.with_margin(margin.floor_div(rate.units) - unspent(position))
  }
}

// Returns the money that a purchase leaves to the others, because it has no split.
fn unspent(position: Position) -> Int {
  worth(Position { ..position, is_all_needed: true }.units_left_over(), position.price)
}

// Returns what each currency will have for purchases, once all its money has come and these sales
// have gone as far as they will.
fn balances_after(desk: Desk, sales: [Position]) -> Map<Currency, i128> {
  var balances = Map.of(desk.market.currencies(), each => (each, desk.after_pensions(each)))
  for inflow in inflows.expected(desk, [], desk.market.today, sells_down: false) {
    balances[inflow.currency] += inflow.amount
  }

  for position in sales {
    units = position.units_to_sell() - position.units_left_over()
    balances[position.asset.currency] += worth(units, position.price)
  }

  balances
}
