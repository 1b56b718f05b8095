// Weighs the fund's money against its trades, to see how those that go out in parts should be cut.

import ./agenda { Need }
import ./desk { Desk }
import ./inflows
import ./money { Currency, narrow, worth }
import ./position { Position }

// Lets these sales strand their rests within the tolerance, if the fund can do without them all.
pub fn plan_sales(desk: Desk, take sales: List<Position>, needs: [Need]) -> List<Position> {
  lenient = sales.map(position => Position { ..position, is_all_needed: false })
  if needs_rests(desk, lenient, needs) { sales } else { lenient }
}

// Returns whether the reserve, a pension, an overdraft or a purchase would lack money, if these
// sales left a last rest that's too small to order.
fn needs_rests(desk: Desk, sales: [Position], needs: [Need]) -> Bool {
  if sales.all(position => position.units_left_over() == 0) { return false }

  var balances = balances_after(desk, sales)
  for need in needs { balances[need.position.asset.currency] -= need.cost }

  // A surplus may be too small to convert, and even a small lack takes the smallest conversion.
  smallest = desk.mandate.min_conversion
  var total: i128 = 0
  for currency, balance in balances {
    value = desk.market.in_francs(narrow(balance), currency)
    if balance < 0 { total += min(value, -smallest) } else if value >= smallest { total += value }
  }

  total < 0
}

// Returns what each currency will have for purchases, once all its money has come and these sales
// have gone as far as they will.
fn balances_after(desk: Desk, sales: [Position]) -> Map<Currency, i128> {
  var balances = Map.of(desk.market.currencies(), each => (each, desk.after_pensions(each)))
  for inflow in inflows.expected(desk, [], desk.market.today, sells_down: false) {
    balances[inflow.currency] += inflow.amount
  }

  for position in sales {
    units = position.units_to_sell() - position.units_left_over()
    balances[position.asset.currency] += worth(units, position.price)
  }

  balances
}
