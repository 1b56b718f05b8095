// Estimates what the fund will have left, once its money has come and its purchases are paid for.
//
// Every estimate starts from the cash that no commitment, reserve or pension in view takes, and
// adds the money to come, late or not. Each answers another question, so they're meant to differ in
// how much of a sale they count on, and in what they take a purchase to cost. They also round in
// two ways, which isn't meant: see `rough_rappen`.

import ./caps
import ./desk { Desk }
import ./inflows { Inflow }
import ./money { Currency, Units, narrow, worth }
import ./position { Position }
import ./survey { Need }

// Returns what each currency will have left, or negative for what it will lack. A purchase counts
// in full and with its headroom, since that's what has to be in hand to order it.
pub fn surpluses(desk: Desk, expected: [Inflow], needs: [Need]) -> Map<Currency, i128> {
  var left = balances(desk, expected)
  for need in needs { left[need.position().asset.currency] -= need.cost }
  left
}

// Returns whether the reserve, the pensions, the overdrafts and the purchases could all be paid
// for, if these sales each stranded a last rest. It's cautious, since a stranded rest is lost for
// good. Purchases count as in `surpluses`, and only money that can be converted changes currency.
pub fn can_do_without_rests(desk: Desk, sales: [Position], needs: [Need]) -> Bool {
  var left = surpluses(desk, inflows.awaited(desk), needs)
  for sale in sales {
    left[sale.asset.currency] += proceeds(sale, rest: caps.rest_after_full_orders(sale))
  }

  // A surplus may be too small to convert, and even a small lack takes the smallest conversion.
  smallest = desk.mandate.min_conversion
  var rappen: i128 = 0
  for currency, amount in left {
    value = desk.market.in_francs(narrow(amount), currency)
    if amount < 0 { rappen += min(value, -smallest) } else if value >= smallest { rappen += value }
  }

  rappen >= 0
}

// Returns what will be left at the very end, with every excess sold, in hundred-millionths of a
// Rappen. Splits are sized by it to the unit, so it's exact. A trade counts only as far as its cap
// lets it go, and a purchase without its headroom, which comes back when it's filled.
pub fn fine_rappen_at_end(desk: Desk, overweight: [Position], needs: [Need]) -> i128 {
  market = desk.market
  var left = balances(desk, inflows.awaited(desk))
  for sale in overweight {
    left[sale.asset.currency] += proceeds(sale, rest: caps.unavoidable_rest(sale))
  }

  for need in needs {
    left[need.position().asset.currency] -= need.value() - need.unspent()
  }

  for order in desk.orders {
    :buy(id, units, currency, max_cost) = order.trade else continue
    left[currency] += max(max_cost - worth(units, market.price(id)), 0)
  }

  var total: i128 = 0
  for currency, amount in left { total += market.in_fine_rappen(narrow(amount), currency) }
  total
}

// Returns the Rappen that would be left if every purchase were made whole, without its headroom.
// That's the most that the others could take from one that's held back, so it ignores their caps.
pub fn rappen_after_whole_purchases(desk: Desk, expected: [Inflow], needs: [Need]) -> i128 {
  var left = rough_rappen(desk, expected)
  for need in needs {
    left -= desk.market.in_francs(need.value(), need.position().asset.currency)
  }

  left
}

// Returns whether there will be enough to bring each need just within its tolerance, with its
// headroom. No more than that is worth selling a holding that's within its own.
pub fn covers_least_purchases(desk: Desk, expected: [Inflow], needs: [Need]) -> Bool {
  var left = rough_rappen(desk, expected)
  for need in needs {
    position = need.position()
    left -= desk.market.in_francs(position.least_useful_cost(), position.asset.currency)
  }

  left >= 0
}

// Returns what each currency will have for purchases, in its own minor units.
fn balances(desk: Desk, expected: [Inflow]) -> Map<Currency, i128> {
  var amounts = Map.of(desk.market.currencies(), each => (each, desk.after_pensions(each)))
  for inflow in expected { amounts[inflow.currency] += inflow.amount }
  amounts
}

// Returns the same money as `balances` in Rappen, but rounds each amount down before it's added, so
// it can be a Rappen lower for each. No rule asks for that. Rounding once would change what's
// ordered for a fund that's within a few Rappen of having enough.
fn rough_rappen(desk: Desk, expected: [Inflow]) -> i128 {
  market = desk.market
  var total: i128 = 0
  for currency in market.currencies() {
    total += market.in_francs(narrow(desk.after_pensions(currency)), currency)
  }

  for inflow in expected { total += market.in_francs(inflow.amount, inflow.currency) }
  total
}

fn proceeds(sale: Position, rest: Units) -> Int { worth(sale.units_to_sell() - rest, sale.price) }
