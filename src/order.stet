import time { Date }
import ./money { AssetId, Currency, Money, Units }
import ./pile { Keyed }
import ./rules

pub type OrderId = Int

pub type Trade =
  | sell(asset: AssetId, units: Units)
  // Sell this amount of `from` for whatever it brings in `to`.
  | convert(from: Currency, to: Currency, amount: Money)
  // Buy these units, and pay no more than `max_cost` for them, fees and duties included.
  | buy(asset: AssetId, units: Units, currency: Currency, max_cost: Money)

// Returns the number that fills count toward.
pub fn Trade.quantity(self) -> Units {
  match self {
    :sell(_, units) | :buy(_, units, _, _) => units
    :convert(_, _, amount) => amount
  }
}

pub data Order {
  id: OrderId,
  trade: Trade,
  // The day on which it should be filled.
  deals: Date,
  // The day on which its money should move.
  settles: Date,
}

pub Order is Keyed<OrderId> {
  fn key(self) -> read OrderId { @id }
}

pub fn Order.is_for(self, id: AssetId) -> Bool {
  @trade is :sell(asset, _) | :buy(asset, _, _, _) and asset == id
}

// Returns whether it should still be open at the run on a day. An order is taken to be filled after
// the run on its dealing day, or after today's if that's past. No plan may count on one that's
// late.
pub fn Order.is_open_on(self, day: Date, today: Date) -> Bool {
  day <= max(@deals, today) or @settles < today
}

pub fn units_selling(orders: [Order], id: AssetId) -> i128 {
  claim result == rules.sold(orders, id)

  var total: i128 = 0
  for order in orders {
    if order.trade is :sell(asset, units) and asset == id { total += units }
  }

  total
}

pub fn units_buying(orders: [Order], id: AssetId) -> i128 {
  claim result == rules.bought(orders, id)

  var total: i128 = 0
  for order in orders {
    if order.trade is :buy(asset, units, _, _) and asset == id { total += units }
  }

  total
}

// Returns the most that these orders may take of a currency.
pub fn cash_committed(orders: [Order], currency: Currency) -> i128 {
  claim result == rules.may_spend(orders, currency)

  var total: i128 = 0
  for order in orders {
    match order.trade {
      :sell(_, _) => {}
      :convert(from, _, amount) => if from == currency { total += amount }
      :buy(_, _, paid_in, max_cost) => if paid_in == currency { total += max_cost }
    }
  }

  total
}
