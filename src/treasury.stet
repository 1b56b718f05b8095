// Keeps track, during one run, of which cash is spoken for and which currencies have too much.

part conversions

import time { Date }
import ./budget
import ./desk { Desk }
import ./inflows { Deadline, Inflow }
import ./money { Currency, Money, francs, narrow }
import ./problem { Problem }
import ./survey { Need }

type Purse {
  // Settled cash that this run has set aside, though no order has committed it yet.
  kept: i128 = 0,
  // The money that's still to come, late or not, and that no pension needs.
  expected: i128 = 0,
  // What `budget.surpluses` says will be left, as this run's conversions change it. It's negative
  // for a lack.
  surplus: i128,
}

pub type Treasury {
  purses: Map<Currency, Purse>,
  // Expected money that isn't late, and that nothing counts on yet, soonest first.
  unclaimed: List<Inflow> = [],
  // What to convert from one currency to another. It's added up so that each pair gets one order.
  conversions: Map<(Currency, Currency), Money> = Map(),
}

pub fn Treasury.new(desk: Desk, expected: [Inflow], needs: [Need]) -> Treasury {
  var treasury = Treasury { purses: Map() }
  for currency, surplus in budget.surpluses(desk, expected, needs) {
    treasury.purses[currency] = Purse { surplus }
  }

  // Late money is still owed, so it counts toward a surplus. But no deadline may depend on it.
  for inflow in expected.sorted_by(inflow => inflow.due) {
    treasury.purse(inflow.currency).expected += inflow.amount
    if inflow.due >= desk.market.today { treasury.unclaimed.push(inflow) }
  }

  treasury
}

fn Treasury.purse(self, currency: Currency) -> edit Purse {
  @purses.get(currency) else panic("every currency in use was checked to have a rate")
}

pub fn Treasury.spare(self, desk: Desk, currency: Currency) -> Money {
  narrow(max(desk.spendable(currency) - @purse(currency).kept, 0))
}

// Returns the spare cash that the currency's own purchases won't need.
fn Treasury.unneeded(self, desk: Desk, currency: Currency) -> Money {
  // Most currencies have no surplus, and working out what's spare goes through every order.
  if @purse(currency).surplus <= 0 { return 0 }
  @within_surplus(currency, @spare(desk, currency))
}

fn Treasury.within_surplus(self, currency: Currency, amount: i128) -> Money {
  narrow(min(amount, max(@purse(currency).surplus, 0)))
}

// Returns what the currency's purchases will lack, once all of its own money has come.
fn Treasury.lacking(self, currency: Currency) -> i128 { max(-@purse(currency).surplus, 0) }

// Returns all the money that's still to come, and the cash that could be converted, in `to`.
pub fn Treasury.to_come(self, desk: Desk, to: Currency) -> i128 {
  var total: i128 = @could_raise(desk, to)
  for from, purse in @purses {
    total += desk.market.exchanged(narrow(purse.expected), from, to, :floor)
  }

  total
}

// Returns the money that's expected by a deadline, and that nothing counts on yet.
pub fn Treasury.due_by(self, currency: Currency, deadline: Deadline) -> i128 {
  @unclaimed.sum(inflow => {
    is_counted = inflow.currency == currency and inflow.comes_by(deadline)
    if is_counted { i128(inflow.amount) } else { 0 }
  })
}

// Sets aside up to `amount` of the spare cash, and returns how much that was.
pub fn Treasury.keep(edit self, desk: Desk, currency: Currency, amount: Money) -> Money {
  kept = min(@spare(desk, currency), amount)
  @purse(currency).kept += kept
  kept
}

// Gives back what was budgeted for the rest of a purchase, once that won't be bought.
pub fn Treasury.expect_to_save(edit self, currency: Currency, amount: Money) {
  @purse(currency).surplus += amount
}

// Claims up to `amount` of the money that's expected by a deadline, and returns how much that was.
pub fn Treasury.count_on(
  edit self,
  currency: Currency,
  amount: Money,
  deadline: Deadline,
) -> Money {
  var missing = amount
  for edit inflow in @unclaimed {
    if missing == 0 or inflow.due > deadline.day() { break }
    if inflow.currency != currency or not inflow.comes_by(deadline) { continue }
    claimed = min(inflow.amount, missing)
    inflow.amount -= claimed
    missing -= claimed
  }

  amount - missing
}

// Takes the francs that pensions need out of the money to come. Each pay day has the last francs
// that are owed before it, which leaves the earlier ones for cutoffs. What those, the cash in hand
// and the francs just `raised` don't cover will be kept from the first that come.
pub fn Treasury.leave_for_pensions(edit self, desk: Desk, raised: Money) {
  last = desk.schedule.pay_days.last() else return
  var done: i128 = 0, claimed: i128 = 0
  for pay_day in desk.schedule.pay_days {
    claimed += @count_on_last_owed(narrow(pay_day.paid - done), pay_day.date)
    done = pay_day.paid
  }

  missing = narrow(max(done - claimed - max(desk.above_reserve(francs), 0) - raised, 0))
  claimed += @count_on(francs, missing, :end_of(max(last.date, desk.conversion_settles())))
  @purse(francs).expected -= claimed
}

// Claims up to `amount` of the francs that are owed before a day, and returns how much that was.
fn Treasury.count_on_last_owed(edit self, amount: Money, pay_day: Date) -> Money {
  var missing = amount
  for edit inflow in reverse @unclaimed {
    if not inflow.is_owed or inflow.currency != francs or inflow.due >= pay_day { continue }
    claimed = min(inflow.amount, missing)
    inflow.amount -= claimed
    missing -= claimed
  }

  amount - missing
}
