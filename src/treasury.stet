// Keeps track, during one run, of which cash is spoken for and which currencies have too much.

import time { Date }
import ./desk { Desk }
import ./inflows { Inflow }
import ./money { Currency, Money, francs, narrow }
import ./problem { Problem }

type Purse {
  // Settled cash that this run has set aside, though no order has committed it yet.
  kept: i128 = 0,
  // The money that's still to come, late or not, and that no pension needs.
  expected: i128 = 0,
  // What will be left after every sale, purchase and pension in view. It's negative for a lack.
  surplus: i128,
}

pub type Treasury {
  purses: Map<Currency, Purse>,
  // Expected money that isn't late, and that nothing counts on yet, soonest first.
  unclaimed: List<Inflow> = [],
  // What to convert from one currency to another. It's added up so that each pair gets one order.
  conversions: Map<(Currency, Currency), Money> = Map(),
}

pub fn Treasury.new(desk: Desk, expected: [Inflow]) -> Treasury {
  var treasury = Treasury { purses: Map() }
  for currency in desk.market.currencies() {
    treasury.purses[currency] = Purse { surplus: desk.after_pensions(currency) }
  }

  // Late money is still owed, so it counts toward a surplus. But no deadline may depend on it.
  for inflow in expected.sorted_by(inflow => inflow.due) {
    treasury.purse(inflow.currency).expected += inflow.amount
    treasury.purse(inflow.currency).surplus += inflow.amount
    if inflow.due >= desk.market.today { treasury.unclaimed.push(inflow) }
  }

  treasury
}

fn Treasury.purse(self, currency: Currency) -> edit Purse {
  @purses.get(currency) else panic("every currency in use was checked to have a rate")
}

pub fn Treasury.spare(self, desk: Desk, currency: Currency) -> Money {
  narrow(max(desk.spendable(currency) - @purse(currency).kept, 0))
}

// Returns the spare cash that the currency's own purchases won't need.
fn Treasury.unneeded(self, desk: Desk, currency: Currency) -> Money {
  @within_surplus(currency, @spare(desk, currency))
}

fn Treasury.within_surplus(self, currency: Currency, amount: i128) -> Money {
  narrow(min(amount, max(@purse(currency).surplus, 0)))
}

// Returns what the currency's purchases will lack, once all of its own money has come.
fn Treasury.lacking(self, currency: Currency) -> i128 { max(-@purse(currency).surplus, 0) }

// Returns all the money that's still to come, and the cash that could be converted, in `to`.
pub fn Treasury.to_come(self, desk: Desk, to: Currency) -> i128 {
  var total: i128 = @convertible(desk, to, from => @unneeded(desk, from))
  for from, purse in @purses {
    total += desk.market.exchanged(narrow(purse.expected), from, to, :floor)
  }

  total
}

// Returns the money that's expected by a deadline, and that nothing counts on yet.
pub fn Treasury.due_by(self, currency: Currency, deadline: Date, to_convert: Bool = false) -> i128 {
  @unclaimed.sum(inflow => {
    is_counted = inflow.currency == currency and inflow.comes_by(deadline, to_convert)
    if is_counted { i128(inflow.amount) } else { 0 }
  })
}

// Returns what could be converted by a deadline, from the cash in hand and what's due until then.
pub fn Treasury.convertible_by(self, desk: Desk, to: Currency, deadline: Date) -> Money {
  @convertible(desk, to, from => {
    @within_surplus(from, @spare(desk, from) + @due_by(from, deadline, to_convert: true))
  })
}

// Returns what `raise` could bring in, by conversions that are large enough to be released.
fn Treasury.convertible(
  self,
  desk: Desk,
  to: Currency,
  available: fn(Currency) -> Money fails Problem,
) -> Money {
  market = desk.market
  var lacking = narrow(@lacking(to)), total = 0
  for from in market.currencies() {
    if from == to or lacking == 0 { continue }
    sold = min(available(from), market.needed_for(lacking, to, from))
    if market.is_dust(sold, from, to) { continue }

    bought = min(market.exchanged(sold, from, to, :floor), lacking)
    lacking -= bought
    planned = @conversions.get((from, to)) else 0
    if market.in_francs(planned + sold, from) >= desk.mandate.min_conversion { total += bought }
  }

  total
}

// Sets aside up to `amount` of the spare cash, and returns how much that was.
pub fn Treasury.keep(edit self, desk: Desk, currency: Currency, amount: Money) -> Money {
  kept = min(@spare(desk, currency), amount)
  @purse(currency).kept += kept
  kept
}

pub fn Treasury.expect_to_pay(edit self, currency: Currency, amount: Money) {
  @purse(currency).surplus -= amount
}

pub fn Treasury.expect_to_save(edit self, currency: Currency, amount: Money) {
  @purse(currency).surplus += amount
}

// Claims up to `amount` of the money that's expected by a deadline, and returns how much that was.
pub fn Treasury.count_on(
  edit self,
  currency: Currency,
  amount: Money,
  deadline: Date,
  to_convert: Bool = false,
) -> Money {
  var missing = amount
  for edit inflow in @unclaimed {
    if missing == 0 or inflow.due > deadline { break }
    if inflow.currency != currency or not inflow.comes_by(deadline, to_convert) { continue }
    claimed = min(inflow.amount, missing)
    inflow.amount -= claimed
    missing -= claimed
  }

  amount - missing
}

// Takes the francs that pensions need out of the money to come. Each pay day has the last francs
// that are owed before it, which leaves the earlier ones for cutoffs. What those, the cash in hand
// and the francs just `raised` don't cover will be kept from the first that come.
pub fn Treasury.leave_for_pensions(edit self, desk: Desk, raised: Money) {
  last = desk.schedule.pay_days.last() else return
  var done: i128 = 0, claimed: i128 = 0
  for pay_day in desk.schedule.pay_days {
    claimed += @count_on_last_owed(narrow(pay_day.paid - done), pay_day.date)
    done = pay_day.paid
  }

  missing = narrow(max(done - claimed - max(desk.above_reserve(francs), 0) - raised, 0))
  claimed += @count_on(francs, missing, max(last.date, desk.conversion_settles()))
  @purse(francs).expected -= claimed
}

// Claims up to `amount` of the francs that are owed before a day, and returns how much that was.
fn Treasury.count_on_last_owed(edit self, amount: Money, pay_day: Date) -> Money {
  var missing = amount
  for edit inflow in reverse @unclaimed {
    if not inflow.is_owed or inflow.currency != francs or inflow.due >= pay_day { continue }
    claimed = min(inflow.amount, missing)
    inflow.amount -= claimed
    missing -= claimed
  }

  amount - missing
}

// Plans conversions toward a purchase. They only move a surplus to a currency that will lack it, so
// that no money has to be changed back.
pub fn Treasury.raise(edit self, desk: Desk, to: Currency, amount: Money) {
  _ = @draw(desk, to, narrow(min(amount, @lacking(to))), only_surplus: true)
}

// Does as `raise` does, and for the rest counts on money that can be converted by a deadline.
pub fn Treasury.raise_by(edit self, desk: Desk, to: Currency, amount: Money, deadline: Date) {
  market = desk.market
  var missing = @draw(desk, to, narrow(min(amount, @lacking(to))), only_surplus: true)
  for from in market.currencies() {
    if from == to or missing == 0 { continue }
    wanted = @within_surplus(from, market.needed_for(missing, to, from))
    counted = @count_on(from, wanted, deadline, to_convert: true)
    missing -= min(market.exchanged(counted, from, to, :floor), missing)
  }
}

// Plans conversions for something that can't wait, even from cash that purchases were to use.
pub fn Treasury.raise_urgently(edit self, desk: Desk, to: Currency, amount: Money) {
  missing = @draw(desk, to, amount, only_surplus: true)
  _ = @draw(desk, to, missing, only_surplus: false)
}

// Plans to convert to francs all the foreign cash that no purchase needs.
pub fn Treasury.bring_home(edit self, desk: Desk) {
  for from in desk.market.currencies() {
    if from != francs { _ = @plan(desk, from, francs, @unneeded(desk, from)) }
  }
}

// Returns what the planned conversions should bring in a currency.
pub fn Treasury.planned_into(self, desk: Desk, currency: Currency) -> Money {
  var total: i128 = 0
  for (from, to), amount in @conversions {
    if to == currency { total += desk.market.exchanged(amount, from, to, :floor) }
  }

  narrow(total)
}

// Releases the planned conversions that are worth at least `minimum` Rappen, and drops the others.
pub fn Treasury.release_conversions(edit self, edit desk: Desk, minimum: Money) {
  for (from, to), amount in replace(edit @conversions, Map()) {
    @purse(from).kept -= amount
    if desk.market.in_francs(amount, from) >= minimum {
      desk.convert(from, to, amount)
    } else {
      @purse(from).surplus += amount
      @purse(to).surplus -= desk.market.exchanged(amount, from, to, :floor)
    }
  }
}

// Returns how much of the amount the other currencies couldn't supply.
fn Treasury.draw(edit self, desk: Desk, to: Currency, amount: Money, only_surplus: Bool) -> Money {
  var missing = amount
  for from in desk.market.currencies() {
    if from == to or missing == 0 { continue }
    available = if only_surplus { @unneeded(desk, from) } else { @spare(desk, from) }
    sold = min(available, desk.market.needed_for(missing, to, from))
    missing -= min(@plan(desk, from, to, sold), missing)
  }

  missing
}

// Returns what the conversion should bring. Dust stays where it is.
fn Treasury.plan(edit self, desk: Desk, from: Currency, to: Currency, sold: Money) -> Money {
  if desk.market.is_dust(sold, from, to) { return 0 }

  bought = desk.market.exchanged(sold, from, to, :floor)
  @conversions.get_or_insert((from, to), 0) += sold
  @purse(from).kept += sold
  @purse(from).surplus -= sold
  @purse(to).surplus += bought
  bought
}
