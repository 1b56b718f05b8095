// Keeps track, during one run, of which cash is spoken for and which currencies have too much.

import time { Date }
import ./budget
import ./desk { Desk }
import ./inflows { Deadline, Inflow }
import ./money { Currency, Money, francs, narrow }
import ./problem { Problem }
import ./survey { Need }

type Purse {
  // Settled cash that this run has set aside, though no order has committed it yet.
  kept: i128 = 0,
  // The money that's still to come, late or not, and that no pension needs.
  expected: i128 = 0,
  // What `budget.surpluses` says will be left, as this run's conversions change it. It's negative
  // for a lack.
  surplus: i128,
}

// Which of another currency's cash may be converted.
type Source =
  // All that's spare, even if its own purchases were to use it.
  | spare
  // What its own purchases won't need.
  | unneeded
  // The same, if there's enough of it for the smallest conversion.
  | convertible
  // The same, if as much as is wanted makes the conversion large enough to release.
  | releasable

pub type Treasury {
  purses: Map<Currency, Purse>,
  // Expected money that isn't late, and that nothing counts on yet, soonest first.
  unclaimed: List<Inflow> = [],
  // What to convert from one currency to another. It's added up so that each pair gets one order.
  conversions: Map<(Currency, Currency), Money> = Map(),
}

pub fn Treasury.new(desk: Desk, expected: [Inflow], needs: [Need]) -> Treasury {
  var treasury = Treasury { purses: Map() }
  for currency, surplus in budget.surpluses(desk, expected, needs) {
    treasury.purses[currency] = Purse { surplus }
  }

  // Late money is still owed, so it counts toward a surplus. But no deadline may depend on it.
  for inflow in expected.sorted_by(inflow => inflow.due) {
    treasury.purse(inflow.currency).expected += inflow.amount
    if inflow.due >= desk.market.today { treasury.unclaimed.push(inflow) }
  }

  treasury
}

fn Treasury.purse(self, currency: Currency) -> edit Purse {
  @purses.get(currency) else panic("every currency in use was checked to have a rate")
}

pub fn Treasury.spare(self, desk: Desk, currency: Currency) -> Money {
  narrow(max(desk.spendable(currency) - @purse(currency).kept, 0))
}

// Returns the spare cash that the currency's own purchases won't need.
fn Treasury.unneeded(self, desk: Desk, currency: Currency) -> Money {
  // Most currencies have no surplus, and working out what's spare goes through every order.
  if @purse(currency).surplus <= 0 { return 0 }
  @within_surplus(currency, @spare(desk, currency))
}

fn Treasury.within_surplus(self, currency: Currency, amount: i128) -> Money {
  narrow(min(amount, max(@purse(currency).surplus, 0)))
}

// Returns what the currency's purchases will lack, once all of its own money has come.
fn Treasury.lacking(self, currency: Currency) -> i128 { max(-@purse(currency).surplus, 0) }

// Returns all the money that's still to come, and the cash that could be converted, in `to`.
pub fn Treasury.to_come(self, desk: Desk, to: Currency) -> i128 {
  var total: i128 = @convertible(desk, to, from => @unneeded(desk, from))
  for from, purse in @purses {
    total += desk.market.exchanged(narrow(purse.expected), from, to, :floor)
  }

  total
}

// Returns the money that's expected by a deadline, and that nothing counts on yet.
pub fn Treasury.due_by(self, currency: Currency, deadline: Deadline) -> i128 {
  @unclaimed.sum(inflow => {
    is_counted = inflow.currency == currency and inflow.comes_by(deadline)
    if is_counted { i128(inflow.amount) } else { 0 }
  })
}

// Returns what could be converted by a deadline, from the cash in hand and what's due until then.
pub fn Treasury.convertible_by(self, desk: Desk, to: Currency, deadline: Date) -> Money {
  // Counting on a little money to come may leave too small a conversion for the cash in hand.
  in_hand = @convertible(desk, to, from => @unneeded(desk, from))
  max(in_hand, @convertible(desk, to, from => @unneeded_by(desk, from, deadline)))
}

fn Treasury.unneeded_by(self, desk: Desk, currency: Currency, deadline: Date) -> Money {
  @within_surplus(currency, @spare(desk, currency) + @due_by(currency, :run_on(deadline)))
}

// Returns what `raise` could bring in, by conversions that are large enough to be released.
fn Treasury.convertible(
  self,
  desk: Desk,
  to: Currency,
  available: fn(Currency) -> Money fails Problem,
) -> Money {
  market = desk.market
  var lacking = narrow(@lacking(to)), total = 0
  for from in market.currencies() {
    if from == to or lacking == 0 { continue }
    sold = min(available(from), market.needed_for(lacking, to, from))
    if market.is_dust(sold, from, to) or @is_too_small(desk, from, to, sold) { continue }

    bought = min(market.exchanged(sold, from, to, :floor), lacking)
    lacking -= bought
    total += bought
  }

  total
}

// Returns whether a conversion would be less than the smallest, with `more` added to what's
// planned.
fn Treasury.is_too_small(self, desk: Desk, from: Currency, to: Currency, more: Money) -> Bool {
  planned = @conversions.get((from, to)) else 0
  desk.market.in_francs(planned + more, from) < desk.mandate.min_conversion
}

// Sets aside up to `amount` of the spare cash, and returns how much that was.
pub fn Treasury.keep(edit self, desk: Desk, currency: Currency, amount: Money) -> Money {
  kept = min(@spare(desk, currency), amount)
  @purse(currency).kept += kept
  kept
}

// Gives back what was budgeted for the rest of a purchase, once that won't be bought.
pub fn Treasury.expect_to_save(edit self, currency: Currency, amount: Money) {
  @purse(currency).surplus += amount
}

// Claims up to `amount` of the money that's expected by a deadline, and returns how much that was.
pub fn Treasury.count_on(
  edit self,
  currency: Currency,
  amount: Money,
  deadline: Deadline,
) -> Money {
  var missing = amount
  for edit inflow in @unclaimed {
    if missing == 0 or inflow.due > deadline.day() { break }
    if inflow.currency != currency or not inflow.comes_by(deadline) { continue }
    claimed = min(inflow.amount, missing)
    inflow.amount -= claimed
    missing -= claimed
  }

  amount - missing
}

// Takes the francs that pensions need out of the money to come. Each pay day has the last francs
// that are owed before it, which leaves the earlier ones for cutoffs. What those, the cash in hand
// and the francs just `raised` don't cover will be kept from the first that come.
pub fn Treasury.leave_for_pensions(edit self, desk: Desk, raised: Money) {
  last = desk.schedule.pay_days.last() else return
  var done: i128 = 0, claimed: i128 = 0
  for pay_day in desk.schedule.pay_days {
    claimed += @count_on_last_owed(narrow(pay_day.paid - done), pay_day.date)
    done = pay_day.paid
  }

  missing = narrow(max(done - claimed - max(desk.above_reserve(francs), 0) - raised, 0))
  claimed += @count_on(francs, missing, :end_of(max(last.date, desk.conversion_settles())))
  @purse(francs).expected -= claimed
}

// Claims up to `amount` of the francs that are owed before a day, and returns how much that was.
fn Treasury.count_on_last_owed(edit self, amount: Money, pay_day: Date) -> Money {
  var missing = amount
  for edit inflow in reverse @unclaimed {
    if not inflow.is_owed or inflow.currency != francs or inflow.due >= pay_day { continue }
    claimed = min(inflow.amount, missing)
    inflow.amount -= claimed
    missing -= claimed
  }

  amount - missing
}

// Plans conversions toward a purchase. They only move a surplus to a currency that will lack it, so
// that no money has to be changed back. Cash that's too small to convert is held for what the rest
// can't supply, since more may join it.
pub fn Treasury.raise(edit self, desk: Desk, to: Currency, amount: Money) {
  missing = @draw(desk, to, narrow(min(amount, @lacking(to))), :convertible)
  _ = @draw(desk, to, missing, :unneeded)
}

// Does as `raise` does, and for the rest counts on money that can be converted by a deadline.
pub fn Treasury.raise_by(edit self, desk: Desk, to: Currency, amount: Money, deadline: Date) {
  market = desk.market
  var missing = @draw(desk, to, narrow(min(amount, @lacking(to))), :convertible)
  if missing == 0 { return }

  // A currency that will have too little for a conversion even by then comes last.
  others = market.currencies().filter(from => from != to)
  too_small =
    others.filter(from => @is_too_small(desk, from, to, @unneeded_by(desk, from, deadline)))
  for from in others.filter(from => not too_small.has(from)) + too_small {
    if missing > 0 { missing -= @supply(desk, from, to, missing, :unneeded) }
    if missing == 0 { break }
    wanted = @within_surplus(from, market.needed_for(missing, to, from))
    counted = @count_on(from, wanted, :run_on(deadline))
    missing -= min(market.exchanged(counted, from, to, :floor), missing)
  }
}

// Plans conversions for something that can't wait, even from cash that purchases were to use.
pub fn Treasury.raise_urgently(edit self, desk: Desk, to: Currency, amount: Money) {
  missing = @draw(desk, to, amount, :unneeded)
  _ = @draw(desk, to, missing, :spare)
}

// Plans to convert to francs all the foreign cash that no purchase needs.
pub fn Treasury.bring_home(edit self, desk: Desk) {
  for from in desk.market.currencies() {
    if from != francs { _ = @plan(desk, from, francs, @unneeded(desk, from)) }
  }
}

// Returns what the planned conversions should bring in a currency.
pub fn Treasury.planned_into(self, desk: Desk, currency: Currency) -> Money {
  var total: i128 = 0
  for (from, to), amount in @conversions {
    if to == currency { total += desk.market.exchanged(amount, from, to, :floor) }
  }

  narrow(total)
}

// Releases the planned conversions, however small.
pub fn Treasury.release_conversions(edit self, edit desk: Desk) {
  for (from, to), amount in replace(edit @conversions, Map()) {
    @purse(from).kept -= amount
    desk.convert(from, to, amount)
  }
}

// Drops the planned conversions that are less than the smallest. A currency may have had too little
// left after other purchases, so what they were to bring is drawn from any that can still supply
// it.
pub fn Treasury.drop_small_conversions(edit self, desk: Desk) {
  var unsold = List<(Currency, Money)>()
  for (from, to) in @conversions.keys() {
    if not @is_too_small(desk, from, to, 0) { continue }
    amount = replace(edit @conversions[(from, to)], 0)
    unsold.push((from, amount))
    bought = desk.market.exchanged(amount, from, to, :floor)
    @purse(to).surplus -= bought
    _ = @draw(desk, to, narrow(min(bought, @lacking(to))), :releasable)
  }

  // Until now it stayed held, so that no less urgent purchase could draw on it.
  for (from, amount) in unsold {
    @purse(from).kept -= amount
    @purse(from).surplus += amount
  }
}

// Returns how much of the amount the other currencies couldn't supply.
fn Treasury.draw(edit self, desk: Desk, to: Currency, amount: Money, source: Source) -> Money {
  var missing = amount
  for from in desk.market.currencies() {
    if from != to and missing > 0 { missing -= @supply(desk, from, to, missing, source) }
  }

  missing
}

// Plans a conversion toward an amount, and returns how much of that it should bring.
fn Treasury.supply(
  edit self,
  desk: Desk,
  from: Currency,
  to: Currency,
  amount: Money,
  source: Source,
) -> Money {
  available = if source is :spare { @spare(desk, from) } else { @unneeded(desk, from) }
  sold = min(available, desk.market.needed_for(amount, to, from))
  if source is :convertible and @is_too_small(desk, from, to, available) { return 0 }
  if source is :releasable and @is_too_small(desk, from, to, sold) { return 0 }
  min(@plan(desk, from, to, sold), amount)
}

// Returns what the conversion should bring. Dust stays where it is.
fn Treasury.plan(edit self, desk: Desk, from: Currency, to: Currency, sold: Money) -> Money {
  if desk.market.is_dust(sold, from, to) { return 0 }

  bought = desk.market.exchanged(sold, from, to, :floor)
  @conversions.get_or_insert((from, to), 0) += sold
  @purse(from).kept += sold
  @purse(from).surplus -= sold
  @purse(to).surplus += bought
  bought
}
