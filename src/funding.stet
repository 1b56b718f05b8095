// Shares out the settled cash, when there isn't enough for every purchase.

import time { Date }
import ./agenda { Agenda }
import ./desk { Desk }
import ./inflows
import ./money { Currency, Money, francs, narrow }
import ./pacing { Pacing }
import ./plan { Plan }
import ./problem { Problem }
import ./survey { Need }
import ./treasury { Treasury }

pub fn spend(edit desk: Desk, agenda: Agenda) {
  share_out(edit desk, agenda, may_wait: true)

  // With no order or money awaited, a purchase that waited would wait for ever.
  if desk.orders.is_empty() and agenda.inflows.is_empty() {
    share_out(edit desk, agenda, may_wait: false)
  }

  avoid_stall(edit desk, agenda)
}

fn share_out(edit desk: Desk, agenda: Agenda, may_wait: Bool) {
  needs = agenda.needs
  pacing = Pacing { may_wait, spare_rappen: agenda.spare_rappen }
  var cash = Treasury.new(desk, agenda.inflows, needs)
  cover_shortfalls(desk, edit cash)
  cover_deficits(desk, edit cash, agenda)
  cash.release_conversions(edit desk)

  var deferred = List<(Currency, Money)>()
  for need in needs {
    deferred.push((need.position().asset.currency, fund(edit desk, edit cash, pacing, need)))
  }

  for (currency, amount) in deferred { cash.raise(desk, currency, amount, :purchase) }
  cash.drop_small_conversions(desk)
  cash.release_conversions(edit desk)
  if needs.all(need => need.is_optional) {
    cash.bring_home(desk)
    cash.drop_small_conversions(desk)
    cash.release_conversions(edit desk)
  }
}

// A currency that can't meet its commitments has the first call on the others. Francs come first,
// since theirs include the pension reserve.
fn cover_shortfalls(desk: Desk, edit cash: Treasury) {
  arrival = desk.conversion_settles()
  for currency in desk.market.currencies() {
    shortfall = narrow(max(-desk.above_reserve(currency), 0))
    missing = shortfall - cash.count_on(currency, shortfall, :end_of(arrival))
    cash.raise(desk, currency, with_spread(missing), :debt)
  }
}

// A deficit includes any shortfall of francs, so what's converted for that counts toward it.
fn cover_deficits(desk: Desk, edit cash: Treasury, agenda: Agenda) {
  for_shortfall = cash.planned_into(desk, francs)
  missing = max(inflows.uncovered(desk, agenda.inflows) - for_shortfall, 0)
  cash.raise(desk, francs, with_spread(missing), :debt)
  cash.leave_for_pensions(desk, raised: cash.planned_into(desk, francs) - for_shortfall)
}

// Without a hundredth extra, the dealer's spread would leave a new lack each time.
fn with_spread(amount: Money) -> Money { narrow(i128(amount) + amount.ceil_div(100)) }

// Buys what it can today, and then provides for its next order before any less urgent need is
// served. Returns the part that it can't use yet, which comes after every other purchase.
fn fund(edit desk: Desk, edit cash: Treasury, pacing: Pacing, need: Need) -> Money {
  position = need.position()
  currency = position.asset.currency
  bought = desk.buy(position.id, pacing.units(desk, cash, need.plan))
  missing = need.cost - position.max_cost(bought)

  // The rest may be within the tolerance or less than the smallest order, and never be bought.
  var rest = need.plan.after_order(bought)
  if not rest.position.needs_purchase() {
    cash.expect_to_save(currency, missing)
    return 0
  }

  today = desk.market.today
  rest.advance_to(need.cutoff else today, today, desk.orders)
  usable = min(missing, position.max_cost(rest.next_order()))
  if need.cutoff is some(cutoff) {
    return missing - provide_by(desk, edit cash, pacing, rest, usable, cutoff)
  }

  cash.raise(desk, currency, usable, :purchase)
  missing - usable
}

// Holds and converts up to `cost` for a monthly fund, if an order would then go out by its cutoff.
// Returns how much of the cost it took on.
fn provide_by(
  desk: Desk,
  edit cash: Treasury,
  pacing: Pacing,
  plan: Plan,
  cost: Money,
  cutoff: Date,
) -> Money {
  position = plan.position
  currency = position.asset.currency
  calendar = desk.mandate.calendar

  // Money that's due on the cutoff itself may come after that day's run.
  eve = cutoff.plus_days(-1) else fail Problem.date_out_of_range
  convert_by = calendar.days_before(calendar.days_before(cutoff, 1), desk.mandate.conversion_days)
  can_convert = desk.market.today <= convert_by
  var in_time = cash.due_by(currency, :end_of(eve))
  if can_convert { in_time += cash.could_raise_by(desk, currency, convert_by) }

  units = pacing.units(desk, cash, plan, arrived: in_time)
  if units == 0 { return 0 }

  is_held_back = units < position.units_within(cash.spare(desk, currency) + in_time)
  wanted = if is_held_back { position.max_cost(units) } else { cost }
  var missing = wanted - cash.count_on(currency, wanted, :end_of(eve))
  missing -= cash.keep(desk, currency, missing)
  if not can_convert { return wanted - missing }

  cash.raise(desk, currency, missing, :cutoff(convert_by))
  wanted
}

// A purchase may lack less than the smallest conversion. Once there's nothing else to wait for,
// that much is converted all the same.
fn avoid_stall(edit desk: Desk, agenda: Agenda) {
  need = agenda.stuck_need(desk) else return
  from = agenda.source_for(desk, need) else return
  to = need.position().asset.currency
  lacking = desk.market.needed_for(narrow(need.cost - desk.spendable(to)), to, from)
  smallest = desk.market.exchanged(desk.mandate.min_conversion, francs, from, :ceiling)
  desk.convert(from, to, max(lacking, smallest))
}
