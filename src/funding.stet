// Shares out the settled cash, when there isn't enough for every purchase.

import time { Date }
import ./desk { Desk }
import ./money { Money, narrow }
import ./position { Position }
import ./problem { Problem }
import ./treasury { Treasury }

// A purchase that's still to be made.
data Need {
  position: Position,
  cost: Money,
  cost_in_francs: Int,
  // A monthly fund's next cutoff.
  cutoff: Date?,
}

pub fn spend(edit desk: Desk) {
  needs = needs_by_urgency(desk)
  var cash = Treasury.new(desk)
  for need in needs { cash.expect_to_pay(need.position.asset.currency, need.cost) }

  cover_shortfalls(edit desk, edit cash)
  for need in needs { fund(edit desk, edit cash, need) }
  if needs.is_empty() { cash.bring_home(desk) }
  cash.release_conversions(edit desk, desk.mandate.min_conversion)
}

// A currency that can't meet its commitments has the first call on the others. Francs come first,
// since theirs include the pension reserve.
fn cover_shortfalls(edit desk: Desk, edit cash: Treasury) {
  today = desk.market.today
  arrival = desk.mandate.calendar.days_after(today, desk.mandate.conversion_days)
  for currency in desk.market.currencies() {
    shortfall = narrow(max(-desk.spendable(currency), 0))
    cash.raise_urgently(desk, currency, shortfall - cash.count_on(currency, shortfall, arrival))
  }

  cash.release_conversions(edit desk, minimum: 0)
}

// Buys what it can today, and then provides for the rest before any less urgent need is served.
fn fund(edit desk: Desk, edit cash: Treasury, need: Need) {
  currency = need.position.asset.currency
  before = desk.spendable(currency)
  desk.buy(need.position.id, cash.kept(currency))
  var missing = need.cost - narrow(before - desk.spendable(currency))
  if need.cutoff is some(cutoff) {
    // Money that's due on the cutoff itself may come after that day's run.
    eve = cutoff.plus_days(-1) else fail Problem.date_out_of_range
    missing -= cash.count_on(currency, missing, eve)

    // Cash that can never reach the smallest order would hold up the other purchases for ever.
    if cash.expects_more or need.position.units_within(cash.spare(desk, currency)) > 0 {
      missing -= cash.keep(desk, currency, missing)
    }
  }

  cash.raise(desk, currency, missing)
}

// Monthly funds come first, by cutoff, since one that misses its turn waits a month. Otherwise the
// largest gap comes first.
fn needs_by_urgency(desk: Desk) -> List<Need> {
  var needs = List<Need>()
  for id, asset in desk.mandate.assets {
    position = desk.position(id)
    cost = position.max_cost(position.units_to_buy())
    if cost == 0 { continue }

    window = desk.mandate.calendar.next_window(asset.dealing, desk.market.today)
    cutoff: Date? = if asset.dealing is :daily { none } else { window.cutoff }
    cost_in_francs = desk.market.in_francs(cost, asset.currency)
    needs.push(Need { position, cost, cost_in_francs, cutoff })
  }

  needs.sort_by(
    need => (need.cutoff is none, need.cutoff else desk.market.today, -need.cost_in_francs)
  )
  needs
}
