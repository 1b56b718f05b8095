// Shares out the settled cash, when there isn't enough for every purchase.

import time { Date }
import ./desk { Desk }
import ./money { Money }
import ./position { Position }

// A purchase that's still to be made.
data Need {
  position: Position,
  cost: Money,
  cost_in_francs: Int,
  // A monthly fund's next cutoff.
  cutoff: Date?,
}

pub fn spend(edit desk: Desk) {
  for need in needs_by_urgency(desk) { desk.buy(need.position.id) }
}

// Monthly funds come first, by cutoff, since one that misses its turn waits a month. Otherwise the
// largest gap comes first.
fn needs_by_urgency(desk: Desk) -> List<Need> {
  var needs = List<Need>()
  for id, asset in desk.mandate.assets {
    position = desk.position(id)
    cost = position.max_cost(position.units_to_buy())
    if cost == 0 { continue }

    window = desk.mandate.calendar.next_window(asset.dealing, desk.market.today)
    cutoff: Date? = if asset.dealing is :daily { none } else { window.cutoff }
    cost_in_francs = desk.market.in_francs(cost, asset.currency)
    needs.push(Need { position, cost, cost_in_francs, cutoff })
  }

  needs.sort_by(
    need => (need.cutoff is none, need.cutoff else desk.market.today, -need.cost_in_francs)
  )
  needs
}
