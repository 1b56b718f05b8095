// The terms in which the rules on scheduled pensions are claimed. Like rules.stet, it calls none of
// the code that it judges. A day that's an Int is counted as `epoch_day` does.

import time { Date, epoch_day }
import ./books { Pension }
import ./dealing_rules { last_open_day }
import ./mandate { Mandate }

pub spec fn pay_day_of(mandate: Mandate, pension: Pension) -> Int {
  last_open_day(mandate.calendar, epoch_day(pension.due))
}

pub spec fn is_in_view(mandate: Mandate, today: Date, pension: Pension) -> Bool {
  pension.amount > 0 and pay_day_of(mandate, pension) <= epoch_day(today) + mandate.look_ahead_days
}

pub spec fn in_view(mandate: Mandate, today: Date, pensions: [Pension]) -> Int {
  pensions.sum(pension => if is_in_view(mandate, today, pension) { pension.amount } else { 0 })
}
