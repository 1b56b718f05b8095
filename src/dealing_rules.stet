// The terms in which the rule on dealing days is claimed. Like rules.stet, it calls none of the
// code that it judges.

import time { Date, date_of_epoch_day, epoch_day }
import ./calendar { Calendar, Dealing }
import ./mandate { Mandate }
import ./order { Order }

pub spec fn is_open_on(calendar: Calendar, date: Date) -> Bool {
  opaque
  time.weekday_of(date) <= 5 and not calendar.holidays.has(date)
}

// The `epoch_day` of the first date there is.
const first_day = -719_528

pub spec fn open_days_before(calendar: Calendar, day: Int) -> Int {
  decreases day - first_day

  if day <= first_day { return 0 }
  open_days_before(calendar, day - 1)
    + if is_open_on(calendar, date_of_epoch_day(day - 1)) { 1 } else { 0 }
}

// The business days from one date up to another, counting the first and not the second.
pub spec fn open_days_between(calendar: Calendar, from: Date, to: Date) -> Int {
  open_days_before(calendar, epoch_day(to)) - open_days_before(calendar, epoch_day(from))
}

// The last business day through this one. Both are counted as `epoch_day` does.
pub spec fn last_open_day(calendar: Calendar, day: Int) -> Int {
  decreases day - first_day
  claim result <= day

  if day <= first_day or is_open_on(calendar, date_of_epoch_day(day)) { return day }
  last_open_day(calendar, day - 1)
}

// `to` is the business day that comes `count` business days after `from`.
pub spec fn is_days_after(calendar: Calendar, from: Date, count: Int, to: Date) -> Bool {
  from <= to and is_open_on(calendar, to) and open_days_between(calendar, from, to) == count
}

// A fund that deals on this day of each month, or the last if the month is shorter, deals on
// `date`.
pub spec fn is_dealing_day(calendar: Calendar, day: Int, date: Date) -> Bool {
  any named: Date {
    named.day == min(day, time.month_length(named.year, named.month))
      and moves_to(calendar, named, date)
  }
}

// `date` is the first business day from `named` on in its month, or if there's none, the last
// before it.
pub spec fn moves_to(calendar: Calendar, named: Date, date: Date) -> Bool {
  is_open_on(calendar, date)
    and if named <= date {
      in_same_month(named, date)
        and every other: Date { not (named <= other < date and is_open_on(calendar, other)) }
    } else {
      every other: Date {
        if date < other and (other < named or in_same_month(named, other)) {
          not is_open_on(calendar, other)
        }
      }
    }
}

spec fn in_same_month(a: Date, b: Date) -> Bool { a.year == b.year and a.month == b.month }

// An order that goes out today can deal on `deals`. For a monthly fund, it gives the whole notice,
// and is no more than the lead days early.
pub spec fn is_in_time(calendar: Calendar, dealing: Dealing, today: Date, deals: Date) -> Bool {
  is_open_on(calendar, today) and match dealing {
    :daily => deals == today
    :monthly(day, notice) => is_dealing_day(calendar, day, deals)
      and today <= deals
      and notice <= open_days_between(calendar, today, deals) <= notice + calendar.lead_days
  }
}

// The order may go out today, and has the dealing and settlement days that its terms give it.
pub spec fn is_timely(mandate: Mandate, today: Date, order: Order) -> Bool {
  opaque
  calendar = mandate.calendar
  match order.trade {
    :convert(_, _, _) => is_in_time(calendar, :daily, today, order.deals)
      and is_days_after(calendar, order.deals, mandate.conversion_days, order.settles)
    :sell(id, _) | :buy(id, _, _, _) => mandate.assets.get(id) is some(asset)
      and is_in_time(calendar, asset.dealing, today, order.deals)
      and is_days_after(calendar, order.deals, asset.settlement_days, order.settles)
  }
}
