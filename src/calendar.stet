// Business days, and the days on which an asset can be ordered, dealt and paid for.

part proofs/calendar

import time { Date, YearMonth, epoch_day }
import ./dealing_rules {
  is_days_after, is_dealing_day, is_in_time, is_open_on, last_open_day, moves_to, open_days_before,
  open_days_between,
}
import ./problem { Problem }

pub type BusinessDays = u16

pub type Dealing =
  // It deals on every business day, on the day of the order.
  | daily
  // It deals on this day of each month, where 31 means the last. An order has to be in by the
  // cutoff, which is `notice` business days earlier.
  | monthly(day: time.Day, notice: BusinessDays)

pub data Calendar {
  // The weekdays on which nothing deals or settles.
  holidays: List<Date> = [],
  // How many business days before its cutoff a monthly fund's order may go out. With 0, a batch
  // that fails to run on the day of the cutoff costs a month.
  lead_days: BusinessDays = 2,
}

// A chance to trade an asset. Orders go out on the business days from `opens` through `cutoff`.
pub data Window { opens: Date, cutoff: Date, deals: Date }

pub fn Calendar.is_business_day(self, date: Date) -> Bool {
  claim result == is_open_on(self, date)

  date.weekday() <= 5 and not @holidays.has(date)
}

pub fn Calendar.days_after(self, date: Date, count: BusinessDays) -> Date {
  claim if succeeds and is_open_on(self, date) { is_days_after(self, date, count, result) }

  var later = date
  for done in 0..count {
    invariant if is_open_on(self, date) { is_days_after(self, date, done, later) }

    later = @roll(step(later, 1), 1)
  }

  later
}

pub fn Calendar.days_before(self, date: Date, count: BusinessDays) -> Date {
  claim if succeeds { open_days_between(self, result, date) == count }

  var earlier = date
  for done in 0..count {
    invariant open_days_between(self, earlier, date) == done

    earlier = @roll(step(earlier, -1), -1)
    proof open_day_counts(self, earlier)
  }

  earlier
}

// Returns the day on which a pension is paid: its due date, or the last business day before that.
pub fn Calendar.pay_day(self, due: Date) -> Date {
  claim if succeeds { epoch_day(result) == last_open_day(self, epoch_day(due)) }

  @roll(due, -1)
}

// Returns the first window whose cutoff hasn't passed.
pub fn Calendar.next_window(self, dealing: Dealing, today: Date) -> Window {
  claim if succeeds { is_open_on(self, result.deals) }
  claim if succeeds and is_open_on(self, today) and result.opens <= today {
    is_in_time(self, dealing, today, result.deals)
  }

  first = @roll(today, 1)
  :monthly(day, notice) = dealing else return Window { opens: first, cutoff: first, deals: first }

  earliest = @days_after(first, notice)
  var month = earliest.year_month()
  while @dealing_day(month, day) < earliest {
    month = month.plus_months(1) else fail Problem.date_out_of_range
  }

  deals = @dealing_day(month, day)
  cutoff = @days_before(deals, notice)
  opens = @days_before(cutoff, @lead_days)
  proof later_counts_more(self, earliest, deals)
  proof later_counts_more(self, opens, today)
  Window { opens, cutoff, deals }
}

// Returns the first day, from today on, on which an order may go out.
pub fn Calendar.next_order_day(self, dealing: Dealing, today: Date) -> Date {
  opens = @next_window(dealing, today).opens
  if opens > today { opens } else { @roll(today, 1) }
}

// A closed day moves to the next business day, or back if that would leave the month. Markets call
// this "modified following".
fn Calendar.dealing_day(self, month: YearMonth, day: time.Day) -> Date {
  claim if succeeds {
    is_open_on(self, result) and is_dealing_day(self, day, result)
  }

  named = month.first_day().with_day(day)
  following = @roll(named, 1)
  if following.year_month() == month { following } else { @roll(named, -1) }
}

// Returns the date if it's a business day, or else the nearest one in that direction.
fn Calendar.roll(self, date: Date, direction: Int) -> Date {
  proved require direction == 1 or direction == -1
  claim if succeeds {
    is_open_on(self, result) and passes_no_open_day(self, date, direction, result)
  }

  claim if succeeds and is_open_on(self, date) { result == date }
  claim if succeeds and direction == -1 {
    epoch_day(result) == last_open_day(self, epoch_day(date))
  }

  var rolled = date
  while not @is_business_day(rolled) {
    invariant passes_no_open_day(self, date, direction, rolled)
    invariant if direction == -1 {
      last_open_day(self, epoch_day(rolled)) == last_open_day(self, epoch_day(date))
    }

    proof time.epoch_day_round_trip(rolled)
    rolled = step(rolled, direction)
  }

  rolled
}

fn step(date: Date, direction: Int) -> Date {
  claim if succeeds { epoch_day(result) == epoch_day(date) + direction }

  date.plus_days(direction) else fail Problem.date_out_of_range
}
