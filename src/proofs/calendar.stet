// What the calendar's proofs need to know about counting business days.

part of calendar

// Every day is closed on the way from one date to another, counting the first and not the second.
spec fn passes_no_open_day(calendar: Calendar, from: Date, direction: Int, to: Date) -> Bool {
  if direction == 1 {
    from <= to
      and open_days_between(calendar, from, to) == 0
      and every date: Date { not (from <= date < to and is_open_on(calendar, date)) }
  } else {
    to <= from
      and open_days_before(calendar, epoch_day(to) + 1)
        == open_days_before(calendar, epoch_day(from) + 1)
      and every date: Date { not (to < date <= from and is_open_on(calendar, date)) }
  }
}

proof fn open_day_counts(calendar: Calendar, date: Date) {
  require is_open_on(calendar, date)
  claim open_days_before(calendar, epoch_day(date) + 1)
    == open_days_before(calendar, epoch_day(date)) + 1

  time.epoch_day_round_trip(date)
}

proof fn later_counts_more(calendar: Calendar, from: Date, to: Date) {
  claim if from <= to { open_days_between(calendar, from, to) >= 0 }
}
