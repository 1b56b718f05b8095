import ./samples { day }

fn easter() -> Calendar { Calendar { holidays: [day(3, 29), day(3, 26)] } }

test "counting business days skips weekends and holidays" {
  expect easter().days_after(day(3, 24), 0) == day(3, 24)
  expect easter().days_after(day(3, 24), 2) == day(3, 30)
}

test "a pension that's due on a closed day is paid on the business day before" {
  expect easter().pay_day(day(3, each(25, 26, 27, 28, 29))) == day(3, 25)
  expect easter().pay_day(day(3, 30)) == day(3, 30)
}

test "a daily asset deals today, or on the next business day" {
  expect easter().next_window(:daily, day(3, 25)).deals == day(3, 25)
  expect easter().next_window(:daily, day(3, 26)).opens == day(3, 30)
}

test "a monthly window lasts through its cutoff, and then the next month's follows" {
  dealing = Dealing.monthly(day: 31, notice: 5)
  expect easter().next_window(dealing, day(3, each(1, 18, 22)))
    == Window { opens: day(3, 18), cutoff: day(3, 22), deals: day(3, 31) }

  expect easter().next_window(dealing, day(3, 23))
    == Window { opens: day(4, 21), cutoff: day(4, 23), deals: day(4, 30) }
}

test "a closed dealing day moves forward, but stays in its month" {
  expect easter().next_window(:monthly(day: 26, notice: 0), day(3, 27)).deals == day(3, 30)
  expect easter().next_window(:monthly(day: 31, notice: 0), day(2, 1)).deals == day(2, 26)
}

test "notice can be longer than a month" {
  window = Calendar {}.next_window(:monthly(day: 1, notice: 40), day(1, 4))
  expect window.cutoff == day(1, 4) and window.deals == day(3, 1)
}

test "the calendar ends with the year 9999" {
  last = try Date.of(9999, 12, 31)
  expect Calendar {}.next_window(:monthly(day: 1, notice: 0), last) fails :date_out_of_range
}

test "a window gives exactly the notice, and no earlier one was missed" (
  start: u8,
  closed: List<u8>,
  dealing_day: time.Day,
  notice: u8,
) {
  dates = day(1, 1).through(day(12, 31))
  calendar = Calendar { holidays: closed.map(offset => dates[offset]) }
  today = dates[start]
  window = calendar.next_window(:monthly(day: dealing_day, notice: notice), today)
  expect today <= window.cutoff and window.opens < window.cutoff
  expect calendar.is_business_day(window.cutoff) and calendar.is_business_day(window.deals)
  expect open_days(calendar, window.cutoff, window.deals) == Int(notice) + 1

  month_before = try window.deals.year_month().plus_months(-1)
  expect open_days(calendar, today, calendar.dealing_day(month_before, dealing_day)) <= notice
}

test "an order may go out on just the days that are in time, and not too early" (
  closed: List<u8>,
  dealing_day: time.Day,
  notice: u8,
  lead_days: u8,
) {
  dates = day(1, 1).through(day(12, 31))
  calendar = Calendar { holidays: closed.map(offset => dates[offset]), lead_days: lead_days % 32 }
  open = dates.filter(date => date.weekday() < 6 and not calendar.holidays.has(date))
  var order_days = Set<Date>()
  for month in 1..=12 {
    deals = open.find_where(date => date.month == month and date.day >= dealing_day)
      else open.find_last_where(date => date.month <= month)
      else continue

    cutoff = deals - notice % 64
    for at in max(cutoff - calendar.lead_days, 0)..=cutoff { order_days.add(open[at]) }
  }

  for today in dates[..180] {
    next = calendar.next_order_day(Dealing.monthly(dealing_day, notice % 64), today)
    expect (next == today) == order_days.has(today)
  }
}

fn open_days(calendar: Calendar, first: Date, last: Date) -> Int {
  first.through(last).count(date => date.weekday() < 6 and not calendar.holidays.has(date))
}
