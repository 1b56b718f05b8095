// Works out which pensions are in view, and what their pay days need.

import time { Date, epoch_day }
import ./books { Books, Payment, Pension }
import ./mandate { Mandate }
import ./money { Money, francs }
import ./pension_rules { is_in_view, is_pay_day, needed_for, pay_day_of }

pub data PayDay {
  date: Date,
  // All the pensions through this day.
  paid: i128,
  // The francs that are owed to the fund, aren't late and are due before this day.
  received: i128,
}

// The pensions in view, as one run sees them.
pub data Schedule {
  // The soonest is first.
  pay_days: List<PayDay>,
  total: i128,
  // The francs that have to stay in hand above the reserve, so that no pay day has a deficit.
  kept: i128,
}

// It has just the pay days in view, says what each needs, and keeps enough for them all.
pub spec fn Schedule.is_true_to(self, mandate: Mandate, today: Date, books: Books) -> Bool {
  opaque
  every entry in @pay_days {
    is_pay_day(mandate, today, books.pensions, epoch_day(entry.date))
      and entry.paid - entry.received == needed_for(mandate, today, books, epoch_day(entry.date))
      and entry.paid - entry.received <= @kept
  }
    and every pension in books.pensions {
      if is_in_view(mandate, today, pension) {
        any entry in @pay_days { epoch_day(entry.date) == pay_day_of(mandate, pension) }
      }
    }
}

pub fn Schedule.new(mandate: Mandate, today: Date, books: Books) -> Schedule {
  claim if succeeds {
    result.kept >= 0 and result.is_true_to(mandate, today, books)
  }

  payouts = in_view(mandate, today, books.pensions)
  dates = dates_of(payouts)
  var pay_days = List<PayDay>(), kept: i128 = 0
  for at, date in dates {
    invariant pay_days.size == at and kept >= 0
    invariant every done, entry in pay_days {
      entry.date == dates[done]
        and entry.paid - entry.received == needed_for(mandate, today, books, epoch_day(entry.date))
        and entry.paid - entry.received <= kept
    }

    prove is_pay_day(mandate, today, books.pensions, epoch_day(date))
    paid = paid_through(payouts, date)
    received = owed_before(books.receivables, today, date)
    prove epoch_day(date) <= epoch_day(today) + mandate.look_ahead_days
    prove paid - received == needed_for(mandate, today, books, epoch_day(date))
    pay_days.push(PayDay { date, paid, received })
    kept = max(kept, paid - received)
  }

  Schedule { pay_days, total: total_in_view(mandate, today, books.pensions), kept }
}

pub fn total_in_view(mandate: Mandate, today: Date, pensions: [Pension]) -> i128 {
  claim if succeeds { result == pension_rules.in_view(mandate, today, pensions) }

  var total: i128 = 0
  for pension in pensions {
    if pay_day_in_view(mandate, today, pension) is not none { total += pension.amount }
  }

  total
}

data Payout { pay_day: Date, amount: Money }

fn in_view(mandate: Mandate, today: Date, pensions: [Pension]) -> List<Payout> {
  claim if succeeds {
    every payout in result {
      is_pay_day(mandate, today, pensions, epoch_day(payout.pay_day))
    }
  }

  claim if succeeds {
    every pension in pensions {
      if is_in_view(mandate, today, pension) {
        any payout in result { epoch_day(payout.pay_day) == pay_day_of(mandate, pension) }
      }
    }
  }

  claim if succeeds {
    every day: Int {
      if day <= epoch_day(today) + mandate.look_ahead_days {
        total_through(result, day) == pension_rules.paid_through(mandate, pensions, day)
      }
    }
  }

  var payouts = List<Payout>()
  for pension in pensions {
    pay_day = pay_day_in_view(mandate, today, pension) else continue
    payouts.push(Payout { pay_day, amount: pension.amount })
  }

  payouts
}

fn pay_day_in_view(mandate: Mandate, today: Date, pension: Pension) -> Date? {
  claim if succeeds { (result is not none) == is_in_view(mandate, today, pension) }
  claim if succeeds and result is some(date) { epoch_day(date) == pay_day_of(mandate, pension) }

  if pension.amount == 0 { return none }
  pay_day = mandate.calendar.pay_day(pension.due)
  if pay_day.day_number() - today.day_number() <= mandate.look_ahead_days { pay_day } else { none }
}

fn dates_of(payouts: [Payout]) -> List<Date> {
  claim every payout in payouts { result.has(payout.pay_day) }
  claim every date in result {
    any payout in payouts { payout.pay_day == date }
  }

  var dates = List<Date>()
  for payout in payouts { dates.push_unique(payout.pay_day) }
  dates.sort()
  dates
}

spec fn total_through(payouts: [Payout], day: Int) -> Int {
  payouts.sum(payout => if epoch_day(payout.pay_day) <= day { payout.amount } else { 0 })
}

fn paid_through(payouts: [Payout], date: Date) -> i128 {
  claim result == total_through(payouts, epoch_day(date))

  var total: i128 = 0
  for payout in payouts {
    if payout.pay_day <= date { total += payout.amount }
  }

  total
}

fn owed_before(receivables: [Payment], today: Date, date: Date) -> i128 {
  claim result == pension_rules.owed_before(receivables, today, epoch_day(date))

  var total: i128 = 0
  for owed in receivables {
    if owed.currency == francs and today <= owed.due < date { total += owed.amount }
  }

  total
}
