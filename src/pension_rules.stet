// The terms in which the rules on scheduled pensions are claimed. Like rules.stet, it calls none of
// the code that it judges. A day that's an Int is counted as `epoch_day` does.

part proofs/pension_rules

import time { Date, epoch_day }
import ./batch { Deficit }
import ./books { Books, Payment, Pension }
import ./dealing_rules { last_open_day }
import ./mandate { Mandate }

pub spec fn pay_day_of(mandate: Mandate, pension: Pension) -> Int {
  last_open_day(mandate.calendar, epoch_day(pension.due))
}

pub spec fn is_in_view(mandate: Mandate, today: Date, pension: Pension) -> Bool {
  pension.amount > 0 and pay_day_of(mandate, pension) <= epoch_day(today) + mandate.look_ahead_days
}

pub spec fn in_view(mandate: Mandate, today: Date, pensions: [Pension]) -> Int {
  pensions.sum(pension => if is_in_view(mandate, today, pension) { pension.amount } else { 0 })
}

pub spec fn is_pay_day(mandate: Mandate, today: Date, pensions: [Pension], day: Int) -> Bool {
  any pension in pensions {
    is_in_view(mandate, today, pension) and pay_day_of(mandate, pension) == day
  }
}

// It counts the whole schedule, and not just what's in view.
pub spec fn paid_through(mandate: Mandate, pensions: [Pension], day: Int) -> Int {
  pensions.sum(pension => if pay_day_of(mandate, pension) <= day { pension.amount } else { 0 })
}

pub spec fn owed_before(receivables: [Payment], today: Date, day: Int) -> Int {
  receivables.sum(owed => {
    is_in_time = epoch_day(today) <= epoch_day(owed.due) < day
    if owed.currency == "CHF" and is_in_time { owed.amount } else { 0 }
  })
}

// The francs that have to be in hand today, above the reserve, to get through a day.
pub spec fn needed_for(mandate: Mandate, today: Date, books: Books, day: Int) -> Int {
  paid_through(mandate, books.pensions, day) - owed_before(books.receivables, today, day)
}

// `francs` are the uncommitted ones.
spec fn deficit_on(mandate: Mandate, today: Date, books: Books, francs: Int, day: Int) -> Int {
  max(mandate.pension_reserve + needed_for(mandate, today, books, day) - francs, 0)
}

// The list has each pay day in view that has a deficit, with its amount, and no other.
pub spec fn lists_deficits(
  mandate: Mandate,
  today: Date,
  books: Books,
  francs: Int,
  deficits: [Deficit],
) -> Bool {
  opaque
  every listed in deficits {
    is_pay_day(mandate, today, books.pensions, epoch_day(listed.pay_day))
      and listed.amount == deficit_on(mandate, today, books, francs, epoch_day(listed.pay_day))
      and listed.amount > 0
  }
    and every pension in books.pensions {
      day = pay_day_of(mandate, pension)
      if is_in_view(mandate, today, pension)
          and deficit_on(mandate, today, books, francs, day) > 0 {
        any listed in deficits { epoch_day(listed.pay_day) == day }
      }
    }
}

// It goes by due dates, so that a slip in pay days can't hide a pension.
pub spec fn due_in_look_ahead(mandate: Mandate, today: Date, pensions: [Pension]) -> Int {
  horizon = epoch_day(today) + mandate.look_ahead_days
  pensions.sum(pension => if epoch_day(pension.due) <= horizon { pension.amount } else { 0 })
}
