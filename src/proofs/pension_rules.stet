// Why a fund that's owed nothing, and has no deficit, has the cash for its pensions.

part of pension_rules

pub proof fn none_listed_covers_all(
  mandate: Mandate,
  today: Date,
  books: Books,
  francs: Int,
  deficits: [Deficit],
) {
  require lists_deficits(mandate, today, books, francs, deficits) and deficits.is_empty()
  require francs >= mandate.pension_reserve
  require every owed in books.receivables { owed.amount == 0 }
  claim francs >= mandate.pension_reserve + due_in_look_ahead(mandate, today, books.pensions)

  last = last_pay_day(mandate, today, books.pensions) else return
  prove due_in_look_ahead(mandate, today, books.pensions)
    <= paid_through(mandate, books.pensions, last)
}

spec fn last_pay_day(mandate: Mandate, today: Date, pensions: [Pension]) -> Int? {
  claim if result is some(day) { is_pay_day(mandate, today, pensions, day) }
  claim every pension in pensions {
    if is_in_view(mandate, today, pension) {
      result is some(day) and pay_day_of(mandate, pension) <= day
    }
  }

  pension = pensions.last() else return none
  before = last_pay_day(mandate, today, pensions[..pensions.size - 1])
  if not is_in_view(mandate, today, pension) { return before }
  day = pay_day_of(mandate, pension)
  max(day, before else day)
}
