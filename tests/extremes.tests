// Whatever numbers the caller can pass, the library answers or refuses, and never panics.

import sim
import /pacer { forecast, release }
import /src/mandate { Asset }
import /src/money { Quote }
import /src/problem { Problem }
import /src/reports { Rejected }
import /src/samples {
  buy, convert, daily, day, flat_market, mix, monthly, open, opening, owed, pension, sell,
}

fn positive() -> Int {
  if Sim.below(5) > 0 { return 1 + Sim.below(1_000_000_000) }
  sim.one_of([1, 1 << 45, Int.max_value() / 2, Int.max_value()])
}

test "extreme numbers are planned for, or refused as too large" (is_overdrawn: Bool) {
  var mandate = mix(
    [
      ("bonds", Asset { ..daily("CHF", 3000), lot: positive(), headroom: 10_000 }),
      ("property", Asset { ..monthly("USD", 7000), min_order: positive() }),
    ],
    reserve: positive(),
  )

  mandate.tolerance = Sim.below(10_001)
  var market = flat_market(mandate, day(1, 19 + Sim.below(2)))
  for id, _ in mandate.assets { market.prices[id] = Quote.units(positive()) }
  market.rates["USD"] = Quote.units(positive())

  dollars = if is_overdrawn { -positive() - 1 } else { positive() }
  var books =
    opening([("CHF", positive()), ("USD", dollars), ("EUR", positive())], [("bonds", positive())])
  books.receivables.push(owed("USD", positive(), day(1, 20)))
  books.payables.push(owed("CHF", positive(), day(1, 20)))
  open(edit books, sell("bonds", min(positive(), books.held("bonds"))))
  open(edit books, buy("property", positive(), "USD", positive()))
  open(edit books, convert("EUR", "USD", positive()))

  if each(false, true) {
    mandate.look_ahead_days = positive()
    books.pensions = [pension(positive(), day(1, 20)), pension(positive(), day(1, 25))]
  }

  if each(false, true) {
    for id in mandate.assets.keys() { mandate.assets[id].cap = positive() }
  }

  _ = forecast(mandate, market, books, day(1, 21), day(1, 22)) catch failure {
    expect failure is Problem(:too_large) | Rejected { reason: :too_large, .. }
  }

  before = copy books
  _ = release(mandate, market, edit books) catch problem {
    expect problem == :too_large and books == before
  }
}
