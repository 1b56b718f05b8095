// A purchase that the cash covers only in part mustn't leave a rest that can never be ordered.

import time { Date }
import /src/books { Books }
import /src/mandate { Asset, Mandate }
import /src/money { Money }
import /src/samples { buy, daily, day, million, mix, opening, outlook_from, owed, schedule }

// Its smallest order is 5 million.
fn large(currency: Str, weight: Int) -> Asset {
  Asset { ..daily(currency, weight), min_order: 5 * million }
}

fn all_in(currency: Str) -> Mandate { mix([("fund", large(currency, 10_000))]) }

fn awaiting(cash: Money, amount: Money, due: Date) -> Books {
  Books { ..opening([("CHF", cash)], []), receivables: [owed("CHF", amount, due)] }
}

test "a purchase waits a day for the rest of its cash, and is then made whole" {
  books = awaiting(5_100_000_00, 4_900_000_00, day(1, 12))
  outlook = outlook_from(day(1, 11), all_in("CHF"), books)
  expect schedule(outlook) == [(day(1, 12), buy("fund", 100_000, "CHF", 10 * million))]
  expect outlook.ending == :completes(day(1, 13))
}
