// A monthly fund has first call only on cash that it can use by its next cutoff.

import /src/books { Books }
import /src/mandate { Asset, Mandate }
import /src/money { Money }
import /src/order { Trade }
import /src/samples { buy, daily, day, million, mix, opening, outlook_from, owed, schedule }

// Property and shares have half each. January's window is from the 20th to the 22nd.
fn halves(currency: Str, min_order: Money) -> Mandate {
  property = Asset { currency, weight: 5000, dealing: :monthly(day: 29, notice: 5), min_order }
  mix([("property", property), ("shares", daily("CHF", 5000))])
}

fn awaiting_june(cash: Money, amount: Money) -> Books {
  Books { ..opening([("CHF", cash)], []), receivables: [owed("CHF", amount, day(6, 1))] }
}

fn january(first_run: Int, mandate: Mandate, books: Books) -> List<(Int, Trade)> {
  schedule(outlook_from(day(1, first_run), mandate, books))
    .filter(((date, _)) => date < day(2, 1))
    .map(((date, trade)) => (Int(date.day), trade))
}

fn shares(units: Int) -> Trade { buy("shares", units, "CHF", units * 100_00) }

test "cash isn't held for a monthly fund that can't reach its smallest order by the cutoff" {
  expect january(11, halves("CHF", 5 * million), awaiting_june(4 * million, 16 * million))
    == [(11, shares(40_000))]
}

test "cash isn't converted for a monthly fund if it would come too late" {
  expect january(22, halves("USD", 0), awaiting_june(4 * million, 16 * million))
    == [(22, shares(40_000))]
}
