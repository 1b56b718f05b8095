// Cash that's too small to convert never takes the place of cash that can be converted.

import /src/books { Books }
import /src/mandate { Asset, Mandate }
import /src/samples {
  buy, convert, daily, day, million, mix, opening, outlook_from, owed, schedule,
}

// The fund has just enough of the `large` currency for its property, and 90,000 of the `small`.
fn with_small_cash(large: Str, small: Str) -> (Mandate, Books) {
  property = Asset { ..daily("CHF", 1000), min_order: 5 * million }
  mandate = mix([("bonds", daily("CHF", 8800)), ("property", property)])
  books = opening([(large, 10_910_000_00), (small, 90_000_00)], [("bonds", 880_000)])
  (Mandate { ..mandate, cash_weight: 200, min_conversion: 100_000_00 }, books)
}

test "a few euros don't hold up a large purchase, nor do a few dollars" {
  (large, small) = each(("USD", "EUR"), ("EUR", "USD"))
  (mandate, start) = with_small_cash(large, small)
  books = Books { ..start, receivables: [owed(large, million, day(6, 1))] }
  expect schedule(outlook_from(day(1, 11), mandate, books))[..2] == [
    (day(1, 11), convert(large, "CHF", 10 * million)),
    (day(1, 13), buy("property", 100_000, "CHF", 10 * million)),
  ]
}

test "nor do they cost a monthly fund its cutoff" {
  (large, small) = each(("USD", "EUR"), ("EUR", "USD"))
  (start, opened) = with_small_cash(large, small)
  var mandate = copy start, books = copy opened
  mandate.assets["property"].dealing = :monthly(day: 29, notice: 5)
  mandate.assets["property"].min_order = 10 * million
  books.cash[large] += million
  expect schedule(outlook_from(day(1, 19), mandate, books))[..2] == [
    (day(1, 19), convert(large, "CHF", 10 * million)),
    (day(1, 21), buy("property", 100_000, "CHF", 10 * million)),
  ]
}
