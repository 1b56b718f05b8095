// Funds in which a single minor unit matters, such as those that count bonds by their face value.

import /pacer { forecast }
import /src/mandate { Mandate }
import /src/samples { daily, day, flat_market, mix, opening }

test "dollar bonds at par aren't bought and sold in turn for ever" {
  var mandate = mix([("a", daily("USD", 7340)), ("b", daily("USD", 2560))], reserve: 1_000_000_00)
  mandate = Mandate { ..mandate, cash_weight: 100, min_conversion: 10_000_00 }
  var market = flat_market(mandate, day(1, 4))
  for id, _ in mandate.assets { market.prices[id] = 1 }
  market.rates["USD"] = 0.8812

  books = opening([("CHF", 2_000_000_00)], [("a", 79_177_108), ("b", 45_116_371)])
  expect forecast(mandate, market, books, day(1, 5), day(12, 31)).ending is :completes(_)
}
