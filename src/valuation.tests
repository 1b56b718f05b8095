import ./samples { day, flat_market, half_abroad, mix, opening, owed }

test "the mix shares out holdings, cash and unsettled money, less the reserve" {
  mandate = half_abroad(300)
  var books = opening([("CHF", 500), ("EUR", -40)], [("swiss", 10), ("world", 20)])
  books.receivables.push(owed("USD", 100, day(1, 6)))
  books.payables.push(owed("CHF", 7, day(1, 6)))
  expect investable(mandate, flat_market(mandate, day(1, 4)), books)
    == 1000 + 1600 + 500 - 50 + 80 - 7 - 300
}

test "a fund that's worth less than its reserve has nothing to invest" {
  mandate = half_abroad(300)
  expect investable(mandate, flat_market(mandate, day(1, 4)), opening([], [("swiss", 2)])) == 0
}

test "a share is in whole minor units of its own currency" {
  market = flat_market(half_abroad(0), day(1, 4))
  expect share_in(market, 1003, 5000, "CHF") == 501
  expect share_in(market, 1003, 5000, "USD") == 626
}

test "nothing is valued by a guess" {
  mandate = half_abroad(0)
  var market = flat_market(mandate, day(1, 4))
  expect investable(mandate, market, opening([("JPY", 1)], [])) fails :no_rate("JPY")
  expect investable(mandate, market, opening([], [("swiss", Int.max_value())])) fails :too_large
  _ = market.prices.swap_remove("world")
  expect investable(mandate, market, opening([], [])) fails :no_price("world")
}

test "inputs that disagree are refused" {
  mandate = half_abroad(0)
  var market = flat_market(mandate, day(1, 4))
  books = opening([], [("gold", 0)])
  check_inputs(mandate, market, books)
  expect check_inputs(mandate, market, opening([], [("gold", 1)])) fails :unlisted_asset("gold")
  expect check_inputs(
    Mandate { ..mandate, cash_weight: 1 },
    market,
    books,
  ) fails :weights_add_up_to(10_001)

  expect check_inputs(mix([]), market, books) fails :weights_add_up_to(0)
  market.rates["CHF"] = 1.1
  expect check_inputs(mandate, market, books) fails :rates_not_in_francs
}
