import /src/mandate { Asset, Mandate }
import /src/samples { daily, day, mix, opening, owed, sell, trades_on }

// Each holding may be off its target by a twentieth.
fn quarters(reserve: Size = 0) -> Mandate {
  names: List<Text> = ["a", "b", "c", "d"]
  Mandate { ..mix(names.map(name => (name, daily("CHF", 2500))), reserve), tolerance: 500 }
}

test "holdings within the tolerance are left alone" {
  var books = opening([("CHF", 500)], [("a", 105), ("b", 95), ("c", 95), ("d", 100)])
  expect trades_on(day(1, 4), quarters(), edit books) == []
}

test "a holding outside the tolerance is sold all the way to its target" {
  var books = opening([], [("a", 106), ("b", 104), ("c", 90), ("d", 100)])
  expect trades_on(day(1, 4), quarters(), edit books) == [sell("a", 6)]
}

test "small excesses are sold when nothing else would pay for a large gap" {
  var books = opening([], [("a", 104), ("b", 104), ("c", 104), ("d", 88)])
  expect trades_on(day(1, 4), quarters(), edit books) == [sell("a", 4), sell("b", 4), sell("c", 4)]
}

test "small excesses are sold when the cash is less than the smallest order" {
  var mandate = quarters()
  mandate.assets["d"] = Asset { ..daily("CHF", 2500), min_order: 600 }
  var books = opening([("CHF", 300)], [("a", 104), ("b", 100), ("c", 100), ("d", 93)])
  expect trades_on(day(1, 4), mandate, edit books) == [sell("a", 4)]
}

test "small excesses are sold to refill the reserve" {
  var books = opening([], [("a", 104), ("b", 96), ("c", 100), ("d", 100)])
  books.receivables.push(owed("CHF", 400, day(3, 1)))
  expect trades_on(day(1, 4), quarters(reserve: 400), edit books) == [sell("a", 4)]
}

test "small excesses are sold for an overdraft abroad, if the spare cash is only dust" {
  var books = opening([("CHF", 1), ("USD", -1)], [("a", 104), ("b", 96), ("c", 100), ("d", 100)])
  expect trades_on(day(1, 4), quarters(), edit books) == [sell("a", 4)]
}
