// Runs generated funds through whole transitions, with moving prices, an unreliable broker and
// pensions to pay. The judge checks every run, and each test checks how the transition ends.

import ./transitions/broker
import ./transitions/generator {
  chance, raise_smallest_orders, schedule_pensions, set_caps, skip_to_last_order, some_world,
  vary_terms, world_with_any_terms,
}
import ./transitions/judge { check_run }
import ./transitions/world { World, currencies }
import /pacer { release }
import /src/batch { Batch, Status }
import /src/mandate { Asset }

fn World.run_day(edit self, trouble: Int) -> Batch {
  broker.settle(edit self, trouble)
  broker.pay_scheduled(edit self, trouble)
  if chance(trouble / 3) { broker.pay_pensions(edit self) }
  if @spare("CHF") >= 0 { @reserve_used = 0 }

  batch = release(@mandate, @market, edit @books)
  check_run(self, batch)
  broker.deal(edit self, trouble)
  batch
}

// Runs weeks of trouble, and then calm days until the transition ends. It stays on that day.
fn World.run_to_end(edit self, rough_days: u8, calm_days: Int = 365) -> Status {
  for _ in 0..rough_days % 64 {
    broker.move_prices(edit self)
    _ = @run_day(trouble: 30)
    @market.today = @day_in(1)
  }

  for _ in 1..calm_days {
    status = @run_day(trouble: 0).status
    if status is :complete | :stalled { return status }
    @market.today = @day_in(1)
  }

  panic("the transition didn't end within {calm_days} calm days")
}

test "no rule is broken through weeks of trouble, and the mix is then reached" (rough_days: u8) {
  set_time_limit(120s)
  var world = some_world()
  has_pensions = each(false, true)
  if has_pensions { schedule_pensions(edit world) }
  status = world.run_to_end(rough_days)

  // Cash may stay short only if any sale to raise it would pass a target.
  is_short = world.books.cash["CHF"] < world.mandate.pension_reserve + world.total_in_view()
    or world.books.cash.any((_, amount) => amount < 0)

  // Pensions can take so much of the fund that its tolerance is less than an order.
  lacks_cash = has_pensions and world.lacks_more_than_rounding()
  expect (status is :stalled) == (is_short or lacks_cash)
  if status is :stalled {
    expect not world.mandate.assets.keys().any(id => world.could_sell(id))
  }

  for id, _ in world.mandate.assets {
    gap = world.gap(id)
    expect gap.abs() <= world.target(id) / 50
      or (has_pensions and gap.abs() <= world.smallest_limit(id))
      or (lacks_cash and gap > 0)
  }
}

test "on any terms, a fund stalls only if no order would bring it nearer" (rough_days: u8) {
  set_time_limit(120s)
  var world = some_world()
  vary_terms(edit world)
  is_nearly_done = chance(20)
  if is_nearly_done {
    skip_to_last_order(edit world)
  } else if chance(50) {
    raise_smallest_orders(edit world)
  }

  if each(false, true) { schedule_pensions(edit world) }
  status = world.run_to_end(if is_nearly_done { 0 } else { rough_days })

  ids = world.mandate.assets.keys()
  lacking = world.lacking()
  expect (status is :stalled) == (world.is_short() or world.lacks_more_than_rounding())
  expect world.books.open_orders == [] and world.books.receivables == []
  for id in ids {
    expect not world.could_sell(id) or (status is :complete and world.is_near(id))
  }

  if status is :complete {
    expect currencies.all(from => world.has_use_for(from) or not world.could_convert(from, "CHF"))
  }

  needed = lacking.map(id => world.mandate.assets[id].currency)
  for at, id in lacking {
    expect world.spare_at_end(needed[at]) < world.smallest_limit(id)
    expect currencies.all(from => needed.has(from) or not world.could_convert(from, needed[at]))
  }
}

test "on the default terms, a large fund never stalls for rounding" (_seed: u8) {
  set_time_limit(120s)
  var world = some_world()
  world.mandate.tolerance = 0
  world.mandate.min_conversion = 0
  for id in world.mandate.assets.keys() {
    edit asset = world.mandate.assets[id]
    asset = Asset { ..asset, lot: 1, min_order: 0, headroom: 0 }
  }

  expect world.run_to_end(rough_days: 0) is :complete or world.is_short()
}

test "with caps, no rule is broken, and a fund ends as near its mix as they let it" (
  rough_days: u8,
) {
  set_time_limit(120s)
  var world = world_with_any_terms()
  set_caps(edit world)
  status = world.run_to_end(rough_days, calm_days: 3 * 365)

  ids = world.mandate.assets.keys()
  is_barred = ids.any(id => world.is_barred(id) and world.needs_order(id))
  expect (status is :stalled) == (is_barred or world.is_short() or world.lacks_more_than_rounding())
  expect world.books.open_orders == [] and world.books.receivables == []
  for id in ids.filter(id => not world.is_barred(id)) {
    expect not world.could_sell(id) or world.is_near(id)
    if world.lacking().has(id) {
      expect world.spare_at_end(world.mandate.assets[id].currency) < world.smallest_limit(id)
    }
  }
}

test "with caps, a second run sells nothing more, and no sale is left awaiting cash" (days: u8) {
  set_time_limit(120s)
  var world = world_with_any_terms()
  set_caps(edit world)
  for _ in 0..days % 32 {
    broker.move_prices(edit world)
    var books = copy world.books
    first = release(world.mandate, world.market, edit books)
    again = release(world.mandate, world.market, edit books)
    for order in first.orders {
      :sell(id, _) = order.trade else continue
      expect first.holdings[id].step == :on_order
      expect not again.orders.any(other => other.trade is :sell(asset, _) and asset == id)
    }

    _ = world.run_day(trouble: 30)
    world.market.today = world.day_in(1)
  }
}

test "a cap that's never reached changes no run" (days: u8) {
  set_time_limit(120s)
  var world = world_with_any_terms()
  var with_caps = copy world.mandate
  for id in with_caps.assets.keys() { with_caps.assets[id].cap = Int.max_value() }
  for _ in 0..days % 64 {
    broker.move_prices(edit world)
    var books = copy world.books, same_books = copy world.books
    expect release(with_caps, world.market, edit books)
      == release(world.mandate, world.market, edit same_books)
    _ = world.run_day(trouble: 30)
    world.market.today = world.day_in(1)
  }
}
