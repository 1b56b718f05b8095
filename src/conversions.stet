// Plans a run's conversions. `sources_for` says which cash is converted first. The one that
// `funding.avoid_stall` rounds up isn't planned, since it only goes out if nothing else did.

part of treasury

pub type Purpose =
  // A shortfall or a deficit, which can't wait.
  | debt
  | purchase
  // A monthly fund's purchase, for which the run on this day is the last that can convert in time.
  | cutoff(convert_by: Date)
  // What a dropped conversion was to bring.
  | replacement

// Each source is used up in every currency before the next is touched. Francs come first, and then
// the others in the order of their rates. Cash is unneeded if its own purchases won't need it.
table sources_for(purpose: Purpose) -> List<Source> {
  :debt        => [:any_unneeded, :cash_for_purchases]
  :purchase    => [:ample_unneeded, :any_unneeded]
  :cutoff(day) => [:ample_unneeded, :unneeded_by(day)]
  :replacement => [:large_conversion]
}

type Source =
  // Unneeded cash, in a currency that has enough for the smallest conversion. Less than that may be
  // taken, since a later purchase can add to the conversion.
  | ample_unneeded
  // Unneeded cash, however little. What's too little is still held, since more may join it.
  | any_unneeded
  // Unneeded cash, and then money that will have come by the run on this day. A currency that will
  // have too little for a conversion even by then comes last.
  | unneeded_by(Date)
  // Unneeded cash, where what's taken makes a conversion that's large enough to release as it is.
  | large_conversion
  // Spare cash that its own currency's purchases were to use.
  | cash_for_purchases

// Plans conversions toward an amount. Unless it's for a debt, no more is raised than the currency
// will lack in the end, so that no money has to be changed back.
pub fn Treasury.raise(edit self, desk: Desk, to: Currency, amount: Money, purpose: Purpose) {
  var missing = if purpose is :debt { amount } else { narrow(min(amount, @lacking(to))) }
  if missing == 0 { return }

  for source in sources_for(purpose) {
    for from in @in_turn(desk, to, source) {
      missing -= @draw(desk, from, to, missing, source)
      if missing == 0 { return }
    }
  }
}

// Lists the other currencies, in the order in which a source draws on them.
fn Treasury.in_turn(self, desk: Desk, to: Currency, source: Source) -> List<Currency> {
  var others = desk.market.currencies()
  others.retain(from => from != to)
  :unneeded_by(day) = source else return others
  too_small = others.filter(from => @is_too_small(desk, from, to, @unneeded_by(desk, from, day)))
  others.filter(from => not too_small.has(from)) + too_small
}

// Draws on a source in one currency, and returns how much of the amount that should bring.
fn Treasury.draw(
  edit self,
  desk: Desk,
  from: Currency,
  to: Currency,
  amount: Money,
  source: Source,
) -> Money {
  market = desk.market
  available = if source is :cash_for_purchases { @spare(desk, from) } else { @unneeded(desk, from) }
  sold = min(available, market.needed_for(amount, to, from))
  if source is :ample_unneeded and @is_too_small(desk, from, to, available) { return 0 }
  if source is :large_conversion and @is_too_small(desk, from, to, sold) { return 0 }

  bought = min(@plan(desk, from, to, sold), amount)
  :unneeded_by(day) = source else return bought
  if bought == amount { return bought }

  wanted = @within_surplus(from, market.needed_for(amount - bought, to, from))
  counted = @count_on(from, wanted, :run_on(day))
  bought + min(market.exchanged(counted, from, to, :floor), amount - bought)
}

fn Treasury.unneeded_by(self, desk: Desk, currency: Currency, day: Date) -> Money {
  @within_surplus(currency, @spare(desk, currency) + @due_by(currency, :run_on(day)))
}

// Returns how much of what a currency lacks could be raised today. It plans nothing.
fn Treasury.could_raise(self, desk: Desk, to: Currency) -> Money {
  @in_large_conversions(desk, to, from => @unneeded(desk, from))
}

// Returns how much of what a currency lacks could be raised by the run on a day.
pub fn Treasury.could_raise_by(self, desk: Desk, to: Currency, day: Date) -> Money {
  // Counting on a little money to come may leave too small a conversion for the cash in hand.
  in_hand = @could_raise(desk, to)
  max(in_hand, @in_large_conversions(desk, to, from => @unneeded_by(desk, from, day)))
}

// Returns what the source `large_conversion` would bring, if each currency had this much unneeded.
// An estimate counts on no other, since it can't know that a later purchase will add to one.
fn Treasury.in_large_conversions(
  self,
  desk: Desk,
  to: Currency,
  available: fn(Currency) -> Money fails Problem,
) -> Money {
  market = desk.market
  var lacking = narrow(@lacking(to)), total = 0
  for from in market.currencies() {
    if from == to or lacking == 0 { continue }
    sold = min(available(from), market.needed_for(lacking, to, from))
    if market.is_dust(sold, from, to) or @is_too_small(desk, from, to, sold) { continue }

    bought = min(market.exchanged(sold, from, to, :floor), lacking)
    lacking -= bought
    total += bought
  }

  total
}

// Plans to convert to francs all the foreign cash that no purchase needs.
pub fn Treasury.bring_home(edit self, desk: Desk) {
  for from in desk.market.currencies() {
    if from != francs { _ = @plan(desk, from, francs, @unneeded(desk, from)) }
  }
}

// Drops the planned conversions that are less than the smallest, and replaces them where it can.
// Other purchases may have left a currency too little, though it had enough at first.
pub fn Treasury.drop_small_conversions(edit self, desk: Desk) {
  var unsold = List<(Currency, Money)>()
  for (from, to) in @conversions.keys() {
    if not @is_too_small(desk, from, to, 0) { continue }
    amount = replace(edit @conversions[(from, to)], 0)
    unsold.push((from, amount))
    bought = desk.market.exchanged(amount, from, to, :floor)
    @purse(to).surplus -= bought
    @raise(desk, to, bought, :replacement)
  }

  // Until now it stayed held, so that no less urgent purchase could draw on it.
  for (from, amount) in unsold {
    @purse(from).kept -= amount
    @purse(from).surplus += amount
  }
}

// Returns what the planned conversions should bring in a currency.
pub fn Treasury.planned_into(self, desk: Desk, currency: Currency) -> Money {
  var total: i128 = 0
  for (from, to), amount in @conversions {
    if to == currency { total += desk.market.exchanged(amount, from, to, :floor) }
  }

  narrow(total)
}

// Releases the planned conversions, however small.
pub fn Treasury.release_conversions(edit self, edit desk: Desk) {
  for (from, to), amount in replace(edit @conversions, Map()) {
    @purse(from).kept -= amount
    desk.convert(from, to, amount)
  }
}

// Returns whether a conversion would be less than the smallest, with `more` added to what's
// planned.
fn Treasury.is_too_small(self, desk: Desk, from: Currency, to: Currency, more: Money) -> Bool {
  planned = @conversions.get((from, to)) else 0
  desk.market.in_francs(planned + more, from) < desk.mandate.min_conversion
}

// Returns what the conversion should bring. Dust stays where it is.
fn Treasury.plan(edit self, desk: Desk, from: Currency, to: Currency, sold: Money) -> Money {
  if desk.market.is_dust(sold, from, to) { return 0 }

  bought = desk.market.exchanged(sold, from, to, :floor)
  @conversions.get_or_insert((from, to), 0) += sold
  @purse(from).kept += sold
  @purse(from).surplus -= sold
  @purse(to).surplus += bought
  bought
}
