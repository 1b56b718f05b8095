# Notes

README.md explains the words that are used here, and lists the limits.

## Rules that must always hold
1. **Settled cash.** A purchase or a conversion is released only against settled, uncommitted cash in its own currency, counted in whole minor units.
2. **Pensions.** The pension reserve is never spent on investments. A run that spends francs leaves no deficit on any pay day in view. Only a report that a pension was paid may lower uncommitted cash.
3. **Targets.** No order takes a holding past its target at the latest reported prices, counting the orders that are still open.
4. **Once only.** Running the batch again doesn't spend the same cash twice, book the same report twice, or give two orders the same id.
5. **Dealing days.** An order for a monthly fund is released only in time for its dealing day.
6. **Progress.** If orders are filled and the money comes, however late, the fund reaches its new mix, or is told that it has stalled. Holding back a purchase never stalls a fund or keeps it under way for ever. A fund with a deficit, or a shortfall in any currency, is never called complete.
7. **Caps.** No order takes what an asset has on order above its cap, at the latest price. At steady prices, a cap never strands a needed part of a trade that has a split.
8. **Small cash.** Foreign cash that's too small to convert never takes the place of cash that can be converted.

## Other rules

### Orders
- Values and targets are rounded down to whole minor units, and a purchase's limit is rounded up. The fund's worth is rounded to Rappen once, after it's added up, so that money changing places moves no target.
- An order is judged at the prices of its release. It's never recalled, even if a rise in price puts it over a cap, though a run points out one that would now overshoot.
- One calendar serves all markets. A dealing day that's closed moves to the next business day, or back if that would leave the month.
- A sale goes out as soon as its asset takes orders, even if the money isn't needed yet. An asset is never sold while a purchase of it is open, or bought while a sale is.
- An asset with a weight of 0 is sold to the last unit, whatever its lot and smallest order, though a sale that its cap cuts is in whole lots.
- All holdings that are over their targets are *sold down* to them, even within the tolerance and even if less would do, if the reserve is short, if francs won't come in time for a deficit, or if an overdraft or a purchase couldn't be paid for otherwise.
- A purchase always commits its whole headroom. With no cash to spare for that, a holding is bought in ever smaller steps, each of which takes a monthly fund a month, unless the tolerance ends them. A gap that wouldn't pay for one order with its headroom is bought only if there's cash to spare.

### Caps
- A cap counts the unfilled units of the asset's open orders and the new one, at the latest price, unrounded and without headroom. Exactly the cap is allowed. It holds even for a shortfall or a deficit. A holding whose open orders leave no room for another shows as on order.
- A cut order is all that fits, in whole lots, unless that would *strand* the rest, by leaving it too small to order or without the split that the trade had. The order then waits for any that are open. With none open:
  - In place of a rest that's too small, it leaves twice the smallest order, or half of the trade if that's less. If the order would then be too small, all that fits goes out.
  - If the trade has a split and its rest would still have none, the order is one of the fewest equal parts that fit. With a cap of 8 million and a smallest order of 5, a purchase of 10 goes out as 5 and 5, one of 17 in thirds, and one of 9, which has no split, as 8 alone.
- A trade in parts ends once the holding is within its tolerance, unless holdings are being sold down. The cut that brings it there may strand the rest of a purchase, or of a trade that has no split. Any other sale may do so only if no order for it is open, holdings aren't being sold down, and the fund can do without all such rests. That takes money for the reserve, the pensions in view, every overdraft and all of every purchase with its headroom, where a currency's surplus counts only if it's enough to convert, and its lack as at least the smallest conversion.
- If the fund couldn't pay for all its purchases even with every excess sold, a capped purchase is split as if it were smaller by all that's lacking. That includes the headroom of its last order, taken to be a smallest one.
- A cap *bars* a trade if no order would fit even with none open. For an asset with a weight of 0, that's when neither one lot nor all that's left of it fits. Nothing is sold, held or converted for that trade, and no money is expected from it.

### Purchases that are held back
- A purchase is held back if the cash covers less than its cap lets out, and buying that much would leave the holding outside its tolerance, with a rest that's worth less than twice the smallest order at the latest price, or that loses the trade's split. The most is then bought that leaves twice the smallest order, or nothing if that's too small to order or loses the split. Other purchases may use the cash that's left. But all that the cash covers is bought if:
  - the money still to come wouldn't pay for half of the rest that this leaves, with its headroom;
  - no order or money would otherwise be awaited after the run; or
  - the other purchases could leave it too little for any order, even with all the money in and every excess sold.
- The money still to come for such a rest is all of it, late or not and in any currency, even if other purchases will want it too. Cash in another currency counts too, if that currency's purchases don't need it, and the conversion would be no less than the smallest.
- A purchase is held back even in a fund that can't pay for its whole mix, because its money is in excesses that are too small to sell. If it's then made whole, what's lacking falls on another holding, and the fund can end stalled, as it would have with all its money in hand. That stall is put down to the lack of money, and doesn't break rule 6.

### Who gets the cash
- Cash goes first to shortfalls, francs before the rest, then to deficits, then to monthly funds by cutoff, and then to the largest gap. But no purchase or conversion takes francs that a pay day needs, even for another currency's shortfall, and no more is kept than that takes.
- Francs that pensions need aren't money to come, for holding back a purchase or for a cutoff. A pension needs the last francs that are owed before its pay day, then the cash in hand, and then the first other francs to come.
- A purchase has first call on no more cash than its next order can use, whether to hold or to convert. For a monthly fund, that's the order that would fit its cap by its next cutoff. What the other purchases leave is still converted for the rest, unless that rest is within the tolerance or too small to order.
- A monthly fund has first call only if an order for it would then go out by its next cutoff. Each run judges that afresh, from the cash in hand and the money that comes in time. No cash is held for what such money in the same currency will pay, or for the rest that a held-back purchase has to leave. What's still lacking at the cutoff waits a month.

### Money that comes in time
- Late money never comes in time. A receivable of nothing is never awaited or late.
- For a shortfall, money in that currency is in time if it's due as soon as a conversion would settle.
- For a deficit, francs are in time if they're due before its pay day, or as soon as a new conversion would settle. That counts sales, open or still to be released, open conversions, and those that the same run makes for a shortfall. Other foreign cash, and foreign money that's on its way, don't count.
- For a cutoff, money is in time if it will be in the asset's currency before that day. On the default terms, francs that arrive on the first day of a window are too late for a foreign monthly fund. An order that settles on its dealing day brings its money after that day's run, so that money can be converted only on the next business day.
- A capped sale counts only as far as its cap lets it be sold and settled in time. Each order is taken to be filled after the run on its dealing day, or after today's if that's past, but one that's late keeps its room. A rest that would be left within the tolerance counts only while holdings are being sold down.

### Conversions
- What doesn't come in time for a shortfall or a deficit is converted at once from other currencies, with a hundredth extra for the spread, whatever the smallest conversion.
- For a purchase, a currency is converted only if it will have more than its own purchases need. Once no purchase keeps the transition from being complete, foreign cash that none needs is converted to francs.
- Except for a shortfall or a deficit, a conversion below the smallest one waits. Cash that's too small to convert, or that other purchases leave so, stays where it is. It's held only for what the other currencies can't supply, since more may join it.
- If the fund would otherwise stall, a conversion is rounded up to the smallest, from one currency that has that much to spare and no purchase that it has to make. What's left over stays where it went, as does cash that was converted for a last order and doesn't cover its headroom.
- A conversion aims at no less than two minor units, so that the spread can't round it down to nothing.

### The end of a transition
- Once nothing is awaited, a fund with no shortfall, no deficit and no cap that bars a trade is complete if each gap is within the tolerance or wouldn't pay for one order with its headroom. It's also complete if the other gaps, valued in francs, add up to at most a ten-thousandth of the mix, and those holdings show as too small to order. Otherwise it's stalled, and they show that they await cash.
- Pensions aren't awaited, so a fund that holds the cash for those in view can be complete. A pension of nothing is never in view.

### Reports
- A fill that costs more than its order's limit is rejected, so that somebody looks at it. To book it, raise that order's `max_cost` in the books.
- Payments that the caller enters may share a reference, and are then settled in turn. If they're in different currencies, a settlement of that reference is rejected.
- A report that a pension was paid is booked even if that pension isn't in view, or the reserve is drawn on. It can't pay more than is left of the first pension with its reference.

### Forecasts
- A forecast pays each bill or pension before the run on its day, or before its second run if that day is today or past. The day on which late money is expected applies only to money that's owed to the fund.
- The lowest balance is of settled francs, at the forecast's runs. If it ends before today, and so has no runs, that's today's balance.
