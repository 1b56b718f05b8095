# Notes

## Rules that must always hold
1. **Settled cash.** A purchase or a conversion is released only against settled, uncommitted cash in its own currency, counted in whole minor units.
2. **Pensions.** The pension reserve is never spent on investments. A run that spends francs leaves no deficit on any pay day in view. Only a report that a pension was paid may lower uncommitted cash.
3. **Targets.** No order takes a holding past its target at the latest reported prices, counting the orders that are still open.
4. **Once only.** Running the batch again doesn't spend the same cash twice, book the same report twice, or give two orders the same id.
5. **Dealing days.** An order for a monthly fund is released only in time for its dealing day.
6. **Progress.** If orders are filled and the money comes, however late, the fund reaches its new mix, or is told that it has stalled. Holding back a purchase never stalls a fund or keeps it under way for ever. A fund with a deficit, or a shortfall in any currency, is never called complete.
7. **Caps.** No order takes what an asset has on order above its cap, at the latest price. At steady prices, a cap never strands a needed part of a trade that could have gone out in allowed orders. With no caps, nothing under "Caps" below changes an order or a status.
8. **Small cash.** Foreign cash that's too small to convert never takes the place of cash that can be converted.

## Other rules
- The pension reserve is one amount in francs, and lies outside the mix.
- A target is a share of what the fund is worth at the latest prices, less the reserve and the pensions in view, so it moves with the prices. Late proceeds count at their full value until the caller writes them down.
- A target holds over refilling the reserve or curing a deficit. If only a sale that passes a target could do that, nothing is sold. The run reports the shortfall or the deficit, and a stall once nothing is awaited.
- The mandate carries no fees. A sale that falls short by its fee is followed by another.
- An order is judged at the prices of its release, and is never recalled, though a run points out one that would now overshoot. Each purchase carries the most that it may cost, fees included.
- Values and targets are rounded down to whole minor units, and a purchase's limit is rounded up. The fund's worth is rounded to Rappen once, after it's added up, so that money changing places moves no target.
- A sale goes out as soon as its asset takes orders, even if the money isn't needed yet.
- An asset with a weight of 0 is sold to the last unit, whatever its lot and smallest order, though a sale that its cap cuts is in whole lots. No other order for an asset is worth less than one minor unit.
- An asset is never sold while a purchase of it is open, or bought while a sale is.
- A holding within the tolerance is left alone, and foreign cash that was on its way for it is changed back. But all holdings that are over their targets are sold down if the reserve is short, if francs won't come in time for a deficit, or if an overdraft or a purchase couldn't be paid for otherwise.
- A purchase always commits its whole headroom. A gap that's too small to pay for an order with its headroom is bought if there's cash to spare, and otherwise doesn't keep the transition from being complete.
- With no cash to spare for its headroom, a holding is bought in ever smaller steps. For a monthly fund each step takes a month, unless the tolerance ends them.
- If the cash covers only part of a purchase, and would leave the holding outside its tolerance, the rest must be worth twice the smallest order at the latest price. The most is bought that leaves such a rest, or nothing if that's too small to order, and other purchases may use the cash that's left. But all that the cash covers is bought if:
  - the money still to come, late or not, and the cash that could be converted wouldn't pay for half of the rest that this leaves, with its headroom;
  - no order or money would otherwise be awaited after the run; or
  - the other purchases could leave it too little for any order, even with all the money in and every excess sold.
- The money still to come for such a rest is all of it, in any currency, even if other purchases will want it too, but for the francs that pensions need. Cash in another currency counts only if that currency's purchases don't need it, and the conversion would be no less than the smallest.
- A purchase is held back even in a fund that can't pay for its whole mix, because its money is in excesses that are too small to sell. If it's then made whole, what's lacking falls on another holding, and the fund can end stalled, as it would have with all its money in hand. That stall is put down to the lack of money, and doesn't break rule 6.
- Cash goes first to shortfalls, francs before the rest, then to deficits, then to monthly funds by cutoff, and then to the largest gap.
- A shortfall is covered from other currencies, with a hundredth extra for the spread, unless money that isn't late is due as soon as a conversion would settle.
- Cash is held or converted for a monthly fund ahead of other purchases only if an order for it would then go out by its next cutoff. Each run judges that afresh, from the cash in hand and the money that isn't late, so far as it will be in that asset's currency before the day of the cutoff. Otherwise the other purchases come first, and what they leave may still be converted for it.
- A conversion that settles on the day of a cutoff is too late, like any money that's due that day. On the default terms, francs that arrive on the first day of a window go to the other purchases, and a foreign monthly fund may wait a month.
- An order that settles on its dealing day brings its money after that day's run. Where that money has to be converted for a cutoff, it counts as if it settled on the next business day.
- No cash is held for what money that's due in time in the same currency will pay, or for the rest that a part purchase has to leave. What's still lacking at the cutoff waits a month.
- Money is late from the day after it was due. A receivable of nothing is never awaited or late.
- In a forecast, the day on which late money is expected applies only to money that's owed to the fund. A bill that's due today or overdue is paid before the second run.
- For a purchase, a currency is converted only if it will have more than its own purchases need. Once no purchase keeps the transition from being complete, foreign cash that none needs is converted to francs.
- If a purchase leaves a rest that's within the tolerance or too small to order, no cash is converted or held back for that rest.
- A conversion below the smallest one waits. If the fund would otherwise stall, it's rounded up to the smallest, from one currency that has that much to spare and no purchase that it has to make. What's left over stays where it went, as does cash that was converted for a last order and doesn't cover its headroom. Foreign cash that's worth less than the smallest conversion stays where it is, unless a shortfall or a deficit needs it.
- Cash that's too small to convert, or that other purchases leave so, is only held for what the other currencies can't supply, since more may join it.
- A conversion aims at no less than two minor units, so that the spread can't round it down to nothing.
- Two currencies that each lack cash for a purchase don't pool it to pay for one.
- Once nothing is awaited, a fund with no shortfall, no deficit and no cap that bars a trade is complete if each gap is within the tolerance or wouldn't pay for one order with its headroom. It's also complete if the other gaps, valued in francs, add up to at most a ten-thousandth of the mix, and those holdings show as too small to order. Otherwise it's stalled, and they show that they await cash.
- One calendar serves all markets. A dealing day that's closed moves to the next business day, or back if that would leave the month.
- A fill that costs more than its order's limit is rejected, so that somebody looks at it. To book it, raise that order's `max_cost` in the books.
- Payments that the caller enters may share a reference, and are then settled in turn. If they're in different currencies, a settlement of that reference is rejected.

### Scheduled pensions
- A pension's pay day is its due date, or if that's closed the business day before. One of more than nothing is in view if its pay day is past, or no further off than the look-ahead, in calendar days. Runs ignore the others.
- A pay day's deficit is what the reserve would lack if the francs owed to the fund that aren't late, and are due before that day, were added to the uncommitted francs, and all pensions through that day were taken off. Unfilled orders add nothing. So a deficit includes any shortfall of francs, but a shortfall leaves the schedule out.
- No purchase or conversion takes francs that a pay day needs, even for another currency's shortfall, and no more is kept than that takes.
- Francs that pensions need aren't money to come, for holding back a purchase or for a cutoff. A pension needs the last francs that are owed before its pay day, then the cash in hand, and then the first other francs to come.
- Francs come in time for a deficit if they aren't late, and are due before its pay day or as soon as a new conversion would settle. That counts sales, open or still to be released, open conversions, and those that the same run makes for a shortfall. So other foreign cash, and foreign money that's on its way, don't keep holdings within their tolerance from being sold.
- For what those francs won't cover, every holding that's over its target is sold down to it, even if less would do. What's still lacking is converted at once, with a hundredth extra, whatever the smallest conversion.
- Pensions aren't awaited, so a fund that holds the cash for those in view can be complete.
- A report that a pension was paid takes the amount off the francs and that pension, even if it isn't in view or the reserve is drawn on. Pensions that share a reference are paid in the order of the list, and a report can't pay more than is left of the first.
- A forecast pays each pension before the run on its pay day, or before its second run if that day is today or past. Its lowest balance is of settled francs, at its runs. If it ends before today, and so has no runs, that's today's balance.

### Caps
- An asset's cap is in its own currency, and by default there's none. What counts is the unfilled units of its open orders and the new one, at the latest price, unrounded and without headroom. Exactly the cap is allowed. Conversions have no cap.
- An order that would go over the cap is cut to fit, in whole lots, even for a shortfall or a deficit. The rest goes out as the open orders are filled or closed, unless the holding has come within its tolerance. Open orders that a rise in price puts over the cap stay as they are.
- If a cut would leave a rest that's too small to order, and wouldn't bring the holding within its tolerance, the order waits for any that are open. With none open, it leaves twice the smallest order, or half of the trade if that's less. If half is too small to order, all that fits goes out.
- A trade has a split if it could all go out in orders that each fit the cap and are large enough. If a cut would leave such a trade with a rest that has none, and wouldn't bring the holding within its tolerance, the order waits for any that are open. With none open, it's one of the fewest equal parts that fit. With a cap of 8 million and a smallest order of 5, a purchase of 10 goes out as 5 and 5, one of 17 in thirds, and one of 9, which has no split, as 8 alone.
- If the fund couldn't pay for all its purchases even with every excess sold, a capped purchase is split as if it were smaller by all that's lacking. That includes the headroom of its last order, taken to be a smallest one.
- A cut that brings a holding within its tolerance may strand the rest of a purchase, or of a trade that has no split. Any other sale may do so only if no order for it is open, holdings aren't being sold down, and the fund can do without all such rests. That takes money for the reserve, the pensions in view, every overdraft and all of every purchase with its headroom, where a currency's surplus counts only if it's enough to convert, and its lack as at least the smallest conversion.
- A purchase isn't held back if the cash covers all that its cap lets out. If the cash covers less, it's also held back where it would leave a rest that has no split, with the same exceptions as for a small rest.
- A holding whose open orders leave no room for another shows as on order.
- A cap bars a trade if no order would fit even with none open, because it's less than a lot or the smallest order. That includes an asset with a weight of 0 whose cap is less than a lot, unless all that's left of it fits. Nothing is sold, held or converted for that trade, and no money is expected from it. The holding shows as too small to order, and the fund is stalled once nothing else is awaited.
- A purchase has first call on no more cash than its next order can use, whether to hold or to convert. For a monthly fund, that's the order that would fit by its next cutoff. What the other purchases leave is still converted for the rest.
- For a shortfall, a deficit or a cutoff, a sale counts only as far as its cap lets it be sold and settled in time. Each order is taken to be filled after the run on its dealing day, or after today's if that's past, but one that's late keeps its room. A rest that would be left within the tolerance counts only while holdings are being sold down to their targets.
