# Notes

## Open questions
- **Which gives way, the reserve or a target?** The target holds. If the reserve can only be refilled by a sale that would pass a target, as when it lacks less than one lot, nothing is sold, and the run reports the shortfall and a stall. A small `cash_weight` leaves room for such rounding. Unsettled money counts toward the targets, so while large proceeds are late, nothing may be over its target, and the reserve then stays short until they come.
- **Should a purchase wait, if buying part of it now leaves a rest that's too small to order?** It doesn't. With a target of CHF 10 million, a smallest order of 5 million and 5.1 million in hand, it buys 5.1 million and is "complete", even if the rest comes the next day. Waiting would reach the mix, but could cost a dealing day.
- **Should a monthly fund have first call on cash that it can't use by its cutoff?** It has. Cash is held for it while it's below the smallest order and any money is still to come, however late, and is converted for it even if that can't settle in time. Another fund that could have used the cash then waits too, perhaps for months.
- **Should the mandate say what a sale costs?** It doesn't. With no `cash_weight`, a sale to refill the reserve falls short by its fee, and another follows. With no `min_order` either, a fixed fee takes all that each one brings, and the fund sells that much every day for ever, whatever its tolerance.
- **Is a fund that can't quite reach its mix complete, or stalled?** It's complete if each gap is within the tolerance, or wouldn't pay for one order with its headroom. It's stalled, even with no shortfall, if a larger gap is left because the money is in lots that can't be split, or is less than the smallest conversion. With a tolerance of 0 and no cash weight, rounding alone often causes that. It also stalls if two currencies each lack cash for a purchase, though together they could pay for one.
- **Should a holding that has come within its tolerance still be bought up to its target?** It isn't. So foreign cash that was already on its way for the rest is changed back, and pays the spread twice.
- **May more be converted than a purchase needs?** Yes, up to the smallest conversion, if the fund would otherwise stall. What's left over stays in that currency, as does cash that was converted for a last order and doesn't cover its headroom.
- **Is the pension reserve one amount in francs?** It's taken to be, and to lie outside the mix.
- **Is a target a share or an amount?** It's taken to be a share of what the fund is worth at the latest prices, less the reserve, so it moves with the prices. Late proceeds count at their full value until the caller writes them down.
- **What if prices move after an order is released?** It's judged at the prices of its release, and is never recalled, though a run points out one that would now overshoot. Each purchase carries the most that it may cost, fees included. The rules on cash rest on the caller sending that as the order's limit.

## Rules that must always hold
1. **Settled cash.** A purchase or a conversion is released only against settled, uncommitted cash in its own currency, counted in whole minor units.
2. **Pensions.** The pension reserve is never spent on investments.
3. **Targets.** No order takes a holding past its target at the latest reported prices, counting the orders that are still open.
4. **Once only.** Running the batch again doesn't spend the same cash twice, book the same report twice, or give two orders the same id.
5. **Dealing days.** An order for a monthly fund is released only in time for its dealing day.
6. **Progress.** If orders are filled and the money comes, however late, the fund reaches its new mix, or is told that it has stalled.

## Other rules
- Values and targets are rounded down to whole minor units, and a purchase's limit is rounded up. The fund's worth is rounded to Rappen once, after it's added up, so that money changing places moves no target.
- A sale goes out as soon as its asset takes orders, even if the money isn't needed yet.
- An asset with a weight of 0 is sold to the last unit, whatever its lot and smallest order. No other order for an asset is worth less than one minor unit.
- An asset is never sold while a purchase of it is open, or bought while a sale is.
- A holding within the tolerance is left alone. But all holdings that are over their targets are sold down if the reserve is short, or if an overdraft or a purchase couldn't be paid for otherwise.
- A purchase always commits its whole headroom. A gap that's too small to pay for an order with its headroom is bought if there's cash to spare, and otherwise doesn't keep the transition from being complete.
- With no cash to spare for its headroom, a holding is bought in ever smaller steps. For a monthly fund each step takes a month, unless the tolerance ends them.
- Cash goes first to shortfalls, francs before the rest, then to monthly funds by cutoff, and then to the largest gap.
- A shortfall is covered from other currencies, with a hundredth extra for the spread, unless money that isn't late is due as soon as a conversion would settle.
- Cash is held back for a monthly fund, except so far as money that isn't late is due before the day of its cutoff. What's still lacking at the cutoff waits a month.
- Money is late from the day after it was due. A receivable of nothing is never awaited or late.
- For a purchase, a currency is converted only if it will have more than its own purchases need. Once no purchase keeps the transition from being complete, foreign cash that none needs is converted to francs.
- If a purchase leaves a rest that's within the tolerance or too small to order, no cash is converted or held back for that rest.
- A conversion below the smallest one waits. If the fund would otherwise stall, it's rounded up to the smallest, from one currency that has that much to spare and no purchase that it has to make. Foreign cash that's worth less than the smallest conversion stays where it is, unless a shortfall needs it.
- A conversion aims at no less than two minor units, so that the spread can't round it down to nothing.
- One calendar serves all markets. A dealing day that's closed moves to the next business day, or back if that would leave the month.
- A fill that costs more than its order's limit is rejected, so that somebody looks at it. To book it, raise that order's `max_cost` in the books.
- Payments that the caller enters may share a reference, and are then settled in turn. If they're in different currencies, a settlement of that reference is rejected.
