# Notes

## Open questions
- **Is the pension reserve one amount in francs?** It's taken to be, and to lie outside the mix. Once pensions have been paid from it, it's refilled before anything more is bought.
- **Is a target a share or an amount?** It's taken to be a share of what the fund is worth at the latest prices, less the reserve, so it moves with the prices.
- **What if a price rises after a purchase is released?** Each purchase carries the most that it may cost, fees included. The rules on cash rest on the caller sending that as the order's limit.

## Rules that must always hold
1. **Settled cash.** A purchase or a conversion is released only against settled, uncommitted cash in its own currency, counted in whole minor units.
2. **Pensions.** The pension reserve is never spent on investments.
3. **Targets.** No order takes a holding past its target at the latest reported prices, counting the orders that are still open.
4. **Once only.** Running the batch again doesn't spend the same cash twice, or book the same report twice.
5. **Dealing days.** An order for a monthly fund is released only in time for its dealing day.
6. **Progress.** If orders are filled and the money comes, however late, the fund reaches its new mix.
