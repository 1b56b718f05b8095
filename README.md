# Portfolio Transition Pacer

A library for Rust that says what a Swiss pension fund should sell, convert or buy next on its way to a new mix. It waits for cash to settle, meets the cutoffs of funds that trade monthly, caps how much of an asset is on order, keeps the pension reserve, plans for the pensions that fall due on the way, and replans when proceeds are late. It has no state and no clock: your program keeps the `Books`, a plain struct, and each run plans afresh from them.

## Build and try it

    stet release pacer.stet --lib rust -o dist/rust
    cargo run --offline --manifest-path hosts/rust/Cargo.toml
    cargo test --offline --manifest-path hosts/rust/Cargo.toml

The first line writes the crate, which you add as `stet_pacer = { path = "dist/rust" }`. The second runs a small batch program through a transition in which bonds are sold under a cap, pensions are paid each month and a hedge fund pays late.

## Use it

```rust
use stet_pacer::*;

fn main() -> Result<(), Box<dyn std::error::Error>> {
    let january = |day| TimeDate { year: 2027, month: 1, day };

    // From all bonds to 60% bonds and 40% shares, keeping CHF 500.00 for pensions.
    let asset = |id: &str, weight| (id.into(), Asset::with_defaults("CHF".into(), weight));
    let mandate = Mandate::with_defaults([asset("bonds", 6000), asset("shares", 4000)].into(), 500_00);
    let mut books = Books::with_defaults([("CHF".into(), 500_00)].into(), [("bonds".into(), 100)].into());

    // Prices are in minor units too, so these are CHF 100.00 and CHF 50.00.
    let prices = [("bonds".into(), "10000".parse()?), ("shares".into(), "5000".parse()?)];
    let mut market = Market { today: january(4), prices: prices.into(), rates: [].into() };

    let sale = release(&mandate, &market, &mut books)?.orders.remove(0);
    assert_eq!(sale.trade, Trade::Sell { asset: "bonds".into(), units: 40 });

    // A quarter of the sale is filled and settles, and only that much is spent.
    let fill = Event::Filled { order: sale.id, quantity: 10, amount: 1000_00, due: january(6) };
    let credit = Event::Received { receivable: "fill 1".into(), amount: 1000_00 };
    let report = |reference: &str, event| Report { reference: reference.into(), event };
    record(&mandate, &[report("fill 1", fill), report("credit 1", credit)], &mut books)?;

    market.today = january(6);
    let purchase = release(&mandate, &market, &mut books)?.orders.remove(0);
    assert!(matches!(purchase.trade, Trade::Buy { units: 20, max_cost: 1000_00, .. }));
    Ok(())
}
```

Enter the pensions that are coming in the books' `pensions`. Runs plan for those whose pay day is within the mandate's `look_ahead_days`, which is 90 by default.

To limit how much of an asset is on order at once, set its `cap`, in minor units of its own currency. A larger trade then goes out in parts, as the open orders are filled or closed. The parts are sized so that the last is still large enough to order, where that's possible.

On each business day:
1. **`record`** the fills, closed orders, settlements and scheduled pensions paid (`Event::PensionPaid`) since the last run. Put anything else, such as dividends, straight into the books.
2. **`release`** with the latest prices. It returns the orders, each holding's progress, any shortfall or late money, the pay days that have a deficit, and whether the transition is complete or stalled.
3. **Save the books, and then send the orders,** with each purchase's `max_cost` as its limit. After a crash, the books' `open_orders` and their ids say what should have gone out.

**`forecast`** gives the remaining orders day by day, the date of completion and the lowest balance of francs until then, for a day on which you expect the late money that you're owed. It changes nothing. Today's orders come from the books as they are, so money that isn't recorded yet is spent tomorrow at the earliest.

For a real fund, set these four, which are 0 by default:
- The mandate's `tolerance`, so that moving prices don't bring new orders for ever.
- A small `cash_weight`, so that fees and rounding don't leave the reserve short.
- Each asset's `headroom`, so that its limit leaves room for fees.
- Each asset's `min_order`, well above the broker's fee, so that no sale is all fee.

`cargo doc` describes every field, and NOTES.md has the rules in detail.

## Limits
- **The reserve can stay short,** since no sale passes a target to refill it. That happens if it lacks less than a lot or the smallest order, or while large proceeds are late, because those count toward the targets.
- **A deficit can remain where only passing a target would cure it,** for the same reasons. It also remains if what's sold for it can't deal and settle before the pay day, which a cap makes likelier.
- **A pension that comes into view can force a sale of what was just bought.** It comes off the mix only then, and a fund that was complete is under way again. If pensions come into view faster than those sales settle, the fund stays under way until the schedule runs out. A longer look-ahead or a `cash_weight` helps.
- **A cap isn't a daily limit.** It counts only what's unfilled, so a run after a fill can release more on the same day.
- **A cap that's less than a lot or the smallest order stalls the fund,** and that holding shows as too small to order. One that's less than twice the smallest order can leave a rest that's never ordered, if the trade can't be split into allowed orders, or if prices or fees change what's left of it.
- **A transition may not end if fees take all that a sale brings.** The mandate carries no fees, so a sale for the reserve is then repeated every day.
- **A spread can be paid twice.** A holding within its tolerance isn't bought further, so foreign cash that was on its way for it is changed back.
- **A fund can stall though an order would help,** if two currencies could only pay for a purchase together. It also stalls if more than a ten-thousandth of its mix is lacking, and that money is in holdings or amounts that are too small to sell or convert.
- **A complete fund can lack almost one smallest order of each asset,** and a ten-thousandth of its mix besides. A purchase waits for the rest of its cash to avoid that, but only if enough is still to come.
- **Currencies are converted in the order of the market's `rates`,** and not by size. For a purchase of CHF 10 million, EUR 9.95 million may be converted first. The last 50,000 are then too small to convert, and wait, though there were dollars for it all.
- **A split doesn't put the most first, even when a pension is near.** Its parts are equal, which best survives a move in prices. With a cap of 8 million and a smallest order of 5 million, a sale of 17 million brings 5.67 million by its first settlement, where 7 million was possible.
- **Foreign cash may be invested because a sale that isn't filled yet would pay a pension.** If that sale finds no buyer, each run lists the deficit, but nothing is left to convert.
- **Pensions that share a reference are paid in the order of the list,** whatever their dates. List the earliest first, or give each its own reference.
- **A forecast ends at the first completion,** even with pensions still to come into view. Its orders and its lowest balance leave those out.
- **An order that misses its dealing day is listed as late only after its settlement day.** If a monthly fund settles slowly, its next window can pass without a warning.
- **A fill is rejected once its order is closed,** and so are the other reports in that call. Report an order as closed only after its last fill.
- **A cap that only just equals the smallest order can stall the fund.** With both at 1 million and a price of 104.25, no whole number of units fits.
- **A purchase can wait for a rest that's too small to convert,** such as one that the spread leaves. It may wait until all other money has come, and then buy no more than it could have at first.

## What's proved

For every input:
- **Settled cash.** A purchase or a conversion is released only against settled cash in its own currency, which no payable or open order has committed. A purchase commits at least its cost at the latest price.
- **Reports.** A fill moves no cash: it changes its order, its holding and what's owed, by just the amounts reported. Only a receipt adds cash, in its receivable's currency, and that much comes off what's owed. No report lowers the uncommitted cash except that of a pension, which takes the same amount off the francs and that pension.
- **The reserve.** A run that spends francs leaves the whole reserve uncommitted, and each run says just what the reserve lacks.
- **Deficits.** A pay day has a deficit if the pensions through that day would draw on the reserve, even with the francs that are owed to the fund before then and aren't late. Each run lists just the deficits within the look-ahead, with the right days and amounts. A run that spends francs leaves none.
- **Targets.** When a sale is released, it and the asset's other open sales don't take the holding below its target. Nor do purchases take it above. That includes working out the target from the books, the latest prices and the pensions within the look-ahead.
- **Caps.** When an order is released, it and the unfilled part of the asset's other orders are together worth no more than its cap, at the latest price.
- **Once only.** Released orders are added to the books, where the next run counts them. Each has a new id. A report is booked once, and sending it again under the same reference changes nothing and isn't an error. Under another reference, it counts as a new report. A call that fails changes nothing.
- **Dealing days.** Orders go out only on business days. One for a monthly fund is for a real dealing day, gives the whole notice, and is no more than the lead days early. Each is dated to settle as its terms say.
- **Order sizes.** An order for an asset that stays in the mix is in whole lots, and is worth at least its smallest order and at least one minor unit.
- **Progress, in part.** A fund that's called complete or stalled has no open order, and is owed no money. It holds no asset with a weight of 0, except that a stalled fund may hold one whose cap is too small for any sale. A complete fund is short of no currency, and has uncommitted francs for its reserve and every pension that's due within the look-ahead.

The claims are on `release` and `record` in pacer.stet, in the terms of src/rules.stet, booking_rules.stet, dealing_rules.stet and pension_rules.stet.

**Where the proofs stop.** Each is about one call, on the books that you pass. They can't tell whether you saved the last call's books, with `recorded` and `next_order_id`, whether those match the custodian's, or whether you sent each `max_cost` as a limit. Overflow is checked at run time, and gives an error.

It isn't proved that pensions can be paid. A run may invest the francs in hand because others are due before the pay day, and those can come late. The rules on the reserve and deficits also say nothing about spending other currencies.

**Only tested:**
- That any order is released at all, and no day of a window is missed.
- That a valid new report is accepted, the reason for refusing another, and how long recording takes.
- That a run is refused if a price or a rate is missing, a holding isn't in the mandate, or the weights don't add up. Targets and caps rely on that.
- That a transition ends, that a complete fund has reached its new mix, and that a stalled one can get no nearer.
- When a purchase is held back, that this doesn't keep it from ever being made, and when a monthly fund has first call on cash.
- That no more francs are kept than the pay days need, what's sold or converted for a deficit, and that deficits are listed once each and in order.
- That a cut order is as large as NOTES.md says, that a trade that can be split all goes out, when a rest within the tolerance is needed, what a capped sale is counted on to bring by a day, and that a cap that's never reached changes nothing.
- Who gets scarce cash, how much is converted and between which currencies, that a purchase's limit is no higher than its headroom allows, the size of shortfalls in other currencies, each holding's progress, forecasts, and the Rust caller.
- That calls return, and don't panic.

The tests run generated funds through whole transitions, with varied tolerances and smallest conversions, moving prices, an unreliable broker and pensions paid on the way, with a schedule and without, and with caps and without. Others have large smallest orders and money that comes in installments, or prices and amounts of a few minor units. Splits are checked against a search of all possible orders, and `record` against a slow model. One fund has 2,000 assets, and a run takes about 40 ms. That time grows with the square of the number of assets. A schedule of 100,000 pensions adds about 120 ms. Caps that spread every sale over the whole look-ahead add about as much again, and a forecast takes one run for each day that they add. `record` takes time in step with the reports and the books: under a second for 100,000 pensions on a schedule of 1.2 million.

## Layout

| Where | What |
|-|-|
| pacer.stet | The three calls |
| src/mandate, books, order, market, batch | What goes in and comes out |
| src/agenda, funding, pacing, treasury, inflows, leeway | What to trade, and who gets the cash |
| src/pensions | The pensions in view, and what their pay days need |
| src/desk, position, valuation, calendar | The size and dates of each order |
| src/reports, ledger, pile, outlook | Booking what happened, or what a forecast assumes |
| src/rules, booking_rules, dealing_rules, pension_rules, proofs/ | The terms of the claims, and lemmas |
| tests/, and beside each module | The library's tests |
| hosts/rust/ | The Rust caller and its tests, which test/hosts.sh runs |
