# Portfolio Transition Pacer

A library for Rust that says what a Swiss pension fund should sell, convert or buy next on its way to a new mix. It waits for cash to settle, meets the cutoffs of funds that trade monthly, keeps the pension reserve, and replans when proceeds are late. It has no state and no clock: your program keeps the `Books`, a plain struct, and each run plans afresh from them.

## Build and try it

    stet release pacer.stet --lib rust -o dist/rust
    cargo run --offline --manifest-path hosts/rust/Cargo.toml
    cargo test --offline --manifest-path hosts/rust/Cargo.toml

The first line writes the crate, which you add as `stet_pacer = { path = "dist/rust" }`. The second runs a small batch program through a transition in which a hedge fund pays late.

## Use it

```rust
use stet_pacer::*;

fn main() -> Result<(), Box<dyn std::error::Error>> {
    let january = |day| TimeDate { year: 2027, month: 1, day };

    // From all bonds to 60% bonds and 40% shares, keeping CHF 500.00 for pensions.
    let asset = |id: &str, weight| (id.into(), Asset::with_defaults("CHF".into(), weight));
    let mandate = Mandate::with_defaults([asset("bonds", 6000), asset("shares", 4000)].into(), 500_00);
    let mut books = Books::with_defaults([("CHF".into(), 500_00)].into(), [("bonds".into(), 100)].into());

    // Prices are in minor units too, so these are CHF 100.00 and CHF 50.00.
    let prices = [("bonds".into(), "10000".parse()?), ("shares".into(), "5000".parse()?)];
    let mut market = Market { today: january(4), prices: prices.into(), rates: [].into() };

    let sale = release(&mandate, &market, &mut books)?.orders.remove(0);
    assert_eq!(sale.trade, Trade::Sell { asset: "bonds".into(), units: 40 });

    // A quarter of the sale is filled and settles, and only that much is spent.
    let fill = Event::Filled { order: sale.id, quantity: 10, amount: 1000_00, due: january(6) };
    let credit = Event::Received { receivable: "fill 1".into(), amount: 1000_00 };
    let report = |reference: &str, event| Report { reference: reference.into(), event };
    record(&mandate, &[report("fill 1", fill), report("credit 1", credit)], &mut books)?;

    market.today = january(6);
    let purchase = release(&mandate, &market, &mut books)?.orders.remove(0);
    assert!(matches!(purchase.trade, Trade::Buy { units: 20, max_cost: 1000_00, .. }));
    Ok(())
}
```

On each business day:
1. **`record`** the fills, closed orders and settlements since the last run. Put anything else, such as pensions paid or dividends, straight into the books.
2. **`release`** with the latest prices. It returns the orders, each holding's progress, any shortfall or late money, and whether the transition is complete or stalled.
3. **Save the books, and then send the orders,** with each purchase's `max_cost` as its limit. After a crash, the books' `open_orders` and their ids say what should have gone out.

**`forecast`** gives the remaining orders day by day and the date of completion, for a day on which you expect late money. It changes nothing.

For a real fund, set the mandate's `tolerance`, so that moving prices don't bring new orders for ever, and each asset's `headroom`, so that its limit leaves room for fees. `cargo doc` describes every field, and NOTES.md has the rules in detail.

## What's proved

For every input:
- Released purchases and conversions are covered by settled cash in their own currency, after all payables and open orders. A purchase commits at least its cost at the latest price.
- A run that spends francs leaves the whole pension reserve on top of that, and no report that `record` accepts lowers the uncommitted cash.
- When an order is released, it and the open orders on its side don't take the holding past its target. That includes working out the target from the books and the prices.
- Released orders are added to the books, where the next run counts them. Booked references are remembered, and a list of reports that were all booked before changes nothing. Nor does a call that fails.

The claims are on `release` and `record` in pacer.stet, in the terms of src/rules.stet.

**Only tested:** that any order is released at all and the mix is reached, dealing days, who gets scarce cash, how much is converted, what fills and receipts add to the books, statuses, forecasts, and the Rust caller. The tests include generated funds with moving prices and an unreliable broker, and one of 2,000 assets, for which a run takes about 30 ms. Overflow is checked at run time, and gives an error. Nothing here can check that your books match the custodian's.

## Layout

| Where | What |
|-|-|
| pacer.stet | The three calls |
| src/mandate, books, order, market, batch | What goes in and comes out |
| src/agenda, funding, treasury, inflows | What to trade, and who gets the cash |
| src/desk, position, valuation, calendar | The size and dates of each order |
| src/reports, outlook | Booking what happened, or what a forecast assumes |
| tests/, and beside each module | The library's tests |
| hosts/rust/ | The Rust caller and its tests, which test/hosts.sh runs |
