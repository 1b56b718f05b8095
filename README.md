# Portfolio Transition Pacer

When the trustees of a Swiss pension fund approve a new mix of investments, getting there takes weeks. Sales have to settle before their money can be spent, some assets trade only once a month, and pensions have to be paid on the way. This library tells the fund's batch program, each day, what to sell, convert or buy next.

It's written in Stet and called from Rust. It has no state and no clock, and it sends no orders. Your program keeps the fund's `Books`, which are a plain struct, and each run plans afresh from them.

## The words that it uses

Money is counted in whole *minor units*, such as Rappen or cents, and prices are in minor units too. Weights and other shares are in hundredths of a percent, so 10,000 is the whole.

- The **mandate** is what the trustees approved, with the terms on which each asset trades.
- The **reserve** is an amount of francs that's kept for pensions, and is never invested.
- The **schedule** lists the pensions that are still to be paid. A pension's **pay day** is its due date, or the business day before if that's closed. It's **in view** if its pay day is past or within the **look-ahead**, which is 90 calendar days by default.
- The **mix** is all that the fund is worth at the latest prices, less the reserve and the pensions in view. Each asset has a **weight** in it, and so may cash.
- An asset's **target** is its share of the mix, so it moves with the prices. A holding that's within the **tolerance** of its target is usually left alone.
- An order is for whole **lots**, and is worth at least the asset's **smallest order**. The mandate may also set a **smallest conversion** between currencies.
- **Headroom** is how much more than the latest price a purchase may cost, for fees or a rise in price. Each purchase carries its limit as `max_cost`.
- A **cap** is the most of an asset that may be on order at once, in its own currency. A larger trade is **cut** into parts, which go out as earlier ones are filled or closed. The trade has a **split** if all of it can go out in orders that each fit the cap and are large enough.
- A **monthly fund** is an asset that trades on one **dealing day** a month. An order for it has to be in by the **cutoff**, which is some business days of notice earlier. It goes out in a **window** that opens the calendar's `lead_days` before the cutoff.
- Cash is **settled** once it's in the account, and **committed** if a bill or an open order may take it. Money that's owed to the fund is **late** from the day after it was due.
- A **shortfall** is what a currency's settled cash lacks today for its commitments, and in francs for the reserve too. It leaves the schedule out.
- A **deficit** is what the reserve would lack on a pay day in view, once the pensions through that day are paid. It counts the uncommitted francs, and the francs that are owed to the fund before that day and aren't late. Orders that aren't filled add nothing.
- A transition is **complete** when no order or money is awaited, and each holding is as near its target as it needs to be or can get. It's **stalled** if nothing is awaited, and it can't be completed without new money, prices or terms.

## Build it and try it

You need `stet` and `cargo`. Run these commands in this folder:

```sh
stet release pacer.stet --lib rust -o dist/rust
cargo run --offline --manifest-path hosts/rust/Cargo.toml
```

The first writes a Rust crate to dist/rust. The second runs a small batch program through a transition in which bonds are sold under a cap, pensions are paid each month and a hedge fund pays late.

## Use it

Add `stet_pacer = { path = "dist/rust" }` to your dependencies, with the path from your own crate. This is a whole program, and the project's tests run it as it stands here.

```rust
use stet_pacer::*;

fn main() -> Result<(), Box<dyn std::error::Error>> {
    let january = |day| TimeDate { year: 2027, month: 1, day };

    // The fund moves from all bonds to 60% bonds and 40% shares, with a reserve of CHF 500.00.
    let asset = |id: &str, weight| (id.into(), Asset::with_defaults("CHF".into(), weight));
    let mandate = Mandate::with_defaults([asset("bonds", 6000), asset("shares", 4000)].into(), 500_00);
    let mut books = Books::with_defaults([("CHF".into(), 500_00)].into(), [("bonds".into(), 100)].into());

    // A bond costs CHF 100.00, and a share costs CHF 50.00.
    let prices = [("bonds".into(), "10000".parse()?), ("shares".into(), "5000".parse()?)];
    let mut market = Market { today: january(4), prices: prices.into(), rates: [].into() };

    // The first run sells bonds, and has no cash to buy with yet.
    let sale = release(&mandate, &market, &mut books)?.orders.remove(0);
    assert_eq!(sale.trade, Trade::Sell { asset: "bonds".into(), units: 40 });

    // A quarter of the sale is filled, and its money arrives.
    let fill = Event::Filled { order: sale.id, quantity: 10, amount: 1000_00, due: january(6) };
    let credit = Event::Received { receivable: "fill 1".into(), amount: 1000_00 };
    let report = |reference: &str, event| Report { reference: reference.into(), event };
    record(&mandate, &[report("fill 1", fill), report("credit 1", credit)], &mut books)?;

    // The next run spends just that much.
    market.today = january(6);
    let purchase = release(&mandate, &market, &mut books)?.orders.remove(0);
    assert!(matches!(purchase.trade, Trade::Buy { units: 20, max_cost: 1000_00, .. }));
    println!("{:?}\n{:?}", sale.trade, purchase.trade);
    Ok(())
}
```

Enter the pensions that are coming in the books' `pensions`. Then do these three things on each business day:

1. Call **`record`** with the fills, closed orders, settlements and pensions paid since the last run. Put anything else, such as dividends, straight into the books.
2. Call **`release`** with the latest prices. It returns the orders, each holding's progress, any shortfalls, deficits or late money, and whether the transition is complete or stalled.
3. **Save the books, and then send the orders,** with each purchase's `max_cost` as its limit. After a crash, the books' `open_orders` and their ids say what should have gone out.

Call **`forecast`** to see the remaining orders day by day, the date of completion and the lowest balance of francs until then. You tell it when you expect any late money, and it changes nothing. Today's orders come from the books as they are, so money that isn't recorded yet is spent tomorrow at the earliest.

These four settings are 0 by default, and a real fund should set them:

- The mandate's `tolerance` keeps moving prices from bringing new orders for ever.
- A small `cash_weight` keeps fees and rounding from leaving the reserve short.
- Each asset's `headroom` leaves room for fees in its limit.
- Each asset's `min_order` should be well above the broker's fee, so that no sale is all fee.

An asset has no cap unless you set its `cap`, and conversions never have one. `cargo doc` describes every field, and NOTES.md has the detailed rules.

## Limits

### Pensions and the reserve
- **The reserve can stay short, or a deficit can remain,** since no sale passes a target to cure one. That happens if less than a lot or the smallest order is lacking. It also happens while large proceeds are late, because those count in full toward the targets until you write them down. Each run reports what's lacking, and the fund stalls once nothing is awaited.
- **What's sold for a deficit may settle after the pay day.** A cap makes that likelier.
- **Foreign cash may be invested because a sale that isn't filled yet would pay a pension.** If that sale finds no buyer, each run lists the deficit, but nothing is left to convert.
- **A pension that comes into view can force a sale of what was just bought.** It comes off the mix only then, and a fund that was complete is under way again. If pensions come into view faster than those sales settle, the fund stays under way until the schedule runs out. A longer look-ahead or a `cash_weight` helps.
- **A forecast ends at the first completion,** even with pensions still to come into view. Its orders and its lowest balance leave those out.

### Caps
- **A cap isn't a daily limit.** It counts only what's unfilled, so a run after a fill can release more on the same day.
- **A cap that's less than a lot or the smallest order stalls the fund,** and that holding shows as too small to order. A cap that only just equals the smallest order can do so too. With both at 1 million and a price of 104.25, no whole number of units fits.
- **A cap that's less than twice the smallest order can leave a rest that's never ordered.** That happens if the trade has no split, or if prices or fees change what's left of it.
- **A split doesn't put the most first, even when a pension is near.** Its parts are equal, which best survives a move in prices. With a cap of 8 million and a smallest order of 5 million, a sale of 17 million brings 5.67 million by its first settlement, where 7 million was possible.

### Currencies
- **Currencies are drawn on in a fixed order,** and not by size. Francs come first, and then the others in the order of the market's `rates`, which in Rust is alphabetical. For a purchase of CHF 10 million, EUR 9.95 million may be converted first. The last 50,000 are then too small to convert, and wait, though there were dollars for it all.
- **A purchase can wait for a rest that's too small to convert,** such as one that the dealer's spread leaves. It may wait until all other money has come, and then buy no more than it could have at first.
- **A spread can be paid twice.** A holding within its tolerance isn't bought further, so foreign cash that was on its way for it is changed back.

### Reports
- **Pensions that share a reference are paid in the order of the list,** whatever their dates. List the earliest first, or give each its own reference.
- **A fill is rejected once its order is closed,** and then no report of that call is booked. Report an order as closed only after its last fill.
- **An order that misses its dealing day is listed as late only after its settlement day.** If a monthly fund settles slowly, its next window can pass without a warning.

### How a transition ends
- **A transition may not end if fees take all that a sale brings.** The mandate carries no fees, so a sale that falls short by its fee is followed by another, and one for the reserve can be repeated every day.
- **A fund can stall though an order would help,** since two currencies that each lack cash for a purchase don't pool it to pay for one. It also stalls if more than a ten-thousandth of its mix is lacking, and that money is in holdings or amounts that are too small to sell or convert.
- **A complete fund can lack almost one smallest order of each asset,** and a ten-thousandth of its mix besides. A purchase waits for the rest of its cash to avoid that, but only if enough is still to come.

## What's proved

Stet's prover has checked these rules for every input:

- **Settled cash.** A purchase or a conversion is released only against settled, uncommitted cash in its own currency. A purchase commits at least its cost at the latest price.
- **Reports.** A fill moves no cash. It changes its order, its holding and what's owed, by just the amounts reported. Only a receipt adds cash, in the currency that was owed, and that much comes off what's owed. No report lowers the uncommitted cash except that of a pension, which takes the same amount off the francs and that pension.
- **The reserve.** A run that spends francs leaves the whole reserve uncommitted, and each run says just what the reserve lacks.
- **Deficits.** Each run lists just the pay days in view that have a deficit, with the right amounts. A run that spends francs leaves none.
- **Targets.** When a sale is released, it and the asset's other open sales don't take the holding below its target. Nor do purchases take it above. That includes working out the target from the books, the latest prices and the pensions in view.
- **Caps.** When an order is released, it and the unfilled part of the asset's other orders are together worth no more than its cap, at the latest price.
- **Once only.** Released orders are added to the books, where the next run counts them. Each has a new id. A report is booked once, and sending it again under the same reference changes nothing and isn't an error. Under another reference, it counts as a new report. A call that fails changes nothing.
- **Dealing days.** Orders go out only on business days. One for a monthly fund is for a real dealing day, and goes out within that day's window. Each order is dated to settle as its terms say.
- **Order sizes.** An order for an asset that stays in the mix is in whole lots, and is worth at least its smallest order and at least one minor unit.
- **Progress, in part.** A fund that's called complete or stalled has no open order, and is owed no money. It holds no asset with a weight of 0, except that a stalled fund may hold one whose cap is too small for any sale. A complete fund has no shortfall, and has uncommitted francs for its reserve and every pension that's due within the look-ahead.

These rules are written as claims on `release` and `record` in pacer.stet. Each is about one call, on the books that you pass. The proofs can't tell whether you saved the last call's books, with `recorded` and `next_order_id`, whether those match the custodian's, or whether you sent each `max_cost` as a limit. Overflow is checked at run time, and gives an error.

It isn't proved that pensions can be paid. A run may invest the francs in hand because others are due before the pay day, and those can come late. The rules on the reserve and deficits also say nothing about spending other currencies.

## What's only tested

- Orders are released at all, and no day of a window is missed.
- A valid new report is accepted, and any other is refused for the right reason.
- A run is refused if a price or a rate is missing, a holding isn't in the mandate, or the weights don't add up. The proofs of targets and caps rely on that.
- A transition ends, a complete fund has reached its new mix, and a stalled one can get no nearer.
- A purchase is held back, and a monthly fund has first call on cash, when NOTES.md says so. Holding a purchase back doesn't keep it from ever being made.
- No more francs are kept than the pay days need, the right amounts are sold or converted for a deficit, and deficits are listed once each and in order.
- A cut order is as large as NOTES.md says, a trade that has a split all goes out, and a rest within the tolerance is sold when it's needed. A capped sale is counted on only for what it can bring in time, and a cap that's never reached changes nothing.
- Scarce cash goes to the right purchase, the right amounts are converted between the right currencies, and a purchase's limit is no higher than its headroom allows.
- Forecasts, each holding's progress and the shortfalls in other currencies are right.
- Calls return and don't panic, and the Rust caller works.

The tests run generated funds through whole transitions, with moving prices, an unreliable broker, pensions and caps. Other funds have large smallest orders and money that comes in installments, or prices and amounts of a few minor units. Splits are checked against a search of all possible orders, and `record` against a slow model.

One test fund has 2,000 assets, and a run takes up to about 40 ms. That time grows with the square of the number of assets. A schedule of 100,000 pensions adds up to about 120 ms, and so do caps that spread every sale over the whole look-ahead. A forecast takes one run for each business day. `record` takes time in step with the reports and the books, and books 100,000 pensions from a schedule of 1.2 million in under a second.

## Working on it

`stet test` runs the library's tests, and `stet test --scripts` also runs the Rust caller's and the example above. `stet prove` checks the claims.

| Where | What it holds |
|-|-|
| pacer.stet | The three calls, and their claims |
| src/mandate, market, books, order, reports, batch, problem | What goes in and comes out |
| src/money, calendar, valuation, position, pensions | Amounts, dates, targets, and what the pay days need |
| src/survey, agenda | Which holdings to trade, and in what order |
| src/inflows, budget | The money to come, and what the fund will have left |
| src/caps, plan, leeway | What a cap allows, and how a trade is cut under it |
| src/funding, pacing, treasury, conversions | Who gets the cash, which purchase waits, and what's converted |
| src/desk | The only place where orders are made, which holds each to the proved rules |
| src/booking, ledger, blotter, dues, pile, outlook | Booking what happened, or what a forecast assumes |
| src/rules, booking_rules, dealing_rules, pension_rules, proofs/ | The terms of the claims, and lemmas |
| proofs/ | Proofs that `stet prove` saved because they took a long search |
| tests/, and .tests files in src/ | The library's tests, which share src/samples.tests and tests/fund.tests |
| hosts/rust/ | The Rust caller and its tests, which test/hosts.sh runs |
