# Reviews

## 8 January 2027, at 35cb1e5

I called the built crate from a Rust program that isn't committed. It ran 60,000 generated funds through whole transitions, with three currencies, monthly funds, caps, pensions and fees. It looked for forecasts that differ from the runs, trades that are undone, idle cash, missed cutoffs and pensions that draw on the reserve needlessly, and I read the smallest cases of each kind that it flagged. Another 80,000 funds were forecast with their caps and without. By hand I tried overdue bills, repeated references, long schedules and the limits that README.md names. I didn't generate moving prices or partial fills, which the project's own tests do.

The cases below start on Monday 11 January 2027. Unless they say otherwise, assets are daily, in francs and cost 100.00, a dollar is worth a franc, there's no cash or reserve, and the terms are the defaults.

### Bugs

**1. A cap can leave a pension unfunded for good, though the fund could pay it.**
- Input: 1,000,000 bonds have all the weight, with a cap of 5 million and a smallest order of 1 million. The tolerance is 1%. A pension of 5.8 million is due on 25 February.
- Right: it sells 58,000 bonds in two orders, such as 38,000 and 20,000, and is complete. It does just that with a tolerance of 0 or of 10%, and with no cap it sells them in one. The ticket says that the rest of a cut order goes out later, and NOTES.md that holdings are sold down to their targets for a deficit, even within the tolerance. The cap is five times the smallest order, so README.md's limit on small caps doesn't apply. NOTES.md's rule on cuts does except one that brings the holding within its tolerance, but no owner would want that at the cost of a pension.
- Seen: it sells 50,000 on the 11th, and never the other 8,000. It's stalled from the 13th, with the bonds shown as on target, and the pension overdraws the account by 800,000.
- The same happens with a reserve of 5.8 million in place of the pension, which stays 800,000 short. It also happens with no pension, if bonds have 94.2% and shares 5.8%: the fund stalls with 5 million of shares, and is complete if there's no cap.

**2. Recording a month's pensions takes minutes.**
- Input: the schedule has one entry for each pensioner and month, each with its own reference, and due on the 25th. One call of `record` reports January's as paid, in the order of the schedule.
- Right: a few seconds at most. README.md offers schedules of 100,000 pensions, and `release` takes 0.2 s on one of 480,000.
- Seen:

| Pensioners | Months | `record` |
|-|-|-|
| 25,000 | 1 | 0.6 s |
| 100,000 | 1 | 16 s |
| 40,000 | 12 | 64 s |
| 100,000 | 3 | 86 s |
| 100,000 | 12 | stopped after 9 minutes |

**3. A forecast's lowest balance can leave out a bill that's overdue, and so hide an overdraft.**
- Input: the mix is all cash, and the fund has 10 million. It owes 8 million that was due on Friday 8 January, and whose debit hasn't been reported yet. A pension of 3 million is due on 25 January, and the fund is owed 20 million on 1 February. `late_money_arrives` is 1 March.
- Right: the lowest balance is -1 million on 25 January. `release` lists that deficit for the same books. The day on which late money is expected to arrive says nothing of when the fund pays its own bills, and an overdue pension is paid before the forecast's second run.
- Seen: the lowest balance is +7 million, and the forecast completes on 1 February with the bill unpaid. With 12 January for `late_money_arrives` it's -1 million, though nothing that's owed to the fund is late.

### For the owner to decide

These follow README.md or NOTES.md, and could still hurt a fund.

- **Should a pension's cash be invested because other money is due in time?** With 5 million in hand, 5 million owed on 22 January and a pension of 5 million on the 25th, all the cash is invested on the 11th. If that money is late, the deficit first shows on the pay day itself.
- **Should the reserve wait for late money?** A fund with 10 million of bonds, an empty reserve of 2 million and a late receivable of 5 million sells nothing until the caller writes that down.
- **Should a pension below the smallest order go unfunded?** A fund with 100 million of bonds and a smallest order of 1 million sells nothing for a pension of 900,000. It stalls, and is overdrawn.
- **Should a forecast end before the pensions do?** With 10 million in cash and a pension of 3 million on 23 April, it says complete on 12 January. The runs buy 10 million, and sell 3 million of that on the 25th.
- **Should a shared reference pay the earliest pension?** If December's is listed before January's, the report of January's payment removes December's. January's then stays overdue. `Books` says that the schedule may be in any order.
- **Should all the cash for a capped purchase be converted at once?** A monthly dollar fund with a cap of 3 million has 36 million converted on 11 January, and the last of it is invested on 20 December. The ticket's case 8 in dollars converts 10.3 million and changes 300,000 back, though it's known from the start that this rest won't be bought.
- **Should an asset that leaves the mix be topped up by tiny orders?** With a cap of 10 million that's all on order and a smallest order of 1 million, a fall in price to 99.99 releases a sale of 10 units.
- **Should a cut look more than one order ahead?** With a cap of 8 million and a smallest order of 5, a purchase of 17 goes out as 8 and 8, and is called complete. Orders of 6, 6 and 5 would buy it all.
- **Should a sale that's all fee be repeated?** For a reserve that lacks 100.00, with fills that bring nothing, 60 runs released 60 sales.
- **Should a cutoff count on a sale that settles on the last day to convert it?** A dollar fund's cutoff is 22 January, and on the 19th such a sale is counted on. Its money is converted on the 20th, so the order goes out only if the dollars are recorded before the run on the cutoff itself.

## 8 January 2027, a second review, at ee9e7b9

The code is as it was for the review above, so its three bugs are still open. This one looked at what that left out. A Rust program that isn't committed ran 150,000 generated funds in up to five currencies, with fees and spreads. Two thirds of them also had holidays, odd terms, and up to 40 days of moving prices, partial fills, lapsed orders and late money. No call failed or panicked, every transition ended, and every forecast matched the runs that followed it with a perfect broker. Reversing the books' lists, or adding an unused currency or asset, changed no order. I also repeated runs and swapped the names of two currencies, and read the smallest cases that differed. A second run on the same day can release an order that the first didn't, and those that I read did no harm.

At the boundary with Rust, I tried impossible dates, negative and extreme numbers, odd names, four threads at once, and 1.8 million calls for leaks, and found nothing. I timed 165 currencies, many partial fills, and a forecast with 1.2 million pensions, which takes 29 s. I didn't check what README.md calls proved.

The cases start on the same day and with the same defaults as those above. "Monthly" means dealing on the 29th with 5 days' notice.

### Bugs

**4. A little cash in a third currency can hold up a large purchase for months.**
- Input: bonds have 88%, property 10% and cash 2%. The fund holds 880,000 bonds, USD 10.91 million and EUR 90,000, and is owed USD 1 million on 1 June. A euro is worth a franc too. Property's smallest order is 5 million, and the smallest conversion is 100,000.
- Right: it converts USD 10 million on 11 January, and buys 100,000 units on the 13th. The dollars are settled, nothing else needs them, and they pay for the whole purchase. NOTES.md says that foreign cash below the smallest conversion stays where it is, so the euros should make no difference. The program gives this answer if the 90,000 are dollars too, or if dollars and euros change places throughout.
- Seen: it converts only USD 9.91 million, and never the euros. The francs lie idle from 13 January until 1 June, beside USD 1 million that's spare. It then buys 99,100 units, and is called complete on 4 June, 90,000 short of the target. The same happens with a tolerance of 0.5% and a headroom of 0.2%.
- It can also cost a cutoff. Make property monthly, with a smallest order of 10 million, have the June dollars in hand, and start on 19 January. The purchase goes out on 17 February. With dollars and euros swapped, it goes out on 21 January.

**5. Recording a day's partial fills, or their settlements, takes minutes.** This is like bug 2, but the fund has no pensions.
- Input: the fund of 2,000 assets in hosts/rust/tests/large_fund.rs, from 4 January. Each of its first day's 857 daily sales, of CHF 50 million, is filled in equal parts. One call of `record` reports the fills, and another their receipts, in the same order.
- Right: a few seconds at most. SPEC.md has the caller report partial sales and their settlements, and `release` takes 0.5 s on the books that the most fills leave.
- Seen:

| Fills of each order | Reports in each call | The fills | The receipts |
|-|-|-|-|
| 10 | 8,570 | 0.1 s | 0.3 s |
| 100 | 85,700 | 26 s | 41 s |
| 200 | 171,400 | 92 s | 149 s |

### For the owner to decide

These follow README.md or NOTES.md, and could still hurt a fund.

- **Should dollars be invested because a sale that isn't filled yet would pay a pension?** A fund has USD 5 million, 3 million of bonds to sell off, and a pension of 2 million on 25 January. A dollar asset has all the weight, and gets all the dollars on the 11th. If the bonds find no buyer, each run lists the deficit, but nothing is left to convert, and the pension overdraws the account by 2 million.
- **Should a purchase wait for a rest that's too small to convert?** Take bug 4's fund with property in dollars, CHF 11 million as its only cash, and the June money in francs. A spread of 0.1% leaves the conversion USD 10,000 short. The purchase waits until 1 June, and then buys the same 99,900 units that it could have bought on 13 January.
- **Should cash be changed back each time that a holding comes within its tolerance?** README.md says that a spread can be paid twice, but there's no bound. A monthly dollar fund and cash have half each, with 490,000 units, CHF 51 million and a tolerance of 2%. From 25 January, the price goes between 99.90 and 100.10 every three business days. About 1 million is converted seven times by 18 February, and nothing is bought in that month's window.
- **Should an order be pointed out once it has missed its dealing day?** A monthly sale that deals on 29 January and settles 30 business days later is never filled. It shows as on order, and is first listed as late on 15 March, so February's window passes without a warning.
- **Should a fill that's reported after its order was closed be bookable?** A sale of 100 is closed, and the next run sells the 100 again. A fill of 40 for the first order is then rejected, which stops any other reports in that call too.
- **Should a cap that equals the smallest order be refused?** With both at 1 million and a price of 104.25, no whole number of units fits, and the fund stalls with nothing bought. README.md warns of a stall only for a cap that's less.
