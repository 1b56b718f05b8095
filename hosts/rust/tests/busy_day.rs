//! Times `record` on a day with very many reports.
use std::time::{Duration, Instant};
use stet_pacer::*;

fn report(reference: String, event: Event) -> Report {
    Report { reference, event }
}

/// Returns the reference of the report that was rejected, if any.
fn record_in_time(mandate: &Mandate, reports: &[Report], books: &mut Books) -> Option<String> {
    let started = Instant::now();
    let outcome = record(mandate, reports, books);
    let elapsed = started.elapsed();
    println!("{} reports: {elapsed:?}", reports.len());
    assert!(elapsed < Duration::from_secs(5), "{} reports took {elapsed:?}", reports.len());
    match outcome {
        Ok(()) => None,
        Err(stet::Error::Failed(rejected)) => Some(rejected.reference),
        Err(other) => panic!("{other}"),
    }
}

fn in_cash() -> Mandate {
    Mandate { cash_weight: 10_000, ..Mandate::with_defaults([].into(), 0) }
}

#[test]
fn a_month_of_pensions_is_recorded_in_either_order_or_not_at_all() {
    let mut opening = Books::with_defaults([("CHF".into(), 400_000_000_000)].into(), [].into());
    for month in 1..=12 {
        opening.pensions.extend((0..100_000).map(|number| Pension {
            reference: format!("pension {number} for month {month}"),
            amount: 300_000,
            due: TimeDate { year: 2027, month, day: 25 },
        }));
    }
    let paid = |pension: String| {
        report(format!("debit of {pension}"), Event::PensionPaid { pension, amount: 300_000 })
    };
    let mut reports: Vec<_> =
        opening.pensions[..100_000].iter().map(|each| paid(each.reference.clone())).collect();

    for _ in 0..2 {
        let mut books = opening.clone();
        assert_eq!(record_in_time(&in_cash(), &reports, &mut books), None);
        assert_eq!(books.cash["CHF"], 370_000_000_000);
        assert!(books.pensions == opening.pensions[100_000..]);
        reports.reverse();
    }

    reports.push(paid("nobody".into()));
    let mut books = opening.clone();
    assert_eq!(record_in_time(&in_cash(), &reports, &mut books).unwrap(), "debit of nobody");
    assert!(books == opening);
}

#[test]
fn a_hundred_fills_of_each_of_a_thousand_sales_are_recorded_and_so_are_their_receipts() {
    let today = TimeDate { year: 2027, month: 1, day: 11 };
    let mut market = Market { today, prices: [].into(), rates: [].into() };
    let mut mandate = Mandate::with_defaults([].into(), 0);
    let mut books = Books::with_defaults([].into(), [].into());
    for number in 0..=1000 {
        let (id, is_new) = (format!("CH{number:010}"), number == 1000);
        let weight = if is_new { 10_000 } else { 0 };
        mandate.assets.insert(id.clone(), Asset::with_defaults("CHF".into(), weight));
        market.prices.insert(id.clone(), "10000".parse().unwrap());
        books.holdings.insert(id, if is_new { 0 } else { 500_000 });
    }

    let (mut fills, mut receipts, amount) = (Vec::new(), Vec::new(), 50_000_000);
    for sale in release(&mandate, &market, &mut books).unwrap().orders {
        for part in 0..100 {
            let receivable = format!("fill {part} of order {}", sale.id);
            let fill = Event::Filled { order: sale.id, quantity: 5000, amount, due: sale.settles };
            fills.push(report(receivable.clone(), fill));
            let reference = format!("credit for {receivable}");
            receipts.push(report(reference, Event::Received { receivable, amount }));
        }
    }

    assert_eq!(record_in_time(&mandate, &fills, &mut books), None);
    assert_eq!(record_in_time(&mandate, &receipts, &mut books), None);
    assert_eq!(books.cash["CHF"], 5_000_000_000_000);
    assert!(books.open_orders.is_empty() && books.receivables.is_empty());
}

const COUNT: i64 = 150_000;
const DUE: TimeDate = TimeDate { year: 2027, month: 1, day: 13 };

/// Each list of the books has `COUNT` entries, and each name is shared by `sharing` of them.
fn full_books(sharing: i64) -> Books {
    let mut books = Books::with_defaults([].into(), [("bonds".into(), 2 * COUNT)].into());
    for id in 0..COUNT {
        let reference = format!("entry {}", id / sharing);
        let (francs, asset) = (String::from("CHF"), String::from("bonds"));
        let trade = match id % 3 {
            0 => Trade::Sell { asset, units: 2 },
            1 => Trade::Buy { asset, units: 2, currency: francs.clone(), max_cost: 2 },
            _ => Trade::Convert { from: francs.clone(), to: "USD".into(), amount: 2 },
        };
        books.open_orders.push(Order { id, trade, deals: DUE, settles: DUE });
        books.pensions.push(Pension { reference: reference.clone(), amount: 2, due: DUE });
        books.payables.push(Payment { reference, currency: francs, amount: 2, due: DUE });
    }
    books.receivables = books.payables.clone();
    books
}

/// A search or a shift of a list for each report would take minutes.
#[test]
fn every_kind_of_report_is_quick_in_any_order_and_with_shared_references() {
    let asset = Asset::with_defaults("CHF".into(), 10_000);
    let mandate = Mandate::with_defaults([("bonds".into(), asset)].into(), 0);
    let kinds: [fn(i64, String, i64) -> Event; 5] = [
        |order, _, amount| Event::Filled { order, quantity: amount, amount, due: DUE },
        |order, _, _| Event::Closed { order },
        |_, receivable, amount| Event::Received { receivable, amount },
        |_, payable, amount| Event::Paid { payable, amount },
        |_, pension, amount| Event::PensionPaid { pension, amount },
    ];

    // The steps go forward, backward and all over the lists. An amount of 2 settles an entry.
    for (step, sharing, amount) in [(1, 1, 2), (COUNT - 1, 1, 2), (7919, 1, 1), (1, COUNT, 2)] {
        let opening = full_books(sharing);
        for kind in kinds {
            let reports: Vec<_> = (0..COUNT)
                .map(|at| at * step % COUNT)
                .map(|id| (id, kind(id, format!("entry {}", id / sharing), amount)))
                .map(|(id, event)| report(format!("report {id}"), event))
                .collect();
            assert_eq!(record_in_time(&mandate, &reports, &mut opening.clone()), None);
        }
    }
}
