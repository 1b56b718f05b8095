//! A small batch program, which keeps the books and sends what the pacer releases.
mod bank;
pub mod fund;

use bank::Bank;
use std::error::Error;
use stet_pacer::{forecast, record, release, Books, Ending, Event, Status, TimeDate, Trade};

/// Runs the batch once a day until the transition ends, and returns the closing books.
pub fn run_transition(
    mut books: Books,
    hedge_fund_pays: TimeDate,
    mut log: impl FnMut(String),
) -> Result<Books, Box<dyn Error>> {
    let (mandate, mut market) = (fund::mandate(), fund::market());
    let mut bank = Bank::new(hedge_fund_pays);
    for pension in &books.pensions {
        bank.schedule(pension);
    }
    let horizon = TimeDate { year: market.today.year + 1, month: 12, day: 31 };
    let mut last_outlook = String::new();

    loop {
        let (today, tomorrow) = (market.today, day_after(market.today));
        let reports = bank.reports(today);
        record(&mandate, &reports, &mut books)?;
        for report in &reports {
            if let Event::PensionPaid { pension, amount } = &report.event {
                let (paid, left) = (money(amount), money(&books.cash["CHF"]));
                log(format!("{today}  paid CHF {paid} in {pension}, which leaves CHF {left}"));
            }
        }

        let batch = release(&mandate, &market, &mut books)?;

        // A real batch saves its books here, before anything is sent.
        for order in &batch.orders {
            bank.send(order, &market);
            log(format!("{today}  {}", describe(&order.trade)));
        }

        if let Status::Complete | Status::Stalled = batch.status {
            log(format!("{today}  {:?}", batch.status));
            return Ok(books);
        }

        let future = forecast(&mandate, &market, &books, &tomorrow, &horizon)?;
        let mut outlook = match future.ending {
            Ending::Completes(day) => format!("should be complete on {day}"),
            Ending::Stalls(day) => format!("will stall on {day}"),
            Ending::StillUnderWay => format!("won't be complete by {horizon}"),
        };
        if !batch.late_receivables.is_empty() {
            outlook += &format!(" (late: {})", batch.late_receivables.join(", "));
        }
        for deficit in &batch.deficits {
            outlook +=
                &format!(" (deficit: CHF {} on {})", money(&deficit.amount), deficit.pay_day);
        }
        let lowest = future.lowest_francs;
        if lowest.amount < mandate.pension_reserve {
            outlook += &format!(" (down to CHF {} on {})", money(&lowest.amount), lowest.date);
        }
        if outlook != last_outlook {
            log(format!("{today}  {outlook}"));
            last_outlook = outlook;
        }
        market.today = tomorrow;
    }
}

fn money(amount: &i64) -> String {
    let sign = if *amount < 0 { "-" } else { "" };
    format!("{sign}{}.{:02}", (amount / 100).abs(), (amount % 100).abs())
}

fn describe(trade: &Trade) -> String {
    match trade {
        Trade::Sell { asset, units } => format!("sell {units} {asset}"),
        Trade::Convert { from, to, amount } => format!("convert {from} {} to {to}", money(amount)),
        Trade::Buy { asset, units, currency, max_cost } => {
            format!("buy {units} {asset} for at most {currency} {}", money(max_cost))
        }
    }
}

fn day_after(TimeDate { year, month, day }: TimeDate) -> TimeDate {
    let last_day = match month {
        2 if year % 4 == 0 && (year % 100 != 0 || year % 400 == 0) => 29,
        2 => 28,
        4 | 6 | 9 | 11 => 30,
        _ => 31,
    };
    match (month, day) {
        (12, 31) => TimeDate { year: year + 1, month: 1, day: 1 },
        _ if day == last_day => TimeDate { year, month: month + 1, day: 1 },
        _ => TimeDate { year, month, day: day + 1 },
    }
}

/// Has `cargo test` run the example in the library's README.md.
#[cfg(doctest)]
#[doc = include_str!("../../../README.md")]
struct Readme;
