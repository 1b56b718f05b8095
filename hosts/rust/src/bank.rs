//! A stand-in for the brokers and the custodian. It fills large sales in parts, and may pay the
//! hedge fund's proceeds late. It pays the pensions by standing order.
use stet_pacer::{Event, Market, Order, Pension, Quote, Report, TimeDate, Trade};

const LARGEST_FILL: i64 = 80_000;

pub struct Bank {
    hedge_fund_pays: TimeDate,
    /// What's still to be reported, and on which day.
    pending: Vec<(TimeDate, Report)>,
}

impl Bank {
    pub fn new(hedge_fund_pays: TimeDate) -> Bank {
        Bank { hedge_fund_pays, pending: Vec::new() }
    }

    pub fn schedule(&mut self, pension: &Pension) {
        let event =
            Event::PensionPaid { pension: pension.reference.clone(), amount: pension.amount };
        let report = Report { reference: format!("{} debit", pension.reference), event };
        self.pending.push((pay_day(pension.due), report));
    }

    pub fn send(&mut self, order: &Order, market: &Market) {
        let fill = format!("order {} fill", order.id);
        let filled = |quantity, amount| Event::Filled {
            order: order.id,
            quantity,
            amount,
            due: order.settles,
        };
        let received = |amount| Event::Received { receivable: fill.clone(), amount };
        let paid = |amount| Event::Paid { payable: fill.clone(), amount };
        let mut report = |day, name, event| {
            self.pending
                .push((day, Report { reference: format!("order {} {name}", order.id), event }))
        };

        match &order.trade {
            Trade::Sell { asset, units } => {
                let sold = LARGEST_FILL.min(*units);
                let proceeds = worth(sold, market.prices[asset]);
                report(order.deals, "fill", filled(sold, proceeds));
                if sold < *units {
                    report(order.deals, "lapse", Event::Closed { order: order.id });
                }
                let pays = if asset == "hedge fund" { self.hedge_fund_pays } else { order.settles };
                report(pays, "credit", received(proceeds));
            }
            Trade::Convert { from, to, amount } => {
                let rate =
                    |currency| market.rates.get(currency).map_or(ONE, |rate| rate.units().into());
                let bought = (i128::from(*amount) * rate(from) / rate(to)).try_into().unwrap();
                report(order.deals, "fill", filled(*amount, bought));
                report(order.settles, "debit", paid(*amount));
                report(order.settles, "credit", received(bought));
            }
            Trade::Buy { asset, units, .. } => {
                let cost = worth(*units, market.prices[asset]);
                report(order.deals, "fill", filled(*units, cost));
                report(order.settles, "debit", paid(cost));
            }
        }
    }

    pub fn reports(&mut self, today: TimeDate) -> Vec<Report> {
        let (ready, later): (Vec<_>, _) =
            self.pending.drain(..).partition(|(day, _)| *day <= today);
        self.pending = later;
        ready.into_iter().map(|(_, report)| report).collect()
    }
}

/// Moves a day at a weekend back to Friday. This fund has no holidays, and pays late in the month.
fn pay_day(due: TimeDate) -> TimeDate {
    // This is Zeller's congruence, in which Saturday is 0.
    let (year, month) =
        if due.month < 3 { (due.year - 1, due.month + 12) } else { (due.year, due.month) };
    match (due.day + 13 * (month + 1) / 5 + year + year / 4 - year / 100 + year / 400) % 7 {
        weekend @ (0 | 1) => TimeDate { day: due.day - 1 - weekend, ..due },
        _ => due,
    }
}

/// The raw units of a `Quote` of 1.
const ONE: i128 = 100_000_000;

fn worth(units: i64, price: Quote) -> i64 {
    (i128::from(units) * i128::from(price.units()) / ONE).try_into().unwrap()
}
