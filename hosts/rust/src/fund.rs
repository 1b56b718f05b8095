//! A made-up pension fund of about CHF 200 million, which is moving out of bonds and a hedge fund.
use stet_pacer::{Asset, Books, Dealing, Mandate, Market, Pension, Quote, TimeDate};

/// A million francs or dollars, in minor units.
pub const MILLION: i64 = 100_000_000;

pub fn mandate() -> Mandate {
    let daily = |currency: &str, weight| Asset {
        min_order: MILLION / 100,
        headroom: 50,
        ..Asset::with_defaults(currency.into(), weight)
    };
    let monthly = |currency, weight| Asset {
        dealing: Dealing::Monthly { day: 31, notice: 5 },
        settlement_days: 10,
        ..daily(currency, weight)
    };
    let assets = [
        ("hedge fund".into(), monthly("USD", 0)),
        ("property".into(), monthly("CHF", 3000)),
        ("swiss bonds".into(), Asset { cap: Some(10 * MILLION), ..daily("CHF", 5500) }),
        ("world shares".into(), daily("USD", 1450)),
    ];
    Mandate {
        cash_weight: 50,
        tolerance: 100,
        min_conversion: MILLION / 100,
        ..Mandate::with_defaults(assets.into(), 3 * MILLION)
    }
}

pub fn books() -> Books {
    let pension = |month| {
        let due = TimeDate { year: 2027, month, day: 25 };
        Pension { reference: format!("pensions of {due}"), amount: MILLION, due }
    };
    Books {
        pensions: (1..=12).map(pension).collect(),
        ..Books::with_defaults(
            [("CHF".into(), 5 * MILLION)].into(),
            [("hedge fund".into(), 40_000), ("swiss bonds".into(), 1_400_000)].into(),
        )
    }
}

pub fn market() -> Market {
    let quote = |(name, price): (&str, &str)| (name.into(), price.parse::<Quote>().unwrap());
    let prices = [
        ("hedge fund", "152000"),
        ("property", "18840"),
        ("swiss bonds", "10425"),
        ("world shares", "9712.5"),
    ];
    Market {
        today: TimeDate { year: 2027, month: 1, day: 11 },
        prices: prices.map(quote).into(),
        rates: [("USD", "0.88")].map(quote).into(),
    }
}
