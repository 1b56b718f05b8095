use stet_pacer::*;

/// CHF 50 billion moves out of 1,000 assets and into 1,000 others, in five currencies.
fn reaches_its_new_mix(pensions: Vec<Pension>, cap: Option<i64>) {
    let rates = [("CHF", "1"), ("EUR", "0.94"), ("GBP", "1.11"), ("JPY", "0.58"), ("USD", "0.88")];
    let today = TimeDate { year: 2027, month: 1, day: 4 };
    let mut market = Market {
        today,
        prices: [].into(),
        rates: rates.map(|(currency, rate)| (currency.into(), rate.parse().unwrap())).into(),
    };
    let mut mandate =
        Mandate { tolerance: 100, ..Mandate::with_defaults([].into(), 20_000_000_000) };
    let mut books = Books { pensions, ..Books::with_defaults([].into(), [].into()) };
    for number in 0..2000 {
        let (id, is_new) = (format!("CH{number:010}"), number >= 1000);
        let currency = if is_new { rates[number % 5].0 } else { "CHF" };
        let mut asset = Asset::with_defaults(currency.into(), if is_new { 10 } else { 0 });
        asset.cap = cap;
        if number % 7 == 0 {
            asset.dealing = Dealing::Monthly { day: 1 + number as i64 % 31, notice: 20 };
        }
        mandate.assets.insert(id.clone(), asset);
        market.prices.insert(id.clone(), "10000".parse().unwrap());
        books.holdings.insert(id, if is_new { 0 } else { 500_000 });
    }

    let started = std::time::Instant::now();
    let outlook =
        forecast(&mandate, &market, &books, &today, &TimeDate { month: 12, ..today }).unwrap();
    println!("forecast: {:?}", started.elapsed());
    assert!(matches!(outlook.ending, Ending::Completes(_)), "{:?}", outlook.ending);

    let started = std::time::Instant::now();
    let batch = release(&mandate, &market, &mut books).unwrap();
    println!("release: {:?}", started.elapsed());
    assert_eq!(batch.orders, outlook.days[0].orders);
}

#[test]
fn a_large_fund_reaches_its_new_mix() {
    reaches_its_new_mix(Vec::new(), None);
}

#[test]
fn a_large_fund_reaches_its_new_mix_with_100_000_pensions_on_its_schedule() {
    let pension = |number: i64| Pension {
        reference: format!("pension {number}"),
        amount: 300_000,
        due: TimeDate { year: 2027, month: 2 + number % 11, day: 1 + number % 28 },
    };
    reaches_its_new_mix((0..100_000).map(pension).collect(), None);
}

#[test]
fn a_large_fund_reaches_its_new_mix_with_a_cap_on_every_asset() {
    reaches_its_new_mix(Vec::new(), Some(1_500_000_000));
}
