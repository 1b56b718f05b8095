//! Checks that values, edits and failures cross between Rust and the library.
use stet_pacer::*;

fn inputs() -> (Mandate, Market, Books) {
    let in_francs = |weight| Asset::with_defaults("CHF".into(), weight);
    let assets = [("bonds".into(), in_francs(6000)), ("shares".into(), in_francs(4000))];
    let market = Market {
        today: TimeDate { year: 2027, month: 1, day: 4 },
        prices: ["bonds", "shares"].map(|id| (id.into(), "100".parse().unwrap())).into(),
        rates: [].into(),
    };
    let books = Books::with_defaults([].into(), [("bonds".into(), 100)].into());
    (Mandate::with_defaults(assets.into(), 0), market, books)
}

#[test]
fn a_released_order_comes_back_in_the_books() {
    let (mandate, market, mut books) = inputs();
    let batch = release(&mandate, &market, &mut books).unwrap();
    assert_eq!(batch.orders[0].trade, Trade::Sell { asset: "bonds".into(), units: 40 });
    assert_eq!(books.open_orders, batch.orders);
    assert_eq!(release(&mandate, &market, &mut books).unwrap().orders, []);
}

#[test]
fn a_problem_arrives_as_its_own_type_and_changes_nothing() {
    let (mandate, mut market, mut books) = inputs();
    market.prices.remove("shares");
    let error = release(&mandate, &market, &mut books).unwrap_err();
    assert_eq!(error.to_string(), "there's no price for shares");
    assert!(matches!(error, stet::Error::Failed(Problem::NoPrice(_))));
    assert_eq!(books, inputs().2);
}

#[test]
fn a_negative_reserve_is_refused() {
    let (mut mandate, market, mut books) = inputs();
    mandate.pension_reserve = -1;
    assert!(matches!(release(&mandate, &market, &mut books), Err(stet::Error::Call(_))));
}
