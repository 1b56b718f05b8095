use batch::{fund, run_transition};
use stet_pacer::{Books, TimeDate};

fn paid_in_february(day: i64) -> (Books, Vec<String>) {
    let mut log = Vec::new();
    let books = run_transition(TimeDate { year: 2027, month: 2, day }, |line| log.push(line));
    (books.unwrap(), log)
}

#[test]
fn proceeds_on_time_make_februarys_dealing_day() {
    let (books, log) = paid_in_february(12);
    assert_eq!(log.last().unwrap(), "2027-02-26  Complete");
    assert!(!log.iter().any(|line| line.contains("late")));

    // These are 0%, 30%, 55% and 14.5% of CHF 201,454,000, in whole units.
    assert_eq!(Vec::from_iter(books.holdings.into_values()), [0, 320_786, 1_062_827, 341_767]);
    let owed: i64 =
        books.payables.iter().filter(|owed| owed.currency == "CHF").map(|owed| owed.amount).sum();
    assert!(books.cash["CHF"] - owed >= fund::mandate().pension_reserve);
}

#[test]
fn late_proceeds_reach_the_same_mix_a_month_later() {
    let (books, log) = paid_in_february(24);
    assert_eq!(log.last().unwrap(), "2027-03-31  Complete");
    assert!(
        log.contains(&"2027-02-17  should be complete on 2027-04-01 (late: order 3 fill)".into())
    );
    assert!(log
        .iter()
        .find(|line| line.contains("world shares"))
        .unwrap()
        .starts_with("2027-02-24"));
    assert_eq!(books.holdings, paid_in_february(12).0.holdings);
}
