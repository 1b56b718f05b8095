use batch::{fund, run_transition};
use stet_pacer::{Books, TimeDate};

fn run(books: Books, month: i64, day: i64) -> (Books, Vec<String>) {
    let mut log = Vec::new();
    let books = run_transition(books, TimeDate { year: 2027, month, day }, |line| log.push(line));
    (books.unwrap(), log)
}

/// Runs the fund with an empty schedule.
fn paid_in_february(day: i64) -> (Books, Vec<String>) {
    run(Books { pensions: Vec::new(), ..fund::books() }, 2, day)
}

#[test]
fn proceeds_on_time_make_februarys_dealing_day() {
    let (books, log) = paid_in_february(12);
    assert_eq!(log.last().unwrap(), "2027-02-26  Complete");
    assert!(!log.iter().any(|line| line.contains("late")));

    // These are 0%, 30%, 55% and 14.5% of CHF 201,454,000, in whole units.
    assert_eq!(Vec::from_iter(books.holdings.into_values()), [0, 320_786, 1_062_827, 341_767]);
    let owed: i64 =
        books.payables.iter().filter(|owed| owed.currency == "CHF").map(|owed| owed.amount).sum();
    assert!(books.cash["CHF"] - owed >= fund::mandate().pension_reserve);
}

#[test]
fn late_proceeds_reach_the_same_mix_a_month_later() {
    let (books, log) = paid_in_february(24);
    assert_eq!(log.last().unwrap(), "2027-03-31  Complete");
    assert!(
        log.contains(&"2027-02-17  should be complete on 2027-04-01 (late: order 6 fill)".into())
    );
    assert!(log
        .iter()
        .find(|line| line.contains("world shares"))
        .unwrap()
        .starts_with("2027-02-24"));
    assert_eq!(books.holdings, paid_in_february(12).0.holdings);
}

#[test]
fn pensions_are_paid_on_the_way_and_never_from_the_reserve() {
    for (month, day, paid_on) in [
        (2, 12, &["2027-01-25", "2027-02-25"][..]),
        (4, 6, &["2027-01-25", "2027-02-25", "2027-03-25", "2027-04-23"]),
    ] {
        let (books, log) = run(fund::books(), month, day);
        assert!(log.last().unwrap().ends_with("Complete"));
        let payments = Vec::from_iter(log.iter().filter(|line| line.contains("paid CHF")));
        assert_eq!(Vec::from_iter(payments.iter().map(|line| &line[..10])), paid_on);
        assert_eq!(books.pensions.len(), 12 - paid_on.len());
        for line in payments {
            let left: i64 = line.rsplit(' ').next().unwrap().replace('.', "").parse().unwrap();
            assert!(left >= fund::mandate().pension_reserve, "{line}");
        }
    }
}

#[test]
fn the_bonds_go_out_no_more_than_their_cap_at_a_time() {
    let (_, log) = paid_in_february(12);
    let sales = Vec::from_iter(log.iter().filter(|line| line.contains("swiss bonds")));

    // CHF 10 million is 95,923 bonds, and the bank fills 80,000 of each order.
    let expected = [(11, 95_923), (12, 95_923), (13, 95_923), (14, 95_923), (15, 17_173)]
        .map(|(day, units)| format!("2027-01-{day}  sell {units} swiss bonds"));
    assert_eq!(sales, Vec::from_iter(&expected));
}
