//! Prints a transition in which proceeds that are due on 12 February come on the 24th.
use stet_pacer::TimeDate;

fn main() -> Result<(), Box<dyn std::error::Error>> {
    let hedge_fund_pays = TimeDate { year: 2027, month: 2, day: 24 };
    batch::run_transition(batch::fund::books(), hedge_fund_pays, |line| println!("{line}"))?;
    Ok(())
}
