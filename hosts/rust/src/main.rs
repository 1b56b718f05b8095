//! Prints a transition in which proceeds that are due on 12 February come on the 24th.
use stet_pacer::TimeDate;

fn main() -> Result<(), Box<dyn std::error::Error>> {
    batch::run_transition(TimeDate { year: 2027, month: 2, day: 24 }, |line| println!("{line}"))?;
    Ok(())
}
