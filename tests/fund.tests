// A fund that the tests run day after day. Money and pensions are booked before the run on their
// day, and orders are filled without fees after the run on theirs.

import time { Date }
import /pacer { release }
import /src/batch { Batch }
import /src/books { Books, Event }
import /src/mandate { Mandate }
import /src/market { Market }
import /src/outlook
import /src/samples { at_par, day, report }

pub data Fund {
  mandate: Mandate,
  market: Market,
  books: Books,
  // What each run so far has said.
  batches: Map<Date, Batch> = Map(),
}

// Its first run is on Monday 11 January, at par.
pub fn Fund.new(take mandate: Mandate, take books: Books) -> Fund {
  Fund { market: at_par(mandate, day(1, 11)), mandate, books }
}

// Books the money that's due, and reports the pensions that are due before the next run.
pub fn Fund.settle(edit self) {
  outlook.settle(edit @books, @market.today, due => due)
  next_run = @mandate.calendar.days_after(@market.today, 1)
  for pension in @books.pensions.filter(pension => pension.due < next_run) {
    report(@mandate, Event.pension_paid(pension.reference, pension.amount), edit @books)
  }
}

// Settles, runs the batch, and moves to the next business day. It fills no order.
pub fn Fund.run_unfilled(edit self) -> Batch {
  @settle()
  batch = release(@mandate, @market, edit @books)
  @batches[@market.today] = batch
  @market.today = @mandate.calendar.days_after(@market.today, 1)
  batch
}

// Runs one day, and has the orders filled that deal on it.
pub fn Fund.run_day(edit self) -> Batch {
  batch = @run_unfilled()
  outlook.fill_orders(@mandate, @market, edit @books)
  batch
}

pub fn Fund.run_through(edit self, last: Date) {
  while @market.today <= last { _ = @run_day() }
}

// Returns the first batch that's complete or stalled.
pub fn Fund.run_to_end(edit self, most_runs: Int = 250) -> Batch {
  for _ in 0..most_runs {
    batch = @run_day()
    if batch.status is :complete | :stalled { return batch }
  }

  panic("the transition didn't end within {most_runs} runs")
}
