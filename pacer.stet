// Releases the sales, conversions and purchases that carry a pension fund to a new mix.

import ./src/agenda { Agenda }
import ./src/batch { Batch }
import ./src/books { Books }
import ./src/desk { Desk }
import ./src/funding
import ./src/mandate { Mandate }
import ./src/market { Market }
import ./src/problem { Problem }
import ./src/reports { Rejected, Report }

// Says what to send today, and adds it to the books' open orders, so that another call doesn't
// release it again. Save the books before you send the orders. A failure changes nothing.
export fn release(mandate: Mandate, market: Market, edit books: Books) -> Batch fails Problem {
  var desk = Desk.new(mandate, market, books)
  agenda = Agenda.new(desk)
  for position in agenda.sales { desk.sell(position.id) }
  funding.spend(edit desk, agenda)

  batch = Batch.new(desk, agenda)
  books.next_order_id = desk.next_id
  books.open_orders.extend(batch.orders)
  batch
}

// Books fills, closed orders and settlements in the order given, and passes over any report that
// the books already have. If one is rejected, none is booked.
export fn record(mandate: Mandate, reports: [Report], edit books: Books) fails Rejected {
  var draft = copy books
  for report in reports { report.book_once(mandate, edit draft) }
  books = draft
}
