// What the brokers and the custodian report, and why a report may be rejected.

import time { Date }
import ./books { Event, Payment }
import ./money { Currency, Money, Units }
import ./order { OrderId }

pub data Report {
  // The caller's name for this report, which no other report may have.
  reference: Text,
  event: Event,
}

pub table Reason   | message: Str {
  reference_reused | "its reference already stands for something else"
  unknown_order    | "that order isn't open"
  unknown_payment  | "nothing is owed under that reference"
  unclear_currency | "that reference stands for payments in several currencies"
  unlisted_asset   | "the mandate doesn't list that asset"
  overfilled       | "it fills more than is left of the order"
  oversold         | "it sells more than is held"
  over_limit       | "it costs more than the order allows"
  overpaid         | "it settles more than is owed"
  too_large        | "a balance wouldn't fit in 64 bits"
}

// A report that contradicts the books.
pub data Rejected { reference: Text, reason: Reason }

pub Rejected is Shown {
  fn text(self) -> Text { "can't book {@reference}: {@reason.message}" }
}

// A report that an order was filled, with the fields of `Event.filled`.
pub data Fill { reference: Text, order: OrderId, quantity: Units, amount: Money, due: Date }

pub fn Fill.payment(self, currency: Currency, amount: Money) -> Payment {
  Payment { reference: @reference, currency, amount, due: @due }
}
