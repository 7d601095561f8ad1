// Values for the other tests to start from.
import time
import ./orders { Order, Price, Shares, Side, Terms }

// A time in UTC on Friday 8 January 2027.
pub fn friday_at(clock: Str) -> time.Timestamp {
  time.Timestamp.parse("2027-01-08T{clock}Z") catch _ { panic("that's a time") }
}

pub fn order(id: Str, side: Side, shares: Shares, limit: Price, at: Str = "15:00:00") -> Order {
  Order {
    id,
    broker: "ALFA",
    symbol: "ACME",
    side,
    terms: Terms { shares, limit },
    entered: friday_at(at),
  }
}
