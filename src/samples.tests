// Values for the other tests to start from.
import json
import time
import ./adjustment_table { AdjustmentTable }
import ./announcements { Action, Ratio }
import ./calendar { Dates, Opening }
import ./orders { Order, Price, Shares, Side, Terms }

// A time in UTC on Friday 8 January 2027.
pub fn friday_at(clock: Str) -> time.Timestamp {
  time.Timestamp.parse("2027-01-08T{clock}Z") catch _ { panic("that's a time") }
}

pub fn order(id: Str, side: Side, shares: Shares, limit: Price, at: Str = "15:00:00") -> Order {
  Order {
    id,
    broker: "ALFA",
    symbol: "ACME",
    side,
    terms: Terms { shares, limit },
    entered: friday_at(at),
  }
}

pub const example_table_json: [u8] = embed "../example/table.json"

pub fn example_table() -> AdjustmentTable {
  json.decode_strict<AdjustmentTable>(example_table_json) catch _ { panic("that's a table") }
}

// A date in January 2027, in which the 8th is a Friday.
pub fn january(day: Int) -> time.Date { time.Date.of(2027, 1, day) else panic("that's a date") }

// The night between two days of January 2027.
pub fn dates(closed: Int, opens: Int) -> Dates {
  at = time.Timestamp.of(january(opens).start_of_day() + 9h)
  Dates { closed: january(closed), opens: Opening { at, offset: 0 } }
}

pub fn cash(amount: Price, ex_day: Int = 11) -> Action {
  Action { symbol: "ACME", ex_date: january(ex_day), kind: :cash_dividend, effect: :cash(amount) }
}

pub fn split(after: Shares, before: Shares, ex_day: Int = 11) -> Action {
  Action {
    symbol: "ACME",
    ex_date: january(ex_day),
    kind: if after > before { :split } else { :reverse_split },
    effect: :shares(Ratio { after, before }),
  }
}
