// The text of the files that a night publishes.
import csv
import ./nights { Night }
import ./orders { Order, money_text }
import ./priority

// A file, named from the night's folder.
pub data Report { name: Text, text: Text }

pub fn all(night: Night) -> List<Report> {
  [Report { name: "opening-book.csv", text: opening_book(night.opening_book()) }]
}

pub fn summary(night: Night) -> Text {
  altered = night.book.count(carried => not carried.changes.is_empty())
  cancelled = night.book.count(carried => carried.at_opening() is none)
  "Opening on {night.dates.opens.day()}: {night.due.size.with_noun("announcement", "announcements")} applied, "
    + "{(night.book.size - cancelled).with_noun("order", "orders")} open, "
    + "{altered - cancelled} adjusted, {cancelled} cancelled"
}

fn opening_book(take book: List<Order>) -> Text {
  priority.line_up(edit book)
  var sheet = new_sheet(["symbol", "side", "limit", "shares", "order", "broker", "entered"])
  for order in book {
    sheet.write_row([
      order.symbol,
      order.side.name,
      money_text(order.terms.limit),
      "{order.terms.shares}",
      order.id,
      order.broker,
      "{order.entered}",
    ])
  }

  sheet.take_text()
}

fn new_sheet(columns: [Text]) -> csv.Writer {
  var sheet = csv.Writer.for_programs(',', line_ending: :lf)
  sheet.write_row(columns)
  sheet
}
