// The text of the files that a night publishes.
import csv
import ./orders { Order, money_text }
import ./priority

pub fn opening_book(take book: List<Order>) -> Text {
  priority.line_up(edit book)
  var sheet = new_sheet(["symbol", "side", "limit", "shares", "order", "broker", "entered"])
  for order in book {
    sheet.write_row([
      order.symbol,
      order.side.name,
      money_text(order.terms.limit),
      "{order.terms.shares}",
      order.id,
      order.broker,
      "{order.entered}",
    ])
  }

  sheet.take_text()
}

fn new_sheet(columns: [Text]) -> csv.Writer {
  var sheet = csv.Writer.for_programs(',', line_ending: :lf)
  sheet.write_row(columns)
  sheet
}
