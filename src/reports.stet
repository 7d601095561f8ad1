// The text of the files that a night publishes.
import csv
import ./adjusting { Leftover, Outcome }
import ./nights { Night }
import ./notices { Notice }
import ./orders { Order, Terms, money_text }
import ./priority

// A file, named from the night's folder.
pub data Report { name: Text, text: Text }

pub fn all(night: Night) -> List<Report> {
  var reports: List<Report> = [
    Report { name: "opening-book.csv", text: opening_book(night.opening_book()) },
  ]
  for broker, its_notices in notices.for_book(night.book).group_by(notice => notice.order.broker) {
    reports.push(Report { name: "notices/{broker}.csv", text: notice_sheet(night, its_notices) })
  }

  reports
}

pub fn summary(night: Night) -> Text {
  altered = night.book.count(carried => not carried.changes.is_empty())
  cancelled = night.book.count(carried => carried.at_opening() is none)
  "Opening on {night.dates.opens.day()}: {night.due.size.with_noun("announcement", "announcements")} applied, "
    + "{(night.book.size - cancelled).with_noun("order", "orders")} open, "
    + "{altered - cancelled} adjusted, {cancelled} cancelled"
}

fn opening_book(take book: List<Order>) -> Text {
  priority.line_up(edit book)
  var sheet = new_sheet(["symbol", "side", "limit", "shares", "order", "broker", "entered"])
  for order in book {
    sheet.write_row([
      order.symbol,
      order.side.name,
      money_text(order.terms.limit),
      "{order.terms.shares}",
      order.id,
      order.broker,
      "{order.entered}",
    ])
  }

  sheet.take_text()
}

const notice_columns: List<Text> = [
  "opens", "order", "symbol", "side", "announcement", "revision", "kind", "old_shares", "old_limit",
  "status", "new_shares", "new_limit", "leftover", "reason",
]

fn notice_sheet(night: Night, its_notices: [Notice]) -> Text {
  var sheet = new_sheet(notice_columns)
  for notice in its_notices {
    order = notice.order
    cause = notice.change.cause
    subject: List<Text> = ["{night.dates.opens.day()}", order.id, order.symbol, order.side.name]
    why: List<Text> = [cause.id, "{cause.revision}", cause.action.kind.name]
    sheet.write_row(
      subject + why + terms_cells(notice.before) + outcome_cells(notice.change.outcome)
    )
  }

  sheet.take_text()
}

fn outcome_cells(outcome: Outcome) -> List<Text> {
  match outcome {
    :open(terms, leftover) => [
      "adjusted",
      "{terms.shares}",
      money_text(terms.limit),
      leftover_text(leftover),
      "",
    ]
    :cancelled(reason) => ["cancelled", "", "", "", reason.text]
  }
}

fn terms_cells(terms: Terms) -> List<Text> { ["{terms.shares}", money_text(terms.limit)] }

// Writes an exact number of shares, such as 0, 1/3 or 50 1/2.
fn leftover_text(leftover: Leftover) -> Text {
  if leftover.numerator == 0 { return "{leftover.whole}" }
  common = leftover.numerator.gcd(leftover.denominator)
  fraction = "{leftover.numerator / common}/{leftover.denominator / common}"
  if leftover.whole == 0 { fraction } else { "{leftover.whole} {fraction}" }
}

expect leftover_text(Leftover { whole: 50, denominator: 2 }) == "50"
expect leftover_text(Leftover { numerator: 5, denominator: 100 }) == "1/20"
expect leftover_text(Leftover { whole: 50, numerator: 1, denominator: 2 }) == "50 1/2"

fn new_sheet(columns: [Text]) -> csv.Writer {
  var sheet = csv.Writer.for_programs(',', line_ending: :lf)
  sheet.write_row(columns)
  sheet
}
