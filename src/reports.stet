// The text of the files that a night publishes.
import csv
import time
import ./adjusting { Leftover }
import ./carrying { Change }
import ./notices { News, Notice }
import ./orders { Order, Side, Terms, money_text }
import ./priority
import ./saved_night { Night }

// A file, named from the night's folder.
pub data Report { name: Text, text: Text }

pub fn all(night: Night) -> List<Report> {
  var open = night.open_orders()
  waiting = open.filter(order => order.is_waiting())
  open.retain(order => not order.is_waiting())
  var reports: List<Report> = [
    Report { name: "opening-book.csv", text: opening_book(open) },
    Report { name: "stop-book.csv", text: stop_book(waiting) },
  ]
  for broker, its_notices in night.notices().group_by(notice => notice.order.broker) {
    reports.push(Report { name: "notices/{broker}.csv", text: notice_sheet(night, its_notices) })
  }

  reports
}

pub fn summary(night: Night) -> Text {
  changed = night.book.count(carried => not carried.changes.is_empty())
  gone = night.book.count(carried => carried.at_opening() is none)
  expired = night.book.count(carried => carried.is_expired)
  cancelled = gone - expired
  waiting = night.book.count(carried => carried.opens_waiting())
  applied = night.due.size.with_noun("announcement", "announcements")
  open = (night.book.size - gone).with_noun("order", "orders")
  "Opening on {night.dates.opens.day()}, edition {night.edition}: {applied} applied, "
    + "{open} open, {(changed - cancelled).with_commas()} adjusted, {cancelled.with_commas()} cancelled"
    + count_if_any(waiting, "waiting")
    + count_if_any(expired, "expired")
}

fn count_if_any(count: Int, label: Str) -> Text {
  if count == 0 { "" } else { ", {count.with_commas()} {label}" }
}

fn opening_book(take book: List<Order>) -> Text {
  proved require every order in book { not order.is_waiting() }

  priority.line_up(edit book)
  var sheet = new_sheet()
  sheet.write_row(["symbol", "side", "limit", "shares", "order", "broker", "entered"])
  for order in book {
    sheet.write_row([
      order.symbol,
      order.side.name,
      money_text(order.terms.limit),
      "{order.terms.shares}",
      order.id,
      order.broker,
      "{order.entered}",
    ])
  }

  sheet.take_text()
}

fn stop_book(take book: List<Order>) -> Text {
  proved require every order in book { order.is_waiting() }

  priority.line_up_stops(edit book)
  var sheet = new_sheet()
  sheet.write_row(["symbol", "side", "stop", "limit", "shares", "order", "broker", "entered"])
  for order in book {
    sheet.write_row([
      order.symbol,
      order.side.name,
      money_text(order.terms.stop else panic("the order is waiting")),
      money_text(order.terms.limit),
      "{order.terms.shares}",
      order.id,
      order.broker,
      "{order.entered}",
    ])
  }

  sheet.take_text()
}

// A cell that doesn't apply to the status or to the order is empty.
data NoticeRow {
  opens: time.Date,
  edition: Int,
  order: Text,
  symbol: Text,
  side: Side,
  status: Text,
  announcement: Text? = none,
  revision: Int? = none,
  kind: Text? = none,
  old_shares: Int? = none,
  old_limit: Text? = none,
  new_shares: Int? = none,
  new_limit: Text? = none,
  leftover: Text? = none,
  reason: Text? = none,
  old_stop: Text? = none,
  new_stop: Text? = none,
}

NoticeRow is csv.Csv

fn notice_sheet(night: Night, its_notices: [Notice]) -> Text {
  var sheet = new_sheet()
  sheet.write_header<NoticeRow>()
  for notice in its_notices {
    sheet.write_record(notice_row(night, notice)) catch e {
      panic("a row fits its own header: {e}")
    }
  }

  sheet.take_text()
}

fn notice_row(night: Night, notice: Notice) -> NoticeRow {
  order = notice.order
  var row = NoticeRow {
    opens: night.dates.opens.day(),
    edition: night.edition,
    order: order.id,
    symbol: order.symbol,
    side: order.side,
    status: status(notice.news),
  }

  match notice.news {
    :changed(before, change) => row.set_change(before, change)
    :restored => row.set_new_terms(order.terms)
    :not_open => {}
    :expired => row.set_old_terms(order.terms)
  }

  row
}

fn status(news: News) -> Str {
  match news {
    :changed(_, change) => if change.outcome is :cancelled(_) { "cancelled" } else { "adjusted" }
    :restored => "restored"
    :not_open => "not_open"
    :expired => "expired"
  }
}

fn NoticeRow.set_change(edit self, before: Terms, change: Change) {
  @announcement = change.cause.id
  @revision = change.cause.revision
  @kind = change.cause.action?.kind.name else "withdrawn"
  @set_old_terms(before)
  match change.outcome {
    :open(terms, leftover) => {
      @set_new_terms(terms)
      @leftover = leftover_text(leftover)
    }
    :cancelled(reason) => @reason = reason.text
  }
}

fn NoticeRow.set_old_terms(edit self, terms: Terms) {
  @old_shares = terms.shares
  @old_limit = money_text(terms.limit)
  @old_stop = terms.stop.map(stop => money_text(stop))
}

fn NoticeRow.set_new_terms(edit self, terms: Terms) {
  @new_shares = terms.shares
  @new_limit = money_text(terms.limit)
  @new_stop = terms.stop.map(stop => money_text(stop))
}

// Writes an exact number of shares, such as 0, 1/3 or 50 1/2.
fn leftover_text(leftover: Leftover) -> Text {
  if leftover.numerator == 0 { return "{leftover.whole}" }
  common = leftover.numerator.gcd(leftover.denominator)
  fraction = "{leftover.numerator / common}/{leftover.denominator / common}"
  if leftover.whole == 0 { fraction } else { "{leftover.whole} {fraction}" }
}

expect leftover_text(Leftover { whole: 50, denominator: 2 }) == "50"
expect leftover_text(Leftover { numerator: 5, denominator: 100 }) == "1/20"
expect leftover_text(Leftover { whole: 50, numerator: 1, denominator: 2 }) == "50 1/2"

fn new_sheet() -> csv.Writer { csv.Writer.for_programs(',', line_ending: :lf) }
