// The dates of a night.
import time

// The time at which trading resumes, in the exchange's own offset from UTC.
pub data Opening { at: time.Timestamp, offset: time.Offset }

pub Opening is Shown, FromText {
  misfit = "must be a time with its offset, such as 2027-01-11T09:30:00-05:00"

  fn text(self) -> Text { @at.format_with_offset(@offset) }

  fn read(text: Str) -> Opening? {
    (at, offset) = time.Timestamp.parse_zoned(text) catch _ { return none }
    Opening { at, offset }
  }
}

// The date at the exchange, which isn't always the date in UTC.
pub fn Opening.day(self) -> time.Date { time.date(@at.moment() + 1m * @offset) }

// The midnight at which a date begins at the exchange.
pub fn Opening.start_of(self, day: time.Date) -> Moment { day.start_of_day() - 1m * @offset }

pub fn Opening.start_of_day(self) -> Moment { @start_of(@day()) }

// The trading day that has closed, and the start of the next.
pub data Dates { closed: time.Date, opens: Opening }

test "an opening's date is the exchange's" {
  sydney = Opening.read("2027-01-11T10:00:00+11:00") else panic("that's a time")
  expect "{sydney.day()}" == "2027-01-11" and "{time.date(sydney.at.moment())}" == "2027-01-10"
  expect "{sydney.start_of_day()}".starts_with("2027-01-10T13:00:00")
  expect "{sydney}" == "2027-01-11T10:00:00+11:00"
  expect Opening.read("2027-01-11") is none
}
