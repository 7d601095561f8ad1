// One night's work, from the day's activity to the morning's book.
import bytes { Bytes }
import time
import ./adjustment_table { AdjustmentTable }
import ./announcements { Announcement }
import ./calendar { Dates }
import ./carrying { Carried }
import ./orders { Code, Order }
import ./refusal { Refusal }
import ./register { Due, Register }
import ./trading { Activity }

// What the exchange supplies for a night.
pub data Input {
  dates: Dates,
  rules: AdjustmentTable,
  activity: Activity,
  announcements: List<(Code, Announcement)>,
}

// All that's saved of a night.
pub data Night {
  dates: Dates,
  // The time of the last order, fill or cancellation that any night has read.
  read_until: time.Timestamp?,
  register: Register,
  // The announcements that this night applied.
  due: List<Due>,
  // The announcements that it heard of too late to follow.
  too_late: List<Code>,
  // The orders that were open at the close, in the order in which they arrived.
  book: List<Carried>,
}

pub Night is Bytes { is_saved = true }

pub fn Night.opening_book(self) -> List<Order> { @book.filter_map(carried => carried.at_opening()) }

// `previous` is the night before, or none for a book's first night.
pub fn run(previous: read Night?, input: Input) -> Night {
  dates = input.dates
  check_dates(previous, dates)
  read_until = check_times(input.activity, previous?.read_until, dates.opens.at)
  at_close = trading.close(previous?.opening_book() else [], input.activity)

  last_register = previous?.register else Register {}
  var register = copy last_register
  for (id, announcement) in input.announcements { register.record(id, announcement) }
  due = register.take_due(dates)
  too_late = register.too_late(last_register, dates)

  Night { dates, read_until, register, due, too_late, book: carry_all(input.rules, at_close, due) }
}

fn carry_all(rules: AdjustmentTable, take at_close: List<Order>, due: [Due]) -> List<Carried> {
  by_symbol = due.group_by(each => each.action.symbol)
  at_close.map(order => carrying.carry(rules, order, by_symbol.get(order.symbol) else []))
}

// No trading day may be skipped, since its fills would be lost.
fn check_dates(previous: read Night?, dates: Dates) {
  if dates.opens.day() <= dates.closed {
    fail Refusal { message: "trading has to resume on a date after {dates.closed}" }
  }

  if previous is some(night) and night.dates.opens.day() != dates.closed {
    fail Refusal {
      message: "the day after {night.dates.closed} is {night.dates.opens.day()}, not {dates.closed}",
    }
  }
}

// Refuses another day's files, whose fills would count twice or too soon. Returns the latest time.
fn check_times(
  activity: Activity,
  read_until: time.Timestamp?,
  opens: time.Timestamp,
) -> time.Timestamp? {
  times = activity.times()
  first = times.min() else return read_until
  last = times.max() else return read_until
  if read_until is some(limit) and first <= limit {
    fail Refusal { message: "a row is timed {first}, but earlier nights have read up to {limit}" }
  }

  if last >= opens {
    fail Refusal { message: "a row is timed {last}, but trading resumes at {opens}" }
  }

  last
}
