// One night's work, from the day's activity to the morning's book.
import bytes { Bytes }
import time
import ./calendar { Dates }
import ./orders { Order }
import ./refusal { Refusal }
import ./trading { Activity }

// All that's saved of a night.
pub data Night {
  dates: Dates,
  // The time of the last order, fill or cancellation that any night has read.
  read_until: time.Timestamp?,
  // The open orders, in the order in which they arrived.
  book: List<Order>,
}

pub Night is Bytes { is_saved = true }

// `previous` is the night before, or none for a book's first night.
pub fn carry(previous: read Night?, dates: Dates, activity: Activity) -> Night {
  check_dates(previous, dates)
  read_until = check_times(activity, previous?.read_until, dates.opens.at)
  opening = if previous is some(night) { copy night.book } else { List<Order>() }
  Night { dates, read_until, book: trading.close(opening, activity) }
}

// No trading day may be skipped, since its fills would be lost.
fn check_dates(previous: read Night?, dates: Dates) {
  if dates.opens.day() <= dates.closed {
    fail Refusal { message: "trading has to resume on a date after {dates.closed}" }
  }

  if previous is some(night) and night.dates.opens.day() != dates.closed {
    fail Refusal {
      message: "the day after {night.dates.closed} is {night.dates.opens.day()}, not {dates.closed}",
    }
  }
}

// Refuses another day's files, whose fills would count twice or too soon. Returns the latest time.
fn check_times(
  activity: Activity,
  read_until: time.Timestamp?,
  opens: time.Timestamp,
) -> time.Timestamp? {
  times = activity.times()
  first = times.min() else return read_until
  last = times.max() else return read_until
  if read_until is some(limit) and first <= limit {
    fail Refusal { message: "a row is timed {first}, but earlier nights have read up to {limit}" }
  }

  if last >= opens {
    fail Refusal { message: "a row is timed {last}, but trading resumes at {opens}" }
  }

  last
}
