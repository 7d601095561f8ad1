// Checks that a night comes in turn, and that its rows belong to it.
import time
import ./calendar { Dates, Opening }
import ./refusal { Refusal }
import ./saved_night { Night }
import ./trading { Activity }

const most_days_to_opening = 7

// No trading day may be skipped, since its fills would be lost. A distant opening may be a mistyped
// one, which would hold up every night until it came.
pub fn check_dates(previous: read Night?, dates: Dates, is_long_closure: Bool) {
  if dates.opens.day() <= dates.closed {
    fail Refusal { message: "trading has to resume on a date after {dates.closed}" }
  }

  days = dates.opens.day().day_number() - dates.closed.day_number()
  if days > most_days_to_opening and not is_long_closure {
    fail Refusal {
      message: "{dates.opens.day()} is more than {most_days_to_opening} days after {dates.closed}. "
        + "If trading really resumes then, use --long-closure",
    }
  }

  if previous is some(night) and night.dates.opens.day() != dates.closed {
    fail Refusal {
      message: "the day after {night.dates.closed} is {night.dates.opens.day()}, not {dates.closed}",
    }
  }
}

// Refuses another day's files, whose fills would count twice or too soon. Returns the latest time.
pub fn check_times(previous: read Night?, activity: Activity, opens: Opening) -> time.Timestamp? {
  claim succeeds == is_all_tonight(previous, opens, activity)
  claim if succeeds and previous?.read_until is some(limit) {
    result is some(last) and last >= limit
  }

  read_until = previous?.read_until
  times = activity.punctual_times()
  if times.min() is some(first) {
    if read_until is some(limit) and first <= limit {
      fail Refusal { message: "a row is timed {first}, but earlier nights have read up to {limit}" }
    }

    // A row from an earlier day is on the old terms, and has missed that night's announcements.
    if previous is some(night) and first.moment() < night.dates.opens.start_of_day() {
      fail Refusal {
        message: "a row is timed {first}, which belongs to a day before {night.dates.opens.day()}",
      }
    }
  }

  // A row from the next morning is the next night's, and a fill there is on the new terms.
  last = (times + activity.cancellations.map(each => each.time)).max() else return read_until
  if last.moment() >= opens.start_of_day() {
    fail Refusal { message: "a row is timed {last}, which belongs to {opens.day()} or later" }
  }

  max(last, read_until else last)
}

// No row is from after tonight's announcements take effect. Only a cancellation, which has no
// terms, is from before the last night's did.
pub spec fn is_all_tonight(previous: read Night?, opens: Opening, activity: Activity) -> Bool {
  every order in activity.orders { is_tonight(previous, opens, order.entered) }
    and every fill in activity.fills { is_tonight(previous, opens, fill.time) }
    and every each in activity.triggers { is_tonight(previous, opens, each.time) }
    and every each in activity.cancellations { each.time.moment() < opens.start_of_day() }
}

// A night takes the orders, fills and triggers from where the last one stopped, up to the date on
// which trading resumes.
spec fn is_tonight(previous: read Night?, opens: Opening, at: time.Timestamp) -> Bool {
  if previous?.read_until is some(last_read) and at <= last_read { return false }
  if previous is some(night) and at.moment() < night.dates.opens.start_of_day() { return false }
  at.moment() < opens.start_of_day()
}
