// One night's work, from the day's activity to the morning's book.
import time
import ./adjustment_table { AdjustmentTable }
import ./announcements { Action, Announcement }
import ./books { cancelled_late_by, due_for, is_carried, is_past_expiry, was_entered_before }
import ./calendar { Dates, Opening }
import ./carrying
import ./events { is_same_event }
import ./late_news { LateSplit, has_late_terms, is_late, is_named_before, reports_missed, stands }
import ./notices
import ./orders { Code, Order }
import ./register { Due, Register, has_distinct_ids, has_latest, is_in_turn, is_unedited, puts_off }
import ./repeats { is_repeated }
import ./reruns
import ./saved_night { Night, carried_in, register_of, removed_by }
import ./timing
import ./trading { Activity }

// These prove the rules that `run` keeps, by subject.
part claims/refusals, claims/activity, claims/instructions
part claims/announcements, claims/late_news, claims/reruns

// What the exchange supplies for a night.
pub data Input {
  dates: Dates,
  rules: AdjustmentTable,
  activity: Activity,
  announcements: List<(Code, Announcement)>,
  // It's been confirmed that trading may not resume within a week.
  is_long_closure: Bool = false,
}

// `previous` is the night before, or none for a book's first night. `replaced` is the last edition
// of this night, if it has been run before. The orders always start from `previous`, so a
// correction takes the place of an adjustment and is never added to it.
pub fn run(previous: read Night?, replaced: read Night?, input: Input) -> Night {
  claim if succeeds { result.dates == input.dates }

  // The night has to be the next one, and the files have to be its own.
  dates = input.dates
  follows = previous?.dates.closed
  timing.check_dates(previous, dates, input.is_long_closure)
  reruns.check_same_start(replaced, follows)
  read_until = timing.check_times(previous, input.activity, dates.opens)

  // The day's activity leaves the orders that are open at the close.
  at_close = trading.close(carried_in(previous), removed_by(previous), input.activity)

  // The announcements are recorded. Some are due tonight, and some have come too late.
  var register = reruns.starting_register(previous, replaced)
  register.check_none_ignored(input.announcements)
  register.record_all(input.announcements)
  register.check_none_put_off(register_of(previous), dates)
  due = register.take_due(dates)
  repeats.check_none(register.latest, due)
  late = late_news.find(previous, register, dates)

  book = books.carry_all(input.rules, at_close, late, due, dates.opens)
  Night {
    dates,
    follows,
    edition: reruns.next_edition(replaced, dates, book),
    read_until,
    register,
    due,
    too_late: late.reported,
    retractions: reruns.retractions(replaced, book),
    book,
  }
}

// A stop was waiting at some time that day.
pub fn had_stops(previous: read Night?, activity: Activity) -> Bool {
  claim result == any order in carried_in(previous) + activity.orders { order.is_waiting() }

  activity.orders.any(order => order.is_waiting())
    or (previous is some(night) and night.book.any(carried => carried.opens_waiting()))
}
