// One night's work, from the day's activity to the morning's book.
import time
import ./adjustment_table { AdjustmentTable }
import ./announcements { Action, Announcement }
import ./books { cancelled_late_by, due_for, is_carried, is_past_expiry, was_entered_before }
import ./calendar { Dates, Opening }
import ./carrying
import ./events { is_same_event }
import ./late_news { LateSplit, has_late_terms, is_late, is_named_before, reports_missed, stands }
import ./notices
import ./orders { Code, Order }
import ./register { Due, Register, has_distinct_ids, has_latest, is_in_turn, is_unedited, puts_off }
import ./repeats { is_repeated }
import ./reruns
import ./saved_night { Night, carried_in, register_of, removed_by }
import ./timing
import ./trading { Activity }

part claims/announcements, claims/late_news

// What the exchange supplies for a night.
pub data Input {
  dates: Dates,
  rules: AdjustmentTable,
  activity: Activity,
  announcements: List<(Code, Announcement)>,
  // It's been confirmed that trading may not resume within a week.
  is_long_closure: Bool = false,
}

// `previous` is the night before, or none for a book's first night. `replaced` is the last edition
// of this night, if it has been run before. The orders always start from `previous`, so a
// correction takes the place of an adjustment and is never added to it.
pub fn run(previous: read Night?, replaced: read Night?, input: Input) -> Night {
  // These are the only reasons to refuse a night, and each of them does.
  claim if succeeds {
    fits_the_book(previous, replaced, input)
      and not would_repeat(result.register.latest, previous, input.dates)
      and not puts_off(result.register.latest, register_of(previous), input.dates)
  }

  claim if fails {
    not fits_the_book(previous, replaced, input) or any latest: Map<Code, Announcement> {
      has_latest(latest, last_saved(previous, replaced).latest, input.announcements)
        and (would_repeat(latest, previous, input.dates)
          or puts_off(latest, register_of(previous), input.dates))
    }
  }

  // The book has just the orders that the day left unfilled. Each that hasn't expired is cancelled
  // if a split since its entry has appeared or gone, and else meets those of its symbol's
  // announcements that go ex after its entry.
  claim if succeeds {
    result.book.map(carried => carried.at_close)
      == (carried_in(previous) + input.activity.orders).filter_map(
        order => trading.unfilled(order, input.activity)
      )
  }

  // A stop order waits until it's triggered, and no longer.
  claim if succeeds {
    every carried in result.book {
      if carried.at_opening() is some(now) {
        any order in carried_in(previous) + input.activity.orders {
          order.id == now.id
            and now.is_waiting()
              == (order.is_waiting()
                and not trading.is_triggered(order.id, input.activity.triggers))
        }
      }
    }
  }

  // Rounding never lets a stop trigger sooner than its exact stop would.
  claim if succeeds {
    every carried in result.book {
      if carried.at_opening() is some(now) {
        carrying.triggers_no_sooner(
          carried.at_close,
          now.terms,
          carrying.unrounded(
            input.rules,
            carried.at_close,
            due_for(carried.at_close, result.due, input.dates.opens),
          ),
        )
      }
    }
  }

  // An order never opens after its expiry date, and never expires early.
  claim if succeeds {
    every carried in result.book {
      if carried.at_opening() is some(now) {
        now.expires == carried.at_close.expires and not is_past_expiry(now, input.dates.opens)
      }
    }
  }

  claim if succeeds {
    every carried in result.book {
      carried.is_expired == is_past_expiry(carried.at_close, input.dates.opens)
    }
  }

  // Unless a long closure is confirmed, a night opens within a week. It applies no later
  // announcement, and expires no order that's good for longer.
  claim if succeeds and not input.is_long_closure {
    days_after(input.dates.closed, result.dates.opens.day()) <= 7
      and every each in result.due { days_after(input.dates.closed, each.action.ex_date) <= 7 }
      and every carried in result.book {
        if carried.is_expired {
          carried.at_close.expires is some(last_day)
            and days_after(input.dates.closed, last_day) < 7
        }
      }
  }

  // No ordinary dividend reduces a do-not-reduce order, and a do-not-increase order never grows.
  claim if succeeds {
    every carried in result.book { carried.obeys_marks() }
  }

  // A cancellation never takes an order that was entered after it.
  claim if succeeds {
    every order in carried_in(previous) + input.activity.orders {
      if trading.filled(input.activity.fills, order.id) < order.terms.shares
          and every each in input.activity.cancellations {
            each.order != order.id or each.time < order.entered
          } {
        any carried in result.book { carried.at_close.id == order.id }
      }
    }
  }

  // No notice of the last edition is left standing, and what takes one back is true.
  claim if succeeds and replaced is some(night) {
    every sent in night.notices() { notices.is_superseded(sent, result.retractions, result.book) }
  }

  claim if succeeds {
    every notice in result.retractions { notices.is_true_retraction(notice, result.book) }
  }

  claim if succeeds { result.dates == input.dates }

  dates = input.dates
  follows = previous?.dates.closed
  timing.check_dates(previous, dates, input.is_long_closure)
  reruns.check_same_start(replaced, follows)
  read_until = timing.check_times(previous, input.activity, dates.opens)
  at_close = trading.close(carried_in(previous), removed_by(previous), input.activity)

  var register = reruns.starting_register(previous, replaced)
  register.check_none_ignored(input.announcements)
  register.record_all(input.announcements)
  register.check_none_put_off(register_of(previous), dates)
  due = register.take_due(dates)
  repeats.check_none(register.latest, due)

  late = late_news.find(previous, register, dates)
  book = books.carry_all(input.rules, at_close, late, due, dates.opens)
  edition = reruns.next_edition(replaced, dates, book)
  retractions = reruns.retractions(replaced, book)
  Night {
    dates,
    follows,
    edition,
    read_until,
    register,
    due,
    too_late: late.reported,
    book,
    retractions,
  }
}

// A stop was waiting at some time that day.
pub fn had_stops(previous: read Night?, activity: Activity) -> Bool {
  claim result == any order in carried_in(previous) + activity.orders { order.is_waiting() }

  activity.orders.any(order => order.is_waiting())
    or (previous is some(night) and night.book.any(carried => carried.opens_waiting()))
}

spec fn fits_the_book(previous: read Night?, replaced: read Night?, input: Input) -> Bool {
  is_next(previous, replaced, input.dates)
    and (input.is_long_closure or days_after(input.dates.closed, input.dates.opens.day()) <= 7)
    and timing.is_all_tonight(previous, input.dates.opens, input.activity)
    and trading.is_consistent(
      carried_in(previous) + input.activity.orders,
      removed_by(previous),
      input.activity,
    )
    and is_unedited(last_saved(previous, replaced).heard, input.announcements)
    and not last_saved(previous, replaced).would_ignore(input.announcements)
}

// The night would apply a split or a dividend that `latest` has under two ids.
spec fn would_repeat(latest: Map<Code, Announcement>, previous: read Night?, dates: Dates) -> Bool {
  any id, announcement in latest {
    announcement.action is some(action)
      and dates.closed < action.ex_date <= dates.opens.day()
      and not had_applied(previous, id)
      and is_repeated(latest, id, action)
  }
}

spec fn days_after(first: time.Date, last: time.Date) -> Int {
  last.day_number() - first.day_number()
}

// The night starts on the day that `previous` opened, as its last edition did, and ends on a later
// one.
spec fn is_next(previous: read Night?, replaced: read Night?, dates: Dates) -> Bool {
  if previous is some(night) and night.dates.opens.day() != dates.closed { return false }
  if replaced is some(night) and night.follows != previous?.dates.closed { return false }
  dates.closed < dates.opens.day()
}
