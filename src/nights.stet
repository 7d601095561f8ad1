// One night's work, from the day's activity to the morning's book.
import time
import ./adjustment_table { AdjustmentTable }
import ./announcements { Action, Announcement }
import ./books { cancelled_late_by, due_for, is_carried, is_past_expiry, was_entered_before }
import ./calendar { Dates, Opening }
import ./carrying
import ./events { is_same_event }
import ./late_news { LateSplit, has_late_terms, is_late, is_named_before, reports_missed, stands }
import ./notices
import ./orders { Code, Order }
import ./register { Due, Register, has_distinct_ids, has_latest, is_in_turn, is_unedited, puts_off }
import ./repeats { is_repeated }
import ./reruns
import ./saved_night { Night, carried_in, register_of, removed_by }
import ./timing
import ./trading { Activity }

// What the exchange supplies for a night.
pub data Input {
  dates: Dates,
  rules: AdjustmentTable,
  activity: Activity,
  announcements: List<(Code, Announcement)>,
  // It's been confirmed that trading may not resume within a week.
  is_long_closure: Bool = false,
}

// `previous` is the night before, or none for a book's first night. `replaced` is the last edition
// of this night, if it has been run before. The orders always start from `previous`, so a
// correction takes the place of an adjustment and is never added to it.
pub fn run(previous: read Night?, replaced: read Night?, input: Input) -> Night {
  // An announcement changes an order at most once tonight. Unless it's late news that cancels the
  // order, no earlier night applied it, and it's then on record as applied, and stays so.
  claim if succeeds {
    every carried in result.book {
      carried.is_changed_once_by_each() and every change in carried.changes {
        if change.outcome == :cancelled(:too_late) {
          result.too_late.has(change.cause.id)
        } else {
          result.register.applied.has(change.cause.id)
            and not had_applied(previous, change.cause.id)
        }
      }
    }
  }

  claim if succeeds {
    every id: Code {
      if had_applied(previous, id) { result.register.applied.has(id) }
    }
  }

  // Nor does one split or dividend change it twice, by coming under two ids.
  claim if succeeds {
    every carried in result.book {
      every j in 0..carried.changes.size {
        every i in 0..j {
          carried.changes[i].cause.action is some(first)
            and carried.changes[j].cause.action is some(second)
            and not is_same_event(first, second)
        }
      }
    }
  }

  // An order that was entered on or after an ex-date is already on the new terms. A split that has
  // gone keeps the ex-date that it had.
  claim if succeeds {
    every carried in result.book {
      every change in carried.changes {
        if change.outcome == :cancelled(:too_late) {
          any split: LateSplit {
            split.cause == change.cause
              and cancels(split, carried.at_close, previous, result.register)
          }
        } else {
          change.cause.action is some(action)
            and was_entered_before(carried.at_close, action.ex_date, input.dates.opens)
        }
      }
    }
  }

  // These are the only reasons to refuse a night, and each of them does.
  claim if succeeds {
    fits_the_book(previous, replaced, input)
      and not would_repeat(result.register.latest, previous, input.dates)
      and not puts_off(result.register.latest, register_of(previous), input.dates)
  }

  claim if fails {
    not fits_the_book(previous, replaced, input) or any latest: Map<Code, Announcement> {
      has_latest(latest, last_saved(previous, replaced).latest, input.announcements)
        and (would_repeat(latest, previous, input.dates)
          or puts_off(latest, register_of(previous), input.dates))
    }
  }

  // No announcement is forgotten, and just those whose night has come are applied, in turn.
  claim if succeeds {
    has_latest(result.register.latest, last_saved(previous, replaced).latest, input.announcements)
      and is_all_that_is_due(result.due, result.register, previous, input.dates)
      and is_in_turn(result.due)
  }

  // A revision that's new to the book wins, or loses only to another that's new.
  claim if succeeds {
    every each in input.announcements {
      if not last_saved(previous, replaced).heard.has((each.0, each.1.revision)) {
        result.register.latest.get(each.0) is some(winner)
          and (winner == each.1 or last_saved(previous, replaced).latest.get(each.0) != winner)
      }
    }
  }

  claim if succeeds {
    every id: Code {
      result.register.applied.has(id)
        == (had_applied(previous, id) or any each in result.due { each.id == id })
    }
  }

  // A split that's still to go ex is never accepted, and then passed over when its night comes.
  claim if succeeds {
    every id, announcement in result.register.latest {
      if announcement.action is some(action)
          and action.kind is :split | :reverse_split | :stock_dividend
          and previous?.register.latest.get(id)?.action != action
          and action.ex_date > input.dates.closed {
        if action.ex_date <= input.dates.opens.day() {
          any each in result.due { each.id == id }
        } else {
          not result.register.applied.has(id)
        }
      }
    }
  }

  // News of an ex-date that has passed is reported.
  claim if succeeds {
    reports_missed(result.too_late, register_of(previous), result.register, input.dates)
  }

  // So is each id of a split that has appeared or gone, and nothing but late news is.
  claim if succeeds {
    every split: LateSplit {
      if is_late(split, previous, result.register) { result.too_late.has(split.cause.id) }
    }
  }

  claim if succeeds {
    every id in result.too_late {
      has_late_terms(id, register_of(previous), result.register, input.dates)
        or any split: LateSplit {
          split.cause.id == id and is_late(split, previous, result.register)
        }
    }
  }

  // The book has just the orders that the day left unfilled. Each that hasn't expired is cancelled
  // if a split since its entry has appeared or gone, and else meets those of its symbol's
  // announcements that go ex after its entry.
  claim if succeeds {
    result.book.map(carried => carried.at_close)
      == (carried_in(previous) + input.activity.orders).filter_map(
        order => trading.unfilled(order, input.activity)
      )
  }

  claim if succeeds {
    every carried in result.book {
      if not is_past_expiry(carried.at_close, input.dates.opens)
          and any split: LateSplit { cancels(split, carried.at_close, previous, result.register) } {
        any first: LateSplit {
          cancelled_late_by(carried) == first.cause
            and is_first_to_cancel(first, carried.at_close, previous, result.register)
        }
      } else {
        is_carried(carried, carried.at_close, input.rules, result.due, input.dates.opens)
      }
    }
  }

  // After a first night, an order opens only if the splits since its entry are the ones that the
  // night before knew. So it has missed none, and was adjusted for none that has since gone.
  claim if succeeds and previous is some(night) {
    every carried in result.book {
      if carried.at_opening() is not none {
        has_same_splits(carried.at_close, night, result.register)
      }
    }
  }

  // If they are the same ones, under whatever ids and revisions, late news doesn't cancel it.
  claim if succeeds and previous is some(night) {
    every carried in result.book {
      if has_same_splits(carried.at_close, night, result.register) {
        every change in carried.changes { change.outcome != :cancelled(:too_late) }
      }
    }
  }

  // A stop order waits until it's triggered, and no longer.
  claim if succeeds {
    every carried in result.book {
      if carried.at_opening() is some(now) {
        any order in carried_in(previous) + input.activity.orders {
          order.id == now.id
            and now.is_waiting()
              == (order.is_waiting()
                and not trading.is_triggered(order.id, input.activity.triggers))
        }
      }
    }
  }

  // Rounding never lets a stop trigger sooner than its exact stop would.
  claim if succeeds {
    every carried in result.book {
      if carried.at_opening() is some(now) {
        carrying.triggers_no_sooner(
          carried.at_close,
          now.terms,
          carrying.unrounded(
            input.rules,
            carried.at_close,
            due_for(carried.at_close, result.due, input.dates.opens),
          ),
        )
      }
    }
  }

  // An order never opens after its expiry date, and never expires early.
  claim if succeeds {
    every carried in result.book {
      if carried.at_opening() is some(now) {
        now.expires == carried.at_close.expires and not is_past_expiry(now, input.dates.opens)
      }
    }
  }

  claim if succeeds {
    every carried in result.book {
      carried.is_expired == is_past_expiry(carried.at_close, input.dates.opens)
    }
  }

  // Unless a long closure is confirmed, a night opens within a week. It applies no later
  // announcement, and expires no order that's good for longer.
  claim if succeeds and not input.is_long_closure {
    days_after(input.dates.closed, result.dates.opens.day()) <= 7
      and every each in result.due { days_after(input.dates.closed, each.action.ex_date) <= 7 }
      and every carried in result.book {
        if carried.is_expired {
          carried.at_close.expires is some(last_day)
            and days_after(input.dates.closed, last_day) < 7
        }
      }
  }

  // No ordinary dividend reduces a do-not-reduce order, and a do-not-increase order never grows.
  claim if succeeds {
    every carried in result.book { carried.obeys_marks() }
  }

  // A cancellation never takes an order that was entered after it.
  claim if succeeds {
    every order in carried_in(previous) + input.activity.orders {
      if trading.filled(input.activity.fills, order.id) < order.terms.shares
          and every each in input.activity.cancellations {
            each.order != order.id or each.time < order.entered
          } {
        any carried in result.book { carried.at_close.id == order.id }
      }
    }
  }

  // No notice of the last edition is left standing, and what takes one back is true.
  claim if succeeds and replaced is some(night) {
    every sent in night.notices() { notices.is_superseded(sent, result.retractions, result.book) }
  }

  claim if succeeds {
    every notice in result.retractions { notices.is_true_retraction(notice, result.book) }
  }

  claim if succeeds { result.dates == input.dates }

  dates = input.dates
  follows = previous?.dates.closed
  timing.check_dates(previous, dates, input.is_long_closure)
  reruns.check_same_start(replaced, follows)
  read_until = timing.check_times(previous, input.activity, dates.opens)
  at_close = trading.close(carried_in(previous), removed_by(previous), input.activity)

  var register = reruns.starting_register(previous, replaced)
  register.check_none_ignored(input.announcements)
  register.record_all(input.announcements)
  register.check_none_put_off(register_of(previous), dates)
  due = register.take_due(dates)
  repeats.check_none(register.latest, due)

  late = late_news.find(previous, register, dates)
  book = books.carry_all(input.rules, at_close, late, due, dates.opens)

  // The split that cancels an order is the earliest that could, and if any could, one does.
  prove every carried in book {
    if late.first_split_since(carried.at_close) is some(first) {
      is_first_to_cancel(first, carried.at_close, previous, register)
    } else {
      every split: LateSplit { not cancels(split, carried.at_close, previous, register) }
    }
  }

  prove every carried in book {
    if previous is some(night) {
      has_same_splits(carried.at_close, night, register)
        == (late.first_split_since(carried.at_close) is none)
    }
  }

  edition = reruns.next_edition(replaced, dates, book)
  retractions = reruns.retractions(replaced, book)
  Night {
    dates,
    follows,
    edition,
    read_until,
    register,
    due,
    too_late: late.reported,
    book,
    retractions,
  }
}

// A stop was waiting at some time that day.
pub fn had_stops(previous: read Night?, activity: Activity) -> Bool {
  claim result == any order in carried_in(previous) + activity.orders { order.is_waiting() }

  activity.orders.any(order => order.is_waiting())
    or (previous is some(night) and night.book.any(carried => carried.opens_waiting()))
}

spec fn cancels(split: LateSplit, order: Order, previous: read Night?, register: Register) -> Bool {
  is_late(split, previous, register)
    and previous is some(night)
    and split.symbol == order.symbol
    and was_entered_before(order, split.ex_date, night.dates.opens)
}

spec fn is_first_to_cancel(
  first: LateSplit,
  order: Order,
  previous: read Night?,
  register: Register,
) -> Bool {
  cancels(first, order, previous, register) and every split: LateSplit {
    if cancels(split, order, previous, register) { is_named_before(first, split) }
  }
}

// From the order's entry to the day on which `night` opened, `register` has just the splits that
// `night` knew.
spec fn has_same_splits(order: Order, night: Night, register: Register) -> Bool {
  every _, announcement in register.latest {
    if announcement.action is some(action) and is_split_since(order, action, night.dates.opens) {
      stands(night.register, action)
    }
  }
    and every _, announcement in night.register.latest {
      if announcement.action is some(action) and is_split_since(order, action, night.dates.opens) {
        stands(register, action)
      }
    }
}

// It's a split of the order's symbol that went ex after its entry, and by the day that `opened`.
spec fn is_split_since(order: Order, action: Action, opened: Opening) -> Bool {
  action.kind is :split | :reverse_split | :stock_dividend
    and action.symbol == order.symbol
    and was_entered_before(order, action.ex_date, opened)
    and action.ex_date <= opened.day()
}

spec fn had_applied(previous: read Night?, id: Code) -> Bool {
  previous is some(night) and night.register.applied.has(id)
}

// The register of the last run that was saved.
spec fn last_saved(previous: read Night?, replaced: read Night?) -> Register {
  replaced?.register else register_of(previous)
}

spec fn fits_the_book(previous: read Night?, replaced: read Night?, input: Input) -> Bool {
  is_next(previous, replaced, input.dates)
    and (input.is_long_closure or days_after(input.dates.closed, input.dates.opens.day()) <= 7)
    and timing.is_all_tonight(previous, input.dates.opens, input.activity)
    and trading.is_consistent(
      carried_in(previous) + input.activity.orders,
      removed_by(previous),
      input.activity,
    )
    and is_unedited(last_saved(previous, replaced).heard, input.announcements)
    and not last_saved(previous, replaced).would_ignore(input.announcements)
}

// The night would apply a split or a dividend that `latest` has under two ids.
spec fn would_repeat(latest: Map<Code, Announcement>, previous: read Night?, dates: Dates) -> Bool {
  any id, announcement in latest {
    announcement.action is some(action)
      and dates.closed < action.ex_date <= dates.opens.day()
      and not had_applied(previous, id)
      and is_repeated(latest, id, action)
  }
}

// `due` has the latest revision of each announcement that goes ex tonight, once, unless an earlier
// night applied it. It has nothing else.
spec fn is_all_that_is_due(
  due: [Due],
  register: Register,
  previous: read Night?,
  dates: Dates,
) -> Bool {
  has_distinct_ids(due)
    and every each in due {
      register.latest.get(each.id) == Announcement { revision: each.revision, action: each.action }
        and dates.closed < each.action.ex_date <= dates.opens.day()
        and not had_applied(previous, each.id)
    }
    and every id, announcement in register.latest {
      if announcement.action is some(action)
          and dates.closed < action.ex_date <= dates.opens.day() {
        had_applied(previous, id) or any each in due { each.id == id }
      }
    }
}

spec fn days_after(first: time.Date, last: time.Date) -> Int {
  last.day_number() - first.day_number()
}

// The night starts on the day that `previous` opened, as its last edition did, and ends on a later
// one.
spec fn is_next(previous: read Night?, replaced: read Night?, dates: Dates) -> Bool {
  if previous is some(night) and night.dates.opens.day() != dates.closed { return false }
  if replaced is some(night) and night.follows != previous?.dates.closed { return false }
  dates.closed < dates.opens.day()
}
