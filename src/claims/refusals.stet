// When a night is refused, and how far ahead it may reach.
part of nights

// These are the only reasons to refuse a night, and each of them does.
pub proof fn refuses_only_for_cause(previous: read Night?, replaced: read Night?, input: Input) {
  claim if run(previous, replaced, input) returns tonight {
    fits_the_book(previous, replaced, input)
      and not would_repeat(tonight.register.latest, previous, input.dates)
      and not puts_off(tonight.register.latest, register_of(previous), input.dates)
  }

  claim if run(previous, replaced, input) fails _ {
    not fits_the_book(previous, replaced, input) or any latest: Map<Code, Announcement> {
      has_latest(latest, last_saved(previous, replaced).latest, input.announcements)
        and (would_repeat(latest, previous, input.dates)
          or puts_off(latest, register_of(previous), input.dates))
    }
  }
}

// Unless a long closure is confirmed, a night opens within a week, and applies no later
// announcement.
pub proof fn opens_within_a_week(previous: read Night?, replaced: read Night?, input: Input) {
  claim if run(previous, replaced, input) returns tonight and not input.is_long_closure {
    days_after(input.dates.closed, tonight.dates.opens.day()) <= 7
      and every each in tonight.due { days_after(input.dates.closed, each.action.ex_date) <= 7 }
  }
}

spec fn fits_the_book(previous: read Night?, replaced: read Night?, input: Input) -> Bool {
  is_next(previous, replaced, input.dates)
    and (input.is_long_closure or days_after(input.dates.closed, input.dates.opens.day()) <= 7)
    and timing.is_all_tonight(previous, input.dates.opens, input.activity)
    and trading.is_consistent(
      carried_in(previous) + input.activity.orders,
      removed_by(previous),
      input.activity,
    )
    and is_unedited(last_saved(previous, replaced).heard, input.announcements)
    and not last_saved(previous, replaced).would_ignore(input.announcements)
}

// The night starts on the day that `previous` opened, as its last edition did, and ends on a later
// one.
spec fn is_next(previous: read Night?, replaced: read Night?, dates: Dates) -> Bool {
  if previous is some(night) and night.dates.opens.day() != dates.closed { return false }
  if replaced is some(night) and night.follows != previous?.dates.closed { return false }
  dates.closed < dates.opens.day()
}

// The night would apply a split or a dividend that `latest` has under two ids.
spec fn would_repeat(latest: Map<Code, Announcement>, previous: read Night?, dates: Dates) -> Bool {
  any id, announcement in latest {
    announcement.action is some(action)
      and dates.closed < action.ex_date <= dates.opens.day()
      and not had_applied(previous, id)
      and is_repeated(latest, id, action)
  }
}

spec fn days_after(first: time.Date, last: time.Date) -> Int {
  last.day_number() - first.day_number()
}
