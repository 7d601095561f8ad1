// Which announcements a night applies, and which orders meet them.
part of nights

// No announcement is forgotten, and just those whose night has come are applied, in turn.
pub proof fn applies_what_is_due(previous: read Night?, replaced: read Night?, input: Input) {
  claim if run(previous, replaced, input) returns tonight {
    has_latest(tonight.register.latest, last_saved(previous, replaced).latest, input.announcements)
      and is_all_that_is_due(tonight.due, tonight.register, previous, input.dates)
      and is_in_turn(tonight.due)
  }
}

// An id is on record as applied just if this night or an earlier one applied it.
pub proof fn remembers_what_it_applied(previous: read Night?, replaced: read Night?, input: Input) {
  claim if run(previous, replaced, input) returns tonight {
    every id: Code {
      tonight.register.applied.has(id)
        == (had_applied(previous, id) or any each in tonight.due { each.id == id })
    }
  }
}

// A revision that's new to the book wins, or loses only to another that's new.
pub proof fn heeds_a_new_revision(previous: read Night?, replaced: read Night?, input: Input) {
  claim if run(previous, replaced, input) returns tonight {
    every each in input.announcements {
      if not last_saved(previous, replaced).heard.has((each.0, each.1.revision)) {
        tonight.register.latest.get(each.0) is some(winner)
          and (winner == each.1 or last_saved(previous, replaced).latest.get(each.0) != winner)
      }
    }
  }
}

// A split that's still to go ex is never accepted, and then passed over when its night comes.
pub proof fn passes_over_no_split(previous: read Night?, replaced: read Night?, input: Input) {
  claim if run(previous, replaced, input) returns tonight {
    every id, announcement in tonight.register.latest {
      if announcement.action is some(action)
          and action.kind is :split | :reverse_split | :stock_dividend
          and previous?.register.latest.get(id)?.action != action
          and action.ex_date > input.dates.closed {
        if action.ex_date <= input.dates.opens.day() {
          any each in tonight.due { each.id == id }
        } else {
          not tonight.register.applied.has(id)
        }
      }
    }
  }
}

// Unless it has expired or a late split cancels it, an order meets those of its symbol's
// announcements that go ex after its entry.
pub proof fn meets_each_announcement(previous: read Night?, replaced: read Night?, input: Input) {
  claim if run(previous, replaced, input) returns tonight {
    every carried in tonight.book {
      if not must_cancel(carried.at_close, previous, tonight.register, input.dates.opens) {
        is_carried(carried, carried.at_close, input.rules, tonight.due, input.dates.opens)
      }
    }
  }

  follows_the_first_split(previous, replaced, input)
}

// An announcement changes an order at most once tonight. Unless it's late news that cancels the
// order, no earlier night applied it, and it's then on record as applied.
pub proof fn changes_an_order_once(previous: read Night?, replaced: read Night?, input: Input) {
  claim if run(previous, replaced, input) returns tonight {
    every carried in tonight.book {
      carried.is_changed_once_by_each() and every change in carried.changes {
        if change.outcome == :cancelled(:too_late) {
          tonight.too_late.has(change.cause.id)
        } else {
          tonight.register.applied.has(change.cause.id)
            and not had_applied(previous, change.cause.id)
        }
      }
    }
  }

  // Nor does one split or dividend change it twice, by coming under two ids.
  claim if run(previous, replaced, input) returns tonight {
    every carried in tonight.book {
      every j in 0..carried.changes.size {
        every i in 0..j {
          carried.changes[i].cause.action is some(first)
            and carried.changes[j].cause.action is some(second)
            and not is_same_event(first, second)
        }
      }
    }
  }

  follows_the_first_split(previous, replaced, input)
}

// An order that was entered on or after an ex-date is already on the new terms. A split that has
// gone keeps the ex-date that it had.
pub proof fn spares_later_orders(previous: read Night?, replaced: read Night?, input: Input) {
  claim if run(previous, replaced, input) returns tonight {
    every carried in tonight.book {
      every change in carried.changes {
        if change.outcome == :cancelled(:too_late) {
          any split: LateSplit {
            split.cause == change.cause
              and cancels(split, carried.at_close, previous, tonight.register)
          }
        } else {
          change.cause.action is some(action)
            and was_entered_before(carried.at_close, action.ex_date, input.dates.opens)
        }
      }
    }
  }

  follows_the_first_split(previous, replaced, input)
}

// `due` has the latest revision of each announcement that goes ex tonight, once, unless an earlier
// night applied it. It has nothing else.
spec fn is_all_that_is_due(
  due: [Due],
  register: Register,
  previous: read Night?,
  dates: Dates,
) -> Bool {
  has_distinct_ids(due)
    and every each in due {
      register.latest.get(each.id) == Announcement { revision: each.revision, action: each.action }
        and dates.closed < each.action.ex_date <= dates.opens.day()
        and not had_applied(previous, each.id)
    }
    and every id, announcement in register.latest {
      if announcement.action is some(action)
          and dates.closed < action.ex_date <= dates.opens.day() {
        had_applied(previous, id) or any each in due { each.id == id }
      }
    }
}

spec fn had_applied(previous: read Night?, id: Code) -> Bool {
  previous is some(night) and night.register.applied.has(id)
}

// The register of the last run that was saved.
spec fn last_saved(previous: read Night?, replaced: read Night?) -> Register {
  replaced?.register else register_of(previous)
}
