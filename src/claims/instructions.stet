// What a night owes to an order's expiry date, its stop and its marks.
part of nights

// An order never opens after its expiry date, and never expires early.
pub proof fn expires_on_time(previous: read Night?, replaced: read Night?, input: Input) {
  claim if run(previous, replaced, input) returns tonight {
    every carried in tonight.book {
      if carried.at_opening() is some(now) {
        now.expires == carried.at_close.expires and not is_past_expiry(now, input.dates.opens)
      }
    }
  }

  claim if run(previous, replaced, input) returns tonight {
    every carried in tonight.book {
      carried.is_expired == is_past_expiry(carried.at_close, input.dates.opens)
    }
  }

  // Unless a long closure is confirmed, it expires no order that's good for a week or more.
  claim if run(previous, replaced, input) returns tonight and not input.is_long_closure {
    every carried in tonight.book {
      if carried.is_expired {
        carried.at_close.expires is some(last_day) and days_after(input.dates.closed, last_day) < 7
      }
    }
  }
}

// A stop order waits until it's triggered, and no longer.
pub proof fn waits_for_a_trigger(previous: read Night?, replaced: read Night?, input: Input) {
  claim if run(previous, replaced, input) returns tonight {
    every carried in tonight.book {
      if carried.at_opening() is some(now) {
        any order in carried_in(previous) + input.activity.orders {
          order.id == now.id
            and now.is_waiting()
              == (order.is_waiting()
                and not trading.is_triggered(order.id, input.activity.triggers))
        }
      }
    }
  }
}

// Rounding never lets a stop trigger sooner than its exact stop would.
pub proof fn triggers_no_sooner(previous: read Night?, replaced: read Night?, input: Input) {
  claim if run(previous, replaced, input) returns tonight {
    every carried in tonight.book {
      if carried.at_opening() is some(now) {
        carrying.triggers_no_sooner(
          carried.at_close,
          now.terms,
          carrying.unrounded(
            input.rules,
            carried.at_close,
            due_for(carried.at_close, tonight.due, input.dates.opens),
          ),
        )
      }
    }
  }
}

// No ordinary dividend reduces a do-not-reduce order, and a do-not-increase order never grows.
pub proof fn obeys_marks(previous: read Night?, replaced: read Night?, input: Input) {
  claim if run(previous, replaced, input) returns tonight {
    every carried in tonight.book { carried.obeys_marks() }
  }
}
