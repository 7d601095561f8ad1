// What a night reports as too late, and which orders a late split cancels.
part of nights

// News of an ex-date that has passed is reported.
pub proof fn reports_late_news(previous: read Night?, replaced: read Night?, input: Input) {
  claim if run(previous, replaced, input) returns tonight {
    reports_missed(tonight.too_late, register_of(previous), tonight.register, input.dates)
  }

  // So is each id of a split that has appeared or gone, and nothing but late news is.
  claim if run(previous, replaced, input) returns tonight {
    every split: LateSplit {
      if is_late(split, previous, tonight.register) { tonight.too_late.has(split.cause.id) }
    }
  }

  claim if run(previous, replaced, input) returns tonight {
    every id in tonight.too_late {
      has_late_terms(id, register_of(previous), tonight.register, input.dates)
        or any split: LateSplit {
          split.cause.id == id and is_late(split, previous, tonight.register)
        }
    }
  }
}

// An order that hasn't expired is cancelled if a split since its entry has appeared or gone. The
// earliest is named, and nothing else happens to the order.
pub proof fn cancels_for_a_late_split(previous: read Night?, replaced: read Night?, input: Input) {
  claim if run(previous, replaced, input) returns tonight {
    every carried in tonight.book {
      if must_cancel(carried.at_close, previous, tonight.register, input.dates.opens) {
        any first: LateSplit {
          cancelled_late_by(carried) == first.cause
            and is_first_to_cancel(first, carried.at_close, previous, tonight.register)
        }
      }
    }
  }

  follows_the_first_split(previous, replaced, input)
}

// After a first night, an order opens only if the splits since its entry are the ones that the
// night before knew. So it has missed none, and was adjusted for none that has since gone.
pub proof fn opens_on_the_same_splits(previous: read Night?, replaced: read Night?, input: Input) {
  claim if run(previous, replaced, input) returns tonight and previous is some(night) {
    every carried in tonight.book {
      if carried.at_opening() is not none {
        has_same_splits(carried.at_close, night, tonight.register)
      }
    }
  }

  // If they are the same ones, under whatever ids and revisions, late news doesn't cancel it.
  claim if run(previous, replaced, input) returns tonight and previous is some(night) {
    every carried in tonight.book {
      if has_same_splits(carried.at_close, night, tonight.register) {
        every change in carried.changes { change.outcome != :cancelled(:too_late) }
      }
    }
  }

  follows_the_first_split(previous, replaced, input)
}

spec fn must_cancel(
  order: Order,
  previous: read Night?,
  register: Register,
  opens: Opening,
) -> Bool {
  not is_past_expiry(order, opens)
    and any split: LateSplit { cancels(split, order, previous, register) }
}

spec fn cancels(split: LateSplit, order: Order, previous: read Night?, register: Register) -> Bool {
  is_late(split, previous, register)
    and previous is some(night)
    and split.symbol == order.symbol
    and was_entered_before(order, split.ex_date, night.dates.opens)
}

spec fn is_first_to_cancel(
  first: LateSplit,
  order: Order,
  previous: read Night?,
  register: Register,
) -> Bool {
  cancels(first, order, previous, register) and every split: LateSplit {
    if cancels(split, order, previous, register) { is_named_before(first, split) }
  }
}

// From the order's entry to the day on which `night` opened, `register` has just the splits that
// `night` knew.
spec fn has_same_splits(order: Order, night: Night, register: Register) -> Bool {
  every _, announcement in register.latest {
    if announcement.action is some(action) and is_split_since(order, action, night.dates.opens) {
      stands(night.register, action)
    }
  }
    and every _, announcement in night.register.latest {
      if announcement.action is some(action) and is_split_since(order, action, night.dates.opens) {
        stands(register, action)
      }
    }
}

// It's a split of the order's symbol that went ex after its entry, and by the day that `opened`.
spec fn is_split_since(order: Order, action: Action, opened: Opening) -> Bool {
  action.kind is :split | :reverse_split | :stock_dividend
    and action.symbol == order.symbol
    and was_entered_before(order, action.ex_date, opened)
    and action.ex_date <= opened.day()
}

// The proofs about late splits start from this. It ties what became of each order to the registers.
proof fn follows_the_first_split(previous: read Night?, replaced: read Night?, input: Input) {
  claim if run(previous, replaced, input) returns tonight {
    every carried in tonight.book {
      if cancelled_late_by(carried) is some(cause) {
        not is_past_expiry(carried.at_close, input.dates.opens) and any first: LateSplit {
          first.cause == cause
            and is_first_to_cancel(first, carried.at_close, previous, tonight.register)
        }
      } else {
        not must_cancel(carried.at_close, previous, tonight.register, input.dates.opens)
          and every change in carried.changes { change.outcome != :cancelled(:too_late) }
      }
    }
  }

  claim if run(previous, replaced, input) returns tonight and previous is some(night) {
    every carried in tonight.book {
      if not is_past_expiry(carried.at_close, input.dates.opens) {
        has_same_splits(carried.at_close, night, tonight.register)
          == (cancelled_late_by(carried) is none)
      }
    }
  }

  if run(previous, replaced, input) returns tonight {
    spec late = late_news.find(previous, tonight.register, input.dates)
    prove every carried in tonight.book {
      if late.first_split_since(carried.at_close) is some(first) {
        is_first_to_cancel(first, carried.at_close, previous, tonight.register)
      } else {
        every split: LateSplit {
          not cancels(split, carried.at_close, previous, tonight.register)
        }
      }
    }

    prove every carried in tonight.book {
      if previous is some(night) {
        has_same_splits(carried.at_close, night, tonight.register)
          == (late.first_split_since(carried.at_close) is none)
      }
    }
  }
}
