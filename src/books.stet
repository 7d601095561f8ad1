// What a night does to the whole book. Each order expires, or is cancelled by a late split, or else
// meets the night's announcements.
import time
import ./adjustment_table { AdjustmentTable }
import ./calendar { Opening }
import ./carrying { Carried, Change }
import ./late_news { LateNews }
import ./orders { Order }
import ./register { Cause, Due, has_distinct_ids }

pub fn carry_all(
  rules: AdjustmentTable,
  take at_close: List<Order>,
  late: LateNews,
  due: [Due],
  opens: Opening,
) -> List<Carried> {
  // Every order is carried, and meets just its own announcements.
  claim result.size == (old at_close).size
  claim every at, order in old at_close { result[at].at_close == order }
  claim every carried in result {
    cancelled_late_by(carried)
      == if is_past_expiry(carried.at_close, opens) {
        none
      } else {
        late.first_split_since(carried.at_close)?.cause
      }
  }

  claim every carried in result {
    if cancelled_late_by(carried) is none {
      is_carried(carried, carried.at_close, rules, due, opens)
    }
  }

  claim every carried in result {
    cancelled_late_by(carried) is not none or every change in carried.changes {
      change.is_caused_by(due) and change.outcome != :cancelled(:too_late)
    }
  }

  claim if has_distinct_ids(due) {
    every carried in result { carried.is_changed_once_by_each() }
  }

  by_symbol = due.group_by(each => each.action.symbol)
  opening_day = opens.day()
  at_close.map(order => {
    if order.expires is some(last_day) and last_day < opening_day {
      return Carried { at_close: order, changes: [], is_expired: true }
    }

    if late.first_split_since(order) is some(split) {
      return Carried {
        at_close: order,
        changes: [Change { cause: split.cause, outcome: :cancelled(:too_late) }],
      }
    }

    for_symbol = by_symbol.get(order.symbol) else []
    prove if has_distinct_ids(due) { has_distinct_ids(for_symbol) }
    its_due = after_entry(order, for_symbol, opens)
    prove every each in its_due { due.has(each) }
    carrying.carry(rules, order, its_due)
  })
}

// Those of `due` that go ex after the order was entered. It was priced with the others in mind.
fn after_entry(order: Order, due: [Due], opens: Opening) -> List<Due> {
  claim result == due.filter(each => was_entered_before(order, each.action.ex_date, opens))
  claim if has_distinct_ids(due) { has_distinct_ids(result) }

  due.filter(each => order.entered.moment() < opens.start_of(each.action.ex_date))
}

// An order expires before it can meet any announcement.
pub spec fn is_carried(
  carried: Carried,
  order: Order,
  rules: AdjustmentTable,
  due: [Due],
  opens: Opening,
) -> Bool {
  if is_past_expiry(order, opens) {
    carried.at_close == order and carried.is_expired and carried.changes.is_empty()
  } else {
    carried == carrying.carry(rules, order, due_for(order, due, opens))
  }
}

// The announcement that cancelled the order for coming too late, if that's all that happened to it.
pub spec fn cancelled_late_by(carried: Carried) -> Cause? {
  [change] = carried.changes else return none
  if change.outcome == :cancelled(:too_late) and not carried.is_expired {
    change.cause
  } else {
    none
  }
}

pub spec fn due_for(order: Order, due: [Due], opens: Opening) -> [Due] {
  due
    .filter(each => each.action.symbol == order.symbol)
    .filter(each => was_entered_before(order, each.action.ex_date, opens))
}

pub spec fn is_past_expiry(order: Order, opens: Opening) -> Bool {
  order.expires is some(last_day) and opens.day() > last_day
}

// This goes by the exchange's own clock.
pub spec fn was_entered_before(order: Order, day: time.Date, opens: Opening) -> Bool {
  order.entered.moment() + 1m * opens.offset < day.start_of_day()
}
