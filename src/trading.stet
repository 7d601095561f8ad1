// Brings the book from a morning's opening to that evening's close.
import csv
import time
import ./orders { Code, Order, Shares, Terms }
import ./refusal { Refusal }

pub data Fill { id: Code, order: Code, shares: Shares, time: time.Timestamp }
pub data Cancellation { order: Code, time: time.Timestamp }
pub data Trigger { order: Code, time: time.Timestamp }

pub Fill is csv.Csv { id as "fill" }
pub Cancellation is csv.Csv
pub Trigger is csv.Csv

pub data Activity {
  orders: List<Order> = [],
  fills: List<Fill> = [],
  cancellations: List<Cancellation> = [],
  triggers: List<Trigger> = [],
}

// The times of the rows that can't come late, which is all but the cancellations.
pub fn Activity.punctual_times(self) -> List<time.Timestamp> {
  @orders.map(order => order.entered)
    + @fills.map(fill => fill.time)
    + @triggers.map(each => each.time)
}

pub spec fn filled(fills: [Fill], id: Code) -> Int {
  fills.sum(fill => if fill.order == id { fill.shares } else { 0 })
}

// A cancellation from before the order's entry is for an earlier order with that id.
spec fn is_cancelled(order: Order, cancellations: [Cancellation]) -> Bool {
  any each in cancellations { each.order == order.id and each.time >= order.entered }
}

pub spec fn is_triggered(id: Code, triggers: [Trigger]) -> Bool {
  any each in triggers { each.order == id }
}

// The order with its fills taken off, and its stop too if that was triggered. It's none if it was
// used up or cancelled.
pub spec fn unfilled(order: Order, activity: Activity) -> Order? {
  if is_cancelled(order, activity.cancellations) { return none }
  shares = try Shares.of(order.terms.shares - filled(activity.fills, order.id))
  stop = if is_triggered(order.id, activity.triggers) { none } else { order.terms.stop }
  Order { ..order, terms: Terms { ..order.terms, shares, stop } }
}

// An id may have belonged to an earlier order, so it only names this one from its time of entry.
spec fn had_entered(orders: [Order], id: Code, at: time.Timestamp) -> Bool {
  any order in orders { order.id == id and order.entered <= at }
}

// No order is triggered twice, and each was waiting and had been entered by then.
spec fn are_triggers_valid(orders: [Order], triggers: [Trigger]) -> Bool {
  are_distinct(triggers) and every each in triggers {
    any order in orders {
      order.id == each.order and order.terms.stop is not none and order.entered <= each.time
    }
  }
}

spec fn are_distinct(triggers: [Trigger]) -> Bool {
  every j in 0..triggers.size {
    every i in 0..j { triggers[i].order != triggers[j].order }
  }
}

// A stop order can be filled from the instant of its trigger.
spec fn was_live(orders: [Order], triggers: [Trigger], fill: Fill) -> Bool {
  every order in orders {
    if order.id == fill.order and order.terms.stop is not none {
      any each in triggers { each.order == fill.order and each.time <= fill.time }
    }
  }
}

// No id is used twice, no order is overfilled, and each fill and cancellation names an order that
// had been entered by then. A cancellation may also name one of `removed_overnight`, which the
// last night cancelled or expired.
pub spec fn is_consistent(orders: [Order], removed_overnight: [Order], activity: Activity) -> Bool {
  every j in 0..orders.size {
    every i in 0..j { orders[i].id != orders[j].id }
  }
    and every j in 0..activity.fills.size {
      every i in 0..j { activity.fills[i].id != activity.fills[j].id }
    }
    and every order in orders { filled(activity.fills, order.id) <= order.terms.shares }
    and every fill in activity.fills { had_entered(orders, fill.order, fill.time) }
    and are_triggers_valid(orders, activity.triggers)
    and every fill in activity.fills { was_live(orders, activity.triggers, fill) }
    and every each in activity.cancellations {
      had_entered(orders, each.order, each.time)
        or had_entered(removed_overnight, each.order, each.time)
    }
}

// An order, and how many of its shares are still open.
data Working { order: Order, shares_left: Int }

// Returns the orders that are open at the close, in the order in which they arrived.
pub fn close(
  take opening: List<Order>,
  removed_overnight: [Order],
  activity: Activity,
) -> List<Order> {
  claim succeeds == is_consistent(old opening + activity.orders, removed_overnight, activity)
  claim if succeeds {
    result == (old opening + activity.orders).filter_map(order => unfilled(order, activity))
  }

  spec carried = opening
  spec all = carried + activity.orders
  var book = Map<Code, Working>()
  for at, order in take opening {
    invariant is_book_of(book, all[..at], [], [])

    enter(edit book, order)
  }

  for at, order in activity.orders {
    invariant is_book_of(book, all[..carried.size + at], [], [])

    enter(edit book, order)
  }

  triggered = trigger_times(book, activity.triggers)
  var fill_ids = Set<Code>()
  for at, fill in activity.fills {
    invariant is_book_of(book, all, activity.fills[..at], [])
    invariant every id: Code {
      fill_ids.has(id) == any each in activity.fills[..at] { each.id == id }
    }

    invariant every j in 0..at {
      every i in 0..j { activity.fills[i].id != activity.fills[j].id }
    }

    invariant every each in activity.fills[..at] { had_entered(all, each.order, each.time) }
    invariant every each in activity.fills[..at] { was_live(all, activity.triggers, each) }

    if fill_ids.has(fill.id) { fail Refusal { message: "fill {fill.id} is listed twice" } }
    fill_ids.add(fill.id)
    apply_fill(edit book, triggered.get(fill.order), fill)
  }

  // A cancellation can lose a race with the last fill or with the last night, so one for an order
  // that they took isn't a mistake.
  removed = removed_overnight.group_by(order => order.id)
  for at, cancellation in activity.cancellations {
    invariant is_book_of(book, all, activity.fills, activity.cancellations[..at])
    invariant every each in activity.cancellations[..at] {
      had_entered(all, each.order, each.time)
        or had_entered(removed_overnight, each.order, each.time)
    }

    apply_cancellation(edit book, removed.get(cancellation.order) else [], cancellation)
  }

  var at_close = List<Order>()
  for at in 0..book.size {
    invariant at_close == all[..at].filter_map(order => unfilled(order, activity))

    if book.value_at(at).remainder(triggered.has(book.key_at(at))) is some(order) {
      at_close.push(order)
    }
  }

  at_close
}

// The book has just `orders`, in turn, with what these fills and cancellations leave of each.
spec fn is_book_of(
  book: Map<Code, Working>,
  orders: [Order],
  fills: [Fill],
  cancellations: [Cancellation],
) -> Bool {
  book.size == orders.size and every at, order in orders {
    book.key_at(at) == order.id
      and book.value_at(at).order == order
      and filled(fills, order.id) <= order.terms.shares
      and book.value_at(at).shares_left
        == if is_cancelled(order, cancellations) {
          0
        } else {
          order.terms.shares - filled(fills, order.id)
        }
  }
}

fn enter(edit book: Map<Code, Working>, take order: Order) {
  if book.has(order.id) {
    fail Refusal { message: "two orders have the id {order.id}" }
  }

  id = order.id
  book[id] = Working { shares_left: order.terms.shares, order }
}

// Returns the time at which each order that `triggers` names stopped waiting.
fn trigger_times(book: Map<Code, Working>, triggers: [Trigger]) -> Map<Code, time.Timestamp> {
  claim succeeds == (are_distinct(triggers) and every each in triggers { can_trigger(book, each) })
  claim if succeeds { are_times_of(result, triggers) }

  var times = Map<Code, time.Timestamp>()
  for at, trigger in triggers {
    invariant are_distinct(triggers[..at]) and are_times_of(times, triggers[..at])
    invariant every each in triggers[..at] { can_trigger(book, each) }

    id = trigger.order
    if times.has(id) { fail Refusal { message: "order {id} is triggered twice" } }
    working = book.get(id) else fail not_waiting(id)
    if not working.order.is_waiting() { fail not_waiting(id) }
    if trigger.time < working.order.entered {
      fail Refusal { message: "order {id} is triggered before it was entered" }
    }

    times[id] = trigger.time
  }

  times
}

spec fn can_trigger(book: Map<Code, Working>, trigger: Trigger) -> Bool {
  book.get(trigger.order) is some(working)
    and working.order.terms.stop is not none
    and working.order.entered <= trigger.time
}

spec fn are_times_of(times: Map<Code, time.Timestamp>, triggers: [Trigger]) -> Bool {
  every each in triggers { times.get(each.order) == each.time }
    and every id, _ in times { is_triggered(id, triggers) }
}

fn not_waiting(id: Code) -> Refusal {
  Refusal { message: "order {id} is triggered, but wasn't waiting" }
}

fn apply_fill(edit book: Map<Code, Working>, triggered: time.Timestamp?, fill: Fill) {
  edit working = book.get(fill.order)
    else fail Refusal { message: "fill {fill.id} is for order {fill.order}, which wasn't open" }
  if fill.time < working.order.entered {
    fail Refusal { message: "fill {fill.id} is timed before order {fill.order} was entered" }
  }

  if working.order.is_waiting() and not (triggered is some(at) and at <= fill.time) {
    fail Refusal {
      message: "fill {fill.id} is for order {fill.order}, which hadn't been triggered",
    }
  }

  if fill.shares > working.shares_left {
    fail Refusal {
      message: "fill {fill.id} is for {fill.shares} shares, "
        + "but order {fill.order} has {working.shares_left} left",
    }
  }

  working.shares_left -= fill.shares
}

// `removed` has any order with this id that the last night cancelled or expired.
fn apply_cancellation(edit book: Map<Code, Working>, removed: [Order], cancellation: Cancellation) {
  id = cancellation.order
  if edit book.get(id) is some(working) and working.order.entered <= cancellation.time {
    working.shares_left = 0
    return
  }

  if removed.any(order => order.entered <= cancellation.time) { return }
  if book.has(id) or not removed.is_empty() {
    fail Refusal { message: "order {id} is cancelled before it was entered" }
  }

  fail Refusal { message: "order {id} is cancelled, but wasn't open" }
}

fn Working.remainder(self, was_triggered: Bool) -> Order? {
  shares = try Shares.of(@shares_left)
  stop = if was_triggered { none } else { @order.terms.stop }
  Order { ..@order, terms: Terms { ..@order.terms, shares, stop } }
}
