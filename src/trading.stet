// Brings the book from a morning's opening to that evening's close.
import csv
import time
import ./orders { Code, Order, Shares, Terms }
import ./refusal { Refusal }

pub data Fill { id: Code, order: Code, shares: Shares, time: time.Timestamp }
pub data Cancellation { order: Code, time: time.Timestamp }

pub Fill is csv.Csv { id as "fill" }
pub Cancellation is csv.Csv

pub data Activity {
  orders: List<Order> = [],
  fills: List<Fill> = [],
  cancellations: List<Cancellation> = [],
}

pub fn Activity.times(self) -> List<time.Timestamp> {
  @orders.map(order => order.entered)
    + @fills.map(fill => fill.time)
    + @cancellations.map(cancellation => cancellation.time)
}

// An order, and how many of its shares are still open.
data Working { order: Order, shares_left: Int }

// Returns the orders that are open at the close, in the order in which they arrived.
pub fn close(take opening: List<Order>, activity: Activity) -> List<Order> {
  var book = Map<Code, Working>()
  for order in take opening { enter(edit book, order) }
  for order in activity.orders { enter(edit book, order) }

  var fill_ids = Set<Code>()
  for fill in activity.fills {
    if fill_ids.has(fill.id) { fail Refusal { message: "fill {fill.id} is listed twice" } }
    fill_ids.add(fill.id)
    apply_fill(edit book, fill)
  }

  // A cancellation can lose a race with the last fill, so one for a spent order isn't a mistake.
  for cancellation in activity.cancellations {
    edit working = book.get(cancellation.order)
      else fail Refusal { message: "order {cancellation.order} is cancelled, but wasn't open" }
    working.shares_left = 0
  }

  book.filter_map((_, working) => working.remainder())
}

fn enter(edit book: Map<Code, Working>, take order: Order) {
  if book.has(order.id) {
    fail Refusal { message: "two orders have the id {order.id}" }
  }

  id = order.id
  book[id] = Working { shares_left: order.terms.shares, order }
}

fn apply_fill(edit book: Map<Code, Working>, fill: Fill) {
  edit working = book.get(fill.order)
    else fail Refusal { message: "fill {fill.id} is for order {fill.order}, which wasn't open" }
  if fill.shares > working.shares_left {
    fail Refusal {
      message: "fill {fill.id} is for {fill.shares} shares, "
        + "but order {fill.order} has {working.shares_left} left",
    }
  }

  working.shares_left -= fill.shares
}

fn Working.remainder(self) -> Order? {
  shares = try Shares.of(@shares_left)
  Order { ..@order, terms: Terms { shares, limit: @order.terms.limit } }
}
