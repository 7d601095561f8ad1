// What the day's fills and cancellations leave in the book.
part of nights

// The book has just the orders that the day left unfilled.
pub proof fn carries_what_is_unfilled(previous: read Night?, replaced: read Night?, input: Input) {
  claim if run(previous, replaced, input) returns tonight {
    tonight.book.map(carried => carried.at_close)
      == (carried_in(previous) + input.activity.orders).filter_map(
        order => trading.unfilled(order, input.activity)
      )
  }
}

// A cancellation never takes an order that was entered after it.
pub proof fn cancels_no_later_order(previous: read Night?, replaced: read Night?, input: Input) {
  claim if run(previous, replaced, input) returns tonight {
    every order in carried_in(previous) + input.activity.orders {
      if trading.filled(input.activity.fills, order.id) < order.terms.shares
          and every each in input.activity.cancellations {
            each.order != order.id or each.time < order.entered
          } {
        any carried in tonight.book { carried.at_close.id == order.id }
      }
    }
  }
}
