// The order in which the opening book and the stop book list their orders.
import ./orders { Order }

// Sorts by symbol, with buyers before sellers, then by best limit, and then by time of entry.
// Orders that tie on all of those stay in the order in which they were given.
pub fn line_up(edit book: List<Order>) {
  claim is_permutation(book, old book)
  claim every j in 0..book.size {
    every i in 0..j { may_be_ahead(book[i], book[j]) }
  }

  book.sort_by(order => (order.symbol[..], order.side == :sell, price_rank(order), order.entered))
}

// The highest buyer and the lowest seller come first.
fn price_rank(order: Order) -> Int {
  match order.side {
    :buy => -order.terms.limit.units
    :sell => order.terms.limit.units
  }
}

// Nobody is ahead of an order with a better limit, or of an older order with the same limit.
spec fn may_be_ahead(ahead: Order, behind: Order) -> Bool {
  if ahead.symbol != behind.symbol or ahead.side != behind.side { return true }
  if ahead.terms.limit == behind.terms.limit { return ahead.entered <= behind.entered }
  (ahead.terms.limit > behind.terms.limit) == (ahead.side == :buy)
}

// Sorts waiting orders in the same way, but by which stop the market would reach first.
pub fn line_up_stops(edit book: List<Order>) {
  proved require every order in book { order.is_waiting() }
  claim is_permutation(book, old book)
  claim every j in 0..book.size {
    every i in 0..j { may_wait_ahead(book[i], book[j]) }
  }

  book.sort_by(order => (order.symbol[..], order.side == :sell, stop_rank(order), order.entered))
}

// The lowest buyer and the highest seller come first.
fn stop_rank(order: Order) -> Int {
  stop = order.terms.stop else panic("the order is waiting")
  match order.side {
    :buy => stop.units
    :sell => -stop.units
  }
}

// Nobody is ahead of an order that would trigger sooner, or of an older order with the same stop.
spec fn may_wait_ahead(ahead: Order, behind: Order) -> Bool {
  if ahead.symbol != behind.symbol or ahead.side != behind.side { return true }
  (some(first), some(second)) = (ahead.terms.stop, behind.terms.stop) else return false
  if first == second { return ahead.entered <= behind.entered }
  (first < second) == (ahead.side == :buy)
}
