// The order in which the opening book lists its orders.
import ./orders { Order }

// Sorts by symbol, with buyers before sellers, then by best limit, and then by time of entry.
// Orders that tie on all of those stay in the order in which they were given.
pub fn line_up(edit book: List<Order>) {
  book.sort_by(order => (order.symbol[..], order.side == :sell, price_rank(order), order.entered))
}

// The highest buyer and the lowest seller come first.
fn price_rank(order: Order) -> Int {
  match order.side {
    :buy => -order.terms.limit.units
    :sell => order.terms.limit.units
  }
}
