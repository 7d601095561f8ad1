// What each broker is told.
import ./carrying { Carried, Change }
import ./orders { Order, Terms }

// `order` is as it stood at the close, and `before` has its terms just before this change.
pub data Notice { order: Order, before: Terms, change: Change }

// Returns a notice for each change, in turn, so an order's last one says how it opens.
pub fn for_book(book: [Carried]) -> List<Notice> { book.flat_map(carried => for_order(carried)) }

fn for_order(carried: Carried) -> List<Notice> {
  var notices = List<Notice>(), before = carried.at_close.terms
  for change in carried.changes {
    notices.push(Notice { order: carried.at_close, before, change })
    if change.outcome is :open(terms, _) { before = terms }
  }

  notices
}
