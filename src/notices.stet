// What each broker is told.
import ./carrying { Carried, Change }
import ./orders { Broker, Code, Order, Terms }

pub type News =
  // A change, and the order's terms just before it.
  | changed(Terms, Change)
  // An earlier edition's notice is void, and the order opens as it closed.
  | restored
  // An earlier edition's notice is void, and the order wasn't open at the close.
  | not_open

// `order` is as it stood at the close.
pub data Notice { order: Order, news: News }

// Returns a notice for each change, in turn, so an order's last one says how it opens.
pub fn of_changes(book: [Carried]) -> List<Notice> {
  claim every carried in book {
    carried.at_opening() == carried.at_close
      or any notice in result { tells_opening(notice, carried) }
  }

  book.flat_map(carried => for_order(carried))
}

// The notice is for this order, and has the terms that it opens with or says that it's cancelled.
pub spec fn tells_opening(notice: Notice, carried: Carried) -> Bool {
  notice.order == carried.at_close and notice.news is :changed(_, change) and match change.outcome {
    :open(terms, _) => carried.at_opening() is some(order) and order.terms == terms
    :cancelled(_) => carried.at_opening() is none
  }
}

fn for_order(carried: Carried) -> List<Notice> {
  claim result.size == carried.changes.size
  claim if result.last() is some(notice) { tells_opening(notice, carried) }

  var notices = List<Notice>(), before = carried.at_close.terms
  for change in carried.changes {
    notices.push(Notice { order: carried.at_close, news: :changed(before, change) })
    if change.outcome is :open(terms, _) { before = terms }
  }

  notices
}

// Returns a notice for each order that's in the `sent` notices, and that `book` doesn't change.
pub fn retractions(sent: [Notice], book: [Carried]) -> List<Notice> {
  var positions = Map<(Broker, Code), Int>()
  for at, carried in book { positions[recipient(carried.at_close)] = at }

  var seen = Set<(Broker, Code)>(), notices = List<Notice>()
  for notice in sent {
    key = recipient(notice.order)
    if seen.has(key) { continue }
    seen.add(key)
    at = positions.get(key) else {
      notices.push(Notice { order: notice.order, news: :not_open })
      continue
    }

    if book[at].changes.is_empty() {
      notices.push(Notice { order: book[at].at_close, news: :restored })
    }
  }

  notices
}

// The broker is part of it, since a corrected file may give an order to another one.
fn recipient(order: Order) -> (Broker, Code) { (order.broker, order.id) }
