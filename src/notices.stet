// What each broker is told.
import ./carrying { Carried, Change, terms_after }
import ./orders { Broker, Code, Order, Terms }

pub type News =
  // A change, and the order's terms just before it.
  | changed(Terms, Change)
  // An earlier edition's notice is void, and the order opens as it closed.
  | restored
  // An earlier edition's notice is void, and the order wasn't open at the close.
  | not_open
  // The order's last date has passed.
  | expired

// `order` is as it stood at the close.
pub data Notice { order: Order, news: News }

// Returns a notice for each change or expiry, in turn, so an order's last one says how it opens.
pub fn of_changes(book: [Carried]) -> List<Notice> {
  claim every carried in book {
    carried.at_opening() == carried.at_close
      or any notice in result { tells_opening(notice, carried) }
  }

  // Each change and each expiry is told, and nothing else is.
  claim every carried in book {
    if carried.is_expired {
      any notice in result { tells_expiry(notice, carried) }
    }
  }

  claim every carried in book {
    every at in 0..carried.changes.size {
      any notice in result { tells_change(notice, carried, at) }
    }
  }

  claim every notice in result {
    any carried in book {
      tells_expiry(notice, carried)
        or any at in 0..carried.changes.size { tells_change(notice, carried, at) }
    }
  }

  book.flat_map(carried => for_order(carried))
}

// The notice is for this order, and has the terms that it opens with or says why it's gone.
pub spec fn tells_opening(notice: Notice, carried: Carried) -> Bool {
  if carried.is_expired { return tells_expiry(notice, carried) }
  notice.order == carried.at_close and notice.news is :changed(_, change) and match change.outcome {
    :open(terms, _) => carried.at_opening() is some(order) and order.terms == terms
    :cancelled(_) => carried.at_opening() is none
  }
}

pub spec fn tells_expiry(notice: Notice, carried: Carried) -> Bool {
  carried.is_expired and notice.order == carried.at_close and notice.news is :expired
}

// The notice has this change, and its old terms are those that the change before it left.
pub spec fn tells_change(notice: Notice, carried: Carried, at: Int) -> Bool {
  :changed(old_terms, change) = notice.news else return false
  if notice.order != carried.at_close or carried.changes.get(at) != change { return false }
  before = terms_after(carried.at_close, carried.changes[..at])
  before is none or before == old_terms
}

fn for_order(carried: Carried) -> List<Notice> {
  claim result.size == carried.changes.size + if carried.is_expired { 1 } else { 0 }
  claim every at in 0..carried.changes.size { tells_change(result[at], carried, at) }
  claim if result.last() is some(notice) { tells_opening(notice, carried) }

  var notices = List<Notice>(), before = carried.at_close.terms
  for at, change in carried.changes {
    invariant if terms_after(carried.at_close, carried.changes[..at]) is some(terms) {
      terms == before
    }

    notices.push(Notice { order: carried.at_close, news: :changed(before, change) })
    if change.outcome is :open(terms, _) { before = terms }
  }

  if carried.is_expired {
    notices.push(Notice { order: carried.at_close, news: :expired })
  }

  notices
}

// Returns a notice for each order that's in the `sent` notices, and that `book` doesn't change.
pub fn retractions(sent: [Notice], book: [Carried]) -> List<Notice> {
  // No notice is left standing: it's taken back, or `book` has a change that takes its place.
  claim every notice in sent { is_superseded(notice, result, book) }

  // Each is true of `book`, and goes once, to a broker who had a notice for that order.
  claim every notice in result {
    is_true_retraction(notice, book)
      and any earlier in sent { is_same_order(earlier.order, notice.order) }
  }

  claim every j in 0..result.size {
    every i in 0..j { not is_same_order(result[i].order, result[j].order) }
  }

  var positions = Map<(Broker, Code), Int>()
  for at, carried in book {
    invariant every key, found in positions {
      0 <= found < at and recipient(book[found].at_close) == key
    }

    invariant every each in book[..at] { positions.has(recipient(each.at_close)) }

    positions[recipient(carried.at_close)] = at
  }

  var seen = Set<(Broker, Code)>(), notices = List<Notice>()
  for done, notice in sent {
    invariant every each in sent[..done] { seen.has(recipient(each.order)) }
    invariant every each in sent {
      if seen.has(recipient(each.order)) { is_superseded(each, notices, book) }
    }

    invariant every each in notices { seen.has(recipient(each.order)) }
    invariant every each in notices {
      is_true_retraction(each, book)
        and any earlier in sent { is_same_order(earlier.order, each.order) }
    }

    invariant every j in 0..notices.size {
      every i in 0..j { not is_same_order(notices[i].order, notices[j].order) }
    }

    key = recipient(notice.order)
    if seen.has(key) { continue }
    seen.add(key)
    at = positions.get(key) else {
      notices.push(Notice { order: notice.order, news: :not_open })
      continue
    }

    if not book[at].is_altered() {
      notices.push(Notice { order: book[at].at_close, news: :restored })
    }
  }

  notices
}

spec fn is_same_order(a: Order, b: Order) -> Bool { a.id == b.id and a.broker == b.broker }

pub spec fn is_superseded(sent: Notice, retractions: [Notice], book: [Carried]) -> Bool {
  any notice in retractions { is_same_order(notice.order, sent.order) } or any carried in book {
    is_same_order(carried.at_close, sent.order) and (carried.changes.size > 0 or carried.is_expired)
  }
}

pub spec fn is_true_retraction(notice: Notice, book: [Carried]) -> Bool {
  match notice.news {
    :changed(_, _) | :expired => false
    :restored => any carried in book {
      carried.at_close == notice.order and carried.changes.size == 0 and not carried.is_expired
    }
    :not_open => every carried in book { not is_same_order(carried.at_close, notice.order) }
  }
}

// The broker is part of it, since a corrected file may give an order to another one.
fn recipient(order: Order) -> (Broker, Code) { (order.broker, order.id) }
