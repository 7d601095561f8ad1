// What's saved of a night, and what the next one takes over from it.
import bytes { Bytes }
import time
import ./calendar { Dates }
import ./carrying { Carried }
import ./notices { Notice }
import ./orders { Code, Order }
import ./register { Due, Register }

pub data Night {
  dates: Dates,
  // The day whose night this one started from, or none for a book's first night.
  follows: time.Date?,
  // This counts from 1, and goes up whenever a rerun changes the book.
  edition: Int,
  // The time of the last order, fill, trigger or cancellation that any night has read.
  read_until: time.Timestamp?,
  register: Register,
  // The announcements that this night applied.
  due: List<Due>,
  // The announcements that it heard of too late to follow.
  too_late: List<Code>,
  // The orders that were open at the close, in the order in which they arrived.
  book: List<Carried>,
  // These take back what earlier editions said of orders that this one doesn't change.
  retractions: List<Notice>,
}

pub Night is Bytes { is_saved = true }

// These include the waiting ones.
pub fn Night.open_orders(self) -> List<Order> { @book.filter_map(carried => carried.at_opening()) }

// These stand by themselves, whichever of the earlier editions a broker has seen.
pub fn Night.notices(self) -> List<Notice> {
  claim every carried in @book {
    carried.at_opening() == carried.at_close
      or any notice in result { notices.tells_opening(notice, carried) }
  }

  // Each change is told with the terms before it, its announcement and any reason for cancelling.
  claim every carried in @book {
    every at in 0..carried.changes.size {
      any notice in result { notices.tells_change(notice, carried, at) }
    }
  }

  claim every notice in @retractions { result.has(notice) }

  notices.of_changes(@book) + @retractions
}

// The orders that the day opened with.
pub fn carried_in(previous: read Night?) -> List<Order> {
  claim if previous is some(night) {
    result == night.book.filter_map(carried => carried.at_opening())
  } else {
    result.is_empty()
  }

  previous?.open_orders() else []
}

// The orders that the last night cancelled, or that expired in it.
pub fn removed_by(previous: read Night?) -> List<Order> {
  claim every order: Order {
    result.has(order)
      == (previous is some(night) and any carried in night.book {
        carried.at_close == order and carried.at_opening() is none
      })
  }

  night = previous else return []
  night.book.filter(carried => carried.at_opening() is none).map(carried => carried.at_close)
}

const empty_register = Register {}

// The announcements that the book had heard of by the end of `night`.
pub fn register_of(night: read Night?) -> read Register {
  claim identical(result, if night is some(saved) { saved.register } else { Register {} })

  night?.register else empty_register
}
