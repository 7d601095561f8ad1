// The rules for running a night again. `replaced` is always the night's last edition.
import time
import ./calendar { Dates, Opening }
import ./carrying { Carried }
import ./notices { Notice }
import ./refusal { Refusal }
import ./register { Register }
import ./saved_night { Night, register_of }

// `follows` is the day whose night this run starts from, if there is one.
pub fn check_same_start(replaced: read Night?, follows: time.Date?) {
  if replaced is some(night) and night.follows != follows {
    fail Refusal { message: "the night that this one started from is no longer in the book" }
  }
}

// The register that a run adds its news to. Revisions are kept from the last edition, so that a
// retry with older files can't undo one, but what that edition applied is due again.
pub fn starting_register(previous: read Night?, replaced: read Night?) -> Register {
  last_night = register_of(previous)
  Register { ..(replaced?.register else last_night), applied: last_night.applied }
}

// Takes back what the last edition said of orders that `book` doesn't change.
pub fn retractions(replaced: read Night?, book: [Carried]) -> List<Notice> {
  night = replaced else return []
  notices.retractions(night.notices(), book)
}

pub fn next_edition(replaced: read Night?, dates: Dates, book: [Carried]) -> Int {
  night = replaced else return 1
  is_same = night.book == book and night.dates.opens.day() == dates.opens.day()
  if is_same { night.edition } else { night.edition + 1 }
}

// Once trading has resumed on an edition, the next day's orders and fills depend on it.
pub fn check_can_replace(night: Night, replaced: Night, now: time.Timestamp) {
  claim if now < replaced.dates.opens.at and now < night.dates.opens.at { succeeds }
  claim if night == replaced { succeeds }
  claim if succeeds and now >= night.dates.opens.at { night.book == replaced.book }
  claim if succeeds and now >= replaced.dates.opens.at {
    night.book == replaced.book and night.due == replaced.due and night.dates == replaced.dates
  }

  // The opening itself is fixed too, or one rerun could put it off and the next change the book.
  if night.book != replaced.book or night.due != replaced.due or night.dates != replaced.dates {
    check_not_resumed(replaced.dates.opens, now)
  }

  if night.book != replaced.book { check_not_resumed(night.dates.opens, now) }
}

fn check_not_resumed(opens: Opening, now: time.Timestamp) {
  if now >= opens.at {
    fail Refusal { message: "trading resumed at {opens}, so this night's book can't be changed" }
  }
}

// No series of reruns changes a book on which trading has resumed. Each of `editions` replaces the
// one before it, at a time in `times`.
pub proof fn stays_as_it_opened(editions: [Night], times: [time.Timestamp]) {
  require editions.size == times.size + 1
  require every at, now in times {
    now >= editions[0].dates.opens.at
      and check_can_replace(editions[at + 1], editions[at], now) returns _
  }

  claim editions[times.size].book == editions[0].book
    and editions[times.size].dates == editions[0].dates

  if times.size > 0 {
    stays_as_it_opened(editions[..times.size], times[..times.size - 1])
  }
}
