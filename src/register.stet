// Every announcement that the book has heard of, and which of them a night applies.
import ./announcements { Action, Announcement }
import ./calendar { Dates }
import ./orders { Code }
import ./refusal { Refusal }

// Nothing is ever dropped, so that an announcement that's sent again is always recognized.
pub data Register {
  // Every revision, by its id and number.
  heard: Map<(Code, Int), Announcement> = Map(),
  // The highest revision of each announcement.
  latest: Map<Code, Announcement> = Map(),
  // The announcements whose night has come.
  applied: Set<Code> = Set(),
}

// One revision of an announcement, with its id.
pub data Revision<A> { id: Code, revision: Int, action: A }

// A revision that a night applies, so it's never a withdrawal.
pub type Due = Revision<Action>

// The revision that a notice names. It has no action if it's a withdrawal that came too late.
pub type Cause = Revision<Action?>

pub fn as_cause(due: Due) -> Cause {
  Cause { id: due.id, revision: due.revision, action: due.action }
}

pub spec fn has_distinct_ids(due: [Due]) -> Bool {
  every j in 0..due.size {
    every i in 0..j { due[i].id != due[j].id }
  }
}

// The earlier ex-date goes first, and on one date, cash goes before a change in the shares.
pub spec fn is_in_turn(due: [Due]) -> Bool {
  every j in 0..due.size {
    every i in 0..j { may_precede(due[i].action, due[j].action) }
  }
}

spec fn may_precede(first: Action, second: Action) -> Bool {
  if first.ex_date != second.ex_date { return first.ex_date < second.ex_date }
  first.effect is :cash(_) or second.effect is :shares(_)
}

// `now` has the highest revision of each announcement in `before` or `news`, and nothing else.
pub spec fn has_latest(
  now: Map<Code, Announcement>,
  before: Map<Code, Announcement>,
  news: [(Code, Announcement)],
) -> Bool {
  every id, each in before { now.get(id) is some(kept) and kept.revision >= each.revision }
    and every each in news {
      now.get(each.0) is some(kept) and kept.revision >= each.1.revision
    }
    and every id, kept in now { before.get(id) == kept or news.has((id, kept)) }
}

// No revision in `news` differs from another with the same id and number.
pub spec fn is_unedited(
  heard: Map<(Code, Int), Announcement>,
  news: [(Code, Announcement)],
) -> Bool {
  every each in news {
    if heard.get((each.0, each.1.revision)) is some(first) { first == each.1 }
  }
    and every a in news {
      every b in news {
        if a.0 == b.0 and a.1.revision == b.1.revision { a.1 == b.1 }
      }
    }
}

// `news` has a revision that wasn't heard before, and none for its id that's above the saved ones.
pub spec fn Register.would_ignore(self, news: [(Code, Announcement)]) -> Bool {
  any each in news {
    not @heard.has((each.0, each.1.revision))
      and @latest.get(each.0) is some(saved)
      and every other in news { other.0 != each.0 or other.1.revision <= saved.revision }
  }
}

// Such a revision may be the correction of one whose number was mistyped.
pub fn Register.check_none_ignored(self, news: [(Code, Announcement)]) {
  claim fails == @would_ignore(news)

  raised = Set.of(news.filter_map(((id, announcement)) => {
    saved = try @latest.get(id)
    if announcement.revision > saved.revision { id } else { none }
  }))

  for (id, announcement) in news {
    saved = @latest.get(id) else continue
    if not raised.has(id) and not @heard.has((id, announcement.revision)) {
      fail Refusal {
        message: "announcement {id} has a new revision numbered {announcement.revision}, but "
          + "revision {saved.revision} has already been saved. A correction needs a higher number",
      }
    }
  }
}

pub fn Register.record_all(edit self, news: [(Code, Announcement)]) {
  claim succeeds == is_unedited(old @heard, news)
  claim if succeeds { has_latest(@latest, old @latest, news) }
  claim identical(@applied, old @applied)

  for at, each in news {
    invariant has_latest(@latest, old @latest, news[..at])
    invariant every key, first in old @heard { @heard.get(key) == first }
    invariant every done in news[..at] { @heard.get((done.0, done.1.revision)) == done.1 }
    invariant every key, first in @heard {
      (old @heard).get(key) == first or (key.1 == first.revision and news[..at].has((key.0, first)))
    }

    @record(each.0, each.1)
  }
}

// Keeps the highest revision, whatever the order in which they arrive.
fn Register.record(edit self, id: Code, announcement: Announcement) {
  // This also catches an id that's used again, whose first revision would pass for a stale one.
  revision = announcement.revision
  if @heard.get_or_insert((id, revision), announcement) != announcement {
    fail Refusal {
      message: "announcement {id} has two different revisions numbered {revision}. "
        + "A correction needs a higher number, and a new announcement a new id",
    }
  }

  if @latest.get(id) is some(saved) and saved.revision > revision { return }
  @latest[id] = announcement
}

// `latest` turns an announcement that had been applied into a split that goes ex after the close.
pub spec fn puts_off(latest: Map<Code, Announcement>, before: Register, dates: Dates) -> Bool {
  any id, announcement in latest {
    before.applied.has(id)
      and announcement.action is some(action)
      and before.latest.get(id)?.action != action
      and action.kind is :split | :reverse_split | :stock_dividend
      and action.ex_date > dates.closed
  }
}

// No id is applied twice, so the orders that are open on the new ex-date would miss such a split.
pub fn Register.check_none_put_off(self, before: Register, dates: Dates) {
  claim fails == puts_off(@latest, before, dates)

  for id, announcement in @latest {
    action = announcement.action else continue
    if not action.is_split() or action.ex_date <= dates.closed { continue }
    if before.applied.has(id) and before.latest.get(id)?.action != action {
      fail Refusal {
        message: "announcement {id} was applied by an earlier night, so it can't become a split "
          + "that's still to go ex. Withdraw it, and send a new id",
      }
    }
  }
}

// Returns the announcements that go ex after the close and by the opening, and marks them applied.
// They're in order of ex-date, with cash first, since a dividend is declared on the old shares.
pub fn Register.take_due(edit self, dates: Dates) -> List<Due> {
  claim has_distinct_ids(result)
  claim every each in result { not (old @applied).has(each.id) and @applied.has(each.id) }
  claim every id: Code {
    if (old @applied).has(id) { @applied.has(id) }
  }

  // Each is the latest revision, and none whose night has come is passed over.
  claim every each in result {
    @latest.get(each.id) == Announcement { revision: each.revision, action: each.action }
      and dates.closed < each.action.ex_date <= dates.opens.day()
  }

  claim every id, announcement in @latest {
    if announcement.action is some(action) and dates.closed < action.ex_date <= dates.opens.day() {
      (old @applied).has(id) or any each in result { each.id == id }
    }
  }

  // Nothing else is marked, which would keep it from being applied on its own night.
  claim every id in @applied {
    (old @applied).has(id) or any each in result { each.id == id }
  }

  claim is_in_turn(result)

  var due = @latest.filter_map((id, announcement) => {
    action = try announcement.action
    is_tonight = dates.closed < action.ex_date <= dates.opens.day()
    if not is_tonight or @applied.has(id) { return none }
    Due { id, revision: announcement.revision, action }
  })

  prove has_distinct_ids(due)
  spec unsorted = due
  due.sort_by(each => (each.action.ex_date, each.action.effect is :shares(_), each.id[..]))
  prove has_distinct_ids(due) by { permutation_all_pairs(unsorted, due, (a, b) => a.id != b.id) }
  for each in due { @applied.add(each.id) }
  due
}
