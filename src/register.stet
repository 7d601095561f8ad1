// Every announcement that the book has heard of, and which of them a night applies.
import ./announcements { Action, Announcement }
import ./calendar { Dates }
import ./orders { Code }
import ./refusal { Refusal }

// Nothing is ever dropped, so that an announcement that's sent again is always recognized.
pub data Register {
  // The highest revision of each announcement.
  latest: Map<Code, Announcement> = Map(),
  // The announcements whose night has come.
  applied: Set<Code> = Set(),
}

// An announcement that's applied tonight.
pub data Due { id: Code, revision: Int, action: Action }

// Keeps the highest revision, whatever the order in which they arrive.
pub fn Register.record(edit self, id: Code, announcement: Announcement) {
  if @latest.get(id) is some(known) {
    if known.revision > announcement.revision { return }
    if known.revision == announcement.revision and known != announcement {
      fail Refusal {
        message: "announcement {id} has two different revisions numbered {known.revision}. "
          + "A correction needs a higher number",
      }
    }
  }

  @latest[id] = announcement
}

// Returns the announcements that go ex after the close and by the opening, and marks them applied.
// They're in order of ex-date, with cash first, since a dividend is declared on the old shares.
pub fn Register.take_due(edit self, dates: Dates) -> List<Due> {
  var due = List<Due>()
  for id, announcement in @latest {
    action = announcement.action else continue
    if dates.closed < action.ex_date <= dates.opens.day() and not @applied.has(id) {
      @applied.add(id)
      due.push(Due { id, revision: announcement.revision, action })
    }
  }

  due.sort_by(each => (each.action.ex_date, each.action.effect is :shares(_), each.id[..]))
  due
}

// Returns the ids whose terms have changed since `before`, but that the book can no longer follow:
// either an earlier night applied them, or their shares have already traded on the new terms.
pub fn Register.too_late(self, before: Register, dates: Dates) -> List<Code> {
  @latest.filter_map((id, announcement) => {
    if before.latest.get(id) is some(known) and known.action == announcement.action { return none }
    is_past = announcement.action is some(action) and action.ex_date <= dates.closed
    if is_past or before.applied.has(id) { id } else { none }
  })
}
