// The announcements that came or changed too late to follow. They're all reported, and a split also
// cancels the orders that it leaves at the wrong price. Here a reverse split and a stock dividend
// count as splits too.
import time
import ./announcements { Action, Announcement }
import ./calendar { Dates, Opening }
import ./events { is_same_event, key_of, keys_match }
import ./orders { Code, Order }
import ./register { Cause, Register }
import ./saved_night { Night, register_of }

// A past split that has appeared or gone since the night before. `cause` is the latest revision of
// an id that has it tonight or had it then, so it may be a withdrawal, or have other terms.
pub data LateSplit { symbol: Code, ex_date: time.Date, cause: Cause }

pub data LateNews {
  reported: List<Code>,
  splits_by_symbol: Map<Code, List<LateSplit>>,
  // The opening of the night before, if there was one. That night or an earlier one should have
  // applied the splits, so tonight's offset has no say in when their ex-dates began.
  opened: Opening?,
}

// Compares `tonight` with the register of the night before.
pub fn find(previous: read Night?, tonight: Register, dates: Dates) -> LateNews {
  claim result.opened == previous?.dates.opens
  claim every symbol: Code, split: LateSplit {
    result.has(symbol, split) == (split.symbol == symbol and is_late(split, previous, tonight))
  }

  claim reports_missed(result.reported, register_of(previous), tonight, dates)
  claim every split: LateSplit {
    if is_late(split, previous, tonight) { result.reported.has(split.cause.id) }
  }

  claim every id in result.reported {
    has_late_terms(id, register_of(previous), tonight, dates)
      or any split: LateSplit { split.cause.id == id and is_late(split, previous, tonight) }
  }

  splits = late_splits(previous, tonight)
  LateNews {
    reported: ids_to_report(register_of(previous), tonight, dates, splits),
    splits_by_symbol: splits.group_by(split => split.symbol),
    opened: previous?.dates.opens,
  }
}

// Returns the earliest split that went ex after the order was entered. It was priced with the
// others in mind.
pub fn LateNews.first_split_since(self, order: Order) -> LateSplit? {
  claim if result is some(first) { @is_since(order, first) }
  claim every split: LateSplit {
    if @is_since(order, split) { result is some(first) and is_named_before(first, split) }
  }

  opened = try @opened
  splits = try @splits_by_symbol.get(order.symbol)

  // The splits that precede the order rank last, since a filter would copy the rest for each order.
  first =
    try splits.min_by(split => (split.precedes(order, opened), split.ex_date, split.cause.id[..]))
  if first.precedes(order, opened) { none } else { first }
}

fn LateSplit.precedes(self, order: Order, opened: Opening) -> Bool {
  opened.start_of(@ex_date) <= order.entered.moment()
}

fn late_splits(previous: read Night?, tonight: Register) -> List<LateSplit> {
  claim every split in result { is_late(split, previous, tonight) }
  claim every split: LateSplit {
    if is_late(split, previous, tonight) { result.has(split) }
  }

  claim if previous is some(night) {
    has_each_only_in(result, tonight, night.register, night.dates.opens)
      and has_each_only_in(result, night.register, tonight, night.dates.opens)
  }

  night = previous else return []  // A first night's orders come already adjusted.
  appeared = splits_only_in(tonight, night.register, night.dates.opens)
  gone = splits_only_in(night.register, tonight, night.dates.opens)
  (appeared + gone).map(((id, split)) => {
    Announcement { revision, action } = tonight.latest.get(id) else panic("no id is ever dropped")
    LateSplit {
      symbol: split.symbol,
      ex_date: split.ex_date,
      cause: Cause { id, revision, action },
    }
  })
}

// Returns the ids and terms of the splits that went ex by `opened`, and that `one` has but `other`
// has under no id.
fn splits_only_in(one: Register, other: Register, opened: Opening) -> List<(Code, Action)> {
  claim every each in result {
    one.latest.get(each.0)?.action == each.1 and is_missing_from(each.1, other, opened)
  }

  claim every id, announcement in one.latest {
    if announcement.action is some(action) and is_missing_from(action, other, opened) {
      result.has((id, action))
    }
  }

  last_day = opened.day()
  changed = one.latest.filter_map((id, announcement) => {
    action = try announcement.action
    if not action.is_split() or action.ex_date > last_day { return none }
    if other.latest.get(id)?.action == action { return none }
    (id, action)
  })

  prove every a: Action, b: Action { (key_of(a) == key_of(b)) == is_same_event(a, b) } by {
    keys_match(a, b)
  }

  if changed.is_empty() { return [] }  // On most nights, this saves building the set.
  standing = Set.of(other.latest.filter_map((_, announcement) => key_of(try announcement.action)))
  changed.filter(((_, action)) => not standing.has(key_of(action)))
}

// Returns the ids of `splits`, and those whose terms have changed when the book can no longer
// follow: either an earlier night applied them, or their shares have already traded on the new
// terms.
fn ids_to_report(
  last_night: Register,
  tonight: Register,
  dates: Dates,
  splits: [LateSplit],
) -> List<Code> {
  claim reports_missed(result, last_night, tonight, dates)
  claim every split in splits {
    if tonight.latest.has(split.cause.id) { result.has(split.cause.id) }
  }

  claim every id in result {
    has_late_terms(id, last_night, tonight, dates) or any split in splits { split.cause.id == id }
  }

  split_ids = Set.of(splits.map(split => split.cause.id))
  tonight.latest.filter_map((id, announcement) => {
    if split_ids.has(id) { return id }
    if last_night.latest.get(id) is some(was) and was.action == announcement.action { return none }
    is_past = announcement.action is some(action) and action.ex_date <= dates.closed
    if is_past or last_night.applied.has(id) { id } else { none }
  })
}

// The split has appeared or gone since the night before, and its ex-date has opened.
pub spec fn is_late(split: LateSplit, previous: read Night?, tonight: Register) -> Bool {
  previous is some(night)
    and is_latest(split.cause, tonight)
    and (is_only_in(split, tonight, night.register, night.dates.opens)
      or is_only_in(split, night.register, tonight, night.dates.opens))
}

spec fn is_latest(cause: Cause, register: Register) -> Bool {
  register.latest.get(cause.id) == Announcement { revision: cause.revision, action: cause.action }
}

// `one` has this split under its cause's id, and `other` has it under none.
spec fn is_only_in(split: LateSplit, one: Register, other: Register, opened: Opening) -> Bool {
  one.latest.get(split.cause.id)?.action is some(action)
    and action.symbol == split.symbol
    and action.ex_date == split.ex_date
    and is_missing_from(action, other, opened)
}

// It's a split whose ex-date has opened, and that `other` doesn't have.
spec fn is_missing_from(action: Action, other: Register, opened: Opening) -> Bool {
  action.kind is :split | :reverse_split | :stock_dividend
    and action.ex_date <= opened.day()
    and not stands(other, action)
}

// Some announcement has this split or dividend as its latest revision.
pub spec fn stands(register: Register, action: Action) -> Bool {
  any _, other in register.latest {
    other.action is some(its_action) and is_same_event(action, its_action)
  }
}

// No split is left out for want of a revision to name.
spec fn has_each_only_in(
  splits: [LateSplit],
  one: Register,
  other: Register,
  opened: Opening,
) -> Bool {
  every _, announcement in one.latest {
    if announcement.action is some(action) and is_missing_from(action, other, opened) {
      any split in splits {
        split.symbol == action.symbol and split.ex_date == action.ex_date
      }
    }
  }
}

spec fn LateNews.has(self, symbol: Code, split: LateSplit) -> Bool {
  @splits_by_symbol.get(symbol) is some(splits) and splits.has(split)
}

spec fn LateNews.is_since(self, order: Order, split: LateSplit) -> Bool {
  @has(order.symbol, split)
    and @opened is some(opened)
    and order.entered.moment() < opened.start_of(split.ex_date)
}

pub spec fn is_named_before(first: LateSplit, other: LateSplit) -> Bool {
  if first.ex_date != other.ex_date { return first.ex_date < other.ex_date }
  first.cause.id <= other.cause.id
}

// News of an ex-date that has passed is never dropped in silence.
pub spec fn reports_missed(
  reported: [Code],
  last_night: Register,
  tonight: Register,
  dates: Dates,
) -> Bool {
  every id, announcement in tonight.latest {
    if announcement.action is some(action) and action.ex_date <= dates.closed {
      reported.has(id) or (last_night.latest.get(id) is some(was) and was.action == action)
    }
  }
}

// The announcement has new terms, and either their ex-date has passed or a night applied old ones.
pub spec fn has_late_terms(
  id: Code,
  last_night: Register,
  tonight: Register,
  dates: Dates,
) -> Bool {
  announcement = tonight.latest.get(id) else return false
  if last_night.latest.get(id) is some(was) and was.action == announcement.action { return false }
  last_night.applied.has(id)
    or (announcement.action is some(action) and action.ex_date <= dates.closed)
}
