// The splits that have appeared or gone too late to follow, and the orders that they leave at the
// wrong price. Here a reverse split and a stock dividend count as splits too.
import ./announcements { Action, Announcement }
import ./calendar { Opening }
import ./events { is_same_event, key_of, keys_match }
import ./orders { Code, Order }
import ./register { Cause, Due }

// `cause` is the latest revision of an id that has this split tonight, or had it last night.
pub data LateSplit { action: Action, cause: Cause }

pub data LateSplits {
  by_symbol: Map<Code, List<LateSplit>>,
  ids: Set<Code>,
  // The last night's opening. That night or an earlier one should have applied them, so tonight's
  // offset has no say in when their ex-dates began.
  opened: Opening,
}

// `known` has the last night's latest revisions, and `latest` has tonight's.
pub spec fn is_late(
  split: LateSplit,
  known: Map<Code, Announcement>,
  latest: Map<Code, Announcement>,
  opened: Opening,
) -> Bool {
  Cause { id, revision, action } = split.cause
  latest.get(id) == Announcement { revision, action }
    and (is_only_in(latest, known, id, split.action, opened)
      or is_only_in(known, latest, id, split.action, opened))
}

// `one` has this split under `id`, and `other` has it under none. Its ex-date has opened.
spec fn is_only_in(
  one: Map<Code, Announcement>,
  other: Map<Code, Announcement>,
  id: Code,
  action: Action,
  opened: Opening,
) -> Bool {
  one.get(id)?.action == action
    and action.kind is :split | :reverse_split | :stock_dividend
    and action.ex_date <= opened.day()
    and not stands(other, action)
}

// No split is left out for want of a revision to name.
spec fn has_each_only_in(
  late: LateSplits,
  one: Map<Code, Announcement>,
  other: Map<Code, Announcement>,
) -> Bool {
  every id, announcement in one {
    if announcement.action is some(action) and is_only_in(one, other, id, action, late.opened) {
      any split: LateSplit { late.has(action.symbol, split) and split.action == action }
    }
  }
}

pub fn find(
  known: Map<Code, Announcement>,
  latest: Map<Code, Announcement>,
  opened: Opening,
) -> LateSplits {
  claim result.opened == opened
  claim every symbol: Code, split: LateSplit {
    result.has(symbol, split)
      == (split.action.symbol == symbol and is_late(split, known, latest, opened))
  }

  claim every id: Code {
    result.ids.has(id) == any split: LateSplit {
      split.cause.id == id and is_late(split, known, latest, opened)
    }
  }

  claim has_each_only_in(result, latest, known) and has_each_only_in(result, known, latest)

  splits = (only_in(latest, known, opened) + only_in(known, latest, opened)).map(each => {
    Announcement { revision, action } = latest.get(each.id) else panic("no id is ever dropped")
    LateSplit { action: each.action, cause: Cause { id: each.id, revision, action } }
  })

  prove every split in splits { is_late(split, known, latest, opened) }
  LateSplits {
    by_symbol: splits.group_by(each => each.action.symbol),
    ids: Set.of(splits.map(each => each.cause.id)),
    opened,
  }
}

fn only_in(
  one: Map<Code, Announcement>,
  other: Map<Code, Announcement>,
  opened: Opening,
) -> List<Due> {
  claim every each in result { is_only_in(one, other, each.id, each.action, opened) }
  claim every id, announcement in one {
    if announcement.action is some(action) and is_only_in(one, other, id, action, opened) {
      result.has(Due { id, revision: announcement.revision, action })
    }
  }

  last_day = opened.day()
  changed = one.filter_map((id, announcement) => {
    action = try announcement.action
    if not action.is_split() or action.ex_date > last_day { return none }
    if other.get(id)?.action == action { return none }
    Due { id, revision: announcement.revision, action }
  })

  without_standing(other, changed)
}

// Returns the earliest that went ex after the order was entered. It was priced with the others in
// mind.
pub fn LateSplits.first_since(self, order: Order) -> LateSplit? {
  claim if result is some(first) { @is_since(order, first) }
  claim every split: LateSplit {
    if @is_since(order, split) { result is some(first) and is_named_before(first, split) }
  }

  splits = try @by_symbol.get(order.symbol)
  splits
    .filter(each => order.entered.moment() < @opened.start_of(each.action.ex_date))
    .min_by(each => (each.action.ex_date, each.cause.id[..]))
}

pub spec fn LateSplits.has(self, symbol: Code, split: LateSplit) -> Bool {
  @by_symbol.get(symbol) is some(splits) and splits.has(split)
}

pub spec fn LateSplits.is_since(self, order: Order, split: LateSplit) -> Bool {
  @has(order.symbol, split) and order.entered.moment() < @opened.start_of(split.action.ex_date)
}

pub spec fn is_named_before(first: LateSplit, other: LateSplit) -> Bool {
  if first.action.ex_date != other.action.ex_date {
    return first.action.ex_date < other.action.ex_date
  }

  first.cause.id <= other.cause.id
}

// Some announcement has this split or dividend as its latest revision.
pub spec fn stands(latest: Map<Code, Announcement>, action: Action) -> Bool {
  any _, other in latest {
    other.action is some(its_action) and is_same_event(action, its_action)
  }
}

fn without_standing(latest: Map<Code, Announcement>, events: [Due]) -> List<Due> {
  claim every each: Due {
    result.has(each) == (events.has(each) and not stands(latest, each.action))
  }

  prove every a: Action, b: Action { (key_of(a) == key_of(b)) == is_same_event(a, b) } by {
    keys_match(a, b)
  }

  if events.is_empty() { return [] }
  standing = Set.of(latest.filter_map((_, announcement) => key_of(try announcement.action)))
  events.filter(each => not standing.has(key_of(each.action)))
}
