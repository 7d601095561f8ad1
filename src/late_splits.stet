// The splits that came too late to follow, and the orders that they leave at the wrong price. Here
// a reverse split and a stock dividend count as splits too.
import ./announcements { Announcement }
import ./calendar { Opening }
import ./orders { Code, Order }
import ./register { Due, Register }
import ./repeats

pub data LateSplits {
  by_symbol: Map<Code, List<Due>>,
  // The last night's opening. That night or an earlier one should have applied them, so tonight's
  // offset has no say in when their ex-dates began.
  opened: Opening,
}

// `cause` is the latest revision of a reported split that no night applied, under any id.
pub spec fn cancels_orders(cause: Due, register: Register, too_late: [Code]) -> Bool {
  too_late.has(cause.id)
    and register.latest.get(cause.id)
      == Announcement { revision: cause.revision, action: cause.action }
    and cause.action.kind is :split | :reverse_split | :stock_dividend
    and not register.applied.has(cause.id)
    and not repeats.repeats_applied(register, cause.action)
}

// Returns those of the announcements in `too_late` that cancel orders.
pub fn find(register: Register, too_late: [Code], opened: Opening) -> LateSplits {
  claim result.opened == opened
  claim every symbol: Code, cause: Due {
    result.has(symbol, cause)
      == (cause.action.symbol == symbol and cancels_orders(cause, register, too_late))
  }

  splits = too_late.filter_map(id => {
    announcement = try register.latest.get(id)
    action = try announcement.action
    if action.kind is :cash_dividend | :special_dividend or register.applied.has(id) { return none }
    Due { id, revision: announcement.revision, action }
  })

  missed = repeats.without_applied(register, splits)
  LateSplits { by_symbol: missed.group_by(each => each.action.symbol), opened }
}

// Returns the earliest that went ex after the order was entered. It was priced with the others in
// mind.
pub fn LateSplits.first_missed_by(self, order: Order) -> Due? {
  claim if result is some(first) { @was_missed_by(order, first) }
  claim every cause: Due {
    if @was_missed_by(order, cause) { result is some(first) and is_named_before(first, cause) }
  }

  splits = try @by_symbol.get(order.symbol)
  splits
    .filter(each => order.entered.moment() < @opened.start_of(each.action.ex_date))
    .min_by(each => (each.action.ex_date, each.id[..]))
}

pub spec fn LateSplits.has(self, symbol: Code, cause: Due) -> Bool {
  @by_symbol.get(symbol) is some(splits) and splits.has(cause)
}

pub spec fn LateSplits.was_missed_by(self, order: Order, cause: Due) -> Bool {
  @has(order.symbol, cause) and order.entered.moment() < @opened.start_of(cause.action.ex_date)
}

pub spec fn is_named_before(first: Due, other: Due) -> Bool {
  if first.action.ex_date != other.action.ex_date {
    return first.action.ex_date < other.action.ex_date
  }

  first.id <= other.id
}
