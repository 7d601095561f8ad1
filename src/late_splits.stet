// The splits that came too late to follow, and the orders that they leave at the wrong price. Here
// a reverse split and a stock dividend count as splits too.
import ./calendar { Opening }
import ./orders { Code, Order }
import ./register { Due, Register }
import ./repeats

pub data LateSplits {
  by_symbol: Map<Code, List<Due>>,
  // The last night's opening. That night or an earlier one should have applied them, so tonight's
  // offset has no say in when their ex-dates began.
  opened: Opening,
}

// Returns those of the announcements in `too_late` that cancel orders.
pub fn find(register: Register, too_late: [Code], opened: Opening) -> LateSplits {
  splits = too_late.filter_map(id => {
    announcement = try register.latest.get(id)
    action = try announcement.action
    if action.effect is :cash(_) or register.applied.has(id) { return none }
    Due { id, revision: announcement.revision, action }
  })

  missed = repeats.without_applied(register, splits)
  LateSplits { by_symbol: missed.group_by(each => each.action.symbol), opened }
}

// Returns the earliest that went ex after the order was entered. It was priced with the others in
// mind.
pub fn LateSplits.first_missed_by(self, order: Order) -> Due? {
  splits = try @by_symbol.get(order.symbol)
  splits
    .filter(each => order.entered.moment() < @opened.start_of(each.action.ex_date))
    .min_by(each => (each.action.ex_date, each.id[..]))
}
