// What a night's announcements, taken in turn, do to one order.
import ./adjusting { Outcome, listed_treatment, owed_treatment }
import ./adjustment_table { AdjustmentTable }
import ./orders { Order, Terms }
import ./register { Cause, Due, as_cause, has_distinct_ids }

pub data Change { cause: Cause, outcome: Outcome }

pub spec fn Change.is_caused_by(self, due: [Due]) -> Bool {
  any each in due { as_cause(each) == @cause }
}

// The morning's order is worked out from this, so nothing can alter it and leave no record.
pub data Carried { at_close: Order, changes: List<Change>, is_expired: Bool = false }

pub fn Carried.is_altered(self) -> Bool { @is_expired or not @changes.is_empty() }

// Returns none if the order expired or was cancelled overnight.
pub fn Carried.at_opening(self) -> Order? { Order { ..@at_close, terms: try @opening_terms() } }

pub fn Carried.opens_waiting(self) -> Bool { @opening_terms()?.stop is not none }

fn Carried.opening_terms(self) -> Terms? {
  if @is_expired { return none }
  last = @changes.last() else return @at_close.terms
  :open(terms, _) = last.outcome else return none
  terms
}

pub spec fn Carried.is_changed_once_by_each(self) -> Bool {
  every j in 0..@changes.size {
    every i in 0..j { @changes[i].cause.id != @changes[j].cause.id }
  }
}

// An ordinary dividend can only cancel a do-not-reduce order, by the table or as a late correction
// of a split. A do-not-increase order opens with its marks and no more shares than it closed with.
pub spec fn Carried.obeys_marks(self) -> Bool {
  marks = @at_close.marks
  every change in @changes {
    if marks.do_not_reduce and change.cause.action?.kind == :cash_dividend {
      change.outcome is :cancelled(:by_table | :too_late)
    }
  }
    and if @at_opening() is some(now) {
      now.marks == marks and if marks.do_not_increase { now.terms.shares <= @at_close.terms.shares }
    }
}

// Returns none if the last change cancelled the order.
pub spec fn terms_after(order: Order, changes: [Change]) -> Terms? {
  last = changes.last() else return order.terms
  if last.outcome is :open(terms, _) { terms } else { none }
}

// What's left of an order once it has met every one of `due`, or none if one of them cancels it.
pub spec fn terms_after_all(rules: AdjustmentTable, order: Order, due: [Due]) -> Terms? {
  last = due.last() else return order.terms
  before = try terms_after_all(rules, order, due[..due.size - 1])
  :open(terms, _) =
    adjusting.outcome(rules, order.side, order.marks, before, last.action) else return none
  terms
}

// Those of `due` that alter the order, in turn.
pub spec fn causes(rules: AdjustmentTable, order: Order, due: [Due]) -> [Cause] {
  last = due.last() else return []
  earlier = due[..due.size - 1]
  alters = terms_after_all(rules, order, due) != terms_after_all(rules, order, earlier)
  causes(rules, order, earlier) + if alters { [as_cause(last)] } else { [] }
}

// `due` has the announcements that this order meets. Each one is rounded by itself, so the result
// is the same whether they fall on one night or on several.
pub fn carry(rules: AdjustmentTable, take order: Order, due: [Due]) -> Carried {
  claim result.at_close == old order and not result.is_expired
  claim every change in result.changes { change.is_caused_by(due) }
  claim every change in result.changes { change.outcome != :cancelled(:too_late) }
  claim if has_distinct_ids(due) { result.is_changed_once_by_each() }
  claim result.obeys_marks()

  // Each change is one adjustment of what the change before it left.
  claim every at, change in result.changes {
    terms_after(old order, result.changes[..at]) is some(before)
      and change.cause.action is some(action)
      and change.outcome
        == adjusting.outcome(rules, (old order).side, (old order).marks, before, action)
  }

  // No announcement is passed over, and each that alters the order is on record.
  claim result.at_opening()?.terms == terms_after_all(rules, old order, due)
  claim result.changes.map(change => change.cause) == causes(rules, old order, due)

  // An order never opens after an announcement for which the exchange cancels it.
  claim every each in due {
    if listed_treatment(rules, (old order).side, (old order).terms, each.action.kind) == :cancel {
      result.at_opening() is none
    }
  }

  // However many announcements there are, their roundings never add up to a worse limit, a larger
  // size or a stop that triggers sooner. The order keeps all else, including its time of entry.
  claim if result.at_opening() is some(now) {
    is_within(old order, now.terms, unrounded(rules, old order, due))
      and now == Order { ..old order, terms: now.terms }
  }

  var terms = order.terms, changes = List<Change>()
  for at, each in due {
    // The terms stay on the safe side of the exact ones after each announcement.
    invariant is_within(order, terms, unrounded(rules, order, due[..at]))
    invariant terms_after(order, changes) == terms
    invariant terms_after_all(rules, order, due[..at]) == terms
    invariant changes.map(change => change.cause) == causes(rules, order, due[..at])
    invariant every change in changes { change.is_caused_by(due[..at]) }

    outcome = adjusting.outcome(rules, order.side, order.marks, terms, each.action)
    proof stays_within(rules, order, due, at, terms, outcome)
    if outcome is :open(now, _) and now == terms { continue }
    changes.push(Change { cause: as_cause(each), outcome })
    :open(adjusted, _) = outcome else {
      proof stays_cancelled(rules, order, due, at + 1)
      break
    }

    terms = adjusted
  }

  Carried { at_close: order, changes }
}

// An order's terms if nothing were rounded. `before` shares have become `after`, the limit is
// `units` / `after`, and any stop is `stop_units` / `after`.
pub spec data Unrounded { units: Int, stop_units: Int, after: Int, before: Int }

pub spec fn unrounded(rules: AdjustmentTable, order: Order, due: [Due]) -> Unrounded {
  claim result.after >= 1 and result.before >= 1

  last = due.last() else return Unrounded {
    units: order.terms.limit.units,
    stop_units: order.terms.stop?.units else 0,
    after: 1,
    before: 1,
  }

  so_far = unrounded(rules, order, due[..due.size - 1])
  if owed_treatment(rules, order.side, order.marks, order.terms, last.action.kind) != :adjust {
    return so_far
  }

  match last.action.effect {
    :cash(amount) => Unrounded {
      ..so_far,
      units: so_far.units - amount.units * so_far.after,
      stop_units: so_far.stop_units - amount.units * so_far.after,
    }
    :shares(ratio) => Unrounded {
      units: so_far.units * ratio.before,
      stop_units: so_far.stop_units * ratio.before,
      after: so_far.after * ratio.after,
      before: so_far.before * ratio.before,
    }
  }
}

pub spec fn is_within(order: Order, now: Terms, bound: Unrounded) -> Bool {
  now.shares * bound.before <= order.terms.shares * bound.after
    and match order.side {
      :buy => now.limit.units * bound.after <= bound.units
      :sell => now.limit.units * bound.after >= bound.units
    }
    and triggers_no_sooner(order, now, bound)
}

// A rising price triggers a buyer's stop, and a falling one a seller's. No stop is lost or gained.
pub spec fn triggers_no_sooner(order: Order, now: Terms, bound: Unrounded) -> Bool {
  if order.terms.stop is none { return now.stop is none }
  now.stop is some(stop) and match order.side {
    :buy => stop.units * bound.after >= bound.stop_units
    :sell => stop.units * bound.after <= bound.stop_units
  }
}

proof fn stays_cancelled(rules: AdjustmentTable, order: Order, due: [Due], count: Int) {
  require 0 <= count <= due.size, terms_after_all(rules, order, due[..count]) is none
  claim terms_after_all(rules, order, due) is none
  claim causes(rules, order, due) == causes(rules, order, due[..count])

  if count < due.size { stays_cancelled(rules, order, due[..due.size - 1], count) }
}

proof fn stays_within(
  rules: AdjustmentTable,
  order: Order,
  due: [Due],
  at: Int,
  terms: Terms,
  outcome: Outcome,
) {
  require 0 <= at < due.size, is_within(order, terms, unrounded(rules, order, due[..at]))
  require outcome == adjusting.outcome(rules, order.side, order.marks, terms, due[at].action)
  claim if outcome is :open(now, _) {
    is_within(order, now, unrounded(rules, order, due[..at + 1]))
  }

  spec bound = unrounded(rules, order, due[..at])
  prove due[..at + 1][..at] == due[..at]
  if outcome is :open(now, _) {
    match due[at].action.effect {
      :cash(amount) => {
        spec exact = terms.limit.units - amount.units
        bounds_combine(
          now.limit.units,
          exact,
          1,
          1,
          bound.after,
          bound.units - amount.units * bound.after,
        )
        if now.stop is some(stop) and terms.stop is some(was) {
          bounds_combine(
            stop.units,
            was.units - amount.units,
            1,
            1,
            bound.after,
            bound.stop_units - amount.units * bound.after,
          )
        }
      }
      :shares(ratio) => {
        bounds_combine(
          now.limit.units, terms.limit.units, ratio.after, ratio.before, bound.after, bound.units,
        )
        bounds_combine(
          now.shares,
          terms.shares,
          ratio.before,
          ratio.after,
          bound.before,
          order.terms.shares * bound.after,
        )
        if now.stop is some(stop) and terms.stop is some(was) {
          bounds_combine(
            stop.units, was.units, ratio.after, ratio.before, bound.after, bound.stop_units,
          )
        }
      }
    }
  }
}

// If `now` is at most `was` * b / a, and `was` is at most `total` / `per`, the bounds multiply. So
// do lower bounds.
proof fn bounds_combine(now: Int, was: Int, a: Int, b: Int, per: Int, total: Int) {
  require a >= 1, b >= 1, per >= 1
  claim if now * a <= was * b and was * per <= total { now * (per * a) <= total * b }

  claim if now * a >= was * b and was * per >= total { now * (per * a) >= total * b }
}
