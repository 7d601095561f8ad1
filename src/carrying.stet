// What a night's announcements, taken in turn, do to one order.
import ./adjusting { Outcome }
import ./adjustment_table { AdjustmentTable }
import ./orders { Order }
import ./register { Due }

pub data Change { cause: Due, outcome: Outcome }

// The morning's order is worked out from `changes`, so nothing can alter it and leave no record.
pub data Carried { at_close: Order, changes: List<Change> }

// Returns none if the order was cancelled overnight.
pub fn Carried.at_opening(self) -> Order? {
  last = @changes.last() else return @at_close
  :open(terms, _) = last.outcome else return none
  Order { ..@at_close, terms }
}

// `due` has the announcements for this order's symbol. Each one is rounded by itself, so the result
// is the same whether they fall on one night or on several.
pub fn carry(rules: AdjustmentTable, take order: Order, due: [Due]) -> Carried {
  var terms = order.terms, changes = List<Change>()
  for cause in due {
    outcome = adjusting.outcome(rules, order.side, terms, cause.action)
    if outcome is :open(now, _) and now == terms { continue }
    changes.push(Change { cause, outcome })
    :open(adjusted, _) = outcome else break
    terms = adjusted
  }

  Carried { at_close: order, changes }
}
