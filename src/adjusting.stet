// What one announcement does to one order.
import ./adjustment_table { AdjustmentTable, Treatment }
import ./announcements { Action, Effect, Kind, Ratio }
import ./orders { Marks, Money, Price, Shares, Side, Terms }
import ./price_steps { PriceSteps, is_allowed }

// Why an order is cancelled.
pub table Reason | text: Str {
  by_table       | "the exchange cancels orders for this kind of announcement"
  no_price       | "the adjusted limit is below the lowest price"
  no_shares      | "less than one lot is left"
  too_large      | "the adjusted limit or size is too large to record"
  no_stop        | "the adjusted stop is below the lowest price"
  stop_too_large | "the adjusted stop is too large to record"
  too_late       | "the announcement came too late to follow"
}

// The shares that were rounded away: `whole`, and `numerator` / `denominator` of another.
pub data Leftover { whole: Int = 0, numerator: Int = 0, denominator: Shares = 1 }

pub type Outcome = open(Terms, Leftover) | cancelled(Reason)

pub fn outcome(
  rules: AdjustmentTable,
  side: Side,
  marks: Marks,
  terms: Terms,
  action: Action,
) -> Outcome {
  claim never panics
  claim match owed_treatment(rules, side, marks, terms, action.kind) {
    :keep => result is :open(now, _) and now == terms
    :cancel => result == :cancelled(:by_table)
    :adjust => match result {
      :open(now, leftover) => is_best_price(
        rules.price_steps, side, terms.limit, action.effect, now.limit,
      )
        and is_best_stop(rules.price_steps, side, terms.stop, action.effect, now.stop)
        and if is_size_held(marks, action.effect) {
          now.shares == terms.shares and leftover == Leftover {}
        } else {
          is_best_size(rules.lot, terms.shares, action.effect, now.shares, leftover)
        }
      :cancelled(_) => has_no_price(rules.price_steps, side, terms.limit, action.effect)
        or (terms.stop is some(stop)
          and has_no_price(rules.price_steps, side.other(), stop, action.effect))
        or (not is_size_held(marks, action.effect)
          and has_no_size(rules.lot, terms.shares, action.effect))
    }
  }

  claim if marks.do_not_reduce and action.kind == :cash_dividend and result is :open(now, _) {
    now == terms
  }

  claim result != :cancelled(:too_late)

  claim if marks.do_not_increase and result is :open(now, _) { now.shares <= terms.shares }

  claim if result is :open(now, _) { (now.stop is none) == (terms.stop is none) }

  // Whatever the table says, a buyer never commits more money than before.
  claim if side == :buy and result is :open(now, _) {
    now.shares * now.limit.units <= terms.shares * terms.limit.units
  } by {
    if result is :open(now, _) and action.effect is :shares(ratio) {
      value_cannot_grow(terms, now, ratio)
    }
  }

  // A seller's stop sits below the market, as a buyer's limit does, and a buyer's sits above it.
  treated_as = if terms.stop is none { side } else { side.other() }
  match rules.treatment(action.kind, treated_as) {
    :keep => :open(terms, Leftover {})
    :cancel => :cancelled(:by_table)
    :adjust if marks.do_not_reduce and action.kind == :cash_dividend => :open(terms, Leftover {})
    :adjust => adjusted(rules, side, marks, terms, action.effect) catch reason {
      :cancelled(reason)
    }
  }
}

fn adjusted(
  rules: AdjustmentTable,
  side: Side,
  marks: Marks,
  terms: Terms,
  effect: Effect,
) -> Outcome {
  limit = adjusted_price(rules.price_steps, side, terms.limit, effect)
  (shares, leftover) = if marks.do_not_increase and effect.adds_shares() {
    (terms.shares, Leftover {})
  } else {
    adjusted_size(rules.lot, terms.shares, effect)
  }

  stop = terms.stop.map(was => adjusted_stop(rules.price_steps, side, was, effect))
  :open(Terms { shares, limit, stop }, leftover)
}

// A stop is rounded away from the market, as the other side's limit is.
fn adjusted_stop(steps: PriceSteps, side: Side, stop: Price, effect: Effect) -> Price {
  adjusted_price(steps, side.other(), stop, effect) catch reason {
    fail if reason == :too_large { Reason.stop_too_large } else { Reason.no_stop }
  }
}

// Adjusts a limit or a stop, and rounds it as `side`'s limit is: down for a buyer and up for a
// seller, first to a unit of Money and then to a step.
fn adjusted_price(steps: PriceSteps, side: Side, was: Price, effect: Effect) -> Price {
  claim if succeeds { is_best_price(steps, side, was, effect, result) }
  claim if fails { has_no_price(steps, side, was, effect) }

  units = match effect {
    :cash(amount) => was.units - amount.units
    :shares(ratio) => {
      rounding: Round = if side == :buy { :floor } else { :ceiling }
      was.units.mul_div(ratio.before, ratio.after, rounding) else fail Reason.too_large
    }
  }

  price = Price.of(Money.units(units)) else fail Reason.no_price
  match side {
    :buy => price_steps.round_down(steps, price) else fail Reason.no_price
    :sell => price_steps.round_up(steps, price) else fail Reason.too_large
  }
}

fn adjusted_size(lot: Shares, shares: Shares, effect: Effect) -> (Shares, Leftover) {
  claim if succeeds { is_best_size(lot, shares, effect, result.0, result.1) }
  claim if fails { has_no_size(lot, shares, effect) }

  :shares(ratio) = effect else return (shares, Leftover {})
  whole = shares.mul_div(ratio.after, ratio.before, :floor) else fail Reason.too_large
  kept = Shares.of(whole / lot * lot) else fail Reason.no_shares
  numerator = Int(i128(shares) * ratio.after % ratio.before)
  (kept, Leftover { whole: whole - kept, numerator, denominator: ratio.before })
}

// The table's cell for an order, which is the other side's if it's waiting.
pub spec fn listed_treatment(
  rules: AdjustmentTable,
  side: Side,
  terms: Terms,
  kind: Kind,
) -> Treatment {
  match (side, terms.stop) {
    (:buy, none) | (:sell, some(_)) => rules.treatment(kind, :buy)
    (:sell, none) | (:buy, some(_)) => rules.treatment(kind, :sell)
  }
}

// What the table says, unless a mark spares the order an adjustment.
pub spec fn owed_treatment(
  rules: AdjustmentTable,
  side: Side,
  marks: Marks,
  terms: Terms,
  kind: Kind,
) -> Treatment {
  listed = listed_treatment(rules, side, terms, kind)
  if listed == :adjust and kind == :cash_dividend and marks.do_not_reduce { :keep } else { listed }
}

spec fn is_size_held(marks: Marks, effect: Effect) -> Bool {
  marks.do_not_increase and effect is :shares(ratio) and ratio.after > ratio.before
}

// Positive if `units` is above the exact adjusted price, and negative if it's below. Nothing here
// is rounded.
pub spec fn excess(units: Int, was: Price, effect: Effect) -> Int {
  match effect {
    :cash(amount) => units - (was.units - amount.units)
    :shares(ratio) => units * ratio.after - was.units * ratio.before
  }
}

// A buyer pays no more than the exact adjusted price, and a seller takes no less.
pub spec fn is_safe_price(side: Side, was: Price, effect: Effect, now: Price) -> Bool {
  if side == :buy {
    excess(now.units, was, effect) <= 0
  } else {
    excess(now.units, was, effect) >= 0
  }
}

// `now` is safe, and no allowed price that's safe is nearer to the exact one.
spec fn is_best_price(
  steps: PriceSteps,
  side: Side,
  was: Price,
  effect: Effect,
  now: Price,
) -> Bool {
  is_allowed(steps, now) and is_safe_price(side, was, effect, now) and every other: Price {
    if is_allowed(steps, other) and is_safe_price(side, was, effect, other) {
      if side == :buy { other <= now } else { other >= now }
    }
  }
}

// A seller's stop is the nearest allowed price at or below the exact one, and a buyer's at or
// above.
spec fn is_best_stop(
  steps: PriceSteps,
  side: Side,
  stop: Price?,
  effect: Effect,
  now: Price?,
) -> Bool {
  was = stop else return now is none
  now is some(rounded)
    and is_best_price(steps, if side == :sell { :buy } else { :sell }, was, effect, rounded)
}

// `now` is whole lots, less than a lot is left over, and the two add up to the exact size.
spec fn is_best_size(
  lot: Shares,
  shares: Shares,
  effect: Effect,
  now: Shares,
  leftover: Leftover,
) -> Bool {
  match effect {
    :cash(_) => now == shares and leftover.whole == 0 and leftover.numerator == 0
    :shares(ratio) => now % lot == 0
      and 0 <= leftover.whole < lot
      and 0 <= leftover.numerator < leftover.denominator
      and leftover.denominator == ratio.before
      and (now + leftover.whole) * ratio.before + leftover.numerator == shares * ratio.after
  }
}

// No allowed price would do, or the exact one isn't a price at all.
spec fn has_no_price(steps: PriceSteps, side: Side, was: Price, effect: Effect) -> Bool {
  excess(0, was, effect) >= 0 or excess(Int.max_value(), was, effect) < 0 or every other: Price {
    not (is_allowed(steps, other) and is_safe_price(side, was, effect, other))
  }
}

// The exact size is less than a lot, or too large to record.
spec fn has_no_size(lot: Shares, shares: Shares, effect: Effect) -> Bool {
  effect is :shares(ratio)
    and not (lot * ratio.before <= shares * ratio.after <= Int.max_value() * ratio.before)
}

proof fn value_cannot_grow(was: Terms, now: Terms, ratio: Ratio) {
  claim if now.shares * ratio.before <= was.shares * ratio.after
      and now.limit.units * ratio.after <= was.limit.units * ratio.before {
    now.shares * now.limit.units <= was.shares * was.limit.units
  }
}
