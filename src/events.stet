// When two announcements tell of the same split or dividend.
import time
import ./announcements { Action, Effect, Kind, Ratio }
import ./orders { Code, Shares }

// These are one split or dividend, whatever ids they came under.
pub spec fn is_same_event(a: Action, b: Action) -> Bool {
  a.symbol == b.symbol and a.ex_date == b.ex_date and match (a.effect, b.effect) {
    (:shares(x), :shares(y)) => x.after * y.before == y.after * x.before
    (:cash(x), :cash(y)) => x == y and a.kind == b.kind
    else => false
  }
}

// Two actions have equal keys just if they're the same event.
pub data EventKey { symbol: Code, ex_date: time.Date, cash_kind: Kind?, effect: Effect }

pub fn key_of(action: Action) -> EventKey {
  Action { symbol, ex_date, kind, effect } = action
  match effect {
    :cash(_) => EventKey { symbol, ex_date, cash_kind: kind, effect }
    :shares(ratio) => EventKey {
      symbol,
      ex_date,
      cash_kind: none,
      effect: :shares(in_lowest_terms(ratio)),
    }
  }
}

fn in_lowest_terms(ratio: Ratio) -> Ratio {
  common = ratio.after.gcd(ratio.before)
  Ratio { after: ratio.after / common, before: ratio.before / common }
}

pub proof fn keys_match(a: Action, b: Action) {
  claim (key_of(a) == key_of(b)) == is_same_event(a, b)

  if a.effect is :shares(x) and b.effect is :shares(y) { lowest_terms_match(x, y) }
}

proof fn lowest_terms_match(x: Ratio, y: Ratio) {
  claim (in_lowest_terms(x) == in_lowest_terms(y)) == (x.after * y.before == y.after * x.before)

  if x.after * y.before == y.after * x.before {
    gcds_scale(x.after, x.before, y.after, y.before)
    quotients_match(x.after, x.after.gcd(x.before), y.after, y.after.gcd(y.before))
    quotients_match(x.before, x.after.gcd(x.before), y.before, y.after.gcd(y.before))
  }
}

proof fn quotients_match(a: Shares, b: Shares, c: Shares, d: Shares) {
  require a * d == c * b, a % b == 0, c % d == 0
  claim a / b == c / d
}

// If a/b is c/d, their greatest common divisors are in the same proportion. This follows Euclid's
// algorithm on both at once.
proof fn gcds_scale(a: Shares, b: Shares, c: Shares, d: Shares) {
  require a * d == c * b
  decreases a + b
  claim a * c.gcd(d) == c * a.gcd(b) and b * c.gcd(d) == d * a.gcd(b)

  if a > b {
    gcd_step(a - b, b)
    gcd_step(c - d, d)  // The ratios are equal, so c > d too.
    gcds_scale(a - b, b, c - d, d)
  } else if a < b {
    gcd_step(b - a, a)  // This mirrors the case above.
    gcd_step(d - c, c)  // Here c < d.
    gcds_scale(a, b - a, c, d - c)
  } else {
    prove a.gcd(b) == a and c.gcd(d) == c
  }
}

// Adding one number to the other doesn't change their greatest common divisor.
proof fn gcd_step(a: Shares, b: Shares) {
  require a + b <= Int.max_value()
  claim (a + b).gcd(b) == a.gcd(b) and b.gcd(a + b) == b.gcd(a)
}
