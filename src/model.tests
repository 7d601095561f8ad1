// A slow, plain exchange, written from the spec's words. It counts in cents, finds a price by
// trying each one, and waits for a night's last correction before it adjusts anything.

pub data Resting {
  id: Int,
  symbol: Text,
  is_buy: Bool,
  shares: Int,
  cents: Int,
  entered: Int,  // minutes
}

// A dividend has `after == before`, and anything else has no cents.
pub data Event { symbol: Text, ex_day: Int, cents: Int, after: Int, before: Int }

pub type Rule = adjust | keep | cancel

pub data Exchange {
  lot: Int,
  // For buyers and then sellers: dividends, splits and reverse splits.
  rules: [[Rule; 3]; 2],
  book: List<Resting> = [],
  events: Map<Int, Event?> = Map(),
  done: List<Int> = [],
}

// The step is 5 cents below a dollar, and 25 cents from there.
fn is_price(cents: Int) -> Bool {
  cents > 0 and cents % (if cents < 100 { 5 } else { 25 }) == 0
}

pub fn Exchange.pass_night(edit self, closed: Int, opens: Int) {
  for day in closed + 1..=opens {
    for is_dividend in [true, false] {
      for id in @events.keys().sorted() {
        event = @events[id] else continue
        if event.ex_day == day and (event.cents > 0) == is_dividend and not @done.has(id) {
          @done.push(id)
          @book = @book.filter_map(order => @adjusted(order, event))
        }
      }
    }
  }
}

fn Exchange.adjusted(self, order: Resting, event: Event) -> Resting? {
  if order.symbol != event.symbol { return order }
  kind = if event.cents > 0 { 0 } else if event.after > event.before { 1 } else { 2 }
  match @rules[if order.is_buy { 0 } else { 1 }][kind] {
    :keep => return order
    :cancel => return none
    :adjust => {}
  }

  // The exact price is this, divided by event.after.
  exact = (order.cents - event.cents) * event.before
  if exact <= 0 { return none }
  var cents = exact / event.after
  if order.is_buy {
    while cents > 0 and not is_price(cents) { cents -= 1 }
  } else {
    while cents * event.after < exact or not is_price(cents) { cents += 1 }
  }

  var shares = order.shares * event.after / event.before
  while kind != 0 and shares % @lot != 0 { shares -= 1 }
  if cents == 0 or shares == 0 { none } else { Resting { ..order, cents, shares } }
}

// Ids go up in the order in which the orders were listed.
fn is_ahead(a: Resting, b: Resting) -> Bool {
  if a.symbol != b.symbol { return a.symbol < b.symbol }
  if a.is_buy != b.is_buy { return a.is_buy }
  if a.cents != b.cents { return (a.cents > b.cents) == a.is_buy }
  if a.entered != b.entered { a.entered < b.entered } else { a.id < b.id }
}

pub fn Exchange.in_line(self) -> List<Resting> {
  @book.sorted_by(order => @book.count(other => is_ahead(other, order)))
}
