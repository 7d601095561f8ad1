// A slow, plain exchange, written from the spec's words. It counts in cents, finds a price by
// trying each one, and works out each edition of a night as if there had been no other.

pub const minutes_per_day = 24 * 60

pub data Resting {
  id: Int,
  broker: Text,
  symbol: Text,
  is_buy: Bool,
  shares: Int,
  cents: Int,
  entered: Int,  // minutes
  stop: Int?,    // cents
  last_day: Int?,
  do_not_reduce: Bool,
  do_not_increase: Bool,
}

pub type Sort = cash_dividend | special_dividend | stock_dividend | split | reverse_split

// A payment has `after == before`, and anything else has no cents.
pub data Event {
  sort: Sort,
  symbol: Text,
  ex_day: Int,
  cents: Int = 0,
  after: Int = 1,
  before: Int = 1,
}

pub type Rule = adjust | keep | cancel

// For buyers and then sellers, a rule for each Sort.
pub type Rules = [[Rule; 5]; 2]

// The rows for each broker and order, from the symbol to the end of the line.
pub type Rows = Map<(Text, Int), List<Text>>

pub data Exchange {
  lot: Int,
  rules: Rules,
  book: List<Resting> = [],
  // The orders that the last night cancelled, or that expired in it.
  removed: List<Resting> = [],
  events: Map<Int, Event?> = Map(),
  revisions: Map<Int, Int> = Map(),
  // What the last night knew of the events, or none on the first.
  last_events: Map<Int, Event?>? = none,
  done: List<Int> = [],
}

type Fate = stays(Resting) | goes(reason: Text)

pub fn dollars(cents: Int) -> Text { "{cents / 100}.{(cents % 100).zero_pad(2)}" }

pub fn Resting.side(self) -> Text {
  if @is_buy { "buy" } else { "sell" }
}

pub fn Resting.terms(self) -> Text { "{@shares},{dollars(@cents)}" }

pub fn Resting.stop_cell(self) -> Text { @stop.map(cents => dollars(cents)) else "" }

fn Resting.day(self) -> Int { @entered / minutes_per_day + 1 }

// The step is 5 cents below a dollar, and 25 cents from there.
fn is_price(cents: Int) -> Bool {
  cents > 0 and cents % (if cents < 100 { 5 } else { 25 }) == 0
}

// Returns an id that a night has applied, and that's now a change in shares on a later day.
pub fn Exchange.put_off(self, closed: Int) -> Int? {
  @events.keys().first_where(
    id => @done.has(id)
      and @events[id] is some(event)
      and event.cents == 0
      and event.ex_day > closed
  )
}

// Returns each id that the night would apply, with each other id that says the same.
pub fn Exchange.repeats(self, closed: Int, opens: Int) -> List<(Int, Int)> {
  var pairs = List<(Int, Int)>()
  for id, latest in @events {
    event = latest else continue
    if @done.has(id) or event.ex_day <= closed or event.ex_day > opens { continue }
    for other_id, other in @events {
      if other_id != id and other is some(twin) and is_twin(event, twin) {
        pairs.push((id, other_id))
      }
    }
  }

  pairs
}

fn is_twin(a: Event, b: Event) -> Bool {
  if (a.symbol, a.ex_day, a.cents) != (b.symbol, b.ex_day, b.cents) { return false }
  if a.cents > 0 { a.sort == b.sort } else { a.after * b.before == b.after * a.before }
}

// Returns each change in shares that's already past, and that only one of the last night and
// tonight has, with an id that had it.
fn Exchange.late_splits(self, closed: Int) -> List<(Int, Event)> {
  last_events = @last_events else return []
  var late = List<(Int, Event)>()
  for (one, other) in [(last_events, @events), (@events, last_events)] {
    for id, latest in one {
      event = latest else continue
      if event.cents > 0 or event.ex_day > closed { continue }
      if not other.any((_, its) => its is some(twin) and is_twin(event, twin)) {
        late.push((id, event))
      }
    }
  }

  late.sorted_by(((id, event)) => (event.ex_day, id))
}

// Returns what the brokers are to be told. `told` has the rows of the last edition.
pub fn Exchange.pass_night(edit self, closed: Int, opens: Int, told: Rows) -> Rows {
  at_close = copy @book
  @removed.clear()
  var rows: Rows = Map()
  for order in replace(edit @book, []) {
    if (order.last_day else opens) >= opens {
      @book.push(order)
    } else {
      @removed.push(order)
      rows[(order.broker, order.id)] = [
        "{order.symbol},{order.side()},expired,,,,{order.terms()},,,,,{order.stop_cell()},",
      ]
    }
  }

  for (id, event) in @late_splits(closed) { @apply(id, event, edit rows, is_late: true) }

  @last_events = @events
  for day in closed + 1..=opens {
    for is_payment in [true, false] {
      for id in @events.keys().sorted() {
        event = @events[id] else continue
        if event.ex_day == day and (event.cents > 0) == is_payment and not @done.has(id) {
          @done.push(id)
          @apply(id, event, edit rows, is_late: false)
        }
      }
    }
  }

  for key, earlier in told {
    if rows.has(key) { continue }
    rows[key] = if at_close.first_where(each => (each.broker, each.id) == key) is some(order) {
      ["{order.symbol},{order.side()},restored,,,,,,{order.terms()},,,,{order.stop_cell()}"]
    } else {
      symbol_and_side = earlier[0].split(',').list()[..2].join(",")
      ["{symbol_and_side},not_open,,,,,,,,,,,"]
    }
  }

  rows
}

fn Exchange.apply(edit self, id: Int, event: Event, edit rows: Rows, is_late: Bool) {
  kind = @events[id]?.sort.name else "withdrawn"
  for order in replace(edit @book, []) {
    cause = "{id},{@revisions[id]},{kind},{order.terms()}"
    news = match @fate(order, event, is_late) {
      :stays(now) => {
        @book.push(now)
        if now == order { continue }
        "adjusted,{cause},{now.terms()},{leftover(order, now, event)},,{order.stop_cell()},{now.stop_cell()}"
      }
      :goes(reason) => {
        @removed.push(order)
        "cancelled,{cause},,,,{reason},{order.stop_cell()},"
      }
    }

    rows.get_or_insert((order.broker, order.id), []).push("{order.symbol},{order.side()},{news}")
  }
}

fn keeps_size(order: Resting, event: Event) -> Bool {
  order.do_not_increase and event.sort is :split | :stock_dividend
}

// The exact size less the new one, over the smallest denominator that will do.
fn leftover(was: Resting, now: Resting, event: Event) -> Text {
  if keeps_size(was, event) { return "0" }
  parts = was.shares * event.after - now.shares * event.before
  whole = parts / event.before
  var denominator = 1
  while parts * denominator % event.before != 0 { denominator += 1 }
  if denominator == 1 { return "{whole}" }
  fraction = "{parts % event.before * denominator / event.before}/{denominator}"
  if whole == 0 { fraction } else { "{whole} {fraction}" }
}

const no_price = "the adjusted limit is below the lowest price"

fn Exchange.fate(self, order: Resting, event: Event, is_late: Bool) -> Fate {
  if order.symbol != event.symbol or order.day() >= event.ex_day { return :stays(order) }
  if is_late { return :goes("the announcement came too late to follow") }
  is_below_market = order.is_buy == (order.stop is none)
  match @rules[if is_below_market { 0 } else { 1 }][Int(event.sort)] {
    :keep => return :stays(order)
    :cancel => return :goes("the exchange cancels orders for this kind of announcement")
    :adjust => {}
  }

  if order.do_not_reduce and event.sort == :cash_dividend { return :stays(order) }

  cents = new_price(order.cents, event, is_down: order.is_buy)
  stop = order.stop.map(was => new_price(was, event, is_down: not order.is_buy))
  var shares = order.shares * event.after / event.before
  while event.cents == 0 and shares % @lot != 0 { shares -= 1 }
  if keeps_size(order, event) { shares = order.shares }
  if cents == 0 { return :goes(no_price) }
  if shares == 0 { return :goes("less than one lot is left") }
  if stop == 0 { return :goes("the adjusted stop is below the lowest price") }
  :stays(Resting { ..order, cents, shares, stop })
}

// Returns 0 if there's no price.
fn new_price(was: Int, event: Event, is_down: Bool) -> Int {
  // The exact price is this, divided by event.after.
  exact = (was - event.cents) * event.before
  if exact <= 0 { return 0 }
  var cents = exact / event.after
  if is_down {
    while cents > 0 and not is_price(cents) { cents -= 1 }
  } else {
    while cents * event.after < exact or not is_price(cents) { cents += 1 }
  }

  cents
}

fn is_ahead(a: Resting, b: Resting) -> Bool {
  if a.symbol != b.symbol { return a.symbol < b.symbol }
  if a.is_buy != b.is_buy { return a.is_buy }
  if (a.stop, b.stop) is (some(first), some(second)) {
    if first != second { return (first < second) == a.is_buy }
  } else if a.cents != b.cents {
    return (a.cents > b.cents) == a.is_buy
  }

  a.entered < b.entered
}

// Orders that tie stay as they were listed.
pub fn Exchange.in_line(self, is_waiting: Bool) -> List<Resting> {
  listed = @book.filter(order => (order.stop is not none) == is_waiting)
  listed.sorted_by(order => listed.count(other => is_ahead(other, order)))
}
