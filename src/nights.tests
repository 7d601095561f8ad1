// Runs generated days, with corrections, and compares what's published with the model's book.
import ./adjustment_table { BySide, Treatment }
import ./announcements { Action, Kind }
import ./model { Event, Exchange, Resting, Rows, Rule, Rules, Sort, dollars, minutes_per_day }
import ./orders { Marks, Money, Price, Side, Terms }
import ./price_steps { Band }
import ./reports { Report }
import ./samples { cash, dates, january, split }
import ./trading { Cancellation, Fill, Trigger }

// These are small, so that orders and announcements often meet.
type Few = Int where 0 <= it <= 2
type Count = Int where 1 <= it <= 9
type Cents = Int where 1 <= it <= 300
type DaysLeft = Int where -1 <= it <= 5
type Symbol = acme | xyz

// An order's last day is counted from the day that closes, and may have passed already.
data Instructions {
  stop: Cents? = none,
  days_left: DaysLeft? = none,
  do_not_reduce: Bool = false,
  do_not_increase: Bool = false,
}

// An order that's entered while the exchange is shut comes within a minute of a midnight.
data Entry {
  firm: Few,
  symbol: Symbol,
  side: Side,
  shares: Count,
  cents: Cents,
  minute: Few,
  days_shut: Few = 0,
  instructions: Instructions? = none,
}

type Trade =
  | enter(Entry)
  | reuse_id(Entry)  // of an order that the last night removed
  | trigger(pick: u8)
  | fill(pick: u8, Count)  // which triggers a waiting order in the same instant
  | cancel(pick: u8)
  | cancel_late(pick: u8)     // timed at the order's entry, however long ago that was
  | cancel_removed(pick: u8)  // of an order that the last night removed, before any of today's

type What =
  | dividend(Cents)
  | special(Cents)
  | stock(extra: Count, per: Count)
  | ratio(Count, Count)
  | same_as(id: Few, scale: Count)
  | withdrawn

// One that's no days ahead is too late, and its ex-date may be `days_back` earlier still.
data Heard { id: Few, symbol: Symbol, days_ahead: Few, what: What, days_back: Few = 0 }

// What's different when a night is run again.
type Correction =
  | news(Heard)
  | new_table(lot: Few, Rules)
  | add_trade(pick: u8, Trade)
  | drop_trade(pick: u8)
  | lose_announcements

// The night is run once with `news`, and again after each of the corrections.
data Day { trades: List<Trade>, news: List<Heard>, corrections: List<Correction>, is_weekend: Bool }

// Numbers the orders and the fills, or the revisions.
data Counter { last: Int = 0 }

fn Counter.next(edit self) -> Int {
  @last += 1
  @last
}

fn price(cents: Int) -> Price { Money.units(cents * 1_000_000) }

// The model counts days from 1 January, and minutes from the midnight that begins it.
fn midnight(day: Int) -> Int { (day - 1) * minutes_per_day }
fn noon(day: Int) -> Int { midnight(day) + minutes_per_day / 2 }

fn at(minutes: Int) -> time.Timestamp {
  time.Timestamp.of(january(1).start_of_day() + 1m * minutes)
}

fn date_of(day: Int) -> time.Date { january(1).plus_days(day - 1) else panic("that's a date") }

fn table_of(exchange: Exchange) -> AdjustmentTable {
  rows = [0, 1, 2, 3, 4].map(kind => BySide {
    buy: treatment(exchange.rules[0][kind]),
    sell: treatment(exchange.rules[1][kind]),
  })

  AdjustmentTable {
    lot: exchange.lot,
    price_steps: [Band { from: 0, step: 0.05 }, Band { from: 1, step: 0.25 }],
    cash_dividend: rows[0],
    special_dividend: rows[1],
    stock_dividend: rows[2],
    split: rows[3],
    reverse_split: rows[4],
  }
}

fn treatment(rule: Rule) -> Treatment { Treatment.from_name(rule.name) else panic("they're alike") }

// A trading day so far, and its rows for the program. Orders are entered from noon to two minutes
// past, and what happens to them comes after that.
data Session {
  day: Int,
  opens: Int,
  ids: Counter,
  // The ids of the orders that the last night removed, until they're used again.
  free_ids: List<Int>,
  activity: Activity = Activity {},
}

// Makes the trades in the model, and returns them as the program's input. They're numbered in turn,
// so adding or dropping one gives the later ids to other orders.
fn trade(edit exchange: Exchange, day: Int, opens: Int, trades: [Trade]) -> Activity {
  var session = Session {
    day,
    opens,
    ids: Counter { last: day * 1_000_000 },  // This keeps each day's ids apart.
    free_ids: exchange.removed.map(order => order.id),
  }

  for each_trade in trades {
    session.make(edit exchange, each_trade)
    exchange.book.retain(order => order.shares > 0)
  }

  session.activity
}

fn Session.make(edit self, edit exchange: Exchange, made: Trade) {
  match made {
    :enter(entry) => exchange.book.push(@enter(@ids.next(), entry))
    :reuse_id(entry) => exchange.book.push(@enter(@free_ids.pop() else @ids.next(), entry))
    :trigger(pick) => if picked(exchange.book, pick) is some(index) {
      @trigger(edit exchange.book[index], noon(@day) + 3)
    }
    :fill(pick, wanted) => if picked(exchange.book, pick) is some(index) {
      @fill(edit exchange.book[index], wanted, noon(@day) + 5)
    }
    :cancel(pick) => if picked(exchange.book, pick) is some(index) {
      order = exchange.book.remove(index)
      @cancel(order, max(noon(@day) + 5, order.entered))
    }
    :cancel_late(pick) => if picked(exchange.book, pick) is some(index) {
      order = exchange.book.remove(index)
      @cancel(order, order.entered)
    }
    :cancel_removed(pick) => if picked(exchange.removed, pick) is some(index) {
      @cancel(exchange.removed[index], noon(@day) - 1)
    }
  }
}

fn picked(orders: [Resting], pick: u8) -> Int? {
  if orders.is_empty() { none } else { Int(pick) % orders.size }
}

// Returns the order for the model's book.
fn Session.enter(edit self, id: Int, entry: Entry) -> Resting {
  Entry { firm, symbol, side, shares, cents, minute, days_shut, instructions } = entry
  Instructions { stop, days_left, do_not_reduce, do_not_increase } =
    (instructions else Instructions {})
  is_shut = 0 < days_shut < @opens - @day
  order = Resting {
    id,
    broker: "B{firm}",
    symbol: symbol.name,
    is_buy: side == :buy,
    shares,
    cents,
    entered: minute + if is_shut { midnight(@day + days_shut) - 1 } else { noon(@day) },
    stop,
    last_day: days_left.map(days => @day + days),
    do_not_reduce,
    do_not_increase,
  }

  @activity.orders.push(order_of(order))
  order
}

fn order_of(order: Resting) -> Order {
  Order {
    id: "{order.id}",
    broker: order.broker,
    symbol: order.symbol,
    side: if order.is_buy { :buy } else { :sell },
    terms: Terms {
      shares: order.shares,
      limit: price(order.cents),
      stop: order.stop.map(cents => price(cents)),
    },
    entered: at(order.entered),
    expires: order.last_day.map(day => date_of(day)),
    marks: Marks { do_not_reduce: order.do_not_reduce, do_not_increase: order.do_not_increase },
  }
}

// An order from a day off is triggered or filled at its entry, which is later than `minutes`.
fn Session.trigger(edit self, edit order: Resting, minutes: Int) {
  if order.stop is none { return }
  order.stop = none
  @activity.triggers.push(Trigger { order: "{order.id}", time: at(max(minutes, order.entered)) })
}

fn Session.fill(edit self, edit order: Resting, wanted: Count, minutes: Int) {
  @trigger(edit order, minutes)
  shares = min(wanted, order.shares)
  order.shares -= shares
  id = @ids.next()
  @activity.fills.push(Fill {
    id: "{id}",
    order: "{order.id}",
    shares,
    time: at(max(minutes, order.entered)),
  })
}

fn Session.cancel(edit self, order: Resting, minutes: Int) {
  @activity.cancellations.push(Cancellation { order: "{order.id}", time: at(minutes) })
}

// Tells the model, and returns the announcement as the program's input.
fn announce(
  edit exchange: Exchange,
  edit counter: Counter,
  day: Int,
  heard: Heard,
) -> (Code, Announcement) {
  revision = counter.next()
  event = event_of(exchange, heard, day)
  exchange.events[heard.id] = event
  exchange.revisions[heard.id] = revision
  ("{heard.id}", Announcement { revision, action: event.map(each => action_of(each)) })
}

fn withdraw(edit exchange: Exchange, edit counter: Counter, id: Few) -> (Code, Announcement) {
  announce(edit exchange, edit counter, 1, Heard {
    id,
    symbol: :acme,
    days_ahead: 0,
    what: :withdrawn,
  })
}

fn event_of(exchange: Exchange, heard: Heard, day: Int) -> Event? {
  plain = Event {
    sort: :cash_dividend,
    symbol: heard.symbol.name,
    ex_day: if heard.days_ahead > 0 { day + heard.days_ahead } else { day - heard.days_back },
  }

  match heard.what {
    :dividend(cents) => Event { ..plain, cents }
    :special(cents) => Event { ..plain, sort: :special_dividend, cents }
    :stock(extra, per) => Event { ..plain, sort: :stock_dividend, after: per + extra, before: per }
    :ratio(after, before) if after != before => {
      sort: Sort = if after > before { :split } else { :reverse_split }
      Event { ..plain, sort, after, before }
    }
    :same_as(id, scale) => {
      some(some(first)) = exchange.events.get(id) else return none
      last_scale = first.after.gcd(first.before)
      (after, before) = (first.after / last_scale * scale, first.before / last_scale * scale)
      Event { ..first, after, before }
    }
    :ratio(_, _) | :withdrawn => none
  }
}

fn action_of(event: Event) -> Action {
  plain = if event.cents > 0 { cash(price(event.cents)) } else { split(event.after, event.before) }
  kind = Kind.from_name(event.sort.name) else panic("they're alike")
  Action { ..plain, symbol: event.symbol, ex_date: date_of(event.ex_day), kind }
}

fn book_text(exchange: Exchange) -> Text {
  var text = "symbol,side,limit,shares,order,broker,entered\n"
  for order in exchange.in_line(is_waiting: false) {
    text += "{order.symbol},{order.side()},{dollars(order.cents)},{order.shares},"
    text += "{order.id},{order.broker},{at(order.entered)}\n"
  }

  text
}

fn stop_book_text(exchange: Exchange) -> Text {
  var text = "symbol,side,stop,limit,shares,order,broker,entered\n"
  for order in exchange.in_line(is_waiting: true) {
    text += "{order.symbol},{order.side()},{order.stop_cell()},{dollars(order.cents)},"
    text += "{order.shares},{order.id},{order.broker},{at(order.entered)}\n"
  }

  text
}

// The shares, the limit and any stop of each order, as its broker would write them down.
fn beliefs(exchange: Exchange) -> Map<(Text, Int), Text> {
  Map.of(exchange.book, order => ((order.broker, order.id), "{order.terms()},{order.stop_cell()}"))
}

// The columns of a notice, from where the model's rows begin.
type Column =
  | symbol
  | side
  | status
  | announcement
  | revision
  | kind
  | old_shares
  | old_limit
  | new_shares
  | new_limit
  | leftover
  | reason
  | old_stop
  | new_stop

fn cell(cells: [Str], column: Column) -> Str { cells[Int(column)] }

// A broker goes by the last row that it has read for an order.
fn after_reading(at_close: Exchange, editions: [Rows]) -> Map<(Text, Int), Text> {
  var believed = beliefs(at_close)
  for rows in editions {
    for key, lines in rows {
      cells = lines[lines.size - 1].split(',').list()
      if cell(cells, :status) is "cancelled" | "expired" | "not_open" {
        believed.swap_remove(key)
      } else {
        believed[key] =
          "{cell(cells, :new_shares)},{cell(cells, :new_limit)},{cell(cells, :new_stop)}"
      }
    }
  }

  believed
}

fn is_notice_sheet(file: Report) -> Bool { file.name.starts_with("notices/") }

// After the header, each row has to begin with the date of the opening, the edition and the order.
fn notice_rows(files: [Report], opens: Int, edition: Int) -> Rows {
  var rows: Rows = Map()
  start = "{january(opens)},{edition},"
  for file in files {
    if not is_notice_sheet(file) { continue }
    broker: Text = file.name.trim_prefix("notices/").trim_suffix(".csv")
    expect file.name == "notices/{broker}.csv"
    for line in file.text.lines()[1..] {
      expect line.starts_with(start)
      (order, some(rest)) = line.trim_prefix(start).cut(',') else panic("it has more cells")
      id = order.to_int() else panic("it's a number")
      rows.get_or_insert((broker, id), []).push(rest)
    }
  }

  rows
}

// The runs of one night, and what the model says that they've published.
data Editions {
  closed: Int,
  opens: Int,
  last: Night? = none,
  number: Int = 0,
  at_close: List<Resting> = [],
  published: List<Rows> = [],
}

// Runs the night once more, and returns the model as this edition would have it open.
fn Editions.add(edit self, previous: read Night?, at_close: Exchange, input: Input) -> Exchange {
  var morning = copy at_close
  rows = morning.pass_night(@closed, @opens, @published.last() else Map())
  if @published.last() != rows or @at_close != at_close.book { @number += 1 }
  @at_close = at_close.book

  night = run(previous, @last, input)
  files = reports.all(night)
  expect files.filter(file => not is_notice_sheet(file)) == [
    Report { name: "opening-book.csv", text: book_text(morning) },
    Report { name: "stop-book.csv", text: stop_book_text(morning) },
  ]
  expect notice_rows(files, @opens, @number) == rows
  @published.push(rows)
  @last = night
  morning
}

// While the model has a split that was put off too late, or one event under two ids, the night is
// refused, and an announcement is withdrawn.
fn Editions.withdraw_refused(
  self,
  edit exchange: Exchange,
  edit revisions: Counter,
  previous: read Night?,
  edit input: Input,
) {
  loop {
    id = if exchange.put_off(@closed) is some(applied) {
      expect refusal_of(previous, @last, input).starts_with("announcement {applied} was applied by")
      applied
    } else {
      pairs = exchange.repeats(@closed, @opens)
      (repeat, _) = pairs.first() else return
      message = refusal_of(previous, @last, input)
      expect pairs.any(
        pair => message.starts_with(
          "announcement {pair.0} has the same symbol, ex-date and terms as {pair.1}."
        )
      )

      repeat
    }

    input.announcements.push(withdraw(edit exchange, edit revisions, id))
  }
}

// The message of a night that has to be refused.
fn refusal_of(previous: read Night?, replaced: read Night?, input: Input) -> Text {
  _ = run(previous, replaced, input) catch e { return e.message }
  panic("the night should have been refused")
}

// Takes the model from one opening to the next, and returns the night's last edition.
fn compare_day(
  edit exchange: Exchange,
  edit revisions: Counter,
  previous: read Night?,
  closed: Int,
  day: Day,
) -> Night {
  opening = copy exchange.book
  var editions = Editions { closed, opens: day.next(closed) }, trades = copy day.trades
  var input = Input {
    dates: dates(closed, editions.opens),
    rules: table_of(exchange),
    activity: trade(edit exchange, closed, editions.opens, trades),
    announcements: day.news.map(heard => announce(edit exchange, edit revisions, closed, heard)),
  }

  editions.withdraw_refused(edit exchange, edit revisions, previous, edit input)
  var morning = editions.add(previous, exchange, input)
  for correction in day.corrections {
    match correction {
      :news(heard) =>
        input.announcements.push(announce(edit exchange, edit revisions, closed, heard))
      :new_table(lot, rules) => exchange = Exchange { ..exchange, lot: lot + 1, rules }
      :add_trade(pick, added) => trades.insert(Int(pick) % (trades.size + 1), added)
      :drop_trade(pick) => if not trades.is_empty() { trades.remove(Int(pick) % trades.size) }
      :lose_announcements => input.announcements.clear()
    }

    exchange.book = opening
    input.rules = table_of(exchange)
    input.activity = trade(edit exchange, closed, editions.opens, trades)
    editions.withdraw_refused(edit exchange, edit revisions, previous, edit input)
    morning = editions.add(previous, exchange, input)
  }

  // Some brokers read every edition, and some only the last.
  expect after_reading(exchange, editions.published) == beliefs(morning)
  expect after_reading(exchange, editions.published.last_items(1)) == beliefs(morning)

  night = editions.last else panic("it was run")
  expect run(previous, night, input) == night
  exchange = morning
  night
}

fn Day.next(self, closed: Int) -> Int {
  closed + if @is_weekend { 3 } else { 1 }
}

fn compare(take exchange: Exchange, days: [Day]) {
  var previous: Night? = none, revisions = Counter {}, closed = 1
  for day in days {
    previous = compare_day(edit exchange, edit revisions, previous, closed, day)
    closed = day.next(closed)
  }
}

// These fit in January.
type Days = List<Day> where it.size <= 9
type FewDays = List<Day> where it.size <= 4

test "the book and the notices match the model's, under any table" (
  lot: Few,
  rules: Rules,
  days: Days,
) {
  compare(Exchange { lot: lot + 1, rules }, days)
}

// Forty orders, on both sides of the edge between two steps.
fn busy_day(take news: List<Heard>) -> Day {
  var trades = List<Trade>()
  for cents in reverse 90..130 {
    side = if cents % 2 == 0 { Side.buy } else { Side.sell }
    shares = 1 + cents % 9
    trades.push(:enter(Entry {
      firm: cents / 2 % 2,
      symbol: :acme,
      side,
      shares,
      cents,
      minute: cents % 3,
      days_shut: cents / 3 % 3,
    }))
  }

  Day { trades, news, corrections: [], is_weekend: false }
}

// The busy day's orders, and then each of them again with a mix of instructions. A few of the
// stops are triggered.
fn instructed_day(take news: List<Heard>) -> Day {
  var day = busy_day(news)
  for index, plain in copy day.trades {
    :enter(entry) = plain else panic("it only enters orders")
    instructions = Instructions {
      stop: if index % 3 == 0 { none } else { 95 + index * 7 % 25 },
      days_left: DaysLeft.of(index % 11 - 1),
      do_not_reduce: index % 5 < 2,
      do_not_increase: index % 7 < 3,
    }

    day.trades.push(:enter(Entry { ..entry, instructions }))
    if index % 4 == 1 { day.trades.push(:trigger(u8(40 + index))) }
  }

  day
}

fn adjusts_everything() -> Exchange { Exchange { lot: 1, rules: [[:adjust; 5]; 2] } }

test "they match on a busy book" (days: Days) {
  compare(adjusts_everything(), [busy_day([])] + days)
}

test "they match on a busy book with instructions" (days: FewDays) {
  compare(adjusts_everything(), [instructed_day([])] + days)
}

test "they match when a split and a dividend share a night" (
  after: Count,
  before: Count,
  cents: Cents,
) {
  news: List<Heard> = [
    Heard { id: 0, symbol: :acme, days_ahead: 1, what: :ratio(after, before) },
    Heard { id: 1, symbol: :acme, days_ahead: 1, what: :dividend(cents) },
  ]
  compare(adjusts_everything(), [busy_day(news)])
}

test "they match when two announcements on one night are alike, or nearly" {
  alike: [What; 9] = [
    :dividend(7),
    :dividend(8),
    :special(7),
    :stock(1, 2),
    :stock(2, 3),
    :ratio(6, 4),
    :ratio(2, 3),
    :ratio(4, 6),
    :same_as(0, 7),
  ]
  first = Heard { id: 0, symbol: :acme, days_ahead: 1, what: alike[each(0..9)] }
  (symbol, days_ahead) = each((Symbol.acme, 1), (Symbol.acme, 2), (Symbol.xyz, 1))
  second = Heard { id: 1, symbol, days_ahead, what: alike[each(0..9)] }
  compare(adjusts_everything(), [Day { ..busy_day([first, second]), is_weekend: true }])
}

test "they match for each kind, when the table treats just that kind differently" {
  kinds: [What; 5] = [:dividend(7), :special(95), :stock(1, 6), :ratio(3, 2), :ratio(2, 7)]
  kind = each(0..5)
  var rules: Rules = [[:keep; 5]; 2]
  rules[each(0..2)][kind] = each(Rule.adjust, Rule.cancel)
  heard = Heard { id: 0, symbol: :acme, days_ahead: 1, what: kinds[kind] }
  compare(Exchange { lot: 2, rules }, [instructed_day([heard])])
}

// The dividend cancels the cheaper half of the orders, so there are ids to reuse and to cancel.
test "they match on the day after a night that cancelled orders" (day: Day) {
  heard = Heard { id: 0, symbol: :acme, days_ahead: 1, what: :special(110) }
  compare(adjusts_everything(), [busy_day([heard]), day])
}

// Every order has a notice from the first edition, so each correction has some to change or take
// back.
test "they match when a night that adjusted a busy book is corrected" (
  corrections: List<Correction>,
) {
  set_time_limit(120s)
  heard = Heard { id: 0, symbol: :acme, days_ahead: 1, what: :ratio(3, 2) }
  compare(adjusts_everything(), [
    busy_day([]),
    Day { ..busy_day([heard]), corrections },
    busy_day([]),
  ])
}

// The first night spans a weekend, on which some of the orders are entered, and splits the others.
test "they match when splits come too late for a busy book" (
  news: List<Heard>,
  corrections: List<Correction>,
) {
  set_time_limit(120s)
  applied = Heard { id: 0, symbol: :acme, days_ahead: 2, what: :ratio(3, 2) }
  late = Heard { id: 1, symbol: :acme, days_ahead: 0, what: :ratio(2, 1), days_back: 2 }
  compare(adjusts_everything(), [
    Day { ..instructed_day([applied]), is_weekend: true },
    Day { ..busy_day([late] + news), corrections },
    busy_day([]),
  ])
}

fn is_same_split(a: Action, b: Action) -> Bool {
  (:shares(x), :shares(y)) = (a.effect, b.effect) else return false
  a.symbol == b.symbol and a.ex_date == b.ex_date and x.after * y.before == y.after * x.before
}

type WeekOfNews = List<List<Heard>> where it.size <= 7

// This doesn't go by the model's rules. Each day enters a buy, which any split would change, and a
// night that's refused is run again with every announcement withdrawn.
test "an order that opens has met each split that stands since its entry, once, and no other" (
  week: WeekOfNews,
) {
  var exchange = adjusts_everything(), revisions = Counter {}, previous: Night? = none
  var met = Map<Code, List<Action>>()
  entry = Entry { firm: 0, symbol: :acme, side: :buy, shares: 9, cents: 300, minute: 0 }
  for index, news in week + [[], []] {
    closed = index + 1
    var input = Input {
      dates: dates(closed, closed + 1),
      rules: table_of(exchange),
      activity: trade(edit exchange, closed, closed + 1, [:enter(entry)]),
      announcements: news.map(heard => announce(edit exchange, edit revisions, closed, heard)),
    }

    night = run(previous, none, input) catch _ {
      for id in 0..=2 {
        input.announcements.push(withdraw(edit exchange, edit revisions, id))
      }

      run(previous, none, input)
    }

    for carried in night.book.filter(each => each.at_opening() is not none) {
      edit its_splits = met.get_or_insert(carried.at_close.id, [])
      its_splits.extend(
        carried.changes
          .filter_map(change => change.cause.action)
          .filter(action => action.effect is :shares(_))
      )
      standing = night.register.latest
        .filter_map((_, each) => each.action)
        .filter(
          action => action.effect is :shares(_)
            and action.symbol == carried.at_close.symbol
            and time.date(carried.at_close.entered.moment()) < action.ex_date <= january(closed + 1)
        )
      expect standing.all(action => its_splits.count(each => is_same_split(each, action)) == 1)
      expect its_splits.all(action => standing.any(each => is_same_split(each, action)))
    }

    previous = night
  }
}

// The ids and revisions in one run's file, in any order.
data Sent { rows: List<(Few, Count)>, is_rerun: Bool }

type FewRuns = List<Sent> where it.size <= 9

test "a run is refused just if a new revision would lose to one that was saved" (runs: FewRuns) {
  var saved = List<(Few, Count)>(), previous: Night? = none, last: Night? = none, closed = 1
  for sent in runs {
    if not sent.is_rerun and last is not none {
      previous = last.take()
      closed += 1
    }

    input = Input {
      dates: dates(closed, closed + 1),
      rules: table_of(adjusts_everything()),
      activity: Activity {},
      announcements: sent.rows.map(
        ((id, revision)) => ("{id}", Announcement { revision, action: none })
      ),
    }

    lost = sent.rows.filter(row => {
      winner =
        (saved + sent.rows).filter(other => other.0 == row.0).max() else panic("it has this row")
      not saved.has(row) and saved.has(winner)
    })

    if lost.is_empty() {
      last = run(previous, last, input)
      saved.extend(sent.rows)
    } else {
      message = refusal_of(previous, last, input)
      expect lost.any(row => message.starts_with("announcement {row.0} has a new revision"))
    }
  }
}
