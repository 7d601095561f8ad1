// Runs generated days, with corrections, and compares what's published with the model's book.
import ./adjustment_table { BySide, Treatment }
import ./announcements { Action, Kind }
import ./model { Event, Exchange, Resting, Rows, Rule, Rules, Sort, dollars }
import ./orders { Money, Price, Side, Terms }
import ./price_steps { Band }
import ./reports { Report }
import ./samples { cash, dates, january, split }
import ./trading { Cancellation, Fill }

// These are small, so that orders and announcements often meet.
type Few = Int where 0 <= it <= 2
type Count = Int where 1 <= it <= 9
type Cents = Int where 1 <= it <= 300
type Symbol = acme | xyz

data Entry { symbol: Symbol, side: Side, shares: Count, cents: Cents, minute: Few }
type Trade = enter(Entry) | fill(pick: u8, Count) | cancel(pick: u8)

type What =
  | dividend(Cents)
  | special(Cents)
  | stock(extra: Count, per: Count)
  | ratio(Count, Count)
  | withdrawn

data Heard { id: Few, symbol: Symbol, days_ahead: Few, what: What }

// The night is run once with `news`, and again after each of the corrections.
data Day { trades: List<Trade>, news: List<Heard>, corrections: List<Heard>, is_weekend: Bool }

// Numbers the orders, the fills and the revisions.
data Counter { last: Int = 0 }

fn Counter.next(edit self) -> Int {
  @last += 1
  @last
}

fn price(cents: Int) -> Price { Money.units(cents * 1_000_000) }
fn broker_of(id: Int) -> Text { "B{id % 2}" }

fn at(minutes: Int) -> time.Timestamp {
  time.Timestamp.of(january(1).start_of_day() + 1m * minutes)
}

fn table_of(exchange: Exchange) -> AdjustmentTable {
  rows = [0, 1, 2, 3, 4].map(kind => BySide {
    buy: treatment(exchange.rules[0][kind]),
    sell: treatment(exchange.rules[1][kind]),
  })

  AdjustmentTable {
    lot: exchange.lot,
    price_steps: [Band { from: 0, step: 0.05 }, Band { from: 1, step: 0.25 }],
    cash_dividend: rows[0],
    special_dividend: rows[1],
    stock_dividend: rows[2],
    split: rows[3],
    reverse_split: rows[4],
  }
}

fn treatment(rule: Rule) -> Treatment { Treatment.from_name(rule.name) else panic("they're alike") }

// Makes the trades in the model, and returns them as the program's input.
fn trade(edit exchange: Exchange, edit counter: Counter, day: Int, trades: [Trade]) -> Activity {
  noon = (day - 1) * 1440 + 720
  var activity = Activity {}
  for each_trade in trades {
    match each_trade {
      :enter(entry) => {
        id = counter.next()
        Entry { symbol, side, shares, cents, minute } = entry
        exchange.book.push(Resting {
          id,
          broker: broker_of(id),
          symbol: symbol.name,
          is_buy: side == :buy,
          shares,
          cents,
          entered: noon + minute,
        })

        activity.orders.push(Order {
          id: "{id}",
          broker: broker_of(id),
          symbol: symbol.name,
          side,
          terms: Terms { shares, limit: price(cents) },
          entered: at(noon + minute),
        })
      }
      :fill(pick, wanted) => if not exchange.book.is_empty() {
        edit order = exchange.book[Int(pick) % exchange.book.size]
        shares = min(wanted, order.shares)
        order.shares -= shares
        activity.fills.push(Fill {
          id: "{counter.next()}",
          order: "{order.id}",
          shares,
          time: at(noon + 5),
        })
      }
      :cancel(pick) => if not exchange.book.is_empty() {
        order = exchange.book.remove(Int(pick) % exchange.book.size)
        activity.cancellations.push(Cancellation { order: "{order.id}", time: at(noon + 5) })
      }
    }

    exchange.book.retain(order => order.shares > 0)
  }

  activity
}

// Tells the model, and returns the announcement as the program's input.
fn announce(
  edit exchange: Exchange,
  edit counter: Counter,
  day: Int,
  heard: Heard,
) -> (Code, Announcement) {
  revision = counter.next()
  event = event_of(heard, day, revision)
  exchange.events[heard.id] = event
  ("{heard.id}", Announcement { revision, action: event.map(each => action_of(each)) })
}

fn event_of(heard: Heard, day: Int, revision: Int) -> Event? {
  plain = Event {
    revision,
    sort: :cash_dividend,
    symbol: heard.symbol.name,
    ex_day: day + heard.days_ahead,
  }

  match heard.what {
    :dividend(cents) => Event { ..plain, cents }
    :special(cents) => Event { ..plain, sort: :special_dividend, cents }
    :stock(extra, per) => Event { ..plain, sort: :stock_dividend, after: per + extra, before: per }
    :ratio(after, before) if after != before => {
      sort: Sort = if after > before { :split } else { :reverse_split }
      Event { ..plain, sort, after, before }
    }
    :ratio(_, _) | :withdrawn => none
  }
}

fn action_of(event: Event) -> Action {
  plain = if event.cents > 0 { cash(price(event.cents)) } else { split(event.after, event.before) }
  kind = Kind.from_name(event.sort.name) else panic("they're alike")
  Action { ..plain, symbol: event.symbol, ex_date: january(event.ex_day), kind }
}

fn book_text(exchange: Exchange) -> Text {
  var text = "symbol,side,limit,shares,order,broker,entered\n"
  for order in exchange.in_line() {
    text += "{order.symbol},{order.side()},{dollars(order.cents)},{order.shares},"
    text += "{order.id},{order.broker},{at(order.entered)}\n"
  }

  text
}

// The shares and the limit of each order, as its broker would write them down.
fn beliefs(exchange: Exchange) -> Map<Text, Text> {
  Map.of(exchange.book, order => ("{order.id}", order.terms()))
}

fn rows_of(files: [Report]) -> Rows {
  var rows: Rows = Map()
  for file in files[1..] {
    broker: Text = file.name.trim_prefix("notices/").trim_suffix(".csv")
    for line in file.text.lines()[1..] {
      cells = line.split(',').list()
      id = cells[2].to_int() else panic("it's a number")
      rows.get_or_insert((broker, id), []).push(cells[3..].join(","))
    }
  }

  rows
}

// A broker goes by the last row that it has read for an order.
fn read_notices(edit believed: Map<Text, Text>, files: [Report]) {
  for file in files[1..] {
    for line in file.text.lines()[1..] {
      cells = line.split(',').list()
      expect file.name == "notices/{broker_of(cells[2].to_int() else panic("it's a number"))}.csv"
      if cells[5] == "cancelled" {
        _ = believed.swap_remove(cells[2])
      } else {
        believed[cells[2]] = "{cells[11]},{cells[12]}"
      }
    }
  }
}

// Takes the model at the close, and returns it as this edition would have it open.
fn check_edition(
  take exchange: Exchange,
  closed: Int,
  opens: Int,
  night: Night,
  edit told: Set<(Text, Int)>,
) -> Exchange {
  rows = exchange.pass_night(closed, opens, told)
  files = reports.all(night)
  expect files[0].text == book_text(exchange)
  expect rows_of(files) == rows
  told.extend(rows.keys())
  exchange
}

fn compare(take exchange: Exchange, days: [Day]) {
  var previous: Night? = none, counter = Counter {}, closed = 1
  for day in days {
    opens = closed + if day.is_weekend { 3 } else { 1 }
    var input = Input {
      dates: dates(closed, opens),
      rules: table_of(exchange),
      activity: trade(edit exchange, edit counter, closed, day.trades),
      announcements: day.news.map(heard => announce(edit exchange, edit counter, closed, heard)),
    }

    // Some brokers read every edition, and some only the last.
    var read_all = beliefs(exchange), read_last = beliefs(exchange)
    var told = Set<(Text, Int)>()
    var night = run(previous, none, input)
    var morning = check_edition(exchange, closed, opens, night, edit told)
    read_notices(edit read_all, reports.all(night))
    for heard in day.corrections {
      input.announcements.push(announce(edit exchange, edit counter, closed, heard))
      night = run(previous, night, input)
      morning = check_edition(exchange, closed, opens, night, edit told)
      read_notices(edit read_all, reports.all(night))
    }

    read_notices(edit read_last, reports.all(night))
    exchange = morning
    expect read_all == beliefs(exchange) and read_last == beliefs(exchange)
    expect run(previous, night, input) == night
    previous = night
    closed = opens
  }
}

// These fit in January.
type Days = List<Day> where it.size <= 9

test "the book and the notices match the model's, under any table" (
  lot: Few,
  rules: Rules,
  days: Days,
) {
  compare(Exchange { lot: lot + 1, rules }, days)
}

// Forty orders, on both sides of the edge between two steps.
fn busy_day(take news: List<Heard>) -> Day {
  var trades = List<Trade>()
  for cents in reverse 90..130 {
    side = if cents % 2 == 0 { Side.buy } else { Side.sell }
    shares = 1 + cents % 9
    trades.push(:enter(Entry { symbol: :acme, side, shares, cents, minute: cents % 3 }))
  }

  Day { trades, news, corrections: [], is_weekend: false }
}

fn adjusts_everything() -> Exchange { Exchange { lot: 1, rules: [[:adjust; 5]; 2] } }

test "they match on a busy book" (days: Days) {
  compare(adjusts_everything(), [busy_day([])] + days)
}

test "they match when a split and a dividend share a night" (
  after: Count,
  before: Count,
  cents: Cents,
) {
  news: List<Heard> = [
    Heard { id: 0, symbol: :acme, days_ahead: 1, what: :ratio(after, before) },
    Heard { id: 1, symbol: :acme, days_ahead: 1, what: :dividend(cents) },
  ]
  compare(adjusts_everything(), [busy_day(news)])
}

test "they match for each kind, when the table treats just that kind differently" {
  kinds: [What; 5] = [:dividend(7), :special(95), :stock(1, 6), :ratio(3, 2), :ratio(2, 7)]
  kind = each(0..5)
  var rules: Rules = [[:keep; 5]; 2]
  rules[each(0..2)][kind] = each(Rule.adjust, Rule.cancel)
  heard = Heard { id: 0, symbol: :acme, days_ahead: 1, what: kinds[kind] }
  compare(Exchange { lot: 2, rules }, [busy_day([heard])])
}
