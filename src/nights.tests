// Runs generated days, with corrections, and compares what's published with the model's book.
import ./adjustment_table { BySide, Treatment }
import ./announcements { Action }
import ./model { Event, Exchange, Resting, Rule }
import ./orders { Money, Price, Side, Terms }
import ./price_steps { Band }
import ./reports { Report }
import ./samples { cash, dates, january, split }
import ./trading { Cancellation, Fill }

// These are small, so that orders and announcements often meet.
type Few = Int where 0 <= it <= 2
type Count = Int where 1 <= it <= 9
type Cents = Int where 1 <= it <= 300
type Symbol = acme | xyz

data Entry { symbol: Symbol, side: Side, shares: Count, cents: Cents, minute: Few }
type Trade = enter(Entry) | fill(pick: u8, Count) | cancel(pick: u8)
type What = dividend(Cents) | ratio(Count, Count) | withdrawn
data Heard { id: Few, symbol: Symbol, days_ahead: Few, what: What }

// The night is run once with `news`, and again after each of the corrections.
data Day { trades: List<Trade>, news: List<Heard>, corrections: List<Heard>, is_weekend: Bool }

// Numbers the orders, the fills and the revisions.
data Counter { last: Int = 0 }

fn Counter.next(edit self) -> Int {
  @last += 1
  @last
}

fn price(cents: Int) -> Price { Money.units(cents * 1_000_000) }
fn dollars(cents: Int) -> Text { "{cents / 100}.{(cents % 100).zero_pad(2)}" }
fn broker_of(id: Int) -> Text { "B{id % 2}" }

fn at(minutes: Int) -> time.Timestamp {
  time.Timestamp.of(january(1).start_of_day() + 1m * minutes)
}

fn table_of(exchange: Exchange) -> AdjustmentTable {
  rows = [0, 1, 2].map(kind => BySide {
    buy: treatment(exchange.rules[0][kind]),
    sell: treatment(exchange.rules[1][kind]),
  })

  AdjustmentTable {
    lot: exchange.lot,
    price_steps: [Band { from: 0, step: 0.05 }, Band { from: 1, step: 0.25 }],
    cash_dividend: rows[0],
    special_dividend: rows[0],
    stock_dividend: rows[1],
    split: rows[1],
    reverse_split: rows[2],
  }
}

fn treatment(rule: Rule) -> Treatment { Treatment.from_name(rule.name) else panic("they're alike") }

// Makes the trades in the model, and returns them as the program's input.
fn trade(edit exchange: Exchange, edit counter: Counter, day: Int, trades: [Trade]) -> Activity {
  noon = (day - 1) * 1440 + 720
  var activity = Activity {}
  for each_trade in trades {
    match each_trade {
      :enter(entry) => {
        id = counter.next()
        Entry { symbol, side, shares, cents, minute } = entry
        exchange.book.push(Resting {
          id,
          symbol: symbol.name,
          is_buy: side == :buy,
          shares,
          cents,
          entered: noon + minute,
        })

        activity.orders.push(Order {
          id: "{id}",
          broker: broker_of(id),
          symbol: symbol.name,
          side,
          terms: Terms { shares, limit: price(cents) },
          entered: at(noon + minute),
        })
      }
      :fill(pick, wanted) => if not exchange.book.is_empty() {
        edit order = exchange.book[Int(pick) % exchange.book.size]
        shares = min(wanted, order.shares)
        order.shares -= shares
        activity.fills.push(Fill {
          id: "{counter.next()}",
          order: "{order.id}",
          shares,
          time: at(noon + 5),
        })
      }
      :cancel(pick) => if not exchange.book.is_empty() {
        order = exchange.book.remove(Int(pick) % exchange.book.size)
        activity.cancellations.push(Cancellation { order: "{order.id}", time: at(noon + 5) })
      }
    }

    exchange.book.retain(order => order.shares > 0)
  }

  activity
}

// Tells the model, and returns the announcement as the program's input.
fn announce(
  edit exchange: Exchange,
  edit counter: Counter,
  day: Int,
  heard: Heard,
) -> (Code, Announcement) {
  symbol = heard.symbol.name
  ex_day = day + heard.days_ahead
  var action: Action? = none
  exchange.events[heard.id] = none
  if heard.what is :dividend(cents) {
    action = Action { ..cash(price(cents), ex_day), symbol }
    exchange.events[heard.id] = Event { symbol, ex_day, cents, after: 1, before: 1 }
  } else if heard.what is :ratio(after, before) and after != before {
    action = Action { ..split(after, before, ex_day), symbol }
    exchange.events[heard.id] = Event { symbol, ex_day, cents: 0, after, before }
  }

  ("{heard.id}", Announcement { revision: counter.next(), action })
}

fn book_text(exchange: Exchange) -> Text {
  var text = "symbol,side,limit,shares,order,broker,entered\n"
  for order in exchange.in_line() {
    side = if order.is_buy { "buy" } else { "sell" }
    text += "{order.symbol},{side},{dollars(order.cents)},{order.shares},"
    text += "{order.id},{broker_of(order.id)},{at(order.entered)}\n"
  }

  text
}

// The shares and the limit of each order, as its broker would write them down.
fn beliefs(exchange: Exchange) -> Map<Text, Text> {
  Map.of(exchange.book, order => ("{order.id}", "{order.shares},{dollars(order.cents)}"))
}

// A broker goes by the last row that it has read for an order.
fn read_notices(edit believed: Map<Text, Text>, files: [Report]) {
  for file in files[1..] {
    for line in file.text.lines()[1..] {
      cells = line.split(',').list()
      expect file.name == "notices/{broker_of(cells[2].to_int() else panic("it's a number"))}.csv"
      if cells[5] == "cancelled" {
        _ = believed.swap_remove(cells[2])
      } else {
        believed[cells[2]] = "{cells[11]},{cells[12]}"
      }
    }
  }
}

fn compare(take exchange: Exchange, days: [Day]) {
  var previous: Night? = none, counter = Counter {}, closed = 1
  for day in days {
    opens = closed + if day.is_weekend { 3 } else { 1 }
    var input = Input {
      dates: dates(closed, opens),
      rules: table_of(exchange),
      activity: trade(edit exchange, edit counter, closed, day.trades),
      announcements: day.news.map(heard => announce(edit exchange, edit counter, closed, heard)),
    }

    // Some brokers read every edition, and some only the last.
    var read_all = beliefs(exchange), read_last = beliefs(exchange)
    var night = run(previous, none, input)
    read_notices(edit read_all, reports.all(night))
    for heard in day.corrections {
      input.announcements.push(announce(edit exchange, edit counter, closed, heard))
      night = run(previous, night, input)
      read_notices(edit read_all, reports.all(night))
    }

    read_notices(edit read_last, reports.all(night))
    exchange.pass_night(closed, opens)
    expect reports.all(night)[0].text == book_text(exchange)
    expect read_all == beliefs(exchange) and read_last == beliefs(exchange)
    expect run(previous, night, input) == night
    previous = night
    closed = opens
  }
}

// These fit in January.
type Days = List<Day> where it.size <= 9

test "the book and the notices match the model's, under any table" (
  lot: Few,
  rules: [[Rule; 3]; 2],
  days: Days,
) {
  compare(Exchange { lot: lot + 1, rules }, days)
}

// Forty orders, on both sides of the edge between two steps.
fn busy_day(take news: List<Heard>) -> Day {
  var trades = List<Trade>()
  for cents in reverse 90..130 {
    side = if cents % 2 == 0 { Side.buy } else { Side.sell }
    shares = 1 + cents % 9
    trades.push(:enter(Entry { symbol: :acme, side, shares, cents, minute: cents % 3 }))
  }

  Day { trades, news, corrections: [], is_weekend: false }
}

fn adjusts_everything() -> Exchange { Exchange { lot: 1, rules: [[:adjust; 3]; 2] } }

test "they match on a busy book" (days: Days) {
  compare(adjusts_everything(), [busy_day([])] + days)
}

test "they match when a split and a dividend share a night" (
  after: Count,
  before: Count,
  cents: Cents,
) {
  news: List<Heard> = [
    Heard { id: 0, symbol: :acme, days_ahead: 1, what: :ratio(after, before) },
    Heard { id: 1, symbol: :acme, days_ahead: 1, what: :dividend(cents) },
  ]
  compare(adjusts_everything(), [busy_day(news)])
}
