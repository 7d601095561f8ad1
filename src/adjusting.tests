import ./adjustment_table { BySide }
import ./orders
import ./samples { cash, example_table, split }

fn of(
  side: Side,
  shares: Shares,
  limit: Price,
  action: Action,
  marks: Marks = Marks {},
) -> Outcome {
  outcome(example_table(), side, marks, Terms { shares, limit }, action)
}

fn open(shares: Shares, limit: Price, leftover: Leftover = Leftover {}) -> Outcome {
  :open(Terms { shares, limit }, leftover)
}

test "a dividend comes off the limit, on the sides that the table names" {
  expect of(:buy, 100, 50, cash(0.125)) == open(100, 49.87)
  expect of(:sell, 100, 50, cash(0.125)) == open(100, 50)
  expect of(:sell, 100, 50, Action { ..cash(0.125), kind: :special_dividend }) == open(100, 49.88)
}

test "a split rounds a buyer down and a seller up, and leaves a fraction over" {
  half = Leftover { numerator: 1, denominator: 2 }
  expect of(:buy, 101, 50, split(3, 2)) == open(151, 33.33, half)
  expect of(:sell, 101, 50, split(3, 2)) == open(151, 33.34, half)
}

test "the step is that of the new price" { expect of(:buy, 1, 2, split(3, 1)) == open(3, 0.6666) }

test "an exact price a hair past a step isn't taken for that step" {
  expect of(:sell, 1, 3.00000001, split(3, 1)) == open(3, 1.01)
  expect of(:buy, 1, 5.99999999, split(3, 1)) == open(3, 1.99)
}

test "sizes are rounded down to whole lots" {
  rules = AdjustmentTable { ..example_table(), lot: 100 }
  expect outcome(rules, :buy, Marks {}, Terms { shares: 101, limit: 30 }, split(3, 2))
    == open(100, 20, Leftover { whole: 51, numerator: 1, denominator: 2 })
  expect outcome(rules, :buy, Marks {}, Terms { shares: 49, limit: 30 }, split(2, 1))
    == :cancelled(:no_shares)
  expect outcome(rules, :buy, Marks {}, Terms { shares: 49, limit: 30 }, cash(1)) == open(49, 29)
}

test "a reverse split cancels or adjusts, as the table says" {
  expect of(:sell, 25, 0.5, split(1, 10)) == :cancelled(:by_table)
  rules = AdjustmentTable {
    ..example_table(),
    reverse_split: BySide { buy: :adjust, sell: :adjust },
  }

  expect outcome(rules, :sell, Marks {}, Terms { shares: 25, limit: 0.5001 }, split(1, 10))
    == open(2, 5.01, Leftover { numerator: 5, denominator: 10 })
  expect outcome(rules, :sell, Marks {}, Terms { shares: 25, limit: 90_000_000_000 }, split(1, 10))
    == :cancelled(:too_large)
}

test "an order that can't be adjusted is cancelled" {
  expect of(:buy, 1, 0.25, cash(0.25)) == :cancelled(:no_price)
  expect of(:sell, 1, 0.25, Action { ..cash(1), kind: :special_dividend }) == :cancelled(:no_price)
  expect of(:buy, 1, 0.0001, split(2, 1)) == :cancelled(:no_price)
  expect of(:sell, 1, 0.0001, split(2, 1)) == open(2, 0.0001)
  expect of(:buy, Int.max_value(), 10, split(2, 1)) == :cancelled(:too_large)

  // The next step up is past the largest amount.
  tiny = Action { ..cash(0.00000001), kind: :special_dividend }
  expect of(:sell, 1, 92_233_720_368.545, tiny) == :cancelled(:too_large)
}

const both_marks = Marks { do_not_reduce: true, do_not_increase: true }

test "do_not_reduce spares an order an ordinary dividend, and nothing else" {
  marks = Marks { do_not_reduce: true }
  expect of(:buy, 100, 50, cash(60), marks) == open(100, 50)
  expect of(:buy, 100, 50, Action { ..cash(1), kind: :special_dividend }, marks) == open(100, 49)
  expect of(:buy, 100, 50, split(2, 1), marks) == open(200, 25)
}

test "do_not_increase leaves the size, even an odd lot, unless it would shrink" {
  marks = Marks { do_not_increase: true }
  rules = AdjustmentTable {
    ..example_table(),
    lot: 100,
    reverse_split: BySide { buy: :adjust, sell: :adjust },
  }

  more = Action { ..split(3, 2), kind: each(Kind.split, Kind.stock_dividend) }
  shares = each(7, 101, Int.max_value())
  expect outcome(rules, :buy, marks, Terms { shares, limit: 50 }, more) == open(shares, 33.33)
  expect outcome(rules, :buy, marks, Terms { shares: 250, limit: 50 }, split(1, 2))
    == open(100, 100, Leftover { whole: 25, denominator: 2 })
  expect of(:buy, 100, 50, cash(1), marks) == open(100, 49)
}

test "a mark never overrides the table's cancel" {
  cancel = BySide { buy: :cancel, sell: :cancel }
  rules = AdjustmentTable { ..example_table(), cash_dividend: cancel, split: cancel }
  expect outcome(
    rules,
    :buy,
    both_marks,
    Terms { shares: 1, limit: 50 },
    each(cash(1), split(2, 1)),
  ) == :cancelled(:by_table)
}

// Returns the new stop and limit of a waiting order, or why it's cancelled.
fn of_waiting(
  side: Side,
  stop: Price,
  limit: Price,
  action: Action,
  marks: Marks = Marks {},
) -> Text {
  rules = AdjustmentTable {
    ..example_table(),
    reverse_split: BySide { buy: :cancel, sell: :adjust },
  }

  match outcome(rules, side, marks, Terms { shares: 100, limit, stop }, action) {
    :open(now, _) =>
      "{orders.money_text(now.stop else panic("it waits"))} {orders.money_text(now.limit)}"
    :cancelled(reason) => reason.name
  }
}

test "a waiting order takes the other side's treatment" {
  expect of_waiting(:sell, 18, 17, cash(0.125)) == "17.87 16.88"
  expect of_waiting(:buy, 22, 23, cash(0.125)) == "22.00 23.00"
  expect of_waiting(:sell, 18, 17, split(1, 2)) == "by_table"
  expect of_waiting(:buy, 22, 23, split(1, 2)) == "44.00 46.00"
  expect of_waiting(:sell, 18, 17, cash(0.125), both_marks) == "18.00 17.00"
}

test "a stop is rounded away from the market, even past its limit" {
  expect of_waiting(:sell, 50, 50, split(3, 1)) == "16.66 16.67"
  expect of_waiting(:buy, 50, 50, split(3, 1)) == "16.67 16.66"
  expect of_waiting(:sell, 50, 50, split(3, 1), both_marks) == "16.66 16.67"
}

test "an order whose stop can't be a price is cancelled" {
  special = Action { ..cash(1), kind: :special_dividend }
  expect of_waiting(each(Side.all), 1, 5, special) == "no_stop"
  expect of_waiting(:sell, 0.0001, 5, split(2, 1)) == "no_stop"
  expect of_waiting(:buy, 0.0001, 5, split(2, 1)) == "0.0001 2.50"
  expect of_waiting(:buy, 90_000_000_000, 5, split(1, 2)) == "stop_too_large"
  expect of_waiting(:buy, 1, 1, special) == "no_price"
}
