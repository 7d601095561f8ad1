import ./samples { cash, dates, order, split }

// The night after the day that `closed`, when the night before ended with `last_night`.
pub fn news_since(last_night: Register, tonight: Register, closed: Int) -> LateNews {
  previous = Night {
    dates: dates(closed - 1, closed),
    follows: none,
    edition: 1,
    read_until: none,
    register: last_night,
    due: [],
    too_late: [],
    book: [],
    retractions: [],
  }

  find(previous, tonight, dates(closed, closed + 1))
}

// The night of the 11th had heard `earlier`, and that of the 12th revises it by `news`.
fn hear(news: [(Code, Action?)], earlier: [(Code, Action?)] = []) -> LateNews {
  news_since(register_with(earlier, 1), register_with(earlier + news, 2), closed: 12)
}

fn register_with(rows: [(Code, Action?)], revision: Int) -> Register {
  Register { latest: Map.of(rows, ((id, action)) => (id, Announcement { revision, action })) }
}

// The order is entered on the 8th.
fn LateNews.named(self, at: Str = "15:00:00") -> Text {
  @first_split_since(order("b", :buy, 100, 50, at)).map(first => "{first.cause.id}") else "none"
}

fn LateNews.split_ids(self) -> Set<Code> {
  Set.of(@splits_by_symbol.values().flat_map(splits => splits.map(each => each.cause.id)))
}

test "only a change in the symbol's own shares is missed" {
  expect hear([("a", split(2, 1))]).named() == "a"
  expect hear([("a", split(1, 2))]).named() == "a"
  expect hear([("a", Action { ..split(21, 20), kind: :stock_dividend })]).named() == "a"
  expect hear([("a", Action { ..split(2, 1), symbol: "BOLT" })]).named() == "none"
  expect hear([("a", cash(1))]).named() == "none"
  expect hear([("a", Action { ..cash(1), kind: :special_dividend })]).named() == "none"
  expect hear([("a", none)]).named() == "none"
}

test "the earliest after the order's entry is named, by ex-date and then by id" {
  late = hear([
    ("a", split(2, 1, ex_day: 12)),
    ("c9", split(2, 1)),
    ("c10", split(3, 1)),
    ("d", split(2, 1)),
    ("b", split(2, 1, ex_day: 8)),
  ])
  expect late.named() == "c10"
}

test "an order from the first instant of the ex-date hasn't missed it" {
  var late = hear([("a", split(2, 1, ex_day: 8))])
  late.opened = Opening { ..dates(11, 12).opens, offset: -300 }
  expect late.named(at: "04:59:59.999999999") == "a"
  expect late.named(at: "05:00:00") == "none"
}

test "a split that stands on both nights isn't late, whatever its ids" {
  repeat = Action { ..split(200, 100), kind: :stock_dividend }
  earlier: [(Code, Action?)] = [("a", split(2, 1))]
  expect hear([("a", repeat)], earlier).named() == "none"
  expect hear([("b", repeat)], earlier).named() == "none"
  expect hear([("a", none), ("b", repeat)], earlier).named() == "none"
  expect hear([("a", none)], [("a", split(2, 1)), ("b", repeat)]).named() == "none"
}

test "a split that has gone is late under each id that had it" {
  other: Action? = each(
    split(3, 1),
    split(2, 1, ex_day: 13),
    Action { ..split(2, 1), symbol: "BOLT" },
    cash(1),
    none,
  )
  late = hear([("b", none), ("a", other)], [("b", split(4, 2)), ("a", split(2, 1))])
  expect late.named() == "a" and late.split_ids() == Set.of(["a", "b"])
}

test "a split that has gone goes by the ex-date that it had" {
  earlier: [(Code, Action?)] = [
    ("a", split(2, 1, ex_day: 12)),
    ("b", split(2, 1)),
    ("c", split(2, 1, ex_day: 13)),
  ]
  expect hear([("a", none), ("b", split(2, 1, ex_day: 20))], earlier).named() == "b"
  expect hear([("c", none)], earlier).split_ids().is_empty()
}
