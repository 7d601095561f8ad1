import ./samples { cash, dates, order, split }

// Compares on the night of the 12th. The night before had `known`, and tonight revises them by
// `news`.
fn reported(news: [(Code, Action?)], known: [(Code, Action?)] = []) -> LateSplits {
  find(by_id(known, 1), by_id(known + news, 2), dates(11, 12).opens)
}

fn by_id(rows: [(Code, Action?)], revision: Int) -> Map<Code, Announcement> {
  Map.of(rows, ((id, action)) => (id, Announcement { revision, action }))
}

// The order is entered on the 8th.
fn LateSplits.named(self, at: Str = "15:00:00") -> Text {
  @first_since(order("b", :buy, 100, 50, at)).map(first => "{first.cause.id}") else "none"
}

test "only a change in the symbol's own shares is missed" {
  expect reported([("a", split(2, 1))]).named() == "a"
  expect reported([("a", split(1, 2))]).named() == "a"
  expect reported([("a", Action { ..split(21, 20), kind: :stock_dividend })]).named() == "a"
  expect reported([("a", Action { ..split(2, 1), symbol: "BOLT" })]).named() == "none"
  expect reported([("a", cash(1))]).named() == "none"
  expect reported([("a", Action { ..cash(1), kind: :special_dividend })]).named() == "none"
  expect reported([("a", none)]).named() == "none"
}

test "the earliest after the order's entry is named, by ex-date and then by id" {
  late = reported([
    ("a", split(2, 1, ex_day: 12)),
    ("c9", split(2, 1)),
    ("c10", split(3, 1)),
    ("d", split(2, 1)),
    ("b", split(2, 1, ex_day: 8)),
  ])
  expect late.named() == "c10"
}

test "an order from the first instant of the ex-date hasn't missed it" {
  var late = reported([("a", split(2, 1, ex_day: 8))])
  late.opened.offset = -300
  expect late.named(at: "04:59:59.999999999") == "a"
  expect late.named(at: "05:00:00") == "none"
}

test "a split that stands on both nights isn't late, whatever its ids" {
  repeat = Action { ..split(200, 100), kind: :stock_dividend }
  known: [(Code, Action?)] = [("a", split(2, 1))]
  expect reported([("a", repeat)], known).named() == "none"
  expect reported([("b", repeat)], known).named() == "none"
  expect reported([("a", none), ("b", repeat)], known).named() == "none"
  expect reported([("a", none)], [("a", split(2, 1)), ("b", repeat)]).named() == "none"
}

test "a split that has gone is late under each id that had it" {
  other: Action? = each(
    split(3, 1),
    split(2, 1, ex_day: 13),
    Action { ..split(2, 1), symbol: "BOLT" },
    cash(1),
    none,
  )
  late = reported([("b", none), ("a", other)], [("b", split(4, 2)), ("a", split(2, 1))])
  expect late.named() == "a" and late.ids == Set.of(["a", "b"])
}

test "a split that has gone goes by the ex-date that it had" {
  known: [(Code, Action?)] = [
    ("a", split(2, 1, ex_day: 12)),
    ("b", split(2, 1)),
    ("c", split(2, 1, ex_day: 13)),
  ]
  expect reported([("a", none), ("b", split(2, 1, ex_day: 20))], known).named() == "b"
  expect reported([("c", none)], known).ids.is_empty()
}
