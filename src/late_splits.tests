import ./announcements { Action, Announcement }
import ./samples { cash, dates, order, split }

// Each of `news` is the first revision under its id, and all are reported on the night of the 12th.
fn reported(news: [(Code, Action?)], applied: [Code] = []) -> LateSplits {
  register = Register {
    latest: Map.of(news, ((id, action)) => (id, Announcement { revision: 1, action })),
    applied: Set.of(applied),
  }

  find(register, register.latest.keys(), dates(11, 12).opens)
}

// The order is entered on the 8th.
fn LateSplits.named(self, at: Str = "15:00:00") -> Text {
  @first_missed_by(order("b", :buy, 100, 50, at)).map(cause => "{cause.id}") else "none"
}

test "only a change in the symbol's own shares is missed" {
  expect reported([("a", split(2, 1))]).named() == "a"
  expect reported([("a", split(1, 2))]).named() == "a"
  expect reported([("a", Action { ..split(21, 20), kind: :stock_dividend })]).named() == "a"
  expect reported([("a", Action { ..split(2, 1), symbol: "BOLT" })]).named() == "none"
  expect reported([("a", cash(1))]).named() == "none"
  expect reported([("a", Action { ..cash(1), kind: :special_dividend })]).named() == "none"
  expect reported([("a", none)]).named() == "none"
}

test "the earliest after the order's entry is named, by ex-date and then by id" {
  late = reported([
    ("a", split(2, 1, ex_day: 12)),
    ("c9", split(2, 1)),
    ("c10", split(3, 1)),
    ("d", split(2, 1)),
    ("b", split(2, 1, ex_day: 8)),
  ])
  expect late.named() == "c10"
}

test "an order from the first instant of the ex-date hasn't missed it" {
  var late = reported([("a", split(2, 1, ex_day: 8))])
  late.opened.offset = -300
  expect late.named(at: "04:59:59.999999999") == "a"
  expect late.named(at: "05:00:00") == "none"
}

test "an applied announcement and its repeat aren't missed" {
  expect reported([("a", split(2, 1))], applied: ["a"]).named() == "none"
  repeat = Action { ..split(200, 100), kind: :stock_dividend }
  expect reported([("a", split(2, 1)), ("b", repeat)], applied: ["a"]).named() == "none"

  // What "a" says now is all that counts.
  other: Action? =
    each(split(3, 1), split(2, 1, ex_day: 12), Action { ..split(2, 1), symbol: "BOLT" }, none)
  expect reported([("a", other), ("b", repeat)], applied: ["a"]).named() == "b"
}
