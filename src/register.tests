import ./late_news { news_since }
import ./samples { cash, dates, split }

fn Register.hear(edit self, id: Str, revision: Int, action: Action?) {
  @record(id, Announcement { revision, action })
}

fn Register.due_ids(edit self, closed: Int, opens: Int) -> Text {
  @take_due(dates(closed, opens)).map(due => "{due.id}").join(" ")
}

test "an announcement waits for its ex-date, even one on a day off, and is due once" {
  var register = Register {}
  register.hear("saturday", 1, cash(1, ex_day: 9))
  register.hear("tuesday", 1, cash(1, ex_day: 12))
  expect register.due_ids(7, 8) == ""
  expect register.due_ids(8, 11) == "saturday"
  register.hear("saturday", 1, cash(1, ex_day: 9))
  expect register.due_ids(11, 12) == "tuesday"
  expect register.due_ids(12, 13) == ""
}

test "announcements go by ex-date, then cash before shares, then by id" {
  var register = Register {}
  register.hear("a", 1, split(2, 1))
  register.hear("c", 1, cash(1))
  register.hear("b", 1, cash(2))
  register.hear("d", 1, split(2, 1, ex_day: 10))
  expect register.due_ids(8, 11) == "d b c a"
}

test "the highest revision wins, and one number has one meaning" {
  var register = Register {}
  register.hear("a", 2, cash(2))
  register.hear("a", 1, cash(1))
  register.hear("b", 1, cash(1))
  register.hear("b", 2, none)
  expect register.hear("a", 2, cash(3)) fails Refusal { .. }
  expect register.hear("a", 1, cash(1, ex_day: 29)) fails Refusal { .. }
  expect register.take_due(dates(8, 11)) == [Due { id: "a", revision: 2, action: cash(2) }]
}

test "moving the ex-date of an applied announcement doesn't apply it again" {
  var register = Register {}
  register.hear("a", 1, cash(1))
  expect register.due_ids(8, 11) == "a"
  before = copy register
  register.hear("a", 2, cash(1, ex_day: 12))
  expect register.due_ids(11, 12) == ""
  expect news_since(before, register, closed: 11).reported == ["a"]
}

test "only news that the book can't follow is too late" {
  var register = Register {}
  for id in ["same-terms", "withdrawn"] { register.hear(id, 1, cash(1)) }
  for id in ["moved-back", "called-off"] { register.hear(id, 1, cash(1, ex_day: 20)) }
  _ = register.due_ids(8, 11)
  before = copy register
  register.hear("same-terms", 2, cash(1))
  register.hear("withdrawn", 2, none)
  register.hear("moved-back", 2, cash(1))
  register.hear("called-off", 2, none)
  register.hear("missed", 1, cash(1))
  expect news_since(before, register, closed: 11).reported == ["withdrawn", "moved-back", "missed"]
  expect register.due_ids(11, 20) == ""
}
