import ./announcements { Action }
import ./samples { cash, example_table, order, split }

fn after(start: Order, actions: [Action]) -> Carried {
  carry(example_table(), start, actions.map(action => Due { id: "a", revision: 1, action }))
}

test "each announcement starts from what the last one left" {
  carried = after(order("b", :buy, 100, 50), [cash(1), split(2, 1)])
  expect carried.at_opening() == order("b", :buy, 200, 24.5)
  expect carried.changes.size == 2
}

test "an announcement that leaves the terms as they were isn't a change" {
  tiny = Action { ..cash(0.001), kind: :special_dividend }
  carried = after(order("s", :sell, 100, 50), [cash(1), tiny])
  expect carried.changes.is_empty() and carried.at_opening() == carried.at_close
}

test "nothing follows a cancellation" {
  carried = after(order("b", :buy, 100, 50), [split(1, 2), split(2, 1)])
  expect carried.at_opening() is none and carried.changes.size == 1
}

test "a seller's limit comes down for a dividend, where the table says so" {
  special = Action { ..cash(1), kind: :special_dividend }
  expect after(order("s", :sell, 100, 50), [cash(1), special]).at_opening()
    == order("s", :sell, 100, 49)
}
