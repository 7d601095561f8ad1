import ./samples { friday_at, order }

fn fill(id: Str, order_id: Str, shares: Shares) -> Fill {
  Fill { id, order: order_id, shares, time: friday_at("16:00:00") }
}

fn cancel(order_id: Str) -> Cancellation {
  Cancellation { order: order_id, time: friday_at("16:00:00") }
}

fn refusal_of(activity: Activity) -> Text {
  _ = close([order("a", :buy, 100, 10)], [], activity) catch e { return e.message }
  "not refused"
}

test "a partly filled order keeps its place, and a spent or cancelled one leaves" {
  activity = Activity {
    orders: [order("c", :sell, 5, 11), order("d", :sell, 7, 11)],
    fills: [fill("1", "a", 30), fill("2", "c", 5), fill("3", "a", 1)],
    cancellations: [cancel("b")],
  }

  expect close([order("a", :buy, 100, 10), order("b", :buy, 1, 10)], [], activity)
    == [order("a", :buy, 69, 10), order("d", :sell, 7, 11)]
}

test "a cancellation may come too late for an order that was filled that day" {
  activity = Activity { fills: [fill("1", "a", 100)], cancellations: [cancel("a")] }
  expect close([order("a", :buy, 100, 10)], [], activity).is_empty()
}

test "an order may be filled or cancelled in the instant that it's entered" {
  activity = Activity {
    orders: [order("a", :buy, 5, 10, "16:00:00"), order("b", :buy, 5, 10, "16:00:00")],
    fills: [fill("1", "a", 2)],
    cancellations: [cancel("b")],
  }

  expect close([], [], activity) == [order("a", :buy, 3, 10, "16:00:00")]
}

test "activity that contradicts the book is refused" {
  expect refusal_of(Activity { orders: [order("a", :sell, 1, 1)] }) == "two orders have the id a"
  expect refusal_of(Activity { fills: [fill("1", "a", 60), fill("2", "a", 41)] })
    == "fill 2 is for 41 shares, but order a has 40 left"
  expect refusal_of(Activity { fills: [fill("1", "a", 1), fill("1", "a", 1)] })
    == "fill 1 is listed twice"
  expect refusal_of(Activity { fills: [fill("1", "b", 1)] })
    == "fill 1 is for order b, which wasn't open"
  expect refusal_of(Activity { cancellations: [cancel("b")] })
    == "order b is cancelled, but wasn't open"
}
