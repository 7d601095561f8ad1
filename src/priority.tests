import ./samples { order }

fn ids_in_line(take book: List<Order>) -> Text {
  line_up(edit book)
  book.map(each => "{each.id}").join(" ")
}

test "buyers come before sellers, each with the best limit first" {
  expect ids_in_line([
    order("high-sell", :sell, 1, 12),
    order("low-buy", :buy, 1, 9),
    order("high-buy", :buy, 1, 99),
    order("low-sell", :sell, 1, 11),
    Order { ..order("abc", :sell, 1, 50), symbol: "ABC" },
  ]) == "abc high-buy low-buy low-sell high-sell"
}

test "at one price, a nanosecond decides, and a tie keeps its order" {
  expect ids_in_line([
    order("z", :buy, 1, 10, "15:00:00.000000002"),
    order("a", :buy, 1, 10, "15:00:00.000000002"),
    order("first", :buy, 1, 10, "15:00:00.000000001"),
  ]) == "first z a"
}
