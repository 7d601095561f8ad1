// The day's orders, fills and cancellations, and which night each belongs to.
import server/scenarios { run_command }
import ../main {
  carry, first_monday, friday, friday_again, friday_orders, monday, monday_news, monday_orders,
  notices_of, one_order, opened, opening_book, refused, tuesday, wednesday, with_tool, write_day,
}

test "what's left of an order is carried on, ahead of newer ones" with scenarios {
  with_tool(() => {
    write_day(friday_orders, "f1,b1,5,2027-01-08T16:00:00Z", "b2,2027-01-08T17:00:00Z")
    carry(friday)
    write_day("a1,ALFA,ACME,buy,7,12,2027-01-11T15:00:00Z", "f1,b1,1,2027-01-11T16:00:00Z")
    for _ in 0..2 {  // The second run mustn't count the fill again.
      carry(monday)
      expect opening_book("2027-01-11")
        == "ACME,buy,12.00,19,b1,ALFA,2027-01-08T15:01:00Z\n"
          + "ACME,buy,12.00,7,a1,ALFA,2027-01-11T15:00:00Z\n"
          + "ACME,sell,12.50,10,s1,BRAVO,2027-01-08T15:00:00Z\n"
    }
  })
}

test "a fill isn't taken from an order that was entered after it" with scenarios {
  with_tool(() => {
    write_day(one_order, fills: "f1,b1,5,2027-01-08T15:00:00Z")
    expect run_command(friday) == refused("fill f1 is timed before order b1 was entered")
  })
}

test "another day's files are refused" with scenarios {
  with_tool(() => {
    write_day(friday_orders, "f1,b1,5,2027-01-11T00:00:00-05:00")
    expect run_command(friday)
      == refused("a row is timed 2027-01-11T05:00:00Z, which belongs to 2027-01-11 or later")
    write_day(friday_orders, "f1,b1,5,2027-01-08T16:00:00Z")
    carry(friday)
    write_day(fills: "f1,b1,5,2027-01-08T16:00:00Z")
    expect run_command(monday) == refused(
      "a row is timed 2027-01-08T16:00:00Z, but earlier nights have read up to 2027-01-08T16:00:00Z"
    )
  })
}

test "an order or a fill from before an ex-date can't join the book after that night"
    with scenarios {
  with_tool(() => {
    write_day()
    carry(friday)
    write_day(
      "b1,ALFA,ACME,buy,100,50,2027-01-11T10:00:00-05:00",
      announcements: "S,1,split,ACME,2027-01-12,,2,1",
    )
    carry(monday)
    for late in ["2027-01-11T20:59:00Z", "2027-01-12T04:59:59.999999999Z"] {
      for (orders, fills) in [("b2,ALFA,ACME,buy,100,50,{late}", ""), ("", "f1,b1,100,{late}")] {
        write_day(orders, fills)
        expect run_command(tuesday)
          == refused("a row is timed {late}, which belongs to a day before 2027-01-12")
      }
    }

    write_day("b2,ALFA,ACME,buy,100,25,2027-01-12T00:00:00-05:00")
    carry(tuesday)
    expect opening_book("2027-01-12")
      == "ACME,buy,25.00,200,b1,ALFA,2027-01-11T15:00:00Z\n"
        + "ACME,buy,25.00,100,b2,ALFA,2027-01-12T05:00:00Z\n"
  })
}

test "only a first night takes old orders, even if no night has read a row" with scenarios {
  with_tool(() => {
    write_day()
    carry(friday)
    write_day("b1,ALFA,ACME,buy,25,12,2026-06-01T15:00:00Z")
    expect run_command(monday)
      == refused("a row is timed 2026-06-01T15:00:00Z, which belongs to a day before 2027-01-11")
    carry(friday_again)
  })
}

// Monday's night splits order 1, cancels order 2 and takes two dividends off order 3.
fn carry_first_monday() {
  write_day(monday_orders, announcements: "{monday_news}\nS2,2,withdrawn,,,,,")
  carry(first_monday)
}

test "a cancellation may come a day late, or for an order that the night cancelled" with scenarios {
  with_tool(() => {
    carry_first_monday()
    write_day(cancellations: "3,2027-01-11T20:00:00-05:00\n2,2027-01-12T08:00:00-05:00")
    expect run_command(tuesday) == opened(
      "2027-01-13, edition 1: 0 announcements applied, 1 order open, 0 adjusted, 0 cancelled"
    )

    expect opening_book("2027-01-12") == "ACME,sell,25.00,200,1,ALFA,2027-01-11T15:00:00Z\n"
    for broker in ["ALFA", "BRAVO"] { expect notices_of(broker, "2027-01-12") is none }
  })
}

// Each has a day's fills, its cancellations and the message.
const stray_rows: [(Str, Str, Str)] = [
  ("", "99,2027-01-12T08:00:00-05:00", "order 99 is cancelled, but wasn't open"),
  ("", "2,2027-01-11T10:00:59-05:00", "order 2 is cancelled before it was entered"),
  ("", "3,2027-01-11T10:01:59-05:00", "order 3 is cancelled before it was entered"),
  (
    "",
    "3,2027-01-13T00:00:00-05:00",
    "a row is timed 2027-01-13T05:00:00Z, which belongs to 2027-01-13 or later",
  ),
  ("F1,2,50,2027-01-12T10:00:00-05:00", "", "fill F1 is for order 2, which wasn't open"),
  (
    "F1,1,50,2027-01-11T20:00:00-05:00",
    "",
    "a row is timed 2027-01-12T01:00:00Z, which belongs to a day before 2027-01-12",
  ),
]

test "any other stray cancellation or fill is refused" with scenarios {
  with_tool(() => {
    carry_first_monday()
    for (fills, cancellations, message) in stray_rows {
      write_day("", fills, cancellations)
      expect run_command(tuesday) == refused(message)
    }
  })
}

test "a cancellation may be days late, but only the last night's own are passed over"
    with scenarios {
  with_tool(() => {
    write_day(
      "{friday_orders}\nx1,ALFA,XYZ,buy,1,12,2027-01-08T15:03:00Z",
      cancellations: "b2,2027-01-08T17:00:00Z",
      announcements: "R,1,reverse_split,XYZ,2027-01-11,,1,10",
    )
    carry(friday)
    write_day(cancellations: "b2,2027-01-11T15:00:00Z")
    expect run_command(monday) == refused("order b2 is cancelled, but wasn't open")
    write_day()
    carry(monday)
    write_day(cancellations: "x1,2027-01-12T15:00:00Z")
    expect run_command(tuesday) == refused("order x1 is cancelled, but wasn't open")
    write_day(cancellations: "b1,2027-01-08T15:01:00Z")
    carry(tuesday)
    expect opening_book("2027-01-12") == "ACME,sell,12.50,10,s1,BRAVO,2027-01-08T15:00:00Z\n"

    // That old row doesn't set back how far the nights have read.
    write_day(fills: "f1,s1,5,2027-01-08T16:00:00Z")
    expect run_command(wednesday) == refused(
      "a row is timed 2027-01-08T16:00:00Z, but earlier nights have read up to 2027-01-08T17:00:00Z"
    )
  })
}

test "a cancellation of an old order doesn't take a later one with the same id" with scenarios {
  with_tool(() => {
    write_day(one_order, announcements: "R,1,reverse_split,ACME,2027-01-11,,1,10")
    carry(friday)
    new_order = "b1,ALFA,ACME,buy,2,120,2027-01-11T15:00:00Z"
    write_day(new_order, cancellations: "b1,2027-01-11T13:00:00Z")
    carry(monday)
    expect opening_book("2027-01-11") == "ACME,buy,120.00,2,b1,ALFA,2027-01-11T15:00:00Z\n"

    // From the instant of its entry, the id is the new order's.
    write_day(new_order, cancellations: "b1,2027-01-11T15:00:00Z")
    carry("{monday} --now 2027-01-12T07:00:00-05:00")
    expect opening_book("2027-01-11") == ""
  })
}

test "a cancellation from before a new order's entry needs an old order to be for" with scenarios {
  with_tool(() => {
    write_day(one_order, fills: "f1,b1,25,2027-01-08T16:00:00Z")
    carry(friday)
    write_day(
      "b1,ALFA,ACME,buy,2,120,2027-01-11T15:00:00Z",
      cancellations: "b1,2027-01-11T13:00:00Z",
    )
    expect run_command(monday) == refused("order b1 is cancelled before it was entered")
  })
}
