// Marks, expiry dates and stops.
import server/scenarios { run_command }
import ../main {
  carry, failed, first_monday, friday, friday_again, monday, notices_of, one_order, one_stop,
  opened, opening_book, refused, stop_book, tuesday, wednesday, with_tool, write_announcements,
  write_day,
}

test "marks combine, and last across nights" with scenarios {
  with_tool(() => {
    write_day(
      """
        1,ALFA,ACME,buy,25,12,2027-01-08T15:01:00Z,yes,yes
        2,ALFA,ACME,buy,25,12,2027-01-08T15:02:00Z,yes,no
        3,ALFA,ACME,buy,25,12,2027-01-08T15:03:00Z,,yes
        4,ALFA,ACME,buy,25,12,2027-01-08T15:04:00Z,no,
        """,
      instructions: "do_not_increase,do_not_reduce",
    )
    carry(friday)
    write_day(
      announcements: "D,1,cash_dividend,ACME,2027-01-12,1,,\nS,1,split,ACME,2027-01-12,,2,1"
    )
    carry(monday)
    expect opening_book("2027-01-11")
      == "ACME,buy,6.00,25,1,ALFA,2027-01-08T15:01:00Z\n"
        + "ACME,buy,6.00,50,3,ALFA,2027-01-08T15:03:00Z\n"
        + "ACME,buy,5.50,25,2,ALFA,2027-01-08T15:02:00Z\n"
        + "ACME,buy,5.50,50,4,ALFA,2027-01-08T15:04:00Z\n"
  })
}

test "an order trades through its expiry date, and the next night removes what's left"
    with scenarios {
  with_tool(() => {
    write_day("{one_order},2027-01-11", instructions: "expires")
    carry(friday)
    expect opening_book("2027-01-08") == "ACME,buy,12.00,25,b1,ALFA,2027-01-08T15:01:00Z\n"

    write_day(
      fills: "f1,b1,5,2027-01-11T16:00:00Z",
      announcements: "S,1,split,ACME,2027-01-12,,2,1",
    )
    expect run_command(monday) == opened(
      "2027-01-12, edition 1: 1 announcement applied, 0 orders open, 0 adjusted, 0 cancelled, 1 expired"
    )

    expect opening_book("2027-01-11") == ""
    expect notices_of("ALFA", "2027-01-11")
      == "2027-01-12,1,b1,ACME,buy,expired,,,,20,12.00,,,,,,\n"

    write_day(fills: "f2,b1,5,2027-01-12T16:00:00Z")
    expect run_command(tuesday) == refused("fill f2 is for order b1, which wasn't open")
    write_day(cancellations: "b1,2027-01-12T15:00:00Z")
    carry(tuesday)
    expect notices_of("ALFA", "2027-01-12") is none
  })
}

// In UTC, the first of these opens on the 10th and the second on the 12th.
test "expiry goes by the exchange's date, however far off it is" with scenarios {
  with_tool(() => {
    write_day(
      """
        1,ALFA,ACME,buy,25,12,2027-01-08T15:01:00Z,2027-01-10
        2,ALFA,ACME,buy,25,12,2027-01-08T15:01:00Z,2027-01-11
        3,ALFA,ACME,buy,25,12,2027-01-08T15:01:00Z,9999-12-31
        4,ALFA,ACME,buy,25,12,2027-01-08T15:01:00Z,0001-01-01
        """,
      instructions: "expires",
    )
    carry(friday.replace("09:30:00-05:00", each("09:30:00+11:00", "20:00:00-05:00")))
    expect notices_of("ALFA", "2027-01-08")
      == "2027-01-11,1,1,ACME,buy,expired,,,,25,12.00,,,,,,\n"
        + "2027-01-11,1,4,ACME,buy,expired,,,,25,12.00,,,,,,\n"
  })
}

test "orders expire over a long weekend, and fewer do if it's cut short" with scenarios {
  with_tool(() => {
    write_day(
      """
        1,ALFA,CORE,buy,100,20.00,2027-01-15T10:01:00-05:00,,2027-01-16
        2,ALFA,CORE,buy,100,20.00,2027-01-15T10:02:00-05:00,yes,2027-01-18
        3,ALFA,CORE,buy,100,20.00,2027-01-15T10:03:00-05:00,yes,2027-01-19
        4,BRAVO,DYNE,buy,100,0.80,2027-01-15T10:04:00-05:00,yes,
        5,BRAVO,CORE,buy,100,20.00,2027-01-15T10:05:00-05:00,,2027-01-15
        """,
      fills: "F1,5,100,2027-01-15T11:00:00-05:00",
      announcements: """
        D1,1,cash_dividend,CORE,2027-01-18,0.50,,
        D2,1,special_dividend,CORE,2027-01-19,1.00,,
        R1,1,reverse_split,DYNE,2027-01-18,,1,10
        """,
      instructions: "do_not_reduce,expires",
    )
    night = "book in --table table --first --day 2027-01-15 --now 2027-01-16T12:00:00-05:00"
    expect run_command("{night} --opens 2027-01-19T09:30:00-05:00") == opened(
      "2027-01-19, edition 1: 3 announcements applied, 1 order open, 1 adjusted, 1 cancelled, 2 expired"
    )

    expect run_command("{night} --opens 2027-01-18T09:30:00-05:00") == opened(
      "2027-01-18, edition 2: 2 announcements applied, 2 orders open, 0 adjusted, 1 cancelled, 1 expired"
    )
  })
}

test "the stop book is written even if nothing waits" with scenarios {
  with_tool(() => {
    write_day(one_order)
    carry(friday)
    expect stop_book("2027-01-08") == ""
  })
}

test "a waiting order's notices give its stops" with scenarios {
  with_tool(() => {
    write_day(
      """
        1,ALFA,ACME,sell,100,44,2027-01-08T15:01:00Z,45,2027-01-07
        2,ALFA,ACME,sell,100,44,2027-01-08T15:02:00Z,45,
        3,ALFA,ACME,buy,100,44,2027-01-08T15:03:00Z,10,
        """,
      announcements: "D,1,special_dividend,ACME,2027-01-11,10,,",
      instructions: "stop,expires",
      triggers: "",
    )
    expect run_command(friday) == opened(
      "2027-01-11, edition 1: 1 announcement applied, 1 order open, 1 adjusted, 1 cancelled, 1 waiting, 1 expired"
    )

    expect opening_book("2027-01-08") == ""
    expect stop_book("2027-01-08") == "ACME,sell,35.00,34.00,100,2,ALFA,2027-01-08T15:02:00Z\n"
    expect notices_of("ALFA", "2027-01-08")
      == "2027-01-11,1,1,ACME,sell,expired,,,,100,44.00,,,,,45.00,\n"
        + "2027-01-11,1,2,ACME,sell,adjusted,D,1,special_dividend,100,44.00,100,34.00,0,,45.00,35.00\n"
        + "2027-01-11,1,3,ACME,buy,cancelled,D,1,special_dividend,100,44.00,,,,"
        + "the adjusted stop is below the lowest price,10.00,\n"

    write_announcements("D,2,withdrawn,,,,,")
    carry(friday_again)
    expect notices_of("ALFA", "2027-01-08")
      == "2027-01-11,2,1,ACME,sell,expired,,,,100,44.00,,,,,45.00,\n"
        + "2027-01-11,2,2,ACME,sell,restored,,,,,,100,44.00,,,,45.00\n"
        + "2027-01-11,2,3,ACME,buy,restored,,,,,,100,44.00,,,,10.00\n"
  })
}

// Order s1 waits, and b1 is an ordinary one.
fn carry_a_stop() {
  write_day("{one_stop}\n{one_order},", instructions: "stop", triggers: "")
  carry(friday)
}

test "a triggered order lines up by its entry, and meets the night as an ordinary one"
    with scenarios {
  with_tool(() => {
    carry_a_stop()
    write_day(
      "s2,ALFA,ACME,sell,5,44,2027-01-11T15:00:00Z",
      announcements: "D,1,cash_dividend,ACME,2027-01-12,1,,",
      triggers: "s1,2027-01-11T16:00:00Z",
    )
    carry(monday)
    expect stop_book("2027-01-11") == ""
    expect opening_book("2027-01-11")
      == "ACME,buy,11.00,25,b1,ALFA,2027-01-08T15:01:00Z\n"
        + "ACME,sell,44.00,100,s1,ALFA,2027-01-08T15:01:00Z\n"
        + "ACME,sell,44.00,5,s2,ALFA,2027-01-11T15:00:00Z\n"

    // Nothing waits now, but a file that's left over is still read.
    write_day(triggers: "s1,2027-01-11T16:00:00Z")
    expect run_command(tuesday) == refused(
      "a row is timed 2027-01-11T16:00:00Z, but earlier nights have read up to 2027-01-11T16:00:00Z"
    )

    write_day()
    carry(tuesday)
  })
}

test "the triggers are needed on a day with a stop, even one that's gone by the close"
    with scenarios {
  with_tool(() => {
    missing = failed(3, `"in/triggers.csv": no such file or folder`)
    write_day(one_stop, cancellations: "s1,2027-01-08T17:00:00Z", instructions: "stop")
    expect run_command(friday) == missing

    carry_a_stop()
    write_day(cancellations: "s1,2027-01-08T17:00:00Z")
    expect run_command(monday) == missing
  })
}

test "a stop that the night before removed isn't waiting" with scenarios {
  with_tool(() => {
    write_day(
      "{one_stop},{each("", "2027-01-08")}",
      announcements: "R,1,reverse_split,ACME,2027-01-11,,1,10",
      instructions: "stop,expires",
      triggers: "",
    )
    carry(friday)
    write_day(triggers: "s1,2027-01-11T16:00:00Z")
    expect run_command(monday) == refused("order s1 is triggered, but wasn't waiting")
    write_day()
    carry(monday)
  })
}

// Each has a day's triggers, its fills and the message. Order s2 is entered at 15:00.
const stray_triggers: [(Str, Str, Str)] = [
  ("s1,2027-01-11T16:00:00Z\ns1,2027-01-11T17:00:00Z", "", "order s1 is triggered twice"),
  ("b1,2027-01-11T16:00:00Z", "", "order b1 is triggered, but wasn't waiting"),
  ("x,2027-01-11T16:00:00Z", "", "order x is triggered, but wasn't waiting"),
  ("s2,2027-01-11T14:59:59Z", "", "order s2 is triggered before it was entered"),
  (
    "s1,2027-01-11T04:59:59Z",
    "",
    "a row is timed 2027-01-11T04:59:59Z, which belongs to a day before 2027-01-11",
  ),
  (
    "s1,2027-01-12T05:00:00Z",
    "",
    "a row is timed 2027-01-12T05:00:00Z, which belongs to 2027-01-12 or later",
  ),
  (
    "s2,2027-01-11T15:00:00Z",
    "f1,s1,1,2027-01-11T16:00:00Z",
    "fill f1 is for order s1, which hadn't been triggered",
  ),
  (
    "s1,2027-01-11T16:00:00.000000001Z",
    "f1,s1,1,2027-01-11T16:00:00Z",
    "fill f1 is for order s1, which hadn't been triggered",
  ),
]

test "a stray trigger is refused, and so is a fill that comes before its trigger" with scenarios {
  with_tool(() => {
    carry_a_stop()
    for (triggers, fills, message) in stray_triggers {
      write_day(
        "s2,ALFA,ACME,sell,5,44,2027-01-11T15:00:00Z,45",
        fills,
        instructions: "stop",
        triggers: triggers,
      )
      expect run_command(monday) == refused(message)
    }
  })
}

test "a week of orders with every kind of instruction" with scenarios {
  with_tool(() => {
    write_day(
      """
        1,ALFA,ACME,sell,100,44.00,2027-01-11T10:01:00-05:00,45.50,,,
        2,ALFA,ACME,buy,100,56.00,2027-01-11T10:02:00-05:00,55.00,,no,no
        3,BRAVO,ACME,buy,100,50.00,2027-01-11T10:03:00-05:00,,,,yes
        4,BRAVO,ACME,buy,100,49.00,2027-01-11T10:04:00-05:00,,2027-01-11,,
        5,ALFA,BOLT,sell,100,17.00,2027-01-11T10:05:00-05:00,18.00,,,
        6,ALFA,BOLT,buy,100,23.00,2027-01-11T10:06:00-05:00,22.00,,,
        7,BRAVO,BOLT,buy,100,19.00,2027-01-11T10:07:00-05:00,,2027-01-12,yes,
        8,BRAVO,BOLT,sell,100,19.50,2027-01-11T10:08:00-05:00,19.75,,,
        """,
      fills: "F1,8,40,2027-01-11T14:00:00-05:00",
      announcements: """
        S1,1,split,ACME,2027-01-12,,3,1
        D1,1,cash_dividend,BOLT,2027-01-12,0.125,,
        """,
      instructions: "stop,expires,do_not_reduce,do_not_increase",
      triggers: "8,2027-01-11T13:59:00-05:00",
    )
    expect run_command(first_monday) == opened(
      "2027-01-12, edition 1: 2 announcements applied, 7 orders open, 4 adjusted, 0 cancelled, 4 waiting, 1 expired"
    )

    expect stop_book("2027-01-11")
      == "ACME,buy,18.34,18.66,300,2,ALFA,2027-01-11T15:02:00Z\n"
        + "ACME,sell,15.16,14.67,300,1,ALFA,2027-01-11T15:01:00Z\n"
        + "BOLT,buy,22.00,23.00,100,6,ALFA,2027-01-11T15:06:00Z\n"
        + "BOLT,sell,17.87,16.88,100,5,ALFA,2027-01-11T15:05:00Z\n"
    expect opening_book("2027-01-11")
      == "ACME,buy,16.66,100,3,BRAVO,2027-01-11T15:03:00Z\n"
        + "BOLT,buy,19.00,100,7,BRAVO,2027-01-11T15:07:00Z\n"
        + "BOLT,sell,19.50,60,8,BRAVO,2027-01-11T15:08:00Z\n"

    cancellation = "4,2027-01-12T09:45:00-05:00"
    dividend = "D2,1,special_dividend,BOLT,2027-01-13,17.00,,"
    write_day("", "", cancellation, dividend)
    expect run_command(tuesday) == failed(3, `"in/triggers.csv": no such file or folder`)

    fill = "F2,1,300,2027-01-12T10:00:00-05:00"
    write_day("", fill, cancellation, dividend, triggers: "1,2027-01-12T10:01:00-05:00")
    expect run_command(tuesday) == refused("fill F2 is for order 1, which hadn't been triggered")

    write_day("", fill, cancellation, dividend, triggers: "1,2027-01-12T10:00:00-05:00")
    expect run_command(tuesday) == opened(
      "2027-01-13, edition 1: 1 announcement applied, 4 orders open, 2 adjusted, 1 cancelled, 2 waiting, 1 expired"
    )

    write_day(triggers: "8,2027-01-13T10:00:00-05:00")
    expect run_command(wednesday) == refused("order 8 is triggered, but wasn't waiting")
  })
}
