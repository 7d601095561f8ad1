// Announcements that come or change after their ex-date has opened.
import server/scenarios { run_command, write_file }
import ../main {
  below_saved, carry, first_monday, friday, friday_orders, monday, notices_of, one_order, one_sell,
  opened, opening_book, put_off, reported, resumed_at, stop_book, tuesday, wednesday, with_tool,
  write_announcements, write_day,
}
import ../samples { example_table_json }

const too_late = "the announcement came too late to follow"

test "a correction after the ex-date is reported, and adjusts nothing" with scenarios {
  with_tool(() => {
    write_day(friday_orders, announcements: "D,1,cash_dividend,ACME,2027-01-11,0.25,,")
    carry(friday)
    write_day(announcements: "D,2,cash_dividend,ACME,2027-01-12,0.30,,")
    expect run_command(monday) == reported(
      "2027-01-12, edition 1: 0 announcements applied, 3 orders open, 0 adjusted, 0 cancelled",
      "D",
    )

    expect opening_book("2027-01-11") == opening_book("2027-01-08")
  })
}

test "a late split cancels only the orders from before its ex-date, whatever the table says"
    with scenarios {
  with_tool(() => {
    write_file("table", example_table_json.replace("adjust", each("adjust", "keep", "cancel")))
    write_day("""
      1,ALFA,ACME,buy,100,50,2027-01-09T23:59:59.999999999-05:00
      2,ALFA,ACME,buy,100,25,2027-01-10T00:00:00-05:00
      """)
    carry(friday)
    write_day(
      "3,ALFA,ACME,sell,100,26,2027-01-11T10:00:00-05:00",
      announcements: "S,1,split,ACME,2027-01-10,,2,1",
    )
    expect run_command(monday) == reported(
      "2027-01-12, edition 1: 0 announcements applied, 2 orders open, 0 adjusted, 1 cancelled",
      "S",
    )

    expect notices_of("ALFA", "2027-01-11")
      == "2027-01-12,1,1,ACME,buy,cancelled,S,1,split,100,50.00,,,,{too_late},,\n"
  })
}

test "a change of the clocks doesn't move the start of a late split's ex-date" with scenarios {
  with_tool(() => {
    write_day("1,ALFA,ACME,buy,100,50,2027-01-10T23:30:00-05:00")
    carry(friday)
    write_day(
      "2,ALFA,ACME,buy,100,25,2027-01-11T00:30:00-05:00",
      announcements: "S,1,split,ACME,2027-01-11,,2,1",
    )
    expect run_command(monday.replace("-05:00", each("-04:00", "-06:00"))).exit_code == 4
    expect opening_book("2027-01-11") == "ACME,buy,25.00,100,2,ALFA,2027-01-11T05:30:00Z\n"
  })
}

// Monday's night is the book's first. It applies C1, and only reports Y1.
fn start_book_with_a_late_split() {
  write_day(
    """
      1,ALFA,ACME,buy,100,50.00,2027-01-11T10:01:00-05:00,,,,
      2,BRAVO,ACME,sell,100,55.00,2027-01-11T10:02:00-05:00,,,yes,yes
      3,ALFA,ACME,sell,100,44.00,2027-01-11T10:03:00-05:00,45.00,,,
      4,BRAVO,ACME,buy,100,49.00,2027-01-11T10:04:00-05:00,,2027-01-12,,
      5,ALFA,BOLT,buy,100,20.00,2027-01-11T10:05:00-05:00,,,,
      6,BRAVO,CORE,buy,100,30.00,2027-01-11T10:06:00-05:00,,,,
      7,BRAVO,DYNE,buy,200,4.00,2027-01-04T10:07:00-05:00,,,,
      """,
    announcements: "C1,1,split,CORE,2027-01-12,,2,1\nY1,1,split,DYNE,2027-01-06,,2,1",
    instructions: "stop,expires,do_not_reduce,do_not_increase",
    triggers: "",
  )
  expect run_command(first_monday) == reported(
    "2027-01-12, edition 1: 1 announcement applied, 7 orders open, 1 adjusted, 0 cancelled, 1 waiting",
    "Y1",
  )
}

// `cause` has the announcement's id, revision and kind.
fn expect_acme_cancelled(edition: Int, cause: Str) {
  expect notices_of("ALFA", "2027-01-12")
    == "2027-01-13,{edition},1,ACME,buy,cancelled,{cause},60,50.00,,,,{too_late},,\n"
      + "2027-01-13,{edition},3,ACME,sell,cancelled,{cause},100,44.00,,,,{too_late},45.00,\n"
  expect notices_of("BRAVO", "2027-01-12")
    == "2027-01-13,{edition},2,ACME,sell,cancelled,{cause},100,55.00,,,,{too_late},,\n"
      + "2027-01-13,{edition},4,ACME,buy,expired,,,,100,49.00,,,,,,\n"
  expect stop_book("2027-01-12") == ""
}

test "a week of late splits, with their corrections and repeats" with scenarios {
  with_tool(() => {
    start_book_with_a_late_split()
    var news = """
      S1,1,split,ACME,2027-01-12,,2,1
      D1,1,cash_dividend,ACME,2027-01-13,0.10,,
      D2,1,special_dividend,BOLT,2027-01-12,1.00,,
      """
    write_day(
      "8,ALFA,EAST,sell,10,70.00,2027-01-12T11:00:00-05:00",
      "F1,1,40,2027-01-12T09:31:00-05:00",
      announcements: news,
      triggers: "",
    )
    counts = "1 announcement applied, 4 orders open, 0 adjusted, 3 cancelled, 1 expired"
    expect run_command("{tuesday} --now 2027-01-13T07:00:00-05:00")
      == reported("2027-01-13, edition 1: {counts}", "S1, D2")
    expect_acme_cancelled(1, "S1,1,split")

    news += "\nS1,2,withdrawn,,,,,"
    write_announcements(news)
    expect run_command("{tuesday} --now 2027-01-13T07:30:00-05:00") == reported(
      "2027-01-13, edition 2: 1 announcement applied, 7 orders open, 2 adjusted, 0 cancelled, 1 waiting, 1 expired",
      "D2",
    )

    expect notices_of("BRAVO", "2027-01-12")
      == "2027-01-13,2,4,ACME,buy,expired,,,,100,49.00,,,,,,\n"
        + "2027-01-13,2,2,ACME,sell,restored,,,,,,100,55.00,,,,\n"

    write_announcements("""
      {news}
      S1,3,reverse_split,ACME,2027-01-12,,1,2
      A9,1,stock_dividend,ACME,2027-01-12,,105,100
      C2,1,split,CORE,2027-01-12,,4,2
      """)
    expect run_command("{tuesday} --now 2027-01-13T08:00:00-05:00")
      == reported("2027-01-13, edition 3: {counts}", "S1, D2, A9, C2")
    expect_acme_cancelled(3, "A9,1,stock_dividend")
    expect opening_book("2027-01-12")
      == "BOLT,buy,20.00,100,5,ALFA,2027-01-11T15:05:00Z\n"
        + "CORE,buy,15.00,200,6,BRAVO,2027-01-11T15:06:00Z\n"
        + "DYNE,buy,4.00,200,7,BRAVO,2027-01-04T15:07:00Z\n"
        + "EAST,sell,70.00,10,8,ALFA,2027-01-12T16:00:00Z\n"

    news = "S1,3,reverse_split,ACME,2027-01-12,,1,2\nC1,2,split,CORE,2027-01-12,,3,1"
    write_day(cancellations: "1,2027-01-13T09:00:00-05:00", announcements: news)
    expect run_command("{wednesday} --now 2027-01-14T07:00:00-05:00") == reported(
      "2027-01-14, edition 1: 0 announcements applied, 3 orders open, 0 adjusted, 1 cancelled",
      "C1",
    )

    news += "\nB1,1,stock_dividend,BOLT,2027-01-13,,105,100"
    write_announcements(news)
    expect run_command("{wednesday} --now 2027-01-14T10:00:00-05:00")
      == resumed_at("2027-01-14T09:30:00")

    write_day(announcements: news)
    thursday = "book in --table table --day 2027-01-14 --opens 2027-01-15T09:30:00-05:00"
    expect run_command("{thursday} --now 2027-01-15T07:00:00-05:00") == reported(
      "2027-01-15, edition 1: 0 announcements applied, 2 orders open, 0 adjusted, 1 cancelled",
      "B1",
    )
  })
}

test "a split from before the book began cancels only if a later night hears of new terms"
    with scenarios {
  with_tool(() => {
    start_book_with_a_late_split()
    write_day(announcements: "Y1,2,split,DYNE,2027-01-06,,2,1", triggers: "")
    carry(tuesday)
    write_announcements(each("Y1,3,split,DYNE,2027-01-06,,4,2", "Y2,1,split,DYNE,2027-01-06,,2,1"))
    expect run_command(wednesday).exit_code == 4
    expect notices_of("BRAVO", "2027-01-13") is none

    cause = each("Y1,4,split", "Y3,1,split")
    write_announcements("{cause},DYNE,2027-01-06,,3,1")
    expect run_command("{wednesday} --now 2027-01-14T07:00:00-05:00").exit_code == 4
    expect notices_of("BRAVO", "2027-01-13")
      == "2027-01-14,2,7,DYNE,buy,cancelled,{cause},200,4.00,,,,{too_late},,\n"
  })
}

// Friday's night leaves the sell as 200 at 25.00.
fn apply_a_split() {
  write_day(one_sell, announcements: "S1,1,split,ACME,2027-01-11,,2,1")
  carry(friday)
}

// Each is a kind, and the rest of the row.
const late_changes: [(Str, Str)] = [
  ("withdrawn", ",,,,"),
  ("split", "ACME,2027-01-11,,3,1"),
  ("split", "ACME,2027-01-08,,2,1"),
  ("split", "BOLT,2027-01-11,,2,1"),
  ("reverse_split", "ACME,2027-01-11,,1,2"),
  ("cash_dividend", "ACME,2027-01-13,1,,"),
]

test "a split that's changed too late cancels the orders from before its ex-date" with scenarios {
  with_tool(() => {
    apply_a_split()
    (kind, rest) = late_changes[each(0..late_changes.size)]
    write_day(
      "2,ALFA,ACME,buy,100,50,2027-01-11T00:00:00-05:00",
      announcements: "S1,2,{kind},{rest}",
    )
    expect run_command(monday) == reported(
      "2027-01-12, edition 1: 0 announcements applied, 1 order open, 0 adjusted, 1 cancelled",
      "S1",
    )

    expect notices_of("ALFA", "2027-01-11")
      == "2027-01-12,1,1,ACME,sell,cancelled,S1,2,{kind},200,25.00,,,,{too_late},,\n"
  })
}

test "a split that's put off too late is refused, until it's withdrawn and sent under a new id"
    with scenarios {
  with_tool(() => {
    apply_a_split()
    news = "S1,2,split,ACME,2027-01-13,,2,1"
    write_day("2,ALFA,ACME,buy,100,50,2027-01-11T10:00:00-05:00", announcements: news)
    expect run_command(monday) == put_off("S1")

    write_announcements("{news}\nS1,3,withdrawn,,,,,\nS2,1,split,ACME,2027-01-13,,2,1")
    expect run_command(monday).exit_code == 4
    write_day()
    carry(tuesday)
    expect opening_book("2027-01-12") == "ACME,buy,25.00,200,2,ALFA,2027-01-11T15:00:00Z\n"
  })
}

test "a late split that no night applied may be put off, and its withdrawal is reported"
    with scenarios {
  with_tool(() => {
    write_day(one_sell)
    carry(friday)
    write_day(
      "2,ALFA,ACME,buy,100,50,2027-01-11T10:00:00-05:00",
      announcements: "S1,1,split,ACME,2027-01-11,,2,1",
    )
    expect run_command(monday).exit_code == 4

    write_day(announcements: "S1,2,split,ACME,2027-01-13,,2,1")
    expect run_command(tuesday) == reported(
      "2027-01-13, edition 1: 1 announcement applied, 1 order open, 1 adjusted, 0 cancelled",
      "S1",
    )

    write_announcements("S1,3,withdrawn,,,,,")
    expect run_command("{tuesday} --now 2027-01-13T07:00:00-05:00") == reported(
      "2027-01-13, edition 2: 0 announcements applied, 1 order open, 0 adjusted, 0 cancelled",
      "S1",
    )
  })
}

test "an applied dividend can't become a split that's still to go ex" with scenarios {
  with_tool(() => {
    write_day(one_order, announcements: "D,1,cash_dividend,ACME,2027-01-11,0.25,,")
    carry(friday)
    terms = each(
      "split,ACME,2027-01-12,,2,1",
      "reverse_split,BOLT,2027-01-13,,1,2",
      "stock_dividend,ACME,9999-12-31,,105,100",
    )
    write_day(announcements: "D,2,{terms}")
    expect run_command(monday) == put_off("D")
  })
}

test "a split that's withdrawn and sent again on the same terms cancels nothing" with scenarios {
  with_tool(() => {
    apply_a_split()
    write_day(announcements: "S1,2,withdrawn,,,,,\nS2,1,split,ACME,2027-01-11,,2,1")
    expect run_command(monday) == reported(
      "2027-01-12, edition 1: 0 announcements applied, 1 order open, 0 adjusted, 0 cancelled",
      "S1, S2",
    )

    expect opening_book("2027-01-11") == "ACME,sell,25.00,200,1,ALFA,2027-01-08T15:01:00Z\n"
  })
}

test "a split that was applied to the wrong symbol cancels when it's corrected" with scenarios {
  with_tool(() => {
    write_day(one_order, announcements: "S,1,split,ACNE,2027-01-11,,2,1")
    carry(friday)
    write_day(announcements: "S,2,split,ACME,2027-01-11,,2,1")
    expect run_command(monday).exit_code == 4
    expect notices_of("ALFA", "2027-01-11")
      == "2027-01-12,1,b1,ACME,buy,cancelled,S,2,split,25,12.00,,,,{too_late},,\n"
  })
}

test "three nights of splits that are put off, corrected, resent and withdrawn" with scenarios {
  with_tool(() => {
    write_day(
      """
        1,ALFA,ACME,sell,100,50.00,2027-01-04T10:01:00-05:00
        2,ALFA,BOLT,buy,100,40.00,2027-01-04T10:02:00-05:00
        3,BRAVO,BOLF,sell,100,30.00,2027-01-04T10:03:00-05:00
        4,BRAVO,CORE,buy,100,20.00,2027-01-04T10:04:00-05:00
        5,ALFA,DYNE,sell,100,10.00,2027-01-04T10:05:00-05:00
        """,
      announcements: """
        S1,1,split,ACME,2027-01-11,,2,1
        B1,1,split,BOLF,2027-01-11,,2,1
        C1,1,split,CORE,2027-01-11,,2,1
        E1,11,split,DYNE,2027-01-13,,20,1
        """,
    )
    expect run_command(friday.replace("2027-01-08", "2027-01-04")) == opened(
      "2027-01-11, edition 1: 3 announcements applied, 5 orders open, 3 adjusted, 0 cancelled"
    )

    var news = "S1,2,split,ACME,2027-01-13,,2,1"
    write_day("6,BRAVO,ACME,buy,100,50.00,2027-01-11T10:01:00-05:00", announcements: news)
    expect run_command(monday) == put_off("S1")

    write_announcements("""
      {news}
      S1,3,withdrawn,,,,,
      S2,1,split,ACME,2027-01-13,,2,1
      B1,2,split,BOLT,2027-01-11,,2,1
      C1,2,withdrawn,,,,,
      C2,1,stock_dividend,CORE,2027-01-11,,200,100
      """)
    expect run_command(monday) == reported(
      "2027-01-12, edition 1: 0 announcements applied, 3 orders open, 0 adjusted, 3 cancelled",
      "S1, B1, C1, C2",
    )

    expect notices_of("ALFA", "2027-01-11")
      == "2027-01-12,1,1,ACME,sell,cancelled,S1,3,withdrawn,200,25.00,,,,{too_late},,\n"
        + "2027-01-12,1,2,BOLT,buy,cancelled,B1,2,split,100,40.00,,,,{too_late},,\n"
    expect notices_of("BRAVO", "2027-01-11")
      == "2027-01-12,1,3,BOLF,sell,cancelled,B1,2,split,200,15.00,,,,{too_late},,\n"

    news = "E1,2,split,DYNE,2027-01-13,,2,1"
    write_day(announcements: news)
    expect run_command(tuesday) == below_saved("E1")

    write_announcements("{news}\nE1,12,split,DYNE,2027-01-13,,2,1\nC2,2,withdrawn,,,,,")
    expect run_command(tuesday) == reported(
      "2027-01-13, edition 1: 2 announcements applied, 2 orders open, 2 adjusted, 1 cancelled",
      "C2",
    )

    expect notices_of("ALFA", "2027-01-12")
      == "2027-01-13,1,5,DYNE,sell,adjusted,E1,12,split,100,10.00,200,5.00,0,,,\n"
    expect notices_of("BRAVO", "2027-01-12")
      == "2027-01-13,1,4,CORE,buy,cancelled,C2,2,withdrawn,200,10.00,,,,{too_late},,\n"
        + "2027-01-13,1,6,ACME,buy,adjusted,S2,1,split,100,50.00,200,25.00,0,,,\n"
  })
}
