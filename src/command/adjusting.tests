// What a night does to orders, and what their brokers are told.
import server/scenarios { run_command }
import ../main {
  carry, first_monday, friday, friday_orders, monday, notices_of, opened, opening_book, with_tool,
  write_day,
}

test "orders that a split brings to one price line up by time of entry" with scenarios {
  with_tool(() => {
    write_day(
      friday_orders + "\nx1,ALFA,XYZ,buy,1,12,2027-01-08T15:03:00Z",
      announcements: "S,1,split,ACME,2027-01-11,,3,2",
    )
    expect run_command(friday) == opened(
      "2027-01-11, edition 1: 1 announcement applied, 4 orders open, 3 adjusted, 0 cancelled"
    )

    expect opening_book("2027-01-08")
      == "ACME,buy,8.00,37,b1,ALFA,2027-01-08T15:01:00Z\n"
        + "ACME,buy,8.00,45,b2,BRAVO,2027-01-08T15:02:00Z\n"
        + "ACME,sell,8.34,15,s1,BRAVO,2027-01-08T15:00:00Z\n"
        + "XYZ,buy,12.00,1,x1,ALFA,2027-01-08T15:03:00Z\n"
  })
}

test "a broker is told of each change to its own orders, and of nothing else" with scenarios {
  with_tool(() => {
    write_day(
      friday_orders
        + "\nx1,ALFA,XYZ,buy,1,12,2027-01-08T15:03:00Z"
        + "\nq1,QUIET,OTHER,buy,1,12,2027-01-08T15:03:00Z",
      announcements: """
        S,1,split,ACME,2027-01-11,,3,2
        D,1,cash_dividend,ACME,2027-01-11,0.25,,
        R,1,reverse_split,XYZ,2027-01-11,,1,10
        """,
    )
    carry(friday)
    expect notices_of("ALFA", "2027-01-08")
      == "2027-01-11,1,b1,ACME,buy,adjusted,D,1,cash_dividend,25,12.00,25,11.75,0,,,\n"
        + "2027-01-11,1,b1,ACME,buy,adjusted,S,1,split,25,11.75,37,7.83,1/2,,,\n"
        + "2027-01-11,1,x1,XYZ,buy,cancelled,R,1,reverse_split,1,12.00,,,,"
        + "the exchange cancels orders for this kind of announcement,,\n"
    expect notices_of("BRAVO", "2027-01-08")
      == "2027-01-11,1,s1,ACME,sell,adjusted,S,1,split,10,12.50,15,8.34,0,,,\n"
        + "2027-01-11,1,b2,ACME,buy,adjusted,D,1,cash_dividend,30,12.01,30,11.76,0,,,\n"
        + "2027-01-11,1,b2,ACME,buy,adjusted,S,1,split,30,11.76,45,7.84,0,,,\n"
    expect notices_of("QUIET", "2027-01-08") is none
  })
}

test "special and stock dividends are read, and follow their own rows of the table" with scenarios {
  with_tool(() => {
    write_day("s1,ALFA,ACME,sell,25,12,2027-01-08T15:01:00Z", announcements: """
      A,1,stock_dividend,ACME,2027-01-11,,105,100
      B,1,special_dividend,ACME,2027-01-11,1,,
      C,1,cash_dividend,ACME,2027-01-11,0.25,,
      """)
    carry(friday)
    expect notices_of("ALFA", "2027-01-08")
      == "2027-01-11,1,s1,ACME,sell,adjusted,B,1,special_dividend,25,12.00,25,11.00,0,,,\n"
        + "2027-01-11,1,s1,ACME,sell,adjusted,A,1,stock_dividend,25,11.00,26,10.48,1/4,,,\n"
  })
}

test "an order from the morning of the ex-date isn't adjusted" with scenarios {
  with_tool(() => {
    early = "s1,ALFA,ACME,sell,10,6,2027-01-11T08:00:00-05:00"
    write_day(early, announcements: "S,1,split,ACME,2027-01-11,,2,1")
    expect run_command(friday).exit_code == 1
    write_day(announcements: "S,1,split,ACME,2027-01-11,,2,1")
    carry(friday)
    write_day(early)
    carry(monday)
    expect opening_book("2027-01-11") == "ACME,sell,6.00,10,s1,ALFA,2027-01-11T13:00:00Z\n"
  })
}

test "an order that's entered on a closed ex-date is on the new terms" with scenarios {
  with_tool(() => {
    write_day(
      """
        1,ALFA,ACME,sell,10,52.00,2027-01-12T04:59:59Z
        2,ALFA,ACME,sell,10,26.00,2027-01-12T00:00:00-05:00
        3,BRAVO,BOLT,buy,5,80.00,2027-01-12T08:00:00-05:00
        4,BRAVO,ACME,buy,100,25.00,2027-01-12T08:00:00-05:00
        """,
      announcements: """
        S1,1,split,ACME,2027-01-12,,2,1
        R1,1,reverse_split,BOLT,2027-01-12,,1,10
        D1,1,cash_dividend,ACME,2027-01-13,0.50,,
        """,
    )
    expect run_command(first_monday.replace("2027-01-12", "2027-01-13")) == opened(
      "2027-01-13, edition 1: 3 announcements applied, 4 orders open, 2 adjusted, 0 cancelled"
    )

    expect opening_book("2027-01-11")
      == "ACME,buy,24.50,100,4,BRAVO,2027-01-12T13:00:00Z\n"
        + "ACME,sell,26.00,20,1,ALFA,2027-01-12T04:59:59Z\n"
        + "ACME,sell,26.00,10,2,ALFA,2027-01-12T05:00:00Z\n"
        + "BOLT,buy,80.00,5,3,BRAVO,2027-01-12T13:00:00Z\n"
    expect notices_of("ALFA", "2027-01-11")
      == "2027-01-13,1,1,ACME,sell,adjusted,S1,1,split,10,52.00,20,26.00,0,,,\n"
    expect notices_of("BRAVO", "2027-01-11")
      == "2027-01-13,1,4,ACME,buy,adjusted,D1,1,cash_dividend,100,25.00,100,24.50,0,,,\n"
  })
}

test "east of Greenwich, an ex-date begins on the day before in UTC" with scenarios {
  with_tool(() => {
    write_day(
      """
        1,ALFA,ACME,sell,10,52,2027-01-09T12:59:59.999999999Z
        2,ALFA,ACME,sell,10,26,2027-01-09T13:00:00Z
        """,
      announcements: "S,1,split,ACME,2027-01-10,,2,1",
    )
    carry(friday.replace("-05:00", "+11:00"))
    expect notices_of("ALFA", "2027-01-08")
      == "2027-01-11,1,1,ACME,sell,adjusted,S,1,split,10,52.00,20,26.00,0,,,\n"
  })
}
