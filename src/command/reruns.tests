// Running a night again, before and after trading has resumed.
import server/scenarios { move_clock, read_file_bytes, run_command, write_file }
import ../main {
  below_saved, carry, friday, friday_again, monday, noon, notices_of, one_order, one_sell,
  opening_book, put_off, refused, resumed_at, with_tool, write_announcements, write_day,
}

test "a correction replaces an adjustment, and a retry with the old file doesn't undo it"
    with scenarios {
  with_tool(() => {
    write_day(one_order, announcements: "S,1,split,ACME,2027-01-11,,3,2")
    carry(friday)
    for row in ["S,2,split,ACME,2027-01-11,,2,1", "S,1,split,ACME,2027-01-11,,3,2", ""] {
      write_announcements(row)
      carry(friday_again)
      expect notices_of("ALFA", "2027-01-08")
        == "2027-01-11,2,b1,ACME,buy,adjusted,S,2,split,25,12.00,50,6.00,0,,,\n"
    }

    write_day(announcements: "S,2,split,ACME,2027-01-11,,2,1")
    carry(monday)
    expect opening_book("2027-01-11") == "ACME,buy,6.00,50,b1,ALFA,2027-01-08T15:01:00Z\n"
  })
}

test "a new revision below a saved one is refused, unless the file also has a higher one"
    with scenarios {
  with_tool(() => {
    mistyped = "S1,11,split,ACME,2027-01-11,,20,1"
    write_day(one_sell, announcements: mistyped)
    carry(friday)
    correction = "S1,2,split,ACME,2027-01-11,,2,1"
    for rows in [correction, "{mistyped}\n{correction}", "{correction}\nS2,12,withdrawn,,,,,"] {
      write_announcements(rows)
      expect run_command(friday_again) == below_saved("S1")
    }

    // Once it has been heard, the low one may come again by itself.
    for rows in ["{correction}\nS1,12,split,ACME,2027-01-11,,2,1", correction] {
      write_announcements(rows)
      carry(friday_again)
      expect notices_of("ALFA", "2027-01-08")
        == "2027-01-11,2,1,ACME,sell,adjusted,S1,12,split,100,50.00,200,25.00,0,,,\n"
    }
  })
}

test "a withdrawal brings a cancelled order back, and every later edition says so" with scenarios {
  with_tool(() => {
    write_day(one_order, announcements: "R,1,reverse_split,ACME,2027-01-11,,1,10")
    carry(friday)
    write_announcements("R,2,withdrawn,,,,,")
    carry(friday_again)
    expect notices_of("ALFA", "2027-01-08")
      == "2027-01-11,2,b1,ACME,buy,restored,,,,,,25,12.00,,,,\n"
    expect opening_book("2027-01-08") == "ACME,buy,12.00,25,b1,ALFA,2027-01-08T15:01:00Z\n"

    write_day(one_order, fills: "f1,b1,5,2027-01-08T16:00:00Z")
    carry(friday_again)
    expect notices_of("ALFA", "2027-01-08")
      == "2027-01-11,3,b1,ACME,buy,restored,,,,,,20,12.00,,,,\n"
  })
}

test "an announcement that's put off is undone, and applied on its new night" with scenarios {
  with_tool(() => {
    write_day(one_order, announcements: "D,1,cash_dividend,ACME,2027-01-11,0.25,,")
    carry(friday)
    write_announcements("D,2,cash_dividend,ACME,2027-01-12,0.25,,")
    carry(friday_again)
    write_day()
    carry(monday)
    expect opening_book("2027-01-11") == "ACME,buy,11.75,25,b1,ALFA,2027-01-08T15:01:00Z\n"
  })
}

test "a notice that went to the wrong broker is taken back" with scenarios {
  with_tool(() => {
    write_day(one_order, announcements: "S,1,split,ACME,2027-01-11,,2,1")
    carry(friday)
    write_day(one_order.replace("ALFA", "BRAVO"))
    carry(friday_again)
    expect notices_of("ALFA", "2027-01-08") == "2027-01-11,2,b1,ACME,buy,not_open,,,,,,,,,,,\n"
    expect notices_of("BRAVO", "2027-01-08")
      == "2027-01-11,2,b1,ACME,buy,adjusted,S,1,split,25,12.00,50,6.00,0,,,\n"
  })
}

test "a rerun that opens sooner brings an expired order back" with scenarios {
  with_tool(() => {
    write_day("{one_order},2027-01-11", instructions: "expires")
    carry(friday.replace("2027-01-11", "2027-01-12"))
    expect notices_of("ALFA", "2027-01-08")
      == "2027-01-12,1,b1,ACME,buy,expired,,,,25,12.00,,,,,,\n"
    carry(friday_again)
    expect notices_of("ALFA", "2027-01-08")
      == "2027-01-11,2,b1,ACME,buy,restored,,,,,,25,12.00,,,,\n"
  })
}

test "a night isn't run again as a first night, once the one before has been removed"
    with scenarios {
  with_tool(() => {
    write_day(one_order)
    carry(friday)
    write_day()
    carry(monday)
    saved = read_file_bytes("book/2027-01-11/night.saved") else panic("it was saved")
    write_file("moved/2027-01-11/night.saved", saved)
    expect run_command("{monday.replace("book", "moved")} --first")
      == refused("the night that this one started from is no longer in the book")
  })
}

test "once trading has resumed, a night can be run again but not changed" with scenarios {
  with_tool(() => {
    write_day(one_order, announcements: "S,1,split,ACME,2027-01-11,,3,2")
    carry(friday)
    move_clock(24h * 365 * 100)
    carry(friday)
    published = notices_of("ALFA", "2027-01-08") else panic("it has notices")
    write_announcements("S,2,split,ACME,2027-01-11,,2,1")
    for command in [
      friday,
      "{friday} --now 2027-01-11T14:30:00Z",
      friday.replace("2027-01-11", "2999-01-11") + " --long-closure",
    ] {
      expect run_command(command) == resumed_at("2027-01-11T09:30:00")
    }

    expect notices_of("ALFA", "2027-01-08") == published
  })
}

test "an opening that has passed can't be put off, to let a correction in" with scenarios {
  with_tool(() => {
    write_day(one_order, announcements: "S,1,split,ACME,2027-01-11,,3,2")
    carry(friday)
    saved = read_file_bytes("book/2027-01-08/night.saved")

    // The second is the same instant, but would move the midnight at which the next day begins.
    for opens in ["23:00:00-05:00", "14:30:00Z"] {
      for row in ["", "S,2,split,ACME,2027-01-11,,2,1"] {
        write_announcements(row)
        expect run_command("{friday.replace("09:30:00-05:00", opens)} {noon}")
          == resumed_at("2027-01-11T09:30:00")
      }
    }

    expect read_file_bytes("book/2027-01-08/night.saved") == saved
  })
}

test "an opening can be moved in time, and corrections then stop at the new one" with scenarios {
  with_tool(() => {
    write_day(one_order, announcements: "S,1,split,ACME,2027-01-11,,3,2")
    carry(friday)
    carry(friday_again.replace("09:30:00", "13:00:00"))
    write_announcements("S,2,split,ACME,2027-01-11,,2,1")
    expect run_command("{friday.replace("09:30:00", "11:00:00")} {noon}")
      == resumed_at("2027-01-11T11:00:00")
    carry("{friday.replace("09:30:00", "13:00:00")} {noon}")
    expect notices_of("ALFA", "2027-01-08")
      == "2027-01-11,2,b1,ACME,buy,adjusted,S,2,split,25,12.00,50,6.00,0,,,\n"
  })
}

test "after the opening, a rerun can't put off a split that met no order" with scenarios {
  with_tool(() => {
    write_day(announcements: "S,1,split,ACME,2027-01-11,,2,1")
    carry(friday)
    write_announcements("LATER,1,split,ACME,2027-02-01,,2,1")
    carry("{friday} {noon}")
    news = "S,2,split,ACME,2027-01-12,,2,1"
    write_announcements(news)
    expect run_command("{friday} {noon}") == resumed_at("2027-01-11T09:30:00")

    // This order was priced after the split, so it mustn't be halved.
    write_day("s1,ALFA,ACME,sell,10,6,2027-01-11T15:00:00Z", announcements: news)
    expect run_command(monday) == put_off("S")
    write_announcements("{news}\nS,3,withdrawn,,,,,")
    expect run_command(monday).exit_code == 4
    expect opening_book("2027-01-11") == "ACME,sell,6.00,10,s1,ALFA,2027-01-11T15:00:00Z\n"
  })
}

test "once trading has resumed, a rerun can't change a stop, a trigger or an instruction"
    with scenarios {
  with_tool(() => {
    columns = "stop,expires,do_not_reduce,do_not_increase"
    order = "s1,ALFA,ACME,sell,100,44,2027-01-08T15:01:00Z"
    write_day("{order},45,2027-02-01,yes,", instructions: columns, triggers: "")
    carry(friday)
    for cells in [
      "46,2027-02-01,yes,",
      ",2027-02-01,yes,",
      "45,2027-02-02,yes,",
      "45,2027-02-01,no,",
      "45,2027-02-01,yes,yes",
    ] {
      write_day("{order},{cells}", instructions: columns, triggers: "")
      expect run_command("{friday} {noon}") == resumed_at("2027-01-11T09:30:00")
    }

    unchanged = "{order},45.00,2027-02-01,yes,no"
    write_day(unchanged, instructions: columns, triggers: "")
    carry("{friday} {noon}")
    write_day(unchanged, instructions: columns, triggers: "s1,2027-01-08T16:00:00Z")
    expect run_command("{friday} {noon}") == resumed_at("2027-01-11T09:30:00")
  })
}
