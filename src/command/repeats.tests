// One split or dividend that comes under two ids.
import server/scenarios { CommandResult, run_command }
import ../main {
  carry, first_monday, friday, monday, monday_news, monday_orders, one_order, opened, opening_book,
  put_off, refused, with_tool, write_announcements, write_day,
}

fn repeated(id: Str, other: Str) -> CommandResult {
  refused(
    "announcement {id} has the same symbol, ex-date and terms as {other}. Withdraw or correct it"
  )
}

test "a split that's sent under two ids is refused, until one is withdrawn" with scenarios {
  with_tool(() => {
    write_day(monday_orders, announcements: monday_news)
    expect run_command(first_monday) == repeated("S2", "S1")
    write_announcements("{monday_news}\nS2,2,withdrawn,,,,,")
    expect run_command(first_monday) == opened(
      "2027-01-12, edition 1: 4 announcements applied, 2 orders open, 2 adjusted, 1 cancelled"
    )

    expect opening_book("2027-01-11")
      == "ACME,sell,25.00,200,1,ALFA,2027-01-11T15:00:00Z\n"
        + "CORE,buy,19.00,100,3,BRAVO,2027-01-11T15:02:00Z\n"
  })
}

test "a dividend that's sent under two ids is refused, even if it meets no order" with scenarios {
  with_tool(() => {
    write_day("1,ALFA,ACME,sell,100,50.00,2027-01-11T10:00:00-05:00", announcements: """
      D1,1,cash_dividend,BOLT,2027-01-12,0.5,,
      D2,1,cash_dividend,BOLT,2027-01-12,0.50,,
      """)
    expect run_command(first_monday) == repeated("D2", "D1")
  })
}

test "the largest ratios are compared exactly" with scenarios {
  with_tool(() => {
    most = Int.max_value()
    two_for_one = "S1,1,split,ACME,2027-01-11,,2,1"
    write_day(announcements: "{two_for_one}\nS2,1,split,ACME,2027-01-11,,{most - 1},{most / 2}")
    expect run_command(friday) == repeated("S2", "S1")
    write_announcements("{two_for_one}\nS2,1,split,ACME,2027-01-11,,{most},{most / 2}")
    carry(friday)
  })
}

test "a repeat is refused on its own night, whichever night heard it" with scenarios {
  with_tool(() => {
    write_day(one_order, announcements: """
      S1,1,split,ACME,2027-01-12,,2,1
      S2,1,split,ACME,2027-01-12,,4,2
      """)
    carry(friday)
    write_day()
    expect run_command(monday) == repeated("S2", "S1")
    write_announcements("S1,2,split,ACME,2027-01-12,,3,1")
    carry(monday)
  })
}

test "what was put off too late isn't applied again under a new id" with scenarios {
  with_tool(() => {
    (kind, terms) = each(("split", ",2,1"), ("cash_dividend", "0.25,,"))
    write_day(one_order, announcements: "S2,1,{kind},ACME,2027-01-11,{terms}")
    carry(friday)
    write_day(announcements: """
      S1,1,{kind},ACME,2027-01-12,{terms}
      S2,2,{kind},ACME,2027-01-12,{terms}
      """)
    expect run_command(monday) == if kind == "split" { put_off("S2") } else { repeated("S1", "S2") }
  })
}
