// Which night may run, and when it may open.
import server/scenarios { CommandResult, read_file_bytes, run_command }
import ../main {
  carry, friday, friday_again, monday, one_sell, opened, opening_book, refused, with_tool,
  write_day,
}

test "nights run in turn, and none is skipped" with scenarios {
  with_tool(() => {
    write_day()
    expect run_command(
      "book in --table table --first --day 2027-01-08 --opens 2027-01-08T23:00:00-05:00"
    ) == refused("trading has to resume on a date after 2027-01-08")
    expect run_command(monday)
      == refused("the book has no night before 2027-01-11. To start a book, use --first")
    carry(friday)
    expect run_command("{monday} --first")
      == refused("--first, but the book has the night of 2027-01-08")
    expect run_command("book in --table table --day 2027-01-12 --opens 2027-01-13T09:30:00-05:00")
      == refused("the day after 2027-01-08 is 2027-01-11, not 2027-01-12")
    carry(monday)
    expect run_command(friday)
      == refused("the book has already been carried past 2027-01-08, to 2027-01-11")
  })
}

fn too_far(opens: Str, closed: Str) -> CommandResult {
  refused(
    "{opens} is more than 7 days after {closed}. If trading really resumes then, use --long-closure"
  )
}

test "a mistyped opening is refused, on a first night, a rerun or a later night" with scenarios {
  with_tool(() => {
    write_day(
      "{one_sell},2027-01-20",
      announcements: "S1,1,split,ACME,2027-02-01,,2,1",
      instructions: "expires",
    )
    for _ in 0..2 {
      expect run_command(friday.replace("2027-01-11", "2027-11-01"))
        == too_far("2027-11-01", "2027-01-08")
      carry(friday)
    }

    write_day()
    expect run_command(monday.replace("2027-01-12", "2027-12-01"))
      == too_far("2027-12-01", "2027-01-11")
    carry(monday)
    expect opening_book("2027-01-11") == "ACME,sell,50.00,100,1,ALFA,2027-01-08T15:01:00Z\n"
  })
}

// In UTC, the seventh day ends on the 16th, and the eighth can begin on the 15th.
test "an eighth day at the exchange needs --long-closure, which changes nothing else"
    with scenarios {
  with_tool(() => {
    write_day(one_sell, announcements: "S1,1,split,ACME,2027-01-16,,2,1")
    seventh = friday_again.replace("11T09:30:00-05:00", "15T23:59:59-05:00")
    eighth =
      friday_again.replace("11T09:30:00-05:00", each("16T00:00:00+11:00", "16T09:30:00-05:00"))
    expect run_command(eighth) == too_far("2027-01-16", "2027-01-08")
    expect run_command("{eighth} --long-closure") == opened(
      "2027-01-16, edition 1: 1 announcement applied, 1 order open, 1 adjusted, 0 cancelled"
    )

    expect run_command(eighth) == too_far("2027-01-16", "2027-01-08")
    carry(seventh)
    saved = read_file_bytes("book/2027-01-08/night.saved")
    carry("{seventh} --long-closure")
    expect read_file_bytes("book/2027-01-08/night.saved") == saved
  })
}

test "an opening time needs its offset" with scenarios {
  with_tool(() => {
    write_day()
    ran = run_command(friday.replace("-05:00", ""))
    expect ran.exit_code == 2 and ran.stderr.contains("must be a time with its offset")
  })
}
