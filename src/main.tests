// The helpers for the tests in command/, which run the real main on a simulated machine.
import codec
import sim
import server/scenarios {
  CommandResult, check_all_or_nothing, check_concurrent, main_host, read_file, read_file_bytes,
  remove_file, run_command, write_file,
}
import ./samples { example_table_json }

// The command lines for the nights of 8 to 13 January 2027. The first begins a book.
pub const friday =
  "book in --table table --first --day 2027-01-08 --opens 2027-01-11T09:30:00-05:00"

pub const monday = "book in --table table --day 2027-01-11 --opens 2027-01-12T09:30:00-05:00"
pub const tuesday = "book in --table table --day 2027-01-12 --opens 2027-01-13T09:30:00-05:00"
pub const wednesday = "book in --table table --day 2027-01-13 --opens 2027-01-14T09:30:00-05:00"
pub const friday_again = "{friday} --now 2027-01-11T09:29:59-05:00"
pub const first_monday = "{monday} --first --now 2027-01-12T07:00:00-05:00"
pub const noon = "--now 2027-01-11T12:00:00-05:00"

// Friday's rows for orders.csv. The stop needs the column `stop`.
pub const one_order = "b1,ALFA,ACME,buy,25,12,2027-01-08T15:01:00Z"
pub const one_sell = "1,ALFA,ACME,sell,100,50.00,2027-01-08T10:01:00-05:00"
pub const one_stop = "s1,ALFA,ACME,sell,100,44,2027-01-08T15:01:00Z,45"

pub const friday_orders = """
  s1,BRAVO,ACME,sell,10,12.5,2027-01-08T10:00:00-05:00
  b1,ALFA,ACME,buy,25,12,2027-01-08T15:01:00Z
  b2,BRAVO,ACME,buy,30,12.01,2027-01-08T15:02:00Z
  """

pub const monday_orders = """
  1,ALFA,ACME,sell,100,50.00,2027-01-11T10:00:00-05:00
  2,ALFA,BOLT,buy,100,0.80,2027-01-11T10:01:00-05:00
  3,BRAVO,CORE,buy,100,20.00,2027-01-11T10:02:00-05:00
  """

// S2 repeats S1. The dividends are of different kinds, so they both count.
pub const monday_news = """
  S1,1,split,ACME,2027-01-12,,2,1
  S2,1,stock_dividend,ACME,2027-01-12,,200,100
  R1,1,reverse_split,BOLT,2027-01-12,,1,10
  D1,1,cash_dividend,CORE,2027-01-12,0.50,,
  D2,1,special_dividend,CORE,2027-01-12,0.50,,
  """

// Runs `scene` on a new machine, which has the example's table.
pub fn with_tool(scene: fn()) {
  scenarios.run(main, autostart: false, files: [("table", example_table_json)], scene)
}

pub const announcement_header =
  "announcement,revision,kind,symbol,ex_date,cash,shares_after,shares_before"

// Writes a day's files to the folder `in`, each with its header. `instructions` names the columns
// that the orders have after the usual ones. With no `triggers`, the day has no such file.
pub fn write_day(
  orders: Str = "",
  fills: Str = "",
  cancellations: Str = "",
  announcements: Str = "",
  instructions: Str = "",
  triggers: Str? = none,
) {
  more_columns = if instructions.is_empty() { "" } else { ",{instructions}" }
  write_sheet("in/orders.csv", "order,broker,symbol,side,shares,limit,time{more_columns}", orders)
  write_sheet("in/fills.csv", "fill,order,shares,time", fills)
  write_sheet("in/cancellations.csv", "order,time", cancellations)
  write_announcements(announcements)
  if triggers is some(rows) {
    write_sheet("in/triggers.csv", "order,time", rows)
  } else if read_file_bytes("in/triggers.csv") is not none {
    remove_file("in/triggers.csv")
  }
}

// Replaces just the announcements, as a correction does.
pub fn write_announcements(rows: Str) {
  write_sheet("in/announcements.csv", announcement_header, rows)
}

pub fn write_sheet(path: Str, header: Str, rows: Str) {
  write_file(path, if rows.is_empty() { "{header}\n" } else { "{header}\n{rows}\n" })
}

// Runs a night that has to succeed.
pub fn carry(command: Str) {
  ran = run_command(command)
  expect (ran.exit_code, ran.stderr) == (0, "")
}

// Each of these three returns the rows of a file that the night of `day` published, or none if
// there's no such file.
pub fn opening_book(day: Str) -> Text? {
  read_rows("book/{day}/opening-book.csv", "symbol,side,limit,shares,order,broker,entered")
}

pub fn stop_book(day: Str) -> Text? {
  read_rows("book/{day}/stop-book.csv", "symbol,side,stop,limit,shares,order,broker,entered")
}

pub fn notices_of(broker: Str, day: Str, book: Str = "book") -> Text? {
  header = "opens,edition,order,symbol,side,status,announcement,revision,kind,"
    + "old_shares,old_limit,new_shares,new_limit,leftover,reason,old_stop,new_stop"
  read_rows("{book}/{day}/notices/{broker}.csv", header)
}

fn read_rows(path: Str, header: Str) -> Text? {
  sheet = try read_file(path)
  rows: Text = sheet.strip_prefix("{header}\n") else panic("{path} has the wrong header")
  rows
}

// How a night ends when all is well.
pub fn opened(summary: Str) -> CommandResult { CommandResult { stdout: "Opening on {summary}\n" } }

// How it ends when the announcements with these ids are too late.
pub fn reported(summary: Str, ids: Str) -> CommandResult {
  CommandResult {
    ..opened(summary),
    exit_code: 4,
    stderr: "overnight: the night is saved, but these came too late to adjust any order: {ids}\n",
  }
}

pub fn failed(exit_code: Int, message: Str) -> CommandResult {
  CommandResult { exit_code, stderr: "overnight: {message}\n" }
}

pub fn refused(message: Str) -> CommandResult { failed(1, message) }

pub fn resumed_at(opening: Str) -> CommandResult {
  refused("trading resumed at {opening}-05:00, so this night's book can't be changed")
}

pub fn put_off(id: Str) -> CommandResult {
  refused(
    "announcement {id} was applied by an earlier night, so it can't become a split that's still "
      + "to go ex. Withdraw it, and send a new id"
  )
}

pub fn below_saved(id: Str) -> CommandResult {
  refused(
    "announcement {id} has a new revision numbered 2, but revision 11 has already been saved. "
      + "A correction needs a higher number"
  )
}

// Friday's second edition, as it was saved before orders had instructions. It splits b1, cancels x1
// and restores q1.
const night_without_instructions =
  "iRkF6gXODKxLqFw5j+eiMrsE+wJiG6T6QGsAgiu74cgZWlFYGTIwMjctMDEtMTFUMDk6MzA6MDAtMDU6MDCjAgStY+yG"
    + "5EkJXdhd2pAqolbSwL4SYhss+kBrAEJiMURBTEZBREFDTUWC6bnu6xgZGwCMhkehAo4aCIGD2F2OuZvqQVMBhFA7KqI6"
    + "40rlwFuqREFDTUXB6bmCp2Z7xwIBGV1RwpcXgum57usYMhsARsMjg05KL3JMrQAAAYbkSQld2F3akCqiVtLAvhJiG6T6"
    + "QGsAQngxREFMRkFDWFlagum57usBGwCMhkehAo4aCIGD2F2OuZvqQVIBhFA7KqI640rlwHYBQ1hZWsHpuYKnZnvHAQoZ"
    + "XVHBQXzADn6G5EkJXdhd2pAqolbSwL4SYhuk+kBrAEJxMURBTEZBQlFRgum57usBGwCMhkdggzYDUOEZ8mZBU4KOuZvq"
    + "AYRQOyqiOuNK5cBbqkRBQ01Fwem5gqdme8cCARldUUFSgo65m+oBhFA7KqI640rlwHYBQ1hZWsHpuYKnZnvHAQoZXVFB"
    + "RIKOuZvqAuBiQVJBU2hiQVMBgo65m+oBhFA7KqI640rlwFuqREFDTUXB6bmCp2Z7xwIBGV1RYkFSAYKOuZvqAYRQOyqi"
    + "OuNK5cB2AUNYWVrB6bmCp2Z7xwEKGV1RYkFEAYKOuZvqAYRQOyqiOuNK5cDL4UJRUcH3phsA4fUFGV1RYkFEAoKOuZvq"
    + "AuDgYKECu2OB94bkSQld2F3akCqiVtLAvhJiG6T6QGsAQnExREFMRkFCUVGC6bnu6wEbAIyGR8DeV6ID2F2OuZvqQVIB"
    + "hFA7KqI640rlwHYBQ1hZWsHpuYKnZnvHAQoZXVFBUwGEUDsqojrjSuXAW6pEQUNNRcHpuYKnZnvHAgEZXVEOPeb+"

test "a night that was saved before orders had instructions can be rerun and carried on"
    with scenarios {
  with_tool(() => {
    saved = codec.from_base64(night_without_instructions) else panic("that's base64")
    write_file("book/2027-01-08/night.saved", saved)
    if each(true, false) {
      write_day("""
        {one_order}
        x1,ALFA,XYZ,buy,1,12,2027-01-08T15:03:00Z
        q1,ALFA,QQ,buy,1,12,2027-01-08T15:03:00Z
        """)
      carry("{friday} {noon}")
      told = notices_of("ALFA", "2027-01-08") else panic("it has notices")
      expect told.ends_with("2027-01-11,2,q1,QQ,buy,restored,,,,,,1,12.00,,,,\n")
    }

    write_day(cancellations: "x1,2027-01-11T15:00:00Z")
    carry(monday)
    expect opening_book("2027-01-11")
      == "ACME,buy,6.00,50,b1,ALFA,2027-01-08T15:01:00Z\n"
        + "QQ,buy,12.00,1,q1,ALFA,2027-01-08T15:03:00Z\n"
  })
}

test "a damaged night is never read" (position: u16, is_cut: Bool) with scenarios {
  with_tool(() => {
    write_day(friday_orders)
    carry(friday)
    var saved = read_file_bytes("book/2027-01-08/night.saved") else panic("it was saved")
    at = Int(position) % saved.size
    if is_cut { saved.truncate(at) } else { saved[at] ^= 1 }
    write_file("book/2027-01-08/night.saved", saved)
    write_day()
    expect run_command(monday) == failed(3, "the saved night of 2027-01-08 is damaged")
  })
}

test "a night that's copied to another day's folder isn't taken for that day's" with scenarios {
  with_tool(() => {
    write_day()
    carry(friday)
    saved = read_file_bytes("book/2027-01-08/night.saved") else panic("it was saved")
    write_file("book/2027-01-11/night.saved", saved)
    expect run_command(tuesday) == failed(3, "the saved night of 2027-01-11 is damaged")
  })
}

test "whatever fails, a night is saved whole or not at all" with scenarios {
  with_tool(() => {
    write_day(friday_orders)
    carry(friday)
    write_day(fills: "f1,b1,5,2027-01-11T16:00:00Z")
    check_all_or_nothing(monday)
  })
}

test "whatever fails, a correction is saved whole or not at all" with scenarios {
  with_tool(() => {
    write_day(friday_orders, announcements: "S,1,split,ACME,2027-01-11,,3,2")
    carry(friday)
    write_announcements("S,2,split,ACME,2027-01-11,,2,1")
    check_all_or_nothing(friday_again)
  })
}

test "a correction and the next night, run at once, take turns" with scenarios {
  set_time_limit(120s)
  with_tool(() => {
    write_day(friday_orders)
    carry(friday)
    write_day()
    carry(monday)
    write_announcements("S,1,split,ACME,2027-01-12,,2,1")
    correction = "{monday} --now 2027-01-12T08:00:00-05:00"
    if each(true, false) {
      check_concurrent(correction, tuesday)
    } else {
      check_concurrent(tuesday, correction)
    }
  })
}

// This is more than a run makes.
const most_file_operations = 200

test "a slow run with the old files doesn't undo a correction" with scenarios {
  with_tool(() => {
    write_day(one_order)
    carry(friday)
    operation = each(1..=most_file_operations)
    (slow, corrected) = sim.pause_at_file_operation(
      operation,
      2s,
      () => run_command(friday_again),
      _ => {
        write_day(one_order, cancellations: "b1,2027-01-08T20:00:00Z")
        run_command(friday_again)
      },
    )

    expect slow.exit_code == 0
    if corrected is some(ran) {
      expect operation < most_file_operations and ran.exit_code == 0
      expect opening_book("2027-01-08") == ""
    }
  })
}

// Such a disk, like NFS or SMB, moves the old edition aside before the new one takes its name.
fn use_disk_without_swaps() {
  main_host().edit_disk(disk => { disk.supports_swaps = false })
}

// Cancels an order by a reverse split, and kills the run that withdraws it before this operation.
fn kill_correction(operation: Int) {
  use_disk_without_swaps()
  write_day(one_order, announcements: "R,1,reverse_split,ACME,2027-01-11,,1,10")
  carry(friday)
  write_announcements("R,2,withdrawn,,,,,")
  (_, killed) = sim.pause_at_file_operation(
    operation,
    2s,
    () => run_command(friday_again),
    caller => sim.kill(caller),
  )

  if operation == most_file_operations { expect killed is none }
}

const restored_notice = "2027-01-11,2,b1,ACME,buy,restored,,,,,,25,12.00,,,,\n"

test "a correction that's killed on a disk without swaps still takes back its notices"
    with scenarios {
  with_tool(() => {
    kill_correction(each(1..=most_file_operations))
    carry(friday_again)
    expect notices_of("ALFA", "2027-01-08") == restored_notice
  })
}

test "whatever fails on a disk without swaps, the next run finds one edition or the other"
    with scenarios {
  with_tool(() => {
    use_disk_without_swaps()
    write_day(friday_orders, announcements: "S,1,split,ACME,2027-01-11,,3,2")
    carry(friday)
    write_announcements("S,2,split,ACME,2027-01-11,,2,1")

    // After the opening, a rerun is refused on the old edition, and prints the new one's number.
    check_all_or_nothing(friday_again, reads: ["{friday} {noon}"])
  })
}

test "an edition that was set aside and then copied isn't passed over" with scenarios {
  with_tool(() => {
    kill_correction(each(1..=most_file_operations))
    for path, contents in main_host().edit_disk(disk => copy disk.files) {
      if path.strip_prefix("book/") is some(name) { write_file("copied/{name}", contents) }
    }

    command = friday_again.replace("book", "copied")
    if read_file_bytes("copied/2027-01-08/night.saved") is none {
      expect run_command(command)
        == failed(3, "an interrupted save set the night of 2027-01-08 aside. See README.md")
    } else {
      carry(command)
      expect notices_of("ALFA", "2027-01-08", book: "copied") == restored_notice
    }
  })
}
