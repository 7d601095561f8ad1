// The helpers for the tests in command/, which run the real main on a simulated machine.
import server/scenarios {
  CommandResult, read_file, read_file_bytes, remove_file, run_command, write_file,
}
import ./samples { example_table_json }

// The command lines for the nights of 8 to 13 January 2027. The first begins a book.
pub const friday =
  "book in --table table --first --day 2027-01-08 --opens 2027-01-11T09:30:00-05:00"

pub const monday = "book in --table table --day 2027-01-11 --opens 2027-01-12T09:30:00-05:00"
pub const tuesday = "book in --table table --day 2027-01-12 --opens 2027-01-13T09:30:00-05:00"
pub const wednesday = "book in --table table --day 2027-01-13 --opens 2027-01-14T09:30:00-05:00"
pub const friday_again = "{friday} --now 2027-01-11T09:29:59-05:00"
pub const first_monday = "{monday} --first --now 2027-01-12T07:00:00-05:00"
pub const noon = "--now 2027-01-11T12:00:00-05:00"

// Friday's rows for orders.csv. The stop needs the column `stop`.
pub const one_order = "b1,ALFA,ACME,buy,25,12,2027-01-08T15:01:00Z"
pub const one_sell = "1,ALFA,ACME,sell,100,50.00,2027-01-08T10:01:00-05:00"
pub const one_stop = "s1,ALFA,ACME,sell,100,44,2027-01-08T15:01:00Z,45"

pub const friday_orders = """
  s1,BRAVO,ACME,sell,10,12.5,2027-01-08T10:00:00-05:00
  b1,ALFA,ACME,buy,25,12,2027-01-08T15:01:00Z
  b2,BRAVO,ACME,buy,30,12.01,2027-01-08T15:02:00Z
  """

pub const monday_orders = """
  1,ALFA,ACME,sell,100,50.00,2027-01-11T10:00:00-05:00
  2,ALFA,BOLT,buy,100,0.80,2027-01-11T10:01:00-05:00
  3,BRAVO,CORE,buy,100,20.00,2027-01-11T10:02:00-05:00
  """

// S2 repeats S1. The dividends are of different kinds, so they both count.
pub const monday_news = """
  S1,1,split,ACME,2027-01-12,,2,1
  S2,1,stock_dividend,ACME,2027-01-12,,200,100
  R1,1,reverse_split,BOLT,2027-01-12,,1,10
  D1,1,cash_dividend,CORE,2027-01-12,0.50,,
  D2,1,special_dividend,CORE,2027-01-12,0.50,,
  """

// Runs `scene` on a new machine, which has the example's table.
pub fn with_tool(scene: fn()) {
  scenarios.run(main, autostart: false, files: [("table", example_table_json)], scene)
}

pub const announcement_header =
  "announcement,revision,kind,symbol,ex_date,cash,shares_after,shares_before"

// Writes a day's files to the folder `in`, each with its header. `instructions` names the columns
// that the orders have after the usual ones. With no `triggers`, the day has no such file.
pub fn write_day(
  orders: Str = "",
  fills: Str = "",
  cancellations: Str = "",
  announcements: Str = "",
  instructions: Str = "",
  triggers: Str? = none,
) {
  more_columns = if instructions.is_empty() { "" } else { ",{instructions}" }
  write_sheet("in/orders.csv", "order,broker,symbol,side,shares,limit,time{more_columns}", orders)
  write_sheet("in/fills.csv", "fill,order,shares,time", fills)
  write_sheet("in/cancellations.csv", "order,time", cancellations)
  write_announcements(announcements)
  if triggers is some(rows) {
    write_sheet("in/triggers.csv", "order,time", rows)
  } else if read_file_bytes("in/triggers.csv") is not none {
    remove_file("in/triggers.csv")
  }
}

// Replaces just the announcements, as a correction does.
pub fn write_announcements(rows: Str) {
  write_sheet("in/announcements.csv", announcement_header, rows)
}

pub fn write_sheet(path: Str, header: Str, rows: Str) {
  write_file(path, if rows.is_empty() { "{header}\n" } else { "{header}\n{rows}\n" })
}

// Runs a night that has to succeed.
pub fn carry(command: Str) {
  ran = run_command(command)
  expect (ran.exit_code, ran.stderr) == (0, "")
}

// Each of these three returns the rows of a file that the night of `day` published, or none if
// there's no such file.
pub fn opening_book(day: Str) -> Text? {
  read_rows("book/{day}/opening-book.csv", "symbol,side,limit,shares,order,broker,entered")
}

pub fn stop_book(day: Str) -> Text? {
  read_rows("book/{day}/stop-book.csv", "symbol,side,stop,limit,shares,order,broker,entered")
}

pub fn notices_of(broker: Str, day: Str, book: Str = "book") -> Text? {
  header = "opens,edition,order,symbol,side,status,announcement,revision,kind,"
    + "old_shares,old_limit,new_shares,new_limit,leftover,reason,old_stop,new_stop"
  read_rows("{book}/{day}/notices/{broker}.csv", header)
}

fn read_rows(path: Str, header: Str) -> Text? {
  sheet = try read_file(path)
  rows: Text = sheet.strip_prefix("{header}\n") else panic("{path} has the wrong header")
  rows
}

// How a night ends when all is well.
pub fn opened(summary: Str) -> CommandResult { CommandResult { stdout: "Opening on {summary}\n" } }

// How it ends when the announcements with these ids are too late.
pub fn reported(summary: Str, ids: Str) -> CommandResult {
  CommandResult {
    ..opened(summary),
    exit_code: 4,
    stderr: "overnight: the night is saved, but these came too late to adjust any order: {ids}\n",
  }
}

pub fn failed(exit_code: Int, message: Str) -> CommandResult {
  CommandResult { exit_code, stderr: "overnight: {message}\n" }
}

pub fn refused(message: Str) -> CommandResult { failed(1, message) }

pub fn resumed_at(opening: Str) -> CommandResult {
  refused("trading resumed at {opening}-05:00, so this night's book can't be changed")
}

pub fn put_off(id: Str) -> CommandResult {
  refused(
    "announcement {id} was applied by an earlier night, so it can't become a split that's still "
      + "to go ex. Withdraw it, and send a new id"
  )
}

pub fn below_saved(id: Str) -> CommandResult {
  refused(
    "announcement {id} has a new revision numbered 2, but revision 11 has already been saved. "
      + "A correction needs a higher number"
  )
}
