// The command line, and how each run ends.
import cli
import csv
import error
import io
import system
import time
import ./archive
import ./calendar { Dates, Opening }
import ./inputs
import ./nights { Input }
import ./refusal { Refusal }
import ./reports
import ./reruns
import ./saved_night { Night }

// Carries a stock exchange's unfilled orders to the next trading day.
data Options {
  book: cli.File,        // the folder that keeps the book, with a folder for each night
  input: cli.File,       // the folder with the day's files
  rules: cli.File,       // the exchange's adjustment table
  day: time.Date,        // the trading day that has closed
  opens: Opening,        // when trading resumes, such as 2027-01-11T09:30:00-05:00
  first: Bool,           // this is the book's first night
  long_closure: Bool,    // trading really resumes more than seven days after --day
  now: time.Timestamp?,  // take this as the time, to rehearse or to follow a delayed opening
}

Options is cli.Cli {
  book as "BOOK",
  input as "INPUT",
  rules as "--table FILE",
  day as "--day DATE",
  opens as "--opens TIME",
  now as "--now TIME"
}

// What's saved is the night that was worked out from the book and the input, with its own reports.
claim before archive.save(_, night, files) {
  last nights.run returned worked_out
    and identical(worked_out, night)
    and last reports.all(reported) returned published
    and identical(reported, night)
    and published == files
}

claim before nights.run(previous, replaced, input) {
  last archive.load_previous returned last_night
    and identical(last_night, previous)
    and last archive.load_if_run returned last_edition
    and identical(last_edition, replaced)
    and last inputs.read_all returned files
    and identical(files.rules, input.rules)
    and identical(files.activity, input.activity)
    and identical(files.announcements, input.announcements)
}

// An edition is never replaced without the check that trading hasn't resumed on it.
claim before archive.save(_, night, _) {
  last archive.load_if_run returned replaced
    and if replaced is some(last_edition) {
      last reruns.check_can_replace(checked, against, _) returned _
        and identical(checked, night)
        and identical(against, last_edition)
    }
}

// A day with a waiting stop is never taken for one on which nothing was triggered.
claim before nights.run(previous, _, input) {
  last inputs.read_all returned files
    and (files.missing_triggers is none or not nights.had_stops(previous, input.activity))
}

// A file's last row is only believed if it's whole.
claim before csv.decode(text, _, _) { text.ends_with("\n") }

// A run reads nothing until it's its turn, or it could save older files over a newer edition.
claim before inputs.read_all(_, _) { io.lock returned _ }
claim before archive.recover(_) { io.lock returned _ }

// A night that an interrupted save set aside is never taken for one that hasn't been run.
claim before archive.load_previous(_, _, _) { archive.recover returned _ }
claim before archive.load_if_run(_, _) { archive.recover returned _ }

claim never uses files except [files.read, io.make_folders, io.lock, archive.recover, archive.save]

fn run(options: Options) -> Night {
  book = options.book.path()
  output = archive.night_folder(book, options.day)
  if io.is_within(options.input.path(), output) or io.is_within(options.rules.path(), output) {
    fail Refusal { message: "an input is inside the folder that this night replaces" }
  }

  if options.first { io.make_folders(book) }

  // The slash makes a missing book an error. Without it, `lock` would create a file of that name.
  _lock = io.lock("{book}/")
  archive.recover(book)
  inputs.Files { rules, activity, announcements, missing_triggers } =
    inputs.read_all(options.input.path(), options.rules.path())
  previous = archive.load_previous(book, options.day, options.first)
  if missing_triggers is some(failure) and nights.had_stops(previous, activity) { fail failure }

  replaced = archive.load_if_run(book, options.day)
  night = nights.run(previous, replaced, Input {
    dates: Dates { closed: options.day, opens: options.opens },
    rules,
    activity,
    announcements,
    is_long_closure: options.long_closure,
  })

  files = reports.all(night)
  if replaced is some(last_edition) {
    reruns.check_can_replace(night, last_edition, options.now else time.Timestamp.of(Clock.now()))
  }

  archive.save(book, night, files)
  night
}

fn report(exit_code: u8, message: Str) -> u8 {
  io.report(exit_code, "overnight: {system.unquoted_line(message)}")
}

fn main() -> u8 {
  options = cli.read<Options>("overnight") catch e { return cli.report(e) }
  night = run(options) catch e {
    return match e {
      Refusal(refused) => report(1, refused.message)
      archive.Damaged(damaged) => report(3, "the saved night of {damaged.night} is damaged")
      archive.SetAside(moved) =>
        report(3, "an interrupted save set the night of {moved.night} aside. See README.md")
      io.Error(failure) => report(3, "{failure}")
      error.Error(failure) => report(3, "can't save the night: {failure.operator_message()}")
    }
  }

  Console.print(reports.summary(night))
  if night.too_late.is_empty() { return 0 }
  report(
    4,
    "the night is saved, but these came too late to adjust any order: {night.too_late.join(", ")}",
  )
}
