// A table or a day's file that's malformed, cut short, missing or misplaced.
import server/scenarios { CommandResult, read_file_bytes, remove_file, run_command, write_file }
import ../main {
  announcement_header, carry, failed, first_monday, friday, friday_again, friday_orders, monday,
  one_order, one_sell, one_stop, opening_book, refused, with_tool, write_day, write_sheet,
}
import ../samples { example_table_json }

// Each is a column, and values that it doesn't take.
const bad_instructions: [(Str, [Str])] = [
  ("stop", ["0", "-1", "none", "$5", "1.000000001", "92233720369", " "]),
  (
    "expires",
    [
      "never",
      "2027-02-30",
      "2027-1-11",
      "01/11/2027",
      "20270111",
      "2027-01-11T00:00:00Z",
      "2027-01-11 00:00:00",
      " ",
    ],
  ),
  ("do_not_reduce", ["maybe", "YES", "Yes", "y", "true", "1", " yes", " "]),
  ("do_not_increase", ["maybe", "No", "n", "false", "0", "no "]),
]

test "an instruction with any other value is refused" with scenarios {
  with_tool(() => {
    for (column, values) in bad_instructions {
      for value in values {
        write_day("{one_order},{value}", instructions: column)
        ran = run_command(friday)
        expect ran.exit_code == 1 and ran.stderr.starts_with("overnight: orders.csv: {column}: ")
      }
    }
  })
}

const bad_announcements: [(Str, Str)] = [
  ("split,ACME,2027-01-11,,1,2", "needs more shares after than before"),
  ("stock_dividend,ACME,2027-01-11,,1,1", "needs more shares after than before"),
  ("reverse_split,ACME,2027-01-11,,2,1", "needs fewer shares after than before"),
  ("split,ACME,2027-01-11,1,2,1", "needs shares_after and shares_before, and no cash"),
  ("cash_dividend,ACME,2027-01-11,1,2,", "needs cash, and no shares"),
  ("cash_dividend,,2027-01-11,1,,", "needs a symbol"),
  ("cash_dividend,ACME,,1,,", "needs an ex_date"),
  (
    "merger,ACME,2027-01-11,,,",
    "needs a kind of cash_dividend, special_dividend, stock_dividend, split, reverse_split or withdrawn",
  ),
]

test "an announcement has to fit its kind" with scenarios {
  with_tool(() => {
    for (row, problem) in bad_announcements {
      write_day(announcements: "A,1,{row}")
      expect run_command(friday) == refused("announcements.csv: A revision 1 {problem}")
    }
  })
}

test "an amount with too many places is refused, and not rounded" with scenarios {
  with_tool(() => {
    write_day(announcements: "D,1,cash_dividend,ACME,2027-01-11,0.250000001,,")
    ran = run_command(friday)
    expect ran.exit_code == 1 and ran.stderr.starts_with("overnight: announcements.csv: cash: ")
  })
}

// Each is a text in the example's table, what replaces it, and the message.
const bad_tables: [(Str, Str, Str)] = [
  (`"from": 0,`, `"from": 0.5,`, `"price_steps": must begin with a band from 0`),
  (`"from": 1,`, `"from": 0,`, `"price_steps": must be in rising order`),
  (
    `"from": 1,`,
    `"from": 1.005,`,
    `"price_steps": each band must start at a multiple of its own step and of the one before`,
  ),
  (`"step": 0.01`, `"step": 0`, `"price_steps[1].step": must be above zero`),
  (`"lot": 1,`, "", `"lot": is needed`),
]

test "a table has to be whole, and its steps have to fit together" with scenarios {
  with_tool(() => {
    write_day()
    for (good, bad, problem) in bad_tables {
      write_file("table", example_table_json.replace(good, bad))
      expect run_command(friday) == refused("the table: {problem}")
    }
  })
}

test "the table needs no last newline" with scenarios {
  with_tool(() => {
    write_day()
    write_file("table", example_table_json.trim())
    carry(friday)
  })
}

test "a malformed, empty or missing file is named" with scenarios {
  with_tool(() => {
    write_day("b1,ALFA,ACME,buy,25,0,2027-01-08T15:01:00Z")
    expect run_command(friday) == refused("orders.csv: limit: must be above zero, on line 2")

    write_day()
    write_file("in/fills.csv", "")
    expect run_command(friday) == cut_short("fills.csv")

    write_file("in/fills.csv", "\n")
    expect run_command(friday)
      == refused("fills.csv: fill: there's no column with this name, on line 1")

    write_file("in/fills.csv", [0xff, '\n'])
    expect run_command(friday) == failed(3, `"in/fills.csv": it isn't UTF-8 text`)

    remove_file("in/fills.csv")
    expect run_command(friday) == failed(3, `"in/fills.csv": no such file or folder`)
  })
}

test "bad triggers are reported before the book is looked at, and missing ones after"
    with scenarios {
  with_tool(() => {
    write_day(one_stop, instructions: "stop")
    expect run_command("{monday} --first") == failed(3, `"in/triggers.csv": no such file or folder`)
    expect run_command(monday)
      == refused("the book has no night before 2027-01-11. To start a book, use --first")

    write_file("in/triggers.csv", [0xff, '\n'])
    expect run_command(monday) == failed(3, `"in/triggers.csv": it isn't UTF-8 text`)
  })
}

fn cut_short(name: Str) -> CommandResult {
  refused("{name}: it doesn't end in a newline, so it may have been cut short")
}

test "a stock dividend that's cut short isn't believed" with scenarios {
  with_tool(() => {
    write_day("1,ALFA,ACME,sell,100,50.00,2027-01-11T10:00:00-05:00")
    write_file(
      "in/announcements.csv",
      "{announcement_header}\nK1,1,stock_dividend,ACME,2027-01-12,,105,10",
    )
    expect run_command(first_monday) == cut_short("announcements.csv")
  })
}

// The last column is ignored, and lets a cut fall inside a character.
const whole_files: [(Str, [Str])] = [
  ("orders.csv", ["order,broker,symbol,side,shares,limit,time,note", "{one_order},café"]),
  ("fills.csv", ["fill,order,time,shares", "f1,b1,2027-01-08T16:00:00Z,15"]),
  ("cancellations.csv", ["order,time", "b1,2027-01-08T17:00:00Z"]),
  ("triggers.csv", ["order,time", "s1,2027-01-08T17:00:00Z"]),
  ("announcements.csv", [announcement_header, "K1,1,stock_dividend,ACME,2027-01-11,,105,100"]),
]

test "wherever a day's file is cut, it's refused unless it ends with a whole line" with scenarios {
  with_tool(() => {
    (name, lines) = whole_files[each(0..whole_files.size)]
    ending = each("\n", "\r\n")
    whole = lines.join(ending) + ending
    if name == "triggers.csv" {
      write_day(one_stop, instructions: "stop")
    } else {
      write_day(one_order)
    }

    for size in 0..=whole.size {
      write_file("in/{name}", whole.bytes[..size])
      if size == lines[0].size + ending.size or size == whole.size {
        carry(friday_again)
      } else {
        expect run_command(friday_again) == cut_short(name)
      }
    }
  })
}

test "a copy of the fills isn't taken for the cancellations" with scenarios {
  with_tool(() => {
    fill = "F1,1,10,2027-01-08T10:30:00-05:00"
    write_day(one_sell, fill)
    write_sheet("in/cancellations.csv", "fill,order,shares,time", fill)
    expect run_command(friday) == refused(
      "cancellations.csv: it has a shares column, so it may be another of the day's files"
    )

    write_day(one_sell, fill)
    carry(friday)
    expect opening_book("2027-01-08") == "ACME,sell,50.00,90,1,ALFA,2027-01-08T15:01:00Z\n"
  })
}

// Only the cancellations and the triggers have the same columns.
test "one of the day's files is refused under another's name, even with no rows" with scenarios {
  with_tool(() => {
    (name, own_lines) = whole_files[each(0..whole_files.size)]
    for (_, lines) in whole_files {
      if lines[0] == own_lines[0] { continue }
      exported_header = "\u{feff}\"{lines[0].replace(",", `","`)}\"\r"
      for text in [lines.join("\n"), "{lines[0]}", exported_header] {
        write_day(one_order)
        write_file("in/{name}", "{text}\n")
        ran = run_command(friday)
        expect ran.exit_code == 1 and ran.stderr.starts_with("overnight: {name}: ")
      }
    }
  })
}

table InputFile | path: Str {
  rules         | "table"
  orders        | "in/orders.csv"
  fills         | "in/fills.csv"
  cancellations | "in/cancellations.csv"
  announcements | "in/announcements.csv"
}

test "damaged input is carried or refused, and never crashes" (
  file: InputFile,
  position: u16,
  new_byte: Ascii?,
) with scenarios {
  with_tool(() => {
    write_day(
      friday_orders,
      "f1,b1,5,2027-01-08T16:00:00Z",
      "b2,2027-01-08T17:00:00Z",
      "S,1,split,ACME,2027-01-11,,3,2",
    )
    var contents = read_file_bytes(file.path) else panic("it was written")
    at = Int(position) % contents.size
    if new_byte is some(byte) { contents[at] = byte } else { contents.truncate(at) }
    write_file(file.path, contents)
    ran = run_command(friday)
    expect ran.exit_code is 0 | 1 | 4
    expect (opening_book("2027-01-08") is none) == (ran.exit_code == 1)
  })
}

test "a night doesn't replace its own input" with scenarios {
  with_tool(() => {
    expect run_command(friday.replace(" in ", " book/2027-01-08/in "))
      == refused("an input is inside the folder that this night replaces")
  })
}
