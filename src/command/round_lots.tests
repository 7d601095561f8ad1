// A book with round lots and three price steps, through its first night and the day after.
import server/scenarios { read_file, run_command, write_file }
import ../main {
  failed, first_monday, monday, notices_of, opened, opening_book, refused, tuesday, wednesday,
  with_tool, write_announcements, write_day, write_sheet,
}

// The lot is 100 shares, the step is 5 cents from 25.00, and a reverse split adjusts.
const round_lot_table = """
  \{
    "lot": 100,
    "price_steps": [
      \{ "from": 0, "step": 0.0001 },
      \{ "from": 1, "step": 0.01 },
      \{ "from": 25, "step": 0.05 }
    ],
    "cash_dividend": \{ "buy": "adjust", "sell": "keep" },
    "special_dividend": \{ "buy": "adjust", "sell": "adjust" },
    "stock_dividend": \{ "buy": "adjust", "sell": "adjust" },
    "split": \{ "buy": "adjust", "sell": "adjust" },
    "reverse_split": \{ "buy": "adjust", "sell": "adjust" }
  }
  """

const round_lot_orders = """
  1,ALFA,ACME,buy,101,50.00,2027-01-11T10:01:00-05:00
  2,BRAVO,ACME,buy,200,50.05,2027-01-11T10:02:00-05:00
  3,BRAVO,ACME,sell,60,52.00,2027-01-11T10:03:00-05:00
  4,ALFA,BOLT,sell,2500,0.5001,2027-01-11T10:04:00-05:00
  5,ALFA,ACME,buy,100,49.95,2027-01-11T10:00:00-05:00
  """

const round_lot_news = "S1,1,split,ACME,2027-01-12,,3,2\nR1,1,reverse_split,BOLT,2027-01-12,,1,10"

const round_lot_counts = "2 announcements applied, 4 orders open, 4 adjusted, 1 cancelled"

// The orders come as a spreadsheet exports them, with a byte-order mark and CR LF.
fn carry_round_lots() {
  write_file("table", round_lot_table)
  write_day(round_lot_orders, announcements: round_lot_news)
  orders = read_file("in/orders.csv") else panic("it was written")
  write_file("in/orders.csv", "\u{feff}" + orders.replace("\n", "\r\n"))
  expect run_command(first_monday) == opened("2027-01-12, edition 1: {round_lot_counts}")
}

test "a night rounds to the table's lots and steps, and reports what's left over" with scenarios {
  with_tool(() => {
    carry_round_lots()
    expect opening_book("2027-01-11")
      == "ACME,buy,33.35,300,2,BRAVO,2027-01-11T15:02:00Z\n"
        + "ACME,buy,33.30,100,5,ALFA,2027-01-11T15:00:00Z\n"
        + "ACME,buy,33.30,100,1,ALFA,2027-01-11T15:01:00Z\n"
        + "BOLT,sell,5.01,200,4,ALFA,2027-01-11T15:04:00Z\n"
    expect notices_of("ALFA", "2027-01-11")
      == "2027-01-12,1,1,ACME,buy,adjusted,S1,1,split,101,50.00,100,33.30,51 1/2,,,\n"
        + "2027-01-12,1,4,BOLT,sell,adjusted,R1,1,reverse_split,2500,0.5001,200,5.01,50,,,\n"
        + "2027-01-12,1,5,ACME,buy,adjusted,S1,1,split,100,49.95,100,33.30,50,,,\n"
    expect notices_of("BRAVO", "2027-01-11")
      == "2027-01-12,1,2,ACME,buy,adjusted,S1,1,split,200,50.05,300,33.35,0,,,\n"
        + "2027-01-12,1,3,ACME,sell,cancelled,S1,1,split,60,52.00,,,,less than one lot is left,,\n"
  })
}

test "a night in round lots is delayed and corrected, and the next day has to fit it"
    with scenarios {
  with_tool(() => {
    carry_round_lots()
    delayed = "{monday.replace("09:30:00", "13:00:00")} --first"
    expect run_command("{delayed} --now 2027-01-12T09:00:00-05:00")
      == opened("2027-01-12, edition 1: {round_lot_counts}")

    write_announcements(round_lot_news.replace(",3,2", ",2,1"))
    expect run_command("{delayed} --now 2027-01-12T11:00:00-05:00") == refused(
      "announcement S1 has two different revisions numbered 1. "
        + "A correction needs a higher number, and a new announcement a new id"
    )

    write_day(round_lot_orders.replace("4,ALFA", "4,BRAVO"), announcements: round_lot_news)
    expect run_command("{delayed} --now 2027-01-12T12:00:00-05:00")
      == opened("2027-01-12, edition 2: {round_lot_counts}")
    told = notices_of("ALFA", "2027-01-11") else panic("it has notices")
    expect told.ends_with("\n2027-01-12,2,4,BOLT,sell,not_open,,,,,,,,,,,\n")

    write_day(fills: "F1,1,101,2027-01-12T14:00:00-05:00")
    expect run_command(tuesday) == refused("fill F1 is for 101 shares, but order 1 has 100 left")

    write_day()
    expect run_command(wednesday)
      == refused("the day after 2027-01-11 is 2027-01-12, not 2027-01-13")

    write_sheet("in/triggers.csv", "fill,order,shares,time", "")
    expect run_command(tuesday)
      == refused("triggers.csv: it has a shares column, so it may be another of the day's files")

    write_day(triggers: "")
    expect run_command(tuesday.replace("-05:00", "")) == failed(
      2,
      "--opens must be a time with its offset, such as 2027-01-11T09:30:00-05:00 (see --help)",
    )
  })
}
