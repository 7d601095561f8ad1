// Reads the files that the exchange supplies.
import csv
import io
import json
import time
import ./adjustment_table { AdjustmentTable }
import ./announcements { Action, Announcement, Effect, Kind, Ratio }
import ./orders { Broker, Code, Marks, Order, Price, Shares, Side, Terms }
import ./refusal { Refusal }
import ./trading { Activity, Cancellation, Fill, Trigger }

// A Bool would also take such spellings as N and 1.
type YesOrNo = yes | no

// A time.Date would also take midnight in UTC, which may be another date at the exchange.
data BareDate { date: time.Date }

BareDate is Shown, FromText {
  misfit = "must be a date, such as 2027-01-11"

  fn text(self) -> Text { "{@date}" }

  fn read(text: Str) -> BareDate? { BareDate { date: try time.Date.read(text) } }
}

data OrderRow {
  order: Code,
  broker: Broker,
  symbol: Code,
  side: Side,
  shares: Shares,
  limit: Price,
  time: time.Timestamp,
  stop: Price?,
  expires: BareDate?,
  do_not_reduce: YesOrNo?,
  do_not_increase: YesOrNo?,
}

OrderRow is csv.Csv

const instruction_columns: [Str] = ["stop", "expires", "do_not_reduce", "do_not_increase"]

// A withdrawal needs only its id, its revision and its kind.
data AnnouncementRow {
  announcement: Code,
  revision: Int,
  kind: Text,
  symbol: Code?,
  ex_date: time.Date?,
  cash: Price?,
  shares_after: Shares?,
  shares_before: Shares?,
}

AnnouncementRow is csv.Csv

// What the table and the day's files say.
pub data Files {
  rules: AdjustmentTable,
  activity: Activity,
  announcements: List<(Code, Announcement)>,
  // The failure to find triggers.csv. It only counts if a stop was waiting, which the book knows.
  missing_triggers: io.Error?,
}

// Every other file has to be there, so that one that didn't arrive isn't taken for a quiet day.
pub fn read_all(folder: Path, table_file: Path) -> Files {
  rules = read_table(table_file)
  orders = read_orders(folder)
  fills = read_sheet(folder, "fills.csv").rows<Fill>()
  cancellations = read_timed_orders<Cancellation>(folder, "cancellations.csv")
  announcements = read_announcements(folder)
  (triggers, missing_triggers) = read_triggers(folder)
  activity = Activity { orders, fills, cancellations, triggers }
  Files { rules, activity, announcements, missing_triggers }
}

fn read_table(file: Path) -> AdjustmentTable {
  text = io.read(file)
  json.decode_strict<AdjustmentTable>(text) catch e { fail Refusal { message: "the table: {e}" } }
}

fn read_orders(folder: Path) -> List<Order> {
  read_sheet(folder, "orders.csv").rows<OrderRow>(instruction_columns).map(row => Order {
    id: row.order,
    broker: row.broker,
    symbol: row.symbol,
    side: row.side,
    terms: Terms { shares: row.shares, limit: row.limit, stop: row.stop },
    entered: row.time,
    expires: row.expires?.date,
    marks: Marks {
      do_not_reduce: row.do_not_reduce == :yes,
      do_not_increase: row.do_not_increase == :yes,
    },
  })
}

fn read_announcements(folder: Path) -> List<(Code, Announcement)> {
  read_sheet(folder, "announcements.csv").rows<AnnouncementRow>()
    .map(row => (row.announcement, Announcement { revision: row.revision, action: row.action() }))
}

// Returns the rows, or else the failure to find the file.
fn read_triggers(folder: Path) -> (List<Trigger>, io.Error?) {
  triggers = read_timed_orders<Trigger>(folder, "triggers.csv") catch io.Error(failure) {
    if failure.reason is not :missing { fail failure }
    return ([], failure)
  }

  (triggers, none)
}

// Reads a file whose rows have just an order and a time. The orders and the fills have those
// columns too, and unknown ones are ignored, so only their `shares` gives them away.
fn read_timed_orders<T: csv.Csv + Owned>(folder: Path, name: Str) -> List<T> {
  sheet = read_sheet(folder, name)
  if sheet.columns.has("shares") {
    fail Refusal {
      message: "{name}: it has a shares column, so it may be another of the day's files",
    }
  }

  sheet.rows<T>()
}

// One of the day's files, which is whole and has a header.
data Sheet { name: Text, text: Text, columns: List<Text> }

fn read_sheet(folder: Path, name: Str) -> Sheet {
  file: Path = "{folder}/{name}"
  contents = io.read(file)

  // This comes first, since a cut can fall inside a character.
  if not contents.ends_with("\n") {
    fail Refusal { message: "{name}: it doesn't end in a newline, so it may have been cut short" }
  }

  text = contents.into_text() else fail io.error(file, :not_utf8)
  header = csv.named_reader(text, ',') catch e { fail Refusal { message: "{name}: {e}" } }
  columns = copy header.names
  Sheet { name, text, columns }
}

fn Sheet.rows<T: csv.Csv + Owned>(self, allow_missing: [Str] = []) -> List<T> {
  csv.decode<T>(@text, ',', csv.RecordOptions { allow_missing }) catch e {
    fail Refusal { message: "{@name}: {e}" }
  }
}

fn AnnouncementRow.action(self) -> Action? {
  if @kind == "withdrawn" { return none }
  kind = Kind.from_name(@kind)
    else fail @refusal("needs a kind of {Kind.all.map(each => each.name).join(", ")} or withdrawn")

  Action {
    symbol: @symbol else fail @refusal("needs a symbol"),
    ex_date: @ex_date else fail @refusal("needs an ex_date"),
    kind,
    effect: @effect(kind),
  }
}

// A ratio has to point the way that its kind says, which catches one that's upside down.
fn AnnouncementRow.effect(self, kind: Kind) -> Effect {
  claim if succeeds { (kind is :split | :stock_dividend) == result.adds_shares() }

  match kind {
    :cash_dividend | :special_dividend => {
      (some(amount), none, none) =
        (@cash, @shares_after, @shares_before) else fail @refusal("needs cash, and no shares")
      :cash(amount)
    }
    :stock_dividend | :split => {
      ratio = @ratio()
      if ratio.after <= ratio.before { fail @refusal("needs more shares after than before") }
      :shares(ratio)
    }
    :reverse_split => {
      ratio = @ratio()
      if ratio.after >= ratio.before { fail @refusal("needs fewer shares after than before") }
      :shares(ratio)
    }
  }
}

fn AnnouncementRow.ratio(self) -> Ratio {
  (none, some(after), some(before)) = (@cash, @shares_after, @shares_before)
    else fail @refusal("needs shares_after and shares_before, and no cash")
  Ratio { after, before }
}

fn AnnouncementRow.refusal(self, problem: Str) -> Refusal {
  Refusal { message: "announcements.csv: {@announcement} revision {@revision} {problem}" }
}
