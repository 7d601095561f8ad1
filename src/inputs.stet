// Reads the files that the exchange supplies.
import csv
import io
import time
import ./orders { Broker, Code, Order, Price, Shares, Side, Terms }

// Input that's malformed, or that contradicts the saved book.
pub data Refusal { message: Text }

data OrderRow {
  order: Code,
  broker: Broker,
  symbol: Code,
  side: Side,
  shares: Shares,
  limit: Price,
  time: time.Timestamp,
}

OrderRow is csv.Csv

pub fn read_orders(folder: Path) -> List<Order> {
  read_rows<OrderRow>(folder, "orders.csv").map(row => Order {
    id: row.order,
    broker: row.broker,
    symbol: row.symbol,
    side: row.side,
    terms: Terms { shares: row.shares, limit: row.limit },
    entered: row.time,
  })
}

fn read_rows<T: csv.Csv + Owned>(folder: Path, name: Str) -> List<T> {
  text = io.read_text("{folder}/{name}")
  if text.is_blank() {
    fail Refusal { message: "{name}: the header row is missing" }
  }

  csv.decode<T>(text, ',') catch e { fail Refusal { message: "{name}: {e}" } }
}
