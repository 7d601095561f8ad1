// Reads the files that the exchange supplies.
import csv
import io
import time
import ./orders { Broker, Code, Order, Price, Shares, Side, Terms }
import ./refusal { Refusal }
import ./trading { Activity, Cancellation, Fill }

data OrderRow {
  order: Code,
  broker: Broker,
  symbol: Code,
  side: Side,
  shares: Shares,
  limit: Price,
  time: time.Timestamp,
}

OrderRow is csv.Csv

// Every file has to be there, so that one that didn't arrive isn't taken for a quiet day.
pub fn read_activity(folder: Path) -> Activity {
  Activity {
    orders: read_orders(folder),
    fills: read_rows<Fill>(folder, "fills.csv"),
    cancellations: read_rows<Cancellation>(folder, "cancellations.csv"),
  }
}

fn read_orders(folder: Path) -> List<Order> {
  read_rows<OrderRow>(folder, "orders.csv").map(row => Order {
    id: row.order,
    broker: row.broker,
    symbol: row.symbol,
    side: row.side,
    terms: Terms { shares: row.shares, limit: row.limit },
    entered: row.time,
  })
}

fn read_rows<T: csv.Csv + Owned>(folder: Path, name: Str) -> List<T> {
  text = io.read_text("{folder}/{name}")
  csv.decode<T>(text, ',') catch e { fail Refusal { message: "{name}: {e}" } }
}
