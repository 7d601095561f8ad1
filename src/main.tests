// These tests run the real main on a simulated machine.
import server/scenarios { CommandResult, remove_file, run_command, write_file }

const book_header = "symbol,side,limit,shares,order,broker,entered\n"

fn with_tool(scene: fn()) { scenarios.run(main, autostart: false, scene) }

// Writes a day's files to the folder `in`, each with its header.
fn write_day(orders: Str = "", fills: Str = "", cancellations: Str = "") {
  write_file("in/orders.csv", "order,broker,symbol,side,shares,limit,time\n{orders}")
  write_file("in/fills.csv", "fill,order,shares,time\n{fills}")
  write_file("in/cancellations.csv", "order,time\n{cancellations}")
}

fn refused(message: Str) -> CommandResult {
  CommandResult { exit_code: 1, stderr: "overnight: {message}\n" }
}

const friday_orders = """
  s1,BRAVO,ACME,sell,10,12.5,2027-01-08T10:00:00-05:00
  b1,ALFA,ACME,buy,25,12,2027-01-08T15:01:00Z
  b2,BRAVO,ACME,buy,30,12.01,2027-01-08T15:02:00Z
  """

test "what's left of the day's orders opens in line" with scenarios {
  with_tool(() => {
    write_day(friday_orders, "f1,b1,5,2027-01-08T16:00:00Z", "b2,2027-01-08T17:00:00Z")
    expect run_command("in").stdout
      == book_header
        + "ACME,buy,12.00,20,b1,ALFA,2027-01-08T15:01:00Z\n"
        + "ACME,sell,12.50,10,s1,BRAVO,2027-01-08T15:00:00Z\n"
  })
}

test "a malformed, empty or missing file is named" with scenarios {
  with_tool(() => {
    write_day("b1,ALFA,ACME,buy,25,0,2027-01-08T15:01:00Z")
    expect run_command("in") == refused("orders.csv: limit: must be above zero, on line 2")

    write_day()
    write_file("in/fills.csv", "")
    expect run_command("in")
      == refused("fills.csv: fill: there's no column with this name, on line 1")

    remove_file("in/fills.csv")
    expect run_command("in") == CommandResult {
      exit_code: 3,
      stderr: "overnight: \"in/fills.csv\": no such file or folder\n",
    }
  })
}
