// These tests run the real main on a simulated machine.
import server/scenarios { CommandResult, run_command, write_file }

const orders_header = "order,broker,symbol,side,shares,limit,time\n"
const book_header = "symbol,side,limit,shares,order,broker,entered\n"

fn with_tool(scene: fn()) { scenarios.run(main, autostart: false, scene) }

test "the day's orders open in line" with scenarios {
  with_tool(() => {
    write_file(
      "in/orders.csv",
      orders_header + """
        s1,ALFA,ACME,sell,10,12.5,2027-01-08T10:00:00-05:00
        b1,ALFA,ACME,buy,20,12,2027-01-08T15:01:00Z
        """,
    )
    expect run_command("in").stdout == book_header + """
      ACME,buy,12.00,20,b1,ALFA,2027-01-08T15:01:00Z
      ACME,sell,12.50,10,s1,ALFA,2027-01-08T15:00:00Z

      """
  })
}
