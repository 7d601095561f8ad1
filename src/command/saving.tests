// Reading saved nights, and saving one when disks fail, runs are killed or two run at once.
import codec
import sim
import server/scenarios {
  check_all_or_nothing, check_concurrent, main_host, read_file_bytes, run_command, write_file,
}
import ../main {
  carry, failed, friday, friday_again, friday_orders, monday, noon, notices_of, one_order,
  opening_book, tuesday, with_tool, write_announcements, write_day,
}

// Friday's second edition, as it was saved before orders had instructions. It splits b1, cancels x1
// and restores q1.
const night_without_instructions =
  "iRkF6gXODKxLqFw5j+eiMrsE+wJiG6T6QGsAgiu74cgZWlFYGTIwMjctMDEtMTFUMDk6MzA6MDAtMDU6MDCjAgStY+yG"
    + "5EkJXdhd2pAqolbSwL4SYhss+kBrAEJiMURBTEZBREFDTUWC6bnu6xgZGwCMhkehAo4aCIGD2F2OuZvqQVMBhFA7KqI6"
    + "40rlwFuqREFDTUXB6bmCp2Z7xwIBGV1RwpcXgum57usYMhsARsMjg05KL3JMrQAAAYbkSQld2F3akCqiVtLAvhJiG6T6"
    + "QGsAQngxREFMRkFDWFlagum57usBGwCMhkehAo4aCIGD2F2OuZvqQVIBhFA7KqI640rlwHYBQ1hZWsHpuYKnZnvHAQoZ"
    + "XVHBQXzADn6G5EkJXdhd2pAqolbSwL4SYhuk+kBrAEJxMURBTEZBQlFRgum57usBGwCMhkdggzYDUOEZ8mZBU4KOuZvq"
    + "AYRQOyqiOuNK5cBbqkRBQ01Fwem5gqdme8cCARldUUFSgo65m+oBhFA7KqI640rlwHYBQ1hZWsHpuYKnZnvHAQoZXVFB"
    + "RIKOuZvqAuBiQVJBU2hiQVMBgo65m+oBhFA7KqI640rlwFuqREFDTUXB6bmCp2Z7xwIBGV1RYkFSAYKOuZvqAYRQOyqi"
    + "OuNK5cB2AUNYWVrB6bmCp2Z7xwEKGV1RYkFEAYKOuZvqAYRQOyqiOuNK5cDL4UJRUcH3phsA4fUFGV1RYkFEAoKOuZvq"
    + "AuDgYKECu2OB94bkSQld2F3akCqiVtLAvhJiG6T6QGsAQnExREFMRkFCUVGC6bnu6wEbAIyGR8DeV6ID2F2OuZvqQVIB"
    + "hFA7KqI640rlwHYBQ1hZWsHpuYKnZnvHAQoZXVFBUwGEUDsqojrjSuXAW6pEQUNNRcHpuYKnZnvHAgEZXVEOPeb+"

test "a night that was saved before orders had instructions can be rerun and carried on"
    with scenarios {
  with_tool(() => {
    saved = codec.from_base64(night_without_instructions) else panic("that's base64")
    write_file("book/2027-01-08/night.saved", saved)
    if each(true, false) {
      write_day("""
        {one_order}
        x1,ALFA,XYZ,buy,1,12,2027-01-08T15:03:00Z
        q1,ALFA,QQ,buy,1,12,2027-01-08T15:03:00Z
        """)
      carry("{friday} {noon}")
      told = notices_of("ALFA", "2027-01-08") else panic("it has notices")
      expect told.ends_with("2027-01-11,2,q1,QQ,buy,restored,,,,,,1,12.00,,,,\n")
    }

    write_day(cancellations: "x1,2027-01-11T15:00:00Z")
    carry(monday)
    expect opening_book("2027-01-11")
      == "ACME,buy,6.00,50,b1,ALFA,2027-01-08T15:01:00Z\n"
        + "QQ,buy,12.00,1,q1,ALFA,2027-01-08T15:03:00Z\n"
  })
}

test "a damaged night is never read" (position: u16, is_cut: Bool) with scenarios {
  with_tool(() => {
    write_day(friday_orders)
    carry(friday)
    var saved = read_file_bytes("book/2027-01-08/night.saved") else panic("it was saved")
    at = Int(position) % saved.size
    if is_cut { saved.truncate(at) } else { saved[at] ^= 1 }
    write_file("book/2027-01-08/night.saved", saved)
    write_day()
    expect run_command(monday) == failed(3, "the saved night of 2027-01-08 is damaged")
  })
}

test "a night that's copied to another day's folder isn't taken for that day's" with scenarios {
  with_tool(() => {
    write_day()
    carry(friday)
    saved = read_file_bytes("book/2027-01-08/night.saved") else panic("it was saved")
    write_file("book/2027-01-11/night.saved", saved)
    expect run_command(tuesday) == failed(3, "the saved night of 2027-01-11 is damaged")
  })
}

test "whatever fails, a night is saved whole or not at all" with scenarios {
  with_tool(() => {
    write_day(friday_orders)
    carry(friday)
    write_day(fills: "f1,b1,5,2027-01-11T16:00:00Z")
    check_all_or_nothing(monday)
  })
}

test "whatever fails, a correction is saved whole or not at all" with scenarios {
  with_tool(() => {
    write_day(friday_orders, announcements: "S,1,split,ACME,2027-01-11,,3,2")
    carry(friday)
    write_announcements("S,2,split,ACME,2027-01-11,,2,1")
    check_all_or_nothing(friday_again)
  })
}

test "a correction and the next night, run at once, take turns" with scenarios {
  set_time_limit(120s)
  with_tool(() => {
    write_day(friday_orders)
    carry(friday)
    write_day()
    carry(monday)
    write_announcements("S,1,split,ACME,2027-01-12,,2,1")
    correction = "{monday} --now 2027-01-12T08:00:00-05:00"
    if each(true, false) {
      check_concurrent(correction, tuesday)
    } else {
      check_concurrent(tuesday, correction)
    }
  })
}

// This is more than a run makes.
const most_file_operations = 200

test "a slow run with the old files doesn't undo a correction" with scenarios {
  with_tool(() => {
    write_day(one_order)
    carry(friday)
    operation = each(1..=most_file_operations)
    (slow, corrected) = sim.pause_at_file_operation(
      operation,
      2s,
      () => run_command(friday_again),
      _ => {
        write_day(one_order, cancellations: "b1,2027-01-08T20:00:00Z")
        run_command(friday_again)
      },
    )

    expect slow.exit_code == 0
    if corrected is some(ran) {
      expect operation < most_file_operations and ran.exit_code == 0
      expect opening_book("2027-01-08") == ""
    }
  })
}

// Such a disk, like NFS or SMB, moves the old edition aside before the new one takes its name.
fn use_disk_without_swaps() {
  main_host().edit_disk(disk => { disk.supports_swaps = false })
}

// Cancels an order by a reverse split, and kills the run that withdraws it before this operation.
fn kill_correction(operation: Int) {
  use_disk_without_swaps()
  write_day(one_order, announcements: "R,1,reverse_split,ACME,2027-01-11,,1,10")
  carry(friday)
  write_announcements("R,2,withdrawn,,,,,")
  (_, killed) = sim.pause_at_file_operation(
    operation,
    2s,
    () => run_command(friday_again),
    caller => sim.kill(caller),
  )

  if operation == most_file_operations { expect killed is none }
}

const restored_notice = "2027-01-11,2,b1,ACME,buy,restored,,,,,,25,12.00,,,,\n"

test "a correction that's killed on a disk without swaps still takes back its notices"
    with scenarios {
  with_tool(() => {
    kill_correction(each(1..=most_file_operations))
    carry(friday_again)
    expect notices_of("ALFA", "2027-01-08") == restored_notice
  })
}

test "whatever fails on a disk without swaps, the next run finds one edition or the other"
    with scenarios {
  with_tool(() => {
    use_disk_without_swaps()
    write_day(friday_orders, announcements: "S,1,split,ACME,2027-01-11,,3,2")
    carry(friday)
    write_announcements("S,2,split,ACME,2027-01-11,,2,1")

    // After the opening, a rerun is refused on the old edition, and prints the new one's number.
    check_all_or_nothing(friday_again, reads: ["{friday} {noon}"])
  })
}

test "an edition that was set aside and then copied isn't passed over" with scenarios {
  with_tool(() => {
    kill_correction(each(1..=most_file_operations))
    for path, contents in main_host().edit_disk(disk => copy disk.files) {
      if path.strip_prefix("book/") is some(name) { write_file("copied/{name}", contents) }
    }

    command = friday_again.replace("book", "copied")
    if read_file_bytes("copied/2027-01-08/night.saved") is none {
      expect run_command(command)
        == failed(3, "an interrupted save set the night of 2027-01-08 aside. See README.md")
    } else {
      carry(command)
      expect notices_of("ALFA", "2027-01-08", book: "copied") == restored_notice
    }
  })
}
