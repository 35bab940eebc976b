// What's printed for a list.
import server/scenarios { CommandResult, run_command, start_command, write_file }
import /src/main { with_tool }

test "prints the list, each entry's extra addresses and what one more would save" with scenarios {
  expected = """
    10.0.0.0/22         # 512 extra addresses
    10.0.8.0/30         # 1 extra address
    # 2 entries (limit 2), 513 extra addresses in all.
    # One more entry would save 512 extra addresses.

    """
  with_tool(() => {
    expect run_command("offices hosts --limit 2") == CommandResult { stdout: expected }
  })
}

test "--show-extra lists the extra addresses under each entry" with scenarios {
  expected = """
    10.0.0.0/22         # 512 extra addresses
    #   10.0.1.0-10.0.1.255
    #   10.0.3.0-10.0.3.255
    10.0.8.0/30         # 1 extra address
    #   10.0.8.1
    # 2 entries (limit 2), 513 extra addresses in all.
    # One more entry would save 512 extra addresses.

    """
  with_tool(() => {
    expect run_command("offices hosts -n 2 --show-extra") == CommandResult { stdout: expected }
  })
}

test "--show-extra lists them under an IPv6 entry too" with scenarios {
  expected = """
    2001:db8::/62       # 18,446,744,073,709,551,617 extra addresses
    #   2001:db8:0:1::-2001:db8:0:2::
    # 1 entry (limit 1), 18,446,744,073,709,551,617 extra addresses in all.
    # One more entry would save 18,446,744,073,709,551,616 extra addresses.

    """
  with_tool(() => {
    expect run_command("lab -n 1 --show-extra") == CommandResult { stdout: expected }
  })
}

test "a report that's read back makes its extra addresses wanted" with scenarios {
  report = """
    10.0.0.0/22         # 512 extra addresses
    #   10.0.1.0-10.0.1.255
    #   10.0.3.0-10.0.3.255
    # 1 entry (limit 1), 512 extra addresses in all.
    # One more entry would save 512 extra addresses.

    """
  expected = """
    10.0.0.0/22         # 0 extra addresses
    # 1 entry (limit 2), 0 extra addresses in all.
    # One more entry would save 0 extra addresses.

    """
  with_tool(() => {
    write_file("report", report)
    expect run_command("report --limit 2") == CommandResult { stdout: expected }
  })
}

test "wanted files with only comments give an empty list" with scenarios {
  limit = each(0, 5)
  expected = """
    # 0 entries (limit {limit}), 0 extra addresses in all.
    # One more entry would save 0 extra addresses.

    """
  with_tool(() => {
    write_file("wanted", "# Nobody yet.\n")
    expect run_command("wanted -n {limit}") == CommandResult { stdout: expected }
  })
}

test "a list that can't be written exits with 3" with scenarios {
  with_tool(() => {
    process = start_command("hosts -n 1")
    process.close_output()
    expect process.wait_for_exit(1m) == 3
  })
}
