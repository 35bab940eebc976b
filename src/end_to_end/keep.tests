// Lists with kept entries, and each way that a --keep is refused.
import server/scenarios { CommandResult, run_command, write_file }
import /src/main { refusal, with_tool }

test "a wanted range is split around a kept entry" with scenarios {
  expected = """
    10.0.0.0/23         # 0 extra addresses
    10.0.2.0/24         # 0 extra addresses
    10.0.3.0/24         # 0 extra addresses
    # 3 entries (limit 3), 0 extra addresses in all.
    # One more entry would save 0 extra addresses.

    """
  with_tool(() => {
    write_file("wanted", "10.0.0.0/22\n")
    expect run_command("wanted --keep 10.0.3.0/24 --limit 3") == CommandResult { stdout: expected }
    expect run_command("wanted --keep 10.0.3.0/24 --limit 2")
      == refusal(1, ["a limit of 2 can't be met; the smallest limit that works is 3"])
  })
}

test "a kept entry is printed even if none of it is wanted" with scenarios {
  expected = """
    9.9.9.8/30          # 4 extra addresses
    #   9.9.9.8-9.9.9.11
    10.0.0.0/22         # 512 extra addresses
    #   10.0.1.0-10.0.2.255
    # 2 entries (limit 2), 516 extra addresses in all.
    # One more entry would save 512 extra addresses.

    """
  with_tool(() => {
    write_file("wanted", "10.0.0.0/24\n10.0.3.0/24\n")
    expect run_command("wanted --keep 9.9.9.8/30 --limit 2 --show-extra")
      == CommandResult { stdout: expected }
  })
}

test "a kept entry isn't split, even with entries to spare" with scenarios {
  expected = """
    10.0.0.0/22         # 512 extra addresses
    10.0.4.0/24         # 0 extra addresses
    # 2 entries (limit 5), 512 extra addresses in all.
    # One more entry would save 0 extra addresses.

    """
  with_tool(() => {
    write_file("wanted", "10.0.0.0/24\n10.0.3.0-10.0.4.255\n")
    expect run_command("wanted --keep 10.0.0.0/22 --limit 5") == CommandResult { stdout: expected }
  })
}

test "either family may have kept entries, and one that's repeated counts once" with scenarios {
  expected = """
    10.0.0.0/22         # 512 extra addresses
    192.0.2.7/32        # 0 extra addresses
    2001:db8::/126      # 3 extra addresses
    # IPv4: 2 entries (limit 2), 512 extra addresses.
    # IPv6: 1 entry, 3 extra addresses.
    # 3 entries (limit 4), 515 extra addresses in all.
    # One more entry would save 512 extra addresses.

    """
  keep = "--keep 2001:db8::/126 --keep 192.0.2.7 --keep 192.0.2.7/32"
  with_tool(() => {
    write_file("wanted", "10.0.0.0/24\n10.0.2.0/24\n192.0.2.7\n2001:db8::1\n")
    expect run_command("wanted {keep} --limit 4 --v4-limit 2") == CommandResult { stdout: expected }
  })
}

test "a kept entry counts toward the limits, even if nothing is wanted" with scenarios {
  messages = [
    "an IPv6 limit of 0 can't be met; the smallest IPv6 limit that works is 1",
    "a limit of 0 can't be met; the smallest limit that works is 1",
  ]
  with_tool(() => {
    write_file("wanted", "# Nobody yet.\n")
    expect run_command("wanted --keep ::/0 -n 0 --v6-limit 0") == refusal(1, messages)
  })
}

test "a bad --keep is refused by name, ahead of any file" with scenarios {
  (keep, problem) = each(
    ("10.0.3.1/24", "10.0.3.1/24 has stray host bits (its network is 10.0.3.0/24)"),
    ("10.0.3.0-10.0.3.255", "10.0.3.0-10.0.3.255 is a range, not an address or a prefix"),
    ("10.0.3.0/33", "10.0.3.0/33 isn't an address or a prefix"),
    ("10.0.2.0/23 --keep 10.0.3.0/24", "10.0.2.0/23 overlaps --keep 10.0.3.0/24"),
    ("::/0 --keep ::1 --keep ten", "ten isn't an address or a prefix"),
  )
  (file, limit) = (each("wanted", "nowhere"), each(3, 5))
  with_tool(() => {
    write_file("wanted", "10.0.0.0/22\n")
    expect run_command("{file} --keep {keep} --limit {limit}") == refusal(2, ["--keep {problem}"])
  })
}

test "keeping a prefix doesn't override --forbid or the allowed lengths" with scenarios {
  (options, problem) = each(
    ("10.0.1.0/24 -f guests", "10.0.1.0/24 overlaps guests:1: 10.0.1.128/25, which is forbidden"),
    ("10.0.0.7 --v4-lengths 8-24", "10.0.0.7/32 has a length that --v4-lengths doesn't allow"),
    ("::/16 --v6-lengths 32-64", "::/16 has a length that --v6-lengths doesn't allow"),
  )
  limit = each(0, 9)
  with_tool(() => {
    expect run_command("offices -n {limit} --keep {options}")
      == refusal(1, ["no limit works, since --keep {problem}"])
  })
}

test "a kept prefix is refused for its lowest forbidden address" with scenarios {
  message = "no limit works, since --keep 10.0.1.0/24"
    + " overlaps banned:2: 10.0.1.128/26, which is forbidden"
  with_tool(() => {
    write_file("wanted", "10.0.0.0/24\n")
    write_file("banned", "10.0.1.200\n10.0.1.128/26\n")
    expect run_command("wanted --forbid banned --keep 10.0.1.0/24 --limit 9")
      == refusal(1, [message])
  })
}

test "a kept prefix with both faults is refused for its length" with scenarios {
  message = "no limit works, since --keep 10.0.1.0/25 has a length that --v4-lengths doesn't allow"
  with_tool(() => {
    write_file("wanted", "10.0.0.0/24\n")
    write_file("banned", "10.0.1.7\n")
    expect run_command("wanted --forbid banned --keep 10.0.1.0/25 --v4-lengths 8-24 --limit 0")
      == refusal(1, [message])
  })
}
