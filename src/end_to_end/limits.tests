// Limits and allowed lengths: the lists that meet them, and the refusals when none can.
import server/scenarios { CommandResult, run_command, write_file }
import /src/main { refusal, with_tool }

test "a limit that's too small is refused with the smallest that works" with scenarios {
  with_tool(() => {
    expect run_command("offices hosts -n 2 -f guests")
      == refusal(1, ["a limit of 2 can't be met; the smallest limit that works is 3"])
    expect run_command("offices hosts -n 3 -f guests").exit_code == 0
  })
}

test "a family's limit leaves the rest of the entries to the other" with scenarios {
  expected = """
    10.0.0.0/24         # 0 extra addresses
    192.0.2.0/24        # 0 extra addresses
    2001:db8::/62       # 36,893,488,147,419,103,232 extra addresses
    # IPv4: 2 entries, 0 extra addresses.
    # IPv6: 1 entry (limit 1), 36,893,488,147,419,103,232 extra addresses.
    # 3 entries (limit 3), 36,893,488,147,419,103,232 extra addresses in all.
    # One more entry would save 36,893,488,147,419,103,232 extra addresses.

    """
  with_tool(() => {
    write_file("wanted", "10.0.0.0/24\n192.0.2.0/24\n2001:db8::/64\n2001:db8:0:2::/64\n")
    expect run_command("wanted -n 3 --v6-limit 1") == CommandResult { stdout: expected }
  })
}

test "one more entry goes to just one family" with scenarios {
  expected = """
    10.0.0.0/22         # 512 extra addresses
    2001:db8::/125      # 6 extra addresses
    # IPv4: 1 entry (limit 1), 512 extra addresses.
    # IPv6: 1 entry (limit 1), 6 extra addresses.
    # 2 entries (limit 10), 518 extra addresses in all.
    # One more entry would save 512 extra addresses.

    """
  with_tool(() => {
    write_file("wanted", "10.0.0.0/24\n10.0.2.0/24\n2001:db8::1\n2001:db8::6\n")
    expect run_command("wanted -n 10 --v4-limit 1 --v6-limit 1")
      == CommandResult { stdout: expected }
  })
}

test "a family with no entries gets its line too" with scenarios {
  expected = """
    10.0.8.0/30         # 1 extra address
    # IPv4: 1 entry (limit 1,000), 1 extra address.
    # IPv6: 0 entries, 0 extra addresses.
    # 1 entry (limit 1), 1 extra address in all.
    # One more entry would save 1 extra address.

    """
  with_tool(() => {
    expect run_command("hosts -n 1 --v4-limit 1000") == CommandResult { stdout: expected }
  })
}

test "each limit that's too small gets a line" with scenarios {
  messages = [
    "an IPv4 limit of 1 can't be met; the smallest IPv4 limit that works is 2",
    "an IPv6 limit of 0 can't be met; the smallest IPv6 limit that works is 1",
    "a limit of 2 can't be met; the smallest limit that works is 3",
  ]
  files = "offices lab -f guests"
  with_tool(() => {
    expect run_command("{files} -n 2 --v6-limit 0 --v4-limit 1") == refusal(1, messages)
    expect run_command("{files} -n 3 --v6-limit 0 --v4-limit 2") == refusal(1, [messages[1]])
    expect run_command("{files} -n 3 --v6-limit 1 --v4-limit 2").exit_code == 0
  })
}

test "a wanted range is split or widened to an allowed length" with scenarios {
  expected = """
    10.0.0.0/16         # 0 extra addresses
    10.1.0.0/16         # 0 extra addresses
    10.4.0.0/22         # 767 extra addresses
    #   10.4.1.0-10.4.2.6
    #   10.4.2.8-10.4.3.255
    # 3 entries (limit 3), 767 extra addresses in all.
    # One more entry would save 512 extra addresses.

    """
  v6_lengths = each("", " --v6-lengths 0")  // They make no difference to IPv4.
  with_tool(() => {
    write_file("wanted", "10.0.0.0/15\n10.4.0.0/24\n10.4.2.7\n")
    expect run_command("wanted -n 3{v6_lengths} --v4-lengths 16-24,8 --show-extra")
      == CommandResult { stdout: expected }
  })
}

test "a range is split where widening it would let in a forbidden address" with scenarios {
  expected = """
    10.0.0.0/24         # 252 extra addresses
    10.0.1.6/32         # 0 extra addresses
    10.0.1.7/32         # 0 extra addresses
    # 3 entries (limit 5), 252 extra addresses in all.
    # One more entry would save 252 extra addresses.

    """
  with_tool(() => {
    write_file("wanted", "10.0.0.8/30\n10.0.1.6/31\n")
    write_file("banned", "10.0.1.200\n")
    expect run_command("wanted -f banned -n 5 --v4-lengths 16,24,32")
      == CommandResult { stdout: expected }
  })
}

test "the saving is found without listing the entries that it takes" with scenarios {
  expected = """
    2001:db8::/79       # 281,474,976,710,656 extra addresses
    # 1 entry (limit 281,474,976,710,655), 281,474,976,710,656 extra addresses in all.
    # One more entry would save 281,474,976,710,656 extra addresses.

    """
  with_tool(() => {
    write_file("wanted", "2001:db8::/80\n")
    expect run_command("wanted -n {(1 << 48) - 1} --v6-lengths 79,128")
      == CommandResult { stdout: expected }
  })
}

test "the smallest limits are exact, however large they are" with scenarios {
  messages = [
    "an IPv4 limit of 1 can't be met; the smallest IPv4 limit that works is 2",
    "a limit of 60 can't be met; the smallest limit that works is 340282366920938463463374607431768211458",
  ]
  with_tool(() => {
    write_file("wanted", "10.0.0.0/15\n::/0\n")
    expect run_command("wanted -n 60 --v4-lengths 16-32 --v4-limit 1 --v6-lengths 128")
      == refusal(1, messages)
  })
}
