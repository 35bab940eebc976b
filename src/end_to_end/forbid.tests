// What --forbid keeps out, and the refusals when it clashes with what's wanted.
import server/scenarios { CommandResult, run_command, write_file }
import /src/main { refusal, with_tool }

test "every forbidden file counts" with scenarios {
  with_tool(() => {
    expect run_command("offices hosts -n 3 -f guests -f printer")
      == refusal(1, ["a limit of 3 can't be met; the smallest limit that works is 4"])
  })
}

test "a conflict names both lines" with scenarios {
  message = "no limit works, since offices:2: 10.0.0.0/24 is wanted"
    + " and overlaps offices:2: 10.0.0.0/24, which is forbidden"
  with_tool(() => {
    expect run_command("hosts offices -n 9 -f printer -f offices") == refusal(1, [message])
  })
}

test "of several conflicts, the one at the lowest address is named" with scenarios {
  message = "no limit works, since offices:3: 10.0.2.0/24 is wanted"
    + " and overlaps banned:4: 10.0.2.0-10.0.3.0, which is forbidden"
  with_tool(() => {
    write_file("banned", "2001:db8::1\n10.0.8.0/24\n10.0.1.0/24\n10.0.2.0-10.0.3.0\n")
    expect run_command("lab hosts offices -n 9 -f banned") == refusal(1, [message])
  })
}

test "the lowest conflict is named, whatever the order of the lines" with scenarios {
  message = "no limit works, since wanted:2: 10.0.2.0/24 is wanted"
    + " and overlaps banned:3: 10.0.2.128-10.0.3.9, which is forbidden"
  with_tool(() => {
    write_file("wanted", "10.0.8.0/24\n10.0.2.0/24\n")
    write_file("banned", "10.0.8.7\n# lab\n10.0.2.128-10.0.3.9\n")
    expect run_command("wanted --forbid banned --limit 9") == refusal(1, [message])
  })
}

test "forbidding an IPv4 address doesn't forbid its IPv6 form" with scenarios {
  expected = """
    10.0.1.0/24         # 0 extra addresses
    ::ffff:10.0.0.1/128  # 0 extra addresses
    # 2 entries (limit 2), 0 extra addresses in all.
    # One more entry would save 0 extra addresses.

    """
  with_tool(() => {
    write_file("wanted", "::ffff:10.0.0.1\n10.0.1.0/24\n")
    write_file("banned", "10.0.0.0/24\n")
    expect run_command("wanted --forbid banned --limit 2") == CommandResult { stdout: expected }
  })
}

test "a blocked address is reported after a conflict, and before any limit" with scenarios {
  blocked = "no limit works, since every allowed entry for part of wanted:2: 10.0.2.7"
    + " overlaps banned:3: 10.0.2.1, which is forbidden"
  conflict = "no limit works, since lab:1: 2001:db8::/64 is wanted"
    + " and overlaps lab:1: 2001:db8::/64, which is forbidden"
  with_tool(() => {
    write_file("wanted", "10.0.5.1\n10.0.2.7\n10.0.0.0/24\n")
    write_file("banned", "10.0.5.2\n10.0.2.9\n10.0.2.1\n10.0.1.0/24\n")
    arguments = "wanted -f banned -n 0 --v4-lengths 8-24"
    expect run_command(arguments) == refusal(1, [blocked])
    expect run_command("{arguments} --keep 10.0.1.0/24") == refusal(1, [blocked])
    expect run_command("lab {arguments} -f lab") == refusal(1, [conflict])
  })
}
