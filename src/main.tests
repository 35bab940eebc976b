// These tests run the real main, and the real Python, on a simulated machine.
import server/scenarios { CommandResult, run_command, start_command }

fn with_tool(scene: fn()) {
  scenarios.run(
    main,
    autostart: false,
    files: [
      ("offices", "# Offices\n10.0.0.0/24\n10.0.2.0/24\n"),
      ("hosts", "10.0.8.0\n10.0.8.2/31\n"),
      ("guests", "10.0.1.128/25\n"),
      ("printer", "10.0.8.1\n"),
      ("typos", "10.0.0.1/24\n10.0.4.0/24\nten\n"),
      ("empty", ""),
    ],
    scene,
  )
}

fn refusal(exit_code: u8, messages: [Str]) -> CommandResult {
  CommandResult { exit_code, stderr: messages.map(message => "allowlist: {message}\n").join("") }
}

test "prints the list, each entry's extra addresses and what one more would save" with scenarios {
  expected = """
    10.0.0.0/22         # 512 extra addresses
    10.0.8.0/30         # 1 extra address
    # 2 entries (limit 2), 513 extra addresses in all.
    # One more entry would save 512 extra addresses.

    """
  with_tool(() => {
    expect run_command("offices hosts --limit 2") == CommandResult { stdout: expected }
  })
}

test "--show-extra lists the extra addresses under each entry" with scenarios {
  expected = """
    10.0.0.0/22         # 512 extra addresses
    #   10.0.1.0-10.0.1.255
    #   10.0.3.0-10.0.3.255
    10.0.8.0/30         # 1 extra address
    #   10.0.8.1
    # 2 entries (limit 2), 513 extra addresses in all.
    # One more entry would save 512 extra addresses.

    """
  with_tool(() => {
    expect run_command("offices hosts -n 2 --show-extra") == CommandResult { stdout: expected }
  })
}

test "an empty file gives an empty list" with scenarios {
  expected = """
    # 0 entries (limit 5), 0 extra addresses in all.
    # One more entry would save 0 extra addresses.

    """
  with_tool(() => {
    expect run_command("empty -n 5") == CommandResult { stdout: expected }
  })
}

test "a limit that's too small is refused with the smallest that works" with scenarios {
  with_tool(() => {
    expect run_command("offices hosts -n 2 -f guests")
      == refusal(1, ["a limit of 2 can't be met; the smallest limit that works is 3"])
    expect run_command("offices hosts -n 3 -f guests").exit_code == 0
  })
}

test "every forbidden file counts" with scenarios {
  with_tool(() => {
    expect run_command("offices hosts -n 3 -f guests -f printer")
      == refusal(1, ["a limit of 3 can't be met; the smallest limit that works is 4"])
  })
}

test "a conflict names both lines" with scenarios {
  message = "no limit works, since offices:2: 10.0.0.0/24 is wanted"
    + " and overlaps offices:2: 10.0.0.0/24, which is forbidden"
  with_tool(() => {
    expect run_command("hosts offices -n 9 -f printer -f offices") == refusal(1, [message])
  })
}

test "bad lines are refused, whether they're wanted or forbidden" with scenarios {
  arguments = each("typos -n 9", "hosts -n 9 -f typos")
  messages = [
    "typos:1: 10.0.0.1/24 has stray host bits (its network is 10.0.0.0/24)",
    "typos:3: ten isn't an address, a prefix or a range",
  ]
  with_tool(() => { expect run_command(arguments) == refusal(2, messages) })
}

test "a missing file isn't taken for an empty one" with scenarios {
  arguments = each("nowhere -n 9", "hosts -n 9 -f nowhere")
  with_tool(() => {
    expect run_command(arguments) == refusal(2, ["nowhere: no such file or folder"])
  })
}

test "a wrong command line exits with 2" with scenarios {
  arguments = each("hosts", "-n 3", "hosts -n -1", "hosts -n many")
  with_tool(() => {
    result = run_command(arguments)
    expect result.exit_code == 2 and result.stdout == ""
  })
}

test "a list that can't be written exits with 3" with scenarios {
  with_tool(() => {
    process = start_command("hosts -n 1")
    process.close_output()
    expect process.wait_for_exit(1m) == 3
  })
}
