// These tests run the real main, and the real Python, on a simulated machine.
import addr { Addr, Net }
import server/scenarios { CommandResult, run_command, start_command, write_file }

pub fn with_tool(scene: fn()) {
  scenarios.run(
    main,
    autostart: false,
    files: [
      ("offices", "# Offices\n10.0.0.0/24\n10.0.2.0/24\n"),
      ("hosts", "10.0.8.0\n10.0.8.2/31\n"),
      ("guests", "10.0.1.128/25\n"),
      ("printer", "10.0.8.1\n"),
      ("typos", "10.0.0.1/24\n10.0.4.0/24\nten\n"),
      ("lab", "2001:db8::/64\n2001:db8:0:2::1-2001:db8:0:3:ffff:ffff:ffff:ffff\n"),
      ("empty", ""),
    ],
    scene,
  )
}

pub fn refusal(exit_code: u8, messages: [Str]) -> CommandResult {
  CommandResult { exit_code, stderr: messages.map(message => "allowlist: {message}\n").join("") }
}

pub fn entries_in(report: Str) -> List<Net> {
  report.lines().filter(line => not line.starts_with("#")).map(line => {
    addr.parse_net(line.cut(' ').0) else panic("a line that isn't a comment is an entry")
  })
}

test "prints the list, each entry's extra addresses and what one more would save" with scenarios {
  expected = """
    10.0.0.0/22         # 512 extra addresses
    10.0.8.0/30         # 1 extra address
    # 2 entries (limit 2), 513 extra addresses in all.
    # One more entry would save 512 extra addresses.

    """
  with_tool(() => {
    expect run_command("offices hosts --limit 2") == CommandResult { stdout: expected }
  })
}

test "--show-extra lists the extra addresses under each entry" with scenarios {
  expected = """
    10.0.0.0/22         # 512 extra addresses
    #   10.0.1.0-10.0.1.255
    #   10.0.3.0-10.0.3.255
    10.0.8.0/30         # 1 extra address
    #   10.0.8.1
    # 2 entries (limit 2), 513 extra addresses in all.
    # One more entry would save 512 extra addresses.

    """
  with_tool(() => {
    expect run_command("offices hosts -n 2 --show-extra") == CommandResult { stdout: expected }
  })
}

test "--show-extra lists them under an IPv6 entry too" with scenarios {
  expected = """
    2001:db8::/62       # 18,446,744,073,709,551,617 extra addresses
    #   2001:db8:0:1::-2001:db8:0:2::
    # 1 entry (limit 1), 18,446,744,073,709,551,617 extra addresses in all.
    # One more entry would save 18,446,744,073,709,551,616 extra addresses.

    """
  with_tool(() => {
    expect run_command("lab -n 1 --show-extra") == CommandResult { stdout: expected }
  })
}

test "a report that's read back makes its extra addresses wanted" with scenarios {
  report = """
    10.0.0.0/22         # 512 extra addresses
    #   10.0.1.0-10.0.1.255
    #   10.0.3.0-10.0.3.255
    # 1 entry (limit 1), 512 extra addresses in all.
    # One more entry would save 512 extra addresses.

    """
  expected = """
    10.0.0.0/22         # 0 extra addresses
    # 1 entry (limit 2), 0 extra addresses in all.
    # One more entry would save 0 extra addresses.

    """
  with_tool(() => {
    write_file("report", report)
    expect run_command("report --limit 2") == CommandResult { stdout: expected }
  })
}

test "wanted files with only comments give an empty list" with scenarios {
  limit = each(0, 5)
  expected = """
    # 0 entries (limit {limit}), 0 extra addresses in all.
    # One more entry would save 0 extra addresses.

    """
  with_tool(() => {
    write_file("wanted", "# Nobody yet.\n")
    expect run_command("wanted -n {limit}") == CommandResult { stdout: expected }
  })
}

test "a limit that's too small is refused with the smallest that works" with scenarios {
  with_tool(() => {
    expect run_command("offices hosts -n 2 -f guests")
      == refusal(1, ["a limit of 2 can't be met; the smallest limit that works is 3"])
    expect run_command("offices hosts -n 3 -f guests").exit_code == 0
  })
}

test "a family's limit leaves the rest of the entries to the other" with scenarios {
  expected = """
    10.0.0.0/24         # 0 extra addresses
    192.0.2.0/24        # 0 extra addresses
    2001:db8::/62       # 36,893,488,147,419,103,232 extra addresses
    # IPv4: 2 entries, 0 extra addresses.
    # IPv6: 1 entry (limit 1), 36,893,488,147,419,103,232 extra addresses.
    # 3 entries (limit 3), 36,893,488,147,419,103,232 extra addresses in all.
    # One more entry would save 36,893,488,147,419,103,232 extra addresses.

    """
  with_tool(() => {
    write_file("wanted", "10.0.0.0/24\n192.0.2.0/24\n2001:db8::/64\n2001:db8:0:2::/64\n")
    expect run_command("wanted -n 3 --v6-limit 1") == CommandResult { stdout: expected }
  })
}

test "one more entry goes to just one family" with scenarios {
  expected = """
    10.0.0.0/22         # 512 extra addresses
    2001:db8::/125      # 6 extra addresses
    # IPv4: 1 entry (limit 1), 512 extra addresses.
    # IPv6: 1 entry (limit 1), 6 extra addresses.
    # 2 entries (limit 10), 518 extra addresses in all.
    # One more entry would save 512 extra addresses.

    """
  with_tool(() => {
    write_file("wanted", "10.0.0.0/24\n10.0.2.0/24\n2001:db8::1\n2001:db8::6\n")
    expect run_command("wanted -n 10 --v4-limit 1 --v6-limit 1")
      == CommandResult { stdout: expected }
  })
}

test "a family with no entries gets its line too" with scenarios {
  expected = """
    10.0.8.0/30         # 1 extra address
    # IPv4: 1 entry (limit 1,000), 1 extra address.
    # IPv6: 0 entries, 0 extra addresses.
    # 1 entry (limit 1), 1 extra address in all.
    # One more entry would save 1 extra address.

    """
  with_tool(() => {
    expect run_command("hosts -n 1 --v4-limit 1000") == CommandResult { stdout: expected }
  })
}

test "each limit that's too small gets a line" with scenarios {
  messages = [
    "an IPv4 limit of 1 can't be met; the smallest IPv4 limit that works is 2",
    "an IPv6 limit of 0 can't be met; the smallest IPv6 limit that works is 1",
    "a limit of 2 can't be met; the smallest limit that works is 3",
  ]
  files = "offices lab -f guests"
  with_tool(() => {
    expect run_command("{files} -n 2 --v6-limit 0 --v4-limit 1") == refusal(1, messages)
    expect run_command("{files} -n 3 --v6-limit 0 --v4-limit 2") == refusal(1, [messages[1]])
    expect run_command("{files} -n 3 --v6-limit 1 --v4-limit 2").exit_code == 0
  })
}

test "a wanted range is split or widened to an allowed length" with scenarios {
  expected = """
    10.0.0.0/16         # 0 extra addresses
    10.1.0.0/16         # 0 extra addresses
    10.4.0.0/22         # 767 extra addresses
    #   10.4.1.0-10.4.2.6
    #   10.4.2.8-10.4.3.255
    # 3 entries (limit 3), 767 extra addresses in all.
    # One more entry would save 512 extra addresses.

    """
  v6_lengths = each("", " --v6-lengths 0")  // They make no difference to IPv4.
  with_tool(() => {
    write_file("wanted", "10.0.0.0/15\n10.4.0.0/24\n10.4.2.7\n")
    expect run_command("wanted -n 3{v6_lengths} --v4-lengths 16-24,8 --show-extra")
      == CommandResult { stdout: expected }
  })
}

test "a range is split where widening it would let in a forbidden address" with scenarios {
  expected = """
    10.0.0.0/24         # 252 extra addresses
    10.0.1.6/32         # 0 extra addresses
    10.0.1.7/32         # 0 extra addresses
    # 3 entries (limit 5), 252 extra addresses in all.
    # One more entry would save 252 extra addresses.

    """
  with_tool(() => {
    write_file("wanted", "10.0.0.8/30\n10.0.1.6/31\n")
    write_file("banned", "10.0.1.200\n")
    expect run_command("wanted -f banned -n 5 --v4-lengths 16,24,32")
      == CommandResult { stdout: expected }
  })
}

test "the saving is found without listing the entries that it takes" with scenarios {
  expected = """
    2001:db8::/79       # 281,474,976,710,656 extra addresses
    # 1 entry (limit 281,474,976,710,655), 281,474,976,710,656 extra addresses in all.
    # One more entry would save 281,474,976,710,656 extra addresses.

    """
  with_tool(() => {
    write_file("wanted", "2001:db8::/80\n")
    expect run_command("wanted -n {(1 << 48) - 1} --v6-lengths 79,128")
      == CommandResult { stdout: expected }
  })
}

test "the smallest limits are exact, however large they are" with scenarios {
  messages = [
    "an IPv4 limit of 1 can't be met; the smallest IPv4 limit that works is 2",
    "a limit of 60 can't be met; the smallest limit that works is 340282366920938463463374607431768211458",
  ]
  with_tool(() => {
    write_file("wanted", "10.0.0.0/15\n::/0\n")
    expect run_command("wanted -n 60 --v4-lengths 16-32 --v4-limit 1 --v6-lengths 128")
      == refusal(1, messages)
  })
}

test "a list that can't be written exits with 3" with scenarios {
  with_tool(() => {
    process = start_command("hosts -n 1")
    process.close_output()
    expect process.wait_for_exit(1m) == 3
  })
}

// A world has 8 addresses of each family, and each may be in a wanted or a forbidden file. The
// model works out the report one address at a time, and calls none of the program's code.
type FileNumber = Int where 0 <= it <= 3
type Listing = unlisted | wanted(FileNumber) | forbidden(FileNumber)
data Host { address: Addr, listing: Listing }

fn Host.is_wanted(self) -> Bool { @listing is :wanted(_) }

fn hosts_from(origin: Str, listings: [Listing]) -> List<Host> {
  first = addr.parse(origin) else panic("the origin is an address")
  List.filled_by(listings.size, at => {
    var bytes = first.bytes()
    bytes[bytes.size - 1] += u8(at)
    Host { address: addr.from_bytes(bytes) else panic("the size is kept"), listing: listings[at] }
  })
}

// Writes each run of the chosen hosts as one range.
fn runs(hosts: [Host], is_chosen: fn(Host) -> Bool) -> List<Text> {
  var found = List<Text>()
  for run in hosts.chunks_by(host => (is_chosen(host), host.address is :v4(_))) {
    if not is_chosen(run[0]) { continue }
    (first, last) = (run[0].address, run[run.size - 1].address)
    found.push(if run.size == 1 { "{first}" } else { "{first}-{last}" })
  }

  found
}

fn write_runs(name: Str, lines: [Text], line_end: Str) {
  write_file(name, if lines.is_empty() { "# None." } else { lines.join(line_end) })
}

// Returns the arguments that name the files.
fn write_files(hosts: [Host]) -> Text {
  var wanted = List<Text>(), forbidden = List<Text>()
  for number, line_end in ["\n", "\r\n", "\r", " # note\n\n"] {
    write_runs("w{number}", runs(hosts, host => host.listing == :wanted(number)), line_end)
    write_runs("f{number}", runs(hosts, host => host.listing == :forbidden(number)), line_end)
    wanted.push("w{number}")
    forbidden.push("-f f{number}")
  }

  (wanted + forbidden).join(" ")
}

fn Host.is_under(self, entries: [Net]) -> Bool {
  entries.any(entry => entry.contains_exact(@address))
}

fn extra_under(entries: [Net], hosts: [Host]) -> Int {
  hosts.count(host => host.is_under(entries) and not host.is_wanted())
}

fn counted(extra: Int) -> Text { extra.with_noun("extra address", "extra addresses") }

fn model_report(hosts: [Host], entries: [Net], limit: Int, saving: Int) -> Text {
  var lines = List<Text>()
  for entry in entries {
    lines.push("{"{entry}".pad_end(18)}  # {counted(extra_under([entry], hosts))}")
    for run in runs(hosts, host => host.is_under([entry]) and not host.is_wanted()) {
      lines.push("#   {run}")
    }
  }

  used = entries.size.with_noun("entry", "entries")
  lines.push("# {used} (limit {limit}), {counted(extra_under(entries, hosts))} in all.")
  lines.push("# One more entry would save {counted(saving)}.")
  lines.join("\n") + "\n"
}

test "the report agrees with every address of every file" (v4: [Listing; 8], v6: [Listing; 8])
    with scenarios {
  (v4_origin, v6_origin) = each(
    ("255.255.255.248", "::"),
    ("0.0.0.0", "ffff:ffff:ffff:ffff:ffff:ffff:ffff:fff8"),
    ("10.0.0.8", "::ffff:10.0.0.8"),
  )
  hosts = hosts_from(v4_origin, v4) + hosts_from(v6_origin, v6)

  with_tool(() => {
    files = write_files(hosts)
    results = List.filled_by(10, limit => run_command("{files} --show-extra -n {limit}"))
    smallest = results.find_where(result => result.exit_code == 0)
      else panic("one entry for every two addresses is enough")
    for limit in 0..smallest {
      message = "a limit of {limit} can't be met; the smallest limit that works is {smallest}"
      expect results[limit] == refusal(1, [message])
    }

    for limit in smallest..9 {
      entries = entries_in(results[limit].stdout)
      expect entries.size <= limit
      for host in hosts {
        if host.listing != :unlisted { expect host.is_under(entries) == host.is_wanted() }
      }

      // Else there could be extra addresses that the model doesn't count.
      expect entries.all(entry => entry.prefix_length >= entry.first.bytes().size * 8 - 3)

      next_entries = entries_in(results[limit + 1].stdout)
      saving = extra_under(entries, hosts) - extra_under(next_entries, hosts)
      expect results[limit] == CommandResult { stdout: model_report(hosts, entries, limit, saving) }
    }
  })
}
