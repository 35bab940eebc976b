// These tests run the real main, and the real Python, on a simulated machine.
import addr { Addr, Net }
import server/scenarios { CommandResult, run_command, start_command, write_file }

pub fn with_tool(scene: fn()) {
  scenarios.run(
    main,
    autostart: false,
    files: [
      ("offices", "# Offices\n10.0.0.0/24\n10.0.2.0/24\n"),
      ("hosts", "10.0.8.0\n10.0.8.2/31\n"),
      ("guests", "10.0.1.128/25\n"),
      ("printer", "10.0.8.1\n"),
      ("typos", "10.0.0.1/24\n10.0.4.0/24\nten\n"),
      ("lab", "2001:db8::/64\n2001:db8:0:2::1-2001:db8:0:3:ffff:ffff:ffff:ffff\n"),
      ("empty", ""),
    ],
    scene,
  )
}

pub fn refusal(exit_code: u8, messages: [Str]) -> CommandResult {
  CommandResult { exit_code, stderr: messages.map(message => "allowlist: {message}\n").join("") }
}

pub fn entries_in(report: Str) -> List<Net> {
  report.lines().filter(line => not line.starts_with("#")).map(line => {
    addr.parse_net(line.cut(' ').0) else panic("a line that isn't a comment is an entry")
  })
}

test "prints the list, each entry's extra addresses and what one more would save" with scenarios {
  expected = """
    10.0.0.0/22         # 512 extra addresses
    10.0.8.0/30         # 1 extra address
    # 2 entries (limit 2), 513 extra addresses in all.
    # One more entry would save 512 extra addresses.

    """
  with_tool(() => {
    expect run_command("offices hosts --limit 2") == CommandResult { stdout: expected }
  })
}

test "--show-extra lists the extra addresses under each entry" with scenarios {
  expected = """
    10.0.0.0/22         # 512 extra addresses
    #   10.0.1.0-10.0.1.255
    #   10.0.3.0-10.0.3.255
    10.0.8.0/30         # 1 extra address
    #   10.0.8.1
    # 2 entries (limit 2), 513 extra addresses in all.
    # One more entry would save 512 extra addresses.

    """
  with_tool(() => {
    expect run_command("offices hosts -n 2 --show-extra") == CommandResult { stdout: expected }
  })
}

test "--show-extra lists them under an IPv6 entry too" with scenarios {
  expected = """
    2001:db8::/62       # 18,446,744,073,709,551,617 extra addresses
    #   2001:db8:0:1::-2001:db8:0:2::
    # 1 entry (limit 1), 18,446,744,073,709,551,617 extra addresses in all.
    # One more entry would save 18,446,744,073,709,551,616 extra addresses.

    """
  with_tool(() => {
    expect run_command("lab -n 1 --show-extra") == CommandResult { stdout: expected }
  })
}

test "a report that's read back makes its extra addresses wanted" with scenarios {
  report = """
    10.0.0.0/22         # 512 extra addresses
    #   10.0.1.0-10.0.1.255
    #   10.0.3.0-10.0.3.255
    # 1 entry (limit 1), 512 extra addresses in all.
    # One more entry would save 512 extra addresses.

    """
  expected = """
    10.0.0.0/22         # 0 extra addresses
    # 1 entry (limit 2), 0 extra addresses in all.
    # One more entry would save 0 extra addresses.

    """
  with_tool(() => {
    write_file("report", report)
    expect run_command("report --limit 2") == CommandResult { stdout: expected }
  })
}

test "wanted files with only comments give an empty list" with scenarios {
  limit = each(0, 5)
  expected = """
    # 0 entries (limit {limit}), 0 extra addresses in all.
    # One more entry would save 0 extra addresses.

    """
  with_tool(() => {
    write_file("wanted", "# Nobody yet.\n")
    expect run_command("wanted -n {limit}") == CommandResult { stdout: expected }
  })
}

test "a limit that's too small is refused with the smallest that works" with scenarios {
  with_tool(() => {
    expect run_command("offices hosts -n 2 -f guests")
      == refusal(1, ["a limit of 2 can't be met; the smallest limit that works is 3"])
    expect run_command("offices hosts -n 3 -f guests").exit_code == 0
  })
}

test "a family's limit leaves the rest of the entries to the other" with scenarios {
  expected = """
    10.0.0.0/24         # 0 extra addresses
    192.0.2.0/24        # 0 extra addresses
    2001:db8::/62       # 36,893,488,147,419,103,232 extra addresses
    # IPv4: 2 entries, 0 extra addresses.
    # IPv6: 1 entry (limit 1), 36,893,488,147,419,103,232 extra addresses.
    # 3 entries (limit 3), 36,893,488,147,419,103,232 extra addresses in all.
    # One more entry would save 36,893,488,147,419,103,232 extra addresses.

    """
  with_tool(() => {
    write_file("wanted", "10.0.0.0/24\n192.0.2.0/24\n2001:db8::/64\n2001:db8:0:2::/64\n")
    expect run_command("wanted -n 3 --v6-limit 1") == CommandResult { stdout: expected }
  })
}

test "one more entry goes to just one family" with scenarios {
  expected = """
    10.0.0.0/22         # 512 extra addresses
    2001:db8::/125      # 6 extra addresses
    # IPv4: 1 entry (limit 1), 512 extra addresses.
    # IPv6: 1 entry (limit 1), 6 extra addresses.
    # 2 entries (limit 10), 518 extra addresses in all.
    # One more entry would save 512 extra addresses.

    """
  with_tool(() => {
    write_file("wanted", "10.0.0.0/24\n10.0.2.0/24\n2001:db8::1\n2001:db8::6\n")
    expect run_command("wanted -n 10 --v4-limit 1 --v6-limit 1")
      == CommandResult { stdout: expected }
  })
}

test "a family with no entries gets its line too" with scenarios {
  expected = """
    10.0.8.0/30         # 1 extra address
    # IPv4: 1 entry (limit 1,000), 1 extra address.
    # IPv6: 0 entries, 0 extra addresses.
    # 1 entry (limit 1), 1 extra address in all.
    # One more entry would save 1 extra address.

    """
  with_tool(() => {
    expect run_command("hosts -n 1 --v4-limit 1000") == CommandResult { stdout: expected }
  })
}

test "each limit that's too small gets a line" with scenarios {
  messages = [
    "an IPv4 limit of 1 can't be met; the smallest IPv4 limit that works is 2",
    "an IPv6 limit of 0 can't be met; the smallest IPv6 limit that works is 1",
    "a limit of 2 can't be met; the smallest limit that works is 3",
  ]
  files = "offices lab -f guests"
  with_tool(() => {
    expect run_command("{files} -n 2 --v6-limit 0 --v4-limit 1") == refusal(1, messages)
    expect run_command("{files} -n 3 --v6-limit 0 --v4-limit 2") == refusal(1, [messages[1]])
    expect run_command("{files} -n 3 --v6-limit 1 --v4-limit 2").exit_code == 0
  })
}

test "a wanted range is split or widened to an allowed length" with scenarios {
  expected = """
    10.0.0.0/16         # 0 extra addresses
    10.1.0.0/16         # 0 extra addresses
    10.4.0.0/22         # 767 extra addresses
    #   10.4.1.0-10.4.2.6
    #   10.4.2.8-10.4.3.255
    # 3 entries (limit 3), 767 extra addresses in all.
    # One more entry would save 512 extra addresses.

    """
  v6_lengths = each("", " --v6-lengths 0")  // They make no difference to IPv4.
  with_tool(() => {
    write_file("wanted", "10.0.0.0/15\n10.4.0.0/24\n10.4.2.7\n")
    expect run_command("wanted -n 3{v6_lengths} --v4-lengths 16-24,8 --show-extra")
      == CommandResult { stdout: expected }
  })
}

test "a range is split where widening it would let in a forbidden address" with scenarios {
  expected = """
    10.0.0.0/24         # 252 extra addresses
    10.0.1.6/32         # 0 extra addresses
    10.0.1.7/32         # 0 extra addresses
    # 3 entries (limit 5), 252 extra addresses in all.
    # One more entry would save 252 extra addresses.

    """
  with_tool(() => {
    write_file("wanted", "10.0.0.8/30\n10.0.1.6/31\n")
    write_file("banned", "10.0.1.200\n")
    expect run_command("wanted -f banned -n 5 --v4-lengths 16,24,32")
      == CommandResult { stdout: expected }
  })
}

test "the saving is found without listing the entries that it takes" with scenarios {
  expected = """
    2001:db8::/79       # 281,474,976,710,656 extra addresses
    # 1 entry (limit 281,474,976,710,655), 281,474,976,710,656 extra addresses in all.
    # One more entry would save 281,474,976,710,656 extra addresses.

    """
  with_tool(() => {
    write_file("wanted", "2001:db8::/80\n")
    expect run_command("wanted -n {(1 << 48) - 1} --v6-lengths 79,128")
      == CommandResult { stdout: expected }
  })
}

test "a blocked address is reported after a conflict, and before any limit" with scenarios {
  blocked = "no limit works, since every allowed entry for part of wanted:2: 10.0.2.7"
    + " overlaps banned:3: 10.0.2.1, which is forbidden"
  conflict = "no limit works, since lab:1: 2001:db8::/64 is wanted"
    + " and overlaps lab:1: 2001:db8::/64, which is forbidden"
  with_tool(() => {
    write_file("wanted", "10.0.5.1\n10.0.2.7\n10.0.0.0/24\n")
    write_file("banned", "10.0.5.2\n10.0.2.9\n10.0.2.1\n10.0.1.0/24\n")
    arguments = "wanted -f banned -n 0 --v4-lengths 8-24"
    expect run_command(arguments) == refusal(1, [blocked])
    expect run_command("{arguments} --keep 10.0.1.0/24") == refusal(1, [blocked])
    expect run_command("lab {arguments} -f lab") == refusal(1, [conflict])
  })
}

test "the smallest limits are exact, however large they are" with scenarios {
  messages = [
    "an IPv4 limit of 1 can't be met; the smallest IPv4 limit that works is 2",
    "a limit of 60 can't be met; the smallest limit that works is 340282366920938463463374607431768211458",
  ]
  with_tool(() => {
    write_file("wanted", "10.0.0.0/15\n::/0\n")
    expect run_command("wanted -n 60 --v4-lengths 16-32 --v4-limit 1 --v6-lengths 128")
      == refusal(1, messages)
  })
}

test "every forbidden file counts" with scenarios {
  with_tool(() => {
    expect run_command("offices hosts -n 3 -f guests -f printer")
      == refusal(1, ["a limit of 3 can't be met; the smallest limit that works is 4"])
  })
}

test "a conflict names both lines" with scenarios {
  message = "no limit works, since offices:2: 10.0.0.0/24 is wanted"
    + " and overlaps offices:2: 10.0.0.0/24, which is forbidden"
  with_tool(() => {
    expect run_command("hosts offices -n 9 -f printer -f offices") == refusal(1, [message])
  })
}

test "of several conflicts, the one at the lowest address is named" with scenarios {
  message = "no limit works, since offices:3: 10.0.2.0/24 is wanted"
    + " and overlaps banned:4: 10.0.2.0-10.0.3.0, which is forbidden"
  with_tool(() => {
    write_file("banned", "2001:db8::1\n10.0.8.0/24\n10.0.1.0/24\n10.0.2.0-10.0.3.0\n")
    expect run_command("lab hosts offices -n 9 -f banned") == refusal(1, [message])
  })
}

test "the lowest conflict is named, whatever the order of the lines" with scenarios {
  message = "no limit works, since wanted:2: 10.0.2.0/24 is wanted"
    + " and overlaps banned:3: 10.0.2.128-10.0.3.9, which is forbidden"
  with_tool(() => {
    write_file("wanted", "10.0.8.0/24\n10.0.2.0/24\n")
    write_file("banned", "10.0.8.7\n# lab\n10.0.2.128-10.0.3.9\n")
    expect run_command("wanted --forbid banned --limit 9") == refusal(1, [message])
  })
}

test "forbidding an IPv4 address doesn't forbid its IPv6 form" with scenarios {
  expected = """
    10.0.1.0/24         # 0 extra addresses
    ::ffff:10.0.0.1/128  # 0 extra addresses
    # 2 entries (limit 2), 0 extra addresses in all.
    # One more entry would save 0 extra addresses.

    """
  with_tool(() => {
    write_file("wanted", "::ffff:10.0.0.1\n10.0.1.0/24\n")
    write_file("banned", "10.0.0.0/24\n")
    expect run_command("wanted --forbid banned --limit 2") == CommandResult { stdout: expected }
  })
}

test "a file may have a byte-order mark, masks, a spaced dash and lone CRs" with scenarios {
  expected = """
    10.0.0.0/23         # 0 extra addresses
    10.0.2.0/24         # 2 extra addresses
    #   10.0.2.0
    #   10.0.2.255
    # 2 entries (limit 2), 2 extra addresses in all.
    # One more entry would save 0 extra addresses.

    """
  with_tool(() => {
    write_file(
      "wanted",
      "\u{feff}10.0.0.0/255.255.255.0\r10.0.1.0/0.0.0.255 # host mask\r10.0.2.1 - 10.0.2.254\r",
    )
    expect run_command("wanted --limit 2 --show-extra") == CommandResult { stdout: expected }
  })
}

test "bad lines are refused, whether they're wanted or forbidden" with scenarios {
  arguments = each(
    "typos -n 9",
    "hosts -n 9 -f typos",
    "hosts offices lab typos nowhere -n 9",
    "hosts -n 9 -f guests -f printer -f lab -f typos",
  )
  messages = [
    "typos:1: 10.0.0.1/24 has stray host bits (its network is 10.0.0.0/24)",
    "typos:3: ten isn't an address, a prefix or a range",
  ]
  with_tool(() => { expect run_command(arguments) == refusal(2, messages) })
}

fn break_message(line: Str) -> Text {
  "{line}: the comment has a character that can look like a line break"
}

test "a comment can't hide a forbidden range behind what looks like a line break" with scenarios {
  character = each("\u{2028}", "\u{c}")
  with_tool(() => {
    write_file("wanted", "10.0.0.0/22\n")
    write_file("banned", "# ban{character}10.0.0.1\n")
    expect run_command("wanted --forbid banned --limit 1")
      == refusal(2, [break_message("banned:1")])
  })
}

test "such a comment is a bad line in a wanted file too, in order among the others" with scenarios {
  stray = "wanted:1: 10.0.0.1/24 has stray host bits (its network is 10.0.0.0/24)"
  with_tool(() => {
    write_file("wanted", "10.0.0.0/24\n\u{c}\n10.0.2.0/24 # old\u{c}10.0.4.0/24\n")
    expect run_command("wanted --limit 5") == refusal(2, [break_message("wanted:3")])

    write_file("wanted", "10.0.0.1/24\r\n10.0.2.0/24\r\n# offices\u{85}\r\n")
    expect run_command("wanted --limit 5") == refusal(2, [stray, break_message("wanted:3")])
  })
}

test "a line with a bad comment and a bad range is reported for its comment alone" with scenarios {
  with_tool(() => {
    write_file("wanted", "10.0.0.0/24\n10.0.2.1/24 # old\u{b}\n")
    expect run_command("wanted --limit 5") == refusal(2, [break_message("wanted:2")])
  })
}

test "other comments are accepted, and so is a form feed outside one" with scenarios {
  expected = """
    10.0.0.0/22         # 512 extra addresses
    # 1 entry (limit 1), 512 extra addresses in all.
    # One more entry would save 512 extra addresses.

    """
  with_tool(() => {
    write_file(
      "wanted",
      "\u{c}# Åre office…\n10.0.0.0/24\t#\tfirst floor\n\u{c}\n10.0.2.0/24\u{c}# second floor\n",
    )
    write_file("banned", "# was 10.0.1.0/24\n")
    expect run_command("wanted --forbid banned --limit 1") == CommandResult { stdout: expected }
  })
}

test "a range that's joined to the end of a comment is part of that comment" with scenarios {
  (first, second) = ("203.0.113.0/24 # old", "10.0.1.0/24\n")
  with_tool(() => {
    write_file("first", first)
    write_file("second", second)
    write_file("joined", first + second)
    expect run_command("offices -n 1 -f joined").stdout.starts_with("10.0.0.0/22 ")
    expect run_command("offices -n 1 -f first -f second")
      == refusal(1, ["a limit of 1 can't be met; the smallest limit that works is 2"])
  })
}

test "a missing file isn't taken for an empty one" with scenarios {
  arguments = each(
    "nowhere -n 9",
    "hosts -n 9 -f nowhere",
    "hosts offices lab nowhere typos -n 9",
    "hosts -n 9 -f guests -f printer -f lab -f nowhere",
  )
  with_tool(() => {
    expect run_command(arguments) == refusal(2, ["nowhere: no such file or folder"])
  })
}

fn empty_message(file: Str) -> Text {
  "{file}: the file is empty; if that's intended, put a comment in it"
}

test "an empty forbidden file is refused" with scenarios {
  with_tool(() => {
    write_file("banned", "")
    expect run_command("offices -n 1 --forbid banned") == refusal(2, [empty_message("banned")])
  })
}

test "a wanted file of blank lines is refused, even with a byte-order mark" with scenarios {
  with_tool(() => {
    write_file("partner", "\u{feff} \t\r\n\n")
    expect run_command("offices partner -n 5") == refusal(2, [empty_message("partner")])
  })
}

test "an empty file is reported ahead of later files, a conflict and the limit" with scenarios {
  with_tool(() => {
    write_file("clash", "10.0.2.7\n")
    write_file("feed", "\n")
    expect run_command("offices -n 0 -f clash -f feed -f typos")
      == refusal(2, [empty_message("feed")])
  })
}

test "an empty wanted file is reported ahead of a forbidden one, in any order" with scenarios {
  with_tool(() => {
    expect run_command("-f typos -n 9 empty") == refusal(2, [empty_message("empty")])
  })
}

test "a file with a comment and no ranges is accepted" with scenarios {
  expected = """
    10.0.0.0/22         # 512 extra addresses
    # 1 entry (limit 1), 512 extra addresses in all.
    # One more entry would save 512 extra addresses.

    """
  with_tool(() => {
    write_file("later", "\n  # No partners yet.\n")
    write_file("banned", "#")
    expect run_command("offices later -n 1 --forbid banned") == CommandResult { stdout: expected }
  })
}

table LineKind | written: Str {
  blank        | ""
  spaces       | " \t\u{c}"
  bare_comment | "#"
  comment      | " # 10.0.1.0/24"
  range        | "10.0.1.7"
  typo         | "ten"
}

type LineKinds = List<LineKind> where it.size <= 3
data Draft { has_mark: Bool, lines: LineKinds }

// A file that's none is missing.
type Drafts = List<Draft?> where it.size <= 2

// Writes the file, and returns the messages that it should be refused with, if any.
fn write_draft(name: Str, file: Draft?, line_end: Str) -> List<Text> {
  draft = file else return ["{name}: no such file or folder"]
  mark = if draft.has_mark { "\u{feff}" } else { "" }
  write_file(name, mark + draft.lines.map(line => line.written).join(line_end))
  if draft.lines.all(line => line is :blank | :spaces) { return [empty_message(name)] }

  var messages = List<Text>()
  for at, line in draft.lines {
    if line == :typo {
      messages.push("{name}:{at + 1}: ten isn't an address, a prefix or a range")
    }
  }

  messages
}

test "the first missing, bad or empty file is reported, and comments alone change nothing" (
  wanted: Drafts,
  forbidden: Drafts,
) with scenarios {
  (line_end, limit) = each(("\n", 1), ("\r\n", 0), ("\r", 9))
  with_tool(() => {
    var messages = List<Text>(), all_files = "", files_with_ranges = ""
    for at, file in wanted + forbidden {
      problems = write_draft("d{at}", file, line_end)
      if messages.is_empty() { messages = problems }

      named = if at < wanted.size { " d{at}" } else { " -f d{at}" }
      all_files.add(named)
      if file is some(draft) and draft.lines.has(:range) { files_with_ranges.add(named) }
    }

    result = run_command("offices{all_files} -n {limit}")
    if messages.is_empty() {
      expect result.exit_code != 2
        and result == run_command("offices{files_with_ranges} -n {limit}")
    } else {
      expect result == refusal(2, messages.map(message => message[..]))
    }
  })
}

test "a list that can't be written exits with 3" with scenarios {
  with_tool(() => {
    process = start_command("hosts -n 1")
    process.close_output()
    expect process.wait_for_exit(1m) == 3
  })
}

// A world has 8 addresses of each family, and each may be in a wanted or a forbidden file. The
// model works out the report one address at a time, and calls none of the program's code.
type FileNumber = Int where 0 <= it <= 3
type Listing = unlisted | wanted(FileNumber) | forbidden(FileNumber)
data Host { address: Addr, listing: Listing }

fn Host.is_wanted(self) -> Bool { @listing is :wanted(_) }

fn hosts_from(origin: Str, listings: [Listing]) -> List<Host> {
  first = addr.parse(origin) else panic("the origin is an address")
  List.filled_by(listings.size, at => {
    var bytes = first.bytes()
    bytes[bytes.size - 1] += u8(at)
    Host { address: addr.from_bytes(bytes) else panic("the size is kept"), listing: listings[at] }
  })
}

// Writes each run of the chosen hosts as one range.
fn runs(hosts: [Host], is_chosen: fn(Host) -> Bool) -> List<Text> {
  var found = List<Text>()
  for run in hosts.chunks_by(host => (is_chosen(host), host.address is :v4(_))) {
    if not is_chosen(run[0]) { continue }
    (first, last) = (run[0].address, run[run.size - 1].address)
    found.push(if run.size == 1 { "{first}" } else { "{first}-{last}" })
  }

  found
}

fn write_runs(name: Str, lines: [Text], line_end: Str) {
  write_file(name, if lines.is_empty() { "# None." } else { lines.join(line_end) })
}

// Returns the arguments that name the files.
fn write_files(hosts: [Host]) -> Text {
  var wanted = List<Text>(), forbidden = List<Text>()
  for number, line_end in ["\n", "\r\n", "\r", " # note\n\n"] {
    write_runs("w{number}", runs(hosts, host => host.listing == :wanted(number)), line_end)
    write_runs("f{number}", runs(hosts, host => host.listing == :forbidden(number)), line_end)
    wanted.push("w{number}")
    forbidden.push("-f f{number}")
  }

  (wanted + forbidden).join(" ")
}

fn Host.is_under(self, entries: [Net]) -> Bool {
  entries.any(entry => entry.contains_exact(@address))
}

fn extra_under(entries: [Net], hosts: [Host]) -> Int {
  hosts.count(host => host.is_under(entries) and not host.is_wanted())
}

fn counted(extra: Int) -> Text { extra.with_noun("extra address", "extra addresses") }

fn model_report(hosts: [Host], entries: [Net], limit: Int, saving: Int) -> Text {
  var lines = List<Text>()
  for entry in entries {
    lines.push("{"{entry}".pad_end(18)}  # {counted(extra_under([entry], hosts))}")
    for run in runs(hosts, host => host.is_under([entry]) and not host.is_wanted()) {
      lines.push("#   {run}")
    }
  }

  used = entries.size.with_noun("entry", "entries")
  lines.push("# {used} (limit {limit}), {counted(extra_under(entries, hosts))} in all.")
  lines.push("# One more entry would save {counted(saving)}.")
  lines.join("\n") + "\n"
}

test "the report agrees with every address of every file" (v4: [Listing; 8], v6: [Listing; 8])
    with scenarios {
  (v4_origin, v6_origin) = each(
    ("255.255.255.248", "::"),
    ("0.0.0.0", "ffff:ffff:ffff:ffff:ffff:ffff:ffff:fff8"),
    ("10.0.0.8", "::ffff:10.0.0.8"),
  )
  hosts = hosts_from(v4_origin, v4) + hosts_from(v6_origin, v6)

  with_tool(() => {
    files = write_files(hosts)
    results = List.filled_by(10, limit => run_command("{files} --show-extra -n {limit}"))
    smallest = results.find_where(result => result.exit_code == 0)
      else panic("one entry for every two addresses is enough")
    for limit in 0..smallest {
      message = "a limit of {limit} can't be met; the smallest limit that works is {smallest}"
      expect results[limit] == refusal(1, [message])
    }

    for limit in smallest..9 {
      entries = entries_in(results[limit].stdout)
      expect entries.size <= limit
      for host in hosts {
        if host.listing != :unlisted { expect host.is_under(entries) == host.is_wanted() }
      }

      // Else there could be extra addresses that the model doesn't count.
      expect entries.all(entry => entry.prefix_length >= entry.first.bytes().size * 8 - 3)

      next_entries = entries_in(results[limit + 1].stdout)
      saving = extra_under(entries, hosts) - extra_under(next_entries, hosts)
      expect results[limit] == CommandResult { stdout: model_report(hosts, entries, limit, saving) }
    }
  })
}
