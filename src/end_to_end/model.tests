// A world has 8 addresses of each family, and each may be in a wanted or a forbidden file. The
// model works out the report one address at a time, and calls none of the program's code.
import addr { Addr, Net }
import server/scenarios { CommandResult, run_command, write_file }
import /src/main { entries_in, refusal, with_tool }

type FileNumber = Int where 0 <= it <= 3
type Listing = unlisted | wanted(FileNumber) | forbidden(FileNumber)
data Host { address: Addr, listing: Listing }

fn Host.is_wanted(self) -> Bool { @listing is :wanted(_) }

fn hosts_from(origin: Str, listings: [Listing]) -> List<Host> {
  first = addr.parse(origin) else panic("the origin is an address")
  List.filled_by(listings.size, at => {
    var bytes = first.bytes()
    bytes[bytes.size - 1] += u8(at)
    Host { address: addr.from_bytes(bytes) else panic("the size is kept"), listing: listings[at] }
  })
}

// Writes each run of the chosen hosts as one range.
fn runs(hosts: [Host], is_chosen: fn(Host) -> Bool) -> List<Text> {
  var found = List<Text>()
  for run in hosts.chunks_by(host => (is_chosen(host), host.address is :v4(_))) {
    if not is_chosen(run[0]) { continue }
    (first, last) = (run[0].address, run[run.size - 1].address)
    found.push(if run.size == 1 { "{first}" } else { "{first}-{last}" })
  }

  found
}

fn write_runs(name: Str, lines: [Text], line_end: Str) {
  write_file(name, if lines.is_empty() { "# None." } else { lines.join(line_end) })
}

// Returns the arguments that name the files.
fn write_files(hosts: [Host]) -> Text {
  var wanted = List<Text>(), forbidden = List<Text>()
  for number, line_end in ["\n", "\r\n", "\r", " # note\n\n"] {
    write_runs("w{number}", runs(hosts, host => host.listing == :wanted(number)), line_end)
    write_runs("f{number}", runs(hosts, host => host.listing == :forbidden(number)), line_end)
    wanted.push("w{number}")
    forbidden.push("-f f{number}")
  }

  (wanted + forbidden).join(" ")
}

fn Host.is_under(self, entries: [Net]) -> Bool {
  entries.any(entry => entry.contains_exact(@address))
}

fn extra_under(entries: [Net], hosts: [Host]) -> Int {
  hosts.count(host => host.is_under(entries) and not host.is_wanted())
}

fn counted(extra: Int) -> Text { extra.with_noun("extra address", "extra addresses") }

fn model_report(hosts: [Host], entries: [Net], limit: Int, saving: Int) -> Text {
  var lines = List<Text>()
  for entry in entries {
    lines.push("{"{entry}".pad_end(18)}  # {counted(extra_under([entry], hosts))}")
    for run in runs(hosts, host => host.is_under([entry]) and not host.is_wanted()) {
      lines.push("#   {run}")
    }
  }

  used = entries.size.with_noun("entry", "entries")
  lines.push("# {used} (limit {limit}), {counted(extra_under(entries, hosts))} in all.")
  lines.push("# One more entry would save {counted(saving)}.")
  lines.join("\n") + "\n"
}

test "the report agrees with every address of every file" (v4: [Listing; 8], v6: [Listing; 8])
    with scenarios {
  (v4_origin, v6_origin) = each(
    ("255.255.255.248", "::"),
    ("0.0.0.0", "ffff:ffff:ffff:ffff:ffff:ffff:ffff:fff8"),
    ("10.0.0.8", "::ffff:10.0.0.8"),
  )
  hosts = hosts_from(v4_origin, v4) + hosts_from(v6_origin, v6)

  with_tool(() => {
    files = write_files(hosts)
    results = List.filled_by(10, limit => run_command("{files} --show-extra -n {limit}"))
    smallest = results.find_where(result => result.exit_code == 0)
      else panic("one entry for every two addresses is enough")
    for limit in 0..smallest {
      message = "a limit of {limit} can't be met; the smallest limit that works is {smallest}"
      expect results[limit] == refusal(1, [message])
    }

    for limit in smallest..9 {
      entries = entries_in(results[limit].stdout)
      expect entries.size <= limit
      for host in hosts {
        if host.listing != :unlisted { expect host.is_under(entries) == host.is_wanted() }
      }

      // Else there could be extra addresses that the model doesn't count.
      expect entries.all(entry => entry.prefix_length >= entry.first.bytes().size * 8 - 3)

      next_entries = entries_in(results[limit + 1].stdout)
      saving = extra_under(entries, hosts) - extra_under(next_entries, hosts)
      expect results[limit] == CommandResult { stdout: model_report(hosts, entries, limit, saving) }
    }
  })
}
