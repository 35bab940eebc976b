// allowlist WANTED... --limit N [--forbid FILE]...
//
// Reads the files, and prints the allowlist or the reason why there isn't one.
import cli
import io
import system
import ./allowlist { LimitTooSmall }
import ./policy { Conflict, Policy }
import ./ranges { BadLines, Line, Range }
import ./report
import ./spans { Address, AddressSet }
import ./wide { Wide }

// Covers the wanted ranges with a limited number of prefixes, and the fewest extra addresses.
data Options {
  wanted: Files,           // a file with an address, a prefix or FIRST-LAST on each line
  limit: Size,             // the most entries that the list may have
  forbid: List<cli.File>,  // a file of ranges that must stay out
  show_extra: Bool,        // list the extra addresses under each entry, as well as counting them
}

type Files = List<cli.File> where it.size > 0

Options is cli.Cli {
  wanted as "WANTED", limit as "-n --limit N", forbid as "-f --forbid FILE"
}

table Reason  | exit_code: u8 {
  impossible  | 1
  bad_input   | 2
  lost_output | 3
}

data Failure { reason: Reason, messages: List<Text> }

fn failure(reason: Reason, take message: Text) -> Failure {
  Failure { reason, messages: [message] }
}

fn read_file(file: cli.File) -> List<Range> {
  claim io.read.calls.size == 1
  claim if succeeds {
    any io.read(path, _) returned contents {
      path == file.path() and ranges.is_parse_of(result, contents)
    }
  }

  claim fails == (io.read failed _ or ranges.parse failed _)
  claim if fails Failure { reason, .. } { reason == :bad_input }

  contents = io.read(file.path()) catch e { fail failure(:bad_input, "{e.unquoted()}") }
  ranges.parse(file.text(), contents) catch BadLines { lines } {
    fail Failure { reason: :bad_input, messages: lines.map(bad => "{bad.line} {bad.reason}") }
  }
}

fn read_ranges(files: [cli.File]) -> List<Range> {
  // Every range of every file is in the result.
  claim if succeeds {
    every file in files {
      any read_file(named) returned listed {
        named == file and every range in listed { result.has(range) }
      }
    }
  }

  // Nothing else is.
  claim if succeeds {
    every range in result {
      any read_file(named) returned listed { files.has(named) and listed.has(range) }
    }
  }

  claim fails == (read_file failed _)

  var found = List<Range>()
  for at, file in files {
    invariant read_file never failed
    invariant every done in files[..at] {
      any read_file(named) returned listed {
        named == done and every range in listed { found.has(range) }
      }
    }

    invariant every range in found {
      any read_file(named) returned listed { files.has(named) and listed.has(range) }
    }

    found += read_file(file)
  }

  found
}

// The files were read, and `set` has just the addresses of their ranges.
spec fn is_read_from(set: AddressSet, files: [cli.File]) -> Bool {
  any read_ranges(named) returned listed {
    named == files and every address: Address {
      set.has(address.number) == any range in listed { range.span.has(address.number) }
    }
  }
}

fn line_with(address: Wide, listed: [Range]) -> Line {
  range = listed.first_where(range => range.span.start <= address < range.span.end)
    else panic("a conflict's address is in both lists")
  range.line
}

fn read_policy(options: Options) -> Policy {
  claim if succeeds { is_read_from(result.wanted, options.wanted) }
  claim if succeeds { is_read_from(result.forbidden, options.forbid) }

  wanted = read_ranges(options.wanted)
  forbidden = read_ranges(options.forbid)
  Policy.of(
    wanted.map(range => range.span),
    forbidden.map(range => range.span),
  ) catch Conflict { address } {
    fail failure(
      :impossible,
      "no limit works, since {line_with(address, wanted)} is wanted and overlaps {line_with(address, forbidden)}, which is forbidden",
    )
  }
}

fn run(options: Options) {
  policy = read_policy(options)
  list = allowlist.squeeze(policy, options.limit) catch LimitTooSmall { smallest } {
    fail failure(
      :impossible,
      "a limit of {options.limit} can't be met; the smallest limit that works is {smallest}",
    )
  }

  io.write_stdout(report.render(list, options.limit, policy, options.show_extra)) catch e {
    fail failure(:lost_output, "the list is incomplete: {e}")
  }
}

fn main() -> u8 {
  options = cli.read<Options>("allowlist") catch e { return cli.report(e) }
  run(options) catch e {
    for message in e.messages { Log.line("allowlist: {system.unquoted_line(message)}") }
    return e.reason.exit_code
  }

  0
}
