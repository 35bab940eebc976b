// allowlist WANTED... --limit N [--forbid FILE]... [--keep PREFIX]...
//
// Reads the files, and prints the allowlist or the reason why there isn't one.
import cli
import io
import system
import ./allowlist { LimitsTooSmall }
import ./command_line { Options, has_lengths_of, has_limits_of, read_options }
import ./keep_option { BadPrefix }
import ./kept { Kept, Overlap }
import ./lengths { Lengths }
import ./limits { Limits }
import ./policy { Blocked, Conflict, Policy, Unkeepable }
import ./ranges { BadLines, Range }
import ./refusals { Failure, shortfall_line }
import ./report
import ./spans { Address, AddressSet, Span }

// All that's printed, apart from the help, is the report for the command line.
claim before io.write_stdout(text) {
  any cli.read<Options>(_, _, _, _, _) returned options { is_answer(text, options) }
}

// No list is printed if any file was empty.
claim before io.write_stdout(_) {
  every io.read(_, _) returned contents { not ranges.is_empty_file(contents) }
}

// Nor if a comment in any file has a character that can look like a line break.
claim before io.write_stdout(_) {
  every io.read(_, _) returned contents { not ranges.has_false_break_in_file(contents) }
}

claim never uses Stdout except [io.write_stdout, cli.read, cli.report]

// The text reports what `squeeze` made of these options' files, with their limits.
spec fn is_answer(text: [u8], options: Options) -> Bool {
  any allowlist.squeeze(policy, limits) returned list {
    is_asked_for(policy, limits, options)
      and report.is_report(text, list, limits, policy, options.show_extra)
  }
}

spec fn is_asked_for(policy: Policy, limits: Limits, options: Options) -> Bool {
  is_read_from(policy.wanted, options.wanted)
    and is_read_from(policy.forbidden, options.forbid)
    and has_lengths_of(policy.lengths, options)
    and is_kept_as_given(policy.kept, options.keep)
    and has_limits_of(limits, options)
}

// Just the prefixes that Python read in these texts are kept.
spec fn is_kept_as_given(kept: Kept, texts: [Text]) -> Bool {
  any keep_option.parse_prefixes(_) returned given {
    keep_option.are_prefixes_of(given, texts)
      and (every prefix in given { kept.prefixes.has(prefix) })
      and every prefix in kept.prefixes { given.has(prefix) }
  }
}

fn read_kept(texts: [Text]) -> Kept {
  claim if succeeds { is_kept_as_given(result, texts) }
  claim fails == (keep_option.parse_prefixes failed _ or Kept.of failed _)
  claim if fails Failure { reason, .. } { reason == :bad_input }

  Kept.of(keep_option.parse_prefixes(texts)) catch e {
    fail match e {
      BadPrefix(bad) => refusals.bad_keep(bad)
      Overlap(overlap) => refusals.overlapping_keeps(overlap)
    }
  }
}

fn read_file(file: cli.File) -> List<Range> {
  // The file is read once, and its ranges are those of all that it held.
  claim io.read.calls.size == 1
  claim if succeeds {
    any io.read(path, _) returned contents {
      path == file.path() and ranges.is_parse_of(result, contents)
    }
  }

  claim if succeeds {
    every io.read(_, _) returned contents { not ranges.has_false_break_in_file(contents) }
  }

  // It's refused only if it can't be read, is empty or has a bad line.
  claim before ranges.parse(_, contents) { io.read returned contents }
  claim fails
    == (io.read failed _
      or ranges.parse failed _
      or any io.read(_, _) returned contents { ranges.is_empty_file(contents) })
  claim if fails Failure { reason, .. } { reason == :bad_input }

  // A file of only comments and blank lines adds nothing. It's accepted if it has a comment, and
  // none that's bad.
  claim every io.read(_, _) returned contents {
    if ranges.said_in_file(contents).size == 0 {
      if contents.has('#') and not ranges.has_false_break_in_file(contents) {
        succeeds and result.is_empty()
      } else {
        fails
      }
    }
  }

  contents = io.read(file.path()) catch e { fail refusals.unreadable_file(e) }
  proof ranges.empty_or_commented(contents)
  if ranges.is_empty(contents) { fail refusals.empty_file(file.text()) }

  ranges.parse(file.text(), contents) catch BadLines { lines } { fail refusals.bad_lines(lines) }
}

fn read_ranges(files: [cli.File]) -> List<Range> {
  // Every range of every file is in the result.
  claim if succeeds {
    every file in files {
      any read_file(named) returned listed {
        named == file and every range in listed { result.has(range) }
      }
    }
  }

  // Nothing else is.
  claim if succeeds {
    every range in result {
      any read_file(named) returned listed { files.has(named) and listed.has(range) }
    }
  }

  claim fails == (read_file failed _)
  claim if fails Failure { reason, .. } { reason == :bad_input }

  var found = List<Range>()
  for file in files { found += read_file(file) }

  found
}

// The files were read, and `set` has just the addresses of their ranges.
spec fn is_read_from(set: AddressSet, files: [cli.File]) -> Bool {
  any read_ranges(named) returned listed {
    named == files and every address: Address {
      set.has(address.number) == any range in listed { range.span.has(address.number) }
    }
  }
}

spec fn is_conflict(options: Options) -> Bool {
  any read_ranges(wanted_files) returned wanted {
    any read_ranges(forbidden_files) returned forbidden {
      wanted_files == options.wanted and forbidden_files == options.forbid and any a in wanted {
        any b in forbidden { a.span.overlaps(b.span) }
      }
    }
  }
}

// Every allowed entry for some wanted address has a forbidden one.
spec fn is_blocked(options: Options) -> Bool {
  any Policy.of(wanted, forbidden, allowed, _) failed Blocked(_) {
    are_terms_of(options, wanted, forbidden, allowed)
  }
}

// Some kept prefix has a forbidden address, or a length that isn't allowed.
spec fn is_unkeepable(options: Options) -> Bool {
  any Policy.of(wanted, forbidden, allowed, kept) failed Unkeepable(_) {
    are_terms_of(options, wanted, forbidden, allowed) and is_kept_as_given(kept, options.keep)
  }
}

spec fn are_terms_of(
  options: Options,
  wanted: [Span],
  forbidden: [Span],
  allowed: Lengths,
) -> Bool {
  has_lengths_of(allowed, options)
    and (any read_ranges(files) returned listed {
      files == options.wanted and wanted == listed.map(range => range.span)
    })
    and (any read_ranges(files) returned listed {
      files == options.forbid and forbidden == listed.map(range => range.span)
    })
}

fn read_policy(options: Options) -> Policy {
  claim if succeeds { is_read_from(result.wanted, options.wanted) }
  claim if succeeds { is_read_from(result.forbidden, options.forbid) }
  claim if succeeds { has_lengths_of(result.lengths, options) }
  claim if succeeds { is_kept_as_given(result.kept, options.keep) }

  // What could be read is refused only if a wanted range overlaps a forbidden one, the allowed
  // lengths can't keep the two apart, or no list may have some kept prefix.
  claim if fails Failure { reason, .. } {
    if read_kept failed _ or read_ranges failed _ {
      reason == :bad_input
    } else {
      reason == :impossible
        and (is_conflict(options) or is_blocked(options) or is_unkeepable(options))
    }
  }

  kept = read_kept(options.keep)
  wanted = read_ranges(options.wanted)
  forbidden = read_ranges(options.forbid)
  Policy.of(
    wanted.map(range => range.span),
    forbidden.map(range => range.span),
    options.lengths(),
    kept,
  ) catch e {
    fail match e {
      Conflict(found) => refusals.conflict(found, wanted, forbidden)
      Blocked(found) => refusals.blocked(found, wanted, forbidden)
      Unkeepable(found) => refusals.unkeepable(found, forbidden)
    }
  }
}

fn run(options: Options) {
  // It prints one whole report, unless one of its steps fails.
  claim io.write_stdout.calls.size <= 1
  claim succeeds == (io.write_stdout returned _)
  claim fails == (read_policy failed _ or allowlist.squeeze failed _ or io.write_stdout failed _)

  // A refusal prints no list.
  claim if fails Failure { reason, .. } { (reason == :lost_output) == (io.write_stdout called) }

  // Limits that are too small are refused with the numbers that `squeeze` gave for these options.
  claim before allowlist.squeeze(policy, limits) { is_asked_for(policy, limits, options) }
  claim if fails Failure { reason, messages } {
    every allowlist.squeeze(_, _) failed refusal {
      reason == :impossible
        and messages.size == refusal.shortfalls.size
        and every at, shortfall in refusal.shortfalls { messages[at] == shortfall_line(shortfall) }
    }
  }

  policy = read_policy(options)
  limits = options.limits()
  list = allowlist.squeeze(policy, limits) catch LimitsTooSmall { shortfalls } {
    fail refusals.limits_too_small(shortfalls)
  }

  io.write_stdout(report.render(list, limits, policy, options.show_extra)) catch e {
    fail refusals.lost_output(e)
  }
}

fn main() -> u8 {
  // A good command line is run once, and the exit code is 0 only if its whole report was written.
  claim run.calls.size <= 1
  claim before run(options) { read_options returned options }
  claim read_options failed _ or (run called and (result == 0) == (run returned _))

  options = read_options() catch e { return cli.report(e) }
  run(options) catch e {
    for message in e.messages { Log.line("allowlist: {system.unquoted_line(message)}") }
    return e.reason.exit_code
  }

  0
}
