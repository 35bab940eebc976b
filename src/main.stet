// allowlist WANTED... --limit N [--forbid FILE]... [--keep PREFIX]...
//
// Reads the files, and prints the allowlist or the reason why there isn't one.
import cli
import io
import system
import ./allowlist { LimitsTooSmall }
import ./command_line { Options, has_limits_of, read_options }
import ./inputs { is_policy_of, read_policy }
import ./limits { Limits }
import ./policy { Policy }
import ./ranges
import ./refusals { Failure, shortfall_line }
import ./report

// All that's printed, apart from the help, is the report for the command line.
claim before io.write_stdout(text) {
  any cli.read<Options>(_, _, _, _, _) returned options { is_answer(text, options) }
}

// No list is printed if any file was empty.
claim before io.write_stdout(_) {
  every io.read(_, _) returned contents { not ranges.is_empty_file(contents) }
}

// Nor if a comment in any file has a character that can look like a line break.
claim before io.write_stdout(_) {
  every io.read(_, _) returned contents { not ranges.has_false_break_in_file(contents) }
}

claim never uses Stdout except [io.write_stdout, cli.read, cli.report]

// The text reports what `squeeze` made of these options' files, with their limits.
spec fn is_answer(text: [u8], options: Options) -> Bool {
  any allowlist.squeeze(policy, limits) returned list {
    is_asked_for(policy, limits, options)
      and report.is_report(text, list, limits, policy, options.show_extra)
  }
}

spec fn is_asked_for(policy: Policy, limits: Limits, options: Options) -> Bool {
  is_policy_of(policy, options) and has_limits_of(limits, options)
}

fn run(options: Options) {
  // It prints one whole report, unless one of its steps fails.
  claim io.write_stdout.calls.size <= 1
  claim succeeds == (io.write_stdout returned _)
  claim fails == (read_policy failed _ or allowlist.squeeze failed _ or io.write_stdout failed _)

  // A refusal prints no list.
  claim if fails Failure { reason, .. } { (reason == :lost_output) == (io.write_stdout called) }

  // Limits that are too small are refused with the numbers that `squeeze` gave for these options.
  claim before allowlist.squeeze(policy, limits) { is_asked_for(policy, limits, options) }
  claim if fails Failure { reason, messages } {
    every allowlist.squeeze(_, _) failed refusal {
      reason == :impossible
        and messages.size == refusal.shortfalls.size
        and every at, shortfall in refusal.shortfalls { messages[at] == shortfall_line(shortfall) }
    }
  }

  policy = read_policy(options)
  limits = options.limits()
  list = allowlist.squeeze(policy, limits) catch LimitsTooSmall { shortfalls } {
    fail refusals.limits_too_small(shortfalls)
  }

  io.write_stdout(report.render(list, limits, policy, options.show_extra)) catch e {
    fail refusals.lost_output(e)
  }
}

fn main() -> u8 {
  // A good command line is run once, and the exit code is 0 only if its whole report was written.
  claim run.calls.size <= 1
  claim before run(options) { read_options returned options }
  claim read_options failed _ or (run called and (result == 0) == (run returned _))

  options = read_options() catch e { return cli.report(e) }
  run(options) catch e {
    for message in e.messages { Log.line("allowlist: {system.unquoted_line(message)}") }
    return e.reason.exit_code
  }

  0
}
