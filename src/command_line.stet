// The options, and how the arguments are read into them.
import cli
import ./lengths { LengthList, Lengths, V4LengthList, any_length }
import ./limits { Limits }

// Covers the wanted ranges with a limited number of prefixes, and the fewest extra addresses.
pub data Options {
  wanted: Files,  // a file with an address, a prefix or FIRST-LAST on each line
  limit: Size,  // the most entries that the list may have
  forbid: List<cli.File>,  // a file of ranges that must stay out
  keep: List<Text>,  // an address or a prefix to list just as it is, as an entry of its own
  show_extra: Bool,  // list the extra addresses under each entry, as well as counting them
  v4_limit: Size?,  // the most IPv4 entries that the list may have
  v6_limit: Size?,  // the most IPv6 entries that the list may have
  v4_lengths: V4LengthList?,  // the lengths that IPv4 entries may have, such as 8,16-32
  v6_lengths: LengthList?,  // the lengths that IPv6 entries may have, such as 32-64,128
}

pub type Files = List<cli.File> where it.size > 0

pub Options is cli.Cli {
  wanted as "WANTED",
  limit as "-n --limit N",
  forbid as "-f --forbid FILE",
  keep as "--keep PREFIX",
  v4_limit as "--v4-limit N",
  v6_limit as "--v6-limit N",
  v4_lengths as "--v4-lengths LIST",
  v6_lengths as "--v6-lengths LIST"
}

pub spec fn has_lengths_of(allowed: Lengths, options: Options) -> Bool {
  allowed.v4 == (options.v4_lengths else any_length)
    and allowed.v6 == (options.v6_lengths else any_length)
}

pub spec fn has_limits_of(limits: Limits, options: Options) -> Bool {
  limits.total == options.limit and limits.v4 == options.v4_limit and limits.v6 == options.v6_limit
}

pub fn Options.lengths(self) -> Lengths {
  claim has_lengths_of(result, self)

  Lengths { v4: @v4_lengths else any_length, v6: @v6_lengths else any_length }
}

pub fn Options.limits(self) -> Limits {
  claim has_limits_of(result, self)

  Limits { total: @limit, v4: @v4_limit, v6: @v6_limit }
}

// Returns the first operand that comes straight after a forbidden file. std/cli has accepted these
// arguments, so before `--`, only the options start with a dash.
fn operand_after_forbid(arguments: [Text]) -> Text? {
  for at, argument in arguments {
    if argument == "--" { break }
    if not (argument.starts_with("-f") or argument.starts_with("--forbid")) { continue }

    is_file_joined = argument != "-f" and argument != "--forbid"
    next = try arguments.get(if is_file_joined { at + 1 } else { at + 2 })
    if not next.starts_with("-") { return next }
  }

  none
}

pub fn read_options() -> Options {
  claim if succeeds { cli.read<Options> returned result }

  options = cli.read<Options>("allowlist", reject_repeats: true)

  // `--forbid banned/*` would forbid one file and let the others in.
  arguments: List<Text> = Env.args().map(argument => "{argument}")
  if operand_after_forbid(arguments) is some(name) {
    fail cli.invalid(
      "allowlist",
      "can't tell if {name} is wanted or forbidden. Give each forbidden file its own --forbid, and name the wanted files first or after --",
    )
  }

  options
}
