// The message and the exit code of each way that a run can fail, in the order that they're checked.
import io
import ./allowlist { Shortfall }
import ./kept { Overlap }
import ./policy { Blocked, Conflict, Unkeepable }
import ./ranges { BadLine, Line, Range }
import ./wide { Wide }

pub table Reason | exit_code: u8 {
  impossible     | 1
  bad_input      | 2
  lost_output    | 3
}

pub data Failure { reason: Reason, messages: List<Text> }

fn failure(reason: Reason, take message: Text) -> Failure {
  Failure { reason, messages: [message] }
}

pub fn bad_keep(text: Str, reason: Str) -> Failure { failure(:bad_input, "--keep {text} {reason}") }

pub fn overlapping_keeps(overlap: Overlap) -> Failure {
  failure(:bad_input, "--keep {overlap.first} overlaps --keep {overlap.second}")
}

pub fn unreadable_file(error: io.Error) -> Failure { failure(:bad_input, "{error.unquoted()}") }

pub fn empty_file(name: Str) -> Failure {
  failure(:bad_input, "{name}: the file is empty; if that's intended, put a comment in it")
}

pub fn bad_lines(lines: [BadLine]) -> Failure {
  Failure { reason: :bad_input, messages: lines.map(bad => "{bad}") }
}

fn no_limit_works(cause: Str) -> Failure { failure(:impossible, "no limit works, since {cause}") }

fn line_with(address: Wide, listed: [Range]) -> Line {
  range = listed.first_where(range => range.span.start <= address < range.span.end)
    else panic("the address came from these ranges")
  range.line
}

fn forbidding(address: Wide, forbidden: [Range]) -> Text {
  "{line_with(address, forbidden)}, which is forbidden"
}

pub fn conflict(found: Conflict, wanted: [Range], forbidden: [Range]) -> Failure {
  line = line_with(found.address, wanted)
  no_limit_works("{line} is wanted and overlaps {forbidding(found.address, forbidden)}")
}

pub fn blocked(found: Blocked, wanted: [Range], forbidden: [Range]) -> Failure {
  line = line_with(found.wanted, wanted)
  no_limit_works(
    "every allowed entry for part of {line} overlaps {forbidding(found.forbidden, forbidden)}"
  )
}

pub fn unkeepable(found: Unkeepable, forbidden: [Range]) -> Failure {
  no_limit_works(match found {
    :bad_length(prefix) =>
      "--keep {prefix} has a length that --{prefix.family.name}-lengths doesn't allow"
    :holds_forbidden(prefix, address) => "--keep {prefix} overlaps {forbidding(address, forbidden)}"
  })
}

pub spec fn shortfall_line(shortfall: Shortfall) -> [u8] {
  (article, kind) = match shortfall.family {
    some(:v4) => ("an ", "IPv4 limit")
    some(:v6) => ("an ", "IPv6 limit")
    none => ("a ", "limit")
  }

  article
    + kind
    + " of "
    + decimal(shortfall.limit)
    + " can't be met; the smallest "
    + kind
    + " that works is "
    + decimal(shortfall.smallest.value())
}

fn describe(shortfall: Shortfall) -> Text {
  claim result == shortfall_line(shortfall)

  article = if shortfall.family is none { "a" } else { "an" }
  kind: Text = if shortfall.family is some(family) { "{family.title} limit" } else { "limit" }
  smallest = shortfall.smallest.digits()
  "{article} {kind} of {shortfall.limit} can't be met; the smallest {kind} that works is {smallest}"
}

pub fn limits_too_small(shortfalls: [Shortfall]) -> Failure {
  Failure { reason: :impossible, messages: shortfalls.map(describe) }
}

pub fn lost_output(error: io.Error) -> Failure {
  failure(:lost_output, "the list is incomplete: {error}")
}
