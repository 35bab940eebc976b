import ./keep_option
import ./kept { Kept }
import ./lengths { LengthList, Lengths }
import ./policy { Policy }
import ./prefixes { Prefix }
import ./ranges
import ./spans { Span }

// Reads ranges that have spaces between them.
pub fn spans_of(text: Str) -> List<Span> {
  ranges.parse("test", text.replace(" ", "\n")).map(range => range.span)
}

pub fn prefixes_of(text: Str) -> List<Prefix> {
  keep_option.parse_prefixes(text.words().map(word => "{word}"))
}

pub fn kept_of(text: Str) -> Kept { Kept.of(prefixes_of(text)) }

// Gives both families the same list.
pub fn lengths_of(text: Str) -> Lengths {
  list = LengthList.read(text) else panic("it's a list of lengths")
  Lengths { v4: list, v6: list }
}

pub fn policy_of(
  wanted: Str,
  forbidden: Str = "",
  allowed: Str = "0-128",
  keep: Str = "",
) -> Policy {
  Policy.of(spans_of(wanted), spans_of(forbidden), lengths_of(allowed), kept_of(keep))
}
