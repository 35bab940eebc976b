import ./policy { Policy }
import ./ranges
import ./spans { Span }

// Reads ranges that have spaces between them.
pub fn spans_of(text: Str) -> List<Span> {
  ranges.parse("test", text.replace(" ", "\n")).map(range => range.span)
}

pub fn policy_of(wanted: Str, forbidden: Str = "") -> Policy {
  Policy.of(spans_of(wanted), spans_of(forbidden))
}
