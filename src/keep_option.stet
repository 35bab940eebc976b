// Reads the prefixes that --keep gives.
import ./kept { Kept, Overlap }
import ./notation { Notation, Reading, is_read_as, span_of }
import ./prefixes { Prefix }
import ./refusals { Failure }

// Each prefix is what Python read in its text, and none was written as a dashed range.
spec fn are_prefixes_of(found: [Prefix], texts: [Text]) -> Bool {
  found.size == texts.size and every at, prefix in found {
    not texts[at].has('-')
      and any Notation.read_all(asked) returned readings {
        asked == texts and readings.size == texts.size and is_read_as(readings[at], prefix.span())
      }
  }
}

// Just the prefixes that Python read in these texts are kept.
pub spec fn is_kept_as_given(kept: Kept, texts: [Text]) -> Bool {
  any parse_prefixes(_) returned given {
    are_prefixes_of(given, texts)
      and (every prefix in given { kept.prefixes.has(prefix) })
      and every prefix in kept.prefixes { given.has(prefix) }
  }
}

pub data BadPrefix { text: Text, reason: Text }

fn prefix_of(text: Str, reading: Reading) -> Prefix {
  claim if succeeds { is_read_as(reading, result.span()) and not text.has('-') }

  match reading {
    :refused(reason) => fail BadPrefix { text, reason: reason else "isn't an address or a prefix" }
    :range(bounds) => {
      span = span_of(bounds)
      whole = if bounds.first.size == 4 { Prefix.whole(:v4) } else { Prefix.whole(:v6) }
      prefix = whole.narrowed_to(span)

      // The dash is what refuses a range, even one that spans just one prefix. Without a dash,
      // Python should always have read a prefix, but that isn't proved. Comparing the spans makes
      // sure that a wrong answer is never widened and then kept.
      if text.has('-') or prefix.span() != span {
        fail BadPrefix { text, reason: "is a range, not an address or a prefix" }
      }

      prefix
    }
  }
}

// Returns a prefix for every text, or fails with the first that isn't an address or a prefix.
pub fn parse_prefixes(texts: [Text]) -> List<Prefix> {
  claim if succeeds { are_prefixes_of(result, texts) }

  if texts.is_empty() { return [] }  // There's no need to wait for Python.

  readings = notation.ask(texts)
  var found = List<Prefix>()
  for at, text in texts { found.push(prefix_of(text, readings[at])) }

  found
}

pub fn read_kept(texts: [Text]) -> Kept {
  claim if succeeds { is_kept_as_given(result, texts) }
  claim fails == (parse_prefixes failed _ or Kept.of failed _)
  claim if fails Failure { reason, .. } { reason == :bad_input }

  Kept.of(parse_prefixes(texts)) catch e {
    fail match e {
      BadPrefix { text, reason } => refusals.bad_keep(text, reason)
      Overlap(overlap) => refusals.overlapping_keeps(overlap)
    }
  }
}
