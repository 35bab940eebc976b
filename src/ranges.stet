// Reads a file of ranges, which has one on each line.
import addr
import ./notation { Bounds, Notation }
import ./prefixes
import ./spans { Span }
import ./wide { Wide }

// A line that says something, without its comment or the spaces around it.
pub data Line { file: Text, number: Int, text: Text }

pub Line is Shown {
  fn text(self) -> Text { "{@file}:{@number}: {@text}" }
}

pub data Range { line: Line, span: Span }
pub data BadLine { line: Line, reason: Text }
pub data BadLines { lines: List<BadLine> }

const byte_order_mark = "\u{feff}"

fn lines_of(file: Str, contents: [u8]) -> List<Line> {
  // A lone CR ends a line too, or a comment could hide the ranges after it.
  text =
    contents.utf8_lossy().trim_prefix(byte_order_mark).replace("\r\n", "\n").replace("\r", "\n")

  var lines = List<Line>()
  for index, line in text.lines() {
    written = line.cut('#').0.trim()
    if not written.is_empty() { lines.push(Line { file, number: index + 1, text: written }) }
  }

  lines
}

fn position_of(packed: notation.Packed) -> Wide {
  prefixes.position_of(addr.from_bytes(packed) else panic("an address has 4 or 16 bytes"))
}

fn span_of(bounds: Bounds) -> Span {
  Span { start: position_of(bounds.first), end: position_of(bounds.last).plus(wide.one) }
}

// Returns a range for every line, or fails with all the lines that aren't one.
pub fn parse(file: Str, contents: [u8]) -> List<Range> {
  lines = lines_of(file, contents)
  readings = Notation.read_all(lines.map(line => line.text))

  var ranges = List<Range>(), bad_lines = List<BadLine>()
  for at, line in take lines {
    match readings[at] {
      :range(bounds) => ranges.push(Range { line, span: span_of(bounds) })
      :refused(reason) => bad_lines.push(BadLine { line, reason })
    }
  }

  if not bad_lines.is_empty() { fail BadLines { lines: bad_lines } }
  ranges
}

// Writes a span as `parse` reads it.
pub fn dashed(span: Span) -> Text {
  first = prefixes.address_at(span.start)
  last = prefixes.address_at(span.end.minus(wide.one))
  if first == last { "{first}" } else { "{first}-{last}" }
}
