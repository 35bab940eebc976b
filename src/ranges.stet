// Reads a file of ranges, which has one on each line.
import addr
import ./notation { Bounds, Notation }
import ./prefixes
import ./spans { Span }
import ./wide { Wide }

part proofs/ranges

// A line that says something, without its comment or the spaces around it.
pub data Line { file: Text, number: Int, text: Text }

pub Line is Shown {
  fn text(self) -> Text { "{@file}:{@number}: {@text}" }
}

pub data Range { line: Line, span: Span }
pub data BadLine { line: Line, reason: Text }
pub data BadLines { lines: List<BadLine> }

const byte_order_mark = "\u{feff}"

// What a line says, which is nothing if it's blank or just a comment.
pub spec fn said_on(line: [u8]) -> List<List<u8>> {
  written = line.cut('#').0.trim()
  if written.size == 0 { [] } else { [written] }
}

pub spec fn ends_line(byte: u8) -> Bool { byte == '\n' or byte == '\r' }

// What each line says, in order.
pub spec fn said_in(text: [u8]) -> List<List<u8>> {
  text.split_where(byte => ends_line(byte)).flat_map(line => said_on(line))
}

pub spec fn said_in_file(contents: [u8]) -> List<List<u8>> {
  text = contents.utf8_lossy().bytes
  said_in(if text.starts_with(byte_order_mark) { text[byte_order_mark.size..] } else { text })
}

fn lines_of(file: Str, contents: [u8]) -> List<Line> {
  // No line is skipped or changed, however it ends.
  claim result.map(line => line.text.bytes) == said_in_file(contents)

  // A lone CR ends a line too, or a comment could hide the ranges after it.
  decoded = contents.utf8_lossy()
  unmarked = decoded.trim_prefix(byte_order_mark)
  text = unmarked.replace("\r\n", "\n").replace("\r", "\n")
  proof line_ends_are_alike(unmarked, "\r\n")
  proof line_ends_are_alike(unmarked.replace("\r\n", "\n"), "\r")
  proof said_in_parts(text)

  all_lines = text.split('\n').list()
  var lines = List<Line>()
  for index, line in all_lines {
    invariant lines.map(done => done.text.bytes)
      == all_lines[..index].flat_map(done => said_on(done))

    written = line.cut('#').0.trim()
    if not written.is_empty() { lines.push(Line { file, number: index + 1, text: written }) }
  }

  lines
}

fn position_of(packed: notation.Packed) -> Wide {
  prefixes.position_of(addr.from_bytes(packed) else panic("an address has 4 or 16 bytes"))
}

fn span_of(bounds: Bounds) -> Span {
  Span { start: position_of(bounds.first), end: position_of(bounds.last).plus(wide.one) }
}

// Returns a range for every line, or fails with all the lines that aren't one.
pub fn parse(file: Str, contents: [u8]) -> List<Range> {
  lines = lines_of(file, contents)
  readings = Notation.read_all(lines.map(line => line.text))

  var ranges = List<Range>(), bad_lines = List<BadLine>()
  for at, line in take lines {
    match readings[at] {
      :range(bounds) => ranges.push(Range { line, span: span_of(bounds) })
      :refused(reason) => bad_lines.push(BadLine { line, reason })
    }
  }

  if not bad_lines.is_empty() { fail BadLines { lines: bad_lines } }
  ranges
}

// Writes a span as `parse` reads it.
pub fn dashed(span: Span) -> Text {
  first = prefixes.address_at(span.start)
  last = prefixes.address_at(span.end.minus(wide.one))
  if first == last { "{first}" } else { "{first}-{last}" }
}
