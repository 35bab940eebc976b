// Reads a file of ranges, which has one on each line, and prefixes that are given by themselves.
import addr
import ./notation { Bounds, Notation, Reading }
import ./prefixes { Prefix }
import ./spans { Span }
import ./wide { Wide }

part proofs/ranges

// A line that says something, or whose comment has a false break. The text leaves out the comment,
// and the spaces around the rest.
pub data Line { file: Text, number: Int, text: Text, has_false_break: Bool }

pub Line is Shown {
  fn text(self) -> Text { "{@file}:{@number}: {@text}" }
}

pub data Range { line: Line, span: Span }
pub data BadLine { line: Line, reason: Text }
pub data BadLines { lines: List<BadLine> }

pub BadLine is Shown {
  fn text(self) -> Text {
    if @line.has_false_break {
      "{@line.file}:{@line.number}: {@reason}"
    } else {
      "{@line} {@reason}"
    }
  }
}

const byte_order_mark = "\u{feff}"

// These end no line here, but an editor may show them as if they did. A range that follows one in a
// comment would then seem to count.
const false_breaks: List<Text> = ["\u{b}", "\u{c}", "\u{85}", "\u{2028}", "\u{2029}"]

// What a line says, which is nothing if it's blank or just a comment.
pub spec fn said_on(line: [u8]) -> List<List<u8>> {
  written = line.cut('#').0.trim()
  if written.size == 0 { [] } else { [written] }
}

pub spec fn ends_line(byte: u8) -> Bool { byte == '\n' or byte == '\r' }

// What each line says, in order.
pub spec fn said_in(text: [u8]) -> List<List<u8>> {
  text.split_where(byte => ends_line(byte)).flat_map(line => said_on(line))
}

pub spec fn text_of(contents: [u8]) -> [u8] {
  text = contents.utf8_lossy().bytes
  if text.starts_with(byte_order_mark) { text[byte_order_mark.size..] } else { text }
}

pub spec fn said_in_file(contents: [u8]) -> List<List<u8>> { said_in(text_of(contents)) }

// The line's comment has a character that can look like a line break.
pub spec fn has_false_break_on(line: [u8]) -> Bool {
  line.cut('#').1 is some(comment)
    and (comment.contains("\u{b}")
      or comment.contains("\u{c}")
      or comment.contains("\u{85}")
      or comment.contains("\u{2028}")
      or comment.contains("\u{2029}"))
}

pub spec fn has_false_break_in(text: [u8]) -> Bool {
  any line in text.split_where(byte => ends_line(byte)) { has_false_break_on(line) }
}

pub spec fn has_false_break_in_file(contents: [u8]) -> Bool {
  has_false_break_in(text_of(contents))
}

// Apart from a byte-order mark, the file has nothing but blank lines, or nothing at all.
pub spec fn is_empty_file(contents: [u8]) -> Bool {
  start = if contents.starts_with(byte_order_mark) { byte_order_mark.size } else { 0 }
  every byte in contents[start..] { byte.is_space() }
}

pub fn is_empty(contents: [u8]) -> Bool {
  claim result == is_empty_file(contents)

  (contents.strip_prefix(byte_order_mark) else contents).trim().is_empty()
}

spec fn said_by(lines: [Line]) -> List<List<u8>> {
  lines.map(line => line.text.bytes).filter(text => text.size > 0)
}

fn lines_of(file: Str, contents: [u8]) -> List<Line> {
  // No line is skipped or changed, however it ends.
  claim result.any(line => line.has_false_break) == has_false_break_in_file(contents)
  claim said_by(result) == said_in_file(contents)
  claim if not has_false_break_in_file(contents) {
    result.map(line => line.text.bytes) == said_in_file(contents)
  }

  // A lone CR ends a line too, or a comment could hide the ranges after it.
  decoded = contents.utf8_lossy()
  unmarked = decoded.trim_prefix(byte_order_mark)
  text = unmarked.replace("\r\n", "\n").replace("\r", "\n")
  proof line_ends_are_alike(unmarked, "\r\n")
  proof line_ends_are_alike(unmarked.replace("\r\n", "\n"), "\r")
  proof said_in_parts(text)

  all_lines = text.split('\n').list()
  var lines = List<Line>()
  for index, line in all_lines {
    invariant lines.any(done => done.has_false_break)
      == any done in all_lines[..index] { has_false_break_on(done) }
    invariant said_by(lines) == all_lines[..index].flat_map(done => said_on(done))
    invariant every done in lines { done.has_false_break or done.text.size > 0 }

    (before, after) = line.cut('#')
    written = before.trim()
    has_false_break = after is some(comment) and false_breaks.any(each => comment.contains(each))
    if has_false_break or not written.is_empty() {
      lines.push(Line { file, number: index + 1, text: written, has_false_break })
    }
  }

  prove said_by(lines) == said_in(text)
  prove said_in(text) == said_in(unmarked)
  prove unmarked == text_of(contents)

  lines
}

// Where the address with these bytes lies on the number line.
pub spec fn number_of(packed: [u8]) -> Int {
  big_endian(packed) + (if packed.size == 4 { 0 } else { 1 << 128 })
}

// Python read a range that has just the span's addresses.
pub spec fn is_read_as(reading: Reading, span: Span) -> Bool {
  reading is :range(bounds)
    and span.start.value() == number_of(bounds.first)
    and span.end.value() - 1 == number_of(bounds.last)
}

fn position_of(packed: notation.Packed) -> Wide {
  claim result.value() == number_of(packed)

  prefixes.position_of(addr.from_bytes(packed) else panic("an address has 4 or 16 bytes"))
}

fn span_of(bounds: Bounds) -> Span {
  claim is_read_as(:range(bounds), result)

  Span { start: position_of(bounds.first), end: position_of(bounds.last).plus(wide.one) }
}

// Python was asked about each of the file's lines, and each range is what it read on that line.
pub spec fn is_parse_of(found: [Range], contents: [u8]) -> Bool {
  any Notation.read_all(texts) returned readings {
    texts == said_in_file(contents)
      and found.size == texts.size
      and readings.size == texts.size
      and every at, range in found {
        range.line.text == texts[at] and is_read_as(readings[at], range.span)
      }
  }
}

const not_a_range = "isn't an address, a prefix or a range"

// The bad line is one with this text, and has Python's reason unless its comment is at fault.
spec fn BadLine.reports(self, text: [u8], reason: Text?) -> Bool {
  @line.text == text and (@line.has_false_break or @reason == (reason else not_a_range))
}

// Returns a range for every line, or fails with all the bad lines.
pub fn parse(file: Str, contents: [u8]) -> List<Range> {
  claim Notation.read_all.calls.size == 1
  claim if succeeds {
    is_parse_of(result, contents) and not has_false_break_in_file(contents)
  }

  // A file is refused only if a comment has a false break or Python refused a line, and each line
  // that Python refused is reported.
  claim if fails BadLines { lines } {
    lines.size > 0
      and lines.any(bad => bad.line.has_false_break) == has_false_break_in_file(contents)
      and any Notation.read_all(texts) returned readings {
        texts.map(text => text.bytes).filter(text => text.size > 0) == said_in_file(contents)
          and (if not has_false_break_in_file(contents) {
            texts == said_in_file(contents)
              and lines.size == readings.count(reading => reading is :refused(_))
          })
          and every at, reading in readings {
            if reading is :refused(reason) {
              any bad in lines { bad.reports(texts[at], reason) }
            }
          }
      }
  }

  lines = lines_of(file, contents)
  texts = lines.map(line => line.text)
  readings = notation.ask(texts)

  spec all_lines = lines
  var ranges = List<Range>(), bad_lines = List<BadLine>()
  for at, line in take lines {
    invariant ranges.size + bad_lines.size == at
    invariant bad_lines.any(bad => bad.line.has_false_break)
      == all_lines[..at].any(done => done.has_false_break)
    invariant if not has_false_break_in_file(contents) {
      bad_lines.size == readings[..at].count(reading => reading is :refused(_))
    }

    invariant every done in 0..at {
      if readings[done] is :refused(reason) {
        any bad in bad_lines { bad.reports(texts[done], reason) }
      }
    }

    invariant if bad_lines.is_empty() {
      every done, range in ranges {
        range.line.text == texts[done] and is_read_as(readings[done], range.span)
      }
    }

    if line.has_false_break {
      reason = "the comment has a character that can look like a line break"
      bad_lines.push(BadLine { line, reason })
      continue
    }

    match readings[at] {
      :range(bounds) => ranges.push(Range { line, span: span_of(bounds) })
      :refused(reason) => bad_lines.push(BadLine { line, reason: reason else not_a_range })
    }
  }

  if not bad_lines.is_empty() { fail BadLines { lines: bad_lines } }
  ranges
}

pub data BadPrefix { text: Text, reason: Text }

fn prefix_of(text: Str, reading: Reading) -> Prefix {
  claim if succeeds { is_read_as(reading, result.span()) and not text.has('-') }

  match reading {
    :refused(reason) => fail BadPrefix { text, reason: reason else "isn't an address or a prefix" }
    :range(bounds) => {
      span = span_of(bounds)
      whole = if bounds.first.size == 4 { Prefix.whole(:v4) } else { Prefix.whole(:v6) }
      prefix = whole.narrowed_to(span)
      if text.has('-') or prefix.span() != span {
        fail BadPrefix { text, reason: "is a range, not an address or a prefix" }
      }

      prefix
    }
  }
}

// Each prefix is what Python read in its text, and none was written as a dashed range.
pub spec fn are_prefixes_of(found: [Prefix], texts: [Text]) -> Bool {
  found.size == texts.size and every at, prefix in found {
    not texts[at].has('-')
      and any Notation.read_all(asked) returned readings {
        asked == texts and readings.size == texts.size and is_read_as(readings[at], prefix.span())
      }
  }
}

// Returns a prefix for every text, or fails with the first that isn't an address or a prefix.
pub fn parse_prefixes(texts: [Text]) -> List<Prefix> {
  claim if succeeds { are_prefixes_of(result, texts) }

  if texts.is_empty() { return [] }  // There's no need to wait for Python.

  readings = notation.ask(texts)
  var found = List<Prefix>()
  for at, text in texts { found.push(prefix_of(text, readings[at])) }

  found
}

pub spec fn first_and_last(span: Span) -> [u8] {
  (first, last) = (span.start.value(), span.end.value() - 1)
  if first == last {
    prefixes.address_text(first)
  } else {
    prefixes.address_text(first) + "-" + prefixes.address_text(last)
  }
}

// Writes a span as `parse` reads it.
pub fn dashed(span: Span) -> Text {
  claim result == first_and_last(span)

  first = prefixes.address_at(span.start)
  last = prefixes.address_at(span.end.minus(wide.one))
  if first == last { "{first}" } else { "{first}-{last}" }
}
