// Reads a file of ranges, which has one on each line, and prefixes that are given by themselves.
//
// Each line is skipped, read or refused. `treatment_of` chooses, and Python may then refuse a line
// that it's given to read.
import addr
import ./notation { Bounds, Notation, Reading }
import ./prefixes { Prefix }
import ./spans { Span }
import ./wide { Wide }

part proofs/ranges

// A line that's read. The text leaves out the comment, and the spaces around the rest.
pub data Line { file: Text, number: Int, text: Text }

pub Line is Shown {
  fn text(self) -> Text { "{@file}:{@number}: {@text}" }
}

pub data Range { line: Line, span: Span }

// A line that's refused.
pub data BadLine { file: Text, number: Int, problem: Text }
pub data BadLines { lines: List<BadLine> }

pub BadLine is Shown {
  fn text(self) -> Text { "{@file}:{@number}: {@problem}" }
}

const byte_order_mark = "\u{feff}"

// These end no line here, but an editor may show them as if they did. A range that follows one in a
// comment would then seem to count.
const false_breaks: List<Text> = ["\u{b}", "\u{c}", "\u{85}", "\u{2028}", "\u{2029}"]

const bad_comment = "the comment has a character that can look like a line break"
const not_a_range = "isn't an address, a prefix or a range"

// What a line says, which is nothing if it's blank or just a comment.
pub spec fn said_on(line: [u8]) -> List<List<u8>> {
  written = line.cut('#').0.trim()
  if written.size == 0 { [] } else { [written] }
}

pub spec fn ends_line(byte: u8) -> Bool { byte == '\n' or byte == '\r' }

// What each line says, in order.
pub spec fn said_in(text: [u8]) -> List<List<u8>> {
  text.split_where(byte => ends_line(byte)).flat_map(line => said_on(line))
}

pub spec fn text_of(contents: [u8]) -> [u8] {
  text = contents.utf8_lossy().bytes
  if text.starts_with(byte_order_mark) { text[byte_order_mark.size..] } else { text }
}

pub spec fn said_in_file(contents: [u8]) -> List<List<u8>> { said_in(text_of(contents)) }

// The line's comment has a character that can look like a line break.
pub spec fn has_false_break_on(line: [u8]) -> Bool {
  line.cut('#').1 is some(comment)
    and (comment.contains("\u{b}")
      or comment.contains("\u{c}")
      or comment.contains("\u{85}")
      or comment.contains("\u{2028}")
      or comment.contains("\u{2029}"))
}

// Counts the lines that have one.
pub spec fn false_breaks_in(text: [u8]) -> Int {
  text.split_where(byte => ends_line(byte)).count(line => has_false_break_on(line))
}

pub spec fn has_false_break_in_file(contents: [u8]) -> Bool {
  false_breaks_in(text_of(contents)) > 0
}

// What there is for Python to read on a line.
spec fn to_read_on(line: [u8]) -> List<List<u8>> {
  if has_false_break_on(line) { [] } else { said_on(line) }
}

pub spec fn to_read_in(text: [u8]) -> List<List<u8>> {
  text.split_where(byte => ends_line(byte)).flat_map(line => to_read_on(line))
}

// Apart from a byte-order mark, the file has nothing but blank lines, or nothing at all.
pub spec fn is_empty_file(contents: [u8]) -> Bool {
  start = if contents.starts_with(byte_order_mark) { byte_order_mark.size } else { 0 }
  every byte in contents[start..] { byte.is_space() }
}

pub fn is_empty(contents: [u8]) -> Bool {
  claim result == is_empty_file(contents)

  (contents.strip_prefix(byte_order_mark) else contents).trim().is_empty()
}

type Treatment = skip | read(Str) | refuse

fn treatment_of(line: Str) -> Treatment {
  (before, after) = line.cut('#')
  if after is some(comment) and false_breaks.any(each => comment.contains(each)) { return :refuse }

  written = before.trim()
  if written.is_empty() { :skip } else { :read(written) }
}

// Returns the lines for Python to read, and those that are refused without asking it.
fn lines_of(file: Str, contents: [u8]) -> (List<Line>, List<BadLine>) {
  // No line is lost or changed, however it ends.
  claim result.0.map(line => line.text.bytes) == to_read_in(text_of(contents))
  claim result.1.size == false_breaks_in(text_of(contents))
  claim every bad in result.1 { bad.problem == bad_comment }

  // A lone CR ends a line too, or a comment could hide the ranges after it.
  decoded = contents.utf8_lossy()
  unmarked = decoded.trim_prefix(byte_order_mark)
  text = unmarked.replace("\r\n", "\n").replace("\r", "\n")
  proof line_ends_are_alike(unmarked, "\r\n")
  proof line_ends_are_alike(unmarked.replace("\r\n", "\n"), "\r")
  proof split_is_parts(text)

  all_lines = text.split('\n').list()
  var lines = List<Line>(), bad_lines = List<BadLine>()
  for index, line in all_lines {
    invariant lines.map(done => done.text.bytes)
      == all_lines[..index].flat_map(done => to_read_on(done))
    invariant bad_lines.size == all_lines[..index].count(done => has_false_break_on(done))

    number = index + 1
    match treatment_of(line) {
      :skip => {}
      :read(written) => lines.push(Line { file, number, text: written })
      :refuse => bad_lines.push(BadLine { file, number, problem: bad_comment })
    }
  }

  prove lines.map(line => line.text.bytes) == to_read_in(text)
  prove to_read_in(text) == to_read_in(unmarked)
  prove unmarked == text_of(contents)

  (lines, bad_lines)
}

// Where the address with these bytes lies on the number line.
pub spec fn number_of(packed: [u8]) -> Int {
  big_endian(packed) + (if packed.size == 4 { 0 } else { 1 << 128 })
}

// Python read a range that has just the span's addresses.
pub spec fn is_read_as(reading: Reading, span: Span) -> Bool {
  reading is :range(bounds)
    and span.start.value() == number_of(bounds.first)
    and span.end.value() - 1 == number_of(bounds.last)
}

fn position_of(packed: notation.Packed) -> Wide {
  claim result.value() == number_of(packed)

  prefixes.position_of(addr.from_bytes(packed) else panic("an address has 4 or 16 bytes"))
}

fn span_of(bounds: Bounds) -> Span {
  claim is_read_as(:range(bounds), result)

  Span { start: position_of(bounds.first), end: position_of(bounds.last).plus(wide.one) }
}

// Python was asked about each of the file's lines, and each range is what it read on that line.
pub spec fn is_parse_of(found: [Range], contents: [u8]) -> Bool {
  any Notation.read_all(texts) returned readings {
    texts == said_in_file(contents)
      and found.size == texts.size
      and readings.size == texts.size
      and every at, range in found {
        range.line.text == texts[at] and is_read_as(readings[at], range.span)
      }
  }
}

// Python refused this text, and the bad line quotes it and gives Python's reason.
spec fn BadLine.reports(self, text: [u8], reading: Reading) -> Bool {
  reading is :refused(reason) and @problem == text + " " + (reason else not_a_range)
}

// There's a bad line for each bad comment and for each line that Python refused, and no other.
spec fn are_bad_lines_of(lines: [BadLine], contents: [u8]) -> Bool {
  any Notation.read_all(texts) returned readings {
    texts == to_read_in(text_of(contents))
      and lines.size
        == false_breaks_in(text_of(contents)) + readings.count(reading => reading is :refused(_))
      and (every at, reading in readings {
        if reading is :refused(_) {
          any bad in lines { bad.reports(texts[at], reading) }
        }
      })
      and every bad in lines {
        (bad.problem == bad_comment and has_false_break_in_file(contents))
          or any at, reading in readings { bad.reports(texts[at], reading) }
      }
  }
}

// Returns a range for every line that isn't skipped, or fails with all the bad lines in order.
pub fn parse(file: Str, contents: [u8]) -> List<Range> {
  claim Notation.read_all.calls.size == 1
  claim if succeeds { is_parse_of(result, contents) }
  claim if has_false_break_in_file(contents) {
    fails BadLines { lines } and any bad in lines { bad.problem == bad_comment }
  }

  claim if fails BadLines { lines } { lines.size > 0 and are_bad_lines_of(lines, contents) }

  proof all_is_read(text_of(contents))
  (lines, bad_comments) = lines_of(file, contents)
  texts = lines.map(line => line.text)
  readings = notation.ask(texts)

  var ranges = List<Range>(), bad_lines = List<BadLine>()
  for at, line in take lines {
    invariant ranges.size + bad_lines.size == at
    invariant bad_lines.size == readings[..at].count(reading => reading is :refused(_))
    invariant every done in 0..at {
      if readings[done] is :refused(_) {
        any bad in bad_lines { bad.reports(texts[done], readings[done]) }
      }
    }

    invariant every bad in bad_lines {
      any done in 0..at { bad.reports(texts[done], readings[done]) }
    }

    invariant if bad_lines.is_empty() {
      every done, range in ranges {
        range.line.text == texts[done] and is_read_as(readings[done], range.span)
      }
    }

    match readings[at] {
      :range(bounds) => ranges.push(Range { line, span: span_of(bounds) })
      :refused(reason) => {
        problem = "{line.text} {reason else not_a_range}"
        bad_lines.push(BadLine { file, number: line.number, problem })
      }
    }
  }

  bad_lines += bad_comments
  if bad_lines.is_empty() { return ranges }

  bad_lines.sort_by_int(bad => bad.number)
  prove if bad_comments.size > 0 { bad_lines.has(bad_comments[0]) }
  fail BadLines { lines: bad_lines }
}

pub data BadPrefix { text: Text, reason: Text }

fn prefix_of(text: Str, reading: Reading) -> Prefix {
  claim if succeeds { is_read_as(reading, result.span()) and not text.has('-') }

  match reading {
    :refused(reason) => fail BadPrefix { text, reason: reason else "isn't an address or a prefix" }
    :range(bounds) => {
      span = span_of(bounds)
      whole = if bounds.first.size == 4 { Prefix.whole(:v4) } else { Prefix.whole(:v6) }
      prefix = whole.narrowed_to(span)
      if text.has('-') or prefix.span() != span {
        fail BadPrefix { text, reason: "is a range, not an address or a prefix" }
      }

      prefix
    }
  }
}

// Each prefix is what Python read in its text, and none was written as a dashed range.
pub spec fn are_prefixes_of(found: [Prefix], texts: [Text]) -> Bool {
  found.size == texts.size and every at, prefix in found {
    not texts[at].has('-')
      and any Notation.read_all(asked) returned readings {
        asked == texts and readings.size == texts.size and is_read_as(readings[at], prefix.span())
      }
  }
}

// Returns a prefix for every text, or fails with the first that isn't an address or a prefix.
pub fn parse_prefixes(texts: [Text]) -> List<Prefix> {
  claim if succeeds { are_prefixes_of(result, texts) }

  if texts.is_empty() { return [] }  // There's no need to wait for Python.

  readings = notation.ask(texts)
  var found = List<Prefix>()
  for at, text in texts { found.push(prefix_of(text, readings[at])) }

  found
}

pub spec fn first_and_last(span: Span) -> [u8] {
  (first, last) = (span.start.value(), span.end.value() - 1)
  if first == last {
    prefixes.address_text(first)
  } else {
    prefixes.address_text(first) + "-" + prefixes.address_text(last)
  }
}

// Writes a span as `parse` reads it.
pub fn dashed(span: Span) -> Text {
  claim result == first_and_last(span)

  first = prefixes.address_at(span.start)
  last = prefixes.address_at(span.end.minus(wide.one))
  if first == last { "{first}" } else { "{first}-{last}" }
}
