// Reads a file of ranges, which has one on each line.
//
// Each line is skipped, read or refused. `treatment_of` chooses, and Python may then refuse a line
// that it's given to read.
import ./notation { Notation, Reading, is_read_as, span_of }
import ./spans { Span }

part proofs/ranges

// A line that's read. The text leaves out the comment, and the spaces around the rest.
pub data Line { file: Text, number: Int, text: Text }

pub Line is Shown {
  fn text(self) -> Text { "{@file}:{@number}: {@text}" }
}

pub data Range { line: Line, span: Span }

// A line that's refused.
pub data BadLine { file: Text, number: Int, problem: Text }
pub data BadLines { lines: List<BadLine> }

pub BadLine is Shown {
  fn text(self) -> Text { "{@file}:{@number}: {@problem}" }
}

const byte_order_mark = "\u{feff}"

// These end no line here, but an editor may show them as if they did. A range that follows one in a
// comment would then seem to count.
const false_breaks: List<Text> = ["\u{b}", "\u{c}", "\u{85}", "\u{2028}", "\u{2029}"]

const bad_comment = "the comment has a character that can look like a line break"
const not_a_range = "isn't an address, a prefix or a range"

// What a line says, which is nothing if it's blank or just a comment.
pub spec fn said_on(line: [u8]) -> List<List<u8>> {
  written = line.cut('#').0.trim()
  if written.size == 0 { [] } else { [written] }
}

pub spec fn ends_line(byte: u8) -> Bool { byte == '\n' or byte == '\r' }

// What each line says, in order.
pub spec fn said_in(text: [u8]) -> List<List<u8>> {
  text.split_where(byte => ends_line(byte)).flat_map(line => said_on(line))
}

pub spec fn text_of(contents: [u8]) -> [u8] {
  text = contents.utf8_lossy().bytes
  if text.starts_with(byte_order_mark) { text[byte_order_mark.size..] } else { text }
}

pub spec fn said_in_file(contents: [u8]) -> List<List<u8>> { said_in(text_of(contents)) }

// The line's comment has a character that can look like a line break.
pub spec fn has_false_break_on(line: [u8]) -> Bool {
  line.cut('#').1 is some(comment)
    and (comment.contains("\u{b}")
      or comment.contains("\u{c}")
      or comment.contains("\u{85}")
      or comment.contains("\u{2028}")
      or comment.contains("\u{2029}"))
}

// Counts the lines that have one.
pub spec fn false_breaks_in(text: [u8]) -> Int {
  text.split_where(byte => ends_line(byte)).count(line => has_false_break_on(line))
}

pub spec fn has_false_break_in_file(contents: [u8]) -> Bool {
  false_breaks_in(text_of(contents)) > 0
}

// What there is for Python to read on a line.
spec fn to_read_on(line: [u8]) -> List<List<u8>> {
  if has_false_break_on(line) { [] } else { said_on(line) }
}

pub spec fn to_read_in(text: [u8]) -> List<List<u8>> {
  text.split_where(byte => ends_line(byte)).flat_map(line => to_read_on(line))
}

// Apart from a byte-order mark, the file has nothing but blank lines, or nothing at all.
pub spec fn is_empty_file(contents: [u8]) -> Bool {
  start = if contents.starts_with(byte_order_mark) { byte_order_mark.size } else { 0 }
  every byte in contents[start..] { byte.is_space() }
}

pub fn is_empty(contents: [u8]) -> Bool {
  claim result == is_empty_file(contents)

  (contents.strip_prefix(byte_order_mark) else contents).trim().is_empty()
}

type Treatment = skip | read(Str) | refuse

fn treatment_of(line: Str) -> Treatment {
  (before, after) = line.cut('#')
  if after is some(comment) and false_breaks.any(each => comment.contains(each)) { return :refuse }

  written = before.trim()
  if written.is_empty() { :skip } else { :read(written) }
}

// Returns the lines for Python to read, and those that are refused without asking it.
fn lines_of(file: Str, contents: [u8]) -> (List<Line>, List<BadLine>) {
  // No line is lost or changed, however it ends.
  claim result.0.map(line => line.text.bytes) == to_read_in(text_of(contents))
  claim result.1.size == false_breaks_in(text_of(contents))
  claim every bad in result.1 { bad.problem == bad_comment }

  // A lone CR ends a line too, or a comment could hide the ranges after it.
  decoded = contents.utf8_lossy()
  unmarked = decoded.trim_prefix(byte_order_mark)
  text = unmarked.replace("\r\n", "\n").replace("\r", "\n")
  proof line_ends_are_alike(unmarked, "\r\n")
  proof line_ends_are_alike(unmarked.replace("\r\n", "\n"), "\r")
  proof split_is_parts(text)

  all_lines = text.split('\n').list()
  var lines = List<Line>(), bad_lines = List<BadLine>()
  for index, line in all_lines {
    invariant lines.map(done => done.text.bytes)
      == all_lines[..index].flat_map(done => to_read_on(done))
    invariant bad_lines.size == all_lines[..index].count(done => has_false_break_on(done))

    number = index + 1
    match treatment_of(line) {
      :skip => {}
      :read(written) => lines.push(Line { file, number, text: written })
      :refuse => bad_lines.push(BadLine { file, number, problem: bad_comment })
    }
  }

  prove lines.map(line => line.text.bytes) == to_read_in(text)
  prove to_read_in(text) == to_read_in(unmarked)
  prove unmarked == text_of(contents)

  (lines, bad_lines)
}

// Python was asked about each of the file's lines, and each range is what it read on that line.
pub spec fn is_parse_of(found: [Range], contents: [u8]) -> Bool {
  any Notation.read_all(texts) returned readings {
    texts == said_in_file(contents)
      and found.size == texts.size
      and readings.size == texts.size
      and every at, range in found {
        range.line.text == texts[at] and is_read_as(readings[at], range.span)
      }
  }
}

// Python refused this text, and the bad line quotes it and gives Python's reason.
spec fn BadLine.reports(self, text: [u8], reading: Reading) -> Bool {
  reading is :refused(reason) and @problem == text + " " + (reason else not_a_range)
}

// There's a bad line for each bad comment and for each line that Python refused, and no other.
spec fn are_bad_lines_of(lines: [BadLine], contents: [u8]) -> Bool {
  any Notation.read_all(texts) returned readings {
    texts == to_read_in(text_of(contents))
      and lines.size
        == false_breaks_in(text_of(contents)) + readings.count(reading => reading is :refused(_))
      and (every at, reading in readings {
        if reading is :refused(_) {
          any bad in lines { bad.reports(texts[at], reading) }
        }
      })
      and every bad in lines {
        (bad.problem == bad_comment and has_false_break_in_file(contents))
          or any at, reading in readings { bad.reports(texts[at], reading) }
      }
  }
}

// Returns a range for every line that isn't skipped, or fails with all the bad lines in order.
pub fn parse(file: Str, contents: [u8]) -> List<Range> {
  claim Notation.read_all.calls.size == 1
  claim if succeeds { is_parse_of(result, contents) }
  claim if has_false_break_in_file(contents) {
    fails BadLines { lines } and any bad in lines { bad.problem == bad_comment }
  }

  claim if fails BadLines { lines } { lines.size > 0 and are_bad_lines_of(lines, contents) }

  proof all_is_read(text_of(contents))
  (lines, bad_comments) = lines_of(file, contents)
  texts = lines.map(line => line.text)
  readings = notation.ask(texts)

  var ranges = List<Range>(), bad_lines = List<BadLine>()
  for at, line in take lines {
    invariant ranges.size + bad_lines.size == at
    invariant bad_lines.size == readings[..at].count(reading => reading is :refused(_))
    invariant every done in 0..at {
      if readings[done] is :refused(_) {
        any bad in bad_lines { bad.reports(texts[done], readings[done]) }
      }
    }

    invariant every bad in bad_lines {
      any done in 0..at { bad.reports(texts[done], readings[done]) }
    }

    invariant if bad_lines.is_empty() {
      every done, range in ranges {
        range.line.text == texts[done] and is_read_as(readings[done], range.span)
      }
    }

    match readings[at] {
      :range(bounds) => ranges.push(Range { line, span: span_of(bounds) })
      :refused(reason) => {
        problem = "{line.text} {reason else not_a_range}"
        bad_lines.push(BadLine { file, number: line.number, problem })
      }
    }
  }

  bad_lines += bad_comments
  if bad_lines.is_empty() { return ranges }

  bad_lines.sort_by_int(bad => bad.number)
  prove if bad_comments.size > 0 { bad_lines.has(bad_comments[0]) }
  fail BadLines { lines: bad_lines }
}
