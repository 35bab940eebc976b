// Lemmas about the lines of a text.
part of ranges

proof fn split_at_line_end(before: [u8], end: u8, after: [u8]) {
  require ends_line(end)
  claim (before + [end] + after).split_where(byte => ends_line(byte))
    == before.split_where(byte => ends_line(byte)) + after.split_where(byte => ends_line(byte))
  decreases before.size

  whole = before + [end] + after
  if before.find_where(byte => ends_line(byte)) is some(at) {
    prove whole.find_where(byte => ends_line(byte)) == at
    split_at_line_end(before[at + 1..], end, after)
  }
}

pub proof fn said_around(before: [u8], end: u8, after: [u8]) {
  require ends_line(end)
  claim said_in(before + [end] + after) == said_in(before) + said_in(after)
  claim to_read_in(before + [end] + after) == to_read_in(before) + to_read_in(after)
  claim false_breaks_in(before + [end] + after) == false_breaks_in(before) + false_breaks_in(after)

  split_at_line_end(before, end, after)
}

pub proof fn said_in_one_line(line: [u8]) {
  require every byte in line { not ends_line(byte) }
  claim said_in(line) == said_on(line)
  claim to_read_in(line) == to_read_on(line)
  claim false_breaks_in(line) == if has_false_break_on(line) { 1 } else { 0 }
}

proof fn line_ends_are_alike(text: [u8], end: [u8]) {
  require end == "\r\n" or end == "\r"
  claim to_read_in(text.replace(end, "\n")) == to_read_in(text)
  claim false_breaks_in(text.replace(end, "\n")) == false_breaks_in(text)
  decreases text.size

  if text.find_bytes(end) is some(at) {
    rest = text[at + end.size..]
    line_ends_are_alike(rest, end)
    said_around(text[..at], '\n', rest.replace(end, "\n"))
    prove text == text[..at] + ['\r'] + text[at + 1..]
    said_around(text[..at], '\r', text[at + 1..])
    if end.size == 2 {
      prove text[at + 1..] == text[..0] + ['\n'] + rest
      said_around(text[..0], '\n', rest)
      said_in_one_line(text[..0])
    }
  }
}

proof fn split_is_parts(text: [u8]) {
  require not text.has('\r')
  claim text.split_where(byte => ends_line(byte)) == text.parts('\n')
  decreases text.size

  end = text.find_or_end('\n')
  if end < text.size { split_is_parts(text[end + 1..]) }
}

// Python reads all that a text says, unless a comment is refused.
proof fn all_is_read(text: [u8]) {
  claim if false_breaks_in(text) == 0 { to_read_in(text) == said_in(text) }
}

// A file that says nothing is either empty or has a comment.
pub proof fn empty_or_commented(contents: [u8]) {
  claim if said_in_file(contents).size == 0 { is_empty_file(contents) != contents.has('#') }

  what_decoding_preserves(contents)
  text = contents.utf8_lossy().bytes
  start = if text.starts_with(byte_order_mark) { byte_order_mark.size } else { 0 }
  if said_in_file(contents).size == 0 and not contents.has('#') {
    silent_text_is_blank(text[start..])

    // Blank text has no U+FFFD, so decoding changed nothing.
    prove text == contents
  }
}

// 0xbd is the last byte of U+FFFD, which stands for what isn't UTF-8.
proof fn what_decoding_preserves(contents: [u8]) {
  claim contents.utf8_lossy().bytes.has('#') == contents.has('#')
  claim contents.utf8_lossy().bytes == contents or contents.utf8_lossy().bytes.has(0xbd)
  decreases contents.size

  if contents.size > 0 {
    utf8_lossy_step(contents)
    size = utf8_first_size(contents)
    what_decoding_preserves(contents[size..])
  }
}

proof fn silent_text_is_blank(text: [u8]) {
  require said_in(text).size == 0 and not text.has('#')
  claim every byte in text { byte.is_space() }
  decreases text.size

  if text.find_where(byte => ends_line(byte)) is some(at) {
    said_around(text[..at], text[at], text[at + 1..])  // Neither side says anything.
    silent_text_is_blank(text[..at])
    silent_text_is_blank(text[at + 1..])
  }
}
