import addr
import ./prefixes
import ./report

fn read(contents: [u8]) -> List<Text> {
  ranges = parse("f", contents) catch e { return e.lines.map(bad => "{bad}") }
  ranges.map(range => report.dashed(range.span))
}

test "prefixes, masks, single addresses and dashed ranges are read" {
  expect read("10.0.0.0/24\n10.0.0.0/255.255.255.0")
    == ["10.0.0.0-10.0.0.255", "10.0.0.0-10.0.0.255"]
  expect read("192.0.2.7\n2001:DB8:0::1") == ["192.0.2.7", "2001:db8::1"]
  expect read("10.0.0.5 - 10.0.1.9\n::1-::1") == ["10.0.0.5-10.0.1.9", "::1"]
  expect read("0.0.0.0/0\n::/0")
    == ["0.0.0.0-255.255.255.255", "::-ffff:ffff:ffff:ffff:ffff:ffff:ffff:ffff"]
}

test "a prefix with stray host bits is refused, and so is each other bad line" {
  expect read("10.0.0.1/24\n10.0.0.0/24\n\n2001:db8::1/64") == [
    "f:1: 10.0.0.1/24 has stray host bits (its network is 10.0.0.0/24)",
    "f:4: 2001:db8::1/64 has stray host bits (its network is 2001:db8::/64)",
  ]
}

test "a range that can't be meant as it's written is refused" {
  expect read("10.0.0.9-10.0.0.5") == ["f:1: 10.0.0.9-10.0.0.5 ends before it starts"]
  expect read("10.0.0.9-::1") == ["f:1: 10.0.0.9-::1 mixes IPv4 and IPv6"]
  expect read("fe80::%eth0/64")
    == ["f:1: fe80::%eth0/64 has a zone, which an allowlist can't express"]
}

test "other text is refused" {
  text = each(
    "10",
    "10.0.0.0/33",
    "010.0.0.1",
    "10.0.0.1 10.0.0.2",
    "example.com",
    "-",
    "::1-::2-::3",
    "::/",
  )
  expect read(text) == ["f:1: {text} isn't an address, a prefix or a range"]
}

test "comments, blank lines and any kind of line end hide no range" {
  end = each("\n", "\r\n", "\r")
  expect read("\u{feff}# office{end}{end} ::1\t# desk{end}::2") == ["::1", "::2"]
  expect read("# office{end}{end}x") == ["f:3: x isn't an address, a prefix or a range"]
  expect read(concat(["::1 # caf", [0xe9], end, "::2"])) == ["::1", "::2"]
}

const break_reason = "the comment has a character that can look like a line break"

test "just five characters make a comment bad" {
  characters = List
    .filled_by(0x3000, code => Char.of(u32(code)) else panic("it's no surrogate"))
    .filter(character => character is not '\n' | '\r')
  line_numbers = "\u{b}\u{c}\u{85}\u{2028}\u{2029}".char_list()
    .map(character => (characters.find(character) else panic("it's below U+3000")) + 1)
  expect read(characters.map(character => "#{character}").join("\n"))
    == line_numbers.map(number => "f:{number}: {break_reason}")
}

test "outside a comment, only a form feed counts as a space" {
  character = each("\u{b}", "\u{85}", "\u{2028}", "\u{2029}")
  expect read("\u{c}::1\u{c}# desk") == ["::1"]
  expect read("::1{character}# desk")
    == ["f:1: ::1{character} isn't an address, a prefix or a range"]
}

// Something that a comment may hold. The harmless ones share bytes with the others.
table Piece           | written: [u8] | is_break: Bool = false {
  vertical_tab        | "\u{b}"       | true
  form_feed           | "\u{c}"       | true
  next_line           | "\u{85}"      | true
  line_separator      | "\u{2028}"    | true
  paragraph_separator | "\u{2029}"    | true
  address             | " 10.0.0.1"
  hash                | "#"
  a_with_ring         | "Å"
  ellipsis            | "…"
  lone_byte           | [0x85]
  cut_short           | [0xe2, 0x80]
}

table Start | written: Str {
  nothing   | ""
  spaces    | " \u{c}"
  range     | "::1\u{c}"
  typo      | "ten "
}

type Comment = List<Piece> where it.size <= 3
data Drawn { start: Start, comment: Comment? }

test "each bad comment is reported once, in order, and any other changes nothing" (
  lines: List<Drawn>,
) {
  (mark, end) = each(("", "\n"), ("\u{feff}", "\r\n"), ("", "\r"))
  var contents = copy mark.bytes, found = List<Text>(), messages = List<Text>()
  for at, line in lines {
    if at > 0 { contents.extend(end) }
    contents.extend(line.start.written)
    if line.comment is some(pieces) {
      contents.push('#')
      for piece in pieces { contents.extend(piece.written) }
    }

    if line.comment is some(pieces) and pieces.any(piece => piece.is_break) {
      messages.push("f:{at + 1}: {break_reason}")
    } else if line.start == :typo {
      messages.push("f:{at + 1}: ten isn't an address, a prefix or a range")
    } else if line.start == :range {
      found.push("::1")
    }
  }

  expect read(contents) == if messages.is_empty() { found } else { messages }
}

test "only a file's first character may be a byte-order mark" {
  expect read("\u{feff}\u{feff}::1") == ["f:1: \u{feff}::1 isn't an address, a prefix or a range"]
}

test "line numbers count each kind of line end once" {
  expect read("\r\r\n\n\r::1\nx\r") == ["f:6: x isn't an address, a prefix or a range"]
}

test "Python reads back any address that's printed" (address: addr.Addr) {
  expect parse("f", "{address}").map(range => range.span.start) == [prefixes.position_of(address)]
}

test "damaged input is read or refused, without a panic" (position: u8, new_byte: u8) {
  var contents = copy "10.0.0.0/24 # a\n2001:db8::/32\n10.0.0.5-10.0.0.9\n".bytes
  contents[Int(position) % contents.size] = new_byte
  expect not read(contents).is_empty()
}
