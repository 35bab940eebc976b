import ./ranges { BadLines }

test "a prefix by itself may be spelled in any way that a file allows" {
  (text, expected) = each(
    ("192.0.2.7", "192.0.2.7/32"),
    ("10.0.3.0/255.255.255.0", "10.0.3.0/24"),
    ("10.0.3.0/0.0.0.255", "10.0.3.0/24"),
    ("0.0.0.0/0", "0.0.0.0/0"),
    ("2001:0DB8:0::/126", "2001:db8::/126"),
    ("::", "::/128"),
    ("::/0", "::/0"),
  )
  expect parse_prefixes([text]).map(prefix => "{prefix}") == [expected]
}

test "the first text that isn't an address or a prefix is refused" {
  (text, reason) = each(
    ("10.0.3.1/24", "has stray host bits (its network is 10.0.3.0/24)"),
    ("10.0.3.1-10.0.3.6", "is a range, not an address or a prefix"),
    ("10.0.3.0-10.0.3.255", "is a range, not an address or a prefix"),
    ("::1-::1", "is a range, not an address or a prefix"),
    ("fe80::1%eth0", "has a zone, which an allowlist can't express"),
    ("", "isn't an address or a prefix"),
    (" 10.0.3.0", "isn't an address or a prefix"),
    ("10.0.3.0/24 # note", "isn't an address or a prefix"),
    ("10.0.3.0\n10.0.3.1", "isn't an address or a prefix"),
  )
  expect parse_prefixes(["::2", text, "ten"]) fails BadPrefix { text, reason }
}

table Token | written: Str {
  network   | "10.0.3.0"
  host      | "10.0.3.1"
  v6_host   | "::1"
  length    | "/24"
  too_long  | "/129"
  dash      | "-"
  zone      | "%eth0"
  word      | "ten"
}

type Tokens = List<Token> where 1 <= it.size <= 3

test "a prefix by itself is refused in a line's words, except that none offers a range" (
  tokens: Tokens,
) {
  text = tokens.map(token => token.written).join("")
  reason = {
    _ = parse_prefixes([text])
    ""
  } catch bad {
    bad.reason
  }

  _ = ranges.parse("f", text) catch BadLines { lines } {
    expect "{text} {reason}" == lines[0].problem.replace(", a prefix or a range", " or a prefix")
    return
  }

  expect reason == if text.has('-') { "is a range, not an address or a prefix" } else { "" }
}
