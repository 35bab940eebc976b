// Why a report says nothing outside its comments but its entries.
part of report

// The text is whole lines, and this is what they say.
spec fn says(text: [u8], said: [List<u8>]) -> Bool {
  (text.size == 0 or text[text.size - 1] == '\n') and ranges.said_in(text) == said
}

spec fn is_one_line(text: [u8]) -> Bool {
  text.size > 0
    and text[text.size - 1] == '\n'
    and every at in 0..text.size - 1 { not ranges.ends_line(text[at]) }
}

proof fn empty_says_nothing(text: [u8]) {
  require text.size == 0
  claim says(text, [])
}

proof fn texts_join(a: [u8], said_a: [List<u8>], b: [u8], said_b: [List<u8>]) {
  require says(a, said_a), says(b, said_b)
  claim says(a + b, said_a + said_b)

  empty_says_nothing(a[..0])
  if a.size > 0 {
    body = a[..a.size - 1]
    ranges.said_around(body, '\n', a[..0])
    ranges.said_around(body, '\n', b)
  }
}

proof fn line_says(line: [u8]) {
  require is_one_line(line)
  claim says(line, ranges.said_on(line[..line.size - 1]))
}

proof fn comment_says_nothing(line: [u8]) {
  require is_one_line(line), line[0] == '#'
  claim says(line, [])

  line_says(line)
}

proof fn padding_is_trimmed(word: [u8], spaces: Int) {
  require word.size > 0, spaces >= 0, every c in word { c > ' ' }
  claim (word + repeated_byte(' ', spaces)).trim() == word
}

proof fn entry_says_its_prefix(entry: Entry) {
  claim says(entry_line(entry), [entry.prefix.cidr()])

  cidr = entry.prefix.cidr()
  line = entry_line(entry)
  body = line[..line.size - 1]
  prefixes.address_text_is_plain(prefixes.address_numbered(entry.prefix.start.value()))
  prove cidr.size > 0 and every c in cidr { c > '#' }

  spaces = max(column_width - cidr.char_count(), 0) + 2
  front = cidr + repeated_byte(' ', spaces)
  prove body.cut('#').0 == front
  padding_is_trimmed(cidr, spaces)
  line_says(line)
}

proof fn listing_says_nothing(listed: [Span]) {
  claim says(listed.flat_map(span => listed_line(span)), [])

  if listed.last() is some(last) {
    rest = listed[..listed.size - 1]
    listing_says_nothing(rest)

    // Neither address has a line end, which would let the rest of the line out of its comment.
    prefixes.address_text_is_plain(prefixes.address_numbered(last.start.value()))
    prefixes.address_text_is_plain(prefixes.address_numbered(last.end.value() - 1))  // the last
    comment_says_nothing(listed_line(last))
    texts_join(rest.flat_map(span => listed_line(span)), [], listed_line(last), [])
  }
}

proof fn rows_say_their_prefixes(rows: [Row]) {
  claim says(rows.flat_map(row => row.lines()), rows.map(row => row.entry.prefix.cidr()))

  if rows.last() is some(last) {
    rest = rows[..rows.size - 1]
    said = [last.entry.prefix.cidr()]
    rows_say_their_prefixes(rest)
    entry_says_its_prefix(last.entry)
    listing_says_nothing(last.listed)
    texts_join(entry_line(last.entry), said, last.listed.flat_map(span => listed_line(span)), [])
    texts_join(
      rest.flat_map(row => row.lines()),
      rest.map(row => row.entry.prefix.cidr()),
      last.lines(),
      said,
    )
  }
}

proof fn summary_says_nothing(list: Allowlist, limits: Limits) {
  claim says(summary_lines(list, limits), [])

  (v4, v6) = (family_line(list, :v4, limits.v4), family_line(list, :v6, limits.v6))
  (families, total) = (family_lines(list, limits), total_line(list, limits.total))
  comment_says_nothing(v4)
  comment_says_nothing(v6)
  comment_says_nothing(total)
  comment_says_nothing(saving_line(list))
  if families.size == 0 { empty_says_nothing(families) } else { texts_join(v4, [], v6, []) }
  texts_join(families, [], total, [])
  texts_join(families + total, [], saving_line(list), [])
}

proof fn Page.says_just_its_entries(self, list: Allowlist, limits: Limits) {
  require @rows.map(row => row.entry) == list.entries
  claim ranges.said_in(@rows.flat_map(row => row.lines()) + summary_lines(list, limits))
    == list.entries.map(entry => entry.prefix.cidr())

  text = @rows.flat_map(row => row.lines())
  said = @rows.map(row => row.entry.prefix.cidr())
  rows_say_their_prefixes(@rows)
  summary_says_nothing(list, limits)
  texts_join(text, said, summary_lines(list, limits), [])
}
