fn span(start: u64, end: u64) -> Span {
  Span { start: Wide { low: start }, end: Wide { low: end } }
}

test "spans that overlap, repeat or touch become one" {
  set = AddressSet.of([span(20, 30), span(0, 4), span(22, 24), span(4, 8), span(0, 4), span(9, 10)])
  expect set.spans == [span(0, 8), span(9, 10), span(20, 30)]
}

test "a span's gaps stop at its own ends" {
  set = AddressSet.of([span(0, 8), span(9, 10), span(20, 30)])
  expect set.gaps_in(span(4, 32)) == [span(8, 9), span(10, 20), span(30, 32)]
  expect set.count_missing(span(4, 32)) == Wide { low: 13 }
  expect set.gaps_in(span(20, 30)).is_empty()
  expect AddressSet.of([]).gaps_in(span(1, 2)) == [span(1, 2)]
}

test "a span that only borders the set doesn't overlap it" {
  set = AddressSet.of([span(0, 8), span(20, 30)])
  expect not set.overlaps(span(8, 20))
  expect set.overlaps(span(7, 20)) and set.overlaps(span(8, 21))
}
