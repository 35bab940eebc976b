import ./helpers { kept_of, prefixes_of }

test "the prefixes are put in order, and one that's repeated counts once" {
  expect kept_of("::1 10.0.1.0/24 10.0.0.255 0::1/128 10.0.1.0/255.255.255.0").prefixes
    == prefixes_of("10.0.0.255 10.0.1.0/24 ::1")
}

test "the lowest two prefixes that overlap are refused" {
  (given, named) = each(
    ("10.0.3.0/24 10.0.2.0/23", "10.0.2.0/23 10.0.3.0/24"),
    ("10.0.2.0/24 10.0.2.0/23", "10.0.2.0/24 10.0.2.0/23"),
    ("::1 ::/0 10.0.3.255 10.0.2.0/23 10.0.2.0/23", "10.0.2.0/23 10.0.3.255/32"),
  )
  [first, second] = prefixes_of(named) else panic("two are named")
  expect kept_of(given) fails Overlap { first, second }
}

test "a region touches the prefixes that it shares an address with" {
  (region, expected) = each(
    ("10.0.0.0/23", "10.0.0.255 10.0.1.0/24"),
    ("10.0.1.0", "10.0.1.0/24"),
    ("10.0.2.0/23", ""),
    ("::/0", "::1"),
  )
  expect kept_of("10.0.0.255 10.0.1.0/24 10.0.4.0 ::1").touching(prefixes_of(region)[0])
    == prefixes_of(expected)
}
