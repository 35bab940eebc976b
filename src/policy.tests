import ./helpers { policy_of, prefixes_of, spans_of }

test "an address that's both wanted and forbidden is a conflict" {
  address = spans_of("10.0.0.128")[0].start
  expect policy_of("::1 10.0.0.0/24", "10.0.0.128/25") fails Conflict { address }
  expect policy_of("10.0.0.128/25", "10.0.0.0/8") fails Conflict { address }
}

test "neighbors don't conflict, and nor do the two families" {
  forbidden = each("10.0.1.0", "9.255.255.255", "::/0")
  expect policy_of("10.0.0.0/24", forbidden).forbidden.spans == spans_of(forbidden)
}

test "the lowest blocked address is named, with the lowest forbidden one in its narrowest entry" {
  (wanted, forbidden, named) = each(
    ("10.0.5.1 10.0.2.8 10.0.2.6", "10.0.5.2 10.0.2.9 10.0.2.1 10.0.1.0/24", "10.0.2.6 10.0.2.1"),
    ("10.0.0.5-10.0.2.7", "10.0.2.9", "10.0.2.0 10.0.2.9"),
    ("::1 10.0.2.7", "::2 10.0.1.0-10.0.2.3", "10.0.2.7 10.0.2.0"),
    ("::1 10.0.2.7", "0:ff:: 10.0.3.0", "::1 0:ff::"),
  )
  [address, neighbor] = spans_of(named).map(span => span.start) else panic("two are named")
  expect policy_of(wanted, forbidden, "8-24") fails Blocked { wanted: address, forbidden: neighbor }
}

fn policy_keeping(keep: Str) -> Policy {
  policy_of("10.0.0.7", "10.0.2.9 10.0.2.1 ::/0", "8-24", keep)
}

test "the lowest unkeepable prefix is named, with its lowest forbidden address" {
  (keep, named, lowest_forbidden) = each(
    ("10.0.3.0/25 10.0.2.0/24 10.0.0.0/24", "10.0.2.0/24", "10.0.2.1"),
    ("10.0.0.0/24 2001::/16", "2001::/16", "2001::"),
  )
  (prefix, address) = (prefixes_of(named)[0], spans_of(lowest_forbidden)[0].start)
  expect policy_keeping(keep) fails Unkeepable.holds_forbidden(prefix, address)
}

test "a kept prefix whose length isn't allowed is named for that, whatever it holds" {
  (keep, named) = each(("10.0.2.0/24 10.0.1.0/25", "10.0.1.0/25"), ("10.0.2.0/25", "10.0.2.0/25"))
  prefix = prefixes_of(named)[0]
  expect policy_keeping(keep) fails Unkeepable.bad_length(prefix)
}
