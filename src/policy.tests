import ./helpers { policy_of, spans_of }

test "an address that's both wanted and forbidden is a conflict" {
  address = spans_of("10.0.0.128")[0].start
  expect policy_of("::1 10.0.0.0/24", "10.0.0.128/25") fails Conflict { address }
  expect policy_of("10.0.0.128/25", "10.0.0.0/8") fails Conflict { address }
}

test "neighbors don't conflict, and nor do the two families" {
  forbidden = each("10.0.1.0", "9.255.255.255", "::/0")
  expect policy_of("10.0.0.0/24", forbidden).forbidden.spans == spans_of(forbidden)
}
