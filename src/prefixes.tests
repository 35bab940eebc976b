test "a prefix splits into its halves" {
  (lower, upper) = Prefix.whole(:v4).halves()
  expect "{lower} {upper} {upper.halves().1}" == "0.0.0.0/1 128.0.0.0/1 192.0.0.0/2"
}

test "each family can be halved down to its last address" {
  (family, expected) = each(
    (Family.v4, "255.255.255.255/32"),
    (Family.v6, "ffff:ffff:ffff:ffff:ffff:ffff:ffff:ffff/128"),
  )
  var prefix = Prefix.whole(family)
  while prefix.host_bits > 0 { prefix = prefix.halves().1 }
  expect "{prefix}" == expected
}

test "an address is found again at its position" (address: addr.Addr) {
  expect address_at(position_of(address)) == address
}
