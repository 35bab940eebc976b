test "the entries fill the prefix, in order" {
  tiling = Tiling { prefix: Prefix.whole(:v4), host_bits: 30 }
  expect tiling.size() == wide.of(4)
  expect tiling.entries().map(entry => "{entry.prefix}").join(" ")
    == "0.0.0.0/2 64.0.0.0/2 128.0.0.0/2 192.0.0.0/2"
}

test "an entry for every IPv6 address can be counted" {
  expect Tiling { prefix: Prefix.whole(:v6), host_bits: 0 }.size().digits()
    == "340282366920938463463374607431768211456"
}
