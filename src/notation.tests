// Compares Python's readings with a model that's built on std's addr, and shares no code with them.
import addr { Addr, Net }

fn bit_count(address: Addr) -> Int { address.bytes().size * 8 }

fn bounds_of(network: Net) -> Bounds {
  Bounds { first: network.first.bytes(), last: network.last().bytes() }
}

fn address_of(bytes: [u8]) -> Addr { addr.from_bytes(bytes) else panic("it has 4 or 16 bytes") }

fn inverted(mask: Addr) -> Addr { address_of(mask.bytes().map(byte => ~byte)) }

// `suffix` is what follows the slash. A mask that could be of either kind is a netmask.
fn network_of(address: Addr, suffix: Str) -> Net? {
  if suffix.parse_digits(10) is some(length) { return Net.new(address, length) }
  mask = try addr.parse(suffix)
  if mask is :v6(_, _) { return none }
  Net.from_mask(address, mask) else Net.from_mask(address, inverted(mask))
}

// Returns none if the text should be refused.
fn model(text: Str) -> Bounds? {
  if text.cut('-') is (start, some(end)) {
    first = try addr.parse(start.trim())
    last = try addr.parse(end.trim())
    if bit_count(first) != bit_count(last) or last.is_before(first) { return none }
    return Bounds { first: first.bytes(), last: last.bytes() }
  }

  (written, suffix) = text.cut('/')
  address = try addr.parse(written)
  network = try network_of(address, suffix else "{bit_count(address)}")
  if network.first == address { bounds_of(network) } else { none }
}

fn expect_agreement(texts: [Text]) {
  for at, reading in Notation.read_all(texts) {
    bounds = if reading is :range(found) { some(found) } else { none }
    expect (texts[at], bounds) == (texts[at], model(texts[at]))
  }
}

// Returns the ways to write a network's length, any of which may follow the slash.
fn suffixes(network: Net) -> List<Text> {
  length = network.prefix_length
  var found: List<Text> = ["{length}", "0{length}"]
  if network.first is :v4(_) {
    found.push("{network.mask()}")
    if 0 < length < 32 { found.push("{inverted(network.mask())}") }
  }

  found
}

test "each stray host bit is refused, at each length and however the length is written" {
  zero = each(Addr.v4(0), Addr.v6(0, 0))
  addresses = List.filled_by(bit_count(zero), bit => {
    var bytes = zero.bytes()
    bytes[bit / 8] = u8(0x80) >> (bit % 8)
    address_of(bytes)
  })

  for length in 0..=bit_count(zero) {
    for suffix in suffixes(Net.new(zero, length) else panic("the length is in range")) {
      for bit, reading in Notation.read_all(addresses.map(address => "{address}/{suffix}")) {
        network = Net.new(addresses[bit], length) else panic("the length is in range")
        expect reading
          == if bit < length {
            :range(bounds_of(network))
          } else {
            :refused("has stray host bits (its network is {network.first}/{length})")
          }
      }
    }
  }
}

test "any prefix is read as the model reads it" (address: Addr, length: u8) {
  network =
    Net.new(address, Int(length) % (bit_count(address) + 1)) else panic("the length is in range")
  for suffix in suffixes(network) {
    expect model("{network.first}/{suffix}") == bounds_of(network)
    expect_agreement(["{network.first}/{suffix}", "{address}/{suffix}"])
  }
}

test "any two addresses are read as the model reads them" (first: Addr, last: Addr) {
  expect_agreement(["{first}", "{first}-{first}", "{first}-{last}", "{last} -\t{first}"])
}

test "a range with one typo is refused, unless it's now another range" {
  text = each(
    "192.0.2.7",
    "10.1.0.0/16",
    "10.1.0.0/255.255.0.0",
    "10.1.0.0/0.0.255.255",
    "0.0.0.0/0.0.0.0",
    "0.0.0.0/255.255.255.255",
    "10.0.0.5-10.0.0.9",
    "2001:db8::/32",
    "::ffff:10.0.0.0/120",
    "1:2:3:4:5:6:7:8",
    "fe80::1-fe80::f",
  )
  expect model(text) is not none

  var typos: List<Text> = [text]
  for at in 0..=text.size {
    for typed in "0129afFgx.:/-%*+_,; \u{0}\u{a0}\u{661}\u{2013}".chars {
      typos.push("{text[..at]}{typed}{text[at..]}")
      if at < text.size { typos.push("{text[..at]}{typed}{text[at + 1..]}") }
    }

    if at < text.size { typos.push("{text[..at]}{text[at + 1..]}") }
  }

  // A line is trimmed before Python sees it.
  expect_agreement(typos.map(typo => copy typo.trim()))
}
