// Lemmas about how an address is written.
part of prefixes

// The text has no spaces, line ends or anything else that could change how its line is read.
pub spec fn is_plain(text: [u8]) -> Bool {
  every c in text { c is '0'..='9' | 'a'..='f' | '.' | ':' }
}

pub proof fn address_text_is_plain(address: addr.Addr) {
  claim is_plain(addr.text_of(address))

  if address is :v6(high, low) {
    groups = addr.groups(high, low)
    prove every group in groups { 0 <= group <= 0xffff }
    end = addr.longest_zero_run_end(groups, 8)
    groups_are_plain(groups, 0, 8)
    groups_are_plain(groups, 0, end - addr.zeros_before(groups, end))
    groups_are_plain(groups, end, 8)
  }
}

proof fn groups_are_plain(groups: [Int], from: Int, to: Int) {
  require 0 <= from <= to <= groups.size, every group in groups { 0 <= group <= 0xffff }
  claim is_plain(ip_joined(groups, from, to))
  decreases to

  if from < to {
    groups_are_plain(groups, from, to - 1)
    prove is_plain(ip_hex(groups[to - 1]))
  }
}

proof fn numbers_are_kept(family: Family, position: Wide) {
  require family.has(position.value())
  claim position_of(address_numbered(position.value())) == position
  claim (address_numbered(position.value()) is :v4(_)) == (family == :v4)

  if family == :v4 {
    prove position.high == 0 and position.low < 1 << 32
  } else {
    prove family.bits == 128 and family.start.value() == 1 << 128
    prove (1 << family.bits) == 1 << 128
    prove 1 << 64 <= position.high < 1 << 65
    offset = position.value() - (1 << 128)
    prove offset / (1 << 64) == position.high - (1 << 64)
    prove offset % (1 << 64) == position.low
    prove offset / (1 << 64) % (1 << 64) == position.high - (1 << 64)
  }
}

proof fn cidr_is_parsed(address: addr.Addr, length: Bits) {
  require not addr.text_of(address).has('/')
  claim addr.parsed_cidr(addr.text_of(address) + "/" + signed_decimal(length))
      is some((first, parsed_length))
    and first == address
    and parsed_length == length

  front = addr.text_of(address)
  digits = signed_decimal(length)
  text = front + "/" + digits
  addr.text_round_trip(address)
  prove text[front.size] == '/'
  prove text.find('/') == front.size
  prove text[..front.size] == front and text[front.size + 1..] == digits
  decimal_back(length)
  prove digits.parse_digits(10) is some(number) and number == length
}
