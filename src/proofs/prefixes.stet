// Lemmas about how an address is written.
part of prefixes

// The text has no spaces, line ends or anything else that could change how its line is read.
pub spec fn is_plain(text: [u8]) -> Bool {
  every c in text { c is '0'..='9' | 'a'..='f' | '.' | ':' }
}

pub proof fn address_text_is_plain(address: addr.Addr) {
  claim is_plain(addr.text_of(address))

  if address is :v6(high, low) {
    groups = addr.groups(high, low)
    groups_are_plain(groups, 0, 8)  // The text may be all eight groups.

    // If a run of zeros is left out, the text is the groups on each side of it.
    end = addr.longest_zero_run_end(groups, 8)
    groups_are_plain(groups, 0, end - addr.zeros_before(groups, end))  // before the "::"
    groups_are_plain(groups, end, 8)                                   // after it
  }
}

proof fn groups_are_plain(groups: [Int], from: Int, to: Int) {
  require 0 <= from <= to <= groups.size, every group in groups { 0 <= group <= 0xffff }
  claim is_plain(ip_joined(groups, from, to))
  decreases to

  if from < to { groups_are_plain(groups, from, to - 1) }
}

proof fn number_reads_back(family: Family, position: Wide) {
  require family.has(position.value())
  claim position_of(address_numbered(position.value())) == position
  claim (address_numbered(position.value()) is :v4(_)) == (family == :v4)

  if family == :v6 { prove (1 << family.bits) == 1 << 128 }
}

proof fn cidr_is_parsed(address: addr.Addr, length: Bits) {
  require not addr.text_of(address).has('/')
  claim addr.parsed_cidr(addr.text_of(address) + "/" + signed_decimal(length))
      is some((first, parsed_length))
    and first == address
    and parsed_length == length

  addr.text_round_trip(address)
}
