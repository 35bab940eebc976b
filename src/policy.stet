// What the user asks for, and the terms in which the claims judge a list of entries.
import ./prefixes { Family, Prefix }
import ./spans { Address, AddressSet, Span }
import ./wide { Wide }

part proofs/policy

pub type Policy { pub readonly wanted: AddressSet, pub readonly forbidden: AddressSet }
  claim every address: Address {
    not (@wanted.has(address.number) and @forbidden.has(address.number))
  }
  claim every address: Address {
    if @wanted.has(address.number) {
      Family.v4.has(address.number) or Family.v6.has(address.number)
    }
  }

// `extra` counts the prefix's addresses that aren't wanted.
pub data Entry { prefix: Prefix, extra: Wide }

// Any list at all, however it was made. Claims compare the program's answer with each of these.
pub spec data Candidate { entries: List<Entry> }

pub spec fn covers(entries: [Entry], address: Int) -> Bool {
  any entry in entries { entry.prefix.has(address) }
}

// The entries cover every wanted address and no forbidden one. Their `extra` fields play no part.
pub spec fn Policy.is_kept_by(self, entries: [Entry]) -> Bool {
  every address: Address {
    (if @wanted.has(address.number) { covers(entries, address.number) })
      and (if @forbidden.has(address.number) { not covers(entries, address.number) })
  }
}

// Counts, one by one, the addresses in `from..to` that are covered and aren't wanted.
pub spec fn Policy.extra_between(self, entries: [Entry], from: Int, to: Int) -> Int {
  range_list(from, to).count(address => covers(entries, address) and not @wanted.has(address))
}

// The same, over every address of both families.
pub spec fn Policy.extra_under(self, entries: [Entry]) -> Int {
  @extra_between(entries, 0, 1 << 129)
}

pub spec fn are_in_order(entries: [Entry]) -> Bool {
  every j in 0..entries.size {
    every i in 0..j { entries[i].prefix.end() <= entries[j].prefix.start.value() }
  }
}

pub spec fn total_extra(entries: [Entry]) -> Int { entries.sum(entry => entry.extra.value()) }

pub spec fn Policy.forbids(self, span: Span) -> Bool {
  any address in span.start.value()..span.end.value() { @forbidden.has(address) }
}

// The entry has no forbidden address, and its count is exact.
pub spec fn Policy.allows(self, entry: Entry) -> Bool {
  addresses = range_list(entry.prefix.start.value(), entry.prefix.end())
  entry.extra.value() == addresses.count(address => not @wanted.has(address))
    and every address in entry.prefix.start.value()..entry.prefix.end() {
      not @forbidden.has(address)
    }
}

// This address is both wanted and forbidden, so no list would do.
pub data Conflict { address: Wide }

pub fn Policy.of(wanted: [Span], forbidden: [Span]) -> Policy {
  require wanted.all(span => Family.v4.span().contains(span) or Family.v6.span().contains(span))
  claim if succeeds {
    every address: Address {
      result.wanted.has(address.number) == spans.is_listed(wanted, address.number)
        and result.forbidden.has(address.number) == spans.is_listed(forbidden, address.number)
    }
  }

  claim if fails Conflict { address } {
    spans.is_listed(wanted, address.value()) and spans.is_listed(forbidden, address.value())
  }

  // It's the lowest such address.
  claim if fails Conflict { address } {
    every lower in 0..address.value() {
      not (spans.is_listed(wanted, lower) and spans.is_listed(forbidden, lower))
    }
  }

  wanted_set = AddressSet.of(wanted)
  forbidden_set = AddressSet.of(forbidden)
  for span in wanted_set.spans {
    if forbidden_set.touching(span).first() is some(found) {
      fail Conflict { address: max(span.start, found.start) }
    }
  }

  Policy { wanted: wanted_set, forbidden: forbidden_set }
}
