// What the user asks for, and the terms in which the claims judge a list of entries.
import ./spans { Address, AddressSet, Span }
import ./wide { Wide }

pub type Policy { pub readonly wanted: AddressSet, pub readonly forbidden: AddressSet }
  claim every address: Address {
    not (@wanted.has(address.number) and @forbidden.has(address.number))
  }

// This address is both wanted and forbidden, so no list would do.
pub data Conflict { address: Wide }

pub fn Policy.of(wanted: [Span], forbidden: [Span]) -> Policy {
  claim if succeeds {
    every address: Address {
      result.wanted.has(address.number) == spans.is_listed(wanted, address.number)
        and result.forbidden.has(address.number) == spans.is_listed(forbidden, address.number)
    }
  }

  claim if fails Conflict { address } {
    spans.is_listed(wanted, address.value()) and spans.is_listed(forbidden, address.value())
  }

  wanted_set = AddressSet.of(wanted)
  forbidden_set = AddressSet.of(forbidden)
  for span in wanted_set.spans {
    if forbidden_set.touching(span).first() is some(found) {
      fail Conflict { address: max(span.start, found.start) }
    }
  }

  Policy { wanted: wanted_set, forbidden: forbidden_set }
}
