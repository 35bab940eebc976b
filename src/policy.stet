// What the user asks for, and the terms in which the claims judge a list of entries.
import ./kept { Kept, nothing_kept }
import ./lengths { Lengths }
import ./prefixes { Family, Prefix }
import ./spans { Address, AddressSet, Span }
import ./wide { Wide }

part proofs/policy

pub type Policy {
  pub readonly wanted: AddressSet,
  pub readonly forbidden: AddressSet,
  pub readonly lengths: Lengths,
  pub readonly kept: Kept,
}
  claim every address: Address {
    not (@wanted.has(address.number) and @forbidden.has(address.number))
  }
  claim every address: Address {
    if @wanted.has(address.number) {
      Family.v4.has(address.number) or Family.v6.has(address.number)
    }
  }
  claim every prefix in @kept.prefixes { is_keepable(prefix, @forbidden, @lengths) }

spec fn is_keepable(prefix: Prefix, forbidden: AddressSet, lengths: Lengths) -> Bool {
  lengths.has(prefix.family, prefix.host_bits)
    and every address in prefix.start.value()..prefix.end() { not forbidden.has(address) }
}

// `extra` counts the prefix's addresses that aren't wanted.
pub data Entry { prefix: Prefix, extra: Wide }

// Any list at all, however it was made. Claims compare the program's answer with each of these.
pub spec data Candidate { entries: List<Entry> }

pub spec fn covers(entries: [Entry], address: Int) -> Bool {
  any entry in entries { entry.prefix.has(address) }
}

pub spec fn Policy.allows_length(self, prefix: Prefix) -> Bool {
  @lengths.has(prefix.family, prefix.host_bits)
}

// A list has to cover a kept address, though it's extra unless it's wanted too.
pub spec fn Policy.needs(self, address: Int) -> Bool { @wanted.has(address) or @kept.has(address) }

// The entries have allowed lengths, and cover every wanted or kept address and no forbidden one. A
// kept prefix is covered only by itself. The entries' `extra` fields play no part.
pub spec fn Policy.is_obeyed_by(self, entries: [Entry]) -> Bool {
  (every entry in entries {
    @allows_length(entry.prefix) and @kept.is_spared_by(entry.prefix)
  })
    and every address: Address {
      (if @needs(address.number) { covers(entries, address.number) })
        and (if @forbidden.has(address.number) { not covers(entries, address.number) })
    }
}

// Counts, one by one, the addresses in `from..to` that are covered and aren't wanted.
pub spec fn Policy.extra_between(self, entries: [Entry], from: Int, to: Int) -> Int {
  range_list(from, to).count(address => covers(entries, address) and not @wanted.has(address))
}

// The same, over every address of both families.
pub spec fn Policy.extra_under(self, entries: [Entry]) -> Int {
  @extra_between(entries, 0, 1 << 129)
}

pub spec fn are_in_order(entries: [Entry]) -> Bool {
  every j in 0..entries.size {
    every i in 0..j { entries[i].prefix.end() <= entries[j].prefix.start.value() }
  }
}

pub spec fn total_extra(entries: [Entry]) -> Int { entries.sum(entry => entry.extra.value()) }

pub spec fn Policy.forbids(self, prefix: Prefix) -> Bool {
  any address in prefix.start.value()..prefix.end() { @forbidden.has(address) }
}

pub spec fn Policy.needs_some(self, prefix: Prefix) -> Bool {
  any address in prefix.start.value()..prefix.end() { @needs(address) }
}

// The entry has an allowed length, no forbidden address and an exact count, and spares what's kept.
pub spec fn Policy.allows(self, entry: Entry) -> Bool {
  addresses = range_list(entry.prefix.start.value(), entry.prefix.end())
  entry.extra.value() == addresses.count(address => not @wanted.has(address))
    and @allows_length(entry.prefix)
    and @kept.is_spared_by(entry.prefix)
    and every address in entry.prefix.start.value()..entry.prefix.end() {
      not @forbidden.has(address)
    }
}

// The entries are allowed and in order, lie in the region and cover all that's needed there.
pub spec fn Policy.is_cover(self, entries: [Entry], region: Prefix) -> Bool {
  are_in_order(entries)
    and (every entry in entries { @allows(entry) and entry.prefix.is_inside(region) })
    and every address: Address {
      if region.has(address.number) and @needs(address.number) { covers(entries, address.number) }
    }
}

// This address is both wanted and forbidden, so no list would do.
pub data Conflict { address: Wide }

// Every allowed entry that has the wanted address has the forbidden one, so no list would do.
pub data Blocked { wanted: Wide, forbidden: Wide }

// Why no list may have a kept prefix.
pub type Unkeepable = bad_length(Prefix) | holds_forbidden(Prefix, address: Wide)

pub fn Policy.of(
  wanted: [Span],
  forbidden: [Span],
  lengths: Lengths = Lengths {},
  kept: Kept = nothing_kept,
) -> Policy {
  require wanted.all(span => Family.v4.span().contains(span) or Family.v6.span().contains(span))
  claim if succeeds {
    every address: Address {
      result.wanted.has(address.number) == spans.is_listed(wanted, address.number)
        and result.forbidden.has(address.number) == spans.is_listed(forbidden, address.number)
    }
  }

  claim if succeeds { result.lengths == lengths and result.kept == kept }
  claim if fails Conflict { address } {
    spans.is_listed(wanted, address.value()) and spans.is_listed(forbidden, address.value())
  }

  // It's the lowest such address.
  claim if fails Conflict { address } {
    every lower in 0..address.value() {
      not (spans.is_listed(wanted, lower) and spans.is_listed(forbidden, lower))
    }
  }

  claim if fails Blocked { wanted: address, forbidden: neighbor } {
    spans.is_listed(wanted, address.value())
      and spans.is_listed(forbidden, neighbor.value())
      and are_inseparable(lengths, address.value(), neighbor.value())
  }

  claim if fails Unkeepable.bad_length(prefix) {
    kept.prefixes.has(prefix) and not lengths.has(prefix.family, prefix.host_bits)
  }

  claim if fails Unkeepable.holds_forbidden(prefix, address) {
    kept.prefixes.has(prefix)
      and prefix.has(address.value())
      and spans.is_listed(forbidden, address.value())
  }

  wanted_set = AddressSet.of(wanted)
  forbidden_set = AddressSet.of(forbidden)
  for span in wanted_set.spans {
    if forbidden_set.touching(span).first() is some(found) {
      fail Conflict { address: max(span.start, found.start) }
    }
  }

  for family in Family.all {
    if first_blocked(wanted_set, forbidden_set, lengths, family) is some(blocked) { fail blocked }
  }

  if first_unkeepable(kept, forbidden_set, lengths) is some(unkeepable) { fail unkeepable }

  Policy { wanted: wanted_set, forbidden: forbidden_set, lengths, kept }
}

fn first_unkeepable(kept: Kept, forbidden: AddressSet, lengths: Lengths) -> Unkeepable? {
  claim match result {
    none => every prefix in kept.prefixes { is_keepable(prefix, forbidden, lengths) }
    some(:bad_length(prefix)) =>
      kept.prefixes.has(prefix) and not lengths.has(prefix.family, prefix.host_bits)
    some(:holds_forbidden(prefix, address)) =>
      kept.prefixes.has(prefix) and prefix.has(address.value()) and forbidden.has(address.value())
  }

  for prefix in kept.prefixes {
    if not lengths.allows(prefix.family, prefix.host_bits) { return :bad_length(prefix) }
    if forbidden.overlaps(prefix.span()) {
      return :holds_forbidden(prefix, forbidden.extent_in(prefix.span()).start)
    }
  }

  none
}

// No prefix of an allowed length has `address` without `neighbor`.
pub spec fn are_inseparable(lengths: Lengths, address: Int, neighbor: Int) -> Bool {
  every prefix: Prefix {
    if prefix.has(address) and lengths.has(prefix.family, prefix.host_bits) { prefix.has(neighbor) }
  }
}

// Finds the lowest wanted address whose narrowest allowed entry has a forbidden one.
fn first_blocked(
  wanted: AddressSet,
  forbidden: AddressSet,
  lengths: Lengths,
  family: Family,
) -> Blocked? {
  claim if result is some(blocked) {
    wanted.has(blocked.wanted.value())
      and forbidden.has(blocked.forbidden.value())
      and are_inseparable(lengths, blocked.wanted.value(), blocked.forbidden.value())
  }

  host_bits = lengths.narrowest_from(family, 0) else panic("a family has an allowed length")
  if host_bits == 0 { return none }

  // Only the entries at a span's two ends have addresses that aren't wanted.
  whole = Prefix.whole(family)
  for span in wanted.touching(whole.span()) {
    for end in [span.start, span.end.minus(wide.one)] {
      narrowest = whole.part_at(end, host_bits)
      if not forbidden.overlaps(narrowest.span()) { continue }

      address = wanted.extent_in(narrowest.span()).start
      neighbor = forbidden.extent_in(narrowest.span()).start
      proof narrowest_is_inseparable(lengths, narrowest, address.value(), neighbor.value())
      return Blocked { wanted: address, forbidden: neighbor }
    }
  }

  none
}
