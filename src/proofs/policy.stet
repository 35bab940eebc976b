// Lemmas about what a list of entries covers.
part of policy

pub proof fn Policy.allowed_cover_obeys(self, entries: [Entry]) {
  require every entry in entries { @allows(entry) }
  require every address: Address {
    if @needs(address.number) { covers(entries, address.number) }
  }

  claim @is_obeyed_by(entries)
}

pub proof fn Policy.extra_splits(self, entries: [Entry], from: Int, middle: Int, to: Int) {
  require from <= middle <= to
  claim @extra_between(entries, from, to)
    == @extra_between(entries, from, middle) + @extra_between(entries, middle, to)
}

// Where everything is covered, every address that isn't wanted is extra.
pub proof fn Policy.extra_when_covered(self, entries: [Entry], entry: Entry) {
  require @allows(entry)
  require every address in entry.prefix.start.value()..entry.prefix.end() {
    covers(entries, address)
  }

  claim @extra_between(entries, entry.prefix.start.value(), entry.prefix.end())
    == entry.extra.value()
}

pub proof fn Policy.extras_add_up(self, entries: [Entry], to: Int) {
  require are_in_order(entries)
  require every entry in entries { @allows(entry) and entry.prefix.end() <= to }
  claim @extra_between(entries, 0, to) == total_extra(entries)

  if entries.last() is some(last) {
    rest = entries[..entries.size - 1]
    start = last.prefix.start.value()
    end = last.prefix.end()
    @extras_add_up(rest, start)
    @extra_splits(entries, 0, start, to)
    @extra_splits(entries, start, end, to)
    @extra_when_covered(entries, last)
    prove every address in 0..start { covers(entries, address) == covers(rest, address) }
    prove @extra_between(entries, end, to) == 0
  }
}

// Counts the entries that lie in the region.
pub spec fn spent_on(entries: [Entry], region: Prefix) -> Int {
  entries.count(entry => entry.prefix.is_inside(region))
}

// No entry reaches both into the region and out of it.
pub spec fn stays_within(entries: [Entry], region: Prefix) -> Bool {
  every entry in entries {
    if entry.prefix.meets(region) { entry.prefix.is_inside(region) }
  }
}

pub spec fn has_one_over(entries: [Entry], prefix: Prefix) -> Bool {
  any entry in entries { prefix.is_inside(entry.prefix) }
}

pub spec fn are_inside(region: Prefix, left: Prefix, right: Prefix) -> Bool {
  left.is_inside(region) and right.is_inside(region) and left.end() <= right.start.value()
}

pub spec fn Policy.extra_in(self, entries: [Entry], region: Prefix) -> Int {
  @extra_between(entries, region.start.value(), region.end())
}

pub proof fn spending_splits(list: [Entry], region: Prefix, left: Prefix, right: Prefix) {
  require are_inside(region, left, right)
  claim spent_on(list, left) + spent_on(list, right) <= spent_on(list, region)
}

pub proof fn spending_grows(list: [Entry], inner: Prefix, outer: Prefix) {
  require inner.is_inside(outer)
  claim spent_on(list, inner) <= spent_on(list, outer)
}

pub proof fn Policy.has_an_entry_on(self, list: [Entry], prefix: Prefix) {
  require @is_obeyed_by(list) and @needs_some(prefix)
  claim any entry in list { entry.prefix.meets(prefix) }
}

// An entry that reaches out of either half holds both.
pub proof fn halves_are_separate(list: [Entry], whole: Prefix, lower: Prefix, upper: Prefix) {
  require whole.has_halves(lower, upper) and not has_one_over(list, whole)
  claim stays_within(list, lower) and stays_within(list, upper)

  prove every entry in list {
    (if entry.prefix.meets(lower) { entry.prefix.is_inside(lower) })
      and (if entry.prefix.meets(upper) { entry.prefix.is_inside(upper) })
  } by {
    prefixes.are_nested_or_apart(entry.prefix, whole)
    prefixes.are_nested_or_apart(entry.prefix, lower)  // It can't straddle this half's edge.
    prefixes.are_nested_or_apart(entry.prefix, upper)  // The same goes for the other half.
  }
}

pub proof fn Policy.part_has_no_more(self, list: [Entry], from: Int, to: Int, part: Prefix) {
  require from <= part.start.value() and part.end() <= to
  claim @extra_in(list, part) <= @extra_between(list, from, to)

  @extra_splits(list, part.start.value(), part.end(), to)
}

pub proof fn Policy.sides_have_no_more(
  self,
  list: [Entry],
  from: Int,
  to: Int,
  left: Prefix,
  right: Prefix,
) {
  require from <= left.start.value() and left.end() <= right.start.value() and right.end() <= to
  claim @extra_in(list, left) + @extra_in(list, right) <= @extra_between(list, from, to)

  @extra_splits(list, from, left.end(), to)        // There's one side in each part.
  @part_has_no_more(list, from, left.end(), left)  // A side has no more than its part.
  @part_has_no_more(list, left.end(), to, right)
}

// The two sides have all that's needed in the region.
pub spec fn Policy.divides(self, region: Prefix, left: Prefix, right: Prefix) -> Bool {
  are_inside(region, left, right) and every address: Address {
    if region.has(address.number) and @needs(address.number) {
      left.has(address.number) or right.has(address.number)
    }
  }
}

pub proof fn Policy.covers_join(
  self,
  region: Prefix,
  left: Prefix,
  a: [Entry],
  right: Prefix,
  b: [Entry],
) {
  require @divides(region, left, right) and @is_cover(a, left) and @is_cover(b, right)
  claim @is_cover(a + b, region)
}

// Some cover of the region has just these counts. It may be far too long for the program to list.
pub spec fn Policy.has_cover(self, region: Prefix, extra: Int, size: Int) -> Bool {
  any cover: Candidate {
    @is_cover(cover.entries, region)
      and total_extra(cover.entries) == extra
      and cover.entries.size == size
  }
}

pub proof fn Policy.covers_add_up(
  self,
  region: Prefix,
  left: Prefix,
  left_extra: Int,
  left_size: Int,
  right: Prefix,
  right_extra: Int,
  right_size: Int,
) {
  require @divides(region, left, right)
  require @has_cover(left, left_extra, left_size) and @has_cover(right, right_extra, right_size)
  claim @has_cover(region, left_extra + right_extra, left_size + right_size)

  prove every a: Candidate {
    every b: Candidate {
      if @is_cover(a.entries, left) and @is_cover(b.entries, right) {
        @has_cover(
          region,
          total_extra(a.entries) + total_extra(b.entries),
          a.entries.size + b.entries.size,
        )
      }
    }
  } by {
    @covers_join(region, left, a.entries, right, b.entries)
  }
}

// Any allowed entry over an address holds the narrowest one.
proof fn narrowest_is_inseparable(
  allowed: Lengths,
  narrowest: Prefix,
  address: Int,
  neighbor: Int,
) {
  require narrowest.has(address) and narrowest.has(neighbor)
  require every host_bits in 0..narrowest.host_bits { not allowed.has(narrowest.family, host_bits) }
  claim are_inseparable(allowed, address, neighbor)

  prove every prefix: Prefix {
    if prefix.has(address) and allowed.has(prefix.family, prefix.host_bits) { prefix.has(neighbor) }
  } by {
    prefixes.smaller_is_inside_or_apart(narrowest, prefix)
  }
}
