// Lemmas about what a list of entries covers.
part of policy

pub proof fn covers_joined(a: [Entry], b: [Entry], address: Int) {
  claim covers(a + b, address) == (covers(a, address) or covers(b, address))
}

pub proof fn Policy.allowed_cover_is_kept(self, entries: [Entry]) {
  require every entry in entries { @allows(entry) }
  require every address: Address {
    if @wanted.has(address.number) { covers(entries, address.number) }
  }

  claim @is_kept_by(entries)
}

pub proof fn Policy.extra_splits(self, entries: [Entry], from: Int, middle: Int, to: Int) {
  require from <= middle <= to
  claim @extra_between(entries, from, to)
    == @extra_between(entries, from, middle) + @extra_between(entries, middle, to)
}

// Where everything is covered, every address that isn't wanted is extra.
pub proof fn Policy.extra_when_covered(self, entries: [Entry], entry: Entry) {
  require @allows(entry)
  require every address in entry.prefix.start.value()..entry.prefix.end() {
    covers(entries, address)
  }

  claim @extra_between(entries, entry.prefix.start.value(), entry.prefix.end())
    == entry.extra.value()
}

pub proof fn Policy.extras_add_up(self, entries: [Entry], to: Int) {
  require are_in_order(entries)
  require every entry in entries { @allows(entry) and entry.prefix.end() <= to }
  claim @extra_between(entries, 0, to) == total_extra(entries)

  if entries.last() is some(last) {
    rest = entries[..entries.size - 1]
    start = last.prefix.start.value()
    end = last.prefix.end()
    @extras_add_up(rest, start)
    @extra_splits(entries, 0, start, to)
    @extra_splits(entries, start, end, to)
    @extra_when_covered(entries, last)
    prove every address in 0..start { covers(entries, address) == covers(rest, address) }
    prove @extra_between(entries, end, to) == 0
  }
}

// Counts the entries that lie in the region.
pub spec fn spent_on(entries: [Entry], region: Prefix) -> Int {
  entries.count(entry => entry.prefix.is_inside(region))
}

// No entry reaches both into the region and out of it.
pub spec fn stays_within(entries: [Entry], region: Prefix) -> Bool {
  every entry in entries {
    if entry.prefix.meets(region) { entry.prefix.is_inside(region) }
  }
}
