// The prefixes that have to be in the list just as they are.
import ./prefixes { Prefix }

// The prefixes are in order, and no two overlap.
pub spec fn are_separate(listed: [Prefix]) -> Bool {
  every j in 0..listed.size {
    every i in 0..j { listed[i].end() <= listed[j].start.value() }
  }
}

pub type Kept { pub readonly prefixes: List<Prefix> }
  claim are_separate(@prefixes)

pub const nothing_kept = Kept { prefixes: [] }

pub spec fn Kept.has(self, address: Int) -> Bool {
  any prefix in @prefixes { prefix.has(address) }
}

pub spec fn Kept.is_outside(self, region: Prefix) -> Bool {
  every prefix in @prefixes { not prefix.meets(region) }
}

// The entry is one of the kept prefixes, or overlaps none of them.
pub spec fn Kept.is_spared_by(self, entry: Prefix) -> Bool {
  every prefix in @prefixes {
    if prefix.meets(entry) { prefix == entry }
  }
}

// Two different prefixes that share an address, so no list could keep both.
pub data Overlap { first: Prefix, second: Prefix }

// The prefixes may be in any order, and may repeat.
pub fn Kept.of(given: [Prefix]) -> Kept {
  claim if succeeds {
    (every prefix in given { result.prefixes.has(prefix) })
      and every prefix in result.prefixes { given.has(prefix) }
  }

  claim if fails Overlap { first, second } {
    given.has(first) and given.has(second) and first != second and first.meets(second)
  }

  sorted = given.sorted_by(prefix => prefix.start)
  var distinct = List<Prefix>()
  for at, prefix in sorted {
    invariant every done in distinct { sorted[..at].has(done) }
    invariant every done in sorted[..at] { distinct.has(done) }

    if distinct.last() is some(last) and prefix.start < last.span().end {
      if prefix != last { fail Overlap { first: last, second: prefix } }
    } else {
      distinct.push(prefix)
    }
  }

  Kept { prefixes: distinct }
}

// These are just the kept prefixes that have an address in `region`, in order.
pub spec fn Kept.are_touching(self, found: [Prefix], region: Prefix) -> Bool {
  are_separate(found)
    and (every prefix in found { @prefixes.has(prefix) and prefix.meets(region) })
    and every prefix in @prefixes {
      if prefix.meets(region) { found.has(prefix) }
    }
}

pub fn Kept.touching(self, region: Prefix) -> [Prefix] {
  claim @are_touching(result, region)

  span = region.span()
  from = @prefixes.partition_point(each => each.span().end <= span.start)
  to = @prefixes.partition_point(each => each.start < span.end)
  prove if from > 0 { @prefixes[from - 1].span().end <= span.start }
  prove if from < @prefixes.size { @prefixes[from].span().end > span.start }
  prove every at, prefix in @prefixes { (at < from) == (prefix.end() <= region.start.value()) }
  prove every at, prefix in @prefixes { (at < to) == (prefix.start.value() < region.end()) }

  @prefixes[from..to]
}
