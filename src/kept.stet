// The prefixes that have to be in the list just as they are.
import ./prefixes { Prefix }

// The prefixes are in order, and no two overlap.
pub spec fn are_separate(listed: [Prefix]) -> Bool {
  every j in 0..listed.size {
    every i in 0..j { listed[i].end() <= listed[j].start.value() }
  }
}

pub type Kept { pub readonly prefixes: List<Prefix> }
  claim are_separate(@prefixes)

pub const nothing_kept = Kept { prefixes: [] }

pub spec fn Kept.has(self, address: Int) -> Bool {
  any prefix in @prefixes { prefix.has(address) }
}

// Two different prefixes that share an address, so no list could keep both.
pub data Overlap { first: Prefix, second: Prefix }

// The prefixes may be in any order, and may repeat.
pub fn Kept.of(given: [Prefix]) -> Kept {
  claim if succeeds {
    (every prefix in given { result.prefixes.has(prefix) })
      and every prefix in result.prefixes { given.has(prefix) }
  }

  claim if fails Overlap { first, second } {
    given.has(first) and given.has(second) and first != second and first.meets(second)
  }

  sorted = given.sorted_by(prefix => prefix.start)
  var distinct = List<Prefix>()
  for prefix in sorted {
    if distinct.last() is some(last) and prefix.start < last.span().end {
      if prefix != last { fail Overlap { first: last, second: prefix } }
    } else {
      distinct.push(prefix)
    }
  }

  Kept { prefixes: distinct }
}

// Returns the kept prefixes that have an address in `region`.
pub fn Kept.touching(self, region: Prefix) -> [Prefix] {
  claim are_separate(result)
  claim every prefix in result { @prefixes.has(prefix) and prefix.meets(region) }
  claim every prefix in @prefixes {
    if prefix.meets(region) { result.has(prefix) }
  }

  rest = @prefixes[@prefixes.partition_point(each => each.span().end <= region.start)..]
  rest[..rest.partition_point(each => each.start < region.span().end)]
}
