// Runs of addresses, and sets that are made of them.
//
// An address here is just a number. prefixes.stet says where each family's addresses lie.
import ./wide { Wide }

// The addresses from `start` up to, but not including, `end`.
pub data Span { start: Wide, end: Wide } where start < end

pub spec fn Span.has(self, address: Int) -> Bool { @start.value() <= address < @end.value() }

pub spec fn Span.addresses(self) -> List<Int> { range_list(@start.value(), @end.value()) }

pub spec fn is_listed(spans: [Span], address: Int) -> Bool {
  any span in spans { span.has(address) }
}

// Claims range over this type, since `every address: Int` would stop at 64 bits.
pub spec data Address { number: Int }

pub fn Span.size(self) -> Wide {
  claim result.value() == @addresses().size

  @end.minus(@start)
}

pub fn Span.overlaps(self, other: Span) -> Bool { @start < other.end and other.start < @end }

pub fn Span.contains(self, other: Span) -> Bool { @start <= other.start and other.end <= @end }

// The spans are in order, with at least one address between each and the next.
pub spec fn are_apart(spans: [Span]) -> Bool {
  every j in 0..spans.size {
    every i in 0..j { spans[i].end.value() < spans[j].start.value() }
  }
}

pub type AddressSet { pub readonly spans: List<Span> }
  claim are_apart(@spans)

pub spec fn AddressSet.has(self, address: Int) -> Bool { is_listed(@spans, address) }

// The spans may be in any order, and may overlap or repeat.
pub fn AddressSet.of(spans: [Span]) -> AddressSet {
  claim every address: Address {
    result.has(address.number) == is_listed(spans, address.number)
  }

  sorted = spans.sorted_by(span => span.start)
  var merged = List<Span>()
  for at, span in sorted {
    invariant every done in merged { at > 0 and done.start <= sorted[at - 1].start }
    invariant every address: Address {
      is_listed(merged, address.number) == is_listed(sorted[..at], address.number)
    }

    if merged.last() is some(last) and span.start <= last.end {
      if last.end < span.end {
        merged[merged.size - 1] = Span { start: last.start, end: span.end }
      }
    } else {
      merged.push(span)
    }
  }

  AddressSet { spans: merged }
}

// Returns those of the set's spans that have an address in `span`.
pub fn AddressSet.touching(self, span: Span) -> [Span] {
  claim are_apart(result)
  claim every found in result { found.overlaps(span) }
  claim every address in span.start.value()..span.end.value() {
    is_listed(result, address) == @has(address)
  }

  rest = @spans[@spans.partition_point(each => each.end <= span.start)..]
  rest[..rest.partition_point(each => each.start < span.end)]
}

pub fn AddressSet.overlaps(self, span: Span) -> Bool {
  claim result == any address in span.start.value()..span.end.value() { @has(address) }

  found = @touching(span).first() else return false
  prove span.has(max(found.start.value(), span.start.value()))
    and @has(max(found.start.value(), span.start.value()))
  true
}

// Returns the run from the set's first address in `span` to its last.
pub fn AddressSet.extent_in(self, span: Span) -> Span {
  require @overlaps(span)
  claim span.contains(result) and @has(result.start.value()) and @has(result.end.value() - 1)
  claim every address in span.start.value()..span.end.value() {
    if @has(address) { result.has(address) }
  }

  touching = @touching(span)
  Span {
    start: max(span.start, touching[0].start),
    end: min(span.end, touching[touching.size - 1].end),
  }
}

// Returns the parts of `span` that aren't in the set, in order.
pub fn AddressSet.gaps_in(self, span: Span) -> List<Span> {
  claim are_apart(result) and every gap in result { span.contains(gap) }
  claim every address: Address {
    is_listed(result, address.number) == (span.has(address.number) and not @has(address.number))
  }

  claim total_size(result) == @missing_from(span)

  touching = @touching(span)
  var gaps = List<Span>(), start = span.start
  for at, found in touching {
    invariant start == if at == 0 { span.start } else { touching[at - 1].end }
    invariant are_apart(gaps) and every gap in gaps { gap.end < start and span.contains(gap) }
    invariant every address: Address {
      is_listed(gaps, address.number)
        == (span.has(address.number)
          and address.number < start.value()
          and not is_listed(touching, address.number))
    }

    if start < found.start { gaps.push(Span { start, end: found.start }) }
    start = found.end
  }

  if start < span.end { gaps.push(Span { start, end: span.end }) }
  proof sizes_add_up(gaps, span.start.value(), span.end.value())

  gaps
}

// Counts, one by one, the addresses of `span` that aren't in the set.
pub spec fn AddressSet.missing_from(self, span: Span) -> Int {
  span.addresses().count(address => not @has(address))
}

pub fn AddressSet.count_missing(self, span: Span) -> Wide {
  claim result.value() == @missing_from(span)

  gaps = @gaps_in(span)
  var count = wide.zero
  for gap in gaps { count = count.plus(gap.size()) }

  count
}

pub proof fn AddressSet.has_all_if_none_is_missing(self, span: Span) {
  require @missing_from(span) == 0
  claim every address in span.start.value()..span.end.value() { @has(address) } by {
    prove span.addresses()[address - span.start.value()] == address
  }
}

pub spec fn total_size(spans: [Span]) -> Int {
  spans.sum(span => span.end.value() - span.start.value())
}

proof fn sizes_add_up(spans: [Span], from: Int, to: Int) {
  require are_apart(spans)
  require every span in spans { from <= span.start.value() and span.end.value() <= to }
  claim range_list(from, to).count(address => is_listed(spans, address)) == total_size(spans)

  if spans.last() is some(last) {
    rest = spans[..spans.size - 1]
    start = last.start.value()
    end = last.end.value()
    sizes_add_up(rest, from, start)
    range_list_join(from, start, to)
    range_list_join(start, end, to)
    count_same(
      range_list(from, start),
      address => is_listed(spans, address),
      address => is_listed(rest, address),
    )
    prove range_list(start, end).count(address => is_listed(spans, address)) == end - start
  }
}
