// CIDR prefixes of both families.
//
// The families share one number line, where IPv4 starts at 0 and IPv6 at 2^128. So the same sets
// and counts serve both, and no prefix has an address of the other family.
import addr
import ./spans { Span }
import ./wide { Wide }

part proofs/prefixes

pub type Bits = Int where 0 <= it <= 128

pub table Family | title: Str | bits: Bits | start: Wide {
  v4             | "IPv4"     | 32         | Wide {}
  v6             | "IPv6"     | 128        | Wide { high: 1 << 64 }
}

pub spec fn Family.has(self, address: Int) -> Bool {
  @start.value() <= address < @start.value() + (1 << @bits)
}

pub fn Family.span(self) -> Span {
  claim result.start == @start and result.end.value() == @start.value() + (1 << @bits)

  Span { start: @start, end: @start.plus(wide.power_of_two(@bits)) }
}

pub fn position_of(address: addr.Addr) -> Wide {
  match address {
    :v4(number) => Family.v4.start.plus(Wide { low: number })
    :v6(high, low) => Family.v6.start.plus(Wide { high, low })
  }
}

// The address that a number stands for, if it's in one of the families.
pub spec fn address_numbered(number: Int) -> addr.Addr {
  if 0 <= number < 1 << 32 { return :v4(u32(number)) }
  offset = max(number - (1 << 128), 0)
  :v6(u64(offset / (1 << 64) % (1 << 64)), u64(offset % (1 << 64)))
}

// The address in its standard form, as std defines that.
pub spec fn address_text(number: Int) -> [u8] { addr.text_of(address_numbered(number)) }

pub fn address_at(position: Wide) -> addr.Addr {
  claim position_of(result) == position
  claim result == address_numbered(position.value())

  if position < Family.v6.start {
    return :v4(u32(u64(position.high * (1 << 64) + position.low)))
  }

  number = position.minus(Family.v6.start)
  :v6(u64(number.high), number.low)
}

pub type Prefix {
  pub readonly family: Family,
  pub readonly start: Wide,
  pub readonly host_bits: Bits,
}
  // It has no stray host bits.
  claim @start.value() % (1 << @host_bits) == 0
  // It lies inside its family.
  claim @family.has(@start.value()) and @family.has(@start.value() + (1 << @host_bits) - 1)

pub spec fn Prefix.has(self, address: Int) -> Bool {
  @start.value() <= address < @start.value() + (1 << @host_bits)
}

pub spec fn Prefix.end(self) -> Int { @start.value() + (1 << @host_bits) }

pub spec fn Prefix.meets(self, other: Prefix) -> Bool {
  @start.value() < other.end() and other.start.value() < @end()
}

pub spec fn Prefix.has_halves(self, lower: Prefix, upper: Prefix) -> Bool {
  lower.start.value() == @start.value()
    and lower.end() == upper.start.value()
    and upper.end() == @end()
}

pub spec fn Prefix.is_inside(self, outer: Prefix) -> Bool {
  outer.start.value() <= @start.value() and @end() <= outer.end()
}

// Two prefixes never overlap in part.
pub proof fn are_nested_or_apart(a: Prefix, b: Prefix) {
  claim a.end() <= b.start.value()
    or b.end() <= a.start.value()
    or a.start.value() <= b.start.value() and b.end() <= a.end()
    or b.start.value() <= a.start.value() and a.end() <= b.end()

  if a.host_bits <= b.host_bits {
    smaller_is_inside_or_apart(a, b)
  } else {
    smaller_is_inside_or_apart(b, a)
  }
}

pub proof fn inner_is_no_wider(inner: Prefix, outer: Prefix) {
  require inner.is_inside(outer)
  claim inner.family == outer.family and inner.host_bits <= outer.host_bits <= outer.family.bits
}

pub proof fn smaller_is_inside_or_apart(small: Prefix, large: Prefix) {
  require small.host_bits <= large.host_bits
  claim small.end() <= large.start.value()
    or large.end() <= small.start.value()
    or large.start.value() <= small.start.value() and small.end() <= large.end()

  // Both ends of the large prefix are multiples of the small one's size.
  size = 1 << small.host_bits
  ratio = 1 << (large.host_bits - small.host_bits)
  index = small.start.value() / size
  first = large.start.value() / (1 << large.host_bits) * ratio
  prove small.start.value() == index * size
  prove large.start.value() == first * size
  prove large.end() == (first + ratio) * size  // So neither end can fall inside the small one.
}

// Returns 0.0.0.0/0 or ::/0.
pub fn Prefix.whole(family: Family) -> Prefix {
  Prefix { family, start: family.start, host_bits: family.bits }
}

pub fn Prefix.span(self) -> Span {
  claim result.start == @start and result.end.value() == @start.value() + (1 << @host_bits)

  Span { start: @start, end: @start.plus(wide.power_of_two(@host_bits)) }
}

// Returns the two prefixes that are one bit longer, the lower one first.
pub fn Prefix.halves(self) -> (Prefix, Prefix) {
  require @host_bits > 0
  claim result.0.start == @start and result.0.span().end == result.1.start
  claim result.1.span().end == @span().end
  claim result.0.family == @family and result.0.host_bits == @host_bits - 1
  claim result.1.family == @family and result.1.host_bits == @host_bits - 1

  host_bits = @host_bits - 1
  middle = @start.plus(wide.power_of_two(host_bits))
  (Prefix { ..self, host_bits }, Prefix { family: @family, start: middle, host_bits })
}

// Returns the smallest prefix that holds `span`.
pub fn Prefix.narrowed_to(self, span: Span) -> Prefix {
  require @span().contains(span)
  claim @span().contains(result.span()) and result.span().contains(span)
  claim if result.host_bits > 0 { span.start < result.halves().1.start < span.end }

  var prefix = self
  while prefix.host_bits > 0 {
    (lower, upper) = prefix.halves()
    if span.start < upper.start < span.end { break }
    prefix = if span.start < upper.start { lower } else { upper }
  }

  prefix
}

// Returns the prefix of this size that has the address.
pub fn Prefix.part_at(self, address: Wide, host_bits: Bits) -> Prefix {
  require @start <= address < @span().end and host_bits <= @host_bits
  claim result.family == @family and result.host_bits == host_bits
  claim result.is_inside(self) and result.has(address.value())

  var prefix = self
  while prefix.host_bits > host_bits {
    (lower, upper) = prefix.halves()
    prefix = if address < upper.start { lower } else { upper }
  }

  prefix
}

pub spec fn Prefix.cidr(self) -> [u8] {
  width = if address_numbered(@start.value()) is :v4(_) { 32 } else { 128 }
  address_text(@start.value()) + "/" + signed_decimal(width - @host_bits)
}

pub Prefix is Shown {
  fn text(self) -> Text {
    claim result == @cidr()

    "{address_at(@start)}/{@family.bits - @host_bits}"
  }
}

// std's parser, which knows nothing of this program, finds the same addresses in a prefix's text.
pub proof fn Prefix.reads_back(self) {
  claim addr.parsed_cidr(@cidr()) is some((first, length))
    and position_of(first) == @start
    and @host_bits == (if first is :v4(_) { 32 } else { 128 }) - length

  address = address_numbered(@start.value())
  length = @family.bits - @host_bits
  number_reads_back(@family, @start)
  address_text_is_plain(address)
  cidr_is_parsed(address, length)
}
