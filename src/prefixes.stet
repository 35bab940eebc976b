// CIDR prefixes of both families.
//
// The families share one number line, where IPv4 starts at 0 and IPv6 at 2^128. So the same sets
// and counts serve both, and no prefix has an address of the other family.
import addr
import ./spans { Span }
import ./wide { Wide }

pub type Bits = Int where 0 <= it <= 128

pub table Family | bits: Bits | start: Wide {
  v4             | 32         | Wide {}
  v6             | 128        | Wide { high: 1 << 64 }
}

pub spec fn Family.has(self, address: Int) -> Bool {
  @start.value() <= address < @start.value() + (1 << @bits)
}

pub fn position_of(address: addr.Addr) -> Wide {
  match address {
    :v4(number) => Family.v4.start.plus(Wide { low: number })
    :v6(high, low) => Family.v6.start.plus(Wide { high, low })
  }
}

pub fn address_at(position: Wide) -> addr.Addr {
  claim position_of(result) == position

  if position < Family.v6.start {
    return :v4(u32(u64(position.high * (1 << 64) + position.low)))
  }

  number = position.minus(Family.v6.start)
  :v6(u64(number.high), number.low)
}

pub type Prefix {
  pub readonly family: Family,
  pub readonly start: Wide,
  pub readonly host_bits: Bits,
}
  // It has no stray host bits.
  claim @start.value() % (1 << @host_bits) == 0
  // It lies inside its family.
  claim @family.has(@start.value()) and @family.has(@start.value() + (1 << @host_bits) - 1)

pub spec fn Prefix.has(self, address: Int) -> Bool {
  @start.value() <= address < @start.value() + (1 << @host_bits)
}

// Returns 0.0.0.0/0 or ::/0.
pub fn Prefix.whole(family: Family) -> Prefix {
  Prefix { family, start: family.start, host_bits: family.bits }
}

pub fn Prefix.span(self) -> Span {
  claim result.start == @start and result.end.value() == @start.value() + (1 << @host_bits)

  Span { start: @start, end: @start.plus(wide.power_of_two(@host_bits)) }
}

// Returns the two prefixes that are one bit longer, the lower one first.
pub fn Prefix.halves(self) -> (Prefix, Prefix) {
  require @host_bits > 0
  claim result.0.start == @start and result.0.span().end == result.1.start
  claim result.1.span().end == @span().end

  host_bits = @host_bits - 1
  middle = @start.plus(wide.power_of_two(host_bits))
  (Prefix { ..self, host_bits }, Prefix { family: @family, start: middle, host_bits })
}

// Returns the smallest prefix that holds `span`.
pub fn Prefix.narrowed_to(self, span: Span) -> Prefix {
  require @span().contains(span)
  claim @span().contains(result.span()) and result.span().contains(span)
  claim if result.host_bits > 0 { span.start < result.halves().1.start < span.end }

  var prefix = self
  while prefix.host_bits > 0 {
    (lower, upper) = prefix.halves()
    if span.start < upper.start < span.end { break }
    prefix = if span.start < upper.start { lower } else { upper }
  }

  prefix
}

pub Prefix is Shown {
  fn text(self) -> Text { "{address_at(@start)}/{@family.bits - @host_bits}" }
}
