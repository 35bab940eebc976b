// The prefix lengths that entries may have.
import ./prefixes { Bits, Family }

pub data Run { first: Bits, last: Bits } where first <= last

// A list such as `8,16-32`. Its runs may overlap, and be in any order.
pub data LengthList { runs: List<Run> } where runs.size > 0

pub const any_length = LengthList { runs: [Run { first: 0, last: 128 }] }

fn parse_run(item: Str) -> Run? {
  (before, after) = item.cut('-')
  first = try Bits.of(try before.parse_digits(10))
  last = try Bits.of(try (after else before).parse_digits(10))
  if first <= last { Run { first, last } } else { none }
}

pub LengthList is FromText {
  misfit = "must be a list of prefix lengths, such as 8,16-32"

  fn read(text: Str) -> LengthList? {
    var runs = List<Run>()
    for item in text.split(',') { runs.push(try parse_run(item)) }

    LengthList { runs }
  }
}

pub LengthList is Shown {
  fn text(self) -> Text { @runs.map(run => "{run.first}-{run.last}").join(",") }
}

pub type V4LengthList = LengthList
  where it.runs.all(run => run.last <= 32), "can't have a length above 32"

pub data Lengths { v4: LengthList = any_length, v6: LengthList = any_length }

pub spec fn Lengths.has(self, family: Family, host_bits: Int) -> Bool {
  match family {
    :v4 => any run in @v4.runs { run.first <= 32 - host_bits <= run.last }
    :v6 => any run in @v6.runs { run.first <= 128 - host_bits <= run.last }
  }
}

pub fn Lengths.allows(self, family: Family, host_bits: Bits) -> Bool {
  claim result == @has(family, host_bits)

  runs = if family == :v4 { @v4.runs[..] } else { @v6.runs[..] }
  runs.any(run => run.first <= family.bits - host_bits <= run.last)
}

// Returns the fewest host bits that an entry may have, of `host_bits` or more.
pub fn Lengths.narrowest_from(self, family: Family, host_bits: Bits) -> Bits? {
  claim if result is some(found) { host_bits <= found <= family.bits and @has(family, found) }
  claim every other in host_bits..family.bits + 1 {
    if @has(family, other) { result is some(found) and found <= other }
  }

  for found in host_bits..family.bits + 1 {
    if @allows(family, found) { return found }
  }

  none
}

// Returns the most host bits that an entry may have, of fewer than `host_bits`.
pub fn Lengths.widest_below(self, family: Family, host_bits: Bits) -> Bits? {
  claim if result is some(found) { found < host_bits and @has(family, found) }
  claim every other in 0..host_bits {
    if @has(family, other) { result is some(found) and found >= other }
  }

  for found in reverse 0..host_bits {
    if @allows(family, found) { return found }
  }

  none
}
