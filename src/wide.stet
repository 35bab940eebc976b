// Whole numbers that are wide enough for any address or count of addresses.
//
// A U128 won't do, since IPv6 alone has 2^128 addresses and a list may have IPv4 ones too. A
// big.Nat would allocate for every sum in the search's inner loop.
import big

type High = i128 where it >= 0

// The fields are in this order so that `<` compares the numbers.
pub data Wide { high: High = 0, low: u64 = 0 }

pub Wide is Ordered

pub const zero = Wide {}
pub const one = Wide { low: 1 }

pub spec fn Wide.value(self) -> Int { @high * (1 << 64) + @low }

pub fn of(number: Int) -> Wide {
  require number >= 0
  claim result.value() == number

  Wide { low: u64(number) }
}

pub fn Wide.at_most(self, limit: Int) -> Int {
  require limit >= 0
  claim result == min(@value(), limit)

  if self < of(limit) { Int(@low) } else { limit }
}

pub inline fn Wide.plus(self, other: Wide) -> Wide {
  claim result.value() == @value() + other.value()

  low = @low +% other.low
  Wide { high: @high + other.high + (if low < @low { 1 } else { 0 }), low }
}

pub inline fn Wide.minus(self, other: Wide) -> Wide {
  require other <= self
  claim result.value() == @value() - other.value()

  Wide { high: @high - other.high - (if @low < other.low { 1 } else { 0 }), low: @low -% other.low }
}

pub type Exponent = Int where 0 <= it <= 128

pub fn power_of_two(exponent: Exponent) -> Wide {
  claim result.value() == 1 << exponent

  if exponent < 64 {
    Wide { low: u64(1) << exponent }
  } else {
    Wide { high: i128(1) << (exponent - 64) }
  }
}

pub fn Wide.digits(self) -> Text {
  claim result == decimal(@value())

  big.Integer.from_i128(@high).magnitude.shl(64).add(big.Nat.from_u64(@low)).decimal()
}

pub proof fn order_is_by_value(a: Wide, b: Wide) {
  claim (a < b) == (a.value() < b.value())
  claim (a == b) == (a.value() == b.value())
}
