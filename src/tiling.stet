// A wanted prefix whose own length isn't allowed, cut into narrower entries that are all alike.
import ./policy { Entry }
import ./prefixes { Bits, Prefix }
import ./wide { Wide }

// `host_bits` is each entry's.
pub data Tiling { prefix: Prefix, host_bits: Bits } where host_bits <= prefix.host_bits

// There may be far too many entries to list, so this only counts them.
pub fn Tiling.size(self) -> Wide {
  claim result.value() == 1 << (@prefix.host_bits - @host_bits)

  wide.power_of_two(@prefix.host_bits - @host_bits)
}

pub fn Tiling.entries(self) -> List<Entry> {
  if @prefix.host_bits == @host_bits { return [Entry { prefix: @prefix, extra: wide.zero }] }

  (lower, upper) = @prefix.halves()
  Tiling { ..self, prefix: lower }.entries() + Tiling { ..self, prefix: upper }.entries()
}
