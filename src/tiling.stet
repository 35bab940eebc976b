// A wanted prefix whose own length isn't allowed, cut into narrower entries that are all alike.
import ./policy { Entry, Policy, has_one_over, spending_splits, spent_on, total_extra }
import ./prefixes { Bits, Prefix }
import ./wide { Wide }

part proofs/tiling

// `host_bits` is each entry's.
pub data Tiling { prefix: Prefix, host_bits: Bits } where host_bits <= prefix.host_bits

// The prefix is wanted in full, none of it is kept, and no wider entries would fit in it.
pub spec fn Tiling.fits(self, policy: Policy) -> Bool {
  policy.lengths.has(@prefix.family, @host_bits)
    and (every wider in @host_bits + 1..@prefix.host_bits + 1 {
      not policy.lengths.has(@prefix.family, wider)
    })
    and policy.kept.is_outside(@prefix)
    and every address in @prefix.start.value()..@prefix.end() { policy.wanted.has(address) }
}

// There may be far too many entries to list, so this only counts them.
pub fn Tiling.size(self) -> Wide {
  claim result.value() == 1 << (@prefix.host_bits - @host_bits)

  wide.power_of_two(@prefix.host_bits - @host_bits)
}

pub fn Tiling.entries(self) -> List<Entry> {
  claim result == @listing()

  if @prefix.host_bits == @host_bits { return [Entry { prefix: @prefix, extra: wide.zero }] }

  (lower, upper) = @prefix.halves()
  Tiling { ..self, prefix: lower }.entries() + Tiling { ..self, prefix: upper }.entries()
}
