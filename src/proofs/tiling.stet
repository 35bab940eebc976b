// Why a tiling covers its prefix, and why no shorter list of narrower entries does.
part of tiling

pub spec fn Tiling.listing(self) -> [Entry] {
  decreases @prefix.host_bits
  claim result.size == 1 << (@prefix.host_bits - @host_bits) and total_extra(result) == 0

  if @prefix.host_bits == @host_bits { return [Entry { prefix: @prefix, extra: wide.zero }] }

  (lower, upper) = @prefix.halves()
  Tiling { ..self, prefix: lower }.listing() + Tiling { ..self, prefix: upper }.listing()
}

pub proof fn Tiling.covers_its_prefix(self, policy: Policy) {
  require @fits(policy)
  claim policy.is_cover(@listing(), @prefix)
  decreases @prefix.host_bits

  if @prefix.host_bits > @host_bits {
    (lower, upper) = @prefix.halves()
    (left, right) = (Tiling { ..self, prefix: lower }, Tiling { ..self, prefix: upper })
    left.covers_its_prefix(policy)
    right.covers_its_prefix(policy)
    policy.covers_join(@prefix, lower, left.listing(), upper, right.listing())
  }
}

// Every entry that reaches into the prefix is as narrow as the tiling's.
spec fn Tiling.is_coarser_than(self, list: [Entry]) -> Bool {
  every entry in list {
    if entry.prefix.meets(@prefix) { entry.prefix.host_bits <= @host_bits }
  }
}

proof fn Tiling.is_needed_by_narrow_entries(self, policy: Policy, list: [Entry]) {
  require @fits(policy) and policy.is_obeyed_by(list) and @is_coarser_than(list)
  claim spent_on(list, @prefix) >= 1 << (@prefix.host_bits - @host_bits)
  decreases @prefix.host_bits

  if @prefix.host_bits > @host_bits {
    (lower, upper) = @prefix.halves()
    Tiling { ..self, prefix: lower }.is_needed_by_narrow_entries(policy, list)
    Tiling { ..self, prefix: upper }.is_needed_by_narrow_entries(policy, list)
    spending_splits(list, @prefix, lower, upper)
  } else {
    if list.first_where(entry => entry.prefix.meets(@prefix)) is some(entry) {
      prefixes.smaller_is_inside_or_apart(entry.prefix, @prefix)
    }
  }
}

pub proof fn Tiling.is_needed(self, policy: Policy, list: [Entry]) {
  require @fits(policy) and policy.is_obeyed_by(list) and not has_one_over(list, @prefix)
  claim spent_on(list, @prefix) >= 1 << (@prefix.host_bits - @host_bits)

  prove every entry in list {
    if entry.prefix.meets(@prefix) { entry.prefix.host_bits <= @host_bits }
  } by {
    prefixes.are_nested_or_apart(entry.prefix, @prefix)
  }

  @is_needed_by_narrow_entries(policy, list)
}
