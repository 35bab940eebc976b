// Why a tree has every choice that's worth making, and `fewest` is the smallest limit that works.
part of tree

proof fn lengths_lie_between(core: Prefix, region: Prefix) {
  require core.is_inside(region)
  claim core.family == region.family and region.host_bits <= region.family.bits
  claim every prefix: Prefix {
    if core.is_inside(prefix) and prefix.is_inside(region) {
      prefix.family == core.family and core.host_bits <= prefix.host_bits <= region.host_bits
    }
  }
}

proof fn narrowest_is_inside_the_rest(core: Prefix, narrowest: Prefix) {
  require narrowest.has(core.start.value()) and core.host_bits <= narrowest.host_bits
  claim core.is_inside(narrowest)
  claim every prefix: Prefix {
    if core.is_inside(prefix) and narrowest.host_bits <= prefix.host_bits {
      narrowest.is_inside(prefix)
    }
  } by {
    prefixes.smaller_is_inside_or_apart(narrowest, prefix)
  }

  prefixes.smaller_is_inside_or_apart(core, narrowest)
}

proof fn kept_is_its_own_merger(policy: Policy, region: Prefix, entry: Entry) {
  require policy.kept.prefixes.has(entry.prefix) and entry.prefix.is_inside(region)
  require entry.extra.value() == policy.wanted.missing_from(entry.prefix.span())
  claim is_merger(policy, region, entry.prefix, entry)
}

proof fn nothing_merges_over_kept(policy: Policy, region: Prefix, core: Prefix, kept: Prefix) {
  require policy.kept.prefixes.has(kept) and kept.is_inside(core) and kept != core
  claim is_merger(policy, region, core, none)
}

// The list lets in at least as many addresses as the merger does.
pub spec fn Tree.is_no_better_than_merged(self, policy: Policy, list: [Entry]) -> Bool {
  @merged is some(entry) and entry.extra.value() <= policy.extra_in(list, @region)
}

proof fn one_over_is_no_better(
  policy: Policy,
  list: [Entry],
  region: Prefix,
  core: Prefix,
  merged: Entry?,
) {
  require is_merger(policy, region, core, merged) and core.is_inside(region)
  require policy.is_obeyed_by(list) and stays_within(list, region) and has_one_over(list, core)
  claim merged is some(entry) and entry.extra.value() <= policy.extra_in(list, region)

  if list.first_where(entry => core.is_inside(entry.prefix)) is some(over) {
    prove every address in over.prefix.start.value()..over.prefix.end() {
      covers(list, address) and not policy.forbidden.has(address)
    }

    if merged is some(entry) {
      policy.extra_when_covered(list, entry)
      policy.part_has_no_more(list, region.start.value(), region.end(), entry.prefix)
    }
  }
}

// A list either does no better than the merger, or spends separate entries on the tree's parts.
pub proof fn Tree.is_merged_or_split(self, policy: Policy, list: [Entry]) {
  require @fits(policy) and @parts is not :nothing_needed
  require policy.is_obeyed_by(list) and stays_within(list, @region)
  claim spent_on(list, @region) >= 1
  claim @is_no_better_than_merged(policy, list) or match @parts {
    :halves(both) => stays_within(list, both.left.region)
      and stays_within(list, both.right.region)
      and spent_on(list, both.left.region) + spent_on(list, both.right.region)
        <= spent_on(list, @region)
    :tiles(_) => spent_on(list, @region) >= @most.value()
    else => false
  }

  prove is_core(policy, @region, @core) and is_merger(policy, @region, @core, @merged)

  policy.has_an_entry_on(list, @core)
  if has_one_over(list, @core) {
    one_over_is_no_better(policy, list, @region, @core, @merged)
  } else if @parts is :halves(both) {
    halves_are_separate(list, @core, both.left.region, both.right.region)
    spending_splits(list, @region, both.left.region, both.right.region)
  } else if @parts is :tiles(tiling) {
    tiling.is_needed(policy, list)
    spending_grows(list, @core, @region)
  } else if list.first_where(entry => entry.prefix.meets(@core)) is some(entry) {
    prefixes.are_nested_or_apart(entry.prefix, @core)
    prefixes.inner_is_no_wider(entry.prefix, @core)
  }
}

pub proof fn Tree.needs_fewest(self, policy: Policy, list: [Entry]) {
  require @fits(policy) and policy.is_obeyed_by(list) and stays_within(list, @region)
  claim spent_on(list, @region) >= @fewest.value()

  if @parts is not :nothing_needed { @is_merged_or_split(policy, list) }
  if @merged is none and @parts is :halves(both) {
    both.left.needs_fewest(policy, list)
    both.right.needs_fewest(policy, list)
  }
}

pub spec fn Tree.is_covered_by_its_choices(self, policy: Policy) -> Bool {
  (if @merged is some(entry) { policy.is_cover([entry], @region) }) and match @parts {
    :nothing_needed => policy.is_cover([], @region)
    :indivisible => true
    :tiles(tiling) => policy.is_cover(tiling.listing(), @region)
    :halves(both) => policy.divides(@region, both.left.region, both.right.region)
  }
}

pub proof fn Tree.choices_cover(self, policy: Policy) {
  require @fits(policy)
  claim @is_covered_by_its_choices(policy)

  if @parts is :tiles(tiling) { tiling.covers_its_prefix(policy) }
}

pub proof fn Tree.choices_exist(self, policy: Policy) {
  require @fits(policy)
  claim if @merged is some(entry) { policy.has_cover(@region, entry.extra.value(), 1) }
  claim if @parts is :nothing_needed | :tiles(_) { policy.has_cover(@region, 0, @most.value()) }

  @choices_cover(policy)
}

// What's let in by merging wherever that's allowed.
pub spec fn Tree.coarsest_extra(self) -> Int {
  if @merged is some(entry) { return entry.extra.value() }
  if @parts is :halves(both) { both.left.coarsest_extra() + both.right.coarsest_extra() } else { 0 }
}

pub proof fn Tree.fewest_is_enough(self, policy: Policy) {
  require @fits(policy)
  claim policy.has_cover(@region, @coarsest_extra(), @fewest.value())

  @choices_exist(policy)
  if @merged is none and @parts is :halves(both) {
    (left, right) = (both.left, both.right)
    left.fewest_is_enough(policy)
    right.fewest_is_enough(policy)
    @choices_cover(policy)
    policy.covers_add_up(
      @region,
      left.region,
      left.coarsest_extra(),
      left.fewest.value(),
      right.region,
      right.coarsest_extra(),
      right.fewest.value(),
    )
  }
}
