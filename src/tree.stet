// The tree of one family's prefixes that are worth having as entries.
//
// An address is needed if it's wanted or kept. Each node looks after a region, and its core is the
// smallest prefix that holds all that's needed there. Its merger is the narrowest allowed entry
// over the core, since a wider one could only let in more. Its children look after the core's
// halves. A leaf's core is wanted in full, is a kept prefix, or has no allowed length below it. No
// node above a kept prefix has a merger. If nothing is needed, the tree is one leaf with no
// entries.
import ./policy {
  Entry, Policy, covers, halves_are_separate, has_one_over, spending_grows, spending_splits,
  spent_on, stays_within,
}
import ./prefixes { Family, Prefix }
import ./spans { Address, Span }
import ./tiling { Tiling }
import ./wide { Wide }

part proofs/tree

pub type Tree {
  pub readonly region: ProofOnly<Prefix>,
  pub readonly core: ProofOnly<Prefix>,
  pub readonly merged: Entry?,  // This one entry covers the tree. It's none if it's ruled out.
  pub readonly parts: Parts,
  pub readonly fewest: Wide,  // No fewer entries can cover the tree.
  pub readonly most: Wide,    // More entries than this would save nothing.
}
  claim @fewest.value() == if @merged is none { @parts.fewest() } else { 1 }
  claim @most.value() == @parts.most() and @fewest.value() <= @most.value()
  claim @parts.go_with(@merged)

// How a tree can be covered without its merger.
pub type Parts =
  | nothing_needed
  | indivisible
  | tiles(Frozen<Tiling>)  // Few nodes have one, so it's stored out of line.
  | halves(Frozen<Halves>)

pub data Halves { left: Tree, right: Tree }

spec fn Parts.fewest(self) -> Int {
  if self is :halves(both) { both.left.fewest.value() + both.right.fewest.value() } else { @most() }
}

spec fn Parts.most(self) -> Int {
  match self {
    :nothing_needed => 0
    :indivisible => 1
    :tiles(tiling) => 1 << (tiling.prefix.host_bits - tiling.host_bits)
    :halves(both) => both.left.most.value() + both.right.most.value()
  }
}

// A merger has fewer entries than any other choice.
spec fn Parts.go_with(self, merged: Entry?) -> Bool {
  match self {
    :nothing_needed => merged is none
    :indivisible => merged is not none
    :tiles(_) | :halves(_) => @fewest() > 1
  }
}

// The tree is right about this policy, within its own region.
pub spec fn Tree.fits(self, policy: Policy) -> Bool {
  if @parts is :nothing_needed { return not policy.needs_some(@region) }

  is_core(policy, @region, @core) and is_merger(policy, @region, @core, @merged) and match @parts {
    :halves(both) => both.left.fits(policy)
      and both.right.fits(policy)
      and @core.has_halves(both.left.region, both.right.region)

    :tiles(tiling) => tiling.prefix == @core and tiling.fits(policy)
    else => @merged is some(entry)
      and (entry.extra.value() == 0
        or has_nothing_below(policy, @core)
        or policy.kept.prefixes.has(@core))
  }
}

// Something in the region is wanted or kept, and all of that is in `core`.
pub spec fn is_core(policy: Policy, region: Prefix, core: Prefix) -> Bool {
  core.is_inside(region) and policy.needs_some(core) and every address: Address {
    if region.has(address.number) and policy.needs(address.number) { core.has(address.number) }
  }
}

// Any prefix of an allowed length between the core and the region holds `merged`, or is ruled out.
pub spec fn is_merger(policy: Policy, region: Prefix, core: Prefix, merged: Entry?) -> Bool {
  (if merged is some(entry) {
    policy.allows(entry) and core.is_inside(entry.prefix) and entry.prefix.is_inside(region)
  })
    and every prefix: Prefix {
      if policy.allows_length(prefix) and core.is_inside(prefix) and prefix.is_inside(region) {
        if merged is some(entry) {
          entry.prefix.is_inside(prefix)
        } else {
          policy.forbids(prefix) or not policy.kept.is_spared_by(prefix)
        }
      }
    }
}

pub spec fn has_nothing_below(policy: Policy, core: Prefix) -> Bool {
  every host_bits in 0..core.host_bits { not policy.lengths.has(core.family, host_bits) }
}

pub spec fn Tree.is_for(self, policy: Policy, family: Family) -> Bool {
  @fits(policy) and @region == Prefix.whole(family)
}

pub fn Tree.of(policy: Policy, family: Family) -> Tree {
  claim result.is_for(policy, family)

  whole = Prefix.whole(family)
  if policy.wanted.overlaps(whole.span()) or not policy.kept.touching(whole).is_empty() {
    return grow(policy, whole)
  }

  node(whole, whole, none, :nothing_needed)
}

// Returns the tree for the wanted and kept addresses in `region`, which has to have some.
fn grow(policy: Policy, region: Prefix) -> Tree {
  claim result.fits(policy) and result.region == region and result.fewest.value() > 0

  kept = policy.kept.touching(region)
  if not kept.is_empty() { return grow_around(policy, region, kept) }

  core = region.narrowed_to(policy.wanted.extent_in(region.span()))
  prove is_core(policy, region, core)  // Nothing here is kept, so only what's wanted is needed.
  tightest = Entry { prefix: core, extra: policy.wanted.count_missing(core.span()) }
  merged = merger(policy, region, tightest)
  is_exact = merged is some(entry) and entry.extra == wide.zero
  if not is_exact and policy.lengths.widest_below(core.family, core.host_bits) is some(host_bits) {
    if tightest.extra == wide.zero {
      proof policy.wanted.has_all_if_none_is_missing(core.span())
      return node(region, core, merged, :tiles(Frozen.of(Tiling { prefix: core, host_bits })))
    }

    (lower, upper) = core.halves()
    both = Halves { left: grow(policy, lower), right: grow(policy, upper) }
    return node(region, core, merged, :halves(Frozen.of(both)))
  }

  node(region, core, merged else panic("a policy has no blocked address"), :indivisible)
}

// The same, for a region that has these kept prefixes.
fn grow_around(policy: Policy, region: Prefix, kept: [Prefix]) -> Tree {
  proved require policy.kept.are_touching(kept, region) and kept.size > 0
  claim result.fits(policy) and result.region == region and result.fewest.value() > 0

  core = core_around(policy, region, kept)
  if core == kept[0] {
    entry = Entry { prefix: core, extra: policy.wanted.count_missing(core.span()) }
    proof kept_is_its_own_merger(policy, region, entry)
    return node(region, core, entry, :indivisible)
  }

  (lower, upper) = core.halves()
  both = Halves { left: grow(policy, lower), right: grow(policy, upper) }
  proof nothing_merges_over_kept(policy, region, core, kept[0])
  node(region, core, none, :halves(Frozen.of(both)))
}

fn core_around(policy: Policy, region: Prefix, kept: [Prefix]) -> Prefix {
  proved require policy.kept.are_touching(kept, region) and kept.size > 0
  claim is_core(policy, region, result) and kept[0].is_inside(result)

  var extent = Span { start: kept[0].start, end: kept[kept.size - 1].span().end }
  if policy.wanted.overlaps(region.span()) {
    wanted = policy.wanted.extent_in(region.span())
    extent = Span { start: min(extent.start, wanted.start), end: max(extent.end, wanted.end) }
  }

  core = region.narrowed_to(extent)
  prove every prefix in kept { prefix.is_inside(core) }
  prove policy.needs(kept[0].start.value())

  core
}

// Widens an entry to an allowed length. Returns none if it would then be forbidden, or outgrow the
// region, where it's the merger of a node above.
fn merger(policy: Policy, region: Prefix, tightest: Entry) -> Entry? {
  proved require tightest.prefix.is_inside(region) and policy.kept.is_outside(region)
  proved require tightest.extra.value() == policy.wanted.missing_from(tightest.prefix.span())
  claim is_merger(policy, region, tightest.prefix, result)

  core = tightest.prefix
  proof lengths_lie_between(core, region)
  host_bits = try policy.lengths.narrowest_from(core.family, core.host_bits)
  if host_bits > region.host_bits { return none }

  var entry = tightest
  if host_bits > core.host_bits {
    prefix = region.part_at(core.start, host_bits)
    entry = Entry { prefix, extra: policy.wanted.count_missing(prefix.span()) }
  }

  proof narrowest_is_inside_the_rest(core, entry.prefix)
  if policy.forbidden.overlaps(entry.prefix.span()) { none } else { entry }
}

inline fn node(region: Prefix, core: Prefix, merged: Entry?, take parts: Parts) -> Tree {
  proved require parts.go_with(merged)

  (fewest, most) = match parts {
    :nothing_needed => (wide.zero, wide.zero)
    :indivisible => (wide.one, wide.one)
    :tiles(tiling) => (tiling.size(), tiling.size())
    :halves(both) =>
      (both.left.fewest.plus(both.right.fewest), both.left.most.plus(both.right.most))
  }

  Tree {
    region: proof_only(region),
    core: proof_only(core),
    merged,
    parts,
    fewest: if merged is none { fewest } else { wide.one },
    most,
  }
}
