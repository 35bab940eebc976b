// The tree of the prefixes that are worth having as entries.
//
// Its leaves are the largest prefixes that are wanted in full. Every other node is the smallest
// prefix that holds both of its children, since a larger one could only let in more.
import ./policy { Policy }
import ./prefixes { Family, Prefix }
import ./spans { AddressSet, Span }
import ./wide { Wide }

// `extra` counts the prefix's addresses that aren't wanted.
pub data Entry { prefix: Prefix, extra: Wide }

pub data Tree {
  merged: Entry?,        // This one entry covers the tree. It's none if it would be forbidden.
  children: List<Tree>,  // There are none or two, in order of address.
  fewest: Size,          // No fewer entries can cover the tree.
  most: Size,            // This many entries cover it with no extra addresses.
}

// Returns none if nothing is wanted.
pub fn Tree.of(policy: Policy) -> Tree? {
  v4 = grow_family(policy, :v4) else return grow_family(policy, :v6)
  v6 = grow_family(policy, :v6) else return v4
  fork(none, v4, v6)  // No prefix covers both families.
}

fn grow_family(policy: Policy, family: Family) -> Tree? {
  whole = Prefix.whole(family)
  if policy.wanted.overlaps(whole.span()) { grow(policy, whole) } else { none }
}

// Returns the tree for the wanted addresses in `within`, which has to have some.
fn grow(policy: Policy, within: Prefix) -> Tree {
  prefix = within.narrowed_to(policy.wanted.extent_in(within.span()))
  entry = Entry { prefix, extra: policy.wanted.count_missing(prefix.span()) }
  if entry.extra == wide.zero {
    return Tree { merged: entry, children: [], fewest: 1, most: 1 }
  }

  (lower, upper) = prefix.halves()
  merged = if policy.forbidden.overlaps(prefix.span()) { none } else { some(entry) }
  fork(merged, grow(policy, lower), grow(policy, upper))
}

fn fork(merged: Entry?, take left: Tree, take right: Tree) -> Tree {
  fewest = if merged is none { left.fewest + right.fewest } else { 1 }
  most = left.most + right.most
  Tree { merged, children: [left, right], fewest, most }
}
