// The tree of one family's prefixes that are worth having as entries.
//
// Its leaves are the largest prefixes that are wanted in full. Every other node is the smallest
// prefix that holds both of its children, since a larger one could only let in more. If nothing is
// wanted, the tree is one leaf that needs no entries.
import ./policy { Candidate, Entry, Policy, covers, covers_joined }
import ./prefixes { Family, Prefix }
import ./spans { Address, Span }
import ./wide

part proofs/tree

pub type Tree {
  pub readonly span: ProofOnly<Span>,
  pub readonly merged: Entry?,  // This one entry covers the tree. It's none if it's ruled out.
  pub readonly children: List<Tree>,  // There are none or two, in order of address.
  pub readonly fewest: Size,  // No fewer entries can cover the tree.
  pub readonly most: Size,  // This many entries cover it with no extra addresses.
}
  claim @fewest <= @most
  claim if @merged is some(entry) {
    entry.prefix.start == @span.start and entry.prefix.end() == @span.end.value() and @fewest == 1
  }
  claim if @children is [left, right] {
    are_inside(@span, left.span, right.span)
      and left.fewest > 0
      and right.fewest > 0
      and @most == left.most + right.most
      and (@merged is not none or @fewest == left.fewest + right.fewest)
  } else {
    @children.size == 0
      and if @merged is some(entry) { @most == 1 and entry.extra == wide.zero } else { @most == 0 }
  }

pub spec fn are_inside(span: Span, left: Span, right: Span) -> Bool {
  span.start.value() <= left.start.value()
    and left.end.value() <= right.start.value()
    and right.end.value() <= span.end.value()
}

// The tree is right about this policy, within its own span.
pub spec fn Tree.fits(self, policy: Policy) -> Bool {
  (if @merged is some(entry) { policy.allows(entry) })
    and if @children is [left, right] {
      left.fits(policy)
        and right.fits(policy)
        and divides(policy, @span, @merged, left.span, right.span)
    } else if @merged is none {
      not policy.wanted.overlaps(@span)
    } else {
      policy.wanted.has(@span.start.value())
    }
}

// The two sides have all that's wanted in `span`. A prefix that reaches into both is forbidden, or
// else is no better than `merged`.
pub spec fn divides(policy: Policy, span: Span, merged: Entry?, left: Span, right: Span) -> Bool {
  (every address: Address {
    if span.has(address.number) and policy.wanted.has(address.number) {
      left.has(address.number) or right.has(address.number)
    }
  })
    and every prefix: Prefix {
      if prefix.meets(left) and prefix.meets(right) {
        prefix.holds(span) and (merged is not none or policy.forbids(span))
      }
    }
}

pub spec fn Tree.is_for(self, policy: Policy, family: Family) -> Bool {
  @is_for_part(policy, family.span())
}

pub fn Tree.of(policy: Policy, family: Family) -> Tree {
  claim result.is_for(policy, family)

  whole = Prefix.whole(family)
  if policy.wanted.overlaps(whole.span()) { return grow(policy, whole) }

  Tree { span: proof_only(whole.span()), merged: none, children: [], fewest: 0, most: 0 }
}

spec fn Tree.is_for_part(self, policy: Policy, part: Span) -> Bool {
  @fits(policy)
    and part.start.value() <= @span.start.value()
    and @span.end.value() <= part.end.value()
    and every address: Address {
      if part.has(address.number) and policy.wanted.has(address.number) {
        @span.has(address.number)
      }
    }
}

// Returns the tree for the wanted addresses in `within`, which has to have some.
fn grow(policy: Policy, within: Prefix) -> Tree {
  claim result.is_for_part(policy, within.span())

  prefix = within.narrowed_to(policy.wanted.extent_in(within.span()))
  span = prefix.span()
  entry = Entry { prefix, extra: policy.wanted.count_missing(span) }
  if entry.extra == wide.zero {
    proof policy.wanted.has_all_if_none_is_missing(span)
    return Tree { span: proof_only(span), merged: entry, children: [], fewest: 1, most: 1 }
  }

  (lower, upper) = prefix.halves()
  merged = if policy.forbidden.overlaps(span) { none } else { some(entry) }
  left = grow(policy, lower)
  right = grow(policy, upper)
  prove every other: Prefix {
    if other.meets(left.span) and other.meets(right.span) { other.holds(span) }
  } by {
    prefixes.are_nested_or_apart(other, lower)
    prefixes.are_nested_or_apart(other, upper)
  }

  prove divides(policy, span, merged, left.span, right.span)
  fork(proof_only(span), merged, left, right)
}

inline fn fork(span: ProofOnly<Span>, merged: Entry?, take left: Tree, take right: Tree) -> Tree {
  proved require are_inside(span, left.span, right.span)
  proved require if merged is some(entry) {
    entry.prefix.start == span.start and entry.prefix.end() == span.end.value()
  }

  fewest = if merged is none { left.fewest + right.fewest } else { 1 }
  most = left.most + right.most
  Tree { span, merged, children: [left, right], fewest, most }
}
