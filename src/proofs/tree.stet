// Why a tree's `fewest` is the smallest limit that works.
part of tree

// Counts the entries that have an address in `span`.
pub spec fn spent_on(entries: [Entry], span: Span) -> Int {
  entries.count(entry => entry.prefix.meets(span))
}

pub spec fn has_one_over(entries: [Entry], span: Span) -> Bool {
  any entry in entries { entry.prefix.holds(span) }
}

// A list either covers a fork with one entry, or spends separate entries on its two sides.
pub proof fn Tree.is_merged_or_split(self, policy: Policy, list: [Entry]) {
  require @fits(policy) and policy.is_kept_by(list) and @children.size == 2
  claim (@merged is not none and has_one_over(list, @span))
    or spent_on(list, @children[0].span) + spent_on(list, @children[1].span)
      <= spent_on(list, @span)

  left = @children[0].span
  right = @children[1].span
  if list.first_where(entry => entry.prefix.meets(left) and entry.prefix.meets(right))
      is some(entry) {
    prove entry.prefix.holds(@span)
    prove every address in @span.start.value()..@span.end.value() {
      not policy.forbidden.has(address)
    }
  } else {
    spending_splits(list, @span, left, right)
  }
}

proof fn spending_splits(list: [Entry], span: Span, left: Span, right: Span) {
  require are_inside(span, left, right)
  require every entry in list { not (entry.prefix.meets(left) and entry.prefix.meets(right)) }
  claim spent_on(list, left) + spent_on(list, right) <= spent_on(list, span)
}

pub proof fn Tree.needs_fewest(self, policy: Policy, list: [Entry]) {
  require @fits(policy) and policy.is_kept_by(list)
  claim spent_on(list, @span) >= @fewest

  if @children is [left, right] {
    left.needs_fewest(policy, list)
    right.needs_fewest(policy, list)
    @is_merged_or_split(policy, list)
  } else {
    prove covers(list, Address { number: @span.start.value() }.number)
  }
}

// Merges wherever that's allowed.
pub spec fn Tree.coarsest(self) -> [Entry] {
  claim result.size == @fewest

  if @fewest == 0 { return [] }
  if @merged is some(entry) { [entry] } else { @children[0].coarsest() + @children[1].coarsest() }
}

pub proof fn Tree.coarsest_is_enough(self, policy: Policy, address: Int) {
  require @fits(policy)
  claim if @span.has(address) and policy.wanted.has(address) { covers(@coarsest(), address) }
  claim if policy.forbidden.has(address) { not covers(@coarsest(), address) }

  if @merged is none {
    left = @children[0]
    right = @children[1]
    left.coarsest_is_enough(policy, address)
    right.coarsest_is_enough(policy, address)
    prove divides(policy, @span, @merged, left.span, right.span)
    prove if @span.has(address) and policy.wanted.has(Address { number: address }.number) {
      left.span.has(address) or right.span.has(address)
    }

    covers_joined(left.coarsest(), right.coarsest(), address)
  }
}
