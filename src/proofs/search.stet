// Why no list does better than a table says.
part of search

// More than `most` entries are no help, so a list that spends more is held to that budget's cost.
proof fn Table.is_unbeaten_in_span(self, tree: Tree, policy: Policy, list: [Entry], budget: Int) {
  require @is_for(tree) and @has(budget) and tree.fits(policy) and policy.is_kept_by(list)
  require min(spent_on(list, tree.span), tree.most) <= budget
  claim @at(budget) <= policy.extra_between(list, tree.span.start.value(), tree.span.end.value())

  if tree.children is [left, right] {
    tree.is_merged_or_split(policy, list)
    prove is_least(tree.merged, @children[0], @children[1], budget, @at(budget))
    if tree.merged is some(entry) and has_one_over(list, tree.span) {
      policy.extra_when_covered(list, entry)
    } else {
      left.needs_fewest(policy, list)
      right.needs_fewest(policy, list)

      // This split of the budget gives each side at least what the list spends on it.
      share = max(min(spent_on(list, left.span), left.most), budget - right.most)
      prove @children[0].has(share) and @children[1].has(budget - share)
      @children[0].is_unbeaten_in_span(left, policy, list, share)
      @children[1].is_unbeaten_in_span(right, policy, list, budget - share)
      sides_have_no_more(policy, list, tree.span, left.span, right.span)
    }
  }
}

proof fn sides_have_no_more(policy: Policy, list: [Entry], span: Span, left: Span, right: Span) {
  require are_inside(span, left, right)
  claim policy.extra_between(list, left.start.value(), left.end.value())
      + policy.extra_between(list, right.start.value(), right.end.value())
    <= policy.extra_between(list, span.start.value(), span.end.value())

  // The span is the two sides, and the runs before, between and after them.
  policy.extra_splits(list, span.start.value(), left.start.value(), span.end.value())
  policy.extra_splits(list, left.start.value(), left.end.value(), span.end.value())
  policy.extra_splits(list, left.end.value(), right.start.value(), span.end.value())
  policy.extra_splits(list, right.start.value(), right.end.value(), span.end.value())
}

pub proof fn Table.is_unbeaten(self, tree: Tree, policy: Policy, limit: Int) {
  require @is_for(tree) and @has(min(limit, tree.most)) and tree.is_for(policy)
  claim policy.needs_at_least(@at(min(limit, tree.most)), limit)

  start = tree.span.start.value()
  end = tree.span.end.value()
  prove every other: Candidate {
    if policy.is_kept_by(other.entries) and other.entries.size <= limit {
      @at(min(limit, tree.most)) <= policy.extra_under(other.entries)
    }
  } by {
    @is_unbeaten_in_span(tree, policy, other.entries, min(limit, tree.most))
    policy.extra_splits(other.entries, 0, start, 1 << 129)
    policy.extra_splits(other.entries, start, end, 1 << 129)
  }
}
