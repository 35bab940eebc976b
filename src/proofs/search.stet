// Why no list does better than a table says.
part of search

pub proof fn Table.is_unbeaten_in_span(self, tree: Tree, policy: Policy, list: [Entry]) {
  require @is_for(tree) and tree.fits(policy) and policy.is_kept_by(list)
  require spent_on(list, tree.span) <= @high
  claim is_matched(
    @steps,
    max(spent_on(list, tree.span), @low),
    policy.extra_between(list, tree.span.start.value(), tree.span.end.value()),
    spent_on(list, tree.span),
  )

  tree.needs_fewest(policy, list)
  if tree.children is [left, right] {
    tree.is_merged_or_split(policy, list)
    if tree.merged is some(entry) and has_one_over(list, tree.span) {
      policy.extra_when_covered(list, entry)
    } else {
      left.needs_fewest(policy, list)
      right.needs_fewest(policy, list)
      @children[0].is_unbeaten_in_span(left, policy, list)
      @children[1].is_unbeaten_in_span(right, policy, list)
      sides_have_no_more(policy, list, tree.span, left.span, right.span)
    }
  }
}

proof fn sides_have_no_more(policy: Policy, list: [Entry], span: Span, left: Span, right: Span) {
  require are_inside(span, left, right)
  claim policy.extra_between(list, left.start.value(), left.end.value())
      + policy.extra_between(list, right.start.value(), right.end.value())
    <= policy.extra_between(list, span.start.value(), span.end.value())

  // The span is the two sides, and the runs before, between and after them.
  policy.extra_splits(list, span.start.value(), left.start.value(), span.end.value())
  policy.extra_splits(list, left.start.value(), left.end.value(), span.end.value())
  policy.extra_splits(list, left.end.value(), right.start.value(), span.end.value())
  policy.extra_splits(list, right.start.value(), right.end.value(), span.end.value())
}
