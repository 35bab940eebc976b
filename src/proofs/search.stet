// Why no list does better than a table says, and why each of its scores can be had.
part of search

pub proof fn Table.is_unbeaten(self, tree: Tree, policy: Policy, list: [Entry]) {
  require @is_for(tree) and tree.fits(policy) and policy.is_obeyed_by(list)
  require stays_within(list, tree.region) and spent_on(list, tree.region) <= @high
  claim is_matched(
    @steps,
    max(spent_on(list, tree.region), @low),
    policy.extra_in(list, tree.region),
    spent_on(list, tree.region),
  )

  if tree.parts is not :nothing_needed { tree.is_merged_or_split(policy, list) }
  if tree.parts is :halves(both) and not tree.is_no_better_than_merged(policy, list) {
    (left, right) = (both.left, both.right)
    left.needs_fewest(policy, list)
    right.needs_fewest(policy, list)
    @children[0].is_unbeaten(left, policy, list)
    @children[1].is_unbeaten(right, policy, list)
    policy.sides_have_no_more(
      list,
      tree.region.start.value(),
      tree.region.end(),
      left.region,
      right.region,
    )
    @matches_both_sides(
      tree,
      policy.extra_in(list, left.region),
      spent_on(list, left.region),
      policy.extra_in(list, right.region),
      spent_on(list, right.region),
    )
  }
}

proof fn Table.matches_both_sides(
  self,
  tree: Tree,
  left_extra: Int,
  left_size: Int,
  right_extra: Int,
  right_size: Int,
) {
  require @is_for(tree) and tree.parts is :halves(_) and @children.size == 2
  require left_size >= 0 and right_size >= 0 and left_size + right_size <= @high and @low <= @high
  require is_matched(@children[0].steps, max(left_size, @children[0].low), left_extra, left_size)
  require is_matched(@children[1].steps, max(right_size, @children[1].low), right_extra, right_size)
  claim is_matched(
    @steps,
    max(left_size + right_size, @low),
    left_extra + right_extra,
    left_size + right_size,
  )

  (left, right) = (@children[0], @children[1])
  if tree.parts is :halves(both)
      and left.steps.first_where(
        step => step.size <= max(left_size, left.low) and step.is_as_good_as(left_extra, left_size)
      ) is some(a)
      and right.steps.first_where(
        step => step.size <= max(right_size, right.low)
          and step.is_as_good_as(right_extra, right_size)
      ) is some(b) {
    // A step that's longer than the list's side leaves room for the most that its sibling can use.
    prove a.size <= both.left.most.value() and b.size <= both.right.most.value()
    prove a.size + b.size <= max(left_size + right_size, @low)  // So the pair is within budget.
    prove is_matched(
      @steps,
      max(a.size + b.size, @low),
      a.extra.value() + b.extra.value(),
      a.size + b.size,
    )
  }
}

pub proof fn Table.can_be_had(self, tree: Tree, policy: Policy, score: Score) {
  require @is_for(tree) and tree.fits(policy) and @steps.has(score)
  claim policy.has_cover(tree.region, score.extra.value(), score.size)

  tree.choices_exist(policy)
  if tree.parts is :halves(both) {
    tree.choices_cover(policy)
    prove every a in @children[0].steps {
      every b in @children[1].steps {
        policy.has_cover(tree.region, a.extra.value() + b.extra.value(), a.size + b.size)
      }
    } by {
      @children[0].can_be_had(both.left, policy, a)
      @children[1].can_be_had(both.right, policy, b)
      policy.covers_add_up(
        tree.region,
        both.left.region,
        a.extra.value(),
        a.size,
        both.right.region,
        b.extra.value(),
        b.size,
      )
    }
  }
}
