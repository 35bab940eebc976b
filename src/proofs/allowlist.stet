// Why the best lists of the two families make the best whole list.
part of allowlist

// No entry has addresses of both families.
proof fn families_are_separate(list: [Entry], family: Family) {
  claim stays_within(list, Prefix.whole(family))
  claim spent_on(list, Prefix.whole(family)) == count_in(list, family)
}

proof fn is_in_a_family(prefix: Prefix) {
  claim prefix.is_inside(Prefix.whole(:v4)) or prefix.is_inside(Prefix.whole(:v6))
}

proof fn families_add_up(list: [Entry]) {
  claim count_in(list, :v4) + count_in(list, :v6) == list.size
}

proof fn counts_join(v4: [Entry], v6: [Entry]) {
  require every entry in v4 { entry.prefix.family == :v4 }
  require every entry in v6 { entry.prefix.family == :v6 }
  claim count_in(v4 + v6, :v4) == v4.size and count_in(v4 + v6, :v6) == v6.size
}

// The list obeys the policy, with just these counts.
spec fn has_counts(list: [Entry], policy: Policy, extra: Int, v4_size: Int, v6_size: Int) -> Bool {
  policy.is_obeyed_by(list)
    and policy.extra_under(list) == extra
    and count_in(list, :v4) == v4_size
    and count_in(list, :v6) == v6_size
    and list.size == v4_size + v6_size
}

proof fn families_join(policy: Policy, v4: [Entry], v6: [Entry]) {
  require policy.is_cover(v4, Prefix.whole(:v4)) and policy.is_cover(v6, Prefix.whole(:v6))
  claim are_in_order(v4 + v6) and every entry in v4 + v6 { policy.allows(entry) }
  claim has_counts(v4 + v6, policy, total_extra(v4) + total_extra(v6), v4.size, v6.size)

  counts_join(v4, v6)

  prove every prefix in policy.kept.prefixes {
    prefix.is_inside(Prefix.whole(:v4)) or prefix.is_inside(Prefix.whole(:v6))
  } by {
    is_in_a_family(prefix)
  }

  policy.allowed_cover_obeys(v4 + v6)
  policy.extras_add_up(v4 + v6, 1 << 129)
}

proof fn kept_entries_stand_alone(policy: Policy, list: [Entry]) {
  require policy.is_obeyed_by(list) and are_in_order(list)
  claim every prefix in policy.kept.prefixes { stands_alone(prefix, list) } by {
    prove policy.kept.has(prefix.start.value())
    prove covers(list, prefix.start.value())
  }
}

proof fn joined_list_exists(
  policy: Policy,
  v4_extra: Int,
  v4_size: Int,
  v6_extra: Int,
  v6_size: Int,
) {
  require policy.has_cover(Prefix.whole(:v4), v4_extra, v4_size)
  require policy.has_cover(Prefix.whole(:v6), v6_extra, v6_size)
  claim has_list(policy, v4_extra + v6_extra, v4_size, v6_size)

  prove every a: Candidate {
    every b: Candidate {
      if policy.is_cover(a.entries, Prefix.whole(:v4))
          and policy.is_cover(b.entries, Prefix.whole(:v6)) {
        has_list(
          policy,
          total_extra(a.entries) + total_extra(b.entries),
          a.entries.size,
          b.entries.size,
        )
      }
    }
  } by {
    families_join(policy, a.entries, b.entries)
  }
}

spec fn has_list(policy: Policy, extra: Int, v4_size: Int, v6_size: Int) -> Bool {
  any other: Candidate { has_counts(other.entries, policy, extra, v4_size, v6_size) }
}

spec fn needed_for(family: Family?, v4_fewest: Int, v6_fewest: Int) -> Int {
  if family is none { v4_fewest + v6_fewest } else if family == :v4 { v4_fewest } else { v6_fewest }
}

spec fn is_met_or_listed(
  shortfalls: [Shortfall],
  limits: Limits,
  family: Family?,
  needed: Int,
) -> Bool {
  is_within(needed, limits.on(family)) or any shortfall in shortfalls { shortfall.family == family }
}

// These are just the limits that are below what the families need.
spec fn are_shortfalls(
  shortfalls: [Shortfall],
  limits: Limits,
  v4_fewest: Int,
  v6_fewest: Int,
) -> Bool {
  is_met_or_listed(shortfalls, limits, :v4, v4_fewest)
    and is_met_or_listed(shortfalls, limits, :v6, v6_fewest)
    and is_met_or_listed(shortfalls, limits, none, v4_fewest + v6_fewest)
    and every shortfall in shortfalls {
      limits.on(shortfall.family) == shortfall.limit
        and shortfall.limit < shortfall.smallest.value()
        and shortfall.smallest.value() == needed_for(shortfall.family, v4_fewest, v6_fewest)
    }
}

proof fn family_needs_fewest(policy: Policy, list: [Entry], tree: Tree, family: Family) {
  require tree.is_for(policy, family) and policy.is_obeyed_by(list)
  claim count_in(list, family) >= tree.fewest.value()

  families_are_separate(list, family)
  tree.needs_fewest(policy, list)
}

proof fn shortfalls_are_exact(
  policy: Policy,
  limits: Limits,
  v4: Tree,
  v6: Tree,
  shortfalls: [Shortfall],
) {
  require v4.is_for(policy, :v4) and v6.is_for(policy, :v6)
  require are_shortfalls(shortfalls, limits, v4.fewest.value(), v6.fewest.value())
  claim every shortfall in shortfalls {
    every other: Candidate {
      if policy.is_obeyed_by(other.entries) {
        count_in(other.entries, shortfall.family) >= shortfall.smallest.value()
      }
    }
  } by {
    family_needs_fewest(policy, other.entries, v4, :v4)
    family_needs_fewest(policy, other.entries, v6, :v6)
  }

  claim any other: Candidate {
    policy.is_obeyed_by(other.entries)
      and is_met_once_raised(limits, :v4, shortfalls, other.entries)
      and is_met_once_raised(limits, :v6, shortfalls, other.entries)
      and is_met_once_raised(limits, none, shortfalls, other.entries)
  }

  v4.fewest_is_enough(policy)
  v6.fewest_is_enough(policy)  // The list joins a cover of each family.
  joined_list_exists(
    policy,
    v4.coarsest_extra(),
    v4.fewest.value(),
    v6.coarsest_extra(),
    v6.fewest.value(),
  )
}

spec fn is_within(size: Int, limit: Int?) -> Bool {
  if limit is some(most) { size <= most } else { true }
}

spec fn are_within(v4_size: Int, v6_size: Int, limits: Limits, bonus: Bonus) -> Bool {
  is_within(v4_size - bonus.v4, limits.v4)
    and is_within(v6_size - bonus.v6, limits.v6)
    and v4_size + v6_size <= limits.total + bonus.v4 + bonus.v6
}

spec fn is_best_share(
  split: Split,
  v4: [Score],
  v6: [Score],
  limits: Limits,
  bonus: Bonus,
) -> Bool {
  split.is_of(v4, v6)
    and are_within(split.left.size, split.right.size, limits, bonus)
    and every a in v4 {
      every b in v6 {
        if are_within(a.size, b.size, limits, bonus) {
          split.total.is_as_good_as(a.extra.value() + b.extra.value(), a.size + b.size)
        }
      }
    }
}

spec fn is_family_table(
  table: Table,
  tree: Tree,
  other: Tree,
  own_limit: Size?,
  total: Int,
) -> Bool {
  table.is_for(tree)
    and is_within(table.low, own_limit)
    and table.low <= max(total - other.most.value(), 0)
    and (table.high > total - other.fewest.value() or not is_within(table.high, own_limit))
}

// All that `squeeze` has worked out by the time that it shares the entries.
spec data Solved {
  policy: Policy,
  limits: Limits,
  v4: Tree,
  v6: Tree,
  v4_table: Table,
  v6_table: Table,
}

spec fn Solved.gives(self, split: Split, bonus: Bonus) -> Bool {
  @v4.is_for(@policy, :v4)
    and @v6.is_for(@policy, :v6)
    and is_family_table(@v4_table, @v4, @v6, @limits.v4, @limits.total)
    and is_family_table(@v6_table, @v6, @v4, @limits.v6, @limits.total)
    and is_best_share(split, @v4_table.steps, @v6_table.steps, @limits, bonus)
}

proof fn Solved.share_is_unbeaten(self, split: Split, bonus: Bonus, list: [Entry]) {
  require @gives(split, bonus) and @policy.is_obeyed_by(list) and @limits.are_met_by(list, bonus)
  claim split.total.is_as_good_as(@policy.extra_under(list), list.size)

  families_add_up(list)
  families_are_separate(list, :v4)
  families_are_separate(list, :v6)
  @v4.needs_fewest(@policy, list)
  @v6.needs_fewest(@policy, list)
  @v4_table.is_unbeaten(@v4, @policy, list)
  @v6_table.is_unbeaten(@v6, @policy, list)
  @policy.sides_have_no_more(list, 0, 1 << 129, @v4.region, @v6.region)
  prove every a in @v4_table.steps { a.size <= @v4.most.value() }
  prove every b in @v6_table.steps { b.size <= @v6.most.value() }
}

proof fn Solved.share_is_best(self, split: Split, bonus: Bonus) {
  require @gives(split, bonus)
  claim every other: Candidate {
    if @policy.is_obeyed_by(other.entries) and @limits.are_met_by(other.entries, bonus) {
      split.total.is_as_good_as(@policy.extra_under(other.entries), other.entries.size)
    }
  } by {
    @share_is_unbeaten(split, bonus, other.entries)
  }

  claim @limits.can_reach(@policy, split.total.extra.value(), bonus)

  @v4_table.can_be_had(@v4, @policy, split.left)
  @v6_table.can_be_had(@v6, @policy, split.right)  // The list joins a cover of each family.
  joined_list_exists(
    @policy,
    split.left.extra.value(),
    split.left.size,
    split.right.extra.value(),
    split.right.size,
  )
}
