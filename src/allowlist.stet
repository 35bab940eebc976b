// Squeezes what's wanted into a limited number of entries.
import ./limits { Bonus, Limits, count_in, no_bonus }
import ./policy {
  Candidate, Entry, Policy, are_in_order, covers, spent_on, stays_within, total_extra,
}
import ./prefixes { Family, Prefix }
import ./scores { Score, Split, are_steps }
import ./search { Table }
import ./tree { Tree }
import ./wide { Wide }

part proofs/allowlist

pub data Allowlist {
  entries: List<Entry>,
  extra: Wide,   // the addresses that it covers and that aren't wanted
  saving: Wide,  // how many fewer there would be with one more entry, in the family that gains most
}

// A limit that's too small. It's the whole list's if it has no family.
pub data Shortfall { family: Family?, limit: Size, smallest: Wide }
pub data LimitsTooSmall { shortfalls: List<Shortfall> }

// The entries meet this limit as it was given, or have just the number that it's to be raised to.
spec fn is_met_once_raised(
  limits: Limits,
  family: Family?,
  shortfalls: [Shortfall],
  entries: [Entry],
) -> Bool {
  count = count_in(entries, family)
  (if limits.on(family) is some(limit) { count <= limit }) or any shortfall in shortfalls {
    shortfall.family == family and shortfall.smallest.value() == count
  }
}

spec fn stands_alone(prefix: Prefix, entries: [Entry]) -> Bool {
  any at in 0..entries.size {
    entries[at].prefix == prefix and every other in 0..entries.size {
      if other != at { not entries[other].prefix.meets(prefix) }
    }
  }
}

pub fn squeeze(policy: Policy, limits: Limits) -> Allowlist {
  // Every wanted address is covered and no forbidden one is, by allowed lengths and within every
  // limit.
  claim if succeeds {
    policy.is_obeyed_by(result.entries) and limits.are_met_by(result.entries, no_bonus())
  }

  // The counts are exact, and no address is under two entries.
  claim if succeeds {
    every entry in result.entries { policy.allows(entry) }
  }

  claim if succeeds { are_in_order(result.entries) }
  claim if succeeds { result.extra.value() == policy.extra_under(result.entries) }

  // Each kept prefix is an entry, and no other entry overlaps it, not even a second copy.
  claim if succeeds {
    every prefix in policy.kept.prefixes { stands_alone(prefix, result.entries) }
  }

  // No list does better.
  claim if succeeds {
    limits.need_at_least(policy, result.extra.value(), no_bonus())
  }

  // Nor does a shorter list do as well.
  claim if succeeds {
    every other: Candidate {
      if policy.is_obeyed_by(other.entries)
          and limits.are_met_by(other.entries, no_bonus())
          and other.entries.size < result.entries.size {
        policy.extra_under(other.entries) > result.extra.value()
      }
    }
  }

  // One more entry can save just what it says in one family, and no more in either.
  claim if succeeds {
    extra = result.extra.value() - result.saving.value()
    (for_v4, for_v6) = (Bonus { v4: 1, v6: 0 }, Bonus { v4: 0, v6: 1 })
    (limits.can_reach(policy, extra, for_v4) or limits.can_reach(policy, extra, for_v6))
      and limits.need_at_least(policy, extra, for_v4)
      and limits.need_at_least(policy, extra, for_v6)
  }

  // A refusal names limits that were given, each with a larger number that no list can go below.
  claim if fails LimitsTooSmall { shortfalls } {
    shortfalls.size > 0 and every shortfall in shortfalls {
      limits.on(shortfall.family) == shortfall.limit
        and shortfall.limit < shortfall.smallest.value()
        and every other: Candidate {
          if policy.is_obeyed_by(other.entries) {
            count_in(other.entries, shortfall.family) >= shortfall.smallest.value()
          }
        }
    }
  }

  // Raising just those limits to their numbers gives a list.
  claim if fails LimitsTooSmall { shortfalls } {
    any other: Candidate {
      policy.is_obeyed_by(other.entries)
        and is_met_once_raised(limits, :v4, shortfalls, other.entries)
        and is_met_once_raised(limits, :v6, shortfalls, other.entries)
        and is_met_once_raised(limits, none, shortfalls, other.entries)
    }
  }

  v4 = Tree.of(policy, :v4)
  v6 = Tree.of(policy, :v6)
  shortfalls = find_shortfalls(limits, v4.fewest, v6.fewest)
  if not shortfalls.is_empty() {
    proof shortfalls_are_exact(policy, limits, v4, v6, shortfalls)
    fail LimitsTooSmall { shortfalls }
  }

  v4_table = family_table(v4, v6, limits.v4, limits.total)
  v6_table = family_table(v6, v4, limits.v6, limits.total)
  best = share(v4_table, v6_table, limits, Bonus { v4: 0, v6: 0 })
  with_v4 = share(v4_table, v6_table, limits, Bonus { v4: 1, v6: 0 })
  with_v6 = share(v4_table, v6_table, limits, Bonus { v4: 0, v6: 1 })
  spec solved = Solved { policy, limits, v4, v6, v4_table, v6_table }
  proof solved.share_is_best(best, no_bonus())
  proof solved.share_is_best(with_v4, Bonus { v4: 1, v6: 0 })
  proof solved.share_is_best(with_v6, Bonus { v4: 0, v6: 1 })

  v4_entries = search.choose(v4, v4_table, best.left)
  v6_entries = search.choose(v6, v6_table, best.right)
  proof families_join(policy, v4_entries, v6_entries)
  proof kept_entries_stand_alone(policy, v4_entries + v6_entries)

  extra = best.total.extra
  saving = extra.minus(min(with_v4.total.extra, with_v6.total.extra))
  Allowlist { entries: v4_entries + v6_entries, extra, saving }
}

fn find_shortfalls(limits: Limits, v4_fewest: Wide, v6_fewest: Wide) -> List<Shortfall> {
  claim are_shortfalls(result, limits, v4_fewest.value(), v6_fewest.value())

  shortfall_of(limits, :v4, v4_fewest)
    + shortfall_of(limits, :v6, v6_fewest)
    + shortfall_of(limits, none, v4_fewest.plus(v6_fewest))
}

fn shortfall_of(limits: Limits, family: Family?, smallest: Wide) -> List<Shortfall> {
  limit = limits.on(family) else return []
  if wide.of(limit) < smallest { [Shortfall { family, limit, smallest }] } else { [] }
}

// Makes the table for each budget that a family could be left with, and for one entry more.
fn family_table(tree: Tree, other: Tree, own_limit: Size?, total: Size) -> Table {
  claim is_family_table(result, tree, other, own_limit, total)

  limit = own_limit else total
  low = min(limit, total - other.most.at_most(total))
  high = min(limit, total - other.fewest.at_most(total))
  Table.of(tree, low, high + 1)
}

// Shares the entries between the families.
fn share(v4: Table, v6: Table, limits: Limits, bonus: Bonus) -> Split {
  proved require are_steps(v4.steps) and are_steps(v6.steps)
  claim is_best_share(result, v4.steps, v6.steps, limits, bonus)

  scores.best_split(
    steps_within(v4.steps, limits.v4.map(limit => limit + bonus.v4)),
    steps_within(v6.steps, limits.v6.map(limit => limit + bonus.v6)),
    limits.total + bonus.v4 + bonus.v6,
  ) else panic("the limits are large enough")
}

fn steps_within(steps: [Score], budget: Int?) -> [Score] {
  proved require are_steps(steps)
  claim are_steps(result)
  claim every step in result { steps.has(step) and is_within(step.size, budget) }
  claim every step in steps {
    if is_within(step.size, budget) { result.has(step) }
  }

  most = budget else return steps
  steps[..scores.count_within(steps, most)]
}
