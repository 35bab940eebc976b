// Squeezes what's wanted into a limited number of entries.
import ./policy { Candidate, Entry, Policy, are_in_order }
import ./scores
import ./search { Table }
import ./tree { Tree }
import ./wide { Wide }

pub data Allowlist {
  entries: List<Entry>,
  extra: Wide,   // the addresses that it covers and that aren't wanted
  saving: Wide,  // how many fewer there would be if the limit were one higher
}

pub data LimitTooSmall { smallest: Size }

pub fn squeeze(policy: Policy, limit: Size) -> Allowlist {
  // Every wanted address is covered and no forbidden one is, within the limit.
  claim if succeeds {
    policy.is_kept_by(result.entries) and result.entries.size <= limit
  }

  // The counts are exact, and no address is under two entries.
  claim if succeeds {
    every entry in result.entries { policy.allows(entry) }
  }

  claim if succeeds { are_in_order(result.entries) }
  claim if succeeds { result.extra.value() == policy.extra_under(result.entries) }

  // No list does better.
  claim if succeeds { policy.needs_at_least(result.extra.value(), limit) }

  // Nor does a shorter list do as well.
  claim if succeeds {
    policy.needs_at_least(result.extra.value() + 1, result.entries.size - 1)
  }

  // One more entry can save just what it says, and no more.
  claim if succeeds {
    policy.can_reach(result.extra.value() - result.saving.value(), limit + 1)
      and policy.needs_at_least(result.extra.value() - result.saving.value(), limit + 1)
  }

  // A refusal gives the smallest limit that works, which is above the one that was asked for.
  claim if fails LimitTooSmall { smallest } {
    limit < smallest
      and (any other: Candidate {
        policy.is_kept_by(other.entries) and other.entries.size == smallest
      })
      and (every other: Candidate {
        if policy.is_kept_by(other.entries) { other.entries.size >= smallest }
      })
  }

  tree = Tree.of(policy) else return Allowlist { entries: [], extra: wide.zero, saving: wide.zero }

  if limit < tree.fewest {
    proof tree.fewest_is_smallest(policy)
    fail LimitTooSmall { smallest: tree.fewest }
  }

  table = Table.of(tree, limit, limit + 1)
  proof table.is_unbeaten(tree, policy, limit)
  proof table.is_unbeaten(tree, policy, limit + 1)  // So no larger saving is possible.

  best = scores.best(table.steps, limit) else panic("the limit is large enough")
  entries = search.choose(tree, table, best)
  proof policy.extras_add_up(entries, 1 << 129)

  // The list for one more entry shows that the saving can be had.
  next = scores.best(table.steps, limit + 1) else panic("the limit is large enough")
  next_entries = search.choose(tree, table, next)
  proof policy.extras_add_up(next_entries, 1 << 129)
  proof policy.allowed_cover_is_kept(next_entries)

  Allowlist { entries, extra: best.extra, saving: best.extra.minus(next.extra) }
}
