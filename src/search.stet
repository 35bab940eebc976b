// Shares a budget of entries among a tree's branches, so that they let in the fewest extra
// addresses.
//
// Taking the best merger at each step wouldn't do, since one more entry may save nothing where two
// would save a lot. So each node gets a table of its best scores, made from its children's. For n
// leaves and a budget of k, that takes about n * min(k, n - k) sums if any length is allowed.
import ./policy { Entry, Policy, spent_on, stays_within, total_extra }
import ./scores { Score, are_steps, is_a_sum, is_matched, matches_sums }
import ./tree { Tree }
import ./wide

part proofs/search

pub type Table {
  pub readonly low: ProofOnly<Int>,
  pub readonly high: ProofOnly<Int>,
  pub readonly steps: List<Score>,
  children: List<Table>,
}

// The table has the best score for each budget from `low` to `high`, and each score can be had.
pub spec fn Table.is_for(self, tree: Tree) -> Bool {
  most = tree.most.value()
  @low <= @high
    and are_steps(@steps)
    and (every step in @steps { tree.fewest.value() <= step.size <= most })
    and (if tree.merged is some(entry) { is_matched(@steps, 1, entry.extra.value(), 1) })
    and match tree.parts {
      :halves(both) => @children.size == 2
        and @children[0].is_for(both.left)
        and @children[1].is_for(both.right)
        and @children[0].is_wide_enough(both.right, @low, @high)
        and @children[1].is_wide_enough(both.left, @low, @high)
        and matches_sums(@steps, @children[0].steps, @children[1].steps, @low, @high)
        and every step in @steps {
          is_merged(tree, step) or is_a_sum(step, @children[0].steps, @children[1].steps)
        }
      :indivisible => every step in @steps { is_merged(tree, step) }
      :tiles(_) | :nothing_needed => (if most <= @high { is_matched(@steps, most, 0, most) })
        and every step in @steps {
          is_merged(tree, step) or step.size == most and step.extra.value() == 0
        }
    }
}

// The child's table has every budget that its sibling could leave to it.
spec fn Table.is_wide_enough(self, sibling: Tree, low: Int, high: Int) -> Bool {
  @low <= max(low - sibling.most.value(), 0) and @high >= high - sibling.fewest.value()
}

spec fn is_merged(tree: Tree, score: Score) -> Bool {
  tree.merged is some(entry) and score.size == 1 and score.extra == entry.extra
}

// Makes the table for the budgets from `low` to `high`.
pub fn Table.of(tree: Tree, low: Int, high: Int) -> Table {
  require 0 <= low <= high
  claim result.is_for(tree) and result.low == low and result.high == high

  var steps = List<Score>(), children = List<Table>()
  match tree.parts {
    :halves(both) => {
      children = [
        child_table(both.left, both.right, low, high),
        child_table(both.right, both.left, low, high),
      ]
      steps = scores.sums(children[0].steps, children[1].steps, low, high)
    }
    :indivisible => {}
    :tiles(_) | :nothing_needed => if tree.most <= wide.of(high) {
      steps = [Score { extra: wide.zero, size: tree.most.at_most(high) }]
    }
  }

  if tree.merged is some(entry) {
    scores.put_first(edit steps, Score { extra: entry.extra, size: 1 })
  }

  Table { low: proof_only(low), high: proof_only(high), steps, children }
}

// A child only needs the budgets that its sibling could leave to it.
fn child_table(child: Tree, sibling: Tree, low: Int, high: Int) -> Table {
  require 0 <= low <= high
  claim result.is_for(child) and result.is_wide_enough(sibling, low, high)

  Table.of(child, low - sibling.most.at_most(low), high - sibling.fewest.at_most(high))
}

// Returns the entries that have this score, which is one of the table's, in order of address.
pub fn choose(tree: Tree, table: Table, score: Score) -> List<Entry> {
  proved require table.is_for(tree) and table.steps.has(score)
  claim result.size == score.size and total_extra(result) == score.extra.value()
  claim every policy: Policy {
    if tree.fits(policy) { policy.is_cover(result, tree.region) }
  }

  prove every policy: Policy {
    if tree.fits(policy) { tree.is_covered_by_its_choices(policy) }
  } by {
    tree.choices_cover(policy)
  }

  if score.size == 1 and tree.merged is some(entry) { return [entry] }

  match tree.parts {
    :halves(both) => {
      left = table.children[0]
      right = table.children[1]
      split = scores.split_of(score, left.steps, right.steps)
      lower = choose(both.left, left, split.left)
      upper = choose(both.right, right, split.right)

      lower + upper
    }
    :indivisible => panic("the only score is the merger's")
    :tiles(tiling) => tiling.entries()
    :nothing_needed => []
  }
}
