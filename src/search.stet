// Shares a budget of entries among a tree's branches, so that they let in the fewest extra
// addresses.
//
// Taking the best merger at each step wouldn't do, since one more entry may save nothing where two
// would save a lot. So each node gets a table of its best scores, made from its children's. For n
// leaves and a budget of k, that takes about n * min(k, n - k) steps.
import ./policy { Candidate, Entry, Policy, are_in_order, covers, total_extra }
import ./prefixes { Family }
import ./scores { Score, are_steps, is_a_sum, is_matched, matches_sums }
import ./spans { Address, Span }
import ./tree { Tree, are_inside, has_one_over, spent_on }
import ./wide

part proofs/search

const no_entries = Score { extra: wide.zero, size: 0 }

pub type Table {
  pub readonly low: ProofOnly<Int>,
  pub readonly high: ProofOnly<Int>,
  pub readonly steps: List<Score>,
  children: List<Table>,
}

// The table has the best score for each budget from `low` to `high`, and each score can be had.
pub spec fn Table.is_for(self, tree: Tree) -> Bool {
  are_steps(@steps)
    and (every step in @steps { tree.fewest <= step.size <= tree.most })
    and (if tree.merged is some(entry) { is_matched(@steps, 1, entry.extra.value(), 1) })
    and (if tree.fewest == 0 { is_matched(@steps, 0, 0, 0) })
    and @children.size == tree.children.size
    and if tree.children is [left, right] {
      @children[0].is_for(left)
        and @children[1].is_for(right)
        and @children[0].is_wide_enough(right, @low, @high)
        and @children[1].is_wide_enough(left, @low, @high)
        and matches_sums(@steps, @children[0].steps, @children[1].steps, @low, @high)
        and every step in @steps {
          is_merger(tree, step) or is_a_sum(step, @children[0].steps, @children[1].steps)
        }
    } else {
      every step in @steps { is_merger(tree, step) or step == no_entries }
    }
}

// The child's table has every budget that its sibling could leave to it.
spec fn Table.is_wide_enough(self, sibling: Tree, low: Int, high: Int) -> Bool {
  @low <= max(low - sibling.most, 0) and @high >= high - sibling.fewest
}

spec fn is_merger(tree: Tree, score: Score) -> Bool {
  tree.merged is some(entry) and score.size == 1 and score.extra == entry.extra
}

// Makes the table for the budgets from `low` to `high`.
pub fn Table.of(tree: Tree, low: Int, high: Int) -> Table {
  require 0 <= low, 0 <= high
  claim result.is_for(tree) and result.low == low and result.high == high

  var table = Table { low: proof_only(low), high: proof_only(high), steps: [], children: [] }
  if tree.children is [left, right] {
    table.children = [child_table(left, right, low, high), child_table(right, left, low, high)]
    table.steps = scores.sums(table.children[0].steps, table.children[1].steps, low, high)
  } else if tree.fewest == 0 {
    table.steps = [no_entries]
  }

  if tree.merged is some(entry) {
    scores.put_first(edit table.steps, Score { extra: entry.extra, size: 1 })
  }

  table
}

// A child only needs the budgets that its sibling could leave to it.
fn child_table(child: Tree, sibling: Tree, low: Int, high: Int) -> Table {
  claim result.is_for(child) and result.is_wide_enough(sibling, low, high)

  Table.of(child, max(low - sibling.most, 0), max(high - sibling.fewest, 0))
}

// The entries are allowed, and cover all that's wanted in the tree's span.
pub spec fn is_cover_of(entries: [Entry], tree: Tree, policy: Policy) -> Bool {
  (every entry in entries { policy.allows(entry) }) and every address: Address {
    if tree.span.has(address.number) and policy.wanted.has(address.number) {
      covers(entries, address.number)
    }
  }
}

// Returns the entries that have this score, which is one of the table's, in order of address.
pub fn choose(tree: Tree, table: Table, score: Score) -> List<Entry> {
  proved require table.is_for(tree) and table.steps.has(score)
  claim result.size == score.size and total_extra(result) == score.extra.value()
  claim are_in_order(result)
  claim every entry in result {
    tree.span.start.value() <= entry.prefix.start.value()
      and entry.prefix.end() <= tree.span.end.value()
  }

  claim every policy: Policy {
    if tree.fits(policy) { is_cover_of(result, tree, policy) }
  }

  if score.size == 0 { return [] }
  if score.size == 1 {
    return [tree.merged else panic("a single entry is a merger")]
  }

  split = scores.best_split(table.children[0].steps, table.children[1].steps, score.size)
    else panic("any other score is a sum of the children's")
  choose(tree.children[0], table.children[0], split.left)
    + choose(tree.children[1], table.children[1], split.right)
}
