// Shares a budget of entries among a tree's branches, so that they let in the fewest extra
// addresses.
//
// Taking the best merger at each step wouldn't do, since one more entry may save nothing where two
// would save a lot. So each node gets a table of its least cost for each budget, made from its
// children's. For n leaves and a budget of k, that takes about n * min(k, n - k) steps.
import ./policy { Candidate, Entry, Policy, are_in_order, covers, total_extra }
import ./spans { Address, Span }
import ./tree { Tree, are_inside, has_one_over, spent_on }
import ./wide { Wide }

part proofs/search

// `costs[i]` is the fewest extra addresses that `low + i` entries can leave.
pub type Table { low: Size, costs: List<Wide>, children: List<Table> }

fn Table.high(self) -> Int { @low + @costs.size - 1 }

fn Table.cost(self, budget: Int) -> Wide { @costs[budget - @low] }

pub spec fn Table.has(self, budget: Int) -> Bool { @low <= budget < @low + @costs.size }

pub spec fn Table.at(self, budget: Int) -> Int {
  if @has(budget) { @costs[budget - @low].value() } else { 0 }
}

// No split of the budget costs less than `cost`.
spec fn is_below_splits(left: Table, right: Table, budget: Int, cost: Int) -> Bool {
  every share in left.low..left.low + left.costs.size {
    if right.has(budget - share) { cost <= left.at(share) + right.at(budget - share) }
  }
}

spec fn is_a_split(left: Table, right: Table, budget: Int, cost: Int) -> Bool {
  any share in left.low..left.low + left.costs.size {
    right.has(budget - share) and cost == left.at(share) + right.at(budget - share)
  }
}

// `cost` is the least of the merger's and the splits'.
spec fn is_least(merged: Entry?, left: Table, right: Table, budget: Int, cost: Int) -> Bool {
  is_below_splits(left, right, budget, cost)
    and (if merged is some(entry) { cost <= entry.extra.value() })
    and ((merged is some(entry) and cost == entry.extra.value())
      or is_a_split(left, right, budget, cost))
}

// The child's table has every budget that its sibling could leave to it.
spec fn Table.is_wide_enough(self, child: Tree, sibling: Tree, low: Int, high: Int) -> Bool {
  @low <= max(low - sibling.most, child.fewest)
    and @low + @costs.size > min(high - sibling.fewest, child.most)
}

pub spec fn Table.is_for(self, tree: Tree) -> Bool {
  high = @low + @costs.size - 1
  tree.fewest <= @low <= high <= tree.most
    and @children.size == tree.children.size
    and if tree.children is [left, right] {
      @children[0].is_for(left)
        and @children[1].is_for(right)
        and @children[0].is_wide_enough(left, right, @low, high)
        and @children[1].is_wide_enough(right, left, @low, high)
        and every budget in @low..high + 1 {
          is_least(tree.merged, @children[0], @children[1], budget, @at(budget))
        }
    } else {
      @at(1) == 0
    }
}

// Makes the table for the budgets from `low` to `high`.
pub fn Table.of(tree: Tree, low: Size, high: Size) -> Table {
  require tree.fewest <= low <= high <= tree.most
  claim result.is_for(tree) and result.has(low) and result.has(high)
  claim result.low == low and result.costs.size == high - low + 1

  [left, right] = tree.children else return Table { low, costs: [wide.zero], children: [] }
  left_table = child_table(left, right, low, high)
  right_table = child_table(right, left, low, high)

  var costs = List<Wide>()
  for budget in low..high + 1 {
    invariant costs.size == budget - low
    invariant every done in low..budget {
      is_least(tree.merged, left_table, right_table, done, costs[done - low].value())
    }

    costs.push(best_choice(tree.merged, left_table, right_table, budget).cost())
  }

  Table { low, costs, children: [left_table, right_table] }
}

// A child only needs the budgets that its sibling could leave to it.
fn child_table(child: Tree, sibling: Tree, low: Size, high: Size) -> Table {
  claim result.is_for(child) and result.is_wide_enough(child, sibling, low, high)

  child_low = max(low - sibling.most, child.fewest)
  child_high = min(max(high - sibling.fewest, child.fewest), child.most)
  Table.of(child, child_low, child_high)
}

// The left child gets `left_budget` entries, and the right child gets the rest.
data Split { left_budget: Int, cost: Wide }

spec fn Split.is_of(self, left: Table, right: Table, budget: Int) -> Bool {
  left.has(@left_budget)
    and right.has(budget - @left_budget)
    and @cost.value() == left.at(@left_budget) + right.at(budget - @left_budget)
}

type Choice = merge(Entry) | split(Split)

fn Choice.cost(self) -> Wide {
  match self {
    :merge(entry) => entry.extra
    :split(split) => split.cost
  }
}

// A merger wins a tie, so that no entry is spent on a split that saves nothing.
fn best_choice(merged: Entry?, left: Table, right: Table, budget: Int) -> Choice {
  claim is_least(merged, left, right, budget, result.cost().value())
  claim match result {
    :merge(entry) => merged == entry
    :split(split) => split.is_of(left, right, budget)
  }

  split = best_split(left, right, budget)
    else return :merge(merged else panic("a budget that's too small to split is for a merger"))

  if merged is some(entry) and entry.extra <= split.cost { :merge(entry) } else { :split(split) }
}

// Returns none if the budget is too small for both children.
fn best_split(left: Table, right: Table, budget: Int) -> Split? {
  claim match result {
    some(best) =>
      best.is_of(left, right, budget) and is_below_splits(left, right, budget, best.cost.value())
    none => every share in left.low..left.low + left.costs.size { not right.has(budget - share) }
  }

  first = max(left.low, budget - right.high())
  last = min(left.high(), budget - right.low)
  if first > last { return none }

  var best = Split { left_budget: first, cost: left.cost(first).plus(right.cost(budget - first)) }
  for left_budget in first + 1..last + 1 {
    cost = left.cost(left_budget).plus(right.cost(budget - left_budget))
    if cost < best.cost { best = Split { left_budget, cost } }
  }

  best
}

// The entries are allowed, and cover all that's wanted in the tree's span.
pub spec fn is_cover_of(entries: [Entry], tree: Tree, policy: Policy) -> Bool {
  (every entry in entries { policy.allows(entry) }) and every address: Address {
    if tree.span.has(address.number) and policy.wanted.has(address.number) {
      covers(entries, address.number)
    }
  }
}

// Returns the entries that have the table's cost for this budget, in order of address.
pub fn choose(tree: Tree, table: Table, budget: Int) -> List<Entry> {
  proved require table.is_for(tree) and table.has(budget)
  claim result.size <= budget and total_extra(result) == table.at(budget)
  claim are_in_order(result)
  claim every entry in result {
    tree.span.start.value() <= entry.prefix.start.value()
      and entry.prefix.end() <= tree.span.end.value()
  }

  claim every policy: Policy {
    if tree.fits(policy) { is_cover_of(result, tree, policy) }
  }

  [left, right] = tree.children else return [tree.merged else panic("a leaf is an entry")]
  prove is_least(tree.merged, table.children[0], table.children[1], budget, table.at(budget))
  match best_choice(tree.merged, table.children[0], table.children[1], budget) {
    :merge(entry) => [entry]
    :split(split) => {
      lower = choose(left, table.children[0], split.left_budget)
      upper = choose(right, table.children[1], budget - split.left_budget)

      lower + upper
    }
  }
}
