// Shares a budget of entries among a tree's branches, so that they let in the fewest extra
// addresses.
//
// Taking the best merger at each step wouldn't do, since one more entry may save nothing where two
// would save a lot. So each node gets a table of its least cost for each budget, made from its
// children's. For n leaves and a budget of k, that takes about n * min(k, n - k) steps.
import ./policy { Entry }
import ./tree { Tree }
import ./wide { Wide }

// `costs[i]` is the fewest extra addresses that `low + i` entries can leave.
pub type Table { low: Size, costs: List<Wide>, children: List<Table> }

fn Table.high(self) -> Int { @low + @costs.size - 1 }

pub fn Table.cost(self, budget: Int) -> Wide { @costs[budget - @low] }

// Makes the table for the budgets from `low` to `high`.
pub fn Table.of(tree: Tree, low: Size, high: Size) -> Table {
  require tree.fewest <= low <= high <= tree.most

  [left, right] = tree.children else return Table { low, costs: [wide.zero], children: [] }
  left_table = child_table(left, right, low, high)
  right_table = child_table(right, left, low, high)

  var costs = List<Wide>()
  for budget in low..high + 1 {
    costs.push(best_choice(tree.merged, left_table, right_table, budget).cost())
  }

  Table { low, costs, children: [left_table, right_table] }
}

// A child only needs the budgets that its sibling could leave to it.
fn child_table(child: Tree, sibling: Tree, low: Size, high: Size) -> Table {
  child_low = max(low - sibling.most, child.fewest)
  child_high = min(max(high - sibling.fewest, child.fewest), child.most)
  Table.of(child, child_low, child_high)
}

// The left child gets `left_budget` entries, and the right child gets the rest.
data Split { left_budget: Int, cost: Wide }
type Choice = merge(Entry) | split(Split)

fn Choice.cost(self) -> Wide {
  match self {
    :merge(entry) => entry.extra
    :split(split) => split.cost
  }
}

// A merger wins a tie, so that no entry is spent on a split that saves nothing.
fn best_choice(merged: Entry?, left: Table, right: Table, budget: Int) -> Choice {
  split = best_split(left, right, budget)
    else return :merge(merged else panic("a budget that's too small to split is for a merger"))

  if merged is some(entry) and entry.extra <= split.cost { :merge(entry) } else { :split(split) }
}

// Returns none if the budget is too small for both children.
fn best_split(left: Table, right: Table, budget: Int) -> Split? {
  first = max(left.low, budget - right.high())
  last = min(left.high(), budget - right.low)
  if first > last { return none }

  var best = Split { left_budget: first, cost: left.cost(first).plus(right.cost(budget - first)) }
  for left_budget in first + 1..last + 1 {
    cost = left.cost(left_budget).plus(right.cost(budget - left_budget))
    if cost < best.cost { best = Split { left_budget, cost } }
  }

  best
}

// Returns the entries that have the table's cost for this budget, in order of address.
pub fn choose(tree: Tree, table: Table, budget: Int) -> List<Entry> {
  [left, right] = tree.children else return [tree.merged else panic("a leaf is an entry")]
  match best_choice(tree.merged, table.children[0], table.children[1], budget) {
    :merge(entry) => [entry]
    :split(split) => choose(left, table.children[0], split.left_budget)
      + choose(right, table.children[1], budget - split.left_budget)
  }
}
