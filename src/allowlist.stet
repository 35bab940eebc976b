// Squeezes what's wanted into a limited number of entries.
import ./policy { Policy }
import ./search { Table }
import ./tree { Entry, Tree }
import ./wide { Wide }

pub data Allowlist {
  entries: List<Entry>,
  extra: Wide,   // the addresses that it covers and that aren't wanted
  saving: Wide,  // how many fewer there would be if the limit were one higher
}

pub data LimitTooSmall { smallest: Size }

pub fn squeeze(policy: Policy, limit: Size) -> Allowlist {
  tree = Tree.of(policy) else return Allowlist { entries: [], extra: wide.zero, saving: wide.zero }
  if limit < tree.fewest { fail LimitTooSmall { smallest: tree.fewest } }

  budget = min(limit, tree.most)
  next_budget = min(limit + 1, tree.most)
  table = Table.of(tree, budget, next_budget)
  extra = table.cost(budget)
  Allowlist {
    entries: search.choose(tree, table, budget),
    extra,
    saving: extra.minus(table.cost(next_budget)),
  }
}
