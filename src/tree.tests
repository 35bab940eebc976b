import ./helpers { policy_of }

// Writes a node as its prefix and extra addresses, or as x if it can't be an entry.
fn outline(tree: Tree) -> Text {
  merged = if tree.merged is some(entry) { "{entry.prefix}+{entry.extra.digits()}" } else { "x" }
  match tree.parts {
    :halves(both) => "{merged}({outline(both.left)} {outline(both.right)})"
    :tiles(tiling) => "{merged}({tiling.prefix} in {tiling.size().digits()})"
    :indivisible | :nothing_needed => merged
  }
}

fn sizes(tree: Tree) -> Text { "{tree.fewest.digits()} to {tree.most.digits()}" }

fn tree_of(wanted: Str, forbidden: Str = "", family: Family = :v4) -> Tree {
  Tree.of(policy_of(wanted, forbidden), family)
}

test "ranges that fill a prefix are one leaf" {
  expect outline(tree_of("10.0.0.128/25 10.0.0.0/25 10.0.0.7")) == "10.0.0.0/24+0"
}

test "a fork is the smallest prefix that holds both sides" {
  tree = tree_of("10.0.0.1-10.0.0.3 10.0.0.200")
  expect outline(tree)
    == "10.0.0.0/24+252(10.0.0.0/30+1(10.0.0.1/32+0 10.0.0.2/31+0) 10.0.0.200/32+0)"
  expect sizes(tree) == "1 to 3"
}

test "a forbidden address rules out the prefixes above it" {
  tree = tree_of("10.0.0.1-10.0.0.3 10.0.0.200", "10.0.0.100")
  expect outline(tree) == "x(10.0.0.0/30+1(10.0.0.1/32+0 10.0.0.2/31+0) 10.0.0.200/32+0)"
  expect sizes(tree) == "2 to 3"
}

test "the families are never merged" {
  expect outline(tree_of("::/0 0.0.0.0/0")) == "0.0.0.0/0+0"
  expect outline(tree_of("::/0 0.0.0.0/0", family: :v6)) == "::/0+0"
  expect outline(tree_of("::1", family: :v6)) == "::1/128+0"
}

test "a family needs no entries if nothing in it is wanted" {
  tree = tree_of(each("", "::1"), "10.0.0.1")
  expect outline(tree) == "x" and sizes(tree) == "0 to 0"
}

test "a prefix is widened or cut up to an allowed length" {
  tree = Tree.of(policy_of("10.0.0.0/15 10.4.0.0/24 10.4.2.7 10.4.2.9", "", "8,16-24"), :v4)
  expect outline(tree)
    == "10.0.0.0/8+16645886(x(10.0.0.0/15 in 2) 10.4.0.0/22+766(10.4.0.0/24+0 10.4.2.0/24+254))"
  expect sizes(tree) == "1 to 4"
}

test "a kept prefix is a leaf, with no merger above it" {
  (wanted, keep, expected) = each(
    ("10.0.0.0/22", "10.0.3.0/24", "x(10.0.0.0/23+0 x(10.0.2.0/24+0 10.0.3.0/24+0))"),
    ("10.0.0.1 10.0.0.9", "10.0.0.0/24", "10.0.0.0/24+254"),
    (
      "10.0.0.0 10.0.0.3",
      "9.9.9.8/30",
      "x(9.9.9.8/30+4 10.0.0.0/30+2(10.0.0.0/32+0 10.0.0.3/32+0))",
    ),
    ("", "10.0.0.0 10.0.0.1", "x(10.0.0.0/32+1 10.0.0.1/32+1)"),
  )
  expect outline(Tree.of(policy_of(wanted, keep: keep), :v4)) == expected
}

test "what's wanted around a kept prefix is cut up to an allowed length" {
  tree = Tree.of(policy_of("10.0.0.0/22", "", "16,24", "10.0.3.0/24"), :v4)
  expect outline(tree) == "x(x(10.0.0.0/23 in 2) x(10.0.2.0/24+0 10.0.3.0/24+0))"
  expect sizes(tree) == "4 to 4"
}
