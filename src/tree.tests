import ./helpers { policy_of }

// Writes a node as its prefix and extra addresses, or as x if it can't be an entry.
fn outline(tree: Tree) -> Text {
  node = if tree.merged is some(entry) { "{entry.prefix}+{entry.extra.digits()}" } else { "x" }
  if tree.children.is_empty() { return node }
  "{node}({tree.children.map(child => outline(child)).join(" ")})"
}

fn tree_of(wanted: Str, forbidden: Str = "", family: Family = :v4) -> Tree {
  Tree.of(policy_of(wanted, forbidden), family)
}

test "ranges that fill a prefix are one leaf" {
  expect outline(tree_of("10.0.0.128/25 10.0.0.0/25 10.0.0.7")) == "10.0.0.0/24+0"
}

test "a fork is the smallest prefix that holds both sides" {
  tree = tree_of("10.0.0.1-10.0.0.3 10.0.0.200")
  expect outline(tree)
    == "10.0.0.0/24+252(10.0.0.0/30+1(10.0.0.1/32+0 10.0.0.2/31+0) 10.0.0.200/32+0)"
  expect (tree.fewest, tree.most) == (1, 3)
}

test "a forbidden address rules out the prefixes above it" {
  tree = tree_of("10.0.0.1-10.0.0.3 10.0.0.200", "10.0.0.100")
  expect outline(tree) == "x(10.0.0.0/30+1(10.0.0.1/32+0 10.0.0.2/31+0) 10.0.0.200/32+0)"
  expect (tree.fewest, tree.most) == (2, 3)
}

test "the families are never merged" {
  expect outline(tree_of("::/0 0.0.0.0/0")) == "0.0.0.0/0+0"
  expect outline(tree_of("::/0 0.0.0.0/0", family: :v6)) == "::/0+0"
  expect outline(tree_of("::1", family: :v6)) == "::1/128+0"
}

test "a family needs no entries if nothing in it is wanted" {
  tree = tree_of(each("", "::1"), "10.0.0.1")
  expect (outline(tree), tree.fewest, tree.most) == ("x", 0, 0)
}
