// Why no list does better than a table says.
part of search

pub proof fn Table.is_unbeaten(self, tree: Tree, policy: Policy, list: [Entry]) {
  require @is_for(tree) and tree.fits(policy) and policy.is_kept_by(list)
  require stays_within(list, tree.region) and spent_on(list, tree.region) <= @high
  claim is_matched(
    @steps,
    max(spent_on(list, tree.region), @low),
    policy.extra_between(list, tree.region.start.value(), tree.region.end()),
    spent_on(list, tree.region),
  )
}
