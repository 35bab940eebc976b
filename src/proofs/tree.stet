// Why a tree's `fewest` is the smallest limit that works.
part of tree

pub proof fn Tree.needs_fewest(self, policy: Policy, list: [Entry]) {
  require @fits(policy) and policy.is_kept_by(list) and stays_within(list, @region)
  claim spent_on(list, @region) >= @fewest.value()
}
