// How many entries a list may have.
//
// Where a limit is chosen by an optional family, none stands for the whole list.
import ./policy { Candidate, Entry, Policy }
import ./prefixes { Family }

pub data Limits { total: Size, v4: Size? = none, v6: Size? = none }

pub fn Limits.on(self, family: Family?) -> Size? {
  claim result == if family is none { some(@total) } else if family == :v4 { @v4 } else { @v6 }

  match family {
    some(:v4) => @v4
    some(:v6) => @v6
    none => @total
  }
}

pub spec fn count_in(entries: [Entry], family: Family?) -> Int {
  if family is none { entries.size } else { entries.count(entry => family == entry.prefix.family) }
}

// If a family is `raised`, the total and any limit of that family's are one higher.
pub spec fn Limits.are_met_by(self, entries: [Entry], raised: Family?) -> Bool {
  entries.size <= @total + (if raised is none { 0 } else { 1 })
    and (if @v4 is some(limit) {
      count_in(entries, :v4) <= limit + (if raised == :v4 { 1 } else { 0 })
    })
    and (if @v6 is some(limit) {
      count_in(entries, :v6) <= limit + (if raised == :v6 { 1 } else { 0 })
    })
}

// No list within the limits obeys the policy with fewer extra addresses than this.
pub spec fn Limits.need_at_least(self, policy: Policy, extra: Int, raised: Family?) -> Bool {
  every other: Candidate {
    if policy.is_obeyed_by(other.entries) and @are_met_by(other.entries, raised) {
      extra <= policy.extra_under(other.entries)
    }
  }
}

// Some list within the limits obeys the policy with just this many extra addresses.
pub spec fn Limits.can_reach(self, policy: Policy, extra: Int, raised: Family?) -> Bool {
  any other: Candidate {
    policy.is_obeyed_by(other.entries)
      and @are_met_by(other.entries, raised)
      and extra == policy.extra_under(other.entries)
  }
}
