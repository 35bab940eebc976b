// How many entries a list may have.
//
// Where a limit is chosen by an optional family, none stands for the whole list.
import ./policy { Candidate, Entry, Policy }
import ./prefixes { Family }

pub data Limits { total: Size, v4: Size? = none, v6: Size? = none }

pub fn Limits.on(self, family: Family?) -> Size? {
  claim result == if family is none { some(@total) } else if family == :v4 { @v4 } else { @v6 }

  match family {
    some(:v4) => @v4
    some(:v6) => @v6
    none => @total
  }
}

pub spec fn count_in(entries: [Entry], family: Family?) -> Int {
  if family is none { entries.size } else { entries.count(entry => family == entry.prefix.family) }
}

// At most one more entry, for one family. It's allowed on top of the total, and on top of any
// limit that the family has.
pub data Bonus { v4: Size, v6: Size } where v4 + v6 <= 1

// This is for claims. The code writes out its own, or one slip would change both.
pub spec fn no_bonus() -> Bonus { Bonus { v4: 0, v6: 0 } }

pub spec fn Limits.are_met_by(self, entries: [Entry], bonus: Bonus) -> Bool {
  entries.size <= @total + bonus.v4 + bonus.v6
    and (if @v4 is some(limit) { count_in(entries, :v4) <= limit + bonus.v4 })
    and (if @v6 is some(limit) { count_in(entries, :v6) <= limit + bonus.v6 })
}

// No list within the limits obeys the policy with fewer extra addresses than this.
pub spec fn Limits.need_at_least(self, policy: Policy, extra: Int, bonus: Bonus) -> Bool {
  every other: Candidate {
    if policy.is_obeyed_by(other.entries) and @are_met_by(other.entries, bonus) {
      extra <= policy.extra_under(other.entries)
    }
  }
}

// Some list within the limits obeys the policy with just this many extra addresses.
pub spec fn Limits.can_reach(self, policy: Policy, extra: Int, bonus: Bonus) -> Bool {
  any other: Candidate {
    policy.is_obeyed_by(other.entries)
      and @are_met_by(other.entries, bonus)
      and extra == policy.extra_under(other.entries)
  }
}
