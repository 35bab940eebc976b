// How good a list of entries is, and how good it can be for each budget.
//
// Only the steps are stored, which are the sizes at which a list gets better. They may be far
// apart.
import ./wide { Wide }

// The fields are in this order so that `<` prefers fewer extra addresses, and then fewer entries.
pub data Score { extra: Wide, size: Int }

pub Score is Ordered

pub spec fn Score.is_as_good_as(self, extra: Int, size: Int) -> Bool {
  @extra.value() < extra or @extra.value() == extra and @size <= size
}

// Each score has more entries than the ones before it, and fewer extra addresses.
pub spec fn are_steps(steps: [Score]) -> Bool {
  every j in 0..steps.size {
    every i in 0..j {
      steps[i].size < steps[j].size and steps[i].extra.value() > steps[j].extra.value()
    }
  }
}

// Some step within the budget is as good as a list with these counts.
pub spec fn is_matched(steps: [Score], budget: Int, extra: Int, size: Int) -> Bool {
  any step in steps { step.size <= budget and step.is_as_good_as(extra, size) }
}

pub spec fn is_sum(extra: Int, size: Int, left: [Score], right: [Score]) -> Bool {
  any a in left {
    any b in right {
      extra == a.extra.value() + b.extra.value() and size == a.size + b.size
    }
  }
}

pub spec fn is_a_sum(score: Score, left: [Score], right: [Score]) -> Bool {
  is_sum(score.extra.value(), score.size, left, right)
}

// For each budget from `low` to `high`, no pair from `left` and `right` does better than `steps`.
pub spec fn matches_sums(
  steps: [Score],
  left: [Score],
  right: [Score],
  low: Int,
  high: Int,
) -> Bool {
  every a in left {
    every b in right {
      size = a.size + b.size
      if size <= high {
        is_matched(steps, max(size, low), a.extra.value() + b.extra.value(), size)
      }
    }
  }
}

// Counts the steps that are within the budget, which come first.
pub fn count_within(steps: [Score], budget: Int) -> Size {
  proved require are_steps(steps)
  claim result <= steps.size
  claim every at, step in steps { (at < result) == (step.size <= budget) }

  steps.partition_point(step => step.size <= budget)
}

// Returns none if the budget is too small.
pub fn best(steps: [Score], budget: Int) -> Score? {
  proved require are_steps(steps)
  claim if result is some(found) { steps.has(found) and found.size <= budget }
  claim every step in steps {
    if step.size <= budget {
      result is some(found) and found.is_as_good_as(step.extra.value(), step.size)
    }
  }

  count = count_within(steps, budget)
  if count == 0 { none } else { steps[count - 1] }
}

// A step from each side, and their sum.
pub data Split { left: Score, right: Score, total: Score }

pub spec fn Split.is_of(self, left: [Score], right: [Score]) -> Bool {
  left.has(@left)
    and right.has(@right)
    and @total.extra.value() == @left.extra.value() + @right.extra.value()
    and @total.size == @left.size + @right.size
}

// Returns none if the budget is too small for both sides. A tie gives the left the fewest entries.
pub fn best_split(left: [Score], right: [Score], budget: Int) -> Split? {
  proved require are_steps(right)
  claim if result is some(split) { split.is_of(left, right) and split.total.size <= budget }
  claim every a in left {
    every b in right {
      if a.size + b.size <= budget {
        result is some(split)
          and split.total.is_as_good_as(a.extra.value() + b.extra.value(), a.size + b.size)
      }
    }
  }

  var found: Split? = none
  for a in left {
    b = best(right, budget - a.size) else continue
    total = Score { extra: a.extra.plus(b.extra), size: a.size + b.size }
    if found is some(split) and split.total <= total { continue }
    found = Split { left: a, right: b, total }
  }

  found
}

// Finds the pair that one of the steps from `sums` was made of.
pub fn split_of(step: Score, left: [Score], right: [Score]) -> Split {
  proved require are_steps(right)
  claim result.is_of(left, right) and result.total == step

  if best_split(left, right, step.size) is some(split) and split.total == step { return split }
  panic("a step is the best sum of its size")
}

// Returns the steps of a list that's made of two parts, for the budgets from `low` to `high`.
pub fn sums(left: [Score], right: [Score], low: Int, high: Int) -> List<Score> {
  proved require are_steps(left) and are_steps(right)
  claim are_steps(result) and every step in result { is_a_sum(step, left, right) }
  claim matches_sums(result, left, right, low, high)

  if left.is_empty() or right.is_empty() { return [] }

  var done = max(low, left[0].size + right[0].size)
  first = best_split(left, right, done) else panic("the first step of each side fits")
  var steps: List<Score> = [first.total]

  // It takes the sizes a batch at a time, and jumps over those that no pair adds up to.
  while next_size(left, right, done) is some(from) and from <= high {
    invariant every step in steps { step.size <= done and is_a_sum(step, left, right) }
    invariant matches_sums(steps, left, right, low, done)

    done = min(from + 2 * (left.size + right.size), high)
    steps += sums_below(steps[steps.size - 1].extra, left, right, from, done)
  }

  steps
}

// Returns the steps of the sizes in `from..=to` that have fewer extra addresses than `ceiling`.
fn sums_below(ceiling: Wide, left: [Score], right: [Score], from: Int, to: Int) -> List<Score> {
  proved require are_steps(right) and from <= to
  claim are_steps(result)
  claim every step in result {
    from <= step.size <= to and step.extra.value() < ceiling.value() and is_a_sum(step, left, right)
  }

  claim every a in left {
    every b in right {
      (extra, size) = (a.extra.value() + b.extra.value(), a.size + b.size)
      if from <= size <= to and extra < ceiling.value() { is_matched(result, size, extra, size) }
    }
  }

  least = least_extras(left, right, from, to, ceiling)
  var steps = List<Score>(), lowest = ceiling
  for at, extra in least {
    invariant are_steps(steps) and lowest == (steps.last()?.extra else ceiling)

    // Each step so far is the least sum for its size, and is below the ceiling.
    invariant every step in steps {
      from <= step.size < from + at
        and lowest.value() <= step.extra.value() < ceiling.value()
        and step.extra == least[step.size - from]
    }

    if extra < lowest {
      steps.push(Score { extra, size: from + at })
      lowest = extra
    }
  }

  steps
}

// Returns the smallest size above `done` that a pair adds up to.
fn next_size(left: [Score], right: [Score], done: Int) -> Int? {
  proved require are_steps(right)
  claim if result is some(size) { size > done }
  claim every a in left {
    every b in right {
      if a.size + b.size > done { result is some(size) and size <= a.size + b.size }
    }
  }

  var next: Int? = none
  for a in left {
    b = right.get(count_within(right, done - a.size)) else continue
    if next is some(size) and size <= a.size + b.size { continue }
    next = a.size + b.size
  }

  next
}

// For each size in `from..=to`, returns the fewest extra addresses of any pair of that size, or
// `ceiling` if none has fewer. The search spends most of its time here.
fn least_extras(left: [Score], right: [Score], from: Int, to: Int, ceiling: Wide) -> List<Wide> {
  proved require are_steps(right) and from <= to
  claim result.size == to - from + 1
  claim every at, extra in result {
    extra == ceiling or is_sum(extra.value(), from + at, left, right)
  }

  claim every a in left {
    every b in right {
      if from <= a.size + b.size <= to {
        result[a.size + b.size - from].value() <= a.extra.value() + b.extra.value()
      }
    }
  }

  var least = List.filled(to - from + 1, ceiling)
  for a in left {
    offset = a.size - from
    for b in right[count_within(right, from - a.size - 1)..count_within(right, to - a.size)] {
      extra = a.extra.plus(b.extra)
      edit slot = least[offset + b.size]
      if extra < slot { slot = extra }
    }
  }

  least
}

// Adds a score that has fewer entries than any step, and drops the steps that are no better.
pub fn put_first(edit steps: List<Score>, first: Score) {
  proved require are_steps(steps) and every step in steps { first.size < step.size }
  claim are_steps(steps) and steps.has(first)
  claim every step in steps { step == first or (old steps).has(step) }
  claim every step in old steps { steps.has(step) or first.extra.value() <= step.extra.value() }

  steps.retain(step => step.extra < first.extra)
  steps.insert(0, first)
}
