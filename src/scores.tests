// A step has `1 + gap` more entries than the one before it, and `1 + drop` fewer extra addresses.
type Small = Int where 0 <= it <= 3
data Stride { gap: Small, is_far: Bool, drop: Small }
type Strides = List<Stride> where it.size <= 6

fn steps_of(strides: [Stride]) -> List<Score> {
  var steps = List<Score>(), size = 0, extra = 24
  for stride in strides {
    size += 1 + stride.gap + if stride.is_far { 40 } else { 0 }
    extra -= 1 + stride.drop
    steps.push(Score { extra: Wide { low: u64(extra) }, size })
  }

  steps
}

test "the sums are as good as the best of every pair" (a: Strides, b: Strides, low: u8, width: u8) {
  (left, right) = (steps_of(a), steps_of(b))
  pairs = left.flat_map(x => {
    right.map(y => Score { extra: x.extra.plus(y.extra), size: x.size + y.size })
  })

  high = Int(low) + width
  steps = sums(left, right, low, high)
  for budget in Int(low)..=high {
    expect best(steps, budget) == pairs.filter(pair => pair.size <= budget).min()
  }
}

test "the sizes between steps cost nothing" {
  steps = [Score { extra: wide.one, size: 1 }, Score { extra: wide.zero, size: 1 << 50 }]
  expect sums(steps, steps, 0, 1 << 56).map(step => step.size) == [2, (1 << 50) + 1, 1 << 51]
}
