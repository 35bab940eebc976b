import ./helpers { lengths_of, policy_of, spans_of }
import ./kept { Kept }
import ./lengths { LengthList, Lengths }
import ./policy { Blocked }
import ./spans { Span }

fn summary(wanted: Str, limit: Size, forbidden: Str = "") -> Text {
  list = squeeze(policy_of(wanted, forbidden), Limits { total: limit })
  entries = list.entries.map(entry => "{entry.prefix}+{entry.extra.digits()}").join(" ")
  "{entries} = {list.extra.digits()}, saves {list.saving.digits()}"
}

// Returns the limits that are refused.
fn shortfalls_of(policy: Policy, limits: Limits) -> List<Shortfall> {
  _ = squeeze(policy, limits) catch LimitsTooSmall { shortfalls } { return shortfalls }
  []
}

fn expect_too_small(policy: Policy, limit: Size, smallest: Int) {
  expect shortfalls_of(policy, Limits { total: limit })
    == [Shortfall { family: none, limit, smallest: wide_of(smallest) }]
}

test "the cheapest merger is made first" {
  wanted = "10.0.0.0/24 10.0.2.0/24 10.0.8.0 10.0.8.3"
  expect summary(wanted, 3) == "10.0.0.0/24+0 10.0.2.0/24+0 10.0.8.0/30+2 = 2, saves 2"
  expect summary(wanted, 2) == "10.0.0.0/22+512 10.0.8.0/30+2 = 514, saves 512"
  expect summary(wanted, 1) == "10.0.0.0/20+3582 = 3582, saves 3068"
}

test "a cheap merger is passed over if it would let in a forbidden address" {
  wanted = "10.0.0.0/24 10.0.2.0/24 10.0.8.0 10.0.8.3"
  expect summary(wanted, 3, "10.0.8.1")
    == "10.0.0.0/22+512 10.0.8.0/32+0 10.0.8.3/32+0 = 512, saves 512"
  expect_too_small(policy_of(wanted, "10.0.8.1"), 2, 3)
}

test "an entry that would save nothing isn't spent" {
  corners = "10.0.0.0 10.0.0.127 10.0.0.128 10.0.0.255"
  expect summary(corners, 1) == "10.0.0.0/24+252 = 252, saves 0"
  expect summary(corners, 2) == "10.0.0.0/24+252 = 252, saves 126"
}

test "of the lists that let in equally few, the shortest is chosen" {
  expect summary("10.0.0.0 10.0.0.4 10.0.0.18 10.0.0.21 10.0.0.26 10.0.0.30", 4)
    == "10.0.0.0/32+0 10.0.0.4/32+0 10.0.0.16/28+12 = 12, saves 6"
}

test "a generous limit gives the wanted addresses alone" {
  expect summary("10.0.0.1-10.0.0.3 10.0.0.2", each(2, 3, 1 << 56))
    == "10.0.0.1/32+0 10.0.0.2/31+0 = 0, saves 0"
}

test "nothing wanted needs no entries" {
  expect summary("", 0) == " = 0, saves 0"
  expect_too_small(policy_of("::1"), 0, 1)
}

test "the count is exact past 2^128" {
  ends = "0.0.0.0 255.255.255.255 :: ffff:ffff:ffff:ffff:ffff:ffff:ffff:ffff"
  expect summary(ends, 2)
    == "0.0.0.0/0+4294967294 ::/0+340282366920938463463374607431768211454"
      + " = 340282366920938463463374607436063178748, saves 340282366920938463463374607431768211454"
  expect_too_small(policy_of(ends), 1, 2)
}

// The model knows nothing of the tree. It tries every list of prefixes in a world of 16 addresses.
type Mark = neither | wanted | forbidden

// A prefix to keep, among a world's first 8 addresses. It's the one of its size that has `address`.
type BlockAddress = Int where 0 <= it <= 7
type BlockBits = Int where 0 <= it <= 3
data Block { address: BlockAddress, host_bits: BlockBits }

fn Block.size(self) -> Int { 1 << @host_bits }

fn Block.start(self) -> Int { @address - @address % @size() }

fn Block.overlaps(self, start: Int, size: Int) -> Bool {
  @start() < start + size and start < @start() + @size()
}

fn Block.clashes_with(self, start: Int, size: Int) -> Bool {
  @overlaps(start, size) and (start, size) != (@start(), @size())
}

// Returns the fewest extra addresses with which `limit` entries cover the world from `at` on.
fn least_extra(
  world: [Mark],
  at: Size,
  limit: Int,
  sizes: [Int] = [1, 2, 4, 8, 16],
  kept: [Block] = [],
) -> Int? {
  if at == world.size { return 0 }

  var costs = List<Int>()
  is_needed = world[at] == :wanted or kept.any(block => block.overlaps(at, 1))
  if not is_needed and least_extra(world, at + 1, limit, sizes, kept) is some(rest) {
    costs.push(rest)
  }

  for size in sizes {
    if limit == 0 or at % size != 0 or world[at..at + size].has(:forbidden) { continue }
    if kept.any(block => block.clashes_with(at, size)) { continue }
    if least_extra(world, at + size, limit - 1, sizes, kept) is some(rest) {
      costs.push(world[at..at + size].count(mark => mark == :neither) + rest)
    }
  }

  costs.min()
}

fn wide_of(number: Int) -> Wide { Wide { low: u64(number) } }

fn marked(world: [Mark], mark: Mark, origin: Wide) -> List<Span> {
  var found = List<Span>()
  for at, each_mark in world {
    start = origin.plus(wide_of(at))
    if each_mark == mark { found.push(Span { start, end: start.plus(wide.one) }) }
  }

  found
}

test "agrees with trying every list" (world: [Mark; 16]) {
  origin = spans_of(each("0.0.0.0", "255.255.255.240", "::", "1::ffff:ffff:ffff:fff0"))[0].start
  policy = Policy.of(marked(world, :wanted, origin), marked(world, :forbidden, origin))

  var smallest: Size = 0
  while least_extra(world, 0, smallest) is none { smallest += 1 }
  for limit in 0..smallest { expect_too_small(policy, limit, smallest) }

  for limit in smallest..10 {
    list = squeeze(policy, Limits { total: limit })
    least = least_extra(world, 0, limit) else panic("the limit is large enough")
    next = least_extra(world, 0, limit + 1) else panic("the limit is large enough")
    expect list.entries.size <= limit
    expect list.entries.is_empty() or least_extra(world, 0, list.entries.size - 1) != least
    expect (list.extra, list.saving) == (wide_of(least), wide_of(least - next))

    var covered = List<Mark>()
    for entry in list.entries {
      span = entry.prefix.span()
      marks = world[Int(span.start.minus(origin).low)..Int(span.end.minus(origin).low)]
      expect entry.extra == wide_of(marks.count(mark => mark == :neither))
      covered.extend(marks)
    }

    expect covered.count(mark => mark == :wanted) == world.count(mark => mark == :wanted)
    expect covered.count(mark => mark == :neither) == least and not covered.has(:forbidden)
  }
}

// For the lengths and the family limits, the model has a small world in each family, and tries
// every way to share the entries. Each bit of `size_bits` allows entries of that many addresses.
type Limit = Int where 0 <= it <= 7
type SizeBits = Int where 1 <= it <= 15
type Blocks = List<Block> where it.size <= 4
data World { marks: [Mark; 8], limit: Limit?, size_bits: SizeBits, kept: Blocks }

fn World.sizes(self) -> List<Int> { [1, 2, 4, 8].filter(size => (@size_bits & size) != 0) }

fn World.lengths(self, bits: Int) -> LengthList {
  lengths_of(@sizes().map(size => "{bits - u64(size).trailing_zeros()}").join(",")).v6
}

// Most drawn worlds have too many forbidden addresses for any wide entry.
fn World.with_forbidden_as(self, other: Mark) -> World {
  var world = self
  for edit mark in world.marks {
    if mark == :forbidden { mark = other }
  }

  world
}

fn World.with_nothing_kept(self) -> World { World { ..self, kept: [] } }

// Drops the kept prefixes that would be refused, and leaves any repeats.
fn World.with_keepable(self) -> World {
  var kept = List<Block>()
  for block in @kept {
    if @sizes().has(block.size())
        and not @marks[block.start()..][..block.size()].has(:forbidden)
        and not kept.any(other => other.clashes_with(block.start(), block.size())) {
      kept.push(block)
    }
  }

  World { ..self, kept }
}

fn World.kept_prefixes(self, family: Family, origin: Wide) -> List<Prefix> {
  @kept.map(
    block => Prefix.whole(family).part_at(origin.plus(wide_of(block.address)), block.host_bits)
  )
}

fn World.blocked(self, origin: Wide) -> Blocked? {
  for at, mark in @marks {
    blocks = @sizes().map(size => @marks[at - at % size..][..size])
    if mark == :wanted and blocks.all(block => block.has(:forbidden)) {
      lowest = at - at % blocks[0].size + (blocks[0].find(:forbidden) else panic("it has one"))
      return Blocked { wanted: origin.plus(wide_of(at)), forbidden: origin.plus(wide_of(lowest)) }
    }
  }

  none
}

// Returns the fewest extra addresses for each number of entries.
fn World.costs(self) -> List<Int?> {
  List.filled_by(9, limit => least_extra(@marks, 0, limit, @sizes(), @kept))
}

fn World.fewest(self) -> Int {
  @costs().find_where(cost => cost is not none) else panic("an entry for each address is enough")
}

fn World.one_more(self) -> Size? { @limit.map(limit => limit + 1) }

// Returns the extra addresses and the size of the best list.
fn best_share(v4: World, v6: World, limits: Limits) -> (Int, Int) {
  (v4_costs, v6_costs) = (v4.costs(), v6.costs())
  var found = List<(Int, Int)>()
  for v4_size in 0..=(limits.v4 else 8) {
    for v6_size in 0..=min(limits.v6 else 8, limits.total - v4_size) {
      if v4_costs[v4_size] is some(a) and v6_costs[v6_size] is some(b) {
        found.push((a + b, v4_size + v6_size))
      }
    }
  }

  found.min() else panic("the limits are large enough")
}

fn expect_to_agree(v4: World, v6: World) {
  both = spans_of("255.255.255.248 ::")
  blocked = v4.blocked(both[0].start) else v6.blocked(both[1].start)
  kept = v6.kept_prefixes(:v6, both[1].start) + v4.kept_prefixes(:v4, both[0].start)
  policy = Policy.of(
    marked(v4.marks, :wanted, both[0].start) + marked(v6.marks, :wanted, both[1].start),
    marked(v4.marks, :forbidden, both[0].start) + marked(v6.marks, :forbidden, both[1].start),
    Lengths { v4: v4.lengths(32), v6: v6.lengths(128) },
    Kept.of(kept),
  ) catch Blocked(found) {
    expect found == blocked
    return
  }

  expect blocked is none
  needs: [(Family?, Int); 3] = [
    (:v4, v4.fewest()),
    (:v6, v6.fewest()),
    (none, v4.fewest() + v6.fewest()),
  ]

  for total in 0..17 {
    limits = Limits { total, v4: v4.limit, v6: v6.limit }
    var shortfalls = List<Shortfall>()
    for at, (family, fewest) in needs {
      if [limits.v4, limits.v6, limits.total][at] is some(limit) and limit < fewest {
        shortfalls.push(Shortfall { family, limit, smallest: wide_of(fewest) })
      }
    }

    expect shortfalls_of(policy, limits) == shortfalls
    if not shortfalls.is_empty() { continue }

    list = squeeze(policy, limits)
    (extra, size) = best_share(v4, v6, limits)
    with_v4 = best_share(v4, v6, Limits { ..limits, total: total + 1, v4: v4.one_more() }).0
    with_v6 = best_share(v4, v6, Limits { ..limits, total: total + 1, v6: v6.one_more() }).0
    expect (list.extra, list.entries.size) == (wide_of(extra), size)
    expect list.saving == wide_of(max(extra - with_v4, extra - with_v6))
    expect list.entries.count(entry => entry.prefix.family == :v4) <= (limits.v4 else total)
    expect list.entries.count(entry => entry.prefix.family == :v6) <= (limits.v6 else total)
    for entry in list.entries {
      world = if entry.prefix.family == :v4 { v4 } else { v6 }
      expect world.sizes().has(1 << entry.prefix.host_bits)
    }

    listed = list.entries.map(entry => entry.prefix)
    for prefix in kept {
      expect listed.filter(other => other.span().overlaps(prefix.span())) == [prefix]
    }
  }
}

test "agrees with trying every allowed list in both families" (v4: World, v6: World) {
  expect_to_agree(
    v4.with_forbidden_as(each(Mark.all)).with_nothing_kept(),
    v6.with_forbidden_as(each(Mark.all)).with_nothing_kept(),
  )
}

test "agrees with trying every share between the families" (v4: World, v6: World) {
  expect_to_agree(World { ..v4, size_bits: 15, kept: [] }, World { ..v6, size_bits: 15, kept: [] })
}

test "agrees with trying every list that has the kept entries" (v4: World, v6: World) {
  mark = each(Mark.all)
  expect_to_agree(
    World { ..v4, size_bits: each(v4.size_bits, 15) }.with_forbidden_as(mark).with_keepable(),
    v6.with_forbidden_as(mark).with_keepable(),
  )
}
