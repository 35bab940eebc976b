// The proofs cover the runs that finish. These tests look for a panic, on ranges of any size.
import addr { Addr }
import ./helpers { policy_of, spans_of }

// Reads the report back with Python. Its entries have to be the wanted and the listed addresses.
fn expect_to_read_back(wanted: Str, limit: Size, keep: Str = "") {
  policy = policy_of(wanted, keep: keep)
  list = allowlist.squeeze(policy, Limits { total: limit })
  report = render(list, Limits { total: limit }, policy, true)

  entries = ranges.parse("report", report).map(range => range.span)
  expect entries == list.entries.map(entry => entry.prefix.span())

  listed = spans_of(report.lines().filter_map(line => line.strip_prefix("#   ")).join(" "))
  expect spans.AddressSet.of(entries).spans == spans.AddressSet.of(spans_of(wanted) + listed).spans
}

test "the deepest trees are squeezed and printed" {
  wanted = "0.0.0.1-255.255.255.254 ::1-ffff:ffff:ffff:ffff:ffff:ffff:ffff:fffe"
  expect_to_read_back(wanted, each(2, 3, 33, 129, 315, 316, 1 << 56))
}

test "the narrowest and the widest prefixes are kept and printed" {
  keep =
    each("0.0.0.0 255.255.255.255 :: ffff:ffff:ffff:ffff:ffff:ffff:ffff:ffff", "0.0.0.0/0 ::/0")
  expect_to_read_back(each("", "10.0.0.1 ::2", "0.0.0.0/0 ::/0"), 320, keep)
}

type Ends = List<Addr> where it.size <= 8

test "any ranges are squeezed and printed" (ends: Ends, spare_entries: u8) {
  var sorted = copy ends
  sorted.sort_with((a, b) => a.is_before(b))
  wanted = sorted.chunks(2).map(pair => {
    is_range = pair.size == 2 and pair[0].bytes().size == pair[1].bytes().size
    pair.map(end => "{end}").join(if is_range { "-" } else { " " })
  })

  expect_to_read_back(wanted.join(" "), 2 + Int(spare_entries))
}
