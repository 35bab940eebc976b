// Writes out an allowlist. All but the entries is in comments, so the report is itself a file of
// ranges.
import ./allowlist { Allowlist }
import ./limits { Limits }
import ./policy { Entry, Policy, total_extra }
import ./prefixes { Family }
import ./ranges
import ./spans { Address, Span }
import ./wide { Wide }

part proofs/report

const column_width = "255.255.255.255/32".size

// The spec functions here define the report's text. Don't share them with the code, or one slip
// would change both.

// An entry, and the ranges that are listed under it.
pub spec data Row { entry: Entry, listed: List<Span> }
pub spec data Page { rows: List<Row> }

// The listed ranges have just the entry's addresses that aren't wanted, once each and in order, and
// their sizes add up to its count.
pub spec fn Row.lists_its_extra(self, policy: Policy) -> Bool {
  spans.are_apart(@listed)
    and spans.total_size(@listed) == @entry.extra.value()
    and every address: Address {
      spans.is_listed(@listed, address.number)
        == (@entry.prefix.has(address.number) and not policy.wanted.has(address.number))
    }
}

pub spec fn counted(count: Int) -> [u8] {
  decimal_with_commas(count) + if count == 1 { " extra address" } else { " extra addresses" }
}

pub spec fn entry_line(entry: Entry) -> [u8] {
  entry.prefix.cidr().pad_end(column_width, ' ') + "  # " + counted(entry.extra.value()) + "\n"
}

pub spec fn first_and_last(span: Span) -> [u8] {
  (first, last) = (span.start.value(), span.end.value() - 1)
  if first == last {
    prefixes.address_text(first)
  } else {
    prefixes.address_text(first) + "-" + prefixes.address_text(last)
  }
}

pub spec fn listed_line(span: Span) -> [u8] { "#   " + first_and_last(span) + "\n" }

pub spec fn Row.lines(self) -> [u8] {
  entry_line(@entry) + @listed.flat_map(span => listed_line(span))
}

pub spec fn usage(size: Int, limit: Size?) -> [u8] {
  used = decimal_with_commas(size) + if size == 1 { " entry" } else { " entries" }
  if limit is some(most) { used + " (limit " + decimal_with_commas(most) + ")" } else { used }
}

pub spec fn family_line(list: Allowlist, family: Family, limit: Size?) -> [u8] {
  own = list.entries.filter(entry => entry.prefix.family == family)
  (if family == :v4 { "# IPv4: " } else { "# IPv6: " })
    + usage(own.size, limit)
    + ", "
    + counted(total_extra(own))
    + ".\n"
}

pub spec fn family_lines(list: Allowlist, limits: Limits) -> [u8] {
  if limits.v4 is none and limits.v6 is none { return [] }
  family_line(list, :v4, limits.v4) + family_line(list, :v6, limits.v6)
}

pub spec fn total_line(list: Allowlist, limit: Size) -> [u8] {
  "# " + usage(list.entries.size, limit) + ", " + counted(list.extra.value()) + " in all.\n"
}

pub spec fn saving_line(list: Allowlist) -> [u8] {
  "# One more entry would save " + counted(list.saving.value()) + ".\n"
}

pub spec fn summary_lines(list: Allowlist, limits: Limits) -> [u8] {
  family_lines(list, limits) + total_line(list, limits.total) + saving_line(list)
}

// The text has a row for each entry, then the summary, and nothing else.
pub spec fn is_report(
  text: [u8],
  list: Allowlist,
  limits: Limits,
  policy: Policy,
  shows_extra: Bool,
) -> Bool {
  any page: Page {
    page.rows.map(row => row.entry) == list.entries
      and (every row in page.rows {
        if shows_extra { row.lists_its_extra(policy) } else { row.listed.size == 0 }
      })
      and text == page.rows.flat_map(row => row.lines()) + summary_lines(list, limits)
  }
}

fn extra_addresses(count: Wide) -> Text {
  claim result == counted(count.value())

  "{count.digits().with_commas()} extra {if count == wide.one { "address" } else { "addresses" }}"
}

// Returns the ranges to list under an entry.
fn extra_ranges(entry: Entry, policy: Policy) -> List<Span> {
  proved require policy.allows(entry)
  claim Row { entry, listed: result }.lists_its_extra(policy)

  policy.wanted.gaps_in(entry.prefix.span())
}

// Writes a span as `ranges.parse` reads it.
pub fn dashed(span: Span) -> Text {
  claim result == first_and_last(span)

  first = prefixes.address_at(span.start)
  last = prefixes.address_at(span.end.minus(wide.one))
  if first == last { "{first}" } else { "{first}-{last}" }
}

fn render_row(entry: Entry, listed: [Span]) -> Text {
  claim result == Row { entry, listed }.lines()

  var text = "{entry.prefix.text().pad_end(column_width)}  # {extra_addresses(entry.extra)}\n"
  for at, span in listed {
    invariant text == entry_line(entry) + listed[..at].flat_map(done => listed_line(done))

    text.add("#   {dashed(span)}\n")
  }

  text
}

fn render_usage(size: Size, limit: Size?) -> Text {
  claim result == usage(size, limit)

  used = size.with_noun("entry", "entries")
  if limit is some(most) { "{used} (limit {most.with_commas()})" } else { used }
}

fn total_of(entries: [Entry]) -> Wide {
  claim result.value() == total_extra(entries)

  var total = wide.zero
  for entry in entries { total = total.plus(entry.extra) }

  total
}

fn render_family(list: Allowlist, family: Family, limit: Size?) -> Text {
  claim result == family_line(list, family, limit)

  own = list.entries.filter(entry => entry.prefix.family == family)
  "# {family.title}: {render_usage(own.size, limit)}, {extra_addresses(total_of(own))}.\n"
}

fn render_summary(list: Allowlist, limits: Limits) -> Text {
  claim result == summary_lines(list, limits)

  families = if limits.v4 is none and limits.v6 is none {
    ""
  } else {
    render_family(list, :v4, limits.v4) + render_family(list, :v6, limits.v6)
  }

  families
    + "# {render_usage(list.entries.size, limits.total)}, {extra_addresses(list.extra)} in all.\n"
    + "# One more entry would save {extra_addresses(list.saving)}.\n"
}

pub fn render(list: Allowlist, limits: Limits, policy: Policy, shows_extra: Bool) -> Text {
  proved require every entry in list.entries { policy.allows(entry) }
  claim is_report(result, list, limits, policy, shows_extra)

  // Whoever skips the comments finds the entries, and nothing else that could let an address in.
  claim ranges.said_in(result) == list.entries.map(entry => entry.prefix.cidr())

  var report = ""
  spec var page = Page { rows: [] }
  for entry in list.entries {
    invariant every row in page.rows {
      if shows_extra { row.lists_its_extra(policy) } else { row.listed.size == 0 }
    }

    invariant report == page.rows.flat_map(row => row.lines())

    listed: List<Span> = if shows_extra { extra_ranges(entry, policy) } else { [] }
    report.add(render_row(entry, listed))
    spec page = Page { rows: page.rows + [Row { entry, listed }] }
  }

  proof page.says_just_its_entries(list, limits)
  report + render_summary(list, limits)
}
