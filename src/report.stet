// Writes out an allowlist. All but the entries is in comments, so the report is itself a file of
// ranges.
import ./allowlist { Allowlist }
import ./policy { Entry, Policy }
import ./prefixes
import ./ranges
import ./spans { Address, Span }
import ./wide { Wide }

part proofs/report

const column_width = "255.255.255.255/32".size

// The spec functions here define the report's text. Don't share them with the code, or one slip
// would change both.

// An entry, and the ranges that are listed under it.
pub spec data Row { entry: Entry, listed: List<Span> }
pub spec data Page { rows: List<Row> }

// The listed ranges have just the entry's addresses that aren't wanted, once each and in order, and
// their sizes add up to its count.
pub spec fn Row.lists_its_extra(self, policy: Policy) -> Bool {
  spans.are_apart(@listed)
    and spans.total_size(@listed) == @entry.extra.value()
    and every address: Address {
      spans.is_listed(@listed, address.number)
        == (@entry.prefix.has(address.number) and not policy.wanted.has(address.number))
    }
}

pub spec fn counted(count: Int) -> [u8] {
  decimal_with_commas(count) + if count == 1 { " extra address" } else { " extra addresses" }
}

pub spec fn entry_line(entry: Entry) -> [u8] {
  entry.prefix.cidr().pad_end(column_width, ' ') + "  # " + counted(entry.extra.value()) + "\n"
}

pub spec fn listed_line(span: Span) -> [u8] { "#   " + ranges.first_and_last(span) + "\n" }

pub spec fn Row.lines(self) -> [u8] {
  entry_line(@entry) + @listed.flat_map(span => listed_line(span))
}

pub spec fn total_line(list: Allowlist, limit: Int) -> [u8] {
  used = decimal_with_commas(list.entries.size)
    + if list.entries.size == 1 { " entry" } else { " entries" }
  "# "
    + used
    + " (limit "
    + decimal_with_commas(limit)
    + "), "
    + counted(list.extra.value())
    + " in all.\n"
}

pub spec fn saving_line(list: Allowlist) -> [u8] {
  "# One more entry would save " + counted(list.saving.value()) + ".\n"
}

// The text has a row for each entry, then the total and the saving, and nothing else.
pub spec fn is_report(
  text: [u8],
  list: Allowlist,
  limit: Int,
  policy: Policy,
  shows_extra: Bool,
) -> Bool {
  any page: Page {
    page.rows.map(row => row.entry) == list.entries
      and (every row in page.rows {
        if shows_extra { row.lists_its_extra(policy) } else { row.listed.size == 0 }
      })
      and text
        == page.rows.flat_map(row => row.lines()) + total_line(list, limit) + saving_line(list)
  }
}

fn extra_addresses(count: Wide) -> Text {
  claim result == counted(count.value())

  "{count.digits().with_commas()} extra {if count == wide.one { "address" } else { "addresses" }}"
}

// Returns the ranges to list under an entry.
fn extra_ranges(entry: Entry, policy: Policy) -> List<Span> {
  proved require policy.allows(entry)
  claim Row { entry, listed: result }.lists_its_extra(policy)

  policy.wanted.gaps_in(entry.prefix.span())
}

fn render_row(entry: Entry, listed: [Span]) -> Text {
  claim result == Row { entry, listed }.lines()

  var text = "{entry.prefix.text().pad_end(column_width)}  # {extra_addresses(entry.extra)}\n"
  for at, span in listed {
    invariant text == entry_line(entry) + listed[..at].flat_map(done => listed_line(done))

    text.add("#   {ranges.dashed(span)}\n")
  }

  text
}

fn render_summary(list: Allowlist, limit: Size) -> Text {
  claim result == total_line(list, limit) + saving_line(list)

  used = list.entries.size.with_noun("entry", "entries")
  "# {used} (limit {limit.with_commas()}), {extra_addresses(list.extra)} in all.\n"
    + "# One more entry would save {extra_addresses(list.saving)}.\n"
}

pub fn render(list: Allowlist, limit: Size, policy: Policy, shows_extra: Bool) -> Text {
  proved require every entry in list.entries { policy.allows(entry) }
  claim is_report(result, list, limit, policy, shows_extra)

  // Whoever skips the comments finds the entries, and nothing else that could let an address in.
  claim ranges.said_in(result) == list.entries.map(entry => entry.prefix.cidr())

  var report = ""
  spec var page = Page { rows: [] }
  for entry in list.entries {
    invariant every row in page.rows {
      if shows_extra { row.lists_its_extra(policy) } else { row.listed.size == 0 }
    }

    invariant report == page.rows.flat_map(row => row.lines())

    listed: List<Span> = if shows_extra { extra_ranges(entry, policy) } else { [] }
    report.add(render_row(entry, listed))
    spec page = Page { rows: page.rows + [Row { entry, listed }] }
  }

  proof page.says_just_its_entries(list, limit)
  report + render_summary(list, limit)
}
