// Writes out an allowlist. All but the entries is in comments, so the report is itself a file of
// ranges.
import ./allowlist { Allowlist }
import ./ranges
import ./spans { AddressSet }
import ./wide { Wide }

const column_width = "255.255.255.255/32".size

fn extra_addresses(count: Wide) -> Text {
  "{count.digits().with_commas()} extra {if count == wide.one { "address" } else { "addresses" }}"
}

pub fn render(list: Allowlist, limit: Size, wanted: AddressSet, shows_extra: Bool) -> Text {
  var report = ""
  for entry in list.entries {
    report.add("{entry.prefix.text().pad_end(column_width)}  # {extra_addresses(entry.extra)}\n")
    if shows_extra {
      for gap in wanted.gaps_in(entry.prefix.span()) { report.add("#   {ranges.dashed(gap)}\n") }
    }
  }

  used = list.entries.size.with_noun("entry", "entries")
  report.add("# {used} (limit {limit.with_commas()}), {extra_addresses(list.extra)} in all.\n")
  report.add("# One more entry would save {extra_addresses(list.saving)}.\n")
  report
}
