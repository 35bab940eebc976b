# Notes

## Open questions
None.

## Rules that must always hold
1. Every address that I want is covered.
2. No address that I forbid is ever covered.
3. Every entry has an allowed length, and the list is within every limit that I gave.
4. The count of extra addresses is exact, for each entry and in total, and `--show-extra` lists just the addresses that were counted.
5. No list on those terms, and those of rule 11, lets in fewer extra addresses, or as few with fewer entries, and one more entry saves just what I'm told.
6. Once my command line and files are accepted, I'm refused only if no list would do, and each limit that I'm then given is the smallest that works.
7. A line that isn't a range, such as a prefix with stray host bits, is refused. It's never skipped or rounded.
8. I never get a list if any file that I named is empty.
9. A file that has only comments and blank lines, with at least one comment, is accepted and changes nothing in the list, unless rule 12 refuses it.
10. A file that I name straight after `--forbid FILE` is never taken as wanted.
11. Every list that's printed has each of my kept entries exactly once, and no other entry overlaps one.
12. I never get a list if a comment in any of my files holds a vertical tab, a form feed, U+0085, U+2028 or U+2029.
13. No limit or list of lengths that I gave is ever ignored. The list meets each one, or I'm refused.

## Other rules
- An IPv6 address counts for as much as an IPv4 one, and both families share `--limit`. A family's own limit caps its entries, and reserves none for it.
- `::ffff:10.0.0.1` and `10.0.0.1` are different addresses.
- An address that's both wanted and forbidden is refused, and the message names both lines. Neither file wins.
- A wanted range may be split over several entries. Ranges may overlap, repeat and come in any order.
- The list is in order of address, with IPv4 first. Everything but the entries is a comment, so the output can be read back as a file of ranges.
- The list may be shorter than the limit. "One more entry" raises `--limit` by one, along with any limit of whichever family then saves more. It may save nothing even though two more would.
- A prefix may have a netmask or a host mask in place of its length, as ipaddress allows. `/0.0.0.0` and `/255.255.255.255` could be either, and are read as netmasks.
- An IPv6 address with a zone, such as `fe80::1%eth0`, is refused, since an entry can't keep the zone.
- `--keep` takes just the address or the prefix, with no comment or spaces around it. A dashed range is refused even if it spans exactly one prefix.
- The `--keep` options are checked before any file is read. The first bad one is reported, or else the lowest two that overlap.
- The first file that's unreadable, bad or empty stops the run, wanted files before forbidden ones, and ahead of any refusal with exit code 1. All of its bad lines are reported. Of several conflicts, only the one at the lowest address is.
- After a conflict comes a wanted address whose every allowed entry holds a forbidden one. The message is about the lowest such address, and the lowest forbidden one in its narrowest allowed entry, and names the first line that has each.
- Next comes the lowest kept prefix whose length isn't allowed or that holds a forbidden address. If both are wrong, the message is about its length. Otherwise it names the first line that has its lowest forbidden address.
- Last, each limit that's too small gets a line: IPv4's, IPv6's, then `--limit`. Raising each to its number gives a list.
- A repeated limit or list of lengths is refused before either value is checked, and before any file is read.
- A length is plain digits. It may have leading zeros, but no sign or spaces.
- If the wanted files have only comments and nothing is kept, the list is empty and the exit code is 0, even with a limit of 0.
- A line ends only at LF, CR LF or a lone CR. One byte-order mark at the start of a file is ignored, and a comment needn't be UTF-8.
- A line that rule 12 refuses is reported for its comment alone, even if its range is bad too.
- A blank line may have spaces, tabs and form feeds. One with any other space, such as a no-break space, is a bad line.
- A refusal goes to standard error, and prints nothing on standard output.
