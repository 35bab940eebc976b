# Notes

## Rules that must always hold
1. Every address that I want is covered.
2. No address that I forbid is ever covered.
3. No limit or list of lengths that I gave is ever ignored. The list is within every limit and each entry has an allowed length, or else I'm refused.
4. Every list that's printed has each of my kept entries exactly once, and no other entry overlaps one.
5. No list on those terms lets in fewer extra addresses, or as few with fewer entries, and one more entry saves just what I'm told.
6. The count of extra addresses is exact, for each entry and in total, and `--show-extra` lists just the addresses that were counted.
7. Once my command line and files are accepted, I'm refused only if no list would do, and each limit that I'm then given is the smallest that works.
8. A line that isn't a range, such as a prefix with stray host bits, is refused. It's never skipped or rounded.
9. I never get a list if a file that I named is empty, or has a comment that holds a vertical tab, a form feed, U+0085, U+2028 or U+2029. Any other file of only comments and blank lines is accepted, and changes nothing in the list.
10. A file that I name straight after `--forbid FILE` is never taken as wanted.

## Other rules
### What's read
- Ranges may overlap, repeat and come in any order.
- A line ends only at LF, CR LF or a lone CR. One byte-order mark at the start of a file is ignored, and a comment needn't be UTF-8.
- A blank line may have spaces, tabs and form feeds. One with any other space, such as a no-break space, is a bad line.
- A prefix may have a netmask or a host mask in place of its length, as ipaddress allows. `/0.0.0.0` and `/255.255.255.255` could be either, and are read as netmasks.
- An IPv6 address with a zone, such as `fe80::1%eth0`, is refused, since an entry can't keep the zone.
- `--keep` takes just the address or the prefix, with no comment or spaces around it. A dashed range is refused even if it spans exactly one prefix.
- A length in a list of lengths is plain digits. It may have leading zeros, but no sign or spaces.

### The list
- The list is in order of address, with IPv4 first. A wanted range may be split over several entries.
- The list may be shorter than the limit. One more entry may save nothing even though two more would.
- If the wanted files have only comments and nothing is kept, the list is empty and the exit code is 0, even with a limit of 0.

### Refusals
A refusal goes to standard error, and prints nothing on standard output. Only the first of these that applies is reported:
- A repeated limit or list of lengths. It's refused before either value is checked.
- The first bad `--keep`, or else the lowest two that overlap.
- The first file that's unreadable, bad or empty, taking wanted files before forbidden ones. All of its bad lines are reported. A line with a bad comment is reported for that alone, even if its range is bad too.
- The lowest address that's both wanted and forbidden. The message names both lines.
- The lowest wanted address whose every allowed entry holds a forbidden one. The message is about that address and the lowest forbidden one in its narrowest allowed entry, and names the first line that has each.
- The lowest kept prefix whose length isn't allowed or that holds a forbidden address. If both are wrong, the message is about its length. Otherwise it names the first line that has its lowest forbidden address.
- The limits that are too small. Each gets a line: IPv4's, IPv6's, then `--limit`.
