# Notes

## Open questions
- **Should an IPv6 address count for as much as an IPv4 one?** The spec counts addresses, so here it does, and both families share the one limit. IPv6 gaps are usually so much larger that a mixed list spends its entries on IPv6 first. To give each family its own share, run the command once for each.
- **Is `::ffff:10.0.0.1` the same address as `10.0.0.1`?** Python's ipaddress says no, and so does this program. If the vendor says yes, forbid both spellings.
- **What if an address is both wanted and forbidden?** No list can keep both promises, so the command refuses and names the lines. It doesn't let either file win.

## Rules that must always hold
1. Every address that I want is covered.
2. No address that I forbid is ever covered.
3. The list never has more entries than my limit.
4. The count of extra addresses is exact, for each entry and in total.
5. No list within my limit lets in fewer extra addresses, and one more entry saves just what I'm told.
6. I'm refused only if no list would do, and the limit that I'm then given is the smallest that works.
7. A line that isn't a range, such as a prefix with stray host bits, is refused. It's never skipped or rounded.
