# Reviews

## 2027-01-06, at dfb1c11 (after `--keep`)
**No bug found.**

### What I tried, on the built command
- The 23 given cases, and 7,731 random ones against a separate solver in Python. These mixed both families, forbidden ranges, lengths, family limits and kept prefixes, also at the ends of each address space. The lists, counts, `--show-extra` ranges, savings, smallest limits and exit codes were all right.
- Odd `--keep` values (masks, `/0`, the last address, zones, bytes that aren't UTF-8), limits from 0 to 2^63 - 1, options without their values, and ways to slip a second file past `--forbid`.
- Files with byte-order marks, in UTF-16, with a 20 MB line, cut short, named twice, linked, or replaced during a run. Also a pipe that stalls for 35 seconds, the report piped back in, and a full or closed output.
- Large inputs, three at a time on four cores. A million addresses with 100 kept took 62 seconds and 1 GB, as README.md leads one to expect. 100,000 with 30,000 kept took 4 seconds. 100,000 of each family, with a limit of 100,000, took 55 seconds.

### For the owner to decide
README.md or NOTES.md names each of these, so none is a bug. But each could hurt a user, and all but the last exit with 0 and no warning.

1. **One `--keep` can open all of IPv4.** README.md's mixed.txt has no extra addresses with `--limit 4`. Add `--keep 2001:db9::/64`, and the list starts with `0.0.0.0/0`, since an IPv6 address counts for as much as an IPv4 one. Should so wide an entry need a warning, or a flag?
2. **A forbidden file that's cut short forbids less.** With 10.0.0.0/24, 10.0.2.0/24, 10.0.4.0/24 and 10.0.6.0/24 wanted and `--limit 1`, cut `# banned\n10.0.1.0/24\n` after its comment, and 10.0.0.0/21 is printed. A wanted file that's cut short can let in more: `192.0.0.0/24` without its last digit is accepted as `192.0.0.0/2`. Should the report say how much was read from each file?
3. **A comment can hide a forbidden range,** if a form feed or U+2028 ends it, which some editors show as a new line. With 10.0.0.0/22 wanted, forbidding `# ban<U+2028>10.0.0.1` prints 10.0.0.0/22. Should such a line be refused?
4. **A forbidden IPv4 range can be listed in its IPv6 form.** With 10.0.4.0/24 forbidden, `--keep ::ffff:10.0.4.0/120` is printed. Nor does it take `--keep`: wanting `::1` and `2001:db8::1` with `--limit 1` gives `::/2`. Does your vendor treat the two forms as one?
5. **A second list of lengths replaces the first,** though `--keep` and `--forbid` add up. With 10.0.0.0/22 wanted, `--v4-lengths 24 --v4-lengths 8` allows only 10.0.0.0/8. Should a repeat be refused?
6. **"One more entry would save 0" can hide a large saving.** For item 2's four prefixes, `--limit 1` says so, yet `--limit 3` halves the extra addresses. Should the report give the next limit that saves something?
7. **`--keep` doesn't override `--forbid` or the allowed lengths.** This is the open question in NOTES.md. Both are refused with exit code 1 and a clear message, which seems the safe choice.
