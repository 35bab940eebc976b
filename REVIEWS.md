# Reviews

## 2027-01-06, at dfb1c11 (after `--keep`)
**No bug found.**

### What I tried, on the built command
- The 23 given cases, and 7,731 random ones against a separate solver in Python. These mixed both families, forbidden ranges, lengths, family limits and kept prefixes, also at the ends of each address space. The lists, counts, `--show-extra` ranges, savings, smallest limits and exit codes were all right.
- Odd `--keep` values (masks, `/0`, the last address, zones, bytes that aren't UTF-8), limits from 0 to 2^63 - 1, options without their values, and ways to slip a second file past `--forbid`.
- Files with byte-order marks, in UTF-16, with a 20 MB line, cut short, named twice, linked, or replaced during a run. Also a pipe that stalls for 35 seconds, the report piped back in, and a full or closed output.
- Large inputs, three at a time on four cores. A million addresses with 100 kept took 62 seconds and 1 GB, as README.md leads one to expect. 100,000 with 30,000 kept took 4 seconds. 100,000 of each family, with a limit of 100,000, took 55 seconds.

### For the owner to decide
README.md or NOTES.md names each of these, so none is a bug. But each could hurt a user, and all but the last exit with 0 and no warning.

1. **One `--keep` can open all of IPv4.** README.md's mixed.txt has no extra addresses with `--limit 4`. Add `--keep 2001:db9::/64`, and the list starts with `0.0.0.0/0`, since an IPv6 address counts for as much as an IPv4 one. Should so wide an entry need a warning, or a flag?
2. **A forbidden file that's cut short forbids less.** With 10.0.0.0/24, 10.0.2.0/24, 10.0.4.0/24 and 10.0.6.0/24 wanted and `--limit 1`, cut `# banned\n10.0.1.0/24\n` after its comment, and 10.0.0.0/21 is printed. A wanted file that's cut short can let in more: `192.0.0.0/24` without its last digit is accepted as `192.0.0.0/2`. Should the report say how much was read from each file?
3. **A comment can hide a forbidden range,** if a form feed or U+2028 ends it, which some editors show as a new line. With 10.0.0.0/22 wanted, forbidding `# ban<U+2028>10.0.0.1` prints 10.0.0.0/22. Should such a line be refused?
4. **A forbidden IPv4 range can be listed in its IPv6 form.** With 10.0.4.0/24 forbidden, `--keep ::ffff:10.0.4.0/120` is printed. Nor does it take `--keep`: wanting `::1` and `2001:db8::1` with `--limit 1` gives `::/2`. Does your vendor treat the two forms as one?
5. **A second list of lengths replaces the first,** though `--keep` and `--forbid` add up. With 10.0.0.0/22 wanted, `--v4-lengths 24 --v4-lengths 8` allows only 10.0.0.0/8. Should a repeat be refused?
6. **"One more entry would save 0" can hide a large saving.** For item 2's four prefixes, `--limit 1` says so, yet `--limit 3` halves the extra addresses. Should the report give the next limit that saves something?
7. **`--keep` doesn't override `--forbid` or the allowed lengths.** This is the open question in NOTES.md. Both are refused with exit code 1 and a clear message, which seems the safe choice.

## 2027-01-06, at 11394c8 (a second look at the same code)
**No bug found.**

### What I tried, mostly on the command from `stet release`
- **The refusals, which aren't proved.** 6,000 random runs against a separate model of NOTES.md, with several faults at once, up to five files, mixed line endings, and varied spellings of ranges and options. 4,222 were refused. The exit code, the fault that was chosen, the file, the line and the wording were all right.
- **Installing it:** through a link, on the PATH, in a folder with an odd name, and without its own folder. Also an empty environment, a stray `ipaddress.py` on PYTHONPATH, a small stack, and twelve runs at once.
- **Files and pipes:** 20,000 files, names that have a newline or aren't UTF-8, `link/../file`, `<(…)`, a FIFO with a late writer, nonblocking pipes, stalled readers of either output, and an output that fills up partway.
- **Interruptions:** suspending and resuming it, signals while Python reads, killing Python, and running out of memory. No run that failed so printed a list or exited with 0.
- **Lines that resemble ranges,** such as `10.0.0.1-20`, `010.0.0.1`, `167772161`, `[::1]` and full-width digits. Each was refused.
- **35 timed runs,** on long dashed ranges, many ties, 100,000 forbidden addresses, 300,000 bad or repeated lines, and lengths with gaps. Only item 4's million addresses took over a minute.

### For the owner to decide
I don't count these as bugs, since SPEC.md, README.md and NOTES.md allow each. But each could hurt or mislead a user.

1. **Joining forbidden files can lose a range.** `--forbid banned/*` is refused, so a user may well join the files with `cat`. If one ends in `203.0.113.0/24 # old` with no newline, and the next starts with `10.0.1.0/24`, that range becomes part of the comment. With 10.0.0.0/24 and 10.0.2.0/24 wanted, `--limit 1` then prints 10.0.0.0/22 and exits with 0. With a `--forbid` for each file, it's rightly refused. Should README.md warn against joining them?
2. **A report that's read back makes its extra addresses wanted.** Item 1's wanted prefixes give 10.0.0.0/22, with 512 extra. Use that report as next month's wanted file, and the same entry has "0 extra addresses", and stays as wide with a higher limit. NOTES.md says that the output can be read back. Should README.md say to start from the original files?
3. **Raising `--limit` may not give the saving that's printed.** Want item 1's prefixes and 2001:db8::1, with `--limit 10 --v4-limit 1`. The report says that one more entry would save 512, but `--limit 11` saves nothing, since `--v4-limit` is the one to raise. README.md explains that. Should the report name the limit?
4. **A large limit is slow even when any length is allowed,** though README.md warns only about lengths with wide gaps. With `--limit 100000`, a million random IPv4 addresses took nearly 6 minutes, and 3,000 dashed ranges with random ends in an IPv6 /32 took 53 seconds. 10,000 such ranges with `--limit 10000` took 32 seconds and 1.1 GB. These ran three at a time on four cores. Does any vendor allow lists that long?
5. **Running out of memory doesn't always exit with 102.** If Python runs out first, the command panics and exits with 101, which README.md gives for a crash. For 300,000 lines of `10.0.0.0/8` and `--limit 1`, `ulimit -d 150000` gave 101, while 100000 and 200000 gave 102. No list is printed either way. Does any script need to tell the two apart?
