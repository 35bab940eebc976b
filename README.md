# Allowlist within a limit
A vendor's allowlist takes only so many entries, and you may have far more network ranges than that. This command squeezes your IPv4 and IPv6 ranges into as many CIDR prefixes as the vendor takes.

Merging ranges lets in addresses that you didn't ask for, which are called *extra*. The command covers every address that you want and none that you forbid. It lets in as few extra addresses as it can, and counts them exactly.

## Making a list
To build the command, you need Stet, Python 3.11 or later and a C compiler. The build writes a folder beside the command, which has to ship with it.

    $ stet release -o out/allowlist

Put the ranges that you want in one file, and any that must stay out in another. Then give the vendor's number of entries as `--limit`:

    $ printf '10.0.0.0/24\n10.0.2.0/24\n10.0.8.1-10.0.8.6\n192.0.2.7\n' > wanted.txt
    $ echo '10.0.4.0/24  # guest network' > forbidden.txt

    $ out/allowlist wanted.txt --forbid forbidden.txt --limit 3
    10.0.0.0/22         # 512 extra addresses
    10.0.8.0/29         # 2 extra addresses
    192.0.2.7/32        # 0 extra addresses
    # 3 entries (limit 3), 514 extra addresses in all.
    # One more entry would save 512 extra addresses.

Those three prefixes are the entries to give the vendor. All the rest of the report is comments. Add `--show-extra` to list the extra addresses under each entry too.

If no list fits, the command tells you the smallest limit that works:

    $ out/allowlist wanted.txt --forbid forbidden.txt --limit 2
    allowlist: a limit of 2 can't be met; the smallest limit that works is 3

A file has one range on each line, which is an address, a prefix or `FIRST-LAST`. A `#` starts a comment. Python's ipaddress reads each range, and a prefix with stray host bits, such as `10.0.0.1/24`, is refused. You can name several wanted files, and repeat `--forbid`.

Read the [warnings](#warnings) before you rely on a list.

## Fitting a vendor's rules
These options work in any combination. `--limit` is still required, and caps the whole list. Each limit and each list of lengths may be given only once. A repeat is refused with exit code 2, even if it has the same value.

| Option | Meaning |
|-|-|
| `--v4-lengths LIST`, `--v6-lengths LIST` | The prefix lengths that the family's entries may have, such as `8,16-32`, or `0-24` for nothing narrower than /24. The files may still have any ranges. They're split or widened as needed, and widening counts as extra. |
| `--v4-limit N`, `--v6-limit N` | The most entries that the family may have. What it doesn't use of `--limit` is open to the other. Either option adds a line for each family to the report. |

"One more entry" raises `--limit` by one, along with any limit of whichever family then saves more.

## Keeping an entry just as it is
`--keep PREFIX` puts that prefix in the list as an entry of its own, so that you can later delete it by itself. It's never widened, narrowed or split, and no other entry overlaps it. You can repeat the option, for either family.

    $ echo 10.0.0.0/22 > site.txt

    $ out/allowlist site.txt --keep 10.0.3.0/24 --limit 3
    10.0.0.0/23         # 0 extra addresses
    10.0.2.0/24         # 0 extra addresses
    10.0.3.0/24         # 0 extra addresses
    # 3 entries (limit 3), 0 extra addresses in all.
    # One more entry would save 0 extra addresses.

- PREFIX is an address or a prefix, written as in a file. A dashed range or stray host bits are refused with exit code 2, and so are two different prefixes that overlap. The same one given twice counts once, however it's spelled.
- Kept entries count toward the limits. The saving from one more entry, and the smallest limit that works, are those of lists that have them.
- Keeping an address doesn't make it wanted. A kept entry's addresses that aren't in your wanted files are extra, and it's printed even if all of them are.
- `--keep` doesn't override `--forbid` or the allowed lengths. A kept prefix that holds a forbidden address, or whose length isn't allowed, is refused with exit code 1.

## Warnings
### Naming files
**A file name straight after `--forbid FILE` is always refused,** however the option is spelled, since each `--forbid` takes just one file. So `--forbid banned/*` is refused if the pattern matches several, and so is `--forbid banned wanted`. Name the wanted files first, after another option, or after `--`.

**Don't join files with `cat`.** If one ends in a comment with no newline, the next one's first line becomes part of that comment. That can't be told from an ordinary comment, so the range is lost with no warning. To forbid every file in a folder, give each its own `--forbid`:

    $ mkdir -p banned
    $ echo 10.0.4.0/24 > banned/guests.txt
    $ echo 10.0.8.7 > banned/printer.txt

    $ bash -O dotglob -c 'files=(banned/*); out/allowlist wanted.txt --limit 5 "${files[@]/#/--forbid=}"'
    10.0.0.0/22         # 512 extra addresses
    10.0.8.0/30         # 1 extra address
    10.0.8.4/31         # 0 extra addresses
    10.0.8.6/32         # 0 extra addresses
    192.0.2.7/32        # 0 extra addresses
    # 5 entries (limit 5), 513 extra addresses in all.
    # One more entry would save 512 extra addresses.

That includes hidden files, and names with spaces. It's refused if the folder is missing or empty, or has a folder inside it.

### What the files hold
**Start from the original files each time.** A report can be read back as a file of ranges, but that makes its extra addresses wanted. They're then no longer counted as extra, and no higher limit will take them out again.

**A download that's cut off partway can't be told from a shorter list,** so check that it finished.

**An empty file or pipe is refused,** whether it's wanted or forbidden, since that's what a failed download leaves. It's empty if it has nothing but blank lines, apart from a byte-order mark. If you have nothing to list yet, put a comment in it, even a bare `#`.

**A line is refused if its comment holds what can look like a line break,** which is a vertical tab, a form feed, U+0085, U+2028 or U+2029. Some editors show those as line breaks, so a range that follows one would seem to count.

### Mixing IPv4 and IPv6
**`::ffff:10.0.0.1` and `10.0.0.1` are different addresses here,** so forbidding one doesn't forbid the other. A wide IPv6 entry can hold IPv4 addresses in that form, and `::/2` holds them all. If your vendor treats the two as the same, forbid both.

**A mixed list can open all of IPv4.** Every address counts the same, and one IPv6 gap is usually larger than the whole of IPv4, so the entries go to IPv6 first. To prevent that, cap IPv6, which leaves the rest to IPv4:

    $ printf '10.0.0.0/24\n192.0.2.0/24\n2001:db8::/64\n2001:db8:0:2::/64\n' > mixed.txt

    $ out/allowlist mixed.txt --limit 3 | head -1
    0.0.0.0/0           # 4,294,966,784 extra addresses

    $ out/allowlist mixed.txt --limit 3 --v6-limit 1
    10.0.0.0/24         # 0 extra addresses
    192.0.2.0/24        # 0 extra addresses
    2001:db8::/62       # 36,893,488,147,419,103,232 extra addresses
    # IPv4: 2 entries, 0 extra addresses.
    # IPv6: 1 entry (limit 1), 36,893,488,147,419,103,232 extra addresses.
    # 3 entries (limit 3), 36,893,488,147,419,103,232 extra addresses in all.
    # One more entry would save 36,893,488,147,419,103,232 extra addresses.

Or rule out wide IPv4 entries, as with `--v4-lengths 8-32`. `--v4-limit` doesn't help here, since it reserves nothing for IPv4.

### Large limits
**A very large limit is slow with any lengths.** At a limit of 100,000, a million addresses took 7 minutes and 1.1 GB. At that limit, 3,000 long dashed IPv6 ranges took 67 seconds, against 2 at a limit of 1,000.

**The list can be far longer than the files,** up to the limit, if the allowed lengths have wide gaps. If the limit allows, `--v4-lengths 32` turns one /10 into four million entries, which takes 3 seconds and 600 MB.

## Exit codes
| Exit code | Meaning |
|-|-|
| 0 | The list was printed. |
| 1 | A limit is too small, an address is both wanted and forbidden, every allowed entry for a wanted address holds a forbidden one, or a kept prefix holds one or has a length that isn't allowed. |
| 2 | An option, a file or a line is wrong, a file is empty, or the folder beside the command is missing. |
| 3 | The output couldn't be written in full. |
| 101 | The command crashed, or its Python process was killed or broke down. A lack of memory can be behind that, as when the system kills a process to free some. |
| 102 | Memory ran out, in the command or in its Python process. No list is printed. |

## Time and memory
With a limit of 10,000, it takes about 5 seconds for 100,000 addresses or prefixes, and about a minute and 1 GB for a million. A `FIRST-LAST` range takes as much memory as the prefixes that make it up, which can be dozens in IPv4 and hundreds in IPv6. So 100,000 ranges like `10.0.0.1-10.0.0.254` take 15 seconds and 900 MB, and 10,000 that each span nearly a /64 take 3 seconds and 700 MB.

Kept entries and the family limits cost next to nothing, and so do lengths that seldom split a range, such as `8,16-32`. Lengths with wide gaps, such as `8,16,24,32`, cost more as the limit grows, since there are more ways to spend it:

| Prefixes | Limit | Any length | Lengths with wide gaps |
|-|-|-|-|
| 3,000 | 1,000 | 0.2 seconds | 0.2 seconds |
| 100,000 | 10,000 | 8 seconds, 110 MB | 17 seconds, 180 MB |
| 100,000 | 100,000 | 3 seconds, 70 MB | 3 minutes, 270 MB |

A refusal only counts the entries, so it's quick however many are needed. For limits like 100,000, see the warnings about [large limits](#large-limits).

## What's proved
The proofs run from the files' bytes to the printed text, except for what Python makes of each line and each `--keep`. They hold for any number of files, any ranges, any kept prefixes, any lengths and any limits.

**Reading** (`read_policy` in src/inputs.stet, the readers that it calls, and src/main.stet)
- Before a list is printed, every file that's named is read, and Python is given every line that isn't blank or just a comment.
- The wanted addresses are just those that Python read in the wanted files, and likewise the forbidden ones.
- If a file can't be read, or is empty, or has a comment with one of the five characters that can look like a line break, or Python refuses one of its lines, no list is printed.
- Apart from that, the files are refused only if:
  - an address is both wanted and forbidden,
  - every allowed entry for some wanted address holds a forbidden one, or
  - a kept prefix holds a forbidden address, or has a length that isn't allowed.
- A file of only comments and blank lines is accepted if it has at least one comment and none holds one of those characters. It adds no address.
- The kept prefixes are just those that Python read in the `--keep` options. If Python refuses one, or it's a dashed range, no list is printed. Two kept prefixes are refused as overlapping only if they differ and share an address.

**Choosing** (`squeeze` in src/allowlist.stet)
- Every wanted address is covered and no forbidden one is, and the list is within every limit.
- Each entry is a prefix with an allowed length and no stray host bits, and no two overlap.
- Each kept prefix is in the list exactly once, and no other entry overlaps it.
- The count of extra addresses is exact, for each entry and in total.
- No list on those terms lets in fewer extra addresses, and no shorter one lets in as few.
- The saving from one more entry is exact, with that entry going to whichever family saves more.
- The limits are refused only if no list meets them. Each number that's then given is the smallest that works for its limit, and there's a list once each is raised to its number.

**Printing** (src/report.stet, src/prefixes.stet and src/main.stet)
- Apart from the help, all that goes to standard output is the report of that list, with its counts and its saving. If a family limit is given, each family's line has the number of its entries and the sum of their counts.
- Outside its comments, the report has the entries and nothing else. Stet's own CIDR parser reads each one back as the same addresses.
- `--show-extra` lists just the addresses under each entry that aren't wanted, once each, and they add up to the entry's count.
- Once the command line is accepted, the exit code is 0 if, and only if, the whole report was written.

## What's only tested
These jobs have tests, and no proof:
- Python reads each line, and refuses stray host bits. The tests compare it with a separate parser, on a stray bit in each position for each length, netmask and host mask, and on thousands of typos.
- The command line decides which files count as wanted or forbidden, and what the limits, the allowed lengths and the `--keep` options are. That includes allowing every length by default, refusing a repeated limit or list of lengths, and refusing a name straight after `--forbid FILE`.
- A valid `--keep` is accepted, in any spelling, and a run with no `--keep` gets past that check. The proofs only say what happens once it's accepted.
- A failure gets the right messages on standard error, and the right one of the exit codes 1, 2 and 3. That includes the files and lines that the messages name, their order, and which of several faults is reported.
- You're told when every allowed entry for a wanted address holds a forbidden one, and the lowest such address is named. It's proved that no list is printed then.
- Running out of memory in Python gives exit code 102.
- A run finishes without a panic. The proofs are about the runs that do.

Python runs in a sandbox, and the shape of its answers is checked on every call: there's one for each line, and a range's ends are in order and of one family. The search also checks on every call that it can trace its best count back to a list, and would panic if it couldn't.

The tests also compare the answers with a search of every possible list over 16 addresses, and over 8 of each family with drawn lengths, limits and kept prefixes. They compare the whole report with a count of each address in eight generated files. A script recounts the built command's output in Python, for 100,000 ranges in 300 files, with and without those options.

## Finding your way in the code
src/main.stet runs the first four of these jobs in order. NOTES.md has the rules that a change has to keep.

| Job | Where it is in src/ |
|-|-|
| Reading the command line | command_line.stet and lengths.stet |
| Reading what it names | inputs.stet, which calls keep_option.stet and range_files.stet. ranges.stet parses a file, notation.stet asks Python, and policy.stet checks that the terms don't clash. |
| Choosing the list | allowlist.stet, which calls tree.stet and search.stet |
| Writing the report | report.stet |
| Wording a refusal, and choosing its exit code | refusals.stet |

The tests in src/end_to_end/ run the whole command on a simulated machine, and the scripts in test/ run the built one. To check a change, run `stet prove --thorough` and then `stet test --thorough --scripts`.
