# Allowlist within a limit
Squeezes a long list of IPv4 and IPv6 ranges into a fixed number of CIDR prefixes. It covers every wanted address and no forbidden one, lets in as few extra addresses as it can, and counts them exactly.

## Running it
Building needs Python 3.11 or later and a C compiler. `stet release -o out/allowlist` writes the command, and a folder beside it that has to ship with it.

A file has one range on each line: an address, a prefix or `FIRST-LAST`. A `#` starts a comment. Python's ipaddress reads each one, and a prefix with stray host bits, such as `10.0.0.1/24`, is refused.

    $ printf '10.0.0.0/24\n10.0.2.0/24\n10.0.8.1-10.0.8.6\n192.0.2.7\n' > wanted.txt
    $ echo '10.0.4.0/24  # guest network' > forbidden.txt

    $ out/allowlist wanted.txt --forbid forbidden.txt --limit 3
    10.0.0.0/22         # 512 extra addresses
    10.0.8.0/29         # 2 extra addresses
    192.0.2.7/32        # 0 extra addresses
    # 3 entries (limit 3), 514 extra addresses in all.
    # One more entry would save 512 extra addresses.

    $ out/allowlist wanted.txt --forbid forbidden.txt --limit 2
    allowlist: a limit of 2 can't be met; the smallest limit that works is 3

`--show-extra` also lists the extra addresses under each entry. You can name several wanted files, and repeat `--forbid`.

| Exit code | Meaning |
|-|-|
| 0 | The list was printed. |
| 1 | The limit is too small, or an address is both wanted and forbidden. |
| 2 | An option, a file or a line is wrong. |
| 3 | The output couldn't be written in full. |

With a limit of 10,000, it takes about 4 seconds for 100,000 ranges, and 40 seconds and 800 MB for a million.

## What's proved
These hold for any ranges, once they've been read, and for any limit. The claims are on `squeeze` in src/allowlist.stet and `Policy.of` in src/policy.stet.
- Every wanted address is covered and no forbidden one is, by no more entries than the limit.
- Each entry is a prefix with no stray host bits, and no two overlap.
- The count of extra addresses is exact, for each entry and in total.
- No list of prefixes within the limit lets in fewer.
- One more entry can save just the number that's given, and no more.
- A limit is refused only if no list meets it, and the limit that's then given is the smallest that works.
- Ranges are refused as a conflict if, and only if, some address is both wanted and forbidden.

## What's only tested
- Reading the files, which includes all that Python does, such as refusing stray host bits. Python runs in a sandbox, and the shape of its answers is checked on every call.
- Printing the list, the counts and the messages, and the exit codes.
- That a run finishes without a panic. The proofs are about the runs that do.

The tests also compare the answers with a search of every possible list over 16 addresses, and recount the built command's output for 100,000 ranges in Python.
