#!/usr/bin/env python3
"""Runs the built program, $PROGRAM, on long lists, and checks what it prints with Python's integers."""
import bisect
import ipaddress
import itertools
import os
import random
import re
import subprocess

WANTED_FILES = [f"wanted{number}" for number in range(300)]
FORBIDDEN_FILES = [f"forbidden{number}" for number in range(30)]


def position(address):
    """Puts IPv6 above IPv4, so that one sorted list can hold both."""
    return int(address) + (address.version << 128)


def bounds(network):
    start = position(network.network_address)
    return start, start + network.num_addresses


class Addresses:
    def __init__(self, networks):
        self.starts, self.ends = [], []
        for start, end in sorted(map(bounds, networks)):
            if self.ends and start <= self.ends[-1]:
                self.ends[-1] = max(self.ends[-1], end)
            else:
                self.starts.append(start)
                self.ends.append(end)
        self.totals = [0, *itertools.accumulate(end - start for start, end in zip(self.starts, self.ends))]

    def below(self, address):
        runs = bisect.bisect_left(self.starts, address)
        return self.totals[runs] - max(self.ends[runs - 1] - address, 0) if runs else 0

    def inside(self, network):
        start, end = bounds(network)
        return self.below(end) - self.below(start)


def random_network(rng):
    if rng.random() < 0.8:
        return ipaddress.IPv4Network((rng.getrandbits(32), rng.randint(20, 32)), strict=False)
    address = (0x2001 << 112) + (rng.getrandbits(24) << 88) + rng.getrandbits(rng.choice([8, 66, 88]))
    return ipaddress.IPv6Network((address, rng.randint(44, 128)), strict=False)


def run(limit, *options):
    forbid = [f"--forbid={name}" for name in FORBIDDEN_FILES]
    command = [os.environ["PROGRAM"], *WANTED_FILES, *forbid, "--limit", str(limit), *options]
    return subprocess.run(command, capture_output=True, text=True)


def extra_in(line):
    return int(re.search(r"([\d,]+) extra", line)[1].replace(",", ""))


def check_listed(line, listed, wanted):
    """Checks that the ranges under an entry's line are just its extra addresses, in order."""
    start, end = bounds(ipaddress.ip_network(line.split()[0]))
    count = 0
    for text in listed:
        first, _, last = text.removeprefix("#   ").partition("-")
        low, high = position(ipaddress.ip_address(first)), position(ipaddress.ip_address(last or first)) + 1
        assert start <= low < high <= end and wanted.below(low) == wanted.below(high), text
        count += high - low
        start = high + 1
    assert count == extra_in(line), line


def check_family(version, lengths, limit, line, rows):
    """Checks a family's entries against its options, and against its line in the summary."""
    own = [(entry, text) for entry, text in rows if entry.version == version]
    assert len(own) <= limit and all(entry.prefixlen in lengths for entry, _ in own)
    assert line.startswith(f"# IPv{version}: {len(own):,} entr") and f"(limit {limit:,})" in line, line
    assert extra_in(line) == sum(extra_in(text) for _, text in own), line


def check(limit, wanted, forbidden, shows_extra=False, families=(), kept=()):
    """Checks the list for this limit, and returns its extra addresses and its saving.

    `families` is empty, or has the version, the allowed lengths and the limit of each family.
    """
    options = ["--show-extra"] if shows_extra else []
    options += [f"--keep={network}" for network in kept]
    for version, lengths, own_limit in families:
        options += [f"--v{version}-lengths={','.join(map(str, lengths))}", f"--v{version}-limit={own_limit}"]
    result = run(limit, *options)
    assert result.returncode == 0, result.stderr
    *lines, total, saving = result.stdout.splitlines()
    lines, family_lines = (lines[:-2], lines[-2:]) if families else (lines, [])
    if shows_extra:
        blocks = [block.splitlines() for block in re.split(r"\n(?!#)", "\n".join(lines))]
        for line, *listed in blocks:
            check_listed(line, listed, wanted)
        lines = [block[0] for block in blocks]
    entries = [ipaddress.ip_network(line.split()[0]) for line in lines]

    assert len(entries) <= limit
    assert set(kept) <= set(entries)
    assert all(bounds(a)[1] <= bounds(b)[0] for a, b in itertools.pairwise(entries))
    assert sum(map(wanted.inside, entries)) == wanted.totals[-1]
    for entry, line in zip(entries, lines):
        assert forbidden.inside(entry) == 0, line
        assert extra_in(line) == entry.num_addresses - wanted.inside(entry), line
    assert extra_in(total) == sum(map(extra_in, lines))
    for family, line in zip(families, family_lines):
        check_family(*family, line, zip(entries, lines))
    return extra_in(total), extra_in(saving)


def save(names, networks):
    """Gives half of the networks to the last file, so that one is long, and shares out the rest."""
    half = len(networks) // 2
    shares = [networks[at : half : len(names) - 1] for at in range(len(names) - 1)]
    for name, share in zip(names, [*shares, networks[half:]]):
        with open(name, "w") as file:
            file.writelines(f"{network}\n" for network in share)
    return Addresses(networks)


def main():
    rng = random.Random(1)
    wanted = save(WANTED_FILES, [random_network(rng) for _ in range(100_000)])
    candidates = [random_network(rng) for _ in range(300)]
    forbidden = save(FORBIDDEN_FILES, [network for network in candidates if not wanted.inside(network)])

    smallest = int(re.search(r"the smallest limit that works is (\d+)", run(0).stderr)[1])
    refused = run(smallest - 1)
    assert (refused.returncode, refused.stdout) == (1, "")
    check(smallest, wanted, forbidden)

    extra, saving = check(10_000, wanted, forbidden)
    assert check(10_001, wanted, forbidden, shows_extra=True)[0] == extra - saving
    assert check(100_000, wanted, forbidden) == (0, 0)

    v4_lengths, v6_lengths = [*range(0, 21, 2), 24, 32], [*range(0, 65, 4), 128]
    check(10_000, wanted, forbidden, families=[(4, v4_lengths, 8_000), (6, v6_lengths, 3_000)])

    drawn = [random_network(rng) for _ in range(1_000)]
    allowed = [network for network in drawn if not forbidden.inside(network)]
    kept = [a for a in allowed if not any(a != b and a.overlaps(b) for b in allowed)]
    check(10_000, wanted, forbidden, kept=kept)


main()
