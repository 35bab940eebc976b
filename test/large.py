#!/usr/bin/env python3
"""Runs the built program, $PROGRAM, on long lists, and checks what it prints with Python's integers."""
import bisect
import ipaddress
import itertools
import os
import random
import re
import subprocess


def bounds(network):
    """Puts IPv6 above IPv4, so that one sorted list can hold both."""
    start = int(network.network_address) + (network.version << 128)
    return start, start + network.num_addresses


class Addresses:
    def __init__(self, networks):
        self.starts, self.ends = [], []
        for start, end in sorted(map(bounds, networks)):
            if self.ends and start <= self.ends[-1]:
                self.ends[-1] = max(self.ends[-1], end)
            else:
                self.starts.append(start)
                self.ends.append(end)
        self.totals = [0, *itertools.accumulate(end - start for start, end in zip(self.starts, self.ends))]

    def below(self, address):
        runs = bisect.bisect_left(self.starts, address)
        return self.totals[runs] - max(self.ends[runs - 1] - address, 0) if runs else 0

    def inside(self, network):
        start, end = bounds(network)
        return self.below(end) - self.below(start)


def random_network(rng):
    if rng.random() < 0.8:
        return ipaddress.IPv4Network((rng.getrandbits(32), rng.randint(20, 32)), strict=False)
    address = (0x2001 << 112) + (rng.getrandbits(24) << 88) + rng.getrandbits(rng.choice([8, 66, 88]))
    return ipaddress.IPv6Network((address, rng.randint(44, 128)), strict=False)


def run(limit):
    command = [os.environ["PROGRAM"], "wanted", "--forbid", "forbidden", "--limit", str(limit)]
    return subprocess.run(command, capture_output=True, text=True)


def extra_in(line):
    return int(re.search(r"([\d,]+) extra", line)[1].replace(",", ""))


def check(limit, wanted, forbidden):
    """Checks the list for this limit, and returns its extra addresses and its saving."""
    result = run(limit)
    assert result.returncode == 0, result.stderr
    *lines, total, saving = result.stdout.splitlines()
    entries = [ipaddress.ip_network(line.split()[0]) for line in lines]

    assert len(entries) <= limit
    assert all(bounds(a)[1] <= bounds(b)[0] for a, b in itertools.pairwise(entries))
    assert sum(map(wanted.inside, entries)) == wanted.totals[-1]
    for entry, line in zip(entries, lines):
        assert forbidden.inside(entry) == 0, line
        assert extra_in(line) == entry.num_addresses - wanted.inside(entry), line
    assert extra_in(total) == sum(map(extra_in, lines))
    return extra_in(total), extra_in(saving)


def save(name, networks):
    with open(name, "w") as file:
        file.writelines(f"{network}\n" for network in networks)
    return Addresses(networks)


def main():
    rng = random.Random(1)
    wanted = save("wanted", [random_network(rng) for _ in range(100_000)])
    candidates = [random_network(rng) for _ in range(300)]
    forbidden = save("forbidden", [network for network in candidates if not wanted.inside(network)])

    smallest = int(re.search(r"the smallest limit that works is (\d+)", run(0).stderr)[1])
    refused = run(smallest - 1)
    assert (refused.returncode, refused.stdout) == (1, "")
    check(smallest, wanted, forbidden)

    extra, saving = check(10_000, wanted, forbidden)
    assert check(10_001, wanted, forbidden)[0] == extra - saving
    assert check(100_000, wanted, forbidden) == (0, 0)


main()
