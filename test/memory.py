#!/usr/bin/env python3
"""Runs the built program, $PROGRAM, with less and less memory to spare in its Python process."""
import os
import subprocess

# In megabytes. The first is enough for Python to start and be handed the lines, but not to read them.
TOO_LITTLE, ENOUGH = 64, 192


def run(arguments, megabytes=None):
    limit = {} if megabytes is None else {"STET_FOREIGN_MB": str(megabytes)}
    result = subprocess.run([os.environ["PROGRAM"], *arguments], env=os.environ | limit, capture_output=True)
    return result.returncode, result.stdout, result.stderr


def check(*arguments):
    """Closes in on the least memory that works, so that Python runs out at ever later steps.

    Each run gives the same answer as with no limit, or else exits with 102 and prints no list.
    """
    expected = run(arguments)
    low, high = TOO_LITTLE, ENOUGH
    while high - low > 2:
        middle = (low + high) // 2
        code, out, err = run(arguments, middle)
        if (code, out, err) == expected:
            high = middle
        else:
            assert (code, out) == (102, b""), f"exit code {code} with {middle} MB: {err[:200]}"
            low = middle
    assert TOO_LITTLE < low and high < ENOUGH, "every run ended in the same way"


def save(name, text):
    with open(name, "w") as file:
        file.write(text)
    return name


check(save("many", "10.0.0.0/8\n" * 150_000), "--limit=1")
check(save("one", "::1\n"), "--limit=1", "--forbid", save("long", "11." * 1_000_000))
