#!/usr/bin/env python3
"""Runs formulas that are far larger than a student's through the built program, $PROGRAM."""
import os
import re
import subprocess
import time


def run(formula, capacity):
    command = [os.environ["PROGRAM"], "--capacity", str(capacity)]
    return subprocess.run(command, input=formula, capture_output=True, text=True)


def check_totals(name, output):
    """The totals have to be those of the listing and the cycles that were printed."""
    _, listing, trace, totals = re.split(r"\nlevel .*\n|\n\n", output.rstrip(), maxsplit=3)
    rows, cycles = listing.splitlines(), trace.splitlines()[::2]
    code_size = sum(len(row.rsplit("  ", 1)[1].split()) for row in rows)
    assert f"code size: {code_size:,} bytes, {len(rows):,} instructions\n" in totals, (name, totals)
    assert f"cycles: {len(cycles)}\n" in totals, (name, totals)
    assert sum(cycle.count(",") + 1 for cycle in cycles) == len(rows), name


def check(name, formula, answer, needed):
    start = time.monotonic()
    refused = run(formula, needed - 1)
    assert refused.returncode == 1, (name, refused.stderr)
    assert f"needs a queue capacity of {needed}," in refused.stderr, (name, refused.stderr)

    result = run(formula, needed)
    assert result.returncode == 0, (name, result.stderr)
    assert f"\nanswer: {answer}\n" in result.stdout, (name, result.stdout[-200:])
    assert f"greatest queue length: {needed} of {needed}\n" in result.stdout, name
    check_totals(name, result.stdout)
    print(f"{name}: {time.monotonic() - start:.2f} s")


def balanced_sum(terms):
    while len(terms) > 1:
        terms = [f"({left}+{right})" for left, right in zip(terms[::2], terms[1::2])]
    return terms[0]


def define_names(count):
    names = [f"v{i}" for i in range(count)]
    return names, "".join(f"{name}={i};" for i, name in enumerate(names))


size = 1 << 17
check("long", "0" + "-1" * size, -size, 2)
check("nested", "1-(" * size + "5" + ")" * size, 5, 3)
check("wide", balanced_sum([str(i) for i in range(size)]), sum(range(size)), size)

names, definitions = define_names(size)
check("crossed", definitions + balanced_sum(names + names[::-1]), 2 * sum(range(size)), 2 * size)

# Each value rotates through every level between its two uses, which makes a million instructions.
names, definitions = define_names(1000)
check("carried", definitions + "+".join(names + names[::-1]), 2 * sum(range(1000)), 1002)
