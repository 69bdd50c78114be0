#!/usr/bin/env python3
"""Runs formulas and programs far larger than a student's through the built tool, $PROGRAM."""
import os
import re
import subprocess
import time


def run(text, capacity, *options):
    command = [os.environ["PROGRAM"], "--capacity", str(capacity), *options]
    return subprocess.run(command, input=text, capture_output=True, text=True)


def check_totals(name, output, width=None):
    """The totals have to be those of the listing and the cycles that were printed."""
    _, listing, trace, totals = re.split(r"\nlevel .*\n|\n\n", output.rstrip(), maxsplit=3)
    rows, cycles = listing.splitlines(), trace.splitlines()[::2]
    code_size = sum(len(row.rsplit("  ", 1)[1].split()) for row in rows)
    assert f"code size: {code_size:,} bytes, {len(rows):,} instructions\n" in totals, (name, totals)
    at_width = f" at width {width}" if width else ""
    assert f"cycles: {len(cycles)}{at_width}\n" in totals, (name, totals)
    assert sum(cycle.count(",") + 1 for cycle in cycles) == len(rows), name
    if width:
        assert max(cycle.count(",") + 1 for cycle in cycles) <= width, name


def check(name, formula, answer, needed, width=None):
    options = ["--width", str(width)] if width else []
    start = time.monotonic()
    refused = run(formula, needed - 1, *options)
    assert refused.returncode == 1, (name, refused.stderr)
    assert f"needs a queue capacity of {needed}," in refused.stderr, (name, refused.stderr)

    result = run(formula, needed, *options)
    assert result.returncode == 0, (name, result.stderr)
    assert f"\nanswer: {answer}\n" in result.stdout, (name, result.stdout[-200:])
    assert f"greatest queue length: {needed} of {needed}\n" in result.stdout, name
    check_totals(name, result.stdout, width)
    print(f"{name}: {time.monotonic() - start:.2f} s")


def check_program(name, program, formula, answer):
    """The formula that's shown has to be this one, and give the same answer when it's entered."""
    start = time.monotonic()
    result = run(", ".join(program), 16, "--program")
    seconds = time.monotonic() - start
    assert result.returncode == 0, (name, result.stderr)
    assert f"\n\ncomputes: {formula}\n\ncycle 1 " in result.stdout, name
    assert f"\nanswer: {answer}\n" in result.stdout, (name, result.stdout[-200:])
    assert f" bytes, {len(program):,} instructions\n" in result.stdout, name
    assert seconds < 10, (name, seconds)
    assert f"\nanswer: {answer}\n" in run(formula, 16).stdout, name
    print(f"{name}: {seconds:.2f} s")


def balanced_sum(terms):
    while len(terms) > 1:
        terms = [f"({left}+{right})" for left, right in zip(terms[::2], terms[1::2])]
    return terms[0]


def define_names(count):
    names = [f"v{i}" for i in range(count)]
    return names, "".join(f"{name}={i};" for i, name in enumerate(names))


size = 1 << 17
check("long", "0" + "-1" * size, -size, 2)
check("nested", "1-(" * size + "5" + ")" * size, 5, 3)
wide_sum = balanced_sum([str(i) for i in range(size)])
check("wide", wide_sum, sum(range(size)), size)
check("long, at width 1", "0" + "-1" * size, -size, 2, width=1)
check("wide, at width 4,096", wide_sum, sum(range(size)), size, width=4096)

# Finding a cycle's instructions mustn't look past the width, or this would take 10^10 steps.
start = time.monotonic()
refused = run(wide_sum, 16, "--width", "1")
assert refused.returncode == 1 and f"capacity of {size}," in refused.stderr, refused.stderr
assert time.monotonic() - start < 5

names, definitions = define_names(size)
check("crossed", definitions + balanced_sum(names + names[::-1]), 2 * sum(range(size)), 2 * size)

# Each value rotates through every level between its two uses, which makes a million instructions.
names, definitions = define_names(1000)
check("carried", definitions + "+".join(names + names[::-1]), 2 * sum(range(1000)), 1002)

check_program("negated", ["load 5"] + ["neg"] * size, "-(" * size + "5" + ")" * size, 5)
check_program("rotated", ["load 5"] + ["rotate"] * size, "5", 5)
check_program(
    "nested on the left",
    ["load 0"] + ["load 1", "sub"] * size,
    "(" * (size - 1) + "0 - 1" + ") - 1" * (size - 1),
    -size,
)
check_program(
    "nested on the right",
    ["load 5"] + ["load 1", "rotate", "sub"] * size,
    "1 - (" * (size - 1) + "1 - 5" + ")" * (size - 1),
    5,
)

# Without names, this formula would double in length with each copy.
squares = "".join(f"t{i + 1} = t{i} * t{i}; " for i in range(1, size))
check_program(
    "squared", ["load 1"] + ["copy 0", "mul"] * size, f"t1 = 1; {squares}t{size} * t{size}", 1
)
