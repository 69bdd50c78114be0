#!/usr/bin/env python3
"""Measures the memory that the built program, $PROGRAM, takes to refuse a formula."""
import os
import random
import subprocess


def refuse(formula, *options):
    """Returns the capacity that the formula is said to need, and the peak memory in bytes."""
    with open("formula", "w") as file:
        file.write(formula)
    with open("formula") as file:
        command = [os.environ["PROGRAM"], *options]
        program = subprocess.Popen(
            command, stdin=file, stdout=subprocess.DEVNULL, stderr=subprocess.PIPE, text=True
        )
    message = program.stderr.read()
    _, status, usage = os.wait4(program.pid, 0)
    assert os.waitstatus_to_exitcode(status) == 1 and "needs a queue capacity" in message, message
    return int(message.split("capacity of ")[1].split(",")[0]), usage.ru_maxrss * 1024


def check(name, formula, needed):
    told, memory = refuse(formula)
    print(f"{name}: needs {told}, in {memory / 1e6:.0f} MB")
    assert told == needed and memory < 200e6, (name, told, memory)


def squares_twice(count):
    return "+".join([f"{i}*{i}" for i in range(1, count + 1)] * 2)


def random_products(count):
    draw = random.Random(1).random
    return "+".join(f"{int(draw() * 100) + 1}*{int(draw() * 100) + 1}" for _ in range(count))


check("squares, twice", squares_twice(16000), 16003)
check("random products", random_products(40000), 7470)


# ## Any formula, at any width


def drawn_formula(draw, count):
    """Joins uses of `count` values, in an order and with a nesting that keep many of them waiting."""
    spelling = draw.choice(["v{0}", "-v{0}", "({0}*{0})", "-({0})"])
    terms = [spelling.format(i) for i in range(count)]
    terms += draw.choice([terms, terms[::-1], draw.choices(terms, k=2 * count)])

    # Each group is a chain, which is as deep as it's long. Then the groups are chained too.
    group_size = draw.choice([1, 2, 7, count])
    groups = [chain(draw, terms[at : at + group_size]) for at in range(0, len(terms), group_size)]
    definitions = "".join(f"v{i}={i};" for i in range(count)) if "v" in spelling else ""
    return definitions + chain(draw, groups)


def chain(draw, terms):
    if draw.random() < 0.5:
        return f"({'+'.join(terms)})"
    return f"({'-('.join(terms)}{')' * len(terms)}"


# The allowance is for the runtime, and for this script, whose memory counts until the program starts.
allowance, bytes_per_byte = 40e6, 200
for seed in range(24):
    draw = random.Random(seed)
    formula = drawn_formula(draw, draw.choice([2000, 4000, 8000]))
    width = draw.choice([None, 1, 2, 3, 100, 2**63 - 1])
    options = ["--width", str(width)] if width else []
    needed, far_short = refuse(formula, "--capacity", "1", *options)
    again, just_short = refuse(formula, "--capacity", str(needed - 1), *options)
    memory = max(far_short, just_short)
    assert again == needed, (seed, again, needed)
    assert memory < allowance + bytes_per_byte * len(formula), (seed, width, len(formula), memory)
