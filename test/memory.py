#!/usr/bin/env python3
"""Measures the memory that the built program, $PROGRAM, takes to refuse a formula."""
import os
import random
import subprocess


def refuse(formula, *options):
    """Returns the capacity that the formula is said to need, and the peak memory in bytes."""
    with open("formula", "w") as file:
        file.write(formula)
    with open("formula") as file:
        command = [os.environ["PROGRAM"], *options]
        program = subprocess.Popen(
            command, stdin=file, stdout=subprocess.DEVNULL, stderr=subprocess.PIPE, text=True
        )
    message = program.stderr.read()
    _, status, usage = os.wait4(program.pid, 0)
    assert os.waitstatus_to_exitcode(status) == 1 and "needs a queue capacity" in message, message
    return int(message.split("capacity of ")[1].split(",")[0]), usage.ru_maxrss * 1024


def check(name, formula, needed):
    told, memory = refuse(formula)
    print(f"{name}: needs {told}, in {memory / 1e6:.0f} MB")
    assert told == needed and memory < 200e6, (name, told, memory)


def squares_twice(count):
    return "+".join([f"{i}*{i}" for i in range(1, count + 1)] * 2)


def random_products(count):
    draw = random.Random(1).random
    return "+".join(f"{int(draw() * 100) + 1}*{int(draw() * 100) + 1}" for _ in range(count))


check("squares, twice", squares_twice(16000), 16003)
check("random products", random_products(40000), 7470)
