#!/usr/bin/env python3
"""Pastes formulas into the built program, $PROGRAM, on a real terminal, which cuts long lines."""
import os
import pty
import re
import subprocess
import threading


def paste(formula):
    """Returns the program's exit code, and all that the terminal showed."""
    keyboard, terminal = pty.openpty()
    program = subprocess.Popen([os.environ["PROGRAM"]], stdin=terminal, stdout=terminal, stderr=terminal)
    os.close(terminal)
    threading.Thread(target=os.write, args=(keyboard, f"{formula}\n\x04".encode())).start()
    shown = b""
    try:
        while chunk := os.read(keyboard, 1 << 16):
            shown += chunk
    except OSError:  # That's how Linux says that the program has closed the terminal.
        pass
    os.close(keyboard)
    return program.wait(), shown.decode()


def outcome(formula):
    exit_code, shown = paste(formula)
    return exit_code, re.findall(r"answer: (\d+)", shown), shown.count("queue-machine: line 1: ")


def sum_of_ones(count):
    return "+".join(["1"] * count)


for count, expected in [(1000, (0, ["1000"], 0)), (3000, (1, [], 1))]:
    actual = outcome(sum_of_ones(count))
    assert actual == expected, (count, actual)
