#!/usr/bin/env python3
"""Pastes formulas into the built program, $PROGRAM, on a real terminal, which cuts long lines."""
import os
import pty
import re
import subprocess
import termios
import threading


def run(keys, has_piped_output):
    """Returns the exit code, the answers, and the numbers of the lines that were refused."""
    keyboard, terminal = pty.openpty()
    modes = termios.tcgetattr(terminal)
    modes[3] &= ~termios.ECHO  # An echo could land in the middle of the program's output.
    termios.tcsetattr(terminal, termios.TCSANOW, modes)
    command = '"$PROGRAM" | cat' if has_piped_output else '"$PROGRAM"'
    program = subprocess.Popen(
        ["bash", "-o", "pipefail", "-c", command], stdin=terminal, stdout=terminal, stderr=terminal
    )
    os.close(terminal)
    threading.Thread(target=os.write, args=(keyboard, f"{keys}\x04".encode())).start()
    shown = b""
    try:
        while chunk := os.read(keyboard, 1 << 16):
            shown += chunk
    except OSError:  # That's how Linux says that the program has closed the terminal.
        pass
    os.close(keyboard)
    answers = re.findall(rb"answer: (\d+)", shown)
    refused = re.findall(rb"queue-machine: line (\d+): a terminal may cut", shown)
    return program.wait(), [int(answer) for answer in answers], [int(line) for line in refused]


def check(name, line, answer):
    """An answer of None means that the line has to be refused. The next one is run either way."""
    expected = (1, [4], [1]) if answer is None else (0, [answer, 4], [])
    for has_piped_output in [False, True]:
        actual = run(f"{line}\n7-3\n", has_piped_output)
        assert actual == expected, (name, has_piped_output, actual)


check("3,000 ones", "+".join(["1"] * 3000), None)
check("erased after the cut", "+".join(["1"] * 3000) + "\x7f\x7f", None)

# The cut may leave a shorter number, a shorter sum, a mistake or a blank line.
for size in [10, 3999, 4000, 4001, *range(4093, 4104), 20000]:
    check(f"{size} bytes", "10+20+300".rjust(size), 330 if size <= 4000 else None)

# Ctrl-V lets a CR through. That ends a line for the program, but doesn't empty the terminal's buffer.
for size in [10, 3994, 3995, *range(4087, 4094), 20000]:
    expected = (0, [3, 330, 4], []) if size <= 3994 else (1, [3, 4], [2])
    actual = run(f"1 + 2\x16\r{'10+20+300'.rjust(size)}\n7-3\n", has_piped_output=False)
    assert actual == expected, (size, actual)
