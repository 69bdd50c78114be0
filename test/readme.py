#!/usr/bin/env python3
"""Runs each `$` example in README.md on the built program, $PROGRAM, and compares what it prints."""
import os
import pathlib
import re
import subprocess

page = (pathlib.Path(__file__).resolve().parent.parent / "README.md").read_text()
os.mkdir("tmp")
os.symlink(os.environ["PROGRAM"], "tmp/main")

# An example's output runs up to the next command or the end of its block.
examples = re.findall(r"^\$ (.*?)\n(.*?)(?=^\$ |^```)", page, re.MULTILINE | re.DOTALL)
assert examples
for command, shown in examples:
    result = subprocess.run(
        command, shell=True, stdout=subprocess.PIPE, stderr=subprocess.STDOUT, text=True
    )
    assert result.stdout == shown, (command, result.stdout)
