#!/usr/bin/env python3
# Runs the examples in README.md in order, with the built program, and compares what they print.
import re
import subprocess

from helpers import README, code_blocks, put_on_path

put_on_path()
examples = [
    example
    for block in code_blocks(README)
    for example in re.split(r"^\$ ", re.sub(r"^    ", "", block, flags=re.M), flags=re.M)[1:]
]
assert len(examples) == README.count("\n    $ ") > 0

for example in examples:
    command, shown = example.split("\n", 1)
    done = subprocess.run(command, shell=True, capture_output=True, text=True)
    expected = (1, "", shown) if shown.startswith("subtree: ") else (0, shown, "")
    assert (done.returncode, done.stdout, done.stderr) == expected, done
