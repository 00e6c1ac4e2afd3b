#!/usr/bin/env python3
"""Runs README.md's examples in order, and compares what one prints with any CSV that follows it."""
import os
import re
import subprocess
from pathlib import Path

readme = Path(__file__).parent.parent.joinpath("README.md").read_text()
examples = re.findall(r"```sh\n(.*?)```\n(?:\n```csv\n(.*?)```)?", readme, re.DOTALL)
assert examples

# The program is already built, so a link stands in for the command that builds it.
BUILD = "stet release -o out/memcurve\n"
os.mkdir("out")
os.symlink(os.environ["PROGRAM"], "out/memcurve")

for commands, shown in examples:
    print(commands, flush=True)
    script = commands.removeprefix(BUILD)
    printed = subprocess.run(["sh", "-ec", script], stdout=subprocess.PIPE, text=True, check=True).stdout
    assert not shown or printed == shown, printed
