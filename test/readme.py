#!/usr/bin/env python3
"""Runs each command that README.md shows after a $, and checks that it prints what's shown below it."""
import os
import re
import subprocess
import textwrap
from pathlib import Path

PROJECT = Path(__file__).resolve().parent.parent

# This runs in an empty folder, and the program is already built.
Path("example").symlink_to(PROJECT / "example")
Path("tmp").mkdir()
Path("tmp/mend").symlink_to(os.environ["PROGRAM"])

readme = (PROJECT / "README.md").read_text().replace("\\\n", "")
examples = re.findall(r"^    \$ (tmp/mend .*)\n((?:    .*\n)*)", readme, re.M)
assert len(examples) == 3, examples
for command, shown in examples:
    run = subprocess.run(command, shell=True, stdout=subprocess.PIPE, stderr=subprocess.STDOUT, text=True, timeout=60)
    assert run.stdout == textwrap.dedent(shown), f"{command}\n{run.stdout}"
