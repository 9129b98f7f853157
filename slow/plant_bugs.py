#!/usr/bin/env python3
"""Plants each bug of bugs.txt in a copy of the project, and checks that a test then fails.

    slow/plant_bugs.py [WORDS...]

With arguments, it plants only the bugs whose titles contain one of them.
"""
import shutil
import subprocess
import sys
import tempfile
from pathlib import Path

PROJECT = Path(__file__).resolve().parent.parent


def failed_test(folder):
    """Returns the first failure's line, or None if the tests pass. The quick run catches most bugs."""
    for options in [[], ["--thorough"]]:
        run = subprocess.run(["stet", "test", *options], cwd=folder, capture_output=True, text=True)
        if run.returncode != 0:
            said = run.stdout + run.stderr
            failures = [line for line in said.splitlines() if ": failed" in line]
            assert failures, f"the tests didn't run:\n{said}"
            return failures[0]
    return None


missed = 0
with tempfile.TemporaryDirectory() as scratch:
    for name in ["src", "example"]:
        shutil.copytree(PROJECT / name, Path(scratch, name))
    shutil.copy(PROJECT / "package.stet", scratch)

    for bug in (PROJECT / "slow/bugs.txt").read_text().split("\n\n")[1:]:
        title, right, wrong = bug.splitlines()
        if not any(words in title for words in sys.argv[1:] or [""]):
            continue

        module = Path(scratch, "src", title.split(":")[0] + ".stet")
        source = module.read_text()
        assert source.count(right) == 1, f"{title}: its code isn't there just once"
        module.write_text(source.replace(right, wrong))
        failure = failed_test(scratch)
        module.write_text(source)
        print(f"{title}\n    {failure or 'NOT CAUGHT'}", flush=True)
        missed += failure is None

sys.exit(f"{missed} not caught" if missed else 0)
