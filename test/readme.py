#!/usr/bin/env python3
"""Runs each command that README.md shows after a `$`, and expects the text that's under it."""
import re
import subprocess
import textwrap
from pathlib import Path

top = Path(__file__).resolve().parent.parent
readme = (top / "README.md").read_text("utf-8")
examples = re.findall(r"^    \$ (.*)\n((?:\n?    .*\n)+)", readme, re.MULTILINE)
assert len(examples) == readme.count("    $ ") > 0

for command, shown in examples:
    printed = subprocess.run(
        command.replace("tmp/ferryplan", '"$PROGRAM"'),
        shell=True, cwd=top, stdout=subprocess.PIPE, stderr=subprocess.STDOUT, encoding="utf-8",
    ).stdout
    assert printed == textwrap.dedent(shown), f"{command}\n{printed}"
