"""Runs the built program on a day file, and audits the card that it prints."""
import os
import subprocess

from .audit import audit
from .audit_whole import audit_whole


def check(day_file, *position, whole_too):
    """`position` has the values of --leg, --at and --level. Returns the card in tenths."""
    options = [f"--{name}={value}" for name, value in zip(["leg", "at", "level"], position)]
    try:
        program = [os.environ["PROGRAM"], "-", *options]
        card = subprocess.check_output(program, input=day_file, encoding="utf-8")
        voyage = audit(day_file, card, position)
        if whole_too:
            whole = subprocess.check_output([*program, "--whole"], input=day_file, encoding="utf-8")
            audit_whole(voyage, card, whole)
    except Exception:
        print(day_file, options, sep="\n")
        raise
    return card
