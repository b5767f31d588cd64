#!/usr/bin/env python3
"""Audits the printed cards of the example, and of drawn days of a real ferry's size."""
from pathlib import Path

from helpers.check import check
from helpers.days import drawn_day

check((Path(__file__).parent.parent / "examples/fjord.day").read_text("utf-8"), whole_too=True)
for seed in range(40):
    check(drawn_day(seed), whole_too=seed < 10)
