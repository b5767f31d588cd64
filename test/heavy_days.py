#!/usr/bin/env python3
"""Audits the cards of drawn days that have a margin, whole and planned again from a quay."""
import re

from helpers.audit import Day, clock
from helpers.check import check
from helpers.days import drawn_day

cut = 0
for seed, margin in enumerate(["10%", "100%", "75%", "33.3%", "100%", "0.1%"] * 2):
    # The drawn batteries are so large that they'd allow any margin.
    day_file = re.sub("battery .*", f"battery 350 kWh\nmargin {margin}", drawn_day(seed))
    cut += "MARGIN CUT" in check(day_file, whole_too=True)

    # The ferry reaches one of its last calls at A very early, and just under the reserve.
    day = Day(day_file)
    index = max(i for i, call in enumerate(day.calls[:-2]) if call.quay == "A")
    level = f"{day.reserve * 100 / day.capacity - 0.1:.1f}%"
    at = clock(day.calls[index - 1].ends + 1)
    cut += "MARGIN CUT" in check(day_file, index + 1, at, level, whole_too=True)

assert 4 <= cut <= 20, cut
