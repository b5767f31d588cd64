#!/usr/bin/env python3
"""Audits the longest day, with usual legs and with very many."""
from helpers.check import check
from helpers.days import longest_day

check(longest_day(96), whole_too=False)
check(longest_day(2000), whole_too=False)
