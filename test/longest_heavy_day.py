#!/usr/bin/env python3
"""Audits the longest day with a margin that has to be cut, in tenths and in whole percents."""
from helpers.check import check
from helpers.days import longest_day

check(longest_day(96) + "margin 100%", whole_too=True)
