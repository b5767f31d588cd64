#!/usr/bin/env python3
"""Audits the longest day with a margin that has to be cut, in tenths and in whole percents."""
from longest import check

check(96, "margin 100%", whole_too=True)
