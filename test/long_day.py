#!/usr/bin/env python3
"""Audits the longest day, with usual legs and with very many."""
from longest import check

check(96)
check(2000)
