"""Checks a card in whole percents against the same day's card in tenths, once that's audited."""
import re
from fractions import Fraction
from math import ceil, floor

from .audit import HALF, seconds, split_table

LEVEL = r"([\d.]+)%"


def levels(text):
    return [Fraction(number) for number in re.findall(LEVEL, text)]


def nearest(percent):
    return floor(percent + HALF)


def is_safe(voyage, crossings, stops, up_to):
    """Sails the day with a crew that goes by the gauge or the clock, whichever gives it less."""
    day, level = voyage.day, voyage.day.start_level
    for index, stop in enumerate(stops):
        if index in up_to:
            by_gauge = ceil(Fraction(up_to[index] * day.capacity, 100))
            by_clock = day.charged(level, day.calls[index].charger, seconds(stop[5]))
            level = max(level, min(by_gauge, by_clock))
        if index < len(crossings):
            arrives = seconds(crossings[index][9])
            used = next(joules for time, joules in day.ways(index) if time == arrives)
            if voyage.heavy.reach(index, level, arrives, used) < voyage.least[index + 1]:
                return False
            level -= used
    return level >= day.end_level


def audit_whole(voyage, tenths_card, whole_card):
    """`voyage` is what `audit` returned for the card in tenths."""
    heading, body = tenths_card.split("\n\n", 1)
    assert whole_card.startswith(heading + "\n\n")
    whole_body = whole_card.split("\n\n", 1)[1]
    assert re.sub(LEVEL, "%", body).split() == re.sub(r"\d+%", "%", whole_body).split()

    tenths, whole = body.split("\n\n"), whole_body.split("\n\n")
    whole_rows, _ = split_table(whole[0])
    assert set(map(len, whole_rows)) == {len(whole[0].splitlines()[1])}  # The rows line up.

    # A level that's rounded down to a tenth has the same nearest percent as the exact one.
    crossings, stops = ([row.split() for row in split_table(table)[0]] for table in tenths[:2])
    for row, whole_row in zip(crossings, whole_rows):
        before, least, after = levels(" ".join(row))
        assert levels(whole_row) == [nearest(before), ceil(least), nearest(after)]
    assert levels(whole[2]) == [nearest(level) for level in levels(tenths[2])]

    charging = [index for index, row in enumerate(stops) if row[5] != "-"]
    rounded_up = {index: ceil(levels(stops[index][6])[0]) for index in charging}
    printed = dict(zip(charging, levels(whole[1])))
    assert is_safe(voyage, crossings, stops, printed)
    assert printed == rounded_up
