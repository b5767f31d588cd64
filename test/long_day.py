#!/usr/bin/env python3
"""Plans the longest day that a file can hold, and checks the rules on the card as it's printed."""
import os
import subprocess

DAY = 48 * 3600 - 1


def clock(time):
    return f"{time // 3600:02}:{time // 60 % 60:02}:{time % 60:02}"


def seconds(text):
    return sum(int(part) * 60**place for place, part in enumerate(reversed(text.split(":"))))


def day_file(timetable, loading):
    lines = [
        "battery 1000 kWh", "reserve 20%", "taper above 80% 600 kW", "taper above 90% 250 kW",
        "charger A 1500 kW 1 kr/kWh", "charger B 1000 kW 1 kr/kWh",
        "start 00:00 70%", f"end {clock(DAY)} 50%",
    ]
    lines += [f"speed {knots} kn {40 + knots**3 // 2} kW" for knots in range(6, 13)]
    for i, (departs, due) in enumerate(timetable):
        lines.append(
            f"leg {'AB'[i % 2]} {clock(departs)} {'BA'[i % 2]} {clock(due)}"
            f" {(due - departs) * 7.5 / 3600:.3f} nm current {(i * 7 % 21 - 10) / 10} kn"
            f" loading {loading} s price {(5 + i * 11 % 23) / 10} kr/kWh"
        )
    return "\n".join(lines)


def check(leg_count):
    gap = DAY // (leg_count + 1)
    loading = gap // 8
    timetable = [(i * gap, i * gap + gap * 5 // 6) for i in range(1, leg_count + 1)]
    card = subprocess.check_output(
        [os.environ["PROGRAM"], "-"], input=day_file(timetable, loading), text=True
    )
    crossings, stops = (
        [row.split() for row in table.splitlines()[2:]] for table in card.split("\n\n")[1:3]
    )
    assert len(crossings) == leg_count and len(stops) == leg_count + 1

    now = 0
    for i, (_, _, begins, loads, waits, *_) in enumerate(stops):
        assert seconds(begins) == now
        now += seconds(loads) + seconds(waits)
        if i < leg_count:
            _, _, _, departs, _, _, _, sailing, arrives, level = crossings[i]
            assert seconds(loads) == loading
            assert now == seconds(departs) == timetable[i][0]
            now += seconds(sailing)
            assert now == seconds(arrives) <= timetable[i][1]
            assert float(level.rstrip("%")) >= 20
    assert now == DAY


check(96)
check(2000)
