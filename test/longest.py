"""Plans the longest day that a file can hold, and audits the card as it's printed."""
import os
import subprocess

from audit import audit, clock
from audit_whole import audit_whole

DAY = 48 * 3600 - 1


def day_file(timetable, loading):
    lines = [
        "battery 1000 kWh", "reserve 20%", "taper above 80% 600 kW", "taper above 90% 250 kW",
        "charger A 1500 kW 1 kr/kWh", "charger B 1000 kW 1 kr/kWh",
        "start 00:00 70%", f"end {clock(DAY)} 50%",
    ]
    lines += [f"speed {knots} kn {40 + knots**3 // 2} kW" for knots in range(6, 13)]
    for i, (departs, due) in enumerate(timetable):
        lines.append(
            f"leg {'AB'[i % 2]} {clock(departs)} {'BA'[i % 2]} {clock(due)}"
            f" {(due - departs) * 7.5 / 3600:.3f} nm current {(i * 7 % 21 - 10) / 10} kn"
            f" loading {loading} s price {(5 + i * 11 % 23) / 10} kr/kWh"
        )
    return "\n".join(lines)


def check(leg_count, margin="", whole_too=False):
    gap = DAY // (leg_count + 1)
    loading = gap // 8
    timetable = [(i * gap, i * gap + gap * 5 // 6) for i in range(1, leg_count + 1)]
    text = day_file(timetable, loading) + "\n" + margin
    program = [os.environ["PROGRAM"], "-"]
    card = subprocess.check_output(program, input=text, text=True)
    voyage = audit(text, card)
    if whole_too:
        whole = subprocess.check_output([*program, "--whole"], input=text, text=True)
        audit_whole(voyage, card, whole)
