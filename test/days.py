"""Draws days of a real ferry's size, and audits the cards that the built program prints."""
import os
import random
import subprocess

from audit import audit, clock
from audit_whole import audit_whole


def drawn_day(seed):
    rng = random.Random(seed)
    lines = [
        f"battery {rng.uniform(500, 1500):.1f} kWh",
        f"reserve {rng.uniform(5, 25):.1f}%",
        f"taper above {rng.uniform(50, 85):.1f}% {rng.uniform(600, 1500):.1f} kW",
        f"taper above {rng.uniform(86, 99):.1f}% {rng.uniform(100, 900):.1f} kW",
        f"start 05:30 {rng.uniform(30, 100):.1f}%",
    ]
    for knots in range(5, 15, 2):
        power = rng.uniform(0, 80) + knots**3 / 2
        lines.append(f"speed {knots + rng.random():.3f} kn {power:.1f} kW")
    for quay in "AB":  # C has no charger.
        lines.append(
            f"charger {quay} {rng.uniform(1200, 3000):.1f} kW {rng.uniform(0.5, 2):.4f} kr/kWh"
            f" plugging {rng.randrange(90)} s"
        )

    route, time = "ABABC", 6 * 3600
    for i in range(rng.randint(5, 48)):
        quay, to, sailing = route[i % 5], route[(i + 1) % 5], rng.randint(600, 1500)
        price = rng.choice([0, *(rng.uniform(0.2, 3) for _ in range(9))])
        lines.append(
            f"leg {quay} {clock(time)} {to} {clock(time + sailing)}"
            f" {sailing * rng.uniform(5, 9) / 3600:.3f} nm current {rng.uniform(-1.5, 1.5):.3f} kn"
            f" loading {rng.randint(2, 7)} min"
            + (f" price {price:.4f} kr/kWh" if quay != "C" and rng.random() < 0.5 else "")
        )
        time += sailing + rng.randint(300, 900)
    return "\n".join([*lines, f"end {clock(time)} {rng.randrange(45)}%"])


def check(day_file, *position, whole_too=True):
    options = [f"--{name}={value}" for name, value in zip(["leg", "at", "level"], position)]
    try:
        program = [os.environ["PROGRAM"], "-", *options]
        card = subprocess.check_output(program, input=day_file, encoding="utf-8")
        voyage = audit(day_file, card, position)
        if whole_too:
            whole = subprocess.check_output([*program, "--whole"], input=day_file, encoding="utf-8")
            audit_whole(voyage, card, whole)
    except Exception:
        print(day_file, options, sep="\n")
        raise
    return card
