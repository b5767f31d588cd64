"""Writes day files that are too long to type out."""
import random

from .audit import clock

LAST_SECOND = 48 * 3600 - 1


def drawn_day(seed):
    """A day of a real ferry's size."""
    rng = random.Random(seed)
    lines = [
        f"battery {rng.uniform(500, 1500):.1f} kWh",
        f"reserve {rng.uniform(5, 25):.1f}%",
        f"taper above {rng.uniform(50, 85):.1f}% {rng.uniform(600, 1500):.1f} kW",
        f"taper above {rng.uniform(86, 99):.1f}% {rng.uniform(100, 900):.1f} kW",
        f"start 05:30 {rng.uniform(30, 100):.1f}%",
    ]
    for knots in range(5, 15, 2):
        power = rng.uniform(0, 80) + knots**3 / 2
        lines.append(f"speed {knots + rng.random():.3f} kn {power:.1f} kW")
    for quay in "AB":  # C has no charger.
        lines.append(
            f"charger {quay} {rng.uniform(1200, 3000):.1f} kW {rng.uniform(0.5, 2):.4f} kr/kWh"
            f" plugging {rng.randrange(90)} s"
        )

    route, time = "ABABC", 6 * 3600
    for i in range(rng.randint(5, 48)):
        quay, to, sailing = route[i % 5], route[(i + 1) % 5], rng.randint(600, 1500)
        price = rng.choice([0, *(rng.uniform(0.2, 3) for _ in range(9))])
        lines.append(
            f"leg {quay} {clock(time)} {to} {clock(time + sailing)}"
            f" {sailing * rng.uniform(5, 9) / 3600:.3f} nm current {rng.uniform(-1.5, 1.5):.3f} kn"
            f" loading {rng.randint(2, 7)} min"
            + (f" price {price:.4f} kr/kWh" if quay != "C" and rng.random() < 0.5 else "")
        )
        time += sailing + rng.randint(300, 900)
    return "\n".join([*lines, f"end {clock(time)} {rng.randrange(45)}%"])


def longest_day(leg_count):
    """The longest day that a file can hold, with its legs spread evenly."""
    lines = [
        "battery 1000 kWh", "reserve 20%", "taper above 80% 600 kW", "taper above 90% 250 kW",
        "charger A 1500 kW 1 kr/kWh", "charger B 1000 kW 1 kr/kWh",
        "start 00:00 70%", f"end {clock(LAST_SECOND)} 50%",
    ]
    lines += [f"speed {knots} kn {40 + knots**3 // 2} kW" for knots in range(6, 13)]

    gap = LAST_SECOND // (leg_count + 1)
    sailing, loading = gap * 5 // 6, gap // 8
    for i in range(leg_count):
        departs = (i + 1) * gap
        lines.append(
            f"leg {'AB'[i % 2]} {clock(departs)} {'BA'[i % 2]} {clock(departs + sailing)}"
            f" {sailing * 7.5 / 3600:.3f} nm current {(i * 7 % 21 - 10) / 10} kn"
            f" loading {loading} s price {(5 + i * 11 % 23) / 10} kr/kWh"
        )
    return "\n".join(lines) + "\n"
