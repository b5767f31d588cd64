"""Checks every figure on a printed card against the day file, in exact fractions.

It works from README.md and NOTES.md, and shares nothing with the program. A card only shows rounded
levels, so the audit carries the range of joules that agrees with all that it has read so far. The
card is wrong if that range is ever empty. Quay names have to be single words.
"""
import re
from bisect import bisect_left
from collections import namedtuple
from fractions import Fraction
from itertools import takewhile
from math import ceil, floor

KWH = 3_600_000
HALF = Fraction(1, 2)
LEAST = '"Least" is the lowest level, rounded up, to leave with and still finish the day.'
PLAN_AGAIN = 'Before leaving with less than "Battery", plan again, even if you have "Least".'
UNPLUG = 'Unplug at the "Up to" level, or sooner if the ferry has to leave.'

Charger = namedtuple("Charger", "power price plugging")
Call = namedtuple("Call", "quay charger loading ends")
Leg = namedtuple("Leg", "miles current due")


def seconds(text):
    return sum(int(part) * 60**place for place, part in enumerate(reversed(text.split(":"))))


def time_of_day(text):
    return seconds(text if text.count(":") == 2 else text + ":00")


def clock(time):
    return f"{time // 3600:02}:{time // 60 % 60:02}:{time % 60:02}"


def to_hundredths(number):
    return Fraction(floor(number * 100 + HALF), 100)


def number_after(words, keyword, default=0):
    if keyword not in words:
        return default
    at = words.index(keyword)
    return Fraction(words[at + 1]) * (60 if words[at + 2] == "min" else 1)


class Range(namedtuple("Range", "low high")):
    """The joules that something may be, with both ends included."""

    def __add__(self, other):
        return Range(self.low + other.low, self.high + other.high)

    def shifted(self, joules):
        return Range(self.low + joules, self.high + joules)

    def within(self, other):
        low, high = max(self.low, other.low), min(self.high, other.high)
        assert low <= high, f"{self} doesn't agree with {other}"
        return Range(low, high)


def rounded_down(number, last_place, joules_each):
    """The amounts that are shown as this number."""
    return Range(ceil(number * joules_each), ceil((number + last_place) * joules_each) - 1)


def rounded_up(number, last_place, joules_each):
    return Range(floor((number - last_place) * joules_each) + 1, floor(number * joules_each))


def rounded(number, last_place, joules_each):
    return rounded_down(number - last_place / 2, last_place, joules_each)


def shown_kwh(text):
    return rounded(Fraction(text), Fraction(1, 10), KWH)


class Day:
    def __init__(self, text):
        lines = {}
        for line in re.split("\r\n|[\n\r\v\f\x85\u2028\u2029]", text):
            if words := line.partition("#")[0].split():
                lines.setdefault(words[0], []).append(words[1:])

        [start], [end] = lines["start"], lines["end"]
        self.capacity = int(Fraction(lines["battery"][0][0]) * KWH)
        self.reserve = self.shown_level(lines["reserve"][0][0]).low
        self.start, self.start_level = time_of_day(start[0]), self.shown_level(start[1]).low
        self.end_level = self.shown_level(end[1]).low if end[1:] else 0
        self.curve = sorted((Fraction(w[0]), Fraction(w[2]) * 1000) for w in lines["speed"])
        self.tapers = [
            (self.shown_level(w[1]).low, int(Fraction(w[2]) * 1000)) for w in lines["taper"]
        ]
        chargers = {
            w[0]: Charger(int(Fraction(w[1]) * 1000), Fraction(w[3]), number_after(w, "plugging"))
            for w in lines.get("charger", [])
        }

        self.calls, self.legs = [], []
        for quay, departs, to, due, miles, *rest in lines["leg"]:
            if charger := chargers.get(quay):
                charger = charger._replace(price=number_after(rest, "price", charger.price))
            loading = number_after(rest, "loading")
            self.calls.append(Call(quay, charger, loading, time_of_day(departs)))
            self.legs.append(Leg(Fraction(miles), number_after(rest, "current"), time_of_day(due)))
        self.calls.append(Call(to, chargers.get(to), 0, time_of_day(end[0])))
        self.margin = Fraction(lines["margin"][0][0][:-1]) / 100 if "margin" in lines else None
        self.first_leg = 1

    def plan_again(self, leg, at, level):
        self.first_leg = int(leg)
        self.start, self.start_level = time_of_day(at), self.shown_level(level).low
        del self.calls[: self.first_leg - 1], self.legs[: self.first_leg - 1]

    def leg_name(self, index):
        call, ahead = self.calls[index], self.calls[index + 1]
        return f"leg {self.first_leg + index}, {call.quay} {clock(call.ends)} to {ahead.quay}"

    def shown_level(self, text, rounding=rounded_down):
        assert text.endswith("%")
        return rounding(Fraction(text[:-1]), Fraction(1, 10), Fraction(self.capacity, 100))

    def power_at(self, knots):
        for (slow, low), (fast, high) in zip(self.curve, self.curve[1:]):
            if slow <= knots <= fast:
                return low + (high - low) * (knots - slow) / (fast - slow)
        raise AssertionError(f"{float(knots)} kn is outside the power curve")

    def charged(self, level, charger, time):
        power, left = charger.power, Fraction(time)
        for knee, limit in sorted(self.tapers):
            spent = min(left, Fraction(max(knee - level, 0), power))
            level, power = level + power * spent, min(power, limit)
            left = Fraction(floor((left - spent) * power), power)  # a whole number of joules
        return min(int(level + power * left), self.capacity)

    def fullest(self, call, arrives, level):
        if not call.charger:
            return level
        window = max(call.ends - arrives - call.charger.plugging, 0)
        return self.charged(level, call.charger, window)

    def ways(self, index):
        """Each second at which the leg can arrive, from the latest, with its usual joules."""
        leg, departs, ahead = self.legs[index], self.calls[index].ends, self.calls[index + 1]
        for arrives in range(int(min(leg.due, ahead.ends - ahead.loading)), departs, -1):
            knots = leg.miles * 3600 / (arrives - departs) - leg.current
            if knots > self.curve[-1][0]:
                return
            if knots >= self.curve[0][0]:
                yield arrives, ceil(self.power_at(knots) * (arrives - departs))


class HeavyDay:
    """A day on which every crossing uses the margin's share more."""

    def __init__(self, day, margin):
        self.day, self.factor = day, 1 + margin

    def reach(self, index, level, arrives, usual):
        """The most to leave the next quay with, or -1 if the leg arrives below the reserve."""
        day, left = self.day, level - ceil(usual * self.factor)
        return day.fullest(day.calls[index + 1], arrives, left) if left >= day.reserve else -1

    def failing_leg(self):
        day = self.day
        level = day.fullest(day.calls[0], day.start, day.start_level)
        for index in range(len(day.legs)):
            level = max(self.reach(index, level, *way) for way in day.ways(index))
            if level < 0:
                return index
        return None if level >= day.end_level else index

    def least_levels(self):
        day = self.day
        levels = [max(day.end_level, day.reserve)]
        for index in reversed(range(len(day.legs))):
            goal, least = levels[0], day.capacity + 1
            for way in day.ways(index):
                if self.reach(index, least - 1, *way) >= goal:
                    least = bisect_left(range(least), goal, key=lambda x: self.reach(index, x, *way))
            levels.insert(0, least)
        return levels


class Voyage:
    """Follows the card's rows through the day."""

    def __init__(self, day, margin):
        self.day, self.now = day, day.start
        self.heavy = HeavyDay(day, margin)
        self.least = self.heavy.least_levels()
        self.level = Range(day.start_level, day.start_level)
        self.used = self.paid = 0
        self.arrivals = []

        # The levels of two ferries that sail the printed times. One crew charges for the printed
        # time, and the other until the gauge shows "Up to" or the stop's time runs out.
        self.level_by_clock = self.level_by_gauge = day.start_level

    def stop(self, index, row):
        day, call = self.day, self.day.calls[index]
        number, quay, begins, loading, waiting, charging, *purchase = row
        assert number == (str(day.first_leg + index) if index < len(day.legs) else "end")
        assert quay == call.quay
        assert seconds(begins) == self.now and seconds(loading) == call.loading
        assert self.now + call.loading + seconds(waiting) == call.ends
        if charging == "-":
            assert not purchase
        else:
            window = call.ends - self.now - call.charger.plugging
            assert 0 < seconds(charging) <= window
            self.charge(call.charger, window, seconds(charging), *purchase)
        self.now = call.ends

    def charge(self, charger, window, time, up_to, kwh, kroner):
        day, bought, cost = self.day, shown_kwh(kwh), Fraction(kroner)
        if charger.price == 0:
            assert cost == 0
        else:
            bought = bought.within(rounded(cost, Fraction(1, 100), KWH / charger.price))

        # The time is enough, and a second less wouldn't be.
        in_time = Range(
            day.charged(self.level.low, charger, time - 1) + 1,
            day.charged(self.level.high, charger, time),
        )
        target = day.shown_level(up_to, rounded_up)
        assert target.high <= day.capacity
        self.level = (self.level + bought).within(in_time).within(target)
        self.level_by_clock = day.charged(self.level_by_clock, charger, time)
        fullest = day.charged(self.level_by_gauge, charger, window)
        self.level_by_gauge = max(self.level_by_gauge, min(target.high, fullest))
        self.paid += cost

    def cross(self, index, row):
        day, leg, ahead = self.day, self.day.legs[index], self.day.calls[index + 1]
        *names, departs, before, least, through_water, over_ground, sailing, arrives, after = row
        assert names == [str(day.first_leg + index), day.calls[index].quay, ahead.quay]
        assert seconds(departs) == self.now
        self.now += seconds(sailing)
        assert seconds(arrives) == self.now <= leg.due

        knots = leg.miles * 3600 / seconds(sailing)
        assert Fraction(over_ground) == to_hundredths(knots)
        assert Fraction(through_water) == to_hundredths(knots - leg.current)

        used = ceil(day.power_at(knots - leg.current) * seconds(sailing))
        day.shown_level(least, rounded_up).within(Range(self.least[index], self.least[index]))
        self.level = self.level.within(Range(self.least[index], day.capacity))
        self.level = self.level.within(day.shown_level(before)).shifted(-used)
        self.level = self.level.within(day.shown_level(after))
        reached = self.heavy.reach(index, self.level.high + used, self.now, used)
        assert reached >= self.least[index + 1]
        self.level_by_clock -= used
        self.level_by_gauge -= used
        assert self.level_by_clock >= day.shown_level(after).low >= day.reserve
        assert self.level_by_gauge >= day.shown_level(after).low
        self.used += used
        self.arrivals.append((self.level, min(leg.due, ahead.ends - ahead.loading) - self.now))

    def check_tightest(self, text):
        day = self.day
        number, quay, departs, to, percent, margin, spare = re.fullmatch(
            r"TIGHTEST CROSSING: leg (\d+), (\S+) (\S+) to (\S+)\n"
            r"Arrives with (\S+), (\S+) kWh above the reserve, and (\S+) to spare\.",
            text,
        ).groups()
        index = int(number) - day.first_leg
        call = day.calls[index]
        assert (quay, seconds(departs), to) == (call.quay, call.ends, day.calls[index + 1].quay)

        level, least_spare = self.arrivals[index]
        above = rounded_down(Fraction(margin), Fraction(1, 10), KWH)
        level = level.within(day.shown_level(percent)).within(above.shifted(day.reserve))
        assert seconds(spare) == least_spare
        for other, (other_level, other_spare) in enumerate(self.arrivals):
            assert (level.low, least_spare, index) <= (other_level.high, other_spare, other)

    def check_totals(self, text, crossings, stops):
        day = self.day
        start, end, *parts, whole, kwh, kroner = re.fullmatch(
            r"THE DAY: (\S+) to (\S+)\n"
            r"Sailing (\S+) \+ loading (\S+) \+ waiting (\S+) = (\S+) \(min:s\)\n"
            r"Charging (\S+) kWh for (\S+) kr\n",
            text,
        ).groups()
        assert (seconds(start), seconds(end)) == (day.start, day.calls[-1].ends)
        for part, (rows, column) in zip(parts, [(crossings, 8), (stops, 3), (stops, 4)]):
            assert seconds(part) == sum(seconds(row[column]) for row in rows)
        assert sum(map(seconds, parts)) == seconds(whole) == seconds(end) - seconds(start)

        level = self.level.within(shown_kwh(kwh).shifted(day.start_level - self.used))
        level.within(Range(day.end_level, day.capacity))
        assert min(self.level_by_clock, self.level_by_gauge) >= day.end_level
        assert Fraction(kroner) == self.paid


def check_heading(day, heading):
    """Returns the card's margin."""
    capacity, reserve, used, asked, failing = re.search(
        r"\nBattery (\S+) kWh, reserve (\S+%)(?:, margin (\S+)%)?"
        r"(?:\nMARGIN CUT from (\S+)%, which fails on (.*)\.)?$",
        heading,
    ).groups()
    assert (Fraction(capacity) * KWH, day.shown_level(reserve).low) == (day.capacity, day.reserve)

    margin = used and Fraction(used) / 100
    if asked:
        assert margin < Fraction(asked) / 100 == day.margin
        assert failing == day.leg_name(HeavyDay(day, day.margin).failing_leg())
        assert HeavyDay(day, margin + Fraction(1, 1000)).failing_leg() is not None
    else:
        assert margin == day.margin
    return margin or 0


def split_table(table):
    """Returns the lines of the table's rows, and of the notes under them."""
    lines = table.splitlines()[2:]
    rows = list(takewhile(re.compile(r" *(\d+|end) ").match, lines))
    return rows, lines[len(rows) :]


def audit(day_file, card, position=()):
    """`position` has the values of --leg, --at and --level, if they were given."""
    day = Day(day_file)
    if position:
        day.plan_again(*position)
    heading, *tables, tightest, totals = card.split("\n\n")
    margin = check_heading(day, heading)

    rows, notes = zip(*map(split_table, tables))
    quays = ", ".join(dict.fromkeys(call.quay for call in day.calls if not call.charger))
    no_charger = [f"No charger at {quays}."] if quays else []
    assert notes == ([LEAST, PLAN_AGAIN], [UNPLUG, *no_charger]), notes
    crossings, stops = ([row.split() for row in table] for table in rows)
    assert (len(crossings), len(stops)) == (len(day.legs), len(day.calls))

    voyage = Voyage(day, margin)
    voyage.stop(0, stops[0])
    for index, row in enumerate(crossings):
        voyage.cross(index, row)
        voyage.stop(index + 1, stops[index + 1])
    voyage.check_tightest(tightest)
    voyage.check_totals(totals, crossings, stops)
    return voyage
