# ferryplan

ferryplan finds the crossing speeds and charging stops that keep a battery ferry on its timetable at the least
energy cost, and prints them on a bridge card for the crew. Sailing faster burns more but leaves longer to
charge, so it chooses both together, and allows for slower charging near full.

## A first card

You describe the ferry, its chargers and its timetable in a *day file*. This one goes out and back:

    $ cat examples/short.day
    battery 1000 kWh
    reserve 20%
    taper above 80% 600 kW
    speed 6 kn 170 kW
    speed 8 kn 300 kW
    charger Lavik 1200 kW 1 kr/kWh
    start 05:40 25%
    leg Lavik 06:00 Oppedal 06:25 3.1 nm loading 5 min
    leg Oppedal 06:35 Lavik 07:05 3.1 nm current -0.5 kn loading 5 min
    end 07:30 50%

Build the program with `stet build -o tmp/ferryplan`, and give it the file:

    $ tmp/ferryplan examples/short.day
    BRIDGE CARD
    Battery 1000.0 kWh, reserve 20.0%

    CROSSINGS (knots through the water, STW, and over the ground, SOG)
    Leg  From     To        Departs  Battery  Least   STW   SOG  Sailing   Arrives  Battery
      1  Lavik    Oppedal  06:00:00    65.0%  41.8%  7.44  7.44    25:00  06:25:00    54.0%
      2  Oppedal  Lavik    06:35:00    54.0%  30.8%  6.70  6.20    30:00  07:05:00    43.2%
    "Least" is the lowest level, rounded up, to leave with and still finish the day.
    Before leaving with less than "Battery", plan again, even if you have "Least".

    STOPS (before each leg; charging overlaps loading and waiting)
    Leg  Quay       Begins  Loading  Waiting  Charging  Up to    kWh      kr
      1  Lavik    05:40:00     5:00    15:00     20:00  65.0%  400.0  400.00
      2  Oppedal  06:25:00     5:00     5:00         -
    end  Lavik    07:05:00     0:00    25:00      3:23  50.0%   67.6   67.58
    Unplug at the "Up to" level, or sooner if the ferry has to leave.
    No charger at Oppedal.

    TIGHTEST CROSSING: leg 2, Oppedal 06:35:00 to Lavik
    Arrives with 43.2%, 232.4 kWh above the reserve, and 0:00 to spare.

    THE DAY: 05:40:00 to 07:30:00
    Sailing 55:00 + loading 10:00 + waiting 45:00 = 110:00 (min:s)
    Charging 467.6 kWh for 467.58 kr

Most days take under a second, and some take several.

## Reading the card

1. **Check the "No charger at" line.** It names each quay ahead that has no charger, and is left out if they all
   have one. A misspelled first or last quay can't be refused, since it could be a real berth. It loses its
   charger, which may give you a dearer card, or none.
2. **Charge by the gauge or by the clock.** Unplug at the "Up to" level, or after the "Charging" time. A stop that
   charges for all of its time may end just short of "Up to", so don't wait for it when the ferry has to leave.
   After a crossing that used more than planned, go by the gauge and not the clock.
3. **Leave with the departure's "Battery" or more, or else [plan again](#planning-again-from-a-quay).** Do that
   even if you have "Least", which is the lowest level from which the day can be finished. Finishing from
   there may take other speeds and other charging, and the card's own times could take you below the reserve.
4. **Sail by the "Sailing" time,** since the speeds are rounded. The cheapest plan often arrives exactly on the
   reserve and exactly on time, so allow for [weather](#heavy-weather) with a margin, and for traffic in the
   timetable's arrival times.

Levels are shown in tenths of a percent. If your deck log or the charger's panel takes only whole percents, add
`--whole`, before or after the file. The plan is the same, and the day file and `--level` may still have tenths.

| Level | In tenths, it's rounded | With `--whole`, it's rounded |
|-|-|-|
| "Up to" and "Least" | up | up |
| "Battery", and the tightest crossing's | down | to the nearest percent, and a half goes up |

So "Up to" and "Least" may show 0.1% above the same departure's "Battery", or 1% with `--whole`. Unplug at "Up to"
all the same.

## When no plan works

The program then names the first failing leg, and says why. Here `-` has it read the day from standard input:

    $ sed 's/^start .*/start 05:55 25%/' examples/short.day | tmp/ferryplan -
    No workable plan. The first failing leg is leg 2, Oppedal 06:35:00 to Lavik.
    It takes at least 107.8 kWh to arrive by 07:05:00.
    The ferry can set out with at most 40.1 kWh above the reserve.
    No charger at Oppedal.

It exits with 0 for a card, 1 for no workable plan, 2 for a mistake in the input, and 3 if the card
couldn't be written.

## Heavy weather

Add `margin 10%` to the day file, and the plan allows for *heavy* crossings, which use 10% more energy
than usual. If you leave with at least the planned level, sail the card's time, and use no more than
that, you arrive with at least the reserve. You can then still finish the day, even if every later
crossing is heavy too. "Least" allows for every crossing being heavy, and the card's other figures are for usual ones.

If the day doesn't work with all of the margin, it's planned with the most that does work, in tenths of
a percent, and the exit code is still 0. The heading gives the margin that you have, and the first leg that
fails with the one that you asked for:

    $ (cat examples/fjord.day; echo margin 50%) | tmp/ferryplan - | grep -i margin
    Battery 1000.0 kWh, reserve 20.0%, margin 40.4%
    MARGIN CUT from 50.0%, which fails on leg 5, Oppedal 08:10:00 to Lavik.

## Planning again from a quay

If the ferry reached the quay that leg 2 leaves from at 06:27, with 33%, run this:

    tmp/ferryplan examples/short.day --leg 2 --at 06:27 --level 33%

The new card, its totals and its margin cover the day from then on, and legs keep the file's numbers.
You can add `--whole` here too.

- Give all three options, in any order, and write the time and the level as in the file. The time has to be
  after the previous leg's departure, and no later than this one's. For leg 1, it has to be under 24 hours
  before the departure. After midnight, write 00:05 as 24:05.
- Give the time and the level of your arrival, since that stop's loading and plugging count in full. With
  too little time to load, there's no plan.
- The level may be below the reserve. The ferry then has to charge enough before it leaves, or there's no plan.
- The whole file is still checked for mistakes, but the earlier legs needn't be workable.

## The day file

[examples/fjord.day](examples/fjord.day) is a fuller day to start from. In the table below, parts in brackets
are optional. A `#` begins a comment, and a number may have a decimal point or a decimal comma. Times are HH:MM
or HH:MM:SS, and go on past midnight from 24:00 to 47:59:59. A length of time is whole `min` or `s`.

A line ends at LF, CR LF, a CR alone, a vertical tab, a form feed, U+0085, U+2028 or U+2029, and so
does its comment. One file may mix them.

You can paste names from elsewhere. Anywhere in the file, each Unicode space (category Zs), such as a no-break
space, is read as a plain one. Each invisible character (Default_Ignorable_Code_Point), such as a zero-width
space or a soft hyphen, is skipped. Cards and messages print the text as it was then read.

| Line | Meaning |
|-|-|
| `[ferry MF Fjordlys]` | The name on the card. |
| `battery 1000 kWh` | The battery's capacity. |
| `reserve 20%` | The level that the plan never goes below. |
| `[margin 10%]` | What a heavy crossing uses extra, from 0 to 100%. Without this line, it's zero. |
| `taper above 80% 600 kW` | From this level up, the battery takes at most this power. Give one or more. |
| `speed 10 kn 540 kW` | A point on the power curve: a speed through the water, and all that the ferry draws at it. Give two or more. Straight lines join them, and the plan stays between the slowest and the fastest. |
| `[charger Lavik 1500 kW 0.90 kr/kWh [plugging 45 s]]` | A quay's charger. Plugging is the time that each stop loses to connecting and disconnecting. |
| `start 05:40 70%` | When the day starts, and the battery's level then. It has to be under 24 hours before the first departure. |
| `leg Lavik 06:00 Oppedal 06:25 3.1 nm [current 0.4 kn] loading 5 min [price 1.30 kr/kWh]` | A departure and its latest arrival. A current is positive if it helps, and negative if it's against you. The loading comes before the departure, and includes any unloading. A price replaces the charger's own for that stop. |
| `end 10:00 [60%]` | When the day ends, and the least that the battery must hold then. Without a level, the day may end on the reserve. |

## Limits

- A charger's power is what reaches the battery, so allow for losses when you enter it. Its price is for that
  same energy.
- The ferry is taken to draw nothing from its battery at a quay. One that has no shore power for heat and light
  needs a reserve that covers them.
- The gauge is taken to be exact. One that rounds can read high, so allow for that in the reserve.
- A ferry that arrives too late to load gets no card, since a plan never delays a departure.
- A departure's "Battery" may be just under the planned level: by up to 0.1%, or 0.5% with `--whole`. A crew that
  leaves with exactly that may arrive as far below the reserve, so plan again if you only just have it. After a
  heavy crossing, go by the card in tenths.
- For a first leg at 24:10, the slip `--at 00:11` isn't caught. It's under 24 hours before the departure, so it gets
  a card that counts on a whole day of charging.

## What's proved, and what isn't

The proofs begin with the day as it was read, or the rest of it if it's planned again, and end with the
figures for the card, or the failing leg. That those are printed correctly is only tested. The proofs assume that
the chargers and the power curve are as the day file says, that the gauge is exact, that memory doesn't run out,
and that Stet's libraries do what they say.

**These are proved of every plan.** They're also checked on every run, and no card is made without that check.
- Each departure is exactly on time, after the full loading time, and no arrival is late.
- The charge is never below the reserve or above the capacity, and the day ends with the level asked for.
  Only a `--level` may be below the reserve, and the ferry doesn't leave like that.
- Sailing, loading and waiting are whole seconds that add up to exactly the day.
- Each speed is within the power curve. A crossing uses the curve's power at its speed through the
  water, times its time, rounded up to a joule.
- No stop gains more than its charger can give in the time, and above a taper the battery takes no
  more than that taper's power.

**These are proved of every day.**
- A workable day gets a plan. The search always ends, and neither it nor laying out the card can crash.
- If a leg is named as failing, no plan at all gets through that leg and the stop after it, and some
  plan gets through all the legs before it. "No plan" covers every speed on the curve that sails a leg
  in whole seconds, and charging that never pauses: each second gives at least the lowest power that
  applies during it.
- The tightest crossing arrives with the least charge, and ties are settled as NOTES.md says. The
  time to spare, which they go by, is only tested.
- The margin is the largest that works, in tenths of a percent, up to the one asked for. If it's cut, the leg
  that's named is the first to fail with the margin asked for.
- A stop's cost is its energy times its price, to the nearest øre.
- Dropping charges of under 10 seconds adds at most 0.1% to the cheapest bill that the search found.

**These are proved for the crew, with or without `--whole`.** You *keep to the card* if you sail its times, and at each
charging stop go on until "Up to", for the printed time, or until the stop's time for charging runs out. A day
*can be finished* if some speeds and charging would do it. They needn't be the card's, so you may have to plan again.
- If you keep to the card and every crossing is usual, you never go below the reserve, and you end the day with
  at least the level asked for.
- If you leave with at least the planned level, sail the card's time, and use at most the card's margin extra, you
  arrive with at least the reserve. The day can then be finished with every later crossing heavy. That takes the
  exact planned level, which may be a little above the printed "Battery".
- The same holds if you've kept to the card and every crossing so far was usual. After a heavy one, keeping to the
  card may not be enough.
- If you leave with "Least", the day can be finished with every crossing heavy, by the card's margin. With 0.1% less,
  or 1% less with `--whole`, it can't.
- "Battery" and "Up to" are rounded as "Reading the card" says, and are never over 100%. A whole "Up to" is never
  below the one in tenths.

**These are only tested.**
- The cost is the least. The search samples battery levels, so it may miss the very least. It
  matches a planner that tries everything on thousands of tiny days, and so does its choice between
  plans of equal cost. On 16 full-size days of 3 to 34 legs, with figures round enough for an exact
  planner, it comes within 0.01% of a cost that no plan can beat, before short charges are dropped.
  With a margin, it matches on hundreds of tiny days, and comes within 0.01% of the exact planner on 12
  full-size days, though that planner then rounds the levels that the margin needs up to 100 kJ.
- No charge of under 10 seconds stays which the day could afford to drop. The exact planner finds
  none, on hundreds of tiny and full-size days of up to 12 legs, or on tiny ones with a margin.
  This search samples levels too, so it could miss a way that costs very nearly the whole 0.1%. On a
  day of over 50 stops it gives up early, and may keep many.
- A second that passes a taper is split exactly between the two powers, to within a joule.
- The card's text is right. test/helpers/audit.py works every figure out again from the day file, as closely as
  the card's rounding allows, on 68 cards of up to 2,000 legs. It also sails each day by the printed
  times, charging once by the clock and once by the gauge, and neither arrives below a printed level.
  Of those cards, 25 have a margin, and 12 of those are planned again.
- `--whole` changes nothing but the levels. The search never sees the option, and test/helpers/audit_whole.py
  compares 36 of those cards with their whole ones, and sails each day by its whole "Up to" levels.
- The options are read correctly, and so is the rest of the day that they ask for.
- A timetable that's in order is refused if one of its times after midnight is written as on the clock.
- The day file is read correctly, and its line ends, its kinds of space and its invisible characters make no
  difference. That's tried on drawn mixes of them.
- The "No charger at" line names the right quays, on the cards and refusals of drawn routes.
- A failing leg is given the right reason, and the exit codes are right.

## The code

[NOTES.md](NOTES.md) has the rules that must always hold, and the finer ones. A day goes through these
modules of src/, in this order:

| Module | What it does |
|-|-|
| day_file, line, replan | They read the day file and the options into a `Day`. |
| day, battery, power_curve | They say what a crossing uses, and what a stop can charge. |
| feasibility | It finds whether the day can be sailed, or else the first failing leg. |
| band, margin | They find the margin that can be kept, and the levels that each stop may end with. |
| optimizer | It runs the search, and then has the short charges dropped. |
| search, stage, outlook | They find the cheapest speeds and charging, a stop at a time. |
| short_charges | It drops charges of under 10 seconds, where the day can afford to. |
| plan | It checks the search's answer against the rules. |
| gauge | It rounds the levels. |
| card, refusal, phrases, show | They write the answer. |
| crew | It proves that a crew can go by the card, and never runs. |

Run `stet prove` for the proofs, and `stet test --scripts` for the tests. A module's tests are beside it, and the
whole command's are in src/main.tests and src/command/, by subject. The scripts in test/ try the built program.

The spec functions, src/model.tests, src/exact.tests and the audit in test/helpers/ repeat the code's rules on
purpose. Keep them independent of it, so that one slip can't change both.
