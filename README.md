# ferryplan

Finds the crossing speeds and charging stops that keep a battery ferry on its timetable at the least
energy cost. Sailing faster burns more but leaves longer to charge, so it chooses both together, and
allows for slower charging near full.

    stet build -o tmp/ferryplan
    tmp/ferryplan examples/fjord.day

That prints a bridge card:

    BRIDGE CARD: MF Fjordlys
    Battery 1000.0 kWh, reserve 20.0%

    CROSSINGS (knots through the water, STW, and over the ground, SOG)
    Leg  From     To        Departs  Battery  Least   STW   SOG  Sailing   Arrives  Battery
      1  Lavik    Oppedal  06:00:00    92.1%  47.9%  7.04  7.44    25:00  06:25:00    82.2%
      2  Oppedal  Lavik    06:30:00    82.2%  50.7%  8.04  7.44    25:00  06:55:00    69.6%
      3  Lavik    Måren    07:00:00    80.0%  57.7%  9.03  8.23    35:00  07:35:00    56.5%
      4  Måren    Oppedal  07:40:00    56.5%  34.1%  7.60  8.50    24:00  08:04:00    45.5%
      5  Oppedal  Lavik    08:10:00    45.5%  34.8%  8.54  7.44    25:00  08:35:00    30.8%
      6  Lavik    Oppedal  08:40:00    40.0%  30.2%  6.74  7.44    25:00  09:05:00    30.9%
      7  Oppedal  Lavik    09:10:00    30.9%  31.0%  7.44  7.44    25:00  09:35:00    20.0%
    "Least" is the lowest level, rounded up, to leave with and still finish the day.
    Before leaving with less than "Battery", plan again, even if you have "Least".

    STOPS (before each leg; charging overlaps loading and waiting)
    Leg  Quay       Begins  Loading  Waiting  Charging  Up to    kWh      kr
      1  Lavik    05:40:00     5:00    15:00     19:15  92.2%  221.9  199.69
      2  Oppedal  06:25:00     4:00     1:00         -
      3  Lavik    06:55:00     5:00     0:00      4:15  80.1%  104.8   94.30
      4  Måren    07:35:00     3:00     2:00         -
      5  Oppedal  08:04:00     6:00     0:00         -
      6  Lavik    08:35:00     5:00     0:00      3:42  40.1%   92.5  120.24
      7  Oppedal  09:05:00     4:00     1:00         -
    end  Lavik    09:35:00     0:00    25:00     16:00  60.0%  400.0  360.00
    Unplug at the "Up to" level, or sooner if the ferry has to leave.
    No charger at Måren.

    TIGHTEST CROSSING: leg 7, Oppedal 09:10:00 to Lavik
    Arrives with 20.0%, 0.0 kWh above the reserve, and 0:00 to spare.

    THE DAY: 05:40:00 to 10:00:00
    Sailing 184:00 + loading 32:00 + waiting 44:00 = 260:00 (min:s)
    Charging 819.1 kWh for 774.23 kr

If no plan works, it names the first failing leg and says why. Here `-` reads standard input:

    $ sed 's/^start .*/start 05:55 25%/' examples/fjord.day | tmp/ferryplan -
    No workable plan. The first failing leg is leg 4, Måren 07:40:00 to Oppedal.
    It takes at least 109.6 kWh to arrive with 6:00 left to load for the 08:10:00 departure.
    The ferry can set out with at most 8.9 kWh above the reserve.
    No charger at Måren.

It exits with 0 for a card, 1 for no workable plan, 2 for a mistake in the input, and 3 if the card
couldn't be written. Most days take under a second, and some take several.

**Check the "No charger at" line.** A misspelled first or last quay can't be refused, since it could be a real
berth. It loses its charger, which may give you a dearer card, or none. The line names each quay that has no charger,
from the first stop that's being planned to the day's end, and is left out if they all have one.

**The cheapest plan often arrives exactly on the reserve and exactly on time.** Allow for weather with
a `margin` line, and for traffic in the arrival times. Go by the card's sailing times, since its speeds
are rounded.

**Charge by the gauge or by the clock: either way works.** Unplug at the "Up to" level, or after the
printed charging time. "Up to" is rounded up and "Battery" down, so it's often 0.1% above the
same departure's level under CROSSINGS. A stop that charges for all of its time may end just short of
it, so don't wait for it when the ferry has to leave.

## Whole percents

If your deck log or the charger's panel takes only whole percents, add `--whole`, before or after the file.
It works when you plan again too. The plan is the same, and only the card's levels lose their decimal:

    $ tmp/ferryplan examples/fjord.day --whole
    ...
    Leg  From     To        Departs  Battery  Least   STW   SOG  Sailing   Arrives  Battery
      1  Lavik    Oppedal  06:00:00      92%    48%  7.04  7.44    25:00  06:25:00      82%
      2  Oppedal  Lavik    06:30:00      82%    51%  8.04  7.44    25:00  06:55:00      70%
    ...
    Leg  Quay       Begins  Loading  Waiting  Charging  Up to    kWh      kr
      1  Lavik    05:40:00     5:00    15:00     19:15    93%  221.9  199.69
    ...

- "Battery" and the tightest crossing's level are the nearest whole percent, and a half goes up. So they may
  show up to half a percent more than the plan has, or less.
- "Least" is still rounded up, so it may show 1% above the "Battery" of a plan that's just enough.
- **Unplug at "Up to", even if it's 1% above "Battery".** It's always rounded up, so it's never below the planned
  level, or the "Up to" in tenths.
- After a heavy crossing, a whole "Battery" may be short of the planned level, so go by the card in tenths.
- The heading, refusals and mistakes keep their tenths, and the day file and `--level` may still have them.

## Heavy weather

Add `margin 10%` to the day file, and the plan allows for *heavy* crossings, which use 10% more energy
than usual. If you leave with at least the planned level, sail the card's time, and use no more than
that, you arrive with at least the reserve. You can then still finish the day, even if every later
crossing is heavy too. The card's figures are for usual crossings, apart from "Least".

**Leave with "Least" or more.** It's the lowest level from which the day can be finished with
every crossing heavy, or with usual ones if there's no margin. It's rounded up, so it may show 0.1% above
the "Battery" of a plan that's just enough.

**After a heavy crossing, go by the gauge and not the clock.** Before leaving with less than "Battery",
plan again, even if you have "Least". Finishing from there may take slower or faster crossings than the card's,
and charging where it shows none. The card's own times could take you below the reserve. "Battery" may be up to 0.1%
under the planned level, or 0.5% with `--whole`, so plan again too if you only just have it.

If the day doesn't work with all of the margin, it's planned with the most that does work, in tenths of
a percent, and the exit code is still 0. The heading gives the margin that you have, and the first leg that
fails with the one that you asked for:

    Battery 1000.0 kWh, reserve 20.0%, margin 5.4%
    MARGIN CUT from 10.0%, which fails on leg 7, Oppedal 09:10:00 to Lavik.

## Planning again from a quay

    tmp/ferryplan examples/fjord.day --leg 4 --at 07:36 --level 38%

That says that the ferry reached the quay that leg 4 leaves from at 07:36, with 38%. The new card, its
totals and its margin cover the day from then on, and legs keep the file's numbers.

- Give all three options, in any order, and write the time and the level as in the file. The time has to be
  after the previous leg's departure, and no later than this one's. For leg 1, it has to be under 24 hours
  before the departure. After midnight, write 00:05 as 24:05.
- Give the time and the level of your arrival, since that stop's loading and plugging count in full. With
  too little time to load, there's no plan.
- The level may be below the reserve. The ferry then has to charge enough before it leaves, or there's no plan.
- The whole file is still checked for mistakes, but the earlier legs needn't be workable.

## The day file

Start from [examples/fjord.day](examples/fjord.day). Parts in brackets are optional, `#` begins a
comment, and a number may have a decimal point or a decimal comma. Times are HH:MM or HH:MM:SS, and
go on past midnight from 24:00 to 47:59:59. A length of time is whole `min` or `s`.

A line ends at LF, CR LF, a CR alone, a vertical tab, a form feed, U+0085, U+2028 or U+2029, and so
does its comment. One file may mix them.

You can paste names from elsewhere. Anywhere in the file, each Unicode space (category Zs), such as a no-break
space, is read as a plain one. Each invisible character (Default_Ignorable_Code_Point), such as a zero-width
space or a soft hyphen, is skipped. Cards and messages print the text as it was then read.

| Line | Meaning |
|-|-|
| `[ferry MF Fjordlys]` | The name on the card. |
| `battery 1000 kWh` | The battery's capacity. |
| `reserve 20%` | The level that the plan never goes below. |
| `[margin 10%]` | What a heavy crossing uses extra, from 0 to 100%. Without this line, it's zero. |
| `taper above 80% 600 kW` | From this level up, the battery takes at most this power. Give one or more. |
| `speed 10 kn 540 kW` | A point on the power curve: a speed through the water, and all that the ferry draws at it. Give two or more. Straight lines join them, and the plan stays between the slowest and the fastest. |
| `[charger Lavik 1500 kW 0.90 kr/kWh [plugging 45 s]]` | A quay's charger. Plugging is the time that each stop loses to connecting and disconnecting. |
| `start 05:40 70%` | When the day starts, and the battery's level then. It has to be under 24 hours before the first departure. |
| `leg Lavik 06:00 Oppedal 06:25 3.1 nm [current 0.4 kn] loading 5 min [price 1.30 kr/kWh]` | A departure and its latest arrival. A current is positive if it helps, and negative if it's against you. The loading comes before the departure, and includes any unloading. A price replaces the charger's own for that stop. |
| `end 10:00 [60%]` | When the day ends, and the least that the battery must hold then. Without a level, the day may end on the reserve. |

## Limits

- A charger's power is what reaches the battery, so allow for losses when you enter it. Its price is for that
  same energy.
- The ferry is taken to draw nothing from its battery at a quay. One that has no shore power for heat and light
  needs a reserve that covers them.
- The gauge is taken to be exact. One that rounds can read high, so allow for that in the reserve.
- A ferry that arrives too late to load gets no card, since a plan never delays a departure.
- A departure's "Battery" may be just under the planned level: by up to 0.1%, or 0.5% with `--whole`. A crew that
  leaves with exactly that may arrive as far below the reserve, so plan again if you only just have it.
- For a first leg at 24:10, the slip `--at 00:11` isn't caught. It's under 24 hours before the departure, so it gets
  a card that counts on a whole day of charging.

## What's proved, and what isn't

The proofs begin with the day as it was read, or the rest of it if it's planned again, and end with the
figures for the card, or the failing leg. That those are printed correctly is only tested. The proofs assume that
the chargers and the power curve are as the day file says, that the gauge is exact, that memory doesn't run out,
and that Stet's libraries do what they say.

**Proved of every plan.** (It's also checked on every run, and no card is made without that check.)
- Each departure is exactly on time, after the full loading time, and no arrival is late.
- The charge is never below the reserve or above the capacity, and the day ends with the level asked for.
  Only a `--level` may be below the reserve, and the ferry doesn't leave like that.
- Sailing, loading and waiting are whole seconds that add up to exactly the day.
- Each speed is within the power curve. A crossing uses the curve's power at its speed through the
  water, times its time, rounded up to a joule.
- No stop gains more than its charger can give in the time, and above a taper the battery takes no
  more than that taper's power.

**Proved of every day.**
- A workable day gets a plan. The search always ends, and neither it nor laying out the card can crash.
- If a leg is named as failing, no plan at all gets through that leg and the stop after it, and some
  plan gets through all the legs before it. "No plan" covers every speed on the curve that sails a leg
  in whole seconds, and charging that never pauses: each second gives at least the lowest power that
  applies during it.
- The tightest crossing arrives with the least charge, and ties are settled as NOTES.md says. The
  time to spare, which they go by, is only tested.
- The margin is the largest that works, in tenths of a percent, up to the one asked for. If it's cut, the leg
  that's named is the first to fail with the margin asked for.
- A stop's cost is its energy times its price, to the nearest øre.
- Dropping charges of under 10 seconds adds at most 0.1% to the cheapest bill that the search found.

**Proved for the crew, with or without `--whole`.** You *keep to the card* if you sail its times, and at each
charging stop go on until "Up to", for the printed time, or until the stop's time for charging runs out. A day
*can be finished* if some speeds and charging would do it. They needn't be the card's, so you may have to plan again.
- If you keep to the card and every crossing is usual, you never go below the reserve, and you end the day with
  at least the level asked for.
- If you leave with at least the planned level, sail the card's time, and use at most the card's margin extra, you
  arrive with at least the reserve. The day can then be finished with every later crossing heavy. That takes the
  exact planned level, which may be a little above the printed "Battery".
- The same holds if you've kept to the card and every crossing so far was usual. After a heavy one, keeping to the
  card may not be enough.
- If you leave with "Least", the day can be finished with every crossing heavy, by the card's margin. With 0.1% less,
  or 1% less with `--whole`, it can't.
- In tenths, "Battery" is the planned level rounded down, and "Up to" is that level rounded up, to at most 100%.
- With `--whole`, "Battery" is the nearest percent. "Up to" is the planned level rounded up, so it's never below
  that level or the "Up to" in tenths, and never over 100%.

**Only tested.**
- That the cost is the least. The search samples battery levels, so it may miss the very least. It
  matches a planner that tries everything on thousands of tiny days, and so does its choice between
  plans of equal cost. On 16 full-size days of 3 to 34 legs, with figures round enough for an exact
  planner, it comes within 0.01% of a cost that no plan can beat, before short charges are dropped.
  With a margin, it matches on hundreds of tiny days, and comes within 0.01% of the exact planner on 12
  full-size days, though that planner then rounds the levels that the margin needs up to 100 kJ.
- That no charge of under 10 seconds stays which the day could afford to drop. The exact planner finds
  none, on hundreds of tiny and full-size days of up to 12 legs, or on tiny ones with a margin.
  This search samples levels too, so it could miss a way that costs very nearly the whole 0.1%. On a
  day of over 50 stops it gives up early, and may keep many.
- That a second which passes a taper is split exactly between the two powers, to within a joule.
- The text of the card. test/helpers/audit.py works every figure out again from the day file, as closely as
  the card's rounding allows, on 68 cards of up to 2,000 legs. It also sails each day by the printed
  times, charging once by the clock and once by the gauge, and neither arrives below a printed level.
  25 of the cards have a margin, and 12 of those are planned again.
- That `--whole` changes nothing but the levels. The search never sees the option, and test/helpers/audit_whole.py
  compares 36 of those cards with their whole ones, and sails each day by its whole "Up to" levels.
- Reading the options, and taking the rest of the day from them.
- That a timetable that's in order is refused if one of its times after midnight is written as on the clock.
- Reading the day file, and that its line ends, its kinds of space and its invisible characters make no
  difference. That's tried on drawn mixes of them.
- The "No charger at" line, on the cards and refusals of drawn routes.
- The reason that's given for a failing leg, and the exit codes.

## The code

src/day_file.stet reads a day, and src/replan.stet the options. src/feasibility.stet finds the first
failing leg, src/margin.stet the margin and the least levels, and src/search.stet searches, a step of
src/stage.stet at a time. src/optimizer.stet runs that search, and has src/short_charges.stet drop the short charges. src/plan.stet checks the answer, and src/card.stet lays it out. src/gauge.stet
rounds the card's levels, and src/crew.stet proves that a crew can go by the card.
[NOTES.md](NOTES.md) has the rules that must always hold, and the finer ones.
