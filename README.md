# ferryplan

Finds the crossing speeds and charging stops that keep a battery ferry on its timetable at the least
energy cost. Sailing faster burns more but leaves longer to charge, so it chooses both together, and
allows for slower charging near full.

    stet build -o tmp/ferryplan
    tmp/ferryplan examples/fjord.day

That prints a bridge card:

    BRIDGE CARD: MF Fjordlys
    Battery 1000.0 kWh, reserve 20.0%

    CROSSINGS (knots through the water, STW, and over the ground, SOG)
    Leg  From     To        Departs  Battery   STW   SOG  Sailing   Arrives  Battery
      1  Lavik    Oppedal  06:00:00    92.1%  7.04  7.44    25:00  06:25:00    82.2%
      2  Oppedal  Lavik    06:30:00    82.2%  8.04  7.44    25:00  06:55:00    69.6%
      3  Lavik    Måren    07:00:00    80.0%  9.03  8.23    35:00  07:35:00    56.5%
      4  Måren    Oppedal  07:40:00    56.5%  7.60  8.50    24:00  08:04:00    45.5%
      5  Oppedal  Lavik    08:10:00    45.5%  8.54  7.44    25:00  08:35:00    30.8%
      6  Lavik    Oppedal  08:40:00    40.0%  6.74  7.44    25:00  09:05:00    30.9%
      7  Oppedal  Lavik    09:10:00    30.9%  7.44  7.44    25:00  09:35:00    20.0%

    STOPS (before each leg; charging overlaps loading and waiting)
    Leg  Quay       Begins  Loading  Waiting  Charging  Up to    kWh      kr
      1  Lavik    05:40:00     5:00    15:00     19:15  92.1%  221.9  199.69
      2  Oppedal  06:25:00     4:00     1:00         -
      3  Lavik    06:55:00     5:00     0:00      4:15  80.0%  104.6   94.16
      4  Måren    07:35:00     3:00     2:00         -
      5  Oppedal  08:04:00     6:00     0:00         -
      6  Lavik    08:35:00     5:00     0:00      3:43  40.0%   92.6  120.43
      7  Oppedal  09:05:00     4:00     1:00         -
    end  Lavik    09:35:00     0:00    25:00     16:00  60.0%  400.0  360.00

    TIGHTEST CROSSING: leg 7, Oppedal 09:10:00 to Lavik
    Arrives with 20.0%, 0.0 kWh above the reserve, and 0:00 to spare.

    THE DAY: 05:40:00 to 10:00:00
    Sailing 184:00 + loading 32:00 + waiting 44:00 = 260:00 (min:s)
    Charging 819.1 kWh for 774.28 kr

If no plan works, it names the first failing leg and says why. Here `-` reads standard input:

    $ sed 's/^start .*/start 05:55 25%/' examples/fjord.day | tmp/ferryplan -
    No workable plan. The first failing leg is leg 4, Måren 07:40:00 to Oppedal.
    It takes at least 109.6 kWh to arrive with 6:00 left to load for the 08:10:00 departure.
    The ferry can set out with at most 8.9 kWh above the reserve.

It exits with 0 for a card, 1 for no workable plan, 2 for a mistake in the input, and 3 if the card
couldn't be written. A day of 48 legs takes about a second.

**The cheapest plan often arrives exactly on the reserve and exactly on time.** Put your margins for
weather and traffic into the reserve and the arrival times.

## The day file

Start from [examples/fjord.day](examples/fjord.day). Parts in brackets are optional, `#` begins a
comment, and a number may have a decimal point or a decimal comma. Times are HH:MM or HH:MM:SS, and
go on past midnight from 24:00 to 47:59:59. A length of time is whole `min` or `s`.

| Line | Meaning |
|-|-|
| `[ferry MF Fjordlys]` | The name on the card. |
| `battery 1000 kWh` | The battery's capacity. |
| `reserve 20%` | The level that the plan never goes below. |
| `taper above 80% 600 kW` | From this level up, the battery takes at most this power. Give one or more. |
| `speed 10 kn 540 kW` | A point on the power curve: a speed through the water, and all that the ferry draws at it. Give two or more. Straight lines join them, and the plan stays between the slowest and the fastest. |
| `[charger Lavik 1500 kW 0.90 kr/kWh [plugging 45 s]]` | A quay's charger. Plugging is the time that each stop loses to connecting and disconnecting. |
| `start 05:40 70%` | When the day starts, and the battery's level then. |
| `leg Lavik 06:00 Oppedal 06:25 3.1 nm [current 0.4 kn] loading 5 min [price 1.30 kr/kWh]` | A departure and its latest arrival. A current is positive if it helps, and negative if it's against you. The loading comes before the departure, and includes any unloading. A price replaces the charger's own for that stop. |
| `end 10:00 [60%]` | When the day ends, and the least that the battery must hold then. Without a level, the day may end on the reserve. |

## What's proved, and what isn't

**Checked on every run.** The search's answer goes through a check before it's printed. It's proved
that no card is made without that check, and that in any plan that passes it:
- Each departure is exactly on time, after the full loading time, and no arrival is late.
- The charge is never below the reserve or above the capacity, and the day ends with the level asked for.
- Sailing, loading and waiting are whole seconds that add up to exactly the day.
- Each speed is within the power curve, and no stop gains more than its charger can give in the time.

**Proved.**
- If a leg is named as failing, no plan at all gets through that leg and the stop after it. So a
  workable day is never reported as unworkable.
- No crossing arrives with less charge than the one that's chosen as the tightest.

**Only tested.**
- The formulas for a crossing's energy and for the taper, on which all of the above rests.
- That the named leg is the first to fail, and that the cost is the least. Both match a planner that
  tries everything, on thousands of tiny days. At full size the search samples battery levels, so it
  may miss the very least cost. In the tests, ten times as many samples save under 0.05%.
- That the search always finds a plan that passes the check, if there is one.
- Reading the day file, the reason that's given for a failing leg, and the text of the card.

## The code

src/day_file.stet reads a day, src/feasibility.stet finds the first failing leg, src/optimizer.stet
searches, a step of src/stage.stet at a time, src/plan.stet checks the answer, and src/card.stet lays
it out. [NOTES.md](NOTES.md) has the open questions and the finer rules.
