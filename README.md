# ferryplan

Finds the crossing speeds and charging stops that keep a battery ferry on its timetable at the least
energy cost. Sailing faster burns more but leaves longer to charge, so it chooses both together, and
allows for slower charging near full.

    stet build -o tmp/ferryplan
    tmp/ferryplan examples/fjord.day

That prints a bridge card:

    BRIDGE CARD: MF Fjordlys
    Battery 1000.0 kWh, reserve 20.0%

    CROSSINGS (knots through the water, STW, and over the ground, SOG)
    Leg  From     To        Departs  Battery   STW   SOG  Sailing   Arrives  Battery
      1  Lavik    Oppedal  06:00:00    92.1%  7.04  7.44    25:00  06:25:00    82.2%
      2  Oppedal  Lavik    06:30:00    82.2%  8.04  7.44    25:00  06:55:00    69.6%
      3  Lavik    Måren    07:00:00    80.0%  9.03  8.23    35:00  07:35:00    56.5%
      4  Måren    Oppedal  07:40:00    56.5%  7.60  8.50    24:00  08:04:00    45.5%
      5  Oppedal  Lavik    08:10:00    45.5%  8.54  7.44    25:00  08:35:00    30.8%
      6  Lavik    Oppedal  08:40:00    40.0%  6.74  7.44    25:00  09:05:00    30.9%
      7  Oppedal  Lavik    09:10:00    30.9%  7.44  7.44    25:00  09:35:00    20.0%

    STOPS (before each leg; charging overlaps loading and waiting)
    Leg  Quay       Begins  Loading  Waiting  Charging  Up to    kWh      kr
      1  Lavik    05:40:00     5:00    15:00     19:15  92.2%  221.9  199.69
      2  Oppedal  06:25:00     4:00     1:00         -
      3  Lavik    06:55:00     5:00     0:00      4:15  80.1%  104.8   94.30
      4  Måren    07:35:00     3:00     2:00         -
      5  Oppedal  08:04:00     6:00     0:00         -
      6  Lavik    08:35:00     5:00     0:00      3:42  40.1%   92.5  120.24
      7  Oppedal  09:05:00     4:00     1:00         -
    end  Lavik    09:35:00     0:00    25:00     16:00  60.0%  400.0  360.00
    Unplug at the "Up to" level, or sooner if the ferry has to leave.

    TIGHTEST CROSSING: leg 7, Oppedal 09:10:00 to Lavik
    Arrives with 20.0%, 0.0 kWh above the reserve, and 0:00 to spare.

    THE DAY: 05:40:00 to 10:00:00
    Sailing 184:00 + loading 32:00 + waiting 44:00 = 260:00 (min:s)
    Charging 819.1 kWh for 774.23 kr

If no plan works, it names the first failing leg and says why. Here `-` reads standard input:

    $ sed 's/^start .*/start 05:55 25%/' examples/fjord.day | tmp/ferryplan -
    No workable plan. The first failing leg is leg 4, Måren 07:40:00 to Oppedal.
    It takes at least 109.6 kWh to arrive with 6:00 left to load for the 08:10:00 departure.
    The ferry can set out with at most 8.9 kWh above the reserve.

It exits with 0 for a card, 1 for no workable plan, 2 for a mistake in the input, and 3 if the card
couldn't be written. Most days take under a second, and some take several.

**The cheapest plan often arrives exactly on the reserve and exactly on time.** Put your margins for
weather and traffic into the reserve and the arrival times. Go by the card's sailing times, since its
speeds are rounded.

**Charge by the gauge or by the clock: either way works.** Unplug at the "Up to" level, or after the
printed charging time. "Up to" is rounded up and the other levels down, so it's often 0.1% above the
same departure's level under CROSSINGS. A stop that charges for all of its time may end just short of
it, so don't wait for it when the ferry has to leave.

## The day file

Start from [examples/fjord.day](examples/fjord.day). Parts in brackets are optional, `#` begins a
comment, and a number may have a decimal point or a decimal comma. Times are HH:MM or HH:MM:SS, and
go on past midnight from 24:00 to 47:59:59. A length of time is whole `min` or `s`.

A line ends at LF, CR LF, a CR alone, a vertical tab, a form feed, U+0085, U+2028 or U+2029, and so
does its comment. One file may mix them.

| Line | Meaning |
|-|-|
| `[ferry MF Fjordlys]` | The name on the card. |
| `battery 1000 kWh` | The battery's capacity. |
| `reserve 20%` | The level that the plan never goes below. |
| `taper above 80% 600 kW` | From this level up, the battery takes at most this power. Give one or more. |
| `speed 10 kn 540 kW` | A point on the power curve: a speed through the water, and all that the ferry draws at it. Give two or more. Straight lines join them, and the plan stays between the slowest and the fastest. |
| `[charger Lavik 1500 kW 0.90 kr/kWh [plugging 45 s]]` | A quay's charger. Plugging is the time that each stop loses to connecting and disconnecting. |
| `start 05:40 70%` | When the day starts, and the battery's level then. |
| `leg Lavik 06:00 Oppedal 06:25 3.1 nm [current 0.4 kn] loading 5 min [price 1.30 kr/kWh]` | A departure and its latest arrival. A current is positive if it helps, and negative if it's against you. The loading comes before the departure, and includes any unloading. A price replaces the charger's own for that stop. |
| `end 10:00 [60%]` | When the day ends, and the least that the battery must hold then. Without a level, the day may end on the reserve. |

## What's proved, and what isn't

The proofs begin with the day as it was read, and end with the plan that the card is made from. They
assume that memory doesn't run out, and that Stet's libraries do what they say.

**Proved of every plan.** (It's also checked on every run, and no card is made without that check.)
- Each departure is exactly on time, after the full loading time, and no arrival is late.
- The charge is never below the reserve or above the capacity, and the day ends with the level asked for.
- Sailing, loading and waiting are whole seconds that add up to exactly the day.
- Each speed is within the power curve. A crossing uses the curve's power at its speed through the
  water, times its time, rounded up to a joule.
- No stop gains more than its charger can give in the time, and above a taper the battery takes no
  more than that taper's power.

**Proved of every day.**
- A workable day gets a plan. The search always ends, and neither it nor laying out the card can crash.
- If a leg is named as failing, no plan at all gets through that leg and the stop after it, and some
  plan gets through all the legs before it. "No plan" covers every speed on the curve that sails a leg
  in whole seconds, and charging that never pauses: each second gives at least the lowest power that
  applies during it.
- The tightest crossing arrives with the least charge, and ties are settled as NOTES.md says. The
  time to spare, which they go by, is only tested.
- "Up to" is the planned level rounded up to a tenth of a percent, and is at most 100.0%.
- A crew that sails the card's times never goes below the reserve, and ends the day with at least the
  level asked for, if at each charging stop it goes on until "Up to", for the printed time, or until
  the stop's time for charging runs out. That takes the chargers and the power curve to be as the day
  file says. That the card prints those figures is only tested.
- A stop's cost is its energy times its price, to the nearest øre.
- Dropping charges of under 10 seconds adds at most 0.1% to the cheapest bill that the search found.

**Only tested.**
- That the cost is the least. The search samples battery levels, so it may miss the very least. It
  matches a planner that tries everything on thousands of tiny days, and so does its choice between
  plans of equal cost. On 16 full-size days of 3 to 34 legs, with figures round enough for an exact
  planner, it comes within 0.01% of a cost that no plan can beat, before short charges are dropped.
- That no charge of under 10 seconds stays which the day could afford to drop. The exact planner finds
  none, on hundreds of tiny and full-size days of up to 12 legs. This search samples levels too, so it
  could miss a way that costs very nearly the whole 0.1%. On a day of over 50 stops it gives up early,
  and may keep many.
- That a second which passes a taper is split exactly between the two powers, to within a joule.
- The text of the card. test/audit.py works every figure out again from the day file, as closely as
  the card's rounding allows, on 43 days of up to 2,000 legs. It also sails each day by the printed
  times, charging once by the clock and once by the gauge, and neither arrives below a printed level.
- Reading the day file, and that its line ends make no difference. That's tried on drawn mixes of them.
- The reason that's given for a failing leg, and the exit codes.

## The code

src/day_file.stet reads a day, src/feasibility.stet finds the first failing leg, src/optimizer.stet
searches, a step of src/stage.stet at a time, src/plan.stet checks the answer, and src/card.stet lays
it out. src/gauge.stet has the "Up to" level, and the proof that a crew can go by the card.
[NOTES.md](NOTES.md) has the rules that must always hold, and the finer ones.
