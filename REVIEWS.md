# Reviews

## 2027-01-08, at 2229b98

**No bug found.** There are three gaps for the owner to decide on, below.

### What I tried
- 300 drawn days, with humped power curves, free and weak chargers, and margins of up to 100%, against a
  planner of my own. It had no plan for the 122 refused days, and beat none of the 178 cards by over 0.12%
  plus 3 øre. Those cards pass the project's audits, in tenths and with `--whole`.
- 2,500 more days for short charges. 13 cards kept one, and my planner couldn't clear any of those cards for 0.1%.
- 850 full days of up to 49 legs for time: the slowest took 11 s. Days of 1,400 legs, or of 23-hour legs, took
  under 3 s. The worst that I could make, with 50 tapers, took 34 s.
- The edges of the options, odd quay names and numbers, examples/fjord.day cut short at every byte or given
  twice, a card as input, a link, pipes and a full disk.

### Gaps for the owner
Each is within the tickets and NOTES.md, but could take a crew below the reserve.

**1. "Least" may not be enough for the card's own sailing time, and the card doesn't say so.**

    battery 1000 kWh
    reserve 20%
    taper above 90% 600 kW
    speed 6 kn 200 kW
    speed 12 kn 960 kW
    charger B 1500 kW 0.5 kr/kWh
    charger C 1500 kW 2 kr/kWh
    start 06:00 45%
    leg A 06:00 B 06:30 3 nm loading 0 min
    leg B 06:35 C 07:05 3 nm loading 5 min
    end 08:00 80%

Leg 1 shows "Least" 30.0% beside 12.00 kn, which takes 240 kWh. A crew that leaves with 30.0% and sails that row
arrives with 6%, since 30.0% is only enough at 6 kn. README.md says to plan again, but warned only of *faster*
crossings. I also sailed 75 drawn days with a 10% margin, by the gauge and with every crossing heavy. On one, the
crew arrived with 19.7% without ever having left below "Least".
Should the card say to plan again when the ferry has less than "Battery"?

**2. After a heavy crossing, a whole "Up to" can cost the reserve where the one in tenths doesn't.**

    battery 1000 kWh
    reserve 20%
    margin 3%
    taper above 80% 600 kW
    speed 6 kn 200 kW
    speed 12 kn 960 kW
    charger B 12 kW 0 kr/kWh
    start 06:00 42.2%
    leg A 06:00 B 06:30 3 nm loading 0 min
    leg B 06:40 A 07:20 3.52 nm loading 5 min
    end 07:30

Let both crossings be 3% heavy, so that the ferry reaches B with 31.9%. In tenths, "Up to" is 32.4%: the crew
charges until it leaves, with 32.1%, and arrives with 20.01%. With `--whole`, "Up to" and "Battery" are both 32%:
the crew unplugs there, seems to be back on the plan, and arrives with 19.91%. "Least" shows 33%, but crews are
told that it may be 1% above "Battery". Rule 9 leaves this crew out, and the ticket asks for the nearest percent.
I built this day for the purpose, and expect it to be rare. It bears on the open question in NOTES.md.

**3. Going by the clock counts on a charger with no losses.** Only NOTES.md says that a charger's power is what
reaches the battery. If Lavik in examples/fjord.day gives 5% less than its 1500 kW, the printed times before legs 3
and 6 give 10 kWh too little, and leg 7 has none to spare. Should crews be told to enter less than the rated power?
