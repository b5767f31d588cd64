# Reviews

## 2027-01-08, at 2229b98

**No bug found.** There are three gaps for the owner to decide on, below.

### What I tried
- 300 drawn days, with humped power curves, free and weak chargers, and margins of up to 100%, against a
  planner of my own. It had no plan for the 122 refused days, and beat none of the 178 cards by over 0.12%
  plus 3 øre. Those cards pass the project's audits, in tenths and with `--whole`.
- 2,500 more days for short charges. 13 cards kept one, and my planner couldn't clear any of those cards for 0.1%.
- 850 full days of up to 49 legs for time: the slowest took 11 s. Days of 1,400 legs, or of 23-hour legs, took
  under 3 s. The worst that I could make, with 50 tapers, took 34 s.
- The edges of the options, odd quay names and numbers, examples/fjord.day cut short at every byte or given
  twice, a card as input, a link, pipes and a full disk.

### Gaps for the owner
Each is within the tickets and NOTES.md, but could take a crew below the reserve.

**1. "Least" may not be enough for the card's own sailing time, and the card doesn't say so.**

    battery 1000 kWh
    reserve 20%
    taper above 90% 600 kW
    speed 6 kn 200 kW
    speed 12 kn 960 kW
    charger B 1500 kW 0.5 kr/kWh
    charger C 1500 kW 2 kr/kWh
    start 06:00 45%
    leg A 06:00 B 06:30 3 nm loading 0 min
    leg B 06:35 C 07:05 3 nm loading 5 min
    end 08:00 80%

Leg 1 shows "Least" 30.0% beside 12.00 kn, which takes 240 kWh. A crew that leaves with 30.0% and sails that row
arrives with 6%, since 30.0% is only enough at 6 kn. README.md says to plan again, but warned only of *faster*
crossings. I also sailed 75 drawn days with a 10% margin, by the gauge and with every crossing heavy. On one, the
crew arrived with 19.7% without ever having left below "Least".
Should the card say to plan again when the ferry has less than "Battery"?

**2. After a heavy crossing, a whole "Up to" can cost the reserve where the one in tenths doesn't.**

    battery 1000 kWh
    reserve 20%
    margin 3%
    taper above 80% 600 kW
    speed 6 kn 200 kW
    speed 12 kn 960 kW
    charger B 12 kW 0 kr/kWh
    start 06:00 42.2%
    leg A 06:00 B 06:30 3 nm loading 0 min
    leg B 06:40 A 07:20 3.52 nm loading 5 min
    end 07:30

Let both crossings be 3% heavy, so that the ferry reaches B with 31.9%. In tenths, "Up to" is 32.4%: the crew
charges until it leaves, with 32.1%, and arrives with 20.01%. With `--whole`, "Up to" and "Battery" are both 32%:
the crew unplugs there, seems to be back on the plan, and arrives with 19.91%. "Least" shows 33%, but crews are
told that it may be 1% above "Battery". Rule 9 leaves this crew out, and the ticket asks for the nearest percent.
I built this day for the purpose, and expect it to be rare. It bears on the open question in NOTES.md.

**3. Going by the clock counts on a charger with no losses.** Only NOTES.md says that a charger's power is what
reaches the battery. If Lavik in examples/fjord.day gives 5% less than its 1500 kW, the printed times before legs 3
and 6 give 10 kWh too little, and leg 7 has none to spare. Should crews be told to enter less than the rated power?

## 2027-01-08, second review, at 11ae0da

**One bug, in reading quay names.** It costs a plan or money, and never the reserve. There are also four more gaps.

### What I tried
- Drawn days at other scales: crossings of 3 minutes to 3 hours, and batteries for 2 to 300 crossings. On about 500,
  easing the day in four ways never cost over 0.12% plus 4 øre more, and planning again from an arrival agreed with the card.
- 600 days planned again from the edges of `--at` and `--level`. The 224 cards pass both audits, and the leg and the
  figures of the 376 refusals match my own.
- 420 days at one price, for the fewest kWh. At a price of 0 the plan fills up with free power, so NOTES.md's "buys the
  fewest kWh" holds only above 0. I take that as wanted.
- 2,100 days that begin by shifting berth on a full or nearly full battery, for time. None took over 15 s.
- Pasted text in names, slips in the first and last leg, and times around midnight.

### Bug: a no-break space in the day's first or last quay loses its charger without a word
Save this as q.day. It gets a card, for 750.00 kr.

    battery 1000 kWh
    reserve 20%
    taper above 80% 600 kW
    speed 6 kn 200 kW
    speed 12 kn 960 kW
    charger Ytre Oppedal 1500 kW 1 kr/kWh
    start 05:30 25%
    leg Ytre Oppedal 06:00 Lavik 06:30 3 nm loading 5 min
    leg Lavik 06:40 Ytre Oppedal 07:10 3 nm loading 5 min
    end 08:00 80%

Now make the space in the last "Ytre Oppedal" a U+00A0, as in a name that's pasted from a web page:

    $ sed '9s/Ytre /Ytre\xc2\xa0/' q.day | tmp/main -
    No workable plan. The first failing leg is leg 2, Lavik 06:40:00 to Ytre Oppedal.
    The day has to end with 80.0%, but after this leg the battery can reach only 68.0%.

The right answer is the same card, or a mistake that names the line. The file looks just the same, the day is workable
(rule 5), and the refusal gives no clue. A tab inside the name, or a no-break space after it, already makes no difference.
On line 8, the same edit fails leg 1. It can also give a dearer card, with exit code 0. This one costs 1361.26 kr,
where 774.23 kr is right (rule 6):

    sed 's/Lavik/Ytre Lavik/g; s/09:10 Ytre /09:10 Ytre\xc2\xa0/' examples/fjord.day | tmp/main -

A zero-width space, U+200B, after the last leg's "Lavik" in examples/fjord.day does the same.

### More gaps for the owner
**4. A start after midnight that's written as on the clock gains 24 hours of charging.** In q.day, start at 23:50,
sail 24:10 to 24:40 and 24:50 to 25:20, and end at 26:10. `--leg 1 --at 24:05 --level 25%` is rightly refused. With
`--at 00:05`, or with `start 00:05`, there's a card that charges for 42:00 before leg 1. A crew that has only the 5 minutes,
and overlooks "Least", ends leg 2 with 17.5%. NOTES.md allows that time, but the same slip is caught for later legs.
Should a first stop of 24 hours or more be a mistake?

**5. The proofs take the gauge to be exact, but `--whole` is for panels with whole percents.** With `reserve 20.9%`,
examples/fjord.day has "Up to" `41%` before leg 6, for a planned 40.9%. A gauge that rounds to the nearest shows 41% from
40.5%, and a crew that unplugs then ends leg 7 with under 20.5%. Should crews be told to add a percent to the reserve for such a gauge?

**6. A ferry that's a second late gets no card at all.** The cheapest plan often leaves no waiting, as before leg 3 of
examples/fjord.day. `--leg 3 --at 06:55:01` is then refused for its loading, even with `--level 100%`. The ticket asks for that,
but a crew that heavy weather has delayed is the one that's told to plan again. Should README.md say what to do then?

**7. A misspelled first or last quay loses its charger too.** `Lavk` in the last leg of examples/fjord.day gives the card
for 1361.26 kr, though in the middle of the day it's a mistake. It could be a real berth, so it can't be refused.
Should the card, and a refusal, say when a quay has no charger?
