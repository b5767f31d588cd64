# Notes

## Rules that must always hold
1. The ferry never departs early, and a plan never has it depart or arrive late. So a day that only a delay
   could save has no plan.
2. The planned charge never falls below the reserve. Only `--level` may already be below it, and then
   the ferry charges before it leaves.
3. Sailing, loading and waiting are whole seconds that exactly fill the day. Charging overlaps the last two.
4. A plan never counts on a speed outside the power curve, or on more charge than the charger can
   give and the battery can take in the time at the quay.
5. A day is refused only if no plan works, and then the first failing leg is named.
6. No other workable plan that keeps the card's margin is noticeably cheaper.
7. A crew that sails the card's times, and charges at each charging stop until "Up to" is reached or
   the stop's time for charging runs out, never goes below the reserve, and ends the day with at least
   the level asked for. The same goes for a crew that charges for the printed times, at some stops or
   all. This is for usual crossings.
8. A day file gets the same answer whichever line ends and spaces it uses, and with or without invisible
   characters.
9. A crew that leaves with at least the planned level, sails the card's time, and uses at most the card's
   margin extra, arrives with at least the reserve, and can still finish the day with every later
   crossing heavy. So does a crew that has kept to the card as in rule 7, with usual crossings until then.
10. Leaving with the printed "Least", the day can be finished with every crossing heavy. With 0.1% less,
    or 1% less with `--whole`, it can't.
11. `--whole` never changes the plan: its speeds, times, kWh and costs, or the exit code. A whole "Up to" is
    never below the planned level or the "Up to" in tenths, and in either form no level is over 100%.

## Other rules

### Choosing the plan
- Cost is money, so with one price above zero everywhere, the plan buys the fewest kWh. Of plans that cost the
  same, the one that uses less energy wins, and then the one that keeps the battery fuller. So the ferry
  charges as soon as it can, and takes all the free power that it can.
- A *short charge* lasts under 10 seconds. Short charges are dropped if the day can do without them, and keep its
  margin, for at most 0.1% more on the whole day's bill. That may mean charging elsewhere, or for long enough that
  the card shows 0:10. If 0.1% doesn't pay for dropping them all, they're tried one at a time from the shortest.
  A day of over 50 stops gets only 2,500 / stops such tries, and so may keep some that it could afford to drop.
- A taper holds all the way to full, so a later taper with a higher power changes nothing. The power drops at
  the moment that the battery reaches a taper, even partway through a second, and the charge that's still to
  come is then rounded down to a joule.
- A heavy crossing uses its usual joules plus the margin's share of them, rounded up to a joule. A plan keeps the
  margin if each leg, sailed heavy from its planned level in its planned time, arrives with at least the reserve,
  and the next stop could still reach the next least level, or the day's end level. That stop needn't charge on
  the card. A margin may be cut all the way to 0.0%.

### The card
- Charging times are rounded up. Each stop's cost is rounded to the øre, and the total is their sum. The levels
  in the heading, in refusals and in mistakes are always tenths, rounded down, so with `--whole` an arrival on a
  reserve of 20.4% shows as `20%`.
- The tightest crossing is the one that arrives with the least charge. Of equals, it has the least time
  to spare, or else is the earliest.
- Every card has the lines on "Least", on planning again and on unplugging, where README.md's card has them,
  even if it has no charging.
- "No charger at" comes directly under the line on unplugging, and last in every "No workable plan". It names each
  quay once, in the order and spelling of its first stop that's being planned. A stop is spelled as in the leg that
  leaves it, and the end as in the last leg.

### Refusals
- A leg has to arrive by its own time, and early enough to load for the next departure. If it can't,
  it's the failing leg, and not the one after it. Time to spare is counted to the earlier of the two.
- A `start` below the reserve fails the first leg, even at a charger, unless the day is planned again.
  Missing the level asked for at the day's end fails the last leg.
- A refusal's leg and figures are for usual crossings, whatever the margin.
- With too little time to load at the first stop, a refusal says that "the day starts" only so long before the
  departure. When planning again, from any leg, it says that "the ferry arrives".

### The input
- Quay names and keywords ignore case. No word of a quay's name may begin with a number, so write `Kai-2`.
- Each leg leaves from where the one before it arrived. A charger at a quay that no leg calls at is a mistake,
  and so is a negative price.
- Times have no date or zone. On the night that the clocks change, write the whole day in one of the two.
- With `--leg 1`, the `--at` may be earlier than the file's `start`. Only the stop before leg 1 has to last
  under 24 hours.
- Each line end that README.md lists counts as one in a mistake's line number, and so CR LF is one, even
  with an invisible character inside it.
- A Unicode space or an invisible character in `--leg`, `--at` or `--level` is a mistake.
- A missing or malformed option is reported before a mistake in the file, and a leg or a time that
  doesn't fit the file after one. If an option is repeated, the last one counts.
