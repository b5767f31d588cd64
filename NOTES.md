# Notes

## Open questions about the spec
- **Should a departure's "Battery" be rounded up?** The card says to plan again below it, but it may be up to 0.1%
  under the planned level, or 0.5% with `--whole`. If a plan leaves with 44.4% and arrives on the reserve, `--whole`
  shows `44%`, and a crew that leaves with just that arrives 0.4% below the reserve. The ticket keeps that rounding.
- **Should the first stop's limit be well under 24 hours?** If leg 1 leaves at 24:10, `--at 24:11` is a mistake,
  since it's too late. Written as `--at 00:11`, it's within the limit, and gets a card with a day's charging.

## Rules that must always hold
1. The ferry never departs early, and a plan never has it depart or arrive late.
2. The planned charge never falls below the reserve. Only `--level` may already be below it, and then
   the ferry charges before it leaves.
3. Sailing, loading and waiting are whole seconds that exactly fill the day.
4. A plan never counts on a speed outside the power curve, or on more charge than the charger can
   give and the battery can take in the time at the quay.
5. A day is refused only if no plan works, and then the first failing leg is named.
6. No other workable plan that keeps the card's margin is noticeably cheaper.
7. A crew that sails the card's times, and charges at each charging stop until "Up to" is reached or
   the stop's time for charging runs out, never goes below the reserve, and ends the day with at least
   the level asked for. The same goes for a crew that charges for the printed times, at some stops or
   all. This is for usual crossings.
8. A day file gets the same answer whichever line ends and spaces it uses, and with or without invisible
   characters.
9. A crew that leaves with at least the planned level, sails the card's time, and uses at most the card's
   margin extra, arrives with at least the reserve, and can still finish the day with every later
   crossing heavy. So does a crew that has kept to the card as in rule 7, with usual crossings until then.
10. Leaving with the printed "Least", the day can be finished with every crossing heavy. With 0.1% less,
    or 1% less with `--whole`, it can't.
11. `--whole` never changes the plan: its speeds, times, kWh and costs, or the exit code.
12. With `--whole`, no "Up to" is below the planned level or the "Up to" in tenths, and none is over 100%.

## Other rules
- Departures are exactly on time, so a day that only a delay could save has no plan.
- Cost is money: each charger has a price, and a negative one is refused. With one price everywhere,
  the plan buys the fewest kWh.
- The ferry draws nothing on its battery at a quay. One without shore power for heat and light needs a
  reserve that covers them.
- The ferry charges while it loads and waits, so charging isn't a fourth part of the day.
- A leg has to arrive by its own time, and early enough to load for the next departure. If it can't,
  it's the failing leg, and not the one after it. Time to spare is counted to the earlier of the two.
- A `start` below the reserve fails the first leg, even at a charger, unless the day is planned again.
  Missing the level asked for at the day's end fails the last leg.
- A heavy crossing uses its usual joules plus the margin's share of them, rounded up to a joule.
- A plan keeps the margin if each leg, sailed heavy from its planned level in its planned time, arrives
  with at least the reserve, and the next stop could still reach the next least level, or the day's end
  level. That stop needn't charge on the card.
- A margin may be cut all the way to 0.0%. A refusal's leg and figures are for usual crossings.
- `--leg 1` has no departure before it, so its `--at` may be earlier than the file's `start`. Either is a
  mistake if it's 24 hours or more before the first departure. A later stop may last that long.
- With too little time to load at the first stop, a refusal says that "the day starts" only so long before the
  departure. When planning again, from any leg, it says that "the ferry arrives".
- A missing or malformed option is reported before a mistake in the file, and a leg or a time that
  doesn't fit the file after one. If an option is repeated, the last one counts.
- Charges of under 10 seconds are dropped if the day can do without them for at most 0.1% more, and
  keep its margin. That may mean charging elsewhere, or for long enough that the card shows 0:10.
- The 0.1% is for the whole day. If it doesn't pay for dropping them all, they're tried one at a time
  from the shortest. A day of over 50 stops gets only 2,500 / stops such tries, since each is a search,
  and so it may keep short charges that it could afford to drop.
- Otherwise, of plans that cost the same, the one that uses less energy wins, and then the one that charges sooner.
- The tightest crossing is the one that arrives with the least charge. Of equals, it has the least time
  to spare, or else is the earliest.
- Charging has no losses: a charger's power and price are for what reaches the battery.
- The power drops at the moment that the battery reaches a taper, even partway through a second. The
  charge that's still to come is then rounded down to a joule.
- A taper holds all the way to full, so a later taper with a higher power changes nothing.
- Without `--whole`, "Up to" and "Least" are rounded up to a tenth of a percent, and the card's other
  levels down. None is ever over 100%.
- With `--whole`, "Up to" and "Least" are rounded up to a whole percent. "Battery" and the tightest crossing's
  level go to the nearest, and a half goes up.
- The heading, refusals and mistakes always have tenths, and their levels are rounded down. So with
  `--whole`, an arrival on a reserve of 20.4% shows as `20%`.
- Every card says to plan again before leaving with less than "Battery", directly under the line that explains "Least".
- Every card says when to unplug, directly under the `end` row of STOPS, even if it has no charging.
- "No charger at" comes directly under that line, and last in every "No workable plan". It names each quay once, in
  the order and spelling of its first stop that's being planned. A stop is spelled as in the leg that leaves it, and
  the end as in the last leg.
- The card rounds charging times up. Each stop's cost is rounded to the øre, and the total is their sum.
- Quay names and keywords ignore case. No word of a quay's name may begin with a number, so write `Kai-2`.
- Each leg leaves from where the one before it arrived, and a charger at a quay that no leg calls at is a mistake.
- Each line end that README.md lists counts as one in a mistake's line number, and so CR LF is one, even
  with an invisible character inside it.
- Only the day file has its Unicode spaces made plain and its invisible characters skipped. In `--leg`, `--at`
  or `--level`, they're a mistake.
- Times have no date or zone. On the night that the clocks change, write the whole day in one of the two.
