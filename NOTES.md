# Notes

## Open questions about the spec
- **May the ferry leave late?** The spec only rules out leaving early. We take "on its timetable"
  to mean that it leaves exactly on time, so a day that only a delay could save has no plan.
- **Is "energy cost" money or kWh?** Money: each charger has a price. With one price everywhere, the
  plan buys the fewest kWh. A negative price is refused, since it would reward wasting energy.
- **Does the ferry draw on its battery at a quay?** The spec lists no such load, so we assume not.
  A ferry without shore power for heat and light needs a reserve that covers them.
- **What makes a crossing the tightest?** We take the one that arrives with the least charge, and
  not the one with the least time to spare, since a cheap plan uses up the time on most legs.

## Rules that must always hold
1. The ferry never departs early, and a plan never has it depart or arrive late.
2. The planned charge never falls below the reserve.
3. Sailing, loading and waiting are whole seconds that exactly fill the day.
4. A plan never counts on a speed outside the power curve, or on more charge than the charger can
   give and the battery can take in the time at the quay.
5. A day is refused only if no plan works, and then the first failing leg is named.
6. No other workable plan is noticeably cheaper.
