# Notes

## Open questions about the spec
None.

## Rules that must always hold
1. Fruit counts as treated only after one unbroken stretch of the agreed length, in which every required probe was below the agreed temperature, with no gap over the agreed limit.
2. The same entries, bad ones among them, give the same verdict however they were ordered, batched or repeated, apart from one that's sent before its time.
3. No container is told to go below its cargo's damage limit, or to stop treating before the treatment is complete.
4. A container that can't finish in time is never shown as on track for its port or its connection.
5. A reading that was taken is never lost, or changed once it's been rounded and stored.
6. Only planners change voyages and orders, and only a container itself adds to its readings.
7. A container carries one order at a time, so one cargo's readings never count for another.
8. A container that obeys its instruction doesn't break its own stretch.
9. No container is shown as on track on the strength of readings that are overdue.
10. The pages of a list have every order that matches, once each. One that can't be judged is named, and doesn't hold up the others.
11. A container learns nothing of another's orders or readings.
12. No verdict is made from a day that has turned a reading away for lack of room.
13. Every entry of an acknowledged batch is either stored or named in `rejected`, and a bad entry never keeps a good one out.
14. Rounding never turns a warm reading cold, or a cold one warm.
15. An open order that's too cold or too warm, has overheated, has lost a probe or is silent is always in `alerts=new` or `unjudged`, unless a planner acknowledged that very trouble, and it has neither got worse nor run on for over 24 hours more.
16. The same readings give the same alerts, however they're ordered, batched or repeated.
17. Alerts and acknowledgements change no verdict or instruction, and only planners see or acknowledge alerts.
18. No acknowledgement outlasts its order, or a change to that order's container, terms or temperatures.
19. Pre-cooling never makes a setpoint warmer, and when none is under way, `setpoint_celsius` is the usual one.
20. Entering or changing a pre-cooling changes no verdict, forecast, alert or acknowledgement.
21. An open order has `probe_lost` for each required probe that's more than the gap limit behind the container's last reading, treated or not.
22. If, with the cargo aboard, a required probe has been cold, and later reads both warm and more than 2 °C above holding, the report has `too_warm` or `overheated` for it, even once it has cooled again or been unloaded.
23. No acknowledgement hides a `too_warm` whose probe has since risen by more than 2 °C.
24. An unfinished order's earliest completion is one that cold readings after each probe's last one could really bring about.
25. No forecast rests on a stretch that has a required probe's warm reading in it, even at its start.

## Other rules
- "Below" is strict, so a reading at exactly the agreed temperature is warm.
- A reading that's in range and below the damage limit counts as cold, even if it comes from a faulty probe. From a required probe, it also raises `too_cold`.
- A gap is measured for each probe, from one reading to the next, and one of exactly the limit is allowed. Probes needn't report at the same moments.
- A stretch starts at a cold reading, and needs one from each probe at or after its end.
- The break for a warm last reading, as `last_break` shows it, ends a microsecond after that reading.
- If two readings have the same probe and time, both are kept unless they round to the same temperature, and a warm one breaks the stretch.
- A gap between two readings is a break until a late batch fills it, so an order can show `will_miss`, or `failed` once it's unloaded, and later turn `on_track` or `complete`. Silence after a probe's last reading isn't a break yet.
- The first stretch that's long enough completes the treatment. A warm spell after it doesn't undo that.
- A late warm reading from inside the stretch takes back a completed treatment, even if the container has been told to hold.
- A connection is the onward departure from the voyage's port. To make it, the ship has to be in and the treatment complete. A change of ship on the way is entered as an unplugged transfer.
- Finishing exactly at the arrival, or as the connection leaves, is in time. A treatment goes on after the ship arrives, until the order is closed.
- A container whose stretch isn't under way, or that has been silent for longer than the gap limit, is `on_track` only if a stretch that started now would be in time. If a required probe has a warm reading at this very moment, that stretch starts a microsecond later.
- An order that was unloaded is never `on_track` unless its treatment is complete. It's `unconfirmed` if readings after each probe's last one could still complete it in time.
- A container is told to log twice in each allowed gap, so one lost reading doesn't break its stretch, as long as the next isn't late.
- Readings are taken whether or not the container has an order. They count for the order that it carried at their time, even if that was entered later or has been closed.
- A key has no limit on its rate, or on the age of its readings. Planners revoke a key that's misused.
- A temperature in quotes may have a plus sign, leading zeros and spaces around it. A time without its offset, or an entry that has `at`, `probe` or `celsius` twice, is `invalid`.
- A body with any field beside `readings`, or with that twice, gets 400.
- A reading that's up to 5 minutes ahead is taken, and counts once its time has come.
- A planner may correct any field of an order, including its terms, and the same readings are then judged again.
- `unloaded_at` can't be in the future, and a container's next order has to be loaded after it. So the next order can't be entered while one is open.
- An order that isn't loaded yet gets the treatment setting, so that the container can cool down first.
- A transfer never tells the container to stop cooling, doesn't excuse a gap or a warm reading, and doesn't move the forecast.
- A pre-cooling that would go below the damage limit is accepted, and stops at that limit, with no margin and no warning.
- A pre-cooling applies even if the order isn't loaded yet or has too many readings to judge. One that's entered less than 6 hours before its transfer starts at once.
- `precool_by_celsius` may be in quotes, like an order's other temperatures.
- A voyage has one port. A ship that calls at several needs a voyage for each. Voyages and readings are never removed.
- A voyage's id can't have a slash, so 012E/013W needs another spelling.
- Terms that list a probe twice are refused, since that's likely a slip for another probe.
- A container's number is 4 capitals and 7 digits. Its check digit isn't tested.
- An order isn't judged if the days from its loading to its unloading, or to now, have more than 2,000,000 readings, or if one of them is overfull.
- The batch that takes a day over its limit is kept, and the day is then overfull. A new reading for that day in a later batch is rejected as `day_full`, but a repeat isn't.
- A planned transfer doesn't excuse an alert.
- A probe that has never been cold has no `overheated`, so once it's unloaded, its heat has no alert.
- An acknowledgement still applies if its alert's `until` moves back, as when `unloaded_at` is corrected. One that stopped applying does so again if the alert returns to its values, and the readings that count show no rise. So a late, warmer reading for the time that a rise began can bring one back.
- Listing the same probes in another order is a change of terms, and drops the acknowledgements.
- Limits: temperatures from -100 to 100 °C (in an order, with at most two decimals), probes 1 to 8, treatments of 1 to 8,760 hours, gap limits of 5 to 1,440 minutes, 100 transfers an order, 10,000 entries and 2,000,000 bytes a batch, and 100,000 readings for a container in a day.
