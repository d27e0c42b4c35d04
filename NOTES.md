# Notes

## Open questions about the spec
None.

## Rules that must always hold
1. Fruit counts as treated only after one unbroken stretch of the agreed length, in which every required probe was below the agreed temperature, with no gap over the agreed limit.
2. The same entries, bad ones among them, give the same verdict and the same alerts however they were ordered, batched or repeated, apart from one that's sent before its time.
3. No container is told to go below its cargo's damage limit or above its usual setpoint, or to stop treating before the treatment is complete.
4. A container that obeys its instruction doesn't break its own stretch.
5. A container is never shown as on track for its port or its connection if it can't finish in time, or on the strength of readings that are overdue.
6. Every forecast rests on a stretch that has no warm reading from a required probe, even at its start. Cold readings after each probe's last one could really bring about the earliest completion.
7. Planners hear of all trouble. An open order that's too cold or too warm, has overheated, has lost a probe or is silent has an alert for it, treated or not, and a `too_cold` or an `overheated` outlasts both recovery and unloading. The order is in `alerts=new` or `unjudged` unless a planner acknowledged that very trouble, and it has neither got worse nor run on for over 24 hours more. A `too_warm` has also got worse if its probe has since risen by more than 2 °C.
8. No acknowledgement outlasts its order, or a change to that order's container, terms or temperatures.
9. Every entry of a batch that gets 200 is either stored or named in `rejected`, and a bad entry never keeps a good one out.
10. Rounding never turns a warm reading cold, or a cold one warm. A reading that's been stored is never lost or changed.
11. No verdict is made from a day that has turned a reading away for lack of room.
12. A container carries one order at a time, so one cargo's readings never count for another.
13. The pages of a list have every order that matches, once each. One that can't be judged is named, and doesn't hold up the others.
14. Only planners change voyages and orders, or see and acknowledge alerts. Only a container itself adds to its readings, and it learns nothing of another's orders or readings.

## Other rules

### Stretches and forecasts
- A stretch starts at a cold reading, and the first one that's long enough completes the treatment.
- Each required probe's first reading at or after the stretch's end has to be cold. So a late warm reading there, or from inside the stretch, takes back a completion, even if the container has been told to hold. A warm spell after that first reading doesn't.
- A reading that's in range and below the damage limit counts as cold, even if it comes from a faulty probe.
- If two readings have the same probe and time, both are kept unless they round to the same temperature, and a warm one breaks the stretch.
- A gap is measured for each probe, from one reading to the next, and one of exactly the limit is allowed. Probes needn't report at the same moments.
- A gap between two readings is a break until a late batch fills it, so an order can show `will_miss`, or `failed` once it's unloaded, and later turn `on_track` or `complete`. Silence after a probe's last reading isn't a break yet.
- The break for a warm last reading, as `last_break` shows it, ends a microsecond after that reading.
- A stretch is under way if every required probe has reported since it began, and no longer ago than the gap limit. Without one, an unfinished order is `on_track` only if a stretch that started now would be in time. If a required probe has a warm reading at this very moment, that stretch starts a microsecond later.
- An order that was unloaded is never `on_track` unless its treatment is complete. It's `unconfirmed` if readings after each probe's last one could still complete it in time.
- A connection is the onward departure from the voyage's port. To make it, the ship has to be in and the treatment complete. A change of ship on the way is entered as an unplugged transfer.
- Finishing exactly at the arrival, or as the connection leaves, is in time. A treatment goes on after the ship arrives, until the order is closed.

### Voyages and orders
- A voyage has one port. A ship that calls at several needs a voyage for each. Voyages are never removed.
- A voyage's id can't have a slash, so 012E/013W needs another spelling.
- A container's number is 4 capitals and 7 digits. Its check digit isn't tested.
- Terms that list a probe twice are refused, since that's likely a slip for another probe.
- An order's temperatures may be in quotes, and so may `precool_by_celsius`.
- A planner may correct any field of an order, including its terms, and the same readings are then judged again.
- `unloaded_at` can't be in the future, and a container's next order has to be loaded after it. So the next order can't be entered while one is open.

### Uploads
- Readings are taken whether or not the container has an order. They count for the order that it carried at their time, even if that was entered later or has been closed.
- A reading that's up to 5 minutes ahead counts once its time has come.
- A temperature in quotes may have a plus sign, leading zeros and spaces around it. A time without its offset, or an entry that has `at`, `probe` or `celsius` twice, is `invalid`.
- A body with any field beside `readings`, or with that twice, gets 400.
- A key has no limit on its rate, or on the age of its readings. Planners revoke a key that's misused.
- The batch that takes a day over 100,000 readings is kept, and the day is then overfull.
- An order isn't judged if the days from its loading to its unloading, or to now, have more than 2,000,000 readings, or if one of them is overfull. Whole days and all probes are counted, so readings from later on the day of unloading can take away a finished order's verdict.

### Instructions
- A container is told to log twice in each allowed gap, so one lost reading doesn't break its stretch, as long as the next isn't late.
- An order that isn't loaded yet gets the treatment setting, so that the container can cool down first.
- A transfer never tells the container to stop cooling, and doesn't excuse a gap, a warm reading or an alert.
- A pre-cooling that would go below the damage limit is accepted, with no warning.
- A pre-cooling applies even if the order isn't loaded yet or has too many readings to judge. One that's entered less than 6 hours before its transfer starts at once.

### Alerts
- A probe that has never been cold has no `overheated`, so once it's unloaded, its heat has no alert.
- An acknowledged `too_warm` that cools again can leave an `overheated`, which has to be acknowledged by itself.
- An acknowledged `overheated` stays so through a second spell that's no hotter, and ends within 24 hours of the acknowledged `until`.
- An acknowledgement still applies if its alert's `until` moves back, as when `unloaded_at` is corrected. One that stopped applying does so again if the alert returns to its values, and the readings that count show no rise. So a late, warmer reading for the time that a rise began can bring one back.
- Listing the same probes in another order is a change of terms, and drops the acknowledgements.

### Limits
- An order has temperatures from -100 to 100 °C with at most two decimals, probes from 1 to 8, a treatment of 1 to 8,760 hours, a gap limit of 5 to 1,440 minutes, and at most 100 transfers.
