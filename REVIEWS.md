# Reviews

## 2027-01-08, of d068806: no bug found

### What I tried, on the built server
- **Answers.** 1,500 random orders, with shuffled and repeated batches, agreed with a separate model on phase, earliest completion, `probe_lost` and the pre-cooled setpoint.
- **Odd input.** About 100 odd entries (huge exponents, 100,000 digits, year 0, leap seconds, deep nesting, repeated names), partial and unsafe `PATCH`es, odd voyage ids and searches, and acknowledging times to the microsecond.
- **Callers.** A stranger, a wrong key and another container on the routes, and repeats under an `idempotency-key`. 32 bookings of one container at once, and 150 races of an acknowledgement with two `PATCH`es.
- **Stored data.** Six kills during uploads lost no acknowledged reading, and split no batch. A second server on the same folder refuses to start, as does one whose live journal or table is cut short or missing. A linked folder works.
- **Size.** A year of eight probes in shuffled batches, one batch over 10,000 days, and both limits on readings at their edges. A report on 2,000,000 readings took 0.6 s, and 24 at once took 5 s and 1.5 GB. Paging through 1,500 month-long orders took 1 s.

### For the owner to decide
I saw each of these. They look deliberate, but could hurt a user. The order is README.md's: probe 1 below 1.11 °C for 2 hours, gaps of 60 minutes at most, treating at 0.5, holding at 4, and a damage limit of -1.

1. **Warm fruit passes if its warm entry is rejected, and no planner is told.** Send 0.5 each half hour for 2.5 hours, and among them a 9 with `"probe": "1"`, or with a time that has no offset. The order is `complete` with no alert, and the container is told to hold. Written properly, the same entry restarts the treatment. Only the container's receipt shows the rejection. Should a report show rejected entries?
2. **Treated fruit that overheats and cools again between uploads raises no alert.** After completion, send one batch with 30 °C for four hours and then 0.5. `alerts` is `[]`, since `too_warm` only looks at the last reading, where `too_cold` looks at all. Batches come late, so planners may never see it. Should past heat raise an alert?
3. **A warm reading from after `completed_at` can undo the treatment.** Send 0.5 at 09:00, 10:00, 10:30 and 11:30. It's `complete` at 11:00, and told to hold. A late 3 at 11:10 makes it `waiting`, with an earliest completion of 13:30. That's the safe answer, since nothing then shows that it was cold until 11:00. But NOTES.md says that a warm spell after the stretch doesn't undo it, and only speaks of late readings from inside it. If this is wanted, NOTES.md should say that each probe's *first* reading at or after the end has to be cold.
4. **A pre-cooling can run the cargo at exactly its damage limit, with no warning** (the open question in NOTES.md). One of 2 degrees is accepted, and sets -1. A reading of -1.001 then raises `too_cold`. Should it stop above the limit, or warn the planner?
5. **Readings from after unloading can take away a finished order's verdict.** An order is `complete` at 11:00, and unloaded at 11:30. Its container then sends 100,000 readings for that afternoon, from a spare probe. The report is now 409 `too_many_readings`, and no shorter time brings the verdict back, since the stretch is on that day. The limits are settled, but should they count readings from when the cargo wasn't aboard?
