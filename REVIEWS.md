# Reviews

## 2027-01-08, of d068806: no bug found

### What I tried, on the built server
- **Answers.** 1,500 random orders, with shuffled and repeated batches, agreed with a separate model on phase, earliest completion, `probe_lost` and the pre-cooled setpoint.
- **Odd input.** About 100 odd entries (huge exponents, 100,000 digits, year 0, leap seconds, deep nesting, repeated names), partial and unsafe `PATCH`es, odd voyage ids and searches, and acknowledging times to the microsecond.
- **Callers.** A stranger, a wrong key and another container on the routes, and repeats under an `idempotency-key`. 32 bookings of one container at once, and 150 races of an acknowledgement with two `PATCH`es.
- **Stored data.** Six kills during uploads lost no acknowledged reading, and split no batch. A second server on the same folder refuses to start, as does one whose live journal or table is cut short or missing. A linked folder works.
- **Size.** A year of eight probes in shuffled batches, one batch over 10,000 days, and both limits on readings at their edges. A report on 2,000,000 readings took 0.6 s, and 24 at once took 5 s and 1.5 GB. Paging through 1,500 month-long orders took 1 s.

### For the owner to decide
I saw each of these. They look deliberate, but could hurt a user. The order is README.md's: probe 1 below 1.11 °C for 2 hours, gaps of 60 minutes at most, treating at 0.5, holding at 4, and a damage limit of -1.

1. **Warm fruit passes if its warm entry is rejected, and no planner is told.** Send 0.5 each half hour for 2.5 hours, and among them a 9 with `"probe": "1"`, or with a time that has no offset. The order is `complete` with no alert, and the container is told to hold. Written properly, the same entry restarts the treatment. Only the container's receipt shows the rejection. Should a report show rejected entries?
2. **Treated fruit that overheats and cools again between uploads raises no alert.** After completion, send one batch with 30 °C for four hours and then 0.5. `alerts` is `[]`, since `too_warm` only looks at the last reading, where `too_cold` looks at all. Batches come late, so planners may never see it. Should past heat raise an alert?
3. **A warm reading from after `completed_at` can undo the treatment.** Send 0.5 at 09:00, 10:00, 10:30 and 11:30. It's `complete` at 11:00, and told to hold. A late 3 at 11:10 makes it `waiting`, with an earliest completion of 13:30. That's the safe answer, since nothing then shows that it was cold until 11:00. But NOTES.md says that a warm spell after the stretch doesn't undo it, and only speaks of late readings from inside it. If this is wanted, NOTES.md should say that each probe's *first* reading at or after the end has to be cold.
4. **A pre-cooling can run the cargo at exactly its damage limit, with no warning** (the open question in NOTES.md). One of 2 degrees is accepted, and sets -1. A reading of -1.001 then raises `too_cold`. Should it stop above the limit, or warn the planner?
5. **Readings from after unloading can take away a finished order's verdict.** An order is `complete` at 11:00, and unloaded at 11:30. Its container then sends 100,000 readings for that afternoon, from a spare probe. The report is now 409 `too_many_readings`, and no shorter time brings the verdict back, since the stretch is on that day. The limits are settled, but should they count readings from when the cargo wasn't aboard?

## 2027-01-08, of 1cb8b39: one small bug

This looked where the review above didn't. The order is again README.md's, loaded at 08:00 on 5 January 2027, with no connection, and its report is read on 8 January.

### Bug: a stretch is forecast to start at a warm reading, so an order that can't finish isn't `will_miss`
It takes an exact tie, which readings and plans that are on the hour can give. I saw it make no order wrongly `complete` or `on_track`. In each input, probe 1's only reading is 9 °C at 09:00.

| The rest of the input | The right answer | What the program gave |
|-|-|-|
| The ship arrives at 12:00, and `unloaded_at` is 11:00 | `failed` and `will_miss`, with no earliest completion | `waiting` and `unconfirmed`, with an earliest completion of 11:00. It has no alert either |
| The ship arrives at 12:00, and the order is open, with probes `[1, 2]`. Probe 2 reads 0.5 at 09:00, 10:00 and 11:00, and 9 at 11:30 | `will_miss`, with an earliest completion no sooner than 13:30 | `unconfirmed`, with an earliest completion of 11:00 |
| The ship arrives at 11:00, and the order is open | `will_miss` | `unconfirmed` |

`GET /orders?outlook=will_miss` lists none of them (with `status=unloaded` for the first).

**Why.** Finishing at 11:00 needs a stretch that starts at the 9 °C reading. NOTES.md says that a stretch starts at a cold one, and that an unloaded order is `unconfirmed` if readings after each probe's last one could still complete it in time. None could. Even 0.5 at 09:00:00.000001 and each half hour from 09:00 to 11:00 makes the program say `failed` for the first input, and `will_miss` for the third. In the second, any start after 09:00 runs into probe 2's warm spell.

### What I tried, on the built server
- **Answers.** 800 orders each took 20 random steps: an upload, a new arrival time, a `PATCH` that corrects, unloads or reopens, or an acknowledgement from one of two planners. After each step I compared `phase`, both outlooks, `stretch`, `last_break`, `latest`, all four alerts, their acknowledgements and `alerts=new` with a separate model. The bug above was the only difference.
- **Upgrades.** Data from f387125 and 860625d, after a clean stop or a kill, kept its orders, transfers, keys, readings, acknowledgements and replies to repeats. 860625d refuses to start on pre-cooled data, and leaves it whole.
- **Uploads.** Ones that take a minute, at down to 300 bytes a second, are taken. One that's cut short, or whose key is revoked or replaced on the way, stores nothing. 2,000 small batches for one day, 64 at a time, lost nothing.
- **Odd text.** Lone surrogates, escaped names, a byte order mark, gzip, other content types, many spellings of numbers and times, nanoseconds, notes of 500 emoji, and a planner who's named like a container.
- **Disk faults.** When files can't grow, uploads get 507, and no acknowledged reading is lost. Flipped bits in the journal or a table gave no wrong answer. Where they mattered, the server refused to start or answered 500, though `/healthz` still gave 200.
- **Size.** Orders of 2,000,000 readings that are all warm took under a second to show, acknowledge or list. With 42,000 orders, a page of a search that matches nothing took under half a second.

### For the owner to decide
I saw each of these too. They follow the rules as written, and are numbered on from the five above.

6. **Acknowledging warm fruit at loading can hide a breakdown for a day.** On an order loaded 26 hours ago, send 25, 8 and 1.5, an hour apart from loading, and acknowledge the `too_warm`, since it's nearly cold. Then send 2, 3 and so on each hour, up to 25. It's still acknowledged, and `alerts=new` is empty, since nothing is above the first 25. Should warming up again count as getting worse?
7. **One stray byte in an entry gets its whole batch refused, so warm fruit can pass.** Complete the order, and then send a 9 from inside the stretch, beside a spare probe whose quoted `celsius` is the bytes FF FF. It gets 400, and the order stays `complete` with no alert. A Latin-1 "°C" in an ignored field gets 400 too. Such a body isn't JSON, like one with a bare `NaN`, but README.md only tells a logger what to do about `NaN`. Should only that entry be rejected, or should README.md say to send UTF-8?
8. **Fruit that's unloaded between the stretch's end and the next reading never gets a final answer.** Send 0.5 at 09:00, and each half hour from 09:29 to 11:29, and unload at 11:20. Every reading is in and cold, but it stays `running` and `unconfirmed`, since the one at 11:29 doesn't count. So unloading just after the `earliest_completion` of 11:00 is too soon. Should a report say when it's safe to unload?
