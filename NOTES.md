# Notes

## Open questions about the spec
- **Does a reading exactly at the agreed temperature qualify?** The spec says "below", so it doesn't. For a protocol that says "1.11 °C or below", enter 1.12.
- **What is a connection?** It's taken to be the onward ship, train or truck that leaves from the voyage's port. To make it, the ship has to be in and the treatment complete. A change of ship on the way is entered as an unplugged transfer.
- **Is a completed treatment final?** No. A late warm reading from inside the stretch takes it back, or the verdict would depend on the order of uploads. By then the container may have warmed up to its holding temperature, and has to start over.

## Rules that must always hold
1. Fruit counts as treated only after one unbroken stretch of the agreed length, in which every required probe was below the agreed temperature, with no gap over the agreed limit.
2. The same readings give the same verdict, however they were ordered, batched or repeated.
3. No container is told to go below its cargo's damage limit, or to stop treating before the treatment is complete.
4. A container that can't finish in time is never shown as on track for its port or its connection.
5. A reading that was acknowledged is never lost or changed.
6. Only planners change voyages and orders, and only a container itself adds to its readings.
7. A container carries one order at a time, so one cargo's readings never count for another.
