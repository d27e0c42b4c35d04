// Every reading that each container has uploaded. A day's readings are a set, so what's stored
// doesn't depend on how they were ordered, batched or repeated.
import error
import time
import server/store
import ./treatment { Reading }

// This is room for all eight probes, at the shortest interval that an instruction can ask for.
pub const max_per_day = 5_000

// A row for each day is far quicker to read back than a row for each reading.
pub data Day { readings: List<Reading> }

// The key is a container's number and a date in UTC.
pub type Logbook = store.Table<(Text, time.Date), Day, store.OnDisk>

// Returns how many of the readings were new.
pub fn record(edit logbook: Logbook, container: Str, batch: [Reading]) -> Int {
  var added = 0
  for date, arrivals in batch.group_by(reading => time.date(reading.at)) {
    known = on_date(logbook, container, date)
    readings = merged(known, arrivals)
    if readings.size > max_per_day {
      fail error.conflict("A day can have at most {max_per_day} readings.", code: "day_full")
    }

    if readings.size > known.size {
      added += readings.size - known.size
      logbook.put((container, date), Day { readings })
    }
  }

  added
}

fn merged(known: [Reading], arrivals: [Reading]) -> List<Reading> {
  claim every reading: Reading {
    result.has(reading) == (known.has(reading) or arrivals.has(reading))
  }

  var readings = known + arrivals
  readings.sort_by(reading => (reading.at, reading.probe, reading.celsius))
  readings.dedup()
  readings
}

pub fn on_date(logbook: Logbook, container: Str, date: time.Date) -> List<Reading> {
  logbook.get((container, date))?.readings else []
}

// All the readings of the days that `from` and `until` are in, and of the days between them.
pub fn spanning(logbook: Logbook, container: Str, from: Moment, until: Moment) -> List<Reading> {
  var readings = List<Reading>()
  for row in logbook.all()
      .from((container, time.date(from)))
      .through((container, time.date(until))) {
    readings.extend(row.value().readings)
  }

  readings
}

pub fn Day.includes(self, earlier: Day) -> Bool {
  Set.of(@readings).has_all(Set.of(earlier.readings))
}
